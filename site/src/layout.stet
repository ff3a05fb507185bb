// What the screens share.
import avatar { Avatar }
import drafts
import icons { Icon }
import router
import widgets/dialog
import widgets/toasts
import widgets/tooltips
import ../../share/names { plain }
import ../../src/account
import ./sign_in { SignInAgain }

// Goes around every screen.
pub view Layout(children: view()) {
  <title>"The Years After Yes"</title>
  if Server.session_ended { <SignInAgain/> }

  // An invisible screen keeps its typing and its scroll position.
  <div class.signed-out={Server.session_ended}>
    children()
    <drafts.UnsavedDrafts/>
    <toasts.ToastList/>
  </div>
  <dialog.ConfirmDialog/>
  <tooltips.Tooltips/>

  // The last title wins, and the screen's may be private.
  if Server.session_ended { <title>"Sign in again"</title> }
}

// Goes around the screens that need an account.
pub view Shell(children: view()) in Layout {
  live me = await Server.account.me()
  live section = Text(router.segments().first() else "")

  // Keeps every screen up to date with what other people do.
  task live { await Server.follow_changes() }

  <div class="shell">
    <header class="dark night">
      <a class="brand" href="/"><Icon name={icons.orbit}/>"The Years After Yes"</a>
      <nav>
        <a href="/" aria-current={if @section == "" { "page" }}>
          <Icon name={icons.chart_column_stacked}/>"Plan"
        </a>
        <a href="/requests" aria-current={if @section is "requests" | "new" { "page" }}>
          <Icon name={icons.inbox}/>"Requests"
        </a>
        if @me.is_director {
          <a href="/ceilings" aria-current={if @section == "ceilings" { "page" }}>
            <Icon name={icons.arrow_up_to_line}/>"Ceilings"
          </a>
          <a href="/people" aria-current={if @section == "people" { "page" }}>
            <Icon name={icons.users}/>"People"
          </a>
        }
      </nav>
      <div class="row">
        <a class="me" href="/account" aria-label="Your account">
          <Avatar name={plain(@me.name)}/>
          <span class="wide-only">{plain(@me.name)}</span>
        </a>
        <button
          class="ghost icon"
          aria-label="Sign out"
          data-tip="Sign out"
          on.click={Server.sign_out("/")}
        >
          <Icon name={icons.log_out}/>
        </button>
      </div>
    </header>
    children()
  </div>
}

// Frames a form for someone who isn't signed in.
pub view Entrance(children: view()) {
  <main class="entrance">
    <div class="dark night pitch">
      <p class="brand"><Icon name={icons.orbit}/>"The Years After Yes"</p>
      <p class="motto">"Every launch has a tail."</p>
      <p>
        "See what a project costs to build, what it costs to keep, and the first year that the agency can afford both."
      </p>
      <div class="skyline" aria-hidden="true">
        for year, building in [34, 58, 66, 41, 52, 30, 38, 20, 12, 6] key year {
          <div>
            <span style.height="{building}%"></span><span style.height="{year * 5 + 3}%"></span>
          </div>
        }
      </div>
    </div>
    <div class="entry stack">children()</div>
  </main>
}

// An input and its label. If what's typed is refused, Stet puts the reason after the label, inside
// the div.
pub view Field(label: Str, ...input) {<div><label>{label} <input .../></label></div>}
