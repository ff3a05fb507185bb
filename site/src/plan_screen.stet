// The first screen.
import ../../src/account
import ./layout { Layout }

view PlanScreen() at "/" in Layout {
  live me = await Server.account.me()

  <header>
    <h1>"The ten-year plan"</h1>
    <a href="/account">{@me.name}</a>
    <button on.click={Server.sign_out("/")}>"Sign out"</button>
  </header>
}
