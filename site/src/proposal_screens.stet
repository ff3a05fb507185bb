// Where a lead writes a request, or revises one, and sees its place in the plan as they type.
import calls
import drafts
import editing { Draft }
import router
import widgets/toasts
import ../../share/names { isolated }
import ../../share/plan { Plan }
import ../../share/project { Project, Proposal }
import ../../share/wording { directors_dont_hand_in }
import ../../src/account
import ../../src/budget
import ../../src/requests
import ./history_list { ReturnNotice }
import ./layout { Shell }
import ./outlook { Outlook }
import ./proposal_fields { ProposalFields }

// What a request is called in the preview until it has an id of its own.
const unsaved_id = "new"

view NewRequestScreen() at "/new" in Shell {
  live me = await Server.account.me()
  live plan = await Server.budget.current()
  var draft = Draft<Proposal>.blank().preset((edit new) => { _ = new.costs.building.add() })

  <title>"New request"</title>
  <main class="flow">
    <h1>"New request"</h1>
    if @me.is_director {
      <p class="alert">{directors_dont_hand_in}</p>
    } else {
      <form
        edits={edit @draft}
        key={unsaved_id}
        on.submit={
          id = await Server.requests.hand_in(form)
          form.reset()
          show_handed_in(id)
        }
      >
        <ProposalFields draft={edit @draft} plan={@plan} id={unsaved_id}/>
        <Preview draft={@draft} plan={@plan} id={unsaved_id}/>
        <drafts.Autosave name="new request"/>
        <footer>
          <button class="primary">"Hand in"</button>
          <button
            type="button"
            class="ghost"
            on.click={
              form.reset()
              router.push("/")
            }
          >
            "Cancel"
          </button>
        </footer>
      </form>
    }
  </main>
}

view ReviseScreen(id: Text) at "/requests/{id}/revise" in Shell {
  live me = await Server.account.me()
  live request = await Server.requests.details(id)
  live plan = await Server.budget.current()
  live may_revise = @request.allowed.has(:revise)
  live decision = calls.deciding_on(@request.version)
  var draft = Draft.of(@request.proposal)

  <title>"Revise {isolated(@request.proposal.title)}"</title>
  <main class="flow">
    <h1>"Revise {isolated(@request.proposal.title)}"</h1>
    if @may_revise and @request.status is :returned { <ReturnNotice id={id}/> }

    // The form stays, so that an acceptance doesn't wipe what was being typed.
    if not @may_revise {
      <p class="alert warning" role="alert">
        if @me.is_director {
          {directors_dont_hand_in}
        } else if @request.status.start() is none {
          "Only its own lead can change a request."
        } else {
          "This request has been accepted, so it can't be changed."
        }
      </p>
    }
    <form
      edits={edit @draft}
      key={id}
      on.submit={
        await Server.requests.revise(@decision.seen, form)
        show_handed_in(id)
      }
    >
      <ProposalFields draft={edit @draft} plan={@plan} id={id}/>
      if @may_revise { <Preview draft={@draft} plan={@plan} id={id}/> }
      <drafts.Autosave name="revision"/>
      <footer>
        <button class="primary" disabled={not @may_revise}>"Hand in again"</button>
        <button
          type="button"
          class="ghost"
          on.click={
            form.reset()
            router.push("/requests/{id}")
          }
        >
          "Cancel"
        </button>
      </footer>
    </form>
  </main>
}

pub fn show_handed_in(id: Str) {
  toasts.show("It's with the finance director.", kind: :success)
  router.replace("/requests/{id}")
}

view Preview(draft: Draft<Proposal>, plan: Plan, id: Text) {
  <h2>"Where it could go"</h2>
  if draft.costs.value() is some(costs) {
    project = Project { title: "This request", costs, prerequisite: draft.prerequisite.value() }
    <Outlook plan={plan.with_project(id, project)} id={id}/>
  } else {
    <p class="empty">"Fill in the costs to see the earliest start that the agency could afford."</p>
  }
}
