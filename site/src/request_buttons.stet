// The buttons that change a request. Each sends the version that was on the screen, so nobody
// decides on costs that they haven't seen.
import calls
import widgets/dialog
import widgets/toasts
import ../../share/events { Remark }
import ../../share/money { dollars }
import ../../share/names { isolated }
import ../../share/project { Version, Year }
import ../../src/decisions
import ../../src/people
import ../../src/requests { Details }

pub view AcceptButton(request: Details, decision: calls.deciding_on<Version>, start: Year) {
  live verb = if request.status is :accepted(_) { "Move to" } else { "Accept for" }

  <button class="primary" on.click={await accept()}>"{@verb} {start}"</button>

  fn accept() {
    (year, proposal) = (start, copy request.proposal)
    detail = "This commits {dollars(proposal.costs.to_build())} to build it, and {dollars(proposal.costs.running)} a year to run it from {year + proposal.costs.building.size} on."
    if await dialog.confirm(
      "Start {isolated(proposal.title)} in {year}?",
      detail: detail,
      accept: "Confirm",
    ) {
      await Server.decisions.accept(decision.seen, year)
      toasts.show("{isolated(proposal.title)} starts in {year}.", kind: :success)
    }
  }
}

type Asking = nothing | why_returned | why_ended | new_lead

pub view RequestButtons(request: Details, decision: calls.deciding_on<Version>, this_year: Year) {
  var asking = Asking.nothing
  live title = isolated(request.proposal.title)

  fn withdraw() {
    if await dialog.confirm(
      "Withdraw {@title}?",
      detail: "You can revise it and hand it in again later.",
      accept: "Withdraw it",
    ) {
      await Server.requests.withdraw(decision.seen)
    }
  }

  <div class="row">
    if request.allowed.has(:withdraw) {
      <button class="ghost" on.click={await withdraw()}>"Withdraw"</button>
    }
    if request.allowed.has(:revise) {
      <a
        class="button"
        class.primary={request.status is :returned}
        href="/requests/{request.version.id}/revise"
      >
        "Revise"
      </a>
    }
    if request.allowed.has(:estimate) {
      <a class="button" href="/requests/{request.version.id}/estimate">"New estimate"</a>
    }
    if request.allowed.has(:hand_over) {
      <button class="ghost" on.click={@asking = :new_lead}>"Hand over"</button>
    }
    if request.allowed.has(:send_back) {
      <button on.click={@asking = :why_returned}>"Return to its lead"</button>
    }
    if request.allowed.has(:end) {
      <button on.click={@asking = :why_ended}>"End this project"</button>
    }
  </div>

  match @asking {
    :nothing => {}
    :why_returned => <ReasonDialog
      title="Return {@title}"
      verb="Return it"
      on.close={@asking = :nothing}
      on.send={await Server.decisions.send_back(decision.seen, value)}
    >
      if request.status is :accepted(_) { "It leaves the plan, and its room is free for others. " }
      "{isolated(request.lead)} can revise it and hand it in again."
      if request.estimate is not none { " Its new estimate is dropped." }
    </ReasonDialog>
    :why_ended => <ReasonDialog
      title="End {@title}"
      verb="End it"
      on.close={@asking = :nothing}
      on.send={await Server.decisions.end(decision.seen, value)}
    >
      "Its costs leave the plan after {this_year}. This can't be undone."
      if request.estimate is not none { " Its new estimate is dropped." }
    </ReasonDialog>
    :new_lead => <HandOverDialog
      request={request}
      decision={decision}
      on.close={@asking = :nothing}
    />
  }
}

view HandOverDialog(request: Details, decision: calls.deciding_on<Version>, on.close) {
  live successors = Server.people.successors(request.version.id)
  live title = "Hand over {isolated(request.proposal.title)}"

  <dialog.Dialog aria-label={@title} on.close={on.close()}>
    <form
      on.submit={
        await Server.decisions.hand_over(decision.seen, form)
        await on.close()
      }
    >
      <h2>{@title}</h2>
      <p>
        "Its new lead takes the place of {isolated(request.lead)}, and can read its whole history. Nothing else changes."
      </p>
      <div>
        <label>
          "New lead"
          <select name="lead_id" required autofocus>
            <option value="">"Choose a project lead"</option>
            for lead in @successors else [] {
              <option value={lead.id}>"{isolated(lead.name)} ({lead.email})"</option>
            }
          </select>
        </label>
      </div>
      if @successors is some([]) {
        <p class="alert">
          <span>"No other project lead can take it. " <a href="/people">"Invite one"</a> "."</span>
        </p>
      }
      <footer>
        <button class="primary">"Hand it over"</button>
        <button type="button" class="ghost" on.click={on.close()}>"Cancel"</button>
      </footer>
    </form>
  </dialog.Dialog>
}

pub view ReasonDialog(title: Text, verb: Text, children: view(), on.send: Remark, on.close) {
  <dialog.Dialog aria-label={title} on.close={on.close()}>
    <form
      on.submit={
        await on.send(form)
        await on.close()
      }
    >
      <h2>{title}</h2>
      <p>children()</p>
      <div>
        <label>
          "Why"
          <textarea name="value" required autofocus></textarea>
        </label>
      </div>
      <small class="muted">"Only its lead and the directors can read this."</small>
      <footer>
        <button class="primary">{verb}</button>
        <button type="button" class="ghost" on.click={on.close()}>"Cancel"</button>
      </footer>
    </form>
  </dialog.Dialog>
}
