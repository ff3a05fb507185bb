// The estimate that's waiting, on its project's screen. Its figures and the version that its
// buttons send come from one reply, so nobody decides on figures that they haven't seen.
import calls
import widgets/dialog
import widgets/toasts
import ../../share/names { isolated }
import ../../share/plan { Plan }
import ../../share/project { Choice, Costs, Project, Year }
import ../../share/wording
import ../../src/decisions
import ../../src/estimates
import ../../src/requests { Details }
import ./estimate_figures { Comparison, Verdict }
import ./history_list { EstimateReason, year_by_year }
import ./request_buttons { ReasonDialog }
import ./trials { write_trials }

pub view EstimateCard(request: Details, plan: Plan, project: Project, costs: Costs, start: Year) {
  var is_declining = false
  live decision = calls.deciding_on(request.version)
  live id = request.version.id
  live out_of_date = wording.why_out_of_date(project, costs, plan.this_year())
  live tried = plan.with_project(@id, project.with_costs(costs, plan.this_year()))
  live choice = Choice { version: request.version, start, takes_estimate: true }

  fn withdraw() {
    if await dialog.confirm(
      "Withdraw the new estimate?",
      detail: "{isolated(project.title)} keeps its present figures.",
      accept: "Withdraw it",
    ) {
      await Server.estimates.withdraw(@decision.seen)
    }
  }

  fn accept() {
    title = isolated(project.title)
    if await dialog.confirm(
      "Accept the new estimate for {title}?",
      detail: "Its figures become {year_by_year(costs)}. No project moves.",
      accept: "Confirm",
    ) {
      await Server.decisions.accept_estimate(@decision.seen)
      toasts.show("{title} has its new figures.", kind: :success)
    }
  }

  <section class="card stack" aria-label="Waiting estimate">
    <hgroup>
      <h2>"A new estimate is waiting"</h2>
      <p>"It changes nothing in the plan unless a finance director accepts it."</p>
    </hgroup>
    if request.allowed.has(:discuss) { <EstimateReason id={@id}/> }
    <Comparison project={project} costs={costs} this_year={plan.this_year()}/>
    if @out_of_date is some(why) {
      <p class="alert warning">{why}</p>
    } else {
      <Verdict plan={plan} tried={@tried} id={@id}/>
    }
    <div class="row">
      if request.allowed.has(:decide_estimate) {
        is_refused =
          @out_of_date is not none or wording.first_problem(@tried, [@choice]) is not none
        <button class="primary" disabled={is_refused} on.click={await accept()}>
          "Accept the estimate"
        </button>
        <button on.click={@is_declining = true}>"Decline"</button>
      }
      if @out_of_date is none {
        <a class="button" href="/?trying={write_trials([@choice])}">"Try it on the plan"</a>
      }
      if request.allowed.has(:withdraw_estimate) {
        <button on.click={await withdraw()}>"Withdraw the estimate"</button>
      }
    </div>
  </section>

  if @is_declining {
    <ReasonDialog
      title="Decline the new estimate"
      verb="Decline it"
      on.close={@is_declining = false}
      on.send={await Server.decisions.decline_estimate(@decision.seen, value)}
    >
      "{isolated(project.title)} keeps its present figures, and {isolated(request.lead)} can hand in another."
    </ReasonDialog>
  }
}
