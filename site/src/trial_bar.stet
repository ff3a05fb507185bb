// Says whether the starts and estimates that are being tried could all be accepted, and what they'd
// do.
import widgets/dialog
import widgets/toasts
import ../../share/names { isolated }
import ../../share/plan { Plan }
import ../../share/project { Choice }
import ../../share/shifts { shifts }
import ../../share/wording
import ../../src/decisions
import ./outlook { ShiftList }

pub view TrialBar(saved: Plan, tried: Plan, trials: List<Choice>, may_accept: Bool, on.clear) {
  live problem = wording.first_problem(tried, trials)
  live names = trials.map(trial => describe(saved, trial)).join(", ")
  live kind = if trials.any(trial => trial.takes_estimate) { "changes" } else { "starts" }

  fn accept() {
    // What's confirmed is what's sent, even if the plan changes while the question is open.
    choices = copy trials
    if await dialog.confirm("Accept these {@kind}?", detail: "{@names}.", accept: "Confirm") {
      await Server.decisions.accept_together(choices)
      toasts.show("The plan has been saved.", kind: :success)
      await on.clear()
    }
  }

  <aside class="card trial-bar" aria-label="What you're trying" aria-live="polite">
    <div class="stack">
      <p><strong>"Trying {@names}."</strong></p>
      if @problem is some(problem) {
        <p class="danger">{problem}</p>
      } else {
        <ShiftList shifts={shifts(saved, tried)}/>
      }
    </div>
    <div class="row">
      <button on.click={on.clear()}>"Clear"</button>
      if may_accept {
        <button class="primary" disabled={@problem is not none} on.click={await accept()}>
          "Accept"
        </button>
      }
    </div>
  </aside>
}

fn describe(saved: Plan, trial: Choice) -> Text {
  title = isolated(saved.title_of(trial.version.id))
  if not trial.takes_estimate { return "{title} in {trial.start}" }
  is_moved = saved.projects.get(trial.version.id)?.status.start() != trial.start
  "{title}{if is_moved { " in {trial.start}" } else { "" }} at its new estimate"
}
