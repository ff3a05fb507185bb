// Says whether the starts that are being tried could all be accepted, and what they'd do.
import ../../share/plan { Plan }
import ../../share/project { Choice }
import ../../share/shifts { shifts }
import ../../share/wording
import ./outlook { ShiftList }

pub view TrialBar(saved: Plan, tried: Plan, trials: [Choice], on.clear) {
  live problem = wording.first_problem(tried, trials)
  live names = trials.map(trial => "{tried.title_of(trial.version.id)} in {trial.start}").join(", ")

  <aside class="card trial-bar" aria-label="What you're trying" aria-live="polite">
    <div class="stack">
      <p><strong>"Trying {@names}."</strong></p>
      if @problem is some(problem) {
        <p class="danger">{problem}</p>
      } else {
        <ShiftList shifts={shifts(saved, tried)}/>
      }
    </div>
    <div class="row">
      <button on.click={on.clear()}>"Clear"</button>
    </div>
  </aside>
}
