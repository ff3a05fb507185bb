// One project against the ten years: which starts are on offer, and what each would do.
import icons { Icon }
import ../../share/names { isolated }
import ../../share/plan { Plan }
import ../../share/project { Year }
import ../../share/shifts { Shift, shifts }
import ../../share/wording
import ./chart { Chart }

// `buttons` is drawn for a start that's on offer and isn't the saved one.
pub view Outlook(plan: Plan, id: Text, buttons: view(Year)) {
  var picked: Year? = none
  live saved = plan.projects.get(id)?.status.start()
  live start = @picked else @saved else plan.earliest_start(id) else plan.this_year()
  live is_saved = @saved == @start
  live tried = plan.with_start(id, @start)

  <div class="card sheet outlook">
    <Chart plan={@tried} tried={if @is_saved { [] } else { [id] }} focus={some(id)}/>
    <div class="lane starts" role="group" aria-label="Starting year">
      <div>"Start in"</div>
      for year in plan.years() {
        <StartButton
          plan={plan}
          id={id}
          year={year}
          aria-pressed={year == @start}
          on.click={@picked = year}
        />
      }
    </div>
    <div class="verdict" aria-live="polite">
      if @is_saved {
        <p>"It stands accepted for {@start}. Pick another year to see what moving it would do."</p>
      } else if plan.obstacle(id, @start) is some(obstacle) {
        <p class="danger">
          <strong>"{@start} isn't on offer."</strong> " {wording.explain(plan, obstacle)}"
        </p>
      } else {
        <div class="stack">
          <p>
            <strong class="success">"{@start} is on offer."</strong>
            " Every year stays within its ceiling."
          </p>
          <ShiftList shifts={shifts(plan, @tried)}/>
        </div>
        buttons(@start)
      }
    </div>
  </div>
}

view StartButton(plan: Plan, id: Text, year: Year, ...button) {
  live reason = plan.obstacle(id, year).map(obstacle => wording.explain(plan, obstacle))

  <button
    type="button"
    class="plain"
    class.offered={@reason is none}
    aria-label="Start in {year}"
    data-tip={@reason else "On offer"}
    ...
  >
    <Icon name={if @reason is none { icons.check } else { icons.x }}/>
    <span>"{year}"</span>
  </button>
}

pub view ShiftList(shifts: [Shift]) {
  if shifts.is_empty() {
    <p class="muted">"No waiting request's earliest start changes."</p>
  } else {
    <ul class="shifts" aria-label="What it does to waiting requests">
      for shift in shifts {
        <li class="badge" class.warning={shift.is_setback()} class.success={not shift.is_setback()}>
          {describe(shift)}
        </li>
      }
    </ul>
  }
}

fn describe(shift: Shift) -> Text {
  title = isolated(shift.title)
  match (shift.was, shift.now) {
    (_, none) => "{title} no longer fits"
    (none, some(now)) => "{title} can start in {now}"
    (some(was), some(now)) if now > was => "{title} slips from {was} to {now}"
    (some(was), some(now)) => "{title} comes forward from {was} to {now}"
  }
}
