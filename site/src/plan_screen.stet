// The first screen, which has the whole plan.
import icons { Icon }
import ../../share/money { Millions, dollars }
import ../../share/names { isolated }
import ../../share/plan { Plan }
import ../../src/account
import ../../src/budget
import ../../src/requests
import ./board { Board }
import ./columns { percent }
import ./layout { Shell }
import ./trial_bar { TrialBar }
import ./trials { after_estimate_pick, after_pick, read_trials, write_trials }

view PlanScreen(edit trying: Text = "") at "/" in Shell {
  live me = await Server.account.me()
  live plan = await Server.budget.current()
  live returned = await Server.requests.returned()
  live trials = read_trials(@plan, @trying)
  live tried = @plan.with_choices(@trials)

  <title>"The plan"</title>
  <main class="flow">
    <header>
      <h1>
        "The plan, {@plan.this_year()} to {@plan.last_year()}"
        if not @trials.is_empty() { <span class="muted">", as you're trying it"</span> }
      </h1>
      if @trials.is_empty() {
        <a class="button ghost" href="/plan.csv" download="plan.csv">
          <Icon name={icons.download}/>"Spreadsheet"
        </a>
      }
      if not @me.is_director {
        <a class="button primary" href="/new"><Icon name={icons.plus}/>"New request"</a>
      }
    </header>
    if @plan.ceilings.amounts.all(amount => amount == 0) {
      <FirstSteps is_director={@me.is_director}/>
    }
    for id in @returned key id {
      project = @plan.projects.get(id) else continue
      <p class="alert warning">
        <span>
          <a href="/requests/{id}">{isolated(project.title)}</a> " has been returned to you."
        </span>
      </p>
    }
    <Headlines plan={@tried}/>
    <Board
      saved={@plan}
      tried={@tried}
      tried_ids={@trials.map(trial => trial.version.id)}
      on.pick={@trying = write_trials(after_pick(@plan, @trials, value.0, value.1))}
      on.pick_estimate={@trying = write_trials(after_estimate_pick(@plan, @trials, value))}
    />
    if not @trials.is_empty() {
      <TrialBar
        saved={@plan}
        tried={@tried}
        trials={@trials}
        may_accept={@me.is_director}
        on.clear={@trying = ""}
      />
    }
  </main>
}

view FirstSteps(is_director: Bool) {
  <p class="alert">
    if is_director {
      <span>
        "No start can be offered yet. "
        <a href="/ceilings">"Set the ceilings"</a>
        ", and then "
        <a href="/people">"invite the project leads"</a> "."
      </span>
    } else {
      "No start can be offered until the finance director sets the ceilings."
    }
  </p>
}

view Headlines(plan: Plan) {
  live tightest = plan.years().min_by(year => plan.room(year)) else plan.this_year()
  live running = plan.running_costs(plan.last_year())
  live share = percent(@running, plan.ceilings.in_year(plan.last_year()))
  live waiting = plan.waiting_ids()

  <dl class="stats">
    <div>
      <dt>"Committed over ten years"</dt>
      <dd>{dollars(plan.years().sum(year => plan.committed(year)))}</dd>
      <dd>"of {dollars(plan.ceilings.amounts.sum(amount => Millions(amount)))}"</dd>
    </div>
    <div>
      <dt>"Running costs in {plan.last_year()}"</dt>
      <dd>{dollars(@running)}</dd>
      <dd>"{@share.to_fixed(0)}% of its ceiling"</dd>
    </div>
    <div>
      <dt>"Tightest year"</dt>
      <dd>"{@tightest}"</dd>
      <dd class.danger={plan.room(@tightest) < 0}>"{dollars(plan.room(@tightest))} of room"</dd>
    </div>
    <div>
      <dt>"Requests waiting"</dt>
      <dd>"{@waiting.size}"</dd>
      <dd>"{@waiting.count(id => plan.earliest_start(id) is not none)} with a start on offer"</dd>
    </div>
  </dl>
}
