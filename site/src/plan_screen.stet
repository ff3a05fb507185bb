// The first screen, which has the whole plan.
import icons { Icon }
import ../../share/money { Millions, dollars }
import ../../share/plan { Plan }
import ../../src/account
import ../../src/budget
import ./chart { Chart }
import ./columns { percent }
import ./layout { Shell }

view PlanScreen() at "/" in Shell {
  live me = await Server.account.me()
  live plan = await Server.budget.current()

  <title>"The plan"</title>
  <main class="flow">
    <header>
      <h1>"The plan, {@plan.this_year()} to {@plan.last_year()}"</h1>
      if not @me.is_director {
        <a class="button primary" href="/new"><Icon name={icons.plus}/>"New request"</a>
      }
    </header>
    <Headlines plan={@plan}/>
    <div class="card sheet"><Chart plan={@plan}/></div>
  </main>
}

view Headlines(plan: Plan) {
  live tightest = plan.years().min_by(year => plan.room(year)) else plan.this_year()
  live running = plan.running_costs(plan.last_year())
  live share = percent(@running, plan.ceilings.in_year(plan.last_year()))
  live waiting = plan.waiting_ids()

  <dl class="stats">
    <div>
      <dt>"Committed over ten years"</dt>
      <dd>{dollars(plan.years().sum(year => plan.committed(year)))}</dd>
      <dd>"of {dollars(plan.ceilings.amounts.sum(amount => Millions(amount)))}"</dd>
    </div>
    <div>
      <dt>"Running costs in {plan.last_year()}"</dt>
      <dd>{dollars(@running)}</dd>
      <dd>"{@share.to_fixed(0)}% of its ceiling"</dd>
    </div>
    <div>
      <dt>"Tightest year"</dt>
      <dd>"{@tightest}"</dd>
      <dd class.danger={plan.room(@tightest) < 0}>"{dollars(plan.room(@tightest))} of room"</dd>
    </div>
    <div>
      <dt>"Requests waiting"</dt>
      <dd>"{@waiting.size}"</dd>
      <dd>"{@waiting.count(id => plan.earliest_start(id) is not none)} with a start on offer"</dd>
    </div>
  </dl>
}
