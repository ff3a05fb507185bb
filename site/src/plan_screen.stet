// The first screen.
import ../../src/budget
import ./layout { Shell }

view PlanScreen() at "/" in Shell {
  live plan = await Server.budget.current()

  <main class="flow"><h1>"The plan, {@plan.this_year()} to {@plan.last_year()}"</h1></main>
}
