// Where the director sets the ceilings, and sees what new ones would do before saving them.
import drafts
import editing { Draft }
import widgets/toasts
import ../../share/ceilings { Ceilings }
import ../../share/money { Amount, dollars }
import ../../share/plan { Plan }
import ../../share/shifts { shifts }
import ../../src/account
import ../../src/budget
import ./chart { Chart }
import ./layout { Field, Shell }
import ./outlook { ShiftList }

view CeilingsScreen() at "/ceilings" in Shell {
  live me = await Server.account.me()
  live plan = await Server.budget.current()

  <title>"Ceilings"</title>
  <main class="flow">
    <hgroup>
      <h1>"Ceilings"</h1>
      <p>
        "The most that projects may cost in each year, to build and to run. Later years are held to {@plan.last_year()}'s."
      </p>
    </hgroup>
    if @me.is_director {
      <CeilingsForm plan={@plan}/>
    } else {
      <p class="alert">"Only a finance director can set the ceilings."</p>
    }
  </main>
}

view CeilingsForm(plan: Plan) {
  var draft = Draft.of(plan.ceilings)

  // A field that's blank or half typed is previewed as it's saved.
  live amounts = List.filled_by(
    plan.years().size,
    index => @draft.amounts[index].value() else plan.ceilings.amounts[index],
  )
  live preview = Plan { ..plan, ceilings: Ceilings { ..plan.ceilings, amounts: @amounts } }

  live first = @draft.amounts[0].value()

  fn repeat_first() {
    amount = @first else return
    for index in 1..@amounts.size { @draft.amounts[index].set(amount) }
  }

  <form
    edits={edit @draft}
    key={plan.this_year()}
    on.submit={
      await Server.budget.set_ceilings(form)
      toasts.show("The ceilings have been saved.", kind: :success)
    }
  >
    <div class="card sheet">
      <Chart plan={@preview}/>
      <div class="lane fields">
        <div>"Ceiling, in millions"</div>
        for index, year in plan.years() key year {
          <Field label="{year}" value={edit @draft.amounts[index]} inputmode="decimal" required/>
        }
      </div>
      <div class="effect" aria-live="polite">
        if @preview.overspent_years().first() is some(year) {
          <p class="danger">
            "{year} would be {dollars(-@preview.room(year))} short of what's committed. Move or return a project first."
          </p>
        } else if @preview.ceilings != plan.ceilings {
          <ShiftList shifts={shifts(plan, @preview)}/>
        }
      </div>
    </div>
    <drafts.Autosave name="ceilings"/>
    <footer>
      <button type="button" class="ghost" disabled={@first is none} on.click={repeat_first()}>
        "Use {plan.this_year()}'s for every year"
      </button>
      <button class="primary">"Save ceilings"</button>
    </footer>
  </form>
}
