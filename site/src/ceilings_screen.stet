// Where the director sets the ceilings, and sees what new ones would do before saving them.
import drafts
import editing { Draft }
import widgets/toasts
import ../../share/ceilings { Ceilings, TypedCeiling }
import ../../share/money { Amount, dollars }
import ../../share/plan { Plan }
import ../../share/project { Year }
import ../../share/shifts { shifts }
import ../../share/wording
import ../../src/account
import ../../src/budget
import ./chart { Chart }
import ./layout { Field, Shell }
import ./outlook { ShiftList }

view CeilingsScreen() at "/ceilings" in Shell {
  live me = await Server.account.me()
  live plan = await Server.budget.current()

  <title>"Ceilings"</title>
  <main class="flow">
    <hgroup>
      <h1>"Ceilings"</h1>
      <p>
        "The most that projects may cost in each year, to build and to run. Later years are held to {@plan.last_year()}'s."
      </p>
    </hgroup>
    if @me.is_director {
      <CeilingsForm plan={@plan}/>
    } else {
      <p class="alert">"Only a finance director can set the ceilings."</p>
    }
  </main>
}

view CeilingsForm(plan: Plan) {
  // allow(unchecked-edit): the server checks each changed year against its `typed_over`.
  var draft = Draft.of(plan.ceilings.untouched())

  // A field that's blank or half typed is previewed as it's saved.
  live amounts = List.filled_by(
    plan.years().size,
    index => @draft.years[index].amount.value() else plan.ceilings.amounts[index],
  )
  live preview = Plan { ..plan, ceilings: Ceilings { ..plan.ceilings, amounts: @amounts } }

  live first = @draft.years[0].amount.value()

  // The ten years are one part of the draft, so it stops following them once any is changed.
  task follow_other_years {
    restart on plan.ceilings, @draft

    for index, saved in plan.ceilings.amounts {
      edit year = @draft.years[index]
      if year.typed_over.value() is none and year.amount.value() != saved { year.amount.set(saved) }
    }
  }

  fn note_change(index: Int) {
    edit year = @draft.years[index]
    saved = plan.ceilings.amounts[index]
    shown = year.typed_over.value() else saved
    year.typed_over.set(if year.amount.value() == saved { none } else { some(shown) })
  }

  fn repeat_first() {
    amount = @first else return
    for index in 1..@amounts.size {
      @draft.years[index].amount.set(amount)
      note_change(index)
    }
  }

  <form
    edits={edit @draft}
    key={plan.this_year()}
    on.submit={
      // Sent as `form`, a draft that has been put back is stopped once if any year has changed.
      is_put_back =
        drafts.all.any(it => it.has_form and it.unshown.is_empty() and it.status is not :editing)
      if is_put_back and @draft.value() is some(typed) {
        await Server.budget.set_ceilings(typed)
      } else {
        await Server.budget.set_ceilings(form)
      }

      form.reset()
      toasts.show("The ceilings have been saved.", kind: :success)
    }
  >
    <div class="card sheet">
      <Chart plan={@preview}/>
      <div class="lane fields">
        <div>"Ceiling, in millions"</div>
        for index, year in plan.years() key year {
          <Field
            label="{year}"
            value={edit @draft.years[index].amount}
            inputmode="decimal"
            required
            on.input={note_change(index)}
          />
        }
      </div>
      <div class="stack clashes" aria-live="polite">
        for index, year in plan.years() key year {
          // allow(old-index): the years never move.
          <Clash year={year} saved={plan.ceilings.amounts[index]} typed={edit @draft.years[index]}/>
        }
      </div>
      <div class="effect" aria-live="polite">
        if @preview.first_overspend() is some(overspend) {
          <p class="danger">
            "{overspend.year} would be {dollars(overspend.excess)} short of what's committed. Move or return a project first."
          </p>
        } else if @preview.ceilings != plan.ceilings {
          <ShiftList shifts={shifts(plan, @preview)}/>
        }
      </div>
    </div>
    <drafts.Autosave name="ceilings"/>
    <footer>
      <button type="button" class="ghost" disabled={@first is none} on.click={repeat_first()}>
        "Use {plan.this_year()}'s for every year"
      </button>
      <button class="primary">"Save ceilings"</button>
    </footer>
  </form>
}

// Asks which figure to keep, if someone else has given that year another.
view Clash(year: Year, saved: Amount, edit typed: Draft<TypedCeiling>) {
  if @typed.value() is some(mine) and mine.clashes_with(saved) {
    <div class="alert warning row clash">
      <span>{wording.saved_meanwhile(year, saved)}</span>
      <button
        type="button"
        class="small"
        aria-label="Keep mine for {year}"
        on.click={@typed.typed_over.set(saved)}
      >
        "Keep mine"
      </button>
      <button
        type="button"
        class="small"
        aria-label="Use theirs for {year}"
        on.click={@typed.set(TypedCeiling { amount: saved })}
      >
        "Use theirs"
      </button>
    </div>
  }
}
