// The controls of the ceilings' form. Only this file changes a year in the form's draft.
//
// A year follows its saved ceiling until the director enters a figure for it. Its `typed_over` then
// marks it to be saved (share/ceilings.stet).
import editing { Draft }
import ../../share/ceilings { Ceilings, TypedCeiling, TypedCeilings, plan_years }
import ../../share/money { Amount }
import ../../share/project { Year }
import ../../share/wording
import ./layout { Field }

pub view CeilingFields(saved: Ceilings, edit draft: Draft<TypedCeilings>) {
  <div class="lane fields">
    <div>"Ceiling, in millions"</div>
    for index, amount in saved.amounts key index {
      // allow(old-index): the years never move.
      <YearField year={saved.first_year + index} saved={amount} typed={edit @draft.years[index]}/>
    }
  </div>
  <div class="stack clashes" aria-live="polite">
    for index, amount in saved.amounts key index {
      // allow(old-index): the years never move.
      <Clash year={saved.first_year + index} saved={amount} typed={edit @draft.years[index]}/>
    }
  </div>
}

view YearField(year: Year, saved: Amount, edit typed: Draft<TypedCeiling>) {
  // The draft can't do this itself. To it the ten years are one part, which it stops following once
  // any of them is changed.
  task follow_saved {
    restart on saved, @typed

    is_following = @typed.typed_over.value() is none
    if is_following and @typed.amount.value() != saved { @typed.amount.set(saved) }
  }

  <Field
    label="{year}"
    value={edit @typed.amount}
    inputmode="decimal"
    required
    on.input={enter(edit @typed, saved, :from_field)}
  />
}

pub view RepeatFirstButton(saved: Ceilings, edit draft: Draft<TypedCeilings>) {
  live first = @draft.years[0].amount.value()

  fn repeat_first() {
    amount = @first else return
    for index in 1..plan_years {
      enter(edit @draft.years[index], saved.amounts[index], :figure(amount))
    }
  }

  <button type="button" class="ghost" disabled={@first is none} on.click={repeat_first()}>
    "Use {saved.first_year}'s for every year"
  </button>
}

// A field has already put its text in the draft, whether or not that reads as an amount.
type Entry = from_field | figure(Amount)

// Gives a year the director's figure, and marks it to be saved over the one that they were shown.
// If it's the saved figure, the year goes back to following that.
fn enter(edit typed: Draft<TypedCeiling>, saved: Amount, entry: Entry) {
  if entry is :figure(amount) { typed.amount.set(amount) }
  shown = typed.typed_over.value() else saved
  typed.typed_over.set(if typed.amount.value() == saved { none } else { some(shown) })
}

// Asks which figure to keep, if someone else has given that year another.
view Clash(year: Year, saved: Amount, edit typed: Draft<TypedCeiling>) {
  if @typed.value() is some(mine) and mine.clashes_with(saved) {
    <div class="alert warning row clash">
      <span>{wording.saved_meanwhile(year, saved)}</span>
      <button
        type="button"
        class="small"
        aria-label="Keep mine for {year}"
        on.click={@typed.typed_over.set(saved)}
      >
        "Keep mine"
      </button>
      <button
        type="button"
        class="small"
        aria-label="Use theirs for {year}"
        on.click={@typed.set(TypedCeiling { amount: saved })}
      >
        "Use theirs"
      </button>
    </div>
  }
}
