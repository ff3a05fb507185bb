// Where the director sets the ceilings, and sees what new ones would do before saving them.
import drafts
import editing { Draft }
import widgets/toasts
import ../../share/ceilings { Ceilings, TenAmounts, TypedCeilings, plan_years }
import ../../share/money { dollars }
import ../../share/plan { Plan }
import ../../share/shifts { shifts }
import ../../src/account
import ../../src/budget
import ./ceiling_fields { CeilingFields, RepeatFirstButton }
import ./chart { Chart }
import ./layout { Shell }
import ./outlook { ShiftList }

view CeilingsScreen() at "/ceilings" in Shell {
  live me = await Server.account.me()
  live plan = await Server.budget.current()

  <title>"Ceilings"</title>
  <main class="flow">
    <hgroup>
      <h1>"Ceilings"</h1>
      <p>
        "The most that projects may cost in each year, to build and to run. Later years are held to {@plan.last_year()}'s."
      </p>
    </hgroup>
    if @me.is_director {
      <CeilingsForm plan={@plan}/>
    } else {
      <p class="alert">"Only a finance director can set the ceilings."</p>
    }
  </main>
}

view CeilingsForm(plan: Plan) {
  // allow(unchecked-edit): the server checks each changed year against its `typed_over`.
  var draft = Draft.of(plan.ceilings.untouched())
  live amounts = amounts_in(@draft, plan.ceilings)
  live preview = Plan { ..plan, ceilings: Ceilings { ..plan.ceilings, amounts: @amounts } }

  <form
    edits={edit @draft}
    key={plan.this_year()}
    on.submit={
      // Sending `form` marks any field that doesn't fit, and lets the page find out about a lost
      // reply. But it would stop a draft that was put back, if anyone had since saved any year. So
      // such a draft goes as a plain value, and the server refuses it only for a real clash.
      if is_draft_put_back() and @draft.value() is some(typed) {
        await Server.budget.set_ceilings(typed)
      } else {
        await Server.budget.set_ceilings(form)
      }

      form.reset()
      toasts.show("The ceilings have been saved.", kind: :success)
    }
  >
    <div class="card sheet">
      <Chart plan={@preview}/>
      <CeilingFields saved={plan.ceilings} draft={edit @draft}/>
      <Effect saved={plan} preview={@preview}/>
    </div>
    <drafts.Autosave name="ceilings"/>
    <footer>
      <RepeatFirstButton saved={plan.ceilings} draft={edit @draft}/>
      <button class="primary">"Save ceilings"</button>
    </footer>
  </form>
}

// Whether the form has typing that was kept on the device, as through a reload. `drafts.all` has
// this account's drafts from every screen and tab, and this screen has just the one form.
fn is_draft_put_back() -> Bool {
  drafts.all.any(draft => {
    is_for_this_screen = draft.has_form
    is_in_the_fields = draft.unshown.is_empty()  // Otherwise it's only listed beside the form.
    is_from_earlier = draft.status is not :editing
    is_for_this_screen and is_in_the_fields and is_from_earlier
  })
}

// A year whose field is blank or half typed keeps its saved ceiling.
fn amounts_in(draft: Draft<TypedCeilings>, saved: Ceilings) -> TenAmounts {
  List.filled_by(plan_years, index => draft.years[index].amount.value() else saved.amounts[index])
}

// What the new ceilings would do to the waiting requests, or why they can't be saved.
view Effect(saved: Plan, preview: Plan) {
  <div class="effect" aria-live="polite">
    if preview.first_overspend() is some(overspend) {
      <p class="danger">
        "{overspend.year} would be {dollars(overspend.excess)} short of what's committed. Move or return a project first."
      </p>
    } else if preview.ceilings != saved.ceilings {
      <ShiftList shifts={shifts(saved, preview)}/>
    }
  </div>
}
