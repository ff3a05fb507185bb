// How a change to the plan crowds the requests that are still waiting, or makes room for them.
import ./plan { Plan }
import ./project { Year }

// A request whose earliest start has changed. None means that no start is on offer.
pub data Shift { key id: Text, title: Text, was: Year?, now: Year? }

pub fn Shift.is_setback(self) -> Bool {
  now = @now else return true
  @was is some(was) and now > was
}

pub fn shifts(before: Plan, after: Plan) -> List<Shift> {
  still_waiting = after.waiting_ids().filter(id => before.projects.has(id))
  all = still_waiting.map(id => Shift {
    id,
    title: after.title_of(id),
    was: before.earliest_start(id),
    now: after.earliest_start(id),
  })

  all.filter(shift => shift.was != shift.now)
}
