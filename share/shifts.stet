// How a change to the plan crowds the requests that are still waiting, or makes room for them.
import ./plan { Plan }
import ./project { Year }
import ./soundness { is_earliest_start }

// A request whose earliest start has changed. None means that no start is on offer.
pub data Shift { key id: Text, title: Text, was: Year?, now: Year? }

pub fn Shift.is_setback(self) -> Bool {
  // Having no start at all is later than any year.
  claim if @was != @now {
    result == (@was is some(was) and (@now is not some(now) or now > was))
  }

  now = @now else return true
  @was is some(was) and now > was
}

pub fn shifts(before: Plan, after: Plan) -> List<Shift> {
  // Each is a waiting request, with its true earliest starts, which differ.
  claim every shift in result {
    after.projects.get(shift.id) is some(project)
      and project.status is :waiting
      and shift.title == project.title
      and is_earliest_start(before, shift.id, shift.was)
      and is_earliest_start(after, shift.id, shift.now)
      and shift.was != shift.now
  }

  // A waiting request is left out only if it's new, or its earliest start is the same.
  claim every id, project in after.projects {
    if project.status is :waiting
        and before.projects.has(id)
        and not result.any(shift => shift.id == id) {
      any same: Year? {
        is_earliest_start(before, id, same) and is_earliest_start(after, id, same)
      }
    }
  }

  // None is listed twice.
  claim every i, a in result {
    every j, b in result { i == j or a.id != b.id }
  }

  still_waiting = after.waiting_ids().filter(id => before.projects.has(id))
  all = still_waiting.map(id => Shift {
    id,
    title: after.title_of(id),
    was: before.earliest_start(id),
    now: after.earliest_start(id),
  })

  all.filter(shift => shift.was != shift.now)
}
