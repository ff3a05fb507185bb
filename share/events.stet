// The things that can happen to a request.
import ./project { Costs, Year }

pub type Remark = Text
  where not it.is_blank() and it.char_count() <= 2_000,
    "Write a few words, in up to 2,000 characters."

pub type Event =
  | handed_in(costs: Costs)
  | revised(costs: Costs)
  | withdrawn
  | accepted(start: Year)
  | moved(from: Year, to: Year)
  | returned(reason: Remark)
  | ended(last_year: Year, reason: Remark)
  | commented(remark: Remark)
  // The two leads are saved by their ids, and sent to the page by their names.
  | handed_over(from: Text, to: Text)
  // Each step with a new estimate has that estimate's figures.
  | estimated(costs: Costs, reason: Remark)
  | estimate_replaced(costs: Costs, reason: Remark)
  | estimate_withdrawn(costs: Costs)
  | estimate_accepted(costs: Costs)
  | estimate_declined(costs: Costs, reason: Remark)
  | estimate_dropped(costs: Costs)

// What was written with it, if anything was.
pub fn Event.remark(self) -> Remark? {
  match self {
    :returned(remark) | :ended(_, remark) | :commented(remark) => remark
    :estimated(_, reason) | :estimate_replaced(_, reason) | :estimate_declined(_, reason) => reason
    else => none
  }
}
