// A request's history, which only its lead and the directors are sent.
import avatar { Avatar }
import widgets/relative_time { RelativeTime }
import ../../share/events { Event }
import ../../share/money { dollars }
import ../../share/names { isolated, plain }
import ../../share/project { Costs }
import ../../src/history

pub view HistoryList(id: Text) {
  live lines = Server.history.lines(id)

  <section class="stack">
    <hgroup><h2>"History"</h2><p>"Only its lead and the directors see this."</p></hgroup>
    <ol class="history">
      for line in @lines else [] {
        <li>
          <Avatar name={plain(line.author)}/>
          <div>
            <p class="event"><strong>{isolated(line.author)}</strong> " {describe(line.event)}"</p>
            if line.event.remark() is some(remark) { <p class="remark prose">{remark}</p> }
            <small class="muted"><RelativeTime at={line.at} is_past={true}/></small>
          </div>
        </li>
      }
    </ol>
    <form
      on.submit={
        await Server.history.comment(id, form)
        form.reset()
      }
    >
      <div><label>"Add a comment" <textarea name="remark" required></textarea></label></div>
      <footer><button>"Comment"</button></footer>
    </form>
  </section>
}

// Puts the director's reason where the lead of a returned request will see it first.
pub view ReturnNotice(id: Text) {
  live lines = Server.history.lines(id)

  if (@lines else []).last_where(line => line.event is :returned(_)) is some(line) {
    <p class="alert warning prose">
      "{isolated(line.author)} returned this: “{line.event.remark() else ""}”"
    </p>
  }
}

// Shows the latest estimate's reason beside its figures.
pub view EstimateReason(id: Text) {
  live lines = Server.history.lines(id)
  live latest =
    (@lines else []).last_where(line => line.event is :estimated(_, _) | :estimate_replaced(_, _))

  if @latest is some(line) {
    <p class="prose">"{isolated(line.author)} gave this reason: “{line.event.remark() else ""}”"</p>
  }
}

fn describe(event: Event) -> Text {
  match event {
    :handed_in(costs) => "handed it in, at {summary(costs)}"
    :revised(costs) => "handed it in again, at {summary(costs)}"
    :withdrawn => "withdrew it"
    :accepted(start) => "accepted it for {start}"
    :moved(from, to) => "moved it from {from} to {to}"
    :returned(_) => "returned it"
    :ended(last_year, _) => "ended it after {last_year}"
    :commented(_) => "wrote"
    :handed_over(from, to) => "handed it from {isolated(from)} to {isolated(to)}"
    :estimated(costs, _) => "handed in a new estimate of {year_by_year(costs)}"
    :estimate_replaced(costs, _) => "replaced the estimate with one of {year_by_year(costs)}"
    :estimate_withdrawn(costs) => "withdrew the estimate of {year_by_year(costs)}"
    :estimate_accepted(costs) => "accepted the estimate of {year_by_year(costs)}"
    :estimate_declined(costs, _) => "declined the estimate of {year_by_year(costs)}"
    :estimate_dropped(costs) => "thereby dropped the estimate of {year_by_year(costs)}"
  }
}

// An estimate may only move money between years, which a total wouldn't show.
pub fn year_by_year(costs: Costs) -> Text {
  building = costs.building.map(amount => dollars(amount)).join(" + ")
  "{building} to build and {dollars(costs.running)} a year"
}

fn summary(costs: Costs) -> Text {
  "{dollars(costs.to_build())} and then {dollars(costs.running)} a year"
}
