// One request: what it asks for, where it could go in the plan, and what may be done with it.
import calls
import ../../share/money { dollars }
import ../../share/names { isolated, plain }
import ../../share/plan { Plan }
import ../../share/project { PastRunning, Proposal }
import ../../src/budget
import ../../src/requests { Details }
import ./chart { Chart }
import ./estimate_card { EstimateCard }
import ./history_list { HistoryList, ReturnNotice }
import ./layout { Shell }
import ./outlook { Outlook }
import ./request_buttons { AcceptButton, RequestButtons }
import ./status { StatusBadge }

view RequestScreen(id: Text) at "/requests/{id}" in Shell {
  live request = await Server.requests.details(id)
  live plan = await Server.budget.current()
  live decision = calls.deciding_on(@request.version)
  live may_discuss = @request.allowed.has(:discuss)
  live is_under_way = @request.status.start() is some(start) and start < @plan.this_year()
  live past_running = @plan.projects.get(id)?.past_running else PastRunning {}

  <title>{plain(@request.proposal.title)}</title>
  <main class="flow">
    <header>
      <hgroup>
        <h1>{plain(@request.proposal.title)}</h1>
        <p><StatusBadge status={@request.status}/> " Led by {isolated(@request.lead)}"</p>
      </hgroup>
      <RequestButtons request={@request} decision={@decision} this_year={@plan.this_year()}/>
    </header>
    if @may_discuss and @request.status is :returned { <ReturnNotice id={id}/> }
    <Facts request={@request} plan={@plan} past_running={@past_running}/>
    if @request.estimate is some(costs)
        and @plan.projects.get(id) is some(project)
        and project.status is :accepted(start) {
      <EstimateCard request={@request} plan={@plan} project={project} costs={costs} start={start}/>
    }
    if @is_under_way {
      <div class="card sheet"><Chart plan={@plan} focus={some(id)}/></div>
    } else {
      <Outlook plan={@plan} id={id}>
        view buttons(start) {
          if @request.allowed.has(:accept) {
            <AcceptButton request={@request} decision={@decision} start={start}/>
          }
        }
      </Outlook>
    }
    <div class="columns">
      <Asked proposal={@request.proposal} past_running={@past_running}/>
      if @may_discuss { <HistoryList id={id}/> }
    </div>
  </main>
}

view Facts(request: Details, plan: Plan, past_running: PastRunning) {
  live costs = request.proposal.costs

  <dl class="stats">
    <div>
      match request.status {
        :accepted(start) => {
          <dt>"Accepted start"</dt>
          <dd>"{start}"</dd>
          <dd>"Runs from {start + @costs.building.size}"</dd>
        }
        :ended(start, last_year) => {
          <dt>"Last year paid for"</dt>
          <dd>"{last_year}"</dd>
          <dd>"Began in {start}"</dd>
        }
        else => {
          earliest = plan.earliest_start(request.version.id)
          <dt>"Earliest start"</dt>
          <dd>
            if earliest is some(start) { "{start}" } else { "None" }
          </dd>
          <dd>
            if earliest is some(start) {
              "Would run from {start + @costs.building.size}"
            } else {
              "in these ten years"
            }
          </dd>
        }
      }
    </div>
    <div>
      <dt>"To build"</dt>
      <dd>{dollars(@costs.to_build())}</dd>
      <dd>"over {@costs.building.size.with_noun("year", "years")}"</dd>
    </div>
    <div>
      <dt>"To run"</dt>
      <dd>{dollars(@costs.running)}</dd>
      if past_running.amounts.is_empty() {
        <dd>"in every year after that"</dd>
      } else {
        <dd>"in every year from {past_running.before}"</dd>
      }
    </div>
    <div>
      <dt>"Has to follow"</dt>
      if request.proposal.prerequisite is some(id) {
        <dd class="words"><a href="/requests/{id}">{plain(plan.title_of(id))}</a></dd>
        <dd>
          if plan.ready_year_of(id) is some(year) {
            "Finished at the end of {year - 1}"
          } else {
            "Not in the plan"
          }
        </dd>
      } else {
        <dd class="words muted">"No other project"</dd>
      }
    </div>
  </dl>
}

view Asked(proposal: Proposal, past_running: PastRunning) {
  <section class="stack">
    <h2>"The request"</h2>
    if not proposal.purpose.is_blank() { <p class="prose">{proposal.purpose}</p> }
    <ul class="list costs">
      for index, amount in proposal.costs.building key index {
        <li>
          <div>"Building, year {index + 1}"</div><span class="number">{dollars(amount)}</span>
        </li>
      }
      for index, amount in past_running.amounts.reversed() key index {
        year = past_running.before - past_running.amounts.size + index
        <li><div>"Running, in {year}"</div><span class="number">{dollars(amount)}</span></li>
      }
      <li>
        <div>"Running, each later year"</div>
        <span class="number">{dollars(proposal.costs.running)}</span>
      </li>
    </ul>
  </section>
}
