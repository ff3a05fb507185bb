// The chart, and under it a lane for each project in which any year can be tried as its start.
import ../../share/misses { Headroom }
import ../../share/money { dollars }
import ../../share/names { isolated, plain }
import ../../share/plan { Plan }
import ../../share/project { Project, Year }
import ../../share/wording
import ./chart { Chart, Figure }
import ./columns { color_number }
import ./status { EstimateBadge }
import ./trials { may_try_estimate }

// `tried` is `saved` with the trials in it, and `tried_ids` says which projects those are.
pub view Board(
  saved: Plan,
  tried: Plan,
  tried_ids: [Text],
  on.pick: (Text, Year),
  on.pick_estimate: Text,
) {
  live headroom = Headroom(tried)
  live groups = [
    ("Waiting", "Pick a year to try it. A ring marks each start on offer.", saved.waiting_ids()),
    ("Accepted", "Pick another year to see what a delay would do.", saved.funded_ids()),
  ]

  <div class="card sheet board">
    <div class="pinned"><Chart plan={tried} tried={tried_ids}/></div>
    for (name, hint, ids) in @groups key name {
      <div role="group" aria-label={name}>
        <div class="heading">
          <h2>{name}</h2>
          <small class="muted">
            if ids.is_empty() { "There are none." } else { {hint} }
          </small>
        </div>
        if not ids.is_empty() {
          <div class="lane year-names" aria-hidden="true">
            <div></div>
            for year in saved.years() { <span>"{year}"</span> }
          </div>
        }
        for id in ids key id {
          project = tried.projects.get(id) else continue
          <ProjectLane
            plan={tried}
            headroom={@headroom}
            id={id}
            project={project}
            is_tried={tried_ids.has(id)}
            on.pick={on.pick((id, value))}
          >
            if saved.projects.get(id) is some(present) and present.estimate is not none {
              <EstimateMark
                project={present}
                this_year={saved.this_year()}
                is_tried={project.estimate is none}
                on.pick={on.pick_estimate(id)}
              />
            }
          </ProjectLane>
        }
      </div>
    }
  </div>
}

view EstimateMark(project: Project, this_year: Year, is_tried: Bool, on.pick) {
  <div class="row estimate-mark">
    <EstimateBadge/>
    if may_try_estimate(project, this_year) {
      <button
        class="small"
        class.primary={is_tried}
        aria-label="Try the new estimate for {project.title}"
        aria-pressed={is_tried}
        on.click={on.pick()}
      >
        "Try it"
      </button>
    } else {
      <small class="muted">"Out of date"</small>
    }
  </div>
}

// `children` go under the project's name.
view ProjectLane(
  plan: Plan,
  headroom: Headroom,
  id: Text,
  project: Project,
  is_tried: Bool,
  children: view(),
  on.pick: Year,
) {
  live is_open = project.is_open_in(plan.this_year())
  live earliest = if project.status is :waiting { plan.earliest_start(id) } else { none }

  <div class="lane project color-{color_number(plan, id)}" data-project={project.title}>
    <div class="label">
      <a href="/requests/{id}">{plain(project.title)}</a>
      <small class="muted">{summary(plan, project)}</small>
      children()
    </div>
    for year in plan.years() {
      if @is_open {
        reason = plan.obstacle(id, year).map(obstacle => wording.explain(plan, obstacle))
        <button
          class="plain cell"
          class.offered={reason is none}
          aria-label="Start {project.title} in {year}"
          aria-description={reason else "On offer"}
          aria-pressed={project.status.start() == year}
          data-tip="Start in {year}? {reason else "That's on offer."}"
          on.click={on.pick(year)}
        >
          if @earliest == year {
            <span class="earliest">"{year}"</span>
          } else if not project.is_funded_in(year) {
            <span class="mark"></span>
          } else {
            <Cost project={project} year={year} is_tried={is_tried}/>
          }
        </button>
      } else {
        <div class="cell"><Cost project={project} year={year} is_tried={is_tried}/></div>
      }
    }
    if project.status is :waiting and @earliest is none {
      <small class="warning no-start">{wording.why_no_start(headroom, id)}</small>
    }
  </div>
}

view Cost(project: Project, year: Year, is_tried: Bool) {
  if project.is_funded_in(year) {
    <span class="block" class.running={project.is_running_in(year)} class.tried={is_tried}>
      <span><Figure sum={project.cost_in(year)}/></span>
    </span>
  }
}

fn summary(plan: Plan, project: Project) -> Text {
  costs = "{dollars(project.costs.to_build())} + {dollars(project.costs.running)} a year"
  if project.prerequisite is some(id) {
    "{costs}, after {isolated(plan.title_of(id))}"
  } else {
    costs
  }
}
