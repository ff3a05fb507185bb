// Where a lead writes a new estimate, and sees as they type whether it would fit.
import calls
import drafts
import editing { Draft }
import router
import ../../share/names { isolated }
import ../../share/plan { Plan }
import ../../share/project { Costs, Project }
import ../../share/wording
import ../../src/budget
import ../../src/estimates { Estimate }
import ../../src/requests
import ./chart { Chart }
import ./estimate_figures { Comparison, Verdict }
import ./layout { Shell }
import ./proposal_fields { CostFields }
import ./proposal_screens { show_handed_in }

view EstimateScreen(id: Text) at "/requests/{id}/estimate" in Shell {
  live request = await Server.requests.details(id)
  live plan = await Server.budget.current()
  live may_estimate = @request.allowed.has(:estimate)
  live decision = calls.deciding_on(@request.version)
  var draft = Draft<Estimate>.blank().preset((edit new) => new.costs.set(@request.proposal.costs))

  <title>"New estimate for {isolated(@request.proposal.title)}"</title>
  <main class="flow">
    <hgroup>
      <h1>"New estimate for {isolated(@request.proposal.title)}"</h1>
      <p>
        "A year that has passed keeps its cost, and a new running cost counts once it's accepted."
      </p>
    </hgroup>

    // The form stays, so that a decision doesn't wipe what was being typed.
    if not @may_estimate {
      <p class="alert warning" role="alert">
        "Only the project lead of an accepted project that isn't ended can hand in an estimate."
      </p>
    } else if @request.estimate is not none {
      <p class="alert">"This will replace the estimate that's waiting."</p>
    }
    <form
      edits={edit @draft}
      key={id}
      on.submit={
        await Server.estimates.hand_in(@decision.seen, form)
        form.reset()
        show_handed_in(id)
      }
    >
      <div class="columns">
        <CostFields costs={edit @draft.costs} start={@request.status.start()}/>
        <div class="card stack">
          <div><label>"Why" <textarea value={edit @draft.reason} required></textarea></label></div>
          <small class="muted">
            "Everyone sees the figures. Only the project's lead and the directors can read this."
          </small>
        </div>
      </div>
      if @may_estimate and @plan.projects.get(id) is some(project) {
        <Preview costs={@draft.costs.value()} plan={@plan} id={id} project={project}/>
      }
      <drafts.Autosave name="estimate"/>
      <footer>
        <button class="primary" disabled={not @may_estimate}>"Hand in"</button>
        <button
          type="button"
          class="ghost"
          on.click={
            form.reset()
            router.push("/requests/{id}")
          }
        >
          "Cancel"
        </button>
      </footer>
    </form>
  </main>
}

view Preview(costs: Costs?, plan: Plan, id: Text, project: Project) {
  <h2>"What it would do"</h2>
  if costs is not some(figures) {
    <p class="empty">"Fill in the costs to see whether they would fit."</p>
  } else if wording.estimate_problem(project, figures, plan.this_year()) is some(problem) {
    <p class="alert warning" role="status">{problem}</p>
  } else {
    tried = plan.with_project(id, project.with_costs(figures, plan.this_year()))
    <div class="card sheet stack">
      <Verdict plan={plan} tried={tried} id={id}/>
      <small class="muted">"You can hand it in whether or not it fits."</small>
      <Chart plan={tried} tried={[id]} focus={some(id)}/>
      <Comparison project={project} costs={figures} this_year={plan.this_year()}/>
    </div>
  }
}
