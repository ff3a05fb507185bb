// The fields of a request.
import editing { Draft }
import icons { Icon }
import ../../share/money { Millions, dollars }
import ../../share/names { plain }
import ../../share/plan { Plan }
import ../../share/project { Costs, Proposal, Year, max_building_years }
import ./layout { Field }

pub view ProposalFields(edit draft: Draft<Proposal>, plan: Plan, id: Text) {
  <div class="columns">
    <div class="card stack">
      <Field label="Project" value={edit @draft.title} required autocomplete="off"/>
      <div><label>"What it's for" <textarea value={edit @draft.purpose}></textarea></label></div>
      <div>
        <label>
          "Has to follow"
          <select value={edit @draft.prerequisite}>
            <option value="">"No other project"</option>
            for other_id, other in plan.projects key other_id {
              is_chosen = @draft.prerequisite.text() == other_id
              if is_chosen or (other_id != id and other.status is not :withdrawn) {
                <option value={other_id}>{plain(other.title)}</option>
              }
            }
          </select>
        </label>
      </div>
    </div>
    <CostFields costs={edit @draft.costs}/>
  </div>
}

// With a `start`, the years have their calendar names. One that has passed isn't locked, since a
// draft with a locked field isn't put back after a reload.
pub view CostFields(edit costs: Draft<Costs>, start: Year? = none) {
  live total = @costs.building.sum(amount => Millions(amount.value() else 0))

  <div class="card stack">
    <fieldset>
      <legend>"Cost to build, in millions of dollars"</legend>
      <div class="amounts">
        for index, _ in @costs.building key index {
          <Field
            label={if start is some(first) { "{first + index}" } else { "Year {index + 1}" }}
            value={edit @costs.building[index]}
            inputmode="decimal"
            required
          />
        }
      </div>
      <div class="row">
        <button
          type="button"
          class="small"
          disabled={@costs.building.size >= max_building_years}
          on.click={_ = @costs.building.add()}
        >
          <Icon name={icons.plus}/>"Add a year"
        </button>
        <button
          type="button"
          class="small ghost"
          disabled={@costs.building.size <= 1}
          on.click={_ = @costs.building.pop()}
        >
          "Remove the last"
        </button>
        <output class="end muted">"{dollars(@total)} in all"</output>
      </div>
    </fieldset>
    <Field
      label="Cost to run each year, in millions"
      value={edit @costs.running}
      inputmode="decimal"
      required
    />
    <small class="muted">
      "Staff, power, licences and upkeep. It's counted in every year after building ends."
    </small>
  </div>
}
