// The ten-year chart. It's a grid of boxes and not a picture, so that rows of the same ten years
// line up under it.
import ../../share/money { Millions, dollars, figure }
import ../../share/names { isolated }
import ../../share/plan { Plan }
import ./columns { Block, Column, color_number, columns_of, peak, percent }

// With a `focus`, the other projects are gray. `tried` is as for `columns_of`.
pub view Chart(plan: Plan, tried: [Text] = [], focus: Text? = none) {
  live columns = columns_of(plan, tried)
  live top = peak(@columns)

  <figure class="chart" aria-label="Commitments and ceilings, in millions of dollars">
    <div class="lane plot">
      <Legend has_tried={not tried.is_empty()}/>
      for column in @columns {
        <div
          class="column"
          class.over={column.room() < 0}
          data-year={column.year}
          role="img"
          aria-label={describe(column)}
        >
          <div class="allowance" style.height="{percent(column.ceiling, @top)}%"></div>
          for block in column.blocks {
            color = if focus is none or focus == block.id {
              color_number(plan, block.id)
            } else {
              0
            }
            <BlockBox block={block} height={percent(block.amount, @top)} color={color}/>
          }
          <div class="ceiling" style.bottom="{percent(column.ceiling, @top)}%">
            <span><Figure sum={column.ceiling}/></span>
          </div>
        </div>
      }
    </div>
    <Figures columns={@columns} has_tried={not tried.is_empty()}/>
    <LaterYears plan={plan}/>
  </figure>
}

// In a column that's too narrow for it, as on a phone, this wraps after a comma or before its
// point.
pub view Figure(sum: Millions) {
  spaced = figure(sum).replace(",", ", ").replace(".", " .")

  for index, piece in spaced.split(' ').list() key index { {piece}<wbr/> }
}

fn describe(column: Column) -> Text {
  "{column.year}: {dollars(column.committed)} committed, of {dollars(column.ceiling)}"
}

// A block that's lower than this, in percent of the chart, has no room for its figure.
const least_labeled_height = 7.0

// The line between blocks would hide one that's lower than this.
const least_edged_height = 1.5

view BlockBox(block: Block, height: F64, color: Int) {
  live kind = if block.is_running { "to run" } else { "to build" }

  <div
    class="block color-{color}"
    class.running={block.is_running}
    class.tried={block.is_tried}
    class.edged={height >= least_edged_height}
    style.height="{height}%"
    data-tip="{isolated(block.title)}: {dollars(block.amount)} {@kind}"
  >
    if height >= least_labeled_height { <span>{figure(block.amount)}</span> }
  </div>
}

view Legend(has_tried: Bool) {
  <figcaption>
    <strong>"Millions of dollars"</strong>
    <span><i class="key ceiling-key"></i>"Ceiling"</span>
    <span><i class="key block color-0"></i>"Building"</span>
    <span><i class="key block running color-0"></i>"Running"</span>
    if has_tried {
      <span><i class="key block tried color-0"></i>"Not yet accepted"</span>
    }
  </figcaption>
}

view Figures(columns: [Column], has_tried: Bool) {
  <div class="lane figures years">
    <div></div>
    for column in columns { <b>"{column.year}"</b> }
  </div>
  <div class="lane figures committed">
    <div>
      if has_tried { "Would commit" } else { "Committed" }
    </div>
    for column in columns { <span><Figure sum={column.committed}/></span> }
  </div>
  <div class="lane figures room">
    <div>"Room left"</div>
    for column in columns {
      <span class.short={column.room() < 0}><Figure sum={column.room()}/></span>
    }
  </div>
}

view LaterYears(plan: Plan) {
  live year = plan.costliest_later_year()

  <p class="later" class.danger={plan.room(@year) < 0}>
    "After {plan.last_year()}, spending peaks at {dollars(plan.committed(@year))} in {@year}, against a ceiling of {dollars(plan.ceilings.in_year(@year))}."
  </p>
}
