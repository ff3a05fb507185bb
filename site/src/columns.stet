// What the ten-year chart draws.
import ../../share/money { Millions }
import ../../share/plan { Plan }
import ../../share/project { Project, Year }

// One project's cost in one year.
pub data Block { key id: Text, title: Text, amount: Millions, is_running: Bool, is_tried: Bool }

// `blocks` go from the bottom up.
pub data Column { key year: Year, blocks: List<Block>, committed: Millions, ceiling: Millions }

pub fn Column.room(self) -> Millions { @ceiling - @committed }

// `tried` has the ids of the projects whose starts or figures here haven't been saved.
pub fn columns_of(plan: Plan, tried: [Text]) -> List<Column> {
  plan.years().map(year => Column {
    year,
    blocks: blocks_in(plan, year, tried),
    committed: plan.committed(year),
    ceiling: plan.ceilings.in_year(year),
  })
}

// Running costs go at the bottom, where they read as a floor that rises from year to year. What's
// only being tried goes on top, so that it's what pokes through a ceiling.
fn blocks_in(plan: Plan, year: Year, tried: [Text]) -> List<Block> {
  var blocks = plan.projects.map((id, project) => Block {
    id,
    title: project.title,
    amount: project.cost_in(year),
    is_running: project.is_running_in(year),
    is_tried: tried.has(id),
  })

  blocks.retain(block => block.amount > 0)
  blocks.sort_by(block => (block.is_tried, not block.is_running))
  blocks
}

// The sum that the chart's full height stands for.
pub fn peak(columns: [Column]) -> Millions {
  columns.map(column => max(column.ceiling, column.committed)).max() else 0
}

pub fn percent(part: Millions, whole: Millions) -> F64 {
  if whole == 0 { 0.0 } else { 100.0 * F64(part) / F64(whole) }
}

const color_count = 12

// Projects take the palette's colors in the order that they were handed in.
pub fn color_number(plan: Plan, id: Str) -> Int {
  in_play = plan.projects.keys()
    .filter(other => plan.projects.get(other)?.status is not some(:withdrawn | :returned))
  (in_play.find(id) else 0) % color_count + 1
}
