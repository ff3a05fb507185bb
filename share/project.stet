// What a project asks for, and where its request stands.
import ./money { Amount }

pub const max_building_years = 10

pub type Title = Text
  where not it.is_blank() and it.char_count() <= 80, "Name the project, in up to 80 characters."

pub type Purpose = Text where it.char_count() <= 2_000, "Keep this to 2,000 characters."

// One amount for each year of building, in order.
pub type BuildingCosts = List<Amount>
  where 1 <= it.size <= max_building_years, "Building has to take from 1 to 10 years."

// `running` is paid in every year after the last year of building.
pub data Costs { building: BuildingCosts, running: Amount }

// All that a lead writes in a request. `prerequisite` is the id of a request whose project has to
// be finished first.
pub data Proposal { title: Title, purpose: Purpose = "", costs: Costs, prerequisite: Text? = none }
