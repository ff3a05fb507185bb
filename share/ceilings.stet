// The most that may be spent in each year.
import json { Json }
import ./money { Amount }
import ./project { Year }
import ./soundness { ceiling }

pub const plan_years = 10

pub type FirstYear = Year where 2000 <= it <= 9999
pub type TenAmounts = List<Amount> where it.size == plan_years, "Give a ceiling for each year."

// Until a director sets them, there's nothing to spend.
pub data Ceilings {
  first_year: FirstYear = 2000,
  amounts: TenAmounts = List.filled(plan_years, Amount(0)),
}

// Everyone may see all of this, and a director may set all of it.
pub Ceilings is Json

// Each year after the tenth has the tenth's ceiling.
pub fn Ceilings.in_year(self, year: Year) -> Amount {
  claim every index, amount in @amounts {
    if year == @first_year + index { result == amount }
  }

  claim if year >= @first_year + plan_years { result == @amounts[plan_years - 1] }

  @amounts[(year - @first_year).clamp(0, plan_years - 1)]
}

// The same ceilings, listed for the ten years that begin with a later one.
pub fn Ceilings.listed_from(self, first_year: FirstYear) -> Ceilings {
  claim result.first_year == first_year
  claim every year: Year {
    if year >= first_year >= @first_year { ceiling(result, year) == ceiling(self, year) }
  }

  Ceilings {
    first_year,
    amounts: List.filled_by(plan_years, index => @in_year(first_year + index)),
  }
}

test "when the years move on, the new ones keep the last ceiling that was set" {
  ceilings = Ceilings { first_year: 2027, amounts: [1, 2, 3, 4, 5, 6, 7, 8, 9, 10] }
  expect ceilings.listed_from(2029).amounts == [3, 4, 5, 6, 7, 8, 9, 10, 10, 10]
}
