// The most that may be spent in each year.
import json { Json }
import ./money { Amount }
import ./project { Year }
import ./soundness { ceiling }

pub const plan_years = 10

pub type FirstYear = Year where 2000 <= it <= 9999
pub type TenAmounts = List<Amount> where it.size == plan_years, "Give a ceiling for each year."

// Until a director sets them, there's nothing to spend.
pub data Ceilings {
  first_year: FirstYear = 2000,
  amounts: TenAmounts = List.filled(plan_years, Amount(0)),
}

// Everyone may see all of this, and a director may set all of it.
pub Ceilings is Json

// Each year after the tenth has the tenth's ceiling.
pub fn Ceilings.in_year(self, year: Year) -> Amount {
  claim every index, amount in @amounts {
    if year == @first_year + index { result == amount }
  }

  claim if year >= @first_year + plan_years { result == @amounts[plan_years - 1] }

  @amounts[(year - @first_year).clamp(0, plan_years - 1)]
}

// The same ceilings, listed for the ten years that begin with a later one.
pub fn Ceilings.listed_from(self, first_year: FirstYear) -> Ceilings {
  claim result.first_year == first_year
  claim every year: Year {
    if year >= first_year >= @first_year { ceiling(result, year) == ceiling(self, year) }
  }

  Ceilings {
    first_year,
    amounts: List.filled_by(plan_years, index => @in_year(first_year + index)),
  }
}

// One year in a director's form. If they've changed it, `typed_over` is the saved figure that they
// were shown. Otherwise `amount` is only a copy of a saved one, which may be out of date.
pub data TypedCeiling { amount: Amount, typed_over: Amount? = none }

pub type TenTyped = List<TypedCeiling> where it.size == plan_years, "Give a ceiling for each year."

pub data TypedCeilings { first_year: FirstYear, years: TenTyped }

pub fn Ceilings.untouched(self) -> TypedCeilings {
  TypedCeilings { first_year: @first_year, years: @amounts.map(amount => TypedCeiling { amount }) }
}

// Whether someone else has changed that year too, and to a different figure.
pub fn TypedCeiling.clashes_with(self, saved: Amount) -> Bool {
  @typed_over is some(shown) and shown != saved and @amount != saved
}

test "when the years move on, the new ones keep the last ceiling that was set" {
  ceilings = Ceilings { first_year: 2027, amounts: [1, 2, 3, 4, 5, 6, 7, 8, 9, 10] }
  expect ceilings.listed_from(2029).amounts == [3, 4, 5, 6, 7, 8, 9, 10, 10, 10]
}
