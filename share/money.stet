// Sums of money, which are all in millions of US dollars.

pub type Millions = Decimal(2)

// A sum that someone enters. The upper limit is far above any agency's budget, and keeps totals
// from overflowing.
pub type Amount = Millions
  where 0 <= it <= 1_000_000, "Enter an amount in millions, from 0 to 1,000,000."

// Writes a sum without needless zeros, as in "1,200" or "0.5".
pub fn figure(sum: Millions) -> Text {
  sign = if sum < 0 { "−" } else { "" }
  (whole, hundredths) = ((sum.units / 100).abs(), (sum.units % 100).abs())
  if hundredths == 0 { return "{sign}{whole.with_commas()}" }
  fraction = if hundredths % 10 == 0 { "{hundredths / 10}" } else { hundredths.zero_pad(2) }
  "{sign}{whole.with_commas()}.{fraction}"
}

// Writes a sum with its unit, as in "$12.5m".
pub fn dollars(sum: Millions) -> Text {
  if sum < 0 { "−${figure(-sum)}m" } else { "${figure(sum)}m" }
}

expect figure(1200) == "1,200" and figure(0.5) == "0.5" and figure(3.05) == "3.05"
expect figure(0) == "0" and figure(-0.25) == "−0.25"
expect dollars(12.5) == "$12.5m" and dollars(-2) == "−$2m"
