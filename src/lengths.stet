// The owner's exact lengths and areas.

// Lengths that decide how many cells a side may have are exact, so that 0.3 is three cells of 0.1.
pub type Thousandths = Decimal(3)
pub type Length = Thousandths where 0 < it <= 100_000_000, "must be above 0 and at most 100,000,000"

// In the yard's unit squared. It's exact too, and has the same range.
pub type Area = Length

// The length for geometry on the plan, which isn't exact.
pub fn float(length: Length) -> F64 { F64(length.units) / 1000.0 }

// The length as the owner would write it, such as 9.5 or 12.
pub fn digits(length: Thousandths) -> Text { length.text().without_trailing_zeros() }
