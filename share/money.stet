// Amounts of money.

pub type Money = Decimal(2)

// An amount that someone enters, such as a day's takings or the ceiling.
pub type Amount = Money where 0 <= it <= 1_000_000, "Enter an amount from 0 to 1,000,000."

pub type Percent = Int where 1 <= it <= 100, "Enter a whole percentage from 1 to 100."
