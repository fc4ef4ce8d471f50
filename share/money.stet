// Amounts of money.

pub type Money = Decimal(2)

// An amount that someone enters, such as a day's takings or the ceiling.
pub type Amount = Money where 0 <= it <= 1_000_000, "Enter an amount from 0 to 1,000,000."

pub type Percent = Int where 1 <= it <= 100, "Enter a whole percentage from 1 to 100."

pub table Currency | symbol: Str | label: Str {
  dollars          | "$"         | "Dollars ($)"
  pounds           | "£"         | "Pounds (£)"
  euros            | "€"         | "Euros (€)"
}

pub fn Currency.show(self, amount: Money) -> Text {
  sign = if amount < 0 { "−" } else { "" }
  "{sign}{@symbol}{amount.abs().text().with_commas()}"
}

expect Currency.pounds.show(1234.5) == "£1,234.50"
expect Currency.dollars.show(-0.05) == "−$0.05"
