// The shop's terms, as the screens write them.
import ../../share/money { Currency }
import ../../src/rent { Terms }

pub fn describe_terms(terms: Terms?, currency: Currency) -> Text {
  Terms { percent, ceiling } = terms else return "No terms set"
  "{percent}% of takings, up to {currency.show(ceiling)} a chair"
}
