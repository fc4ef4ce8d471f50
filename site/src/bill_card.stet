// What a barber owes for a chair, and how near they are to its ceiling.
import ../../share/money { Currency, Money }
import ../../src/bills { Bill }
import ./bill_parts { Badge, BillLink }

pub view BillCard(bill: Bill, currency: Currency, is_over: Bool) {
  live share = bill.share

  <article class="bill-card" class.reached={@share.left_to_take == 0}>
    <h2>
      if bill.lender is some(lender) {
        "As {lender}'s guest in {bill.chair}"
      } else {
        "Your chair, {bill.chair}"
      }
      if bill.is_closed { <Badge mark={:closed}/> }
    </h2>
    <dl class="headline">
      <div>
        <dt>
          if bill.due < 0 { "The shop owes you" } else { "You owe" }
        </dt>
        <dd>{currency.show(bill.due.abs())}</dd>
      </div>
      <div>
        if is_over {
          <dt>"You kept"</dt>
          <dd>{currency.show(@share.takings - @share.rent)}</dd>
        } else if @share.left_to_take == 0 {
          <dt>"You've reached the ceiling"</dt>
          <dd>"The rest is yours"</dd>
        } else {
          <dt>"To take before the rest is yours"</dt>
          <dd>{currency.show(@share.left_to_take)}</dd>
        }
      </div>
    </dl>
    <Meter bill={bill} currency={currency}/>
    <p class="summary">
      <span>
        "You've taken {currency.show(@share.takings)}, and the shop's cut is {bill.terms.percent}%."
        if bill.paid > 0 { " You've paid {currency.show(bill.paid)}." }
      </span>
      " "
      <BillLink id={bill.id}>"See the bill"</BillLink>
    </p>
  </article>
}

// The whole bar is the chair's ceiling. The barber's rent fills it from one end, and the guests'
// rent shortens it from the other.
pub view Meter(bill: Bill, currency: Currency) {
  (rent, ceiling) = (bill.share.rent, bill.terms.ceiling)
  from_guests = ceiling - bill.share.ceiling

  <div class="meter">
    <div class="bar" aria-hidden="true">
      <span class="own" style.width="{percent_of(rent, ceiling)}%"></span>
      <span class="guests" style.width="{percent_of(from_guests, ceiling)}%"></span>
    </div>
    <p class="legend">
      <span>"Rent {currency.show(rent)} of {currency.show(ceiling - from_guests)}"</span>
      if from_guests > 0 {
        <span class="by-guests">
          "Guests cover {currency.show(from_guests)} of {currency.show(ceiling)}"
        </span>
      }
    </p>
  </div>
}

fn percent_of(part: Money, whole: Money) -> F64 {
  if whole == 0 { 0.0 } else { F64(part) * 100.0 / F64(whole) }
}
