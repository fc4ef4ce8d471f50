// Figures about bills that several screens show.
import icons { Icon }
import time { Date }
import ../../share/money { Currency, Money }
import ../../src/bills { Bill, BillId }
import ../../src/payments { Balance }

// What the owner has seen of a bill. The server refuses a payment if its own `Balance.new` differs.
pub fn balance_of(bill: Bill) -> Balance {
  Balance { id: bill.id, due: bill.due, payments: bill.payments }
}

// What's owed on one bill doesn't cancel a refund on another, so the two are added up apart.
fn total_owed(listed: [Bill]) -> Money { listed.sum(bill => max(bill.due, 0)) }
fn total_refunds(listed: [Bill]) -> Money { listed.sum(bill => max(-bill.due, 0)) }

pub view Totals(listed: List<Bill>, currency: Currency) {
  live refunds = total_refunds(listed)

  <dl class="stats">
    <div><dt>"Takings"</dt><dd>{currency.show(listed.sum(bill => bill.share.takings))}</dd></div>
    <div><dt>"Rent"</dt><dd>{currency.show(listed.sum(bill => bill.share.rent))}</dd></div>
    <div><dt>"Paid"</dt><dd>{currency.show(listed.sum(bill => bill.paid))}</dd></div>
    <div><dt>"Still owed"</dt><dd>{currency.show(total_owed(listed))}</dd></div>
    if @refunds > 0 {
      <div><dt>"To refund"</dt><dd>{currency.show(@refunds)}</dd></div>
    }
  </dl>
}

// Keeps an unsettled bill in sight once its week is no longer the one on the screen.
pub view EarlierBills(unsettled: List<Bill>, week: Date, currency: Currency) {
  earlier = unsettled.filter(bill => bill.id.week < week)

  if earlier.is_empty() { return }

  (owed, refunds) = (total_owed(earlier), total_refunds(earlier))

  <div class="alert warning">
    <Icon name={icons.receipt_text}/>
    <p>
      "From earlier weeks, "
      if owed > 0 { "{currency.show(owed)} is still owed" }
      if owed > 0 and refunds > 0 { " and " }
      if refunds > 0 { "{currency.show(refunds)} is to be refunded" }
      ". "
      <a href="/bills?period=unsettled">"See the bills"</a>
    </p>
  </div>
}

pub view BillLink(id: BillId, children: view(), ...a) {
  <a href="/bills/{id.week}/{id.chair_id}/{id.barber_id}" ...>children()</a>
}

// What a badge can say of a bill. Each case's name is also a class in style.css.
pub table Mark | label: Str {
  closed       | "Closed"
  guest        | "Guest"
}

pub view Badge(mark: Mark) { " " <span class="badge {mark.name}">{mark.label}</span> }

pub view BalanceBadge(due: Money, currency: Currency) {
  <span
    class="badge balance"
    class.primary={due > 0}
    class.danger={due < 0}
    class.success={due == 0}
  >
    {describe_balance(due, currency)}
  </span>
}

pub fn describe_balance(due: Money, currency: Currency) -> Text {
  if due > 0 { return "{currency.show(due)} owed" }
  if due < 0 { "{currency.show(-due)} to refund" } else { "Nothing due" }
}
