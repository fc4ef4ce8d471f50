// One bill, with how it was worked out and what has been paid.
import calls
import locale
import time { Date }
import widgets/dialog
import ../../share/money { Currency }
import ../../src/account
import ../../src/bills { Bill, BillId, Payment }
import ../../src/books { Statement }
import ../../src/payments
import ../../src/shop
import ./bill_parts { BalanceBadge, balance_of }
import ./closing_parts { ClosedNotice }
import ./dates
import ./form_parts { Field }
import ./layout { Shell }

view StatementScreen(
  week: Date,
  chair_id: Text,
  barber_id: Text,
) at "/bills/{week}/{chair_id}/{barber_id}" in Shell {
  live statement = await Server.books.statement(BillId { week, chair_id, barber_id })
  live overview = await Server.shop.overview()
  live me = await Server.account.me()
  live bill = @statement.bill
  live currency = @overview.details.currency

  <title>"{@bill.barber}'s bill"</title>
  <header>
    <hgroup>
      <h1>"{@bill.barber}'s bill"</h1>
      <p>
        "{dates.week_span(week)}, in {@bill.chair}"
        if @bill.lender is some(lender) { " as {lender}'s guest" }
      </p>
    </hgroup>
    <BalanceBadge due={@bill.due} currency={@currency}/>
  </header>
  if @bill.is_closed { <ClosedNotice week={week} may_reopen={@me.is_owner}/> }
  <div class="columns">
    <section>
      <h2>"How it adds up"</h2>
      <Working statement={@statement} currency={@currency}/>
    </section>
    <section>
      <h2>"Payments"</h2>
      if @bill.payments.is_empty() { <p class="muted">"Nothing has been paid yet."</p> }
      <ul class="list">
        for payment in @bill.payments {
          <PaymentRow
            id={@bill.id}
            payment={payment}
            currency={@currency}
            may_strike={@me.is_owner}
          />
        }
      </ul>
      if @me.is_owner and @bill.due != 0 { <PaymentForm bill={@bill} currency={@currency}/> }
    </section>
  </div>
}

view Working(statement: Statement, currency: Currency) {
  live terms = statement.bill.terms
  live share = statement.bill.share
  live guests = if statement.bill.lender is none { "guests'" } else { "earlier guests'" }

  <dl class="card sums">
    for it in statement.days {
      <Line label={dates.long(it.day)} figure={currency.show(it.amount)}/>
    }
    <Line class="subtotal" label="Takings" figure={currency.show(@share.takings)}/>
    <Line
      class="result"
      label="The shop's {@terms.percent}%"
      figure={currency.show(statement.cut)}
    />
    if @share.ceiling < @terms.ceiling {
      <Line label="The chair's ceiling" figure={currency.show(@terms.ceiling)}/>
      <Line label="Less {@guests} rent" figure={currency.show(@share.ceiling - @terms.ceiling)}/>
    }
    <Line class="result" label="Ceiling" figure={currency.show(@share.ceiling)}/>
    <Line class="total" label="Rent, the lower of the two" figure={currency.show(@share.rent)}/>
  </dl>
}

view Line(label: Str, figure: Str, ...div) {<div ...><dt>{label}</dt><dd>{figure}</dd></div>}

view PaymentRow(id: BillId, payment: Payment, currency: Currency, may_strike: Bool) {
  live verb = if payment.amount < 0 { "refunded" } else { "paid" }
  live summary = "{currency.show(payment.amount.abs())} {@verb}"

  action strike() {
    skip if running

    (question, detail) = ("Strike out {@summary}?", "Do this only if it was recorded by mistake.")
    if await dialog.confirm(
      question,
      detail: detail,
      accept: "Strike it out",
      is_destructive: true,
    ) {
      await Server.payments.strike(id, payment.id)
    }
  }

  <li tabindex="-1">
    <div><strong class="payment">{@summary}</strong> <small>{locale.date(payment.day)}</small></div>
    if may_strike {
      <button class="ghost" aria-label="Strike out {@summary}" on.click={strike()}>
        "Strike out"
      </button>
    }
  </li>
}

view PaymentForm(bill: Bill, currency: Currency) {
  live decision = calls.deciding_on(balance_of(bill))

  <form
    class="card"
    on.submit={
      await Server.payments.record(@decision.seen, form)
      form.reset()
    }
  >
    <Field
      label="Amount ({currency.symbol})"
      name="amount"
      inputmode="decimal"
      value={bill.due.abs()}
      required
    />
    <button class="primary">
      if bill.due < 0 { "Record refund" } else { "Record payment" }
    </button>
  </form>
}
