// The owner's record of the rent that has changed hands.
import calls { Seen }
import time { Date }
import zone
import server/backend { Staff, Tx, User }
import server/private_rows { Private }
import ../share/money { Amount, Money }
import ./access
import ./bills { Bill, BillId }
import ./books
import ./chairs
import ./state { ChairDay, Payment, Receipts, State }

// A bill as the owner saw it. `due` is negative if the shop owes a refund. The same amount can fall
// due again, so it takes the payments to tell whether this one has already been recorded.
pub data Balance { id: BillId, due: Money, payments: List<bills.Payment> }

// The page has its own, `bill_parts.balance_of`, since it gets the server's types and not its code.
fn Balance.new(bill: Bill) -> Balance {
  Balance { id: bill.id, due: bill.due, payments: bill.payments }
}

// Records a payment toward what's due, or a refund of what has been overpaid.
export mutation record(
  staff: Staff,
  edit db: State,
  edit tx: Tx,
  seen: Seen<Balance>,
  amount: Amount,
) {
  id = seen.value.id
  today = db.shop.today(tx.now)
  bill = bills.find(db, User.of_staff(staff), id, today)
  seen.check_unchanged(Balance(bill))
  if bill.due == 0 { fail calls.invalid("Nothing is due on this bill.") }
  if amount == 0 or amount > bill.due.abs() {
    most = db.shop.currency.show(bill.due.abs())
    fail calls.invalid("Enter more than nothing, and no more than {most}.", field: "amount")
  }

  add(edit db, edit tx, id, if bill.due < 0 { -amount } else { amount }, today)
}

// Each of one barber's bills that has a balance, in the order of `books.list`. It has no names, so
// a new one doesn't stop the owner. `sum` is negative if the shop pays the barber.
pub data Settling { barber_id: Text, balances: List<Balance>, sum: Money }

// Records a payment or a refund of each bill's whole balance.
export mutation settle_up(staff: Staff, edit db: State, edit tx: Tx, seen: Seen<Settling>) {
  spec shown = seen.value
  claim if succeeds { db.all_collected() == (old db).all_collected() + shown.sum }

  // What's paid on each listed bill moves by its balance, and on any other stays as it was.
  claim if succeeds {
    every id: BillId {
      paid_on(db, id) == paid_on(old db, id) + due_on(shown.balances, id)
    }
  }

  // Nobody else is charged or refunded for it.
  claim if succeeds {
    every id: BillId {
      id.barber_id == shown.barber_id or paid_on(db, id) == paid_on(old db, id)
    }
  }

  today = db.shop.today(tx.now)
  current = settling_for(db, User.of_staff(staff), seen.value.barber_id, today)
  seen.check_unchanged(current)
  if current.balances.is_empty() { fail calls.invalid("There's nothing to settle.") }

  for done, Balance { id, due, .. } in current.balances {
    invariant db.all_collected()
      == (old db).all_collected() + current.balances[..done].sum(it => it.due)
    invariant every other: BillId {
      paid_on(db, other) == paid_on(old db, other) + due_on(current.balances[..done], other)
    }

    invariant every key: ChairDay {
      identical(db.receipts.row(key), (old db).receipts.row(key))
        or (key.0 == key.0.monday() and db.collected(key.1, key.0) <= db.ceiling(key.0))
    }

    add(edit db, edit tx, id, due, today) catch e {
      week = zone.format("%B %-d, %Y", id.week.start_of_day())
      fail calls.invalid("{chairs.name_of(db, id.chair_id)}, in the week of {week}: {e.message}")
    }
  }
}

spec fn paid_on(db: State, id: BillId) -> Money { db.paid_by(id.barber_id, id.chair_id, id.week) }

spec fn due_on(balances: [Balance], id: BillId) -> Money {
  balances.sum(it => if it.id == id { it.due } else { 0 })
}

fn settling_for(db: State, user: User, barber_id: Str, today: Date) -> Settling {
  claim result.barber_id == barber_id and result.sum == result.balances.sum(it => it.due)
  claim every it in result.balances {
    it.id.barber_id == barber_id
      and it.id.week == it.id.week.monday()
      and paid_on(db, it.id) + it.due >= 0
  }

  claim result.balances.all_distinct(it => it.id)

  theirs = books.for_period(db, user, :unsettled, today).filter(it => it.id.barber_id == barber_id)
  balances = theirs.map(it => Balance(it))
  Settling { barber_id, sum: balances.sum(it => it.due), balances }
}

// A refund has a negative amount.
fn add(edit db: State, edit tx: Tx, id: BillId, amount: Money, day: Date) {
  claim if succeeds { db.all_collected() == (old db).all_collected() + amount }
  claim if succeeds {
    every other: BillId {
      paid_on(db, other) == paid_on(old db, other) + if other == id { amount } else { 0 }
    }
  }

  var receipts = access.receipts(db, tx, id.chair_id, id.week)
  receipts.payments.push(Payment { id: tx.new_id(), barber_id: id.barber_id, amount, day })
  save(edit db, id, receipts)
}

// Removes a payment or a refund that was recorded by mistake.
export mutation strike(_: Staff, edit db: State, edit tx: Tx, id: BillId, payment_id: Text) {
  var receipts = access.receipts(db, tx, id.chair_id, id.week)
  position = receipts.payments.find_where(it => it.id == payment_id)
    else fail calls.not_found("That has already been struck out.")
  struck = receipts.payments.remove(position)
  if receipts.total_from(struck.barber_id) < 0 {
    fail calls.invalid("Some of that was refunded. Strike out the refund first.")
  }

  save(edit db, id, receipts)
}

// A chair's bills never add up to more than the ceiling. But one can drop after it has been paid,
// so the payments could.
fn save(edit db: State, id: BillId, take receipts: Receipts) {
  claim if succeeds {
    identical(db.payments_in(id.chair_id, id.week), (old receipts).payments)
  }

  claim if succeeds { db.collected(id.chair_id, id.week) <= db.ceiling(id.week) }

  key = (id.week, id.chair_id)
  if receipts.total() > db.ceiling(id.week) {
    fail calls.invalid(
      "That would take this chair over its ceiling. First refund whoever has overpaid."
    )
  }

  if receipts.payments.is_empty() {
    db.receipts.remove(key)
  } else {
    db.receipts.put(key, Private(id.chair_id, receipts))
  }
}
