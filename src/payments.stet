// The owner's record of the rent that has changed hands.
import calls { Seen }
import server/backend { Staff, Tx, User }
import server/private_rows { Private }
import ../share/money { Amount, Money }
import ./access
import ./bills { BillId }
import ./state { Payment, Receipts, State }

// A bill as the owner saw it. `due` is negative if the shop owes a refund. The same amount can fall
// due again, so it takes the payments to tell whether this one has already been recorded.
pub data Balance { id: BillId, due: Money, payments: List<bills.Payment> }

// Records a payment toward what's due, or a refund of what has been overpaid.
export mutation record(
  staff: Staff,
  edit db: State,
  edit tx: Tx,
  seen: Seen<Balance>,
  amount: Amount,
) {
  id = seen.value.id
  today = db.shop.today(tx.now)
  bill = bills.find(db, User.of_staff(staff), id, today)
  seen.check_unchanged(Balance { id, due: bill.due, payments: bill.payments })
  if bill.due == 0 { fail calls.invalid("Nothing is due on this bill.") }
  if amount == 0 or amount > bill.due.abs() {
    most = db.shop.currency.show(bill.due.abs())
    fail calls.invalid("Enter more than nothing, and no more than {most}.", field: "amount")
  }

  var receipts = access.receipts(db, tx, id.chair_id, id.week)
  receipts.payments.push(Payment {
    id: tx.new_id(),
    barber_id: id.barber_id,
    amount: if bill.due < 0 { -amount } else { amount },
    day: today,
  })

  save(edit db, id, receipts)
}

// Removes a payment or a refund that was recorded by mistake.
export mutation strike(_: Staff, edit db: State, edit tx: Tx, id: BillId, payment_id: Text) {
  var receipts = access.receipts(db, tx, id.chair_id, id.week)
  position = receipts.payments.find_where(it => it.id == payment_id)
    else fail calls.not_found("That has already been struck out.")
  struck = receipts.payments.remove(position)
  if receipts.total_from(struck.barber_id) < 0 {
    fail calls.invalid("Some of that was refunded. Strike out the refund first.")
  }

  save(edit db, id, receipts)
}

// A chair's bills never add up to more than the ceiling. But one can drop after it has been paid,
// so the payments could.
fn save(edit db: State, id: BillId, take receipts: Receipts) {
  claim if succeeds {
    identical(db.payments_in(id.chair_id, id.week), (old receipts).payments)
  }

  claim if succeeds { db.collected(id.chair_id, id.week) <= db.ceiling(id.week) }

  key = (id.week, id.chair_id)
  if receipts.total() > db.ceiling(id.week) {
    fail calls.invalid(
      "That would take this chair over its ceiling. First refund whoever has overpaid."
    )
  }

  if receipts.payments.is_empty() {
    db.receipts.remove(key)
  } else {
    db.receipts.put(key, Private(id.chair_id, receipts))
  }
}
