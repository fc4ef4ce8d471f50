// Who may see and do what. Exports ask these functions, and don't test the user themselves. Those
// that are only for the owner take `Staff` instead.
import calls
import error
import time { Date }
import server/backend { Tx, User }
import ../share/money { Amount }
import ../share/weeks
import ./billing { Charge, Sitting }
import ./roles { Role }
import ./state { Line, Loan, Payment, Receipts, State, opened }

pub fn is_by_owner(tx: Tx) -> Bool { roles.is_owner(tx.role) }

// ## Invitations

// It fails with the code that an expired link gets.
pub fn check_may_join(db: State, user_id: Str) {
  if db.stopped_invitations.has(user_id) {
    fail error.forbidden(
      "This invitation has been stopped. Ask the owner to invite you again.",
      code: "bad-link",
    )
  }
}

// ## Closed weeks

pub fn check_is_open(db: State, tx: Tx, day: Date) {
  if not db.is_closed(day) { return }
  advice = if is_by_owner(tx) { "Reopen it first." } else { "To change it, ask the owner." }
  fail calls.invalid("That week is closed. {advice}")
}

// ## Lent days

pub fn check_may_offer(db: State, tx: Tx, chair_id: Str, day: Date) {
  if db.regular_of(chair_id, day.monday()) != tx.user_id {
    fail calls.forbidden("Only a chair's regular barber can offer it.")
  }
}

pub type LoanAction = borrow | give_back | withdraw

// Returns why this user may not do `action`, or none if they may. The list of lent days asks this
// too, so that the page offers only what the server would allow.
pub fn loan_refusal(
  user_id: Str,
  rank: Int,
  loan: Loan,
  has_come: Bool,
  action: LoanAction,
) -> Text? {
  (is_lender, is_guest) = (loan.lender_id == user_id, loan.guest_id == user_id)
  is_owner = roles.is_owner(rank)
  match action {
    :borrow if is_lender => "That's your own chair. Withdraw the offer instead."
    :give_back if has_come and not is_owner => "That day has come, so ask the owner to free it."
    :give_back if not (is_guest or is_owner) => "Only its guest can give a day back."
    :withdraw if not (is_lender or is_owner) => "Only its lender can withdraw an offer."
    else => none
  }
}

// Returns the loan, if the user may do `action` to it.
pub fn loan_for(db: State, tx: Tx, chair_id: Str, day: Date, action: LoanAction) -> Loan {
  check_is_open(db, tx, day)
  saved = db.loans.get((day, chair_id)) else fail calls.not_found("That day is no longer on offer.")
  has_come = day <= db.shop.today(tx.now)
  if loan_refusal(tx.user_id, tx.role, saved, has_come, action) is some(reason) {
    fail calls.forbidden(reason)
  }

  saved
}

// ## Takings and bills

const not_your_chair = "You don't have that chair on that day."

pub fn check_has_chair(db: State, tx: Tx, chair_id: Str, day: Date) {
  if db.chair_for(tx.user_id, day) != chair_id { fail calls.forbidden(not_your_chair) }
}

// Returns none if nothing has been entered, or if the user may not see it.
pub fn takings(db: State, user: User, chair_id: Str, day: Date) -> Amount? {
  claim if result is not none and user.role < Role.owner.rank() {
    db.takings.row((day, chair_id))?.owner == user.id
  }

  stored = try db.takings.get((day, chair_id))
  if may_see(user, stored.owner) { opened(stored) } else { none }
}

// Returns one barber's takings, for them or the owner to change.
pub fn takings_to_change(db: State, tx: Tx, barber_id: Str, chair_id: Str, day: Date) -> Amount? {
  claim if succeeds and result is not none and tx.role < Role.owner.rank() {
    db.takings.row((day, chair_id))?.owner == tx.user_id
  }

  stored = try db.takings.get((day, chair_id))
  if stored.owner != barber_id or not (barber_id == tx.user_id or is_by_owner(tx)) {
    fail calls.forbidden(not_your_chair)
  }

  opened(stored)
}

pub fn needs_reason(user_id: Str, barber_id: Str) -> Bool { user_id != barber_id }

// Returns just the charges that the user may see. A charge is the same whoever is looking.
pub fn charges(db: State, user: User, chair_id: Str, week: Date, today: Date) -> List<Charge> {
  claim user.role >= Role.owner.rank() or every charge in result { charge.barber_id == user.id }
  claim identical(result, all_charges(db, chair_id, week).filter(charge => {
    user.role >= Role.owner.rank()
      or (charge.barber_id == user.id and db.has_bill_by(today, user.id, chair_id, week))
  }))

  claim result.sum(charge => charge.share.rent) <= db.ceiling(week)

  all_charges(db, chair_id, week).filter(charge => {
    roles.is_owner(user.role)
      or (charge.barber_id == user.id and not has_only_booked(db, user, chair_id, week, today))
  })
}

// A guest's ceiling gives away the other guests' takings, and anyone can book a day and give it
// back. So a booking alone doesn't earn a look at the bill.
fn has_only_booked(db: State, user: User, chair_id: Str, week: Date, today: Date) -> Bool {
  claim result != db.has_bill_by(today, user.id, chair_id, week)

  db.regular_of(chair_id, week) != user.id
    and not weeks.days(week)
      .any(day => day <= today and db.loans.get((day, chair_id))?.guest_id == user.id)
    and not payments(db, user, chair_id, week).any(payment => payment.barber_id == user.id)
}

// Works out a chair's rent from everyone's takings.
fn all_charges(db: State, chair_id: Str, week: Date) -> List<Charge> {
  claim every charge in result {
    charge.share.takings == db.taken_by(charge.barber_id, chair_id, week)
  }

  // The regular barber's ceiling is the week's, less all the guests' rent. A guest's is the week's,
  // less the rent of the guests ahead.
  claim result.is_empty() == (db.terms.at(week) is none or db.regular_of(chair_id, week) is none)
  claim if not result.is_empty() {
    db.regular_of(chair_id, week) == result[0].barber_id
      and result[0].share.ceiling == db.ceiling(week) - result[1..].sum(it => it.share.rent)
  }

  claim every i in 1..result.size {
    result[i].share.ceiling == db.ceiling(week) - result[1..i].sum(it => it.share.rent)
  }

  // Everyone who has takings or payments is charged, and only once.
  claim result.is_empty() or every id: Text {
    if db.has_dealings(id, chair_id, week) {
      any charge in result { charge.barber_id == id }
    }
  }

  claim every i in 0..result.size {
    every j in 0..i { result[i].barber_id != result[j].barber_id }
  }

  terms = db.terms.at(week) else return []
  regular_id = db.regular_of(chair_id, week) else return []
  billing.charges(terms, regular_id, sittings_in(db, chair_id, week, regular_id))
}

// A day with no takings counts as nothing.
fn sittings_in(db: State, chair_id: Str, week: Date, regular_id: Str) -> List<Sitting> {
  claim every id: Text {
    billing.taken_by(id, result) == db.taken_by(id, chair_id, week)
  }

  claim every id: Text {
    if db.has_dealings(id, chair_id, week) {
      any sitting in result { sitting.barber_id == id }
    }
  }

  var sittings = weeks.days(week).map(day => match db.takings.get((day, chair_id)) {
    some(row) => Sitting { barber_id: row.owner, takings: opened(row) }
    none => Sitting { barber_id: db.barber_in(chair_id, day) else regular_id, takings: 0 }
  })

  // Someone who has paid keeps their bill, even if they no longer have a day in this chair.
  if db.receipts.get((week, chair_id)) is some(row) {
    for payment in opened(row).payments {
      sittings.push(Sitting { barber_id: payment.barber_id, takings: 0 })
    }
  }

  sittings
}

// Returns just the payments that the user may see.
pub fn payments(db: State, user: User, chair_id: Str, week: Date) -> List<Payment> {
  claim user.role >= Role.owner.rank() or every payment in result { payment.barber_id == user.id }
  claim every id: Text {
    if user.role >= Role.owner.rank() or id == user.id {
      result.filter(it => it.barber_id == id).sum(it => it.amount) == db.paid_by(id, chair_id, week)
    }
  }

  row = db.receipts.get((week, chair_id)) else return []
  opened(row).payments.filter(payment => may_see(user, payment.barber_id))
}

// Returns a chair's receipts, for the owner to change.
pub fn receipts(db: State, tx: Tx, chair_id: Str, week: Date) -> Receipts {
  claim succeeds == (tx.role >= Role.owner.rank())

  if not is_by_owner(tx) { fail calls.forbidden("Only the owner records payments.") }
  opened(db.receipts.get((week, chair_id)) else return Receipts {})
}

// ## The history

// Returns just the lines that the user may see, oldest first.
pub fn lines(db: State, user: User, week: Date) -> List<Line> {
  claim user.role >= Role.owner.rank() or every line in result {
    line.about?.barber_id == user.id or line.deed is :closed | :reopened
  }

  all = db.history.all().under(week).values().map(row => opened(row))
  all.filter(line => may_see(user, line.about?.barber_id else return true))
}

fn may_see(user: User, barber_id: Str) -> Bool { user.id == barber_id or roles.is_owner(user.role) }
