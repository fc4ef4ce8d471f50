// Lending a chair for a day, and borrowing one.
import calls { Seen }
import time { Date }
import server/backend { Now, Staff, Tx, User }
import ../share/weeks
import ./access { LoanAction }
import ./account { Barber }
import ./chairs
import ./history
import ./state { ChairDay, Loan, Reason, State }

pub type Note = state.Note

const max_days_ahead = 366
const already_worked = "You've already entered takings for that day."

pub data LentDay { chair_id: Text, day: Date, lender: Barber, guest: Barber? }

pub data Listing {
  lent: LentDay,
  chair: Text,
  note: Text,
  may_borrow: Bool,
  may_give_back: Bool,
  may_withdraw: Bool,
  must_ask_owner: Bool,  // The day is the user's, but no longer theirs to give back.
}

fn LentDay.new(db: State, chair_id: Str, day: Date, loan: Loan) -> LentDay {
  guest = loan.guest_id.map(id => Barber(db, id))
  LentDay { chair_id, day, lender: Barber(db, loan.lender_id), guest }
}

// Lists every lent day from today on, soonest first.
export query upcoming(user: User, db: State, now: Now) -> List<Listing> {
  today = db.shop.today(now)
  db.loans.all().from(today).map(row => {
    (day, chair_id) = row.key()
    listing(db, user, chair_id, day, row.value(), today)
  })
}

// Lists the guests' days in `week` that the user can free.
pub fn freeable(db: State, user: User, week: Date, today: Date) -> List<Listing> {
  listings = weeks.days(week).flat_map(day => {
    db.loans.all().under(day).map(row => listing(db, user, row.key().1, day, row.value(), today))
  })

  listings.filter(it => it.may_give_back)
}

fn listing(db: State, user: User, chair_id: Str, day: Date, loan: Loan, today: Date) -> Listing {
  allowed = LoanAction.all.filter(
    it => access.loan_refusal(user.id, user.role, loan, day <= today, it) is none
  )
  is_free = loan.guest_id is none
  Listing {
    lent: LentDay(db, chair_id, day, loan),
    chair: chairs.name_of(db, chair_id),
    note: loan.note,
    may_borrow: allowed.has(:borrow) and is_free and why_busy(db, user.id, day) is none,
    may_give_back: allowed.has(:give_back) and not is_free and not db.takings.has((day, chair_id)),
    may_withdraw: allowed.has(:withdraw) and is_free,
    must_ask_owner: loan.guest_id == user.id and not allowed.has(:give_back),
  }
}

// The ids of the chairs that a barber can offer. Chairs change hands no later than next week.
pub data OwnChairs { this_week: Text? = none, later: Text? = none }

export query own_chairs(user: User, db: State, now: Now) -> OwnChairs {
  week = db.shop.this_week(now)
  OwnChairs {
    this_week: db.regular_chair(user.id, week),
    later: db.regular_chair(user.id, weeks.next(week)),
  }
}

export mutation offer(edit db: State, edit tx: Tx, chair_id: Text, day: Date, note: Note) {
  check_has_not_passed(db, tx.now, day)
  if time.days_between(db.shop.today(tx.now), day) > max_days_ahead {
    fail calls.invalid("Choose a day within the next year.")
  }

  access.check_may_offer(db, tx, chair_id, day)
  if db.loans.has((day, chair_id)) { fail calls.invalid("You've already offered that day.") }
  if db.takings.has((day, chair_id)) { fail calls.invalid(already_worked) }
  db.loans.insert((day, chair_id), Loan { lender_id: tx.user_id, note })
}

export mutation borrow(edit db: State, edit tx: Tx, chair_id: Text, day: Date) {
  check_has_not_passed(db, tx.now, day)
  loan = access.loan_for(db, tx, chair_id, day, :borrow)
  if why_busy(db, tx.user_id, day) is some(reason) { fail calls.invalid(reason) }
  check_is_free(db, loan)
  db.loans.put((day, chair_id), Loan { ..loan, guest_id: tx.user_id })
}

// Says who worked a chair as its guest, on a day that has passed.
export mutation record_guest(
  _: Staff,
  edit db: State,
  edit tx: Tx,
  chair_id: Text,
  day: Date,
  guest_id: Text,
  reason: Reason,
) {
  access.check_is_open(db, tx, day)
  if why_not_record(db, chair_id, day, db.shop.today(tx.now)) is some(why) {
    fail calls.invalid(why)
  }

  account.check_has_joined(db, tx, guest_id)
  lender_id = db.regular_of(chair_id, day.monday()) else never
  guest = account.name_of(db, guest_id)
  if guest_id == lender_id {
    fail calls.invalid("That's {guest}'s own chair.", field: "guest_id")
  }

  if db.borrowed_chair(guest_id, day) is not none {
    fail calls.invalid("{guest} borrowed another chair that day.", field: "guest_id")
  }

  if has_worked(db, guest_id, day) {
    fail calls.invalid("{guest} already has takings for that day.", field: "guest_id")
  }

  loan = match db.loans.get((day, chair_id)) {
    some(offered) => Loan { ..offered, guest_id }
    none => Loan { lender_id, guest_id, was_offered: false }
  }

  db.loans.put((day, chair_id), loan)
  history.add_for_day(edit db, tx, :recorded, guest_id, chair_id, day, reason: reason)
}

// Returns why the owner can't record anyone in this chair, on a day of an open week.
pub fn why_not_record(db: State, chair_id: Str, day: Date, today: Date) -> Text? {
  if day >= today { return "That day isn't over yet." }
  if db.regular_of(chair_id, day.monday()) is none {
    return "That chair has no regular barber that week."
  }

  if db.guest_in((day, chair_id)) is not none { return "That chair already has a guest that day." }
  if db.takings.has((day, chair_id)) { return "That chair already has takings for that day." }
  none
}

// Puts the day on offer again, if it ever was. It takes what was seen, so the owner can't remove a
// newer guest. The owner can do this to a guest's day that has passed, too.
export mutation give_back(edit db: State, edit tx: Tx, seen: Seen<LentDay>) {
  LentDay { chair_id, day, .. } = seen.value
  loan = access.loan_for(db, tx, chair_id, day, :give_back)
  seen.check_unchanged(LentDay(db, chair_id, day, loan))
  if loan.guest_id is none { check_has_not_passed(db, tx.now, day) }
  if db.takings.has((day, chair_id)) {
    fail calls.invalid("That day has takings, so it can't be given back.")
  }

  if loan.was_offered {
    db.loans.put((day, chair_id), Loan { ..loan, guest_id: none })
  } else {
    db.loans.remove((day, chair_id))
  }

  // The history has the days that the owner frees, and not those that their guests give back.
  if loan.guest_id is some(guest_id) and access.is_by_owner(tx) {
    history.add_for_day(edit db, tx, :freed, guest_id, chair_id, day)
  }
}

export mutation withdraw(edit db: State, edit tx: Tx, chair_id: Text, day: Date) {
  check_has_not_passed(db, tx.now, day)
  check_is_free(db, access.loan_for(db, tx, chair_id, day, :withdraw))
  db.loans.remove((day, chair_id))
}

fn check_has_not_passed(db: State, now: Moment, day: Date) {
  if day < db.shop.today(now) { fail calls.invalid("That day has already passed.") }
}

fn check_is_free(db: State, loan: Loan) {
  if loan.guest_id is some(guest_id) {
    fail calls.invalid("{account.name_of(db, guest_id)} has already taken that day.")
  }
}

// Returns why this barber can't borrow any chair on `day`, or none if they can.
fn why_busy(db: State, barber_id: Str, day: Date) -> Text? {
  if db.borrowed_chair(barber_id, day) is not none {
    return "You've already borrowed a chair that day."
  }

  if has_worked(db, barber_id, day) { already_worked } else { none }
}

fn has_worked(db: State, barber_id: Str, day: Date) -> Bool {
  db.takings.count_by(it => it.barber, (day, barber_id)) > 0
}

// After a chair has changed hands, this cancels the days that are no longer their lender's to lend.
pub fn hand_over(edit db: State, chair_id: Str) {
  claim identical(db, State { ..old db, loans: db.loans })
  claim every key: ChairDay {
    if key.1 == chair_id and not (old db).loan_fits(key) {
      db.loans.row(key) is none
    } else {
      identical(db.loans.row(key), (old db).loans.row(key))
    }
  }

  lapsed = db.loans.all().keys().filter(((day, lent_chair)) => {
    lent_chair == chair_id
      and db.loans.get((day, chair_id))?.lender_id != db.regular_of(chair_id, day.monday())
  })

  for done, key in lapsed {
    invariant every other: ChairDay {
      if lapsed[..done].has(other) {
        db.loans.row(other) is none
      } else {
        identical(db.loans.row(other), (old db).loans.row(other))
      }
    }

    db.loans.remove(key)
  }
}
