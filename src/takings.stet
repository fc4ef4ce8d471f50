// Entering a day's takings.
import calls { Edit, Seen }
import time { Date }
import server/backend { Staff, Tx }
import server/private_rows { Private }
import ../share/money { Amount }
import ./access
import ./account
import ./history
import ./state { Reason, State }

// Enters, corrects or, given none, clears what the user took in this chair on this day.
export mutation enter(
  edit db: State,
  edit tx: Tx,
  chair_id: Text,
  day: Date,
  change: Edit<Amount?>,
) -> Amount? {
  access.check_is_open(db, tx, day)
  access.check_has_chair(db, tx, chair_id, day)
  if why_not_enter(db, day, db.shop.today(tx.now)) is some(why) { fail calls.invalid(why) }

  entered = change.over(access.takings_to_change(db, tx, tx.user_id, chair_id, day))
  save(edit db, tx, tx.user_id, chair_id, day, entered)
  entered
}

// A chair's day, as the owner saw it.
pub data Takings { chair_id: Text, day: Date, barber_id: Text, amount: Amount? }

// The owner does the same for whoever had the chair.
export mutation correct(
  _: Staff,
  edit db: State,
  edit tx: Tx,
  seen: Seen<Takings>,
  amount: Amount?,
  reason: Reason?,
) {
  Takings { chair_id, day, .. } = seen.value
  access.check_is_open(db, tx, day)
  barber_id = db.barber_in(chair_id, day) else fail calls.invalid("Nobody has that chair that day.")
  was = access.takings_to_change(db, tx, barber_id, chair_id, day)
  seen.check_unchanged(Takings { chair_id, day, barber_id, amount: was })
  today = db.shop.today(tx.now)
  if why_not_correct(db, barber_id, chair_id, day, today) is some(why) { fail calls.invalid(why) }

  account.check_has_joined(db, tx, barber_id)
  if reason is none and access.needs_reason(tx.user_id, barber_id) {
    fail calls.invalid("Give a reason.", field: "reason")
  }

  save(edit db, tx, barber_id, chair_id, day, amount, reason: reason)
}

// Returns why nobody can enter takings for a day of an open week, or none if whoever has a chair
// can.
pub fn why_not_enter(db: State, day: Date, today: Date) -> Text? {
  if day > today { return "That day hasn't come yet." }
  if db.terms.at(day.monday()) is none { return "The owner hasn't set the rent for that week." }
  none
}

// Returns why the owner can't enter takings for this barber, who has this chair on `day`.
pub fn why_not_correct(db: State, barber_id: Str, chair_id: Str, day: Date, today: Date) -> Text? {
  if db.is_away(barber_id, chair_id, day) {
    return "{account.name_of(db, barber_id)} borrowed another chair that day."
  }

  why_not_enter(db, day, today)
}

fn save(
  edit db: State,
  tx: Tx,
  barber_id: Str,
  chair_id: Str,
  day: Date,
  entered: Amount?,
  reason: Reason? = none,
) {
  was = access.takings_to_change(db, tx, barber_id, chair_id, day)
  if entered is none and was is none { fail calls.invalid("Enter an amount.") }
  if entered == was { return }

  if entered is some(amount) {
    db.takings.put((day, chair_id), Private(barber_id, amount))

    // They've worked a day that they had offered, so the chair is no longer free.
    loan = db.loans.get((day, chair_id))
    if loan?.lender_id == barber_id and loan?.guest_id is none { db.loans.remove((day, chair_id)) }
  } else {
    db.takings.remove((day, chair_id))
  }

  history.add_for_day(edit db, tx, :takings(was, entered), barber_id, chair_id, day, reason: reason)
}
