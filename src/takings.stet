// Entering a day's takings.
import calls { Edit }
import time { Date }
import server/backend { Tx }
import server/private_rows { Private }
import ../share/money { Amount }
import ./access
import ./history
import ./state { State }

// Enters, corrects or, given none, clears what the user took in this chair on this day.
export mutation enter(
  edit db: State,
  edit tx: Tx,
  chair_id: Text,
  day: Date,
  change: Edit<Amount?>,
) -> Amount? {
  access.check_has_chair(db, tx, chair_id, day)
  if day > db.shop.today(tx.now) { fail calls.invalid("That day hasn't come yet.") }
  if db.terms.at(day.monday()) is none {
    fail calls.invalid("The owner hasn't set the rent for that week.")
  }

  was = access.takings_to_change(db, tx, chair_id, day)
  entered = change.over(was)
  if entered is some(amount) {
    db.takings.put((day, chair_id), Private(tx.user_id, amount))

    // They've worked a day that they had offered, so the chair is no longer free.
    loan = db.loans.get((day, chair_id))
    if loan?.lender_id == tx.user_id and loan?.guest_id is none { db.loans.remove((day, chair_id)) }
  } else if db.takings.has((day, chair_id)) {
    db.takings.remove((day, chair_id))
  } else {
    fail calls.invalid("Enter an amount.")
  }

  if entered != was {
    history.add_for_day(edit db, tx, :takings(was, entered), tx.user_id, chair_id, day)
  }

  entered
}
