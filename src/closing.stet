// Closing a week, which makes its figures final, and reopening it.
import calls { Seen }
import time { Date }
import zone
import server/backend { Staff, Tx }
import ../share/weeks
import ./account
import ./chairs
import ./history
import ./state { ChairDay, Reason, State }
import ./takings

// The days that a regular barber could enter, and hasn't.
pub data DaysOff { key chair_id: Text, chair: Text, barber: Text, days: List<Date> }

// What the owner looks at before closing a week.
pub data Checklist {
  week: Date,
  days_off: List<DaysOff>,
  refusal: Text?,

  // Once a week is over, each change to its takings or its guests adds a line.
  line_count: Int,
}

// Returns none unless `week` is over and open.
pub fn checklist(db: State, week: Date, today: Date) -> Checklist? {
  if week >= today.monday() or db.is_closed(week) { return none }
  Checklist {
    week,
    days_off: db.chairs.all().keys().filter_map(chair_id => days_off(db, chair_id, week, today)),
    refusal: why_not_close(db, week),
    line_count: db.history.count_under(week),
  }
}

fn days_off(db: State, chair_id: Str, week: Date, today: Date) -> DaysOff? {
  barber_id = try db.regular_of(chair_id, week)
  days = weeks.days(week).filter(day => {
    db.guest_in((day, chair_id)) is none
      and not db.takings.has((day, chair_id))
      and takings.why_not_correct(db, barber_id, chair_id, day, today) is none
  })

  if days.is_empty() { return none }
  DaysOff {
    chair_id,
    chair: chairs.name_of(db, chair_id),
    barber: account.name_of(db, barber_id),
    days,
  }
}

fn why_not_close(db: State, week: Date) -> Text? {
  claim result is not none or every key: ChairDay {
    if key.0.monday() == week and db.guest_in(key) is not none { db.takings.has(key) }
  }

  lent = db.loans.all().keys().filter(((day, _)) => day.monday() == week)
  waiting = lent.filter(key => db.guest_in(key) is not none and not db.takings.has(key))
  if waiting.is_empty() { return none }
  named = waiting.map(key => name_day(db, key)).join(", ")
  "There are no takings for {named}. Enter each guest's takings, or free their day."
}

// As in "Cy's Tuesday in Window".
fn name_day(db: State, key: ChairDay) -> Text {
  (day, chair_id) = key
  guest = account.name_of(db, db.guest_in(key) else panic("only a guest's day is named"))
  "{guest}'s {zone.format("%A", day.start_of_day())} in {chairs.name_of(db, chair_id)}"
}

export mutation close(_: Staff, edit db: State, edit tx: Tx, seen: Seen<Checklist>) {
  week = seen.value.week.monday()
  if db.is_closed(week) { fail calls.invalid("That week is already closed.") }
  current =
    checklist(db, week, db.shop.today(tx.now)) else fail calls.invalid("That week isn't over yet.")
  seen.check_unchanged(current)
  if current.refusal is some(why) { fail calls.invalid(why) }

  db.closed_weeks.insert(week, ())
  history.add(edit db, tx, week, :closed)
}

// Reopens the week that `day` is in.
export mutation reopen(_: Staff, edit db: State, edit tx: Tx, day: Date, reason: Reason) {
  if not db.is_closed(day) { fail calls.invalid("That week isn't closed.") }
  db.closed_weeks.remove(day.monday())
  history.add(edit db, tx, day.monday(), :reopened, reason: reason)
}
