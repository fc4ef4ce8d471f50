// The shop's chairs, and whose they are.
import calls { Edit, Seen }
import time { Date }
import server/backend { Now, Staff, Tx }
import ../share/weeks
import ./account { Barber }
import ./lending
import ./naming
import ./shop
import ./state { Chair, ChairDay, State }

pub type ChairName = state.ShortName

// A chair, and its regular barber in the weeks that can still be changed.
pub data ChairPlan {
  key id: Text,
  name: ChairName,
  week: Date,  // So that a form from last week can't skip the warning about this one.
  this_week: Barber?,
  next_week: Barber?,
  may_remove: Bool,
}

export query list(_: Staff, db: State, now: Now) -> List<ChairPlan> {
  week = db.shop.this_week(now)
  db.chairs.all().keys().map(id => plan_of(db, id, week))
}

fn plan_of(db: State, id: Str, week: Date) -> ChairPlan {
  chair = find(db, id)
  ChairPlan {
    id,
    name: chair.name,
    week,
    this_week: chair.regulars.at(week).map(barber_id => Barber(db, barber_id)),
    next_week: chair.regulars.at(weeks.next(week)).map(barber_id => Barber(db, barber_id)),
    may_remove: chair.is_unused(),
  }
}

pub fn name_of(db: State, id: Str) -> Text {
  db.chairs.get(id)?.name else panic("a chair that has been used is never removed")
}

fn find(db: State, id: Str) -> Chair {
  db.chairs.get(id) else fail calls.not_found("There's no such chair.")
}

// Returns the new chair's id.
export mutation add(_: Staff, edit db: State, edit tx: Tx, name: ChairName) -> Text {
  id = tx.new_id()
  if why_not_name(db, id, name) is some(why) { fail calls.invalid(why, field: "name") }
  db.chairs.insert(id, Chair { name })
  id
}

export mutation rename(_: Staff, edit db: State, id: Text, name: Edit<ChairName>) -> ChairName {
  var chair = find(db, id)
  chair.name = name.over(chair.name)
  if why_not_name(db, id, chair.name) is some(why) { fail calls.invalid(why, field: "name") }
  db.chairs.put(id, chair)
  chair.name
}

fn why_not_name(db: State, id: Str, name: Str) -> Text? {
  naming.why_not(db.chairs, it => it.name, id, name, "There's already a chair with that name.")
}

export mutation remove(_: Staff, edit db: State, id: Text) {
  if not find(db, id).is_unused() {
    fail calls.invalid("This chair has been given to a barber. Leave it empty instead.")
  }

  db.chairs.remove(id)
}

// Gives the chair to a barber from `week` on, or with no barber, leaves it empty.
export mutation assign(
  _: Staff,
  edit db: State,
  edit tx: Tx,
  seen: Seen<ChairPlan>,
  barber_id: Text?,
  week: Date,
) {
  id = seen.value.id
  shop.check_start(db, tx.now, week)
  seen.check_unchanged(plan_of(db, id, db.shop.this_week(tx.now)))
  if barber_id is some(newcomer) {
    if tx.members.get(newcomer)?.disabled != false {
      fail calls.invalid("That barber is no longer at the shop.", field: "barber_id")
    }

    check_has_no_other_chair(db, newcomer, id, week)
  }

  if db.regular_of(id, week) != barber_id and has_been_worked(db, tx.now, id, week) {
    fail calls.invalid(
      "This chair has been worked in this week, so start next week.",
      field: "week",
    )
  }

  var chair = find(db, id)
  chair.regulars.set_from(week, barber_id)
  db.chairs.put(id, chair)
  lending.hand_over(edit db, id)

  // No guest has lost a day that has passed.
  spec today = db.shop.today(tx.now)
  prove if (old db).only_regulars_lend() {
    every key: ChairDay {
      if key.0 < today and (old db).loans.row(key)?.guest_id is not none {
        identical(db.loans.row(key), (old db).loans.row(key))
      }
    }
  }

  // No day of a closed week has been canceled.
  prove if (old db).only_regulars_lend() {
    every key: ChairDay {
      if (old db).is_closed(key.0) { identical(db.loans.row(key), (old db).loans.row(key)) }
    }
  }
}

// A guest's day counts as soon as it comes, since they may not have entered their takings yet.
fn has_been_worked(db: State, now: Moment, id: Str, week: Date) -> Bool {
  claim result or every day: Date {
    if day.monday() == week and day <= db.shop.today(now) {
      db.loans.row((day, id))?.guest_id is none
    }
  }

  claim result or every day: Date {
    if day.monday() == week { db.takings.row((day, id)) is none }
  }

  today = db.shop.today(now)
  if db.receipts.has((week, id)) { return true }
  weeks.days(week).any(day => {
    db.takings.has((day, id)) or (day <= today and db.loans.get((day, id))?.guest_id is not none)
  })
}

fn check_has_no_other_chair(db: State, barber_id: Str, chair_id: Str, week: Date) {
  claim fails or every other: Text {
    every later: Date {
      if other != chair_id and later >= week { db.regular_of(other, later) != barber_id }
    }
  }

  for row in db.chairs.all() {
    other = row.value()
    if row.key() != chair_id and other.regulars.has_from(week, Text(barber_id)) {
      name = account.name_of(db, barber_id)
      fail calls.invalid("{name} has {other.name}. Empty that chair first.", field: "barber_id")
    }
  }
}
