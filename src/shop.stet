// The shop's details, and the terms on which it rents out its chairs.
import calls { Edit, Seen }
import time { Date }
import tzdata
import server/backend { Now, Staff, User }
import ../share/money { Amount, Currency, Percent }
import ../share/weeks
import ./rent { Terms }
import ./state { Shop, ShortName, State }

pub data Details { name: ShortName, currency: Currency, time_zone: Text }

fn Details.new(shop: Shop) -> Details {
  Details { name: shop.name, currency: shop.currency, time_zone: shop.time_zone }
}

// The terms that can still be changed. Each is none until the owner first sets them.
pub data Plan { this_week: Terms?, next_week: Terms? }

pub data Overview { details: Details, today: Date, plan: Plan }

export query name(_: User?, db: State) -> Text by anyone { db.shop.name }

export query overview(_: User, db: State, now: Now) -> Overview {
  Overview { details: Details(db.shop), today: db.shop.today(now), plan: plan_of(db, now) }
}

fn plan_of(db: State, now: Moment) -> Plan {
  week = db.shop.this_week(now)
  Plan { this_week: db.terms.at(week), next_week: db.terms.at(weeks.next(week)) }
}

export query time_zones(_: Staff) -> List<Text> { tzdata.names() }

export mutation set_details(_: Staff, edit db: State, now: Now, change: Edit<Details>) -> Details {
  details = change.over(Details(db.shop))
  changed = Shop { name: details.name, currency: details.currency, time_zone: details.time_zone }
  if why_not_zone(db, changed, now) is some(why) { fail calls.invalid(why, field: "time_zone") }
  db.shop = changed
  details
}

// Returns why the shop can't have the time zone that's in `changed`, or none if it can. It may be
// an earlier date there, which mustn't bring back anything that's final.
fn why_not_zone(db: State, changed: Shop, now: Moment) -> Text? {
  if tzdata.load(changed.time_zone) is none { return "Choose a time zone from the list." }
  (today, new_today) = (db.shop.today(now), changed.today(now))

  // A week that has been billed would be open to new terms again.
  if new_today.monday() < today.monday() and db.takings.size() + db.receipts.size() > 0 {
    return "It's still last week there. Try again tomorrow."
  }

  // A closed week would be this week again, even in a shop with no takings.
  if has_closed_from(db, new_today.monday()) {
    return "A closed week isn't over there yet. Try again tomorrow."
  }

  // An offer for a day that has passed could be taken or withdrawn.
  lent = db.loans.all().keys()
  if lent.any(((day, _)) => new_today <= day < today) {
    return "A lent day that has passed isn't over there yet. Try again later."
  }

  // A guest could give back a day that they had worked.
  if lent.any(key => new_today < key.0 <= today and db.guest_in(key) is not none) {
    return "A guest's day that has come hasn't begun there yet. Try again later."
  }

  none
}

const week_has_turned =
  "The week has changed since you began, so nothing was saved. Check the terms and when they start."

// `begun_in` is the week that it was when the owner began filling in the terms.
export mutation set_terms(
  _: Staff,
  edit db: State,
  now: Now,
  seen: Seen<Plan>,
  begun_in: Seen<Date>,
  percent: Percent,
  ceiling: Amount,
  week: Date,
) {
  claim if succeeds { begun_in.value == db.shop.this_week(now) }
  claim if succeeds {
    every other: Date {
      db.terms.at(other)
        == if other < week { (old db).terms.at(other) } else { Terms { percent, ceiling } }
    }
  }

  begun_in.check_unchanged(db.shop.this_week(now), message: week_has_turned)
  check_start(db, now, week)
  seen.check_unchanged(plan_of(db, now))
  raises_worked_week = db.takings.all().keys().any(((day, _)) => {
    if day.monday() < week { return false }
    was = db.terms.at(day.monday()) else return true
    percent > was.percent or ceiling > was.ceiling
  })

  if raises_worked_week {
    fail calls.invalid(
      "This week has takings, so its rent can't go up. Start next week.",
      field: "week",
    )
  }

  if db.receipts.all().keys().any(((paid_week, _)) => paid_week >= week) {
    fail calls.invalid("Rent has already been collected for that week.", field: "week")
  }

  db.terms.set_from(week, Terms { percent, ceiling })

  // No closed week has new terms.
  prove every closed in db.closed_weeks.all().keys() {
    db.terms.at(closed) == (old db).terms.at(closed)
  }
}

// The page sends the week's date, so a request that arrives after Sunday night can't change a
// different week from the one that it showed.
pub fn check_start(db: State, now: Moment, week: Date) {
  this_week = db.shop.this_week(now)
  if week != this_week and week != weeks.next(this_week) {
    fail calls.invalid("A change can only start this week or next.", field: "week")
  }

  // A closed week is over, so this only happens if the server's clock has been set back.
  if has_closed_from(db, week) {
    fail calls.invalid("That would change a closed week.", field: "week")
  }
}

fn has_closed_from(db: State, week: Date) -> Bool {
  claim result or every day: Date { day.monday() < week or not db.is_closed(day) }

  db.closed_weeks.all().keys().any(closed => closed >= week)
}
