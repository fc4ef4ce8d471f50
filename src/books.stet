// Bills over many weeks, and the working behind each one.
import time { Date }
import server/backend { Now, User }
import ../share/money { Amount, Money }
import ../share/weeks
import ./access
import ./bills { Bill, BillId }
import ./rent
import ./state { ChairDay, State }

pub type Period = unsettled | recent | ever

// Three months, which is how long a bill is recent.
const recent_days = 91

// Lists the bills that the user may see, newest week first. It leaves out those with nothing on
// them, unless they're closed.
export query list(user: User, db: State, now: Now, period: Period) -> List<Bill> {
  claim succeeds and every bill in result { bill.agrees_with(db) }
  claim succeeds and every bill in result { bill.may_be_shown_to(user, db, db.shop.today(now)) }

  for_period(db, user, period, db.shop.today(now))
}

pub fn for_period(db: State, user: User, period: Period, today: Date) -> List<Bill> {
  claim every bill in result { bill.agrees_with(db) }
  claim every bill in result { bill.may_be_shown_to(user, db, today) }
  claim every bill in result { bill.id.week == bill.id.week.monday() }
  claim result.all_distinct(bill => bill.id)

  chair_weeks = worked_weeks(db).filter(((week, _)) => {
    period is not :recent or time.days_between(week, today) < recent_days
  })

  var found = List<Bill>()
  for done, (week, chair_id) in chair_weeks {
    invariant every bill in found {
      bill.agrees_with(db) and bill.may_be_shown_to(user, db, today)
    }

    invariant every bill in found {
      any key in chair_weeks[..done] { key.0 == bill.id.week and key.1 == bill.id.chair_id }
    }

    invariant found.all_distinct(bill => bill.id)

    found += bills.for_chair(db, user, chair_id, week, today)
  }

  found.filter(bill => match period {
    :unsettled => bill.due != 0
    :recent | :ever => bill.share.takings > 0 or not bill.payments.is_empty() or bill.is_closed
  })
}

// Lists each week and chair that has takings or payments.
fn worked_weeks(db: State) -> List<ChairDay> {
  claim every key in result { key.0 == key.0.monday() }
  claim result.all_distinct(key => key)

  var seen = Set<ChairDay>(), found = List<ChairDay>()
  for (day, chair_id) in db.takings.all().keys() + db.receipts.all().keys() {
    invariant every it in found { seen.has(it) and it.0 == it.0.monday() }
    invariant found.all_distinct(it => it)

    key = (day.monday(), copy chair_id)
    if seen.has(key) { continue }
    seen.add(key)
    found.push(key)
  }

  found.sorted_by(((week, chair_id)) => (-week.day_number(), copy chair_id))
}

pub data DayTakings { key day: Date, amount: Amount }

// `cut` is what the rent would be with no ceiling.
pub data Statement { bill: Bill, days: List<DayTakings>, cut: Money }

export query statement(user: User, db: State, now: Now, id: BillId) -> Statement {
  claim if succeeds { result.bill.id == id and result.bill.agrees_with(db) }
  claim if succeeds { result.bill.may_be_shown_to(user, db, db.shop.today(now)) }

  bill = bills.find(db, user, id, db.shop.today(now))
  their_days = weeks.days(id.week).filter(day => db.barber_in(id.chair_id, day) == id.barber_id)
  days = their_days.filter_map(day => {
    access.takings(db, user, id.chair_id, day).map(amount => DayTakings { day, amount })
  })

  Statement { cut: rent.cut(bill.terms.percent, bill.share.takings), bill, days }
}
