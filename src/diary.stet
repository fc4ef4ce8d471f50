// A barber's own week, day by day.
import time { Date }
import server/backend { Now, User }
import ../share/money { Amount }
import ../share/weeks
import ./access
import ./account
import ./bills { Bill }
import ./books
import ./chairs
import ./history { Line }
import ./rent { Terms }
import ./state { State }
import ./takings

// The chair that the barber has on some day. It has a lender if they've borrowed it.
pub data Seat { chair_id: Text, chair: Text, lender: Text? }

// What has become of the barber's own chair on some day.
pub type Offer = unavailable | possible(chair_id: Text) | open(chair_id: Text) | taken(guest: Text)

pub data Entry { key day: Date, seat: Seat?, offer: Offer, takings: Amount?, may_enter: Bool }

// The bill for the barber's own chair comes first. `unsettled` has their bills from any week.
pub data Diary {
  week: Date,
  terms: Terms?,
  entries: List<Entry>,
  bills: List<Bill>,
  unsettled: List<Bill>,
  lines: List<Line>,
  is_closed: Bool,
}

// Gives the week that `day` is in, or else this week.
export query for_week(user: User, db: State, now: Now, day: Date?) -> Diary {
  claim succeeds and every bill in result.bills { bill.agrees_with(db) }
  claim succeeds and every bill in result.unsettled { bill.agrees_with(db) }
  claim succeeds
    and every bill in result.bills { bill.may_be_shown_to(user, db, db.shop.today(now)) }
  claim succeeds
    and every bill in result.unsettled { bill.may_be_shown_to(user, db, db.shop.today(now)) }
  claim succeeds and every line in result.lines { line.may_be_shown_to(user) }

  today = db.shop.today(now)
  week = (day else today).monday()
  own_bills = bills.for_week(user, db, now, week).filter(bill => bill.id.barber_id == user.id)
  Diary {
    week,
    terms: db.terms.at(week),
    entries: weeks.days(week).map(it => entry_for(db, user, it, today)),
    bills: own_bills.sorted_by(bill => bill.lender is not none),
    unsettled: books.list(user, db, now, :unsettled).filter(bill => bill.id.barber_id == user.id),
    lines: history.for_week(db, user, week)
      .filter(line => line.about is none or line.about?.barber.id == user.id),
    is_closed: db.is_closed(week),
  }
}

fn entry_for(db: State, user: User, day: Date, today: Date) -> Entry {
  seat = seat_for(db, user.id, day)
  Entry {
    day,
    seat,
    offer: offer_for(db, user.id, day, today),
    takings: if seat is some(it) { access.takings(db, user, it.chair_id, day) } else { none },
    may_enter: seat is not none
      and not db.is_closed(day)
      and takings.why_not_enter(db, day, today) is none,
  }
}

fn seat_for(db: State, barber_id: Str, day: Date) -> Seat? {
  chair_id = try db.chair_for(barber_id, day)
  regular_id = try db.regular_of(chair_id, day.monday())
  Seat {
    chair_id,
    chair: chairs.name_of(db, chair_id),
    lender: if regular_id == barber_id { none } else { account.name_of(db, regular_id) },
  }
}

fn offer_for(db: State, barber_id: Str, day: Date, today: Date) -> Offer {
  chair_id = db.regular_chair(barber_id, day.monday()) else return :unavailable
  loan = db.loans.get((day, chair_id))
  if loan?.guest_id is some(guest_id) { return :taken(account.name_of(db, guest_id)) }
  if day < today or db.takings.has((day, chair_id)) { return :unavailable }
  if loan is none { :possible(chair_id) } else { :open(chair_id) }
}
