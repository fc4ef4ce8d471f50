// The owner's view of a week, chair by chair.
import time { Date }
import server/backend { Now, Staff, User }
import ../share/money { Amount }
import ../share/weeks
import ./access
import ./account { Barber }
import ./bills { Bill }
import ./chairs
import ./closing { Checklist }
import ./history { Line }
import ./lending { Listing }
import ./rent { Terms }
import ./state { State }
import ./takings

pub data Slot {
  key day: Date,
  is_lent: Bool,
  guest: Text?,
  takings: Amount?,
  correction: Correction?,  // It's none if the owner can't enter takings here.
  may_record: Bool,
}

// A query can't see the accounts, so the page also checks that this barber has joined.
pub data Correction { barber: Barber, needs_reason: Bool }

// The first bill is the regular barber's. An empty chair has none.
pub data Station { key id: Text, name: Text, slots: List<Slot>, bills: List<Bill> }

pub data Floor {
  week: Date,
  terms: Terms?,
  stations: List<Station>,
  freeable: List<Listing>,
  lines: List<Line>,
  is_closed: Bool,
  checklist: Checklist?,  // Only a week that's over and open has one.
}

// Gives the week that `day` is in, or else this week.
export query for_week(staff: Staff, db: State, now: Now, day: Date?) -> Floor {
  claim succeeds and every station in result.stations {
    station.bills.sum(bill => bill.share.rent) <= db.ceiling(result.week)
      and every bill in station.bills { bill.agrees_with(db) }
  }

  owner = User.of_staff(staff)
  today = db.shop.today(now)
  week = (day else today).monday()
  stations = db.chairs.all().keys().map(id => Station {
    id,
    name: chairs.name_of(db, id),
    slots: weeks.days(week).map(it => slot_for(db, owner, id, it, today)),
    bills: bills.for_chair(db, owner, id, week, today),
  })

  Floor {
    week,
    terms: db.terms.at(week),
    stations,
    freeable: lending.freeable(db, owner, week, today),
    lines: history.for_week(db, owner, week),
    is_closed: db.is_closed(week),
    checklist: closing.checklist(db, week, today),
  }
}

fn slot_for(db: State, owner: User, chair_id: Str, day: Date, today: Date) -> Slot {
  loan = db.loans.get((day, chair_id))
  Slot {
    day,
    is_lent: loan is not none,
    guest: (loan?.guest_id).map(id => Text(account.name_of(db, id))),
    takings: access.takings(db, owner, chair_id, day),
    correction: correction_for(db, owner, chair_id, day, today),
    may_record: not db.is_closed(day) and lending.why_not_record(db, chair_id, day, today) is none,
  }
}

fn correction_for(db: State, owner: User, chair_id: Str, day: Date, today: Date) -> Correction? {
  if db.is_closed(day) { return none }
  id = try db.barber_in(chair_id, day)
  if takings.why_not_correct(db, id, chair_id, day, today) is not none { return none }
  Correction { barber: Barber(db, id), needs_reason: access.needs_reason(owner.id, id) }
}
