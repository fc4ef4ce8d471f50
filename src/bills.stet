// Bills. Each is for one barber in one chair in one week, and is worked out whenever it's shown.
import time { Date }
import server/backend { User }
import ./access
import ./account
import ./chairs
import ./rent { Share, Terms }
import ./state { State }

pub data BillId { week: Date, chair_id: Text, barber_id: Text }

pub data Bill {
  key id: BillId,
  chair: Text,
  barber: Text,
  lender: Text?,  // Only a guest's bill has one.
  terms: Terms,
  share: Share,
}

// Lists the bills that the user may see for the week that `day` is in, chair by chair.
export query for_week(user: User, db: State, day: Date) -> List<Bill> {
  db.chairs.all().keys().flat_map(chair_id => for_chair(db, user, chair_id, day.monday()))
}

pub fn for_chair(db: State, user: User, chair_id: Str, week: Date) -> List<Bill> {
  terms = db.terms.at(week) else return []
  regular_id = db.regular_of(chair_id, week) else return []
  access.charges(db, user, chair_id, week).map(charge => Bill {
    id: BillId { week, chair_id, barber_id: charge.barber_id },
    chair: chairs.name_of(db, chair_id),
    barber: account.name_of(db, charge.barber_id),
    lender: if charge.barber_id == regular_id { none } else { account.name_of(db, regular_id) },
    terms,
    share: charge.share,
  })
}
