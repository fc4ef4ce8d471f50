// Bills. Each is for one barber in one chair in one week, and is worked out whenever it's shown.
import calls
import time { Date }
import server/backend { User }
import ../share/money { Money }
import ./access
import ./account
import ./billing { Charge }
import ./chairs
import ./rent { Share, Terms }
import ./state { State }

pub data BillId { week: Date, chair_id: Text, barber_id: Text }

pub data Bill {
  key id: BillId,
  chair: Text,
  barber: Text,
  lender: Text?,  // Only a guest's bill has one.
  terms: Terms,
  share: Share,
  payments: List<Payment>,
  paid: Money,
  due: Money,  // It's negative if the shop owes a refund.
}

pub data Payment { key id: Text, amount: Money, day: Date }

// Lists the bills that the user may see for the week that `day` is in, chair by chair.
export query for_week(user: User, db: State, day: Date) -> List<Bill> {
  db.chairs.all().keys().flat_map(chair_id => for_chair(db, user, chair_id, day.monday()))
}

pub fn for_chair(db: State, user: User, chair_id: Str, week: Date) -> List<Bill> {
  terms = db.terms.at(week) else return []
  regular_id = db.regular_of(chair_id, week) else return []
  all_payments = access.payments(db, user, chair_id, week)
  access.charges(db, user, chair_id, week).map((Charge { barber_id, share }) => {
    payments = all_payments.filter(it => it.barber_id == barber_id)
    paid = payments.sum(it => it.amount)
    Bill {
      id: BillId { week, chair_id, barber_id },
      chair: chairs.name_of(db, chair_id),
      barber: account.name_of(db, barber_id),
      lender: if barber_id == regular_id { none } else { account.name_of(db, regular_id) },
      terms,
      share,
      payments: payments.map(it => Payment { id: it.id, amount: it.amount, day: it.day }),
      paid,
      due: share.rent - paid,
    }
  })
}

pub fn find(db: State, user: User, id: BillId) -> Bill {
  for_chair(db, user, id.chair_id, id.week.monday()).first_where(bill => bill.id == id)
    else fail calls.not_found("There's no such bill.")
}
