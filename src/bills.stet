// Bills. Each is for one barber in one chair in one week, and is worked out whenever it's shown.
import calls
import time { Date }
import server/backend { Now, User }
import ../share/money { Money }
import ./access
import ./account
import ./billing { Charge }
import ./chairs
import ./rent { Share, Terms }
import ./roles { Role }
import ./state { State }

pub data BillId { week: Date, chair_id: Text, barber_id: Text }

pub data Bill {
  key id: BillId,
  chair: Text,
  barber: Text,
  lender: Text?,  // Only a guest's bill has one.
  terms: Terms,
  share: Share,
  payments: List<Payment>,
  paid: Money,
  due: Money,  // It's negative if the shop owes a refund.
  is_closed: Bool,
}

pub data Payment { key id: Text, amount: Money, day: Date }

// The bill agrees with what's saved: its week's terms, and its own barber's takings and payments.
pub spec fn Bill.agrees_with(self, db: State) -> Bool {
  BillId { week, chair_id, barber_id } = @id
  db.terms.at(week) == @terms
    and @share.takings == db.taken_by(barber_id, chair_id, week)
    and @share.is_at(@terms.percent)
    and @share.ceiling <= @terms.ceiling
    and @paid == db.paid_by(barber_id, chair_id, week)
    and @due == @share.rent - @paid
    and @is_closed == db.is_closed(week)
}

pub spec fn Bill.may_be_shown_to(self, user: User, db: State, today: Date) -> Bool {
  user.role >= Role.owner.rank()
    or (@id.barber_id == user.id and db.has_bill_by(today, user.id, @id.chair_id, @id.week))
}

// Lists the bills that the user may see for the week that `day` is in, chair by chair.
export query for_week(user: User, db: State, now: Now, day: Date) -> List<Bill> {
  claim succeeds and every bill in result { bill.id.week == day.monday() and bill.agrees_with(db) }
  claim succeeds and every bill in result { bill.may_be_shown_to(user, db, db.shop.today(now)) }

  today = db.shop.today(now)
  db.chairs.all().keys().flat_map(chair_id => for_chair(db, user, chair_id, day.monday(), today))
}

pub fn for_chair(db: State, user: User, chair_id: Str, week: Date, today: Date) -> List<Bill> {
  claim result.sum(bill => bill.share.rent) <= db.ceiling(week)
  claim every bill in result { bill.agrees_with(db) }
  claim every bill in result { bill.may_be_shown_to(user, db, today) }
  claim result.all_distinct(bill => bill.id)

  // There's one bill for each charge, so all that access.stet claims of those is true of these.
  spec charges = access.charges(db, user, chair_id, week, today)
  claim result.size == charges.size
  claim every i, bill in result {
    bill.id == BillId { week, chair_id, barber_id: charges[i].barber_id }
      and bill.share == charges[i].share
  }

  terms = db.terms.at(week) else return []
  regular_id = db.regular_of(chair_id, week) else return []
  all_payments = access.payments(db, user, chair_id, week)
  access.charges(db, user, chair_id, week, today).map((Charge { barber_id, share }) => {
    payments = all_payments.filter(it => it.barber_id == barber_id)
    paid = payments.sum(it => it.amount)
    Bill {
      id: BillId { week, chair_id, barber_id },
      chair: chairs.name_of(db, chair_id),
      barber: account.name_of(db, barber_id),
      lender: if barber_id == regular_id { none } else { account.name_of(db, regular_id) },
      terms,
      share,
      payments: payments.map(it => Payment { id: it.id, amount: it.amount, day: it.day }),
      paid,
      due: share.rent - paid,
      is_closed: db.is_closed(week),
    }
  })
}

pub fn find(db: State, user: User, id: BillId, today: Date) -> Bill {
  claim if succeeds { result.id == id and result.agrees_with(db) }
  claim if succeeds { id.week == id.week.monday() }
  claim if succeeds { result.may_be_shown_to(user, db, today) }

  for_chair(db, user, id.chair_id, id.week.monday(), today).first_where(bill => bill.id == id)
    else fail calls.not_found("There's no such bill.")
}
