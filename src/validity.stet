// What's true of all the saved rows. It's proved of a new shop here, and of every change at the end
// of `State.rules`. `State.invariants` tests it a row at a time, which also covers the rows that
// another release saved.
part of state

spec fn State.is_valid(self) -> Bool {
  @keeps_ceilings() and @has_no_excess_refund() and @only_regulars_lend() and @has_one_chair_each()
}

pub proof fn new_state_is_valid() { claim State {}.is_valid() }

// ## The shop never collects more than the ceiling for a chair

spec fn State.keeps_ceilings(self) -> Bool {
  every key: ChairDay { @collected(key.1, key.0) <= @ceiling(key.0) }
}

fn State.is_within_ceiling(self, key: ChairDay) -> Bool {
  claim result == (@collected(key.1, key.0) <= @ceiling(key.0))

  (week, _) = key
  @receipts_at(key).total() <= @ceiling(week)
}

fn State.receipts_at(self, key: ChairDay) -> Receipts {
  claim identical(result.payments, @payments_in(key.1, key.0))

  opened(@receipts.get(key) else return Receipts {})
}

// ## A barber is never refunded more than they paid

spec fn State.has_no_excess_refund(self) -> Bool {
  every key: ChairDay {
    every barber_id: Text { @paid_by(barber_id, key.1, key.0) >= 0 }
  }
}

fn State.covers_refunds(self, key: ChairDay) -> Bool {
  claim result == every barber_id: Text { @paid_by(barber_id, key.1, key.0) >= 0 }

  receipts = @receipts_at(key)
  receipts.payments.all(payment => receipts.total_from(payment.barber_id) >= 0)
}

// ## A lent day is its chair's regular barber's

pub spec fn State.only_regulars_lend(self) -> Bool {
  every key: ChairDay {
    if @loans.row(key) is some(loan) {
      @chairs.row(key.1) is some(chair) and chair.regulars.at(key.0.monday()) == loan.lender_id
    }
  }
}

pub fn State.loan_fits(self, key: ChairDay) -> Bool {
  (day, chair_id) = key
  loan = @loans.get(key) else return true
  @regular_of(chair_id, day.monday()) == loan.lender_id
}

// ## A barber has at most one regular chair

spec fn State.has_one_chair_each(self) -> Bool {
  every week: Date {
    every one: Text {
      every other: Text {
        one == other
          or @regular_of(one, week) is none
          or @regular_of(one, week) != @regular_of(other, week)
      }
    }
  }
}

fn State.shares_a_regular(self, chair_id: Str) -> Bool {
  regulars = @chairs.get(chair_id)?.regulars else return false
  for other in @chairs.all() {
    if other.key() != chair_id and regulars.overlaps(other.value().regulars) { return true }
  }

  false
}

// ## A day's takings belong to whoever had the chair
// This one is only tested, so it's no part of `is_valid`.

// A day that's still on offer has no takings, or they'd be the wrong barber's once it was taken.
fn State.takings_fit(self, key: ChairDay) -> Bool {
  (day, chair_id) = key
  row = @takings.get(key) else return true
  if @loans.get(key) is some(loan) { return loan.guest_id == row.owner }
  @regular_of(chair_id, day.monday()) == row.owner
}
