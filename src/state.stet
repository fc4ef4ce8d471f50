// What the server saves. rules.stet lists the rules that every change has to follow.
part rules
part rules/closed_weeks
part rules/history
part rules/lent_days
part rules/money
part rules/people
part rules/shop
part validity

import time { Date, TimeOfDay }
import tzdata
import unicode
import zone
import server/members
import server/private_rows { Private }
import server/saved_state { Tx }
import server/store
import ../share/money { Amount, Currency, Money }
import ../share/spelling
import ../share/weeks
import ./account
import ./naming
import ./rent { Terms }
import ./roles { Role }
import ./schedule { Schedule }

// A form shows the message that follows each `where`.
pub type UserName = Text
  where not it.is_blank(), "That name would look blank.",
    it.char_count() <= 100, "Enter a name of up to 100 characters."

pub type ShortName = Text
  where not it.is_blank(), "That name would look blank.",
    it.char_count() <= 30, "Enter a name of up to 30 characters."

pub type Note = Text where it.char_count() <= 140, "Keep the note to 140 characters."

pub type Reason = Text
  where not it.is_blank() and it.char_count() <= 140, "Give a reason of up to 140 characters."

pub data Shop { name: ShortName, currency: Currency, time_zone: Text }

// `regulars` has the user id of its regular barber in each week.
pub data Chair { name: ShortName, regulars: Schedule<Text> = Schedule {} }

pub fn Chair.is_unused(self) -> Bool { @regulars.changes.all(change => change.value is none) }

// A day, and a chair's id.
pub type ChairDay = (Date, Text)

// A day that a barber has offered, which has no guest until one takes it, or one for which the
// owner has recorded a guest.
pub data Loan { lender_id: Text, guest_id: Text? = none, note: Note = "", was_offered: Bool = true }
  where guest_id != lender_id and (was_offered or guest_id is not none)

// The key is unique, so a guest can't borrow two chairs on the same day.
pub data LoanIndexes { guest: store.Index<(Date, Text)> }

pub LoanIndexes is store.Indexes<ChairDay, Loan> {
  fn add_keys(edit self, key: ChairDay, loan: Loan) {
    if loan.guest_id is some(guest_id) { @guest.add_unique((key.0, guest_id)) }
  }
}

// The key is unique, so a barber can't have takings in two chairs on the same day.
pub data TakingsIndexes { barber: store.Index<(Date, Text)> }

pub TakingsIndexes is store.Indexes<ChairDay, Private<Amount>> {
  fn add_keys(edit self, key: ChairDay, takings: Private<Amount>) {
    @barber.add_unique((key.0, takings.owner))
  }
}

// A refund has a negative amount.
pub data Payment { id: Text, barber_id: Text, amount: Money, day: Date }

// All that has been paid for one chair in one week, oldest first.
pub data Receipts { payments: List<Payment> = [] }

pub fn Receipts.total(self) -> Money { @payments.sum(payment => payment.amount) }

pub fn Receipts.total_from(self, barber_id: Str) -> Money {
  @payments.sum(it => if it.barber_id == barber_id { it.amount } else { 0 })
}

// What a line of a week's history says was done.
pub type Deed = takings(was: Amount?, now: Amount?) | recorded | freed | closed | reopened

// One barber's day in a chair. It has the chair's name, since a line can outlast its chair.
pub data Workday { barber_id: Text, chair_id: Text, chair: Text, day: Date }

// The date and the time are the shop's, so a new time zone changes no line.
pub data Line {
  deed: Deed,
  about: Workday?,
  author_id: Text,
  date: Date,
  time_of_day: TimeOfDay,
  reason: Reason?,
} where (about is none) == (deed is :closed | :reopened)

pub type State {
  pub shop: Shop = Shop { name: "Chair Rent", currency: :dollars, time_zone: "UTC" },
  pub terms: Schedule<Terms> = Schedule {},
  pub names: store.Table<Text, UserName> = store.Table(),  // by user id
  pub chairs: store.Table<Text, Chair> = store.Table(),    // by id
  pub loans: store.Table<ChairDay, Loan, store.InMemory, LoanIndexes> = store.Table(),

  // Each row is private to the barber who took it.
  pub takings: store.Table<ChairDay, Private<Amount>, store.InMemory, TakingsIndexes> =
    store.Table(),

  // The key has the week's Monday. Several barbers share a row, so it's private to the chair.
  pub receipts: store.Table<ChairDay, Private<Receipts>> = store.Table(),

  pub closed_weeks: store.Table<Date, ()> = store.Table(),  // by Monday

  // The key has the week's Monday, and how many of its lines came before.
  pub history: store.Table<(Date, Int), Private<Line>> = store.Table(),

  // By user id, for those whose invitations were withdrawn. Someone else may now have the name.
  pub former_names: store.Table<Text, UserName> = store.Table(),

  // The ids of those who can't join until they're invited again.
  pub stopped_invitations: store.Table<Text, ()> = store.Table(),
}

pub State is store.Tables

pub const database = saved_state.Database<State>.new()

// Users sign in with an email address that they've shown is theirs. Their session is in a cookie.
pub const store_options: saved_state.Options = saved_state.Options {
  members: members.Options {
    token_transport: :cookie,
    names: :confirmed_emails,
    // This lets an owner who leaves be removed by another.
    top_role: Role.owner.rank(),
  },
}

pub fn Shop.clock(self, now: Moment) -> zone.LocalTime {
  local = tzdata.load(@time_zone) else panic("only a known time zone is saved")
  local.to_local(now)
}

pub fn Shop.today(self, now: Moment) -> Date { @clock(now).date }

pub fn Shop.this_week(self, now: Moment) -> Date { @today(now).monday() }

// Returns whether the week that `day` is in is closed.
pub fn State.is_closed(self, day: Date) -> Bool { @closed_weeks.has(day.monday()) }

// Nothing can be collected for a week that has no terms.
pub fn State.ceiling(self, week: Date) -> Amount {
  // The mutations and the rules that judge them both ask this, so a slip here would suit them both.
  claim if @terms.at(week) is some(terms) { result == terms.ceiling } else { result == 0 }

  @terms.at(week)?.ceiling else 0
}

// Returns the id of the chair that's this barber's own in `week`.
pub fn State.regular_chair(self, barber_id: Str, week: Date) -> Text? {
  @chairs.all().keys().first_where(chair_id => @regular_of(chair_id, week) == barber_id)
}

pub fn State.regular_of(self, chair_id: Str, week: Date) -> Text? {
  (try @chairs.get(chair_id)).regulars.at(week)
}

pub fn State.borrowed_chair(self, barber_id: Str, day: Date) -> Text? {
  ((_, chair_id), _) = try @loans.find(it => it.guest, (day, barber_id))
  chair_id
}

pub fn State.guest_in(self, key: ChairDay) -> Text? { @loans.get(key)?.guest_id }

// Returns the id of whoever has this chair on `day`, which is its guest if it has one.
pub fn State.barber_in(self, chair_id: Str, day: Date) -> Text? {
  if @loans.get((day, chair_id))?.guest_id is some(guest_id) { return guest_id }
  @regular_of(chair_id, day.monday())
}

pub fn State.is_away(self, barber_id: Str, chair_id: Str, day: Date) -> Bool {
  @borrowed_chair(barber_id, day) is some(borrowed) and borrowed != chair_id
}

// Returns the id of the chair that this barber can work in on `day`.
pub fn State.chair_for(self, barber_id: Str, day: Date) -> Text? {
  if @borrowed_chair(barber_id, day) is some(chair_id) { return chair_id }
  own = try @regular_chair(barber_id, day.monday())
  if @barber_in(own, day) == barber_id { own } else { none }
}

// ## What's in the private rows

// This opens anyone's row. The compiler refuses any way to it but through the functions that
// main.stet lists.
pub fn opened<T: Copy + Owned>(row: Private<T>) -> T {
  row.read(private_rows.read_as(row.owner)) else never
}

// Only claims can call the rest, so they show nobody anything.

// All that one barber has entered for one chair in one week.
pub spec fn State.taken_by(self, barber_id: Str, chair_id: Str, week: Date) -> Money {
  weeks.days(week).sum(day => match @takings.row((day, chair_id)) {
    some(row) if row.owner == barber_id => row.read(private_rows.read_as(row.owner)) else 0
    else => 0
  })
}

pub spec fn State.payments_in(self, chair_id: Str, week: Date) -> [Payment] {
  row = @receipts.row((week, chair_id)) else return []
  receipts = row.read(private_rows.read_as(row.owner)) else return []
  receipts.payments
}

// What the shop has had for one chair in one week, less its refunds.
pub spec fn State.collected(self, chair_id: Str, week: Date) -> Money {
  @payments_in(chair_id, week).sum(it => it.amount)
}

// What the shop has ever had, less its refunds.
pub spec fn State.all_collected(self) -> Money { Money.units(@receipts.sum(cents_in)) }

spec fn cents_in(row: Private<Receipts>) -> Int {
  receipts = row.read(private_rows.read_as(row.owner)) else return 0
  receipts.payments.sum(it => it.amount).units
}

// What one barber has paid for one chair in one week, less their refunds.
pub spec fn State.paid_by(self, barber_id: Str, chair_id: Str, week: Date) -> Money {
  @payments_in(chair_id, week).sum(it => if it.barber_id == barber_id { it.amount } else { 0 })
}

// Whether this barber has any takings or payments for one chair in one week.
pub spec fn State.has_dealings(self, barber_id: Str, chair_id: Str, week: Date) -> Bool {
  (any day in weeks.days(week) { @takings.row((day, chair_id))?.owner == barber_id })
    or any payment in @payments_in(chair_id, week) { payment.barber_id == barber_id }
}

// Whether this barber may see their bill for one chair in one week. They have to be its regular
// barber, or have a day in it that has come, or a payment on the bill.
pub spec fn State.has_bill_by(
  self,
  today: Date,
  barber_id: Str,
  chair_id: Str,
  week: Date,
) -> Bool {
  @regular_of(chair_id, week) == barber_id
    or (any day in weeks.days(week) {
      day <= today and @loans.row((day, chair_id))?.guest_id == barber_id
    })
    or any payment in @payments_in(chair_id, week) { payment.barber_id == barber_id }
}
