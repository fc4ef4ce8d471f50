// A plain model of the shop, written from NOTES.md. It shares no code with the server. Money is in
// cents, a day is its date in March 2027, and the week of March 1 is week 0.
import calls { CallErrorKind }

pub const week_count = 4

pub table Person | label: Str {
  owner          | "Owner"
  ann            | "Ann"
  bo             | "Bo"
  cy             | "Cy"
}

pub type Chair = window | door

pub data Account { week: Int, chair: Chair, barber: Person }

pub type Action =
  | set_terms(week: Int, percent: Int, ceiling: Int)
  | assign(week: Int, chair: Chair, barber: Person?)
  | offer(day: Int, chair: Chair)
  | borrow(day: Int, chair: Chair)
  | give_back(day: Int, chair: Chair)
  | withdraw(day: Int, chair: Chair)
  | enter(day: Int, chair: Chair, cents: Int?)
  | record(account: Account, cents: Int)
  | strike(position: Int)
  | correct(day: Int, chair: Chair, cents: Int?, has_reason: Bool)
  | record_guest(day: Int, chair: Chair, guest: Person)
  | close(week: Int)
  | reopen(week: Int)
  | settle_up(barber: Person)

// Why a call may be refused, and how the server says so.
pub table Reason    | kind: CallErrorKind | words: Str {
  not_owner         | :forbidden          | ""
  wrong_week        | :invalid            | "only start this week or next"
  week_is_paid      | :invalid            | "already been collected"
  rent_would_rise   | :invalid            | "Start next week"
  has_a_chair       | :invalid            | "Empty that chair first"
  chair_was_worked  | :invalid            | "start next week"
  day_has_passed    | :invalid            | "already passed"
  not_regular       | :forbidden          | "Only a chair's regular barber"
  already_offered   | :invalid            | "already offered"
  already_worked    | :invalid            | "already entered takings"
  not_offered       | :not_found          | "no longer on offer"
  own_chair         | :forbidden          | "your own chair"
  already_a_guest   | :invalid            | "already borrowed"
  already_taken     | :invalid            | "already taken"
  not_guest         | :forbidden          | "Only its guest"
  day_has_come      | :forbidden          | "ask the owner"
  has_takings       | :invalid            | "can't be given back"
  not_lender        | :forbidden          | "Only its lender"
  not_seated        | :forbidden          | "don't have that chair"
  day_to_come       | :invalid            | "hasn't come yet"
  no_amount         | :invalid            | "Enter an amount"
  no_bill           | :not_found          | "no such bill"
  nothing_due       | :invalid            | "Nothing is due"
  nothing_to_settle | :invalid            | "nothing to settle"
  wrong_amount      | :invalid            | "no more than"
  over_ceiling      | :invalid            | "over its ceiling"
  over_refunded     | :invalid            | "Strike out the refund first"
  week_is_closed    | :invalid            | "closed"
  week_is_open      | :invalid            | "isn't closed"
  not_over          | :invalid            | "isn't over yet"
  guest_is_waiting  | :invalid            | "There are no takings for"
  nobody_seated     | :invalid            | "Nobody has that chair"
  was_elsewhere     | :invalid            | "borrowed another chair"
  no_reason         | :invalid            | "Give a reason"
  no_regular        | :invalid            | "no regular barber"
  chair_has_guest   | :invalid            | "already has a guest"
  chair_has_takings | :invalid            | "chair already has takings"
  guest_is_regular  | :invalid            | "own chair"
  guest_has_takings | :invalid            | "already has takings"
}

pub data Slot { is_lent: Bool = false, guest: Person? = none, takings: Int? = none }
pub data Paid { account: Account, cents: Int }

pub data PlainBill {
  account: Account,
  takings: Int,
  ceiling: Int,
  rent: Int,
  left_to_take: Int,
  payments: List<Int>,
  due: Int,
  is_closed: Bool,
}

pub type Deed = takings(was: Int?, now: Int?) | recorded | freed | closed | reopened

// `about` has a barber, and their day and chair.
pub data PlainLine {
  week: Int,
  deed: Deed,
  about: (Person, Int, Chair)?,
  author: Person,
  written_on: Int,
  has_reason: Bool,
}

// It starts as `scenes.open_shop` does.
pub data PlainShop {
  today: Int = 1,
  percents: List<Int> = List.filled(week_count, 30),
  ceilings: List<Int> = List.filled(week_count, 20_000),
  regulars: List<List<Person?>> = List.filled(week_count, [some(Person.ann), some(Person.bo)]),
  slots: Map<(Int, Chair), Slot> = Map(),
  payments: List<Paid> = [],
  never_offered: Set<(Int, Chair)> = Set(),
  closed: List<Bool> = List.filled(week_count, false),
  lines: List<PlainLine> = [],
}

pub fn week_of(day: Int) -> Int { (day - 1) / 7 }
pub fn days_of(week: Int) -> List<Int> { List.filled_by(7, i => 7 * week + 1 + i) }

// ## Who is where

pub fn PlainShop.regular(self, week: Int, chair: Chair) -> Person? { @regulars[week][Int(chair)] }

pub fn PlainShop.slot(self, day: Int, chair: Chair) -> Slot {
  @slots.get((day, chair)) else Slot {}
}

pub fn PlainShop.sitter(self, day: Int, chair: Chair) -> Person? {
  if @slot(day, chair).guest is some(guest) { guest } else { @regular(week_of(day), chair) }
}

fn PlainShop.borrowed(self, person: Person, day: Int) -> Chair? {
  Chair.all.first_where(chair => @slot(day, chair).guest == person)
}

// The one chair that this person can work in.
pub fn PlainShop.seat(self, person: Person, day: Int) -> Chair? {
  if @borrowed(person, day) is some(chair) { return chair }
  Chair.all.first_where(chair => @sitter(day, chair) == person)
}

fn PlainShop.has_takings(self, person: Person, day: Int) -> Bool {
  Chair.all.any(chair => @sitter(day, chair) == person and @slot(day, chair).takings is not none)
}

// The days that a chair's regular barber could enter in it, and hasn't.
pub fn PlainShop.days_off(self, week: Int, chair: Chair) -> List<Int> {
  regular = @regular(week, chair) else return []
  days_of(week)
    .filter(day => @allows(regular, :enter(day, chair, 0)) and @slot(day, chair).takings is none)
}

// The lines about this person, and those about the whole week.
pub fn PlainShop.own_lines(self, person: Person, week: Int) -> List<PlainLine> {
  @lines.filter(line => line.week == week and (line.about?.0 else person) == person)
}

// ## Bills

// The guests pay first, but the regular barber's bill is listed first.
pub fn PlainShop.bills(self, week: Int, chair: Chair) -> List<PlainBill> {
  regular = @regular(week, chair) else return []
  payers = @receipts(week, chair).map(it => it.account.barber)
  everyone = days_of(week).filter_map(day => @sitter(day, chair)) + payers

  var bills = List<PlainBill>(), ceiling = @ceilings[week]
  for barber in everyone {
    if barber == regular or bills.any(it => it.account.barber == barber) { continue }
    bill = @bill(Account { week, chair, barber }, ceiling)
    ceiling -= bill.rent
    bills.push(bill)
  }

  bills.insert(0, @bill(Account { week, chair, barber: regular }, ceiling))
  bills
}

fn PlainShop.bill(self, account: Account, ceiling: Int) -> PlainBill {
  Account { week, chair, barber } = account
  days = days_of(week).filter(day => @sitter(day, chair) == barber)
  takings = days.sum(day => @slot(day, chair).takings else 0)
  rent = min(takings * @percents[week] / 100, ceiling)
  left_to_take = max(0, (ceiling * 100).ceil_div(@percents[week]) - takings)
  payments = @payments.filter(it => it.account == account).map(it => it.cents)
  PlainBill {
    account,
    takings,
    ceiling,
    rent,
    left_to_take,
    due: rent - payments.sum(),
    payments,
    is_closed: @closed[week],
  }
}

pub fn PlainShop.find_bill(self, account: Account) -> PlainBill? {
  @bills(account.week, account.chair).first_where(it => it.account == account)
}

// Each of this barber's bills that has a balance, newest week first.
pub fn PlainShop.unsettled(self, barber: Person) -> List<PlainBill> {
  var found = List<PlainBill>()
  for week in reverse 0..week_count {
    found += Chair.all.filter_map(chair => @find_bill(Account { week, chair, barber }))
  }

  found.filter(it => it.due != 0)
}

// The owner sees every bill, and a barber their own. A guest waits for their day, or a payment.
pub fn PlainShop.shows(self, viewer: Person, bill: PlainBill) -> Bool {
  Account { week, chair, barber } = bill.account
  if viewer is :owner { return true }
  if viewer != barber { return false }
  @regular(week, chair) == barber
    or days_of(week).any(day => day <= @today and @slot(day, chair).guest == barber)
    or not bill.payments.is_empty()
}

fn PlainShop.receipts(self, week: Int, chair: Chair) -> List<Paid> {
  @payments.filter(it => it.account.week == week and it.account.chair == chair)
}

// How much more can be collected for this account's chair.
fn PlainShop.room(self, account: Account) -> Int {
  @ceilings[account.week] - @receipts(account.week, account.chair).sum(it => it.cents)
}

// ## Calls

// Lists the reasons to refuse this kind of call, and whether each applies. If none does, the server
// has to accept it.
pub fn PlainShop.checks(self, who: Person, action: Action) -> List<(Reason, Bool)> {
  is_barber = who is not :owner
  this_week = week_of(@today)
  match action {
    :set_terms(week, percent, ceiling) => [
      (:not_owner, is_barber),
      (:wrong_week, not (this_week <= week <= this_week + 1)),
      (:week_is_paid, @payments.any(it => it.account.week >= week)),
      (
        :rent_would_rise,
        (percent > @percents[week] or ceiling > @ceilings[week])
          and @slots.any(((day, _), slot) => week_of(day) == week and slot.takings is not none),
      ),
    ]
    :assign(week, chair, barber) => [
      (:not_owner, is_barber),
      (:wrong_week, not (this_week <= week <= this_week + 1)),
      (
        :has_a_chair,
        barber is not none and @regulars[week..].any(it => it[1 - Int(chair)] == barber),
      ),
      (:chair_was_worked, barber != @regular(week, chair) and @was_worked(week, chair)),
    ]
    :offer(day, chair) => [
      (:day_has_passed, day < @today),
      (:not_regular, @regular(week_of(day), chair) != who),
      (:already_offered, @slot(day, chair).is_lent),
      (:already_worked, @slot(day, chair).takings is not none),
    ]
    :borrow(day, chair) => [
      (:day_has_passed, day < @today),
      (:not_offered, not @slot(day, chair).is_lent),
      (:own_chair, @regular(week_of(day), chair) == who),
      (:already_taken, @slot(day, chair).guest is not none),
      (:already_a_guest, @borrowed(who, day) is not none),
      (:already_worked, @seat(who, day) is some(seat) and @slot(day, seat).takings is not none),
    ]
    :give_back(day, chair) => [
      (:day_has_passed, day < @today and @slot(day, chair).guest is none),
      (:not_offered, not @slot(day, chair).is_lent),
      (:not_guest, is_barber and @slot(day, chair).guest != who),
      (:day_has_come, is_barber and day <= @today),
      (:has_takings, @slot(day, chair).takings is not none and not @closed[week_of(day)]),
      (:week_is_closed, @closed[week_of(day)]),
    ]
    :withdraw(day, chair) => [
      (:day_has_passed, day < @today),
      (:not_offered, not @slot(day, chair).is_lent),
      (:not_lender, is_barber and @regular(week_of(day), chair) != who),
      (:already_taken, @slot(day, chair).guest is not none),
    ]
    :enter(day, chair, cents) => [
      (:day_to_come, day > @today),
      (:not_seated, @seat(who, day) != chair),
      (:no_amount, cents is none and @slot(day, chair).takings is none),
      (:week_is_closed, @closed[week_of(day)]),
    ]
    :correct(day, chair, cents, has_reason) => [
      (:not_owner, is_barber),
      (:day_to_come, day > @today),
      (:nobody_seated, @sitter(day, chair) is none),
      (:was_elsewhere, @sitter(day, chair) is some(barber) and @seat(barber, day) != chair),
      (:no_amount, cents is none and @slot(day, chair).takings is none),
      (:no_reason, not has_reason and @sitter(day, chair) != who),
      (:week_is_closed, @closed[week_of(day)]),
    ]
    :record_guest(day, chair, guest) => [
      (:not_owner, is_barber),
      (:not_over, day >= @today),
      (:no_regular, @regular(week_of(day), chair) is none),
      (:chair_has_guest, @slot(day, chair).guest is not none),
      (:chair_has_takings, @slot(day, chair).takings is not none),
      (:guest_is_regular, @regular(week_of(day), chair) == guest),
      (:was_elsewhere, @borrowed(guest, day) is some(other) and other != chair),
      (:guest_has_takings, @has_takings(guest, day)),
      (:week_is_closed, @closed[week_of(day)]),
    ]
    :close(week) => [
      (:not_owner, is_barber),
      (:not_over, week >= this_week),
      (:week_is_closed, @closed[week]),
      (
        :guest_is_waiting,
        @slots.any(
          ((day, _), slot) => week_of(day) == week
            and slot.guest is not none
            and slot.takings is none
        ),
      ),
    ]
    :reopen(week) => [(:not_owner, is_barber), (:week_is_open, not @closed[week])]
    :record(account, cents) => {
      due = @find_bill(account)?.due else 0
      [
        (:not_owner, is_barber),
        (:no_bill, @find_bill(account) is none),
        (:nothing_due, @find_bill(account)?.due == 0),
        (:wrong_amount, due != 0 and not (0 < cents <= due.abs())),
        (:over_ceiling, due > 0 and cents > @room(account)),
      ]
    }
    :settle_up(barber) => [
      (:not_owner, is_barber),
      (:nothing_to_settle, @unsettled(barber).is_empty()),
      (:over_ceiling, @unsettled(barber).any(it => it.due > @room(it.account))),
    ]
    :strike(position) => {
      Paid { account, cents } = @payments[position]
      [
        (:not_owner, is_barber),
        (:over_refunded, cents > @payments.filter(it => it.account == account).sum(it => it.cents)),
        (:over_ceiling, -cents > @room(account)),
      ]
    }
  }
}

pub fn PlainShop.allows(self, who: Person, action: Action) -> Bool {
  not @checks(who, action).any(it => it.1)
}

fn PlainShop.was_worked(self, week: Int, chair: Chair) -> Bool {
  not @receipts(week, chair).is_empty() or days_of(week).any(day => {
    slot = @slot(day, chair)
    slot.takings is not none or (day <= @today and slot.guest is not none)
  })
}

// Makes a call to which there's no objection.
pub fn PlainShop.apply(edit self, who: Person, action: Action) {
  match action {
    :set_terms(week, percent, ceiling) => {
      @percents[week..].fill(percent)
      @ceilings[week..].fill(ceiling)
    }
    :assign(first_week, chair, barber) => {
      for week in first_week..week_count {
        if @regular(week, chair) == barber { continue }
        @regulars[week][Int(chair)] = barber
        for day in days_of(week) { @slots[(day, chair)] = Slot {} }
      }
    }
    :offer(day, chair) => @slots[(day, chair)] = Slot { is_lent: true }
    :give_back(day, chair) => {
      if who is :owner and @slot(day, chair).guest is not none {
        @write(who, :freed, day, chair, false)
      }

      @slots[(day, chair)] = Slot { is_lent: not @never_offered.has((day, chair)) }
      @never_offered.retain(it => it != (day, chair))
    }
    :borrow(day, chair) => @slots[(day, chair)] = Slot { is_lent: true, guest: who }
    :withdraw(day, chair) => @slots[(day, chair)] = Slot {}
    :enter(day, chair, cents) => @set_takings(who, day, chair, cents, false)
    :correct(day, chair, cents, has_reason) => @set_takings(who, day, chair, cents, has_reason)
    :record_guest(day, chair, guest) => {
      if not @slot(day, chair).is_lent { @never_offered.add((day, chair)) }
      @slots[(day, chair)] = Slot { is_lent: true, guest }
      @write(who, :recorded, day, chair, true)
    }
    :close(week) | :reopen(week) => {
      has_reason = action is :reopen(_)
      @closed[week] = not has_reason
      deed: Deed = if @closed[week] { :closed } else { :reopened }
      @lines.push(PlainLine {
        week,
        deed,
        about: none,
        author: who,
        written_on: @today,
        has_reason,
      })
    }
    :record(account, cents) => {
      is_refund = @find_bill(account) is some(bill) and bill.due < 0
      @payments.push(Paid { account, cents: if is_refund { -cents } else { cents } })
    }
    :settle_up(barber) =>
      @payments += @unsettled(barber).map(it => Paid { account: it.account, cents: it.due })
    :strike(position) => _ = @payments.remove(position)
  }
}

fn PlainShop.set_takings(
  edit self,
  who: Person,
  day: Int,
  chair: Chair,
  cents: Int?,
  has_reason: Bool,
) {
  was = @slot(day, chair).takings
  if was != cents { @write(who, :takings(was, cents), day, chair, has_reason) }
  edit slot = @slots.get_or_insert((day, chair), Slot {})
  slot.takings = cents
  if cents is not none and slot.guest is none { slot.is_lent = false }
}

// Adds a line about whoever has the chair that day.
fn PlainShop.write(
  edit self,
  author: Person,
  deed: Deed,
  day: Int,
  chair: Chair,
  has_reason: Bool,
) {
  about = @sitter(day, chair).map(barber => (barber, day, chair))
  @lines.push(PlainLine { week: week_of(day), deed, about, author, written_on: @today, has_reason })
}
