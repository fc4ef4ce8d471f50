// Plays random weeks on both the server and the plain model. request_search can't guess the dates
// that the main mutations need, so this draws sensible calls.
import calls { Seen }
import random { Rng }
import time { Date }
import server/scenarios { TestClient, wait }
import ../share/money { Amount, Money }
import ./account { Barber }
import ./bills { Bill, BillId }
import ./books
import ./chairs
import ./closing { Checklist }
import ./diary
import ./floor
import ./history { Line }
import ./lending { LentDay }
import ./main { play }
import ./payments { Balance, Settling }
import ./plain_shop {
  Account, Action, Chair, Person, PlainBill, PlainLine, PlainShop, Reason, Slot, days_of,
  week_count, week_of,
}
import ./scenes { Cast, confirming, id_of, march, open_shop, settling_with, took }
import ./state

const seed_count = 8
const last_day = 18
const calls_a_day = 40

test "in 18 days of anything, the server accepts, refuses and bills as the plain model does"
    with scenarios {
  set_time_limit(5m)
  drawn = draw_calls(each(0..seed_count))
  play(() => {
    shop = RealShop()
    var model = PlainShop {}
    for today in 1..=last_day {
      model.today = today
      for call in drawn.filter(it => it.day == today) {
        final = final_rents(model)
        shop.expect_same_reply(model, call)
        if call.objections.is_empty() { model.apply(call.who, call.action) }
        for week in 0..week_count { shop.expect_same_floor(model, week) }
        expect call.kind is :close | :reopen or final_rents(model) == final
        if call.action is :settle_up(barber) and call.objections.is_empty() {
          expect shop.client(barber)
            .send(Server.books.list(:unsettled))
            .all(it => it.barber != barber.label)
        }
      }

      for person in Person.all {
        shop.expect_same_books(model, person)
        for week in 0..=week_of(today) { shop.expect_same_diary(model, person, week) }
        shop.expect_same_offers(model, person)
      }

      wait(24h)
    }

    expect model.payments.sum(it => it.cents) > 0
  })
}

// Otherwise the test above could stop trying a rule, and still pass.
test "those weeks have each kind of call accepted, and refused for each of its reasons alone" {
  set_time_limit(2m)
  drawn = List.filled_by(seed_count, seed => seed).flat_map(draw_calls)
  outcomes = Set.of(drawn.map(call => (call.kind, copy call.objections)))
  for kind in Kind.all {
    expect outcomes.has((kind, []))
    sample = drawn.first_where(it => it.kind == kind) else panic("one has been accepted")
    for reason in sample.reasons { expect outcomes.has((kind, [reason])) }
  }

  accepted = drawn.filter(it => it.objections.is_empty())
  expect accepted.any(call => call.action is :give_back(day, _) and day < call.day)
  expect accepted.count(call => call.kind is :close) >= 2 * seed_count
}

// The rents of the closed weeks. A bill for nothing can go when its payments are struck out.
fn final_rents(model: PlainShop) -> List<(Account, Int)> {
  weeks = List.filled_by(week_count, week => week).filter(week => model.closed[week])
  bills = weeks.flat_map(week => Chair.all.flat_map(chair => model.bills(week, chair)))
  bills.filter(it => it.rent > 0).map(it => (it.account, it.rent))
}

// ## Drawing calls

type Kind =
  | set_terms
  | assign
  | offer
  | borrow
  | give_back
  | withdraw
  | enter
  | record
  | strike
  | correct
  | record_guest
  | close
  | reopen
  | settle_up

// What builds up a week comes more often than what undoes it.
const kinds: List<Kind> = Kind.all + [
  Kind.offer,
  :offer,
  :borrow,
  :borrow,
  :enter,
  :enter,
  :enter,
  :record,
  :record,
  :correct,
  :close,
]

// `reasons` has all that could refuse this kind of call, and `objections` has those that apply.
data Call {
  day: Int,
  kind: Kind,
  who: Person,
  action: Action,
  reasons: List<Reason>,
  objections: List<Reason>,
}

fn draw_calls(seed: Int) -> List<Call> {
  var model = PlainShop {}, rng = random.new(seed), drawn = List<Call>()
  for today in 1..=last_day {
    model.today = today
    for _ in 0..calls_a_day {
      call = choose_call(model, drawn, edit rng)
      if call.objections.is_empty() { model.apply(call.who, call.action) }
      drawn.push(call)
    }
  }

  drawn
}

// Most blind calls are wrong in several ways, which tests little. So this draws many. It prefers
// one that just a single rule forbids, if that rule has seldom been tried, and then one that's
// valid.
fn choose_call(model: PlainShop, earlier: [Call], edit rng: Rng) -> Call {
  kind = pick(kinds.filter(it => it is not :strike or not model.payments.is_empty()), edit rng)
  tried = earlier.filter(it => it.kind == kind).map(it => copy it.objections)
  candidates = List.filled_by(40, _ => draw_call(kind, model, edit rng))
  candidates.first_where(
    it => it.objections.size == 1 and tried.count(old_one => old_one == it.objections) < 3
  )
    else candidates.first_where(it => it.objections.is_empty())
    else candidates[0]
}

fn draw_call(kind: Kind, model: PlainShop, edit rng: Rng) -> Call {
  (who, action) = (pick(Person.all, edit rng), draw_action(kind, model, edit rng))
  checks = model.checks(who, action)
  objections = checks.filter(it => it.1).map(it => it.0)
  Call { day: model.today, kind, who, action, reasons: checks.map(it => it.0), objections }
}

fn draw_action(kind: Kind, model: PlainShop, edit rng: Rng) -> Action {
  (chair, barber) = (pick(Chair.all, edit rng), pick(Person.all, edit rng))
  day = max(1, model.today + pick([-12, -9, -7, -4, -2, -1, 0, 0, 0, 0, 1, 2, 7], edit rng))
  week = rng.below(week_count)
  is_blank = rng.below(5) == 0
  match kind {
    :set_terms => :set_terms(week, 1 + rng.below(100), rng.below(30_000))
    :assign => :assign(week, chair, if is_blank { none } else { barber })
    :offer => :offer(day, chair)
    :borrow => :borrow(day, chair)
    :give_back => :give_back(day, chair)
    :withdraw => :withdraw(day, chair)
    :enter => :enter(day, chair, if is_blank { none } else { rng.below(60_000) })
    :record => {
      payer = Account { week: week_of(day), chair, barber }
      due = (model.find_bill(payer)?.due else 0).abs()
      :record(payer, pick([0, 1, due / 2, due, due, due, due + 1], edit rng))
    }
    :strike => :strike(rng.below(model.payments.size))
    :correct =>
      :correct(day, chair, if is_blank { none } else { 10_000 * rng.below(6) }, rng.below(4) > 0)
    :record_guest => :record_guest(day, chair, barber)
    :close => :close(week)
    :reopen => :reopen(week)
    :settle_up => :settle_up(barber)
  }
}

fn pick<T: Copy + Owned>(choices: [T], edit rng: Rng) -> T { choices[rng.below(choices.size)] }

// ## Making them

// The lists are in the order of Person's and Chair's cases.
type RealShop { clients: List<TestClient>, user_ids: List<Text>, chair_ids: List<Text> }

fn RealShop.new() -> RealShop {
  Cast { owner, ann, bo, cy, window, door } = open_shop()
  clients: List<TestClient> = [owner, ann, bo, cy]
  RealShop { user_ids: clients.map(id_of), clients, chair_ids: [window, door] }
}

fn RealShop.client(self, person: Person) -> read TestClient { @clients[Int(person)] }
fn RealShop.chair_id(self, chair: Chair) -> Text { @chair_ids[Int(chair)] }

fn RealShop.barber(self, person: Person) -> Barber {
  Barber { id: @user_ids[Int(person)], name: person.label }
}

fn RealShop.bill_id(self, of: Account) -> BillId {
  BillId { week: monday(of.week), chair_id: @chair_id(of.chair), barber_id: @barber(of.barber).id }
}

fn RealShop.lent_day(self, model: PlainShop, day: Int, chair: Chair) -> LentDay {
  LentDay {
    chair_id: @chair_id(chair),
    day: march(day),
    lender: @barber(model.regular(week_of(day), chair) else :owner),
    guest: model.slot(day, chair).guest.map(it => @barber(it)),
  }
}

fn monday(week: Int) -> Date { march(7 * week + 1) }
fn amount(cents: Int) -> Amount { Money.units(cents) }

fn RealShop.send(self, model: PlainShop, who: Person, action: Action) {
  caller = @client(who)
  match action {
    :set_terms(week, percent, ceiling) =>
      scenes.set_terms(caller, percent, amount(ceiling), monday(week))
    :assign(week, chair, barber) => {
      seen = Seen.of(@client(:owner).send(Server.chairs.list())[Int(chair)])
      caller.send(Server.chairs.assign(seen, barber.map(it => @barber(it).id), monday(week)))
    }
    :offer(day, chair) => caller.send(Server.lending.offer(@chair_id(chair), march(day), ""))
    :borrow(day, chair) => caller.send(Server.lending.borrow(@chair_id(chair), march(day)))
    :give_back(day, chair) =>
      caller.send(Server.lending.give_back(Seen.of(@lent_day(model, day, chair))))
    :withdraw(day, chair) => caller.send(Server.lending.withdraw(@chair_id(chair), march(day)))
    :enter(day, chair, cents) => {
      was = model.slot(day, chair).takings.map(amount)
      took(caller, @chair_id(chair), march(day), cents.map(amount), was: was)
    }
    :record(payer, cents) => {
      (id, due) = (@bill_id(payer), Money.units(model.find_bill(payer)?.due else 0))
      listed = @client(:owner).send(Server.bills.for_week(id.week))
      shown = listed.filter(it => it.id == id).flat_map(it => copy it.payments)
      seen = Seen.of(Balance { id, due, payments: shown })
      caller.send(Server.payments.record(seen, amount(cents)))
    }
    :strike(position) => {
      payer = model.payments[position].account
      bill = @client(:owner).send(Server.books.statement(@bill_id(payer))).bill
      earlier = model.payments[..position].count(it => it.account == payer)
      caller.send(Server.payments.strike(bill.id, bill.payments[earlier].id))
    }
    :correct(day, chair, cents, has_reason) => {
      barber_id = @barber(model.sitter(day, chair) else :owner).id
      was = model.slot(day, chair).takings.map(amount)
      reason: state.Reason? = if has_reason { "From the till" } else { none }
      caller.send(
        scenes.correcting(
          barber_id,
          @chair_id(chair),
          march(day),
          cents.map(amount),
          was: was,
          reason: reason,
        )
      )
    }
    :record_guest(day, chair, guest) =>
      caller.send(scenes.recording(@barber(guest).id, @chair_id(chair), march(day)))
    :close(week) => {
      shown = @client(:owner).send(Server.floor.for_week(monday(week))).checklist
      seen = shown else Checklist { week: monday(week), days_off: [], refusal: none, line_count: 0 }
      caller.send(Server.closing.close(Seen.of(seen)))
    }
    :reopen(week) => caller.send(Server.closing.reopen(monday(week), "To correct it"))
    :settle_up(barber) => {
      shown = settling_with(@client(:owner), @barber(barber).id)
      sum = Money.units(model.unsettled(barber).sum(it => it.due))
      caller.send(confirming(Settling { ..shown, sum }))
    }
  }
}

// ## Comparing

fn RealShop.expect_same_reply(self, model: PlainShop, call: Call) {
  Call { who, action, objections, .. } = call
  if objections.is_empty() {
    expect @send(model, who, action) succeeds
  } else {
    expect @send(model, who, action) fails e
      and objections.any(it => e.kind == it.kind and e.message.contains(it.words))
  }
}

fn RealShop.plain(self, bill: Bill) -> PlainBill {
  chair = Chair.all[@chair_ids.find(bill.id.chair_id) else panic("the chair is one of ours")]
  barber = Person.all[@user_ids.find(bill.id.barber_id) else panic("the barber is one of ours")]
  PlainBill {
    account: Account { week: week_of(bill.id.week.day), chair, barber },
    takings: bill.share.takings.units,
    ceiling: bill.share.ceiling.units,
    rent: bill.share.rent.units,
    left_to_take: bill.share.left_to_take.units,
    payments: bill.payments.map(it => it.amount.units),
    due: bill.due.units,
    is_closed: bill.is_closed,
  }
}

fn plain_line(week: Int, line: Line) -> PlainLine {
  PlainLine {
    week,
    deed: match line.deed {
      :takings(was, now) => :takings(was?.units, now?.units)
      :recorded => :recorded
      :freed => :freed
      :closed => :closed
      :reopened => :reopened
    },
    about: line.about.map(it => {
      (
        named(it.barber.name),
        Int(it.day.day),
        if it.chair == "Window" { Chair.window } else { Chair.door },
      )
    }),
    author: named(line.author),
    written_on: line.date.day,
    has_reason: line.reason is not none,
  }
}

fn named(name: Str) -> Person {
  Person.all.first_where(it => it.label == name) else panic("the name is one of ours")
}

fn RealShop.expect_same_floor(self, model: PlainShop, week: Int) {
  shown = @client(:owner).send(Server.floor.for_week(monday(week)))
  expect shown.freeable.map(it => copy it.lent) == days_of(week).flat_map(day => {
    taken = Chair.all.filter(chair => model.slot(day, chair).guest is not none)
    freeable = taken.filter(chair => model.allows(:owner, :give_back(day, chair)))
    freeable.map(chair => @lent_day(model, day, chair))
  })

  expect shown.lines.map(it => plain_line(week, it)) == model.lines.filter(it => it.week == week)
  expect shown.is_closed == model.closed[week]
  expect (shown.checklist is some(it) and it.refusal is none) == model.allows(:owner, :close(week))
  if shown.checklist is some(checklist) {
    expect checklist.days_off.map(it => it.days.map(day => Int(day.day)))
      == Chair.all.map(chair => model.days_off(week, chair)).filter(days => not days.is_empty())
  }

  for chair in Chair.all {
    station = shown.stations[Int(chair)]
    expect station.bills.map(it => @plain(it)) == model.bills(week, chair)
    slots = station.slots.map(it => Slot {
      is_lent: it.is_lent,
      guest: Person.all.first_where(person => it.guest == person.label),
      takings: it.takings?.units,
    })

    expect slots == days_of(week).map(day => model.slot(day, chair))
    for slot in station.slots {
      day = Int(slot.day.day)
      expect (slot.correction is not none) == model.allows(:owner, :correct(day, chair, 0, true))
      expect slot.may_record
        == Person.all.any(guest => model.allows(:owner, :record_guest(day, chair, guest)))
    }

    // These have to hold even if the model is as wrong as the server.
    expect station.bills.sum(it => it.share.rent.units) <= model.ceilings[week]
    expect station.bills.sum(it => it.paid.units) <= model.ceilings[week]
    expect station.bills.all(it => it.paid >= 0)
  }
}

fn RealShop.expect_same_books(self, model: PlainShop, person: Person) {
  viewer = @client(person)
  var visible = List<PlainBill>()
  for week in reverse 0..week_count {
    all = Chair.all.flat_map(chair => model.bills(week, chair))
    expected = all.filter(it => model.shows(person, it))
    expect viewer.send(Server.bills.for_week(monday(week))).map(it => @plain(it)) == expected
    for hidden in all.filter(it => not expected.has(it)) {
      reading = Server.books.statement(@bill_id(hidden.account))
      expect viewer.send(reading) fails e and e.message == "There's no such bill."
    }

    visible += expected
  }

  unsettled = viewer.send(Server.books.list(:unsettled))
  expect unsettled.map(it => @plain(it)) == visible.filter(it => it.due != 0)
  listed = viewer.send(Server.books.list(:ever))
  expect listed.map(it => @plain(it)) == visible.filter(it => {
    Account { week, chair, .. } = it.account
    was_worked = model.bills(week, chair).any(bill => not bill.payments.is_empty())
      or days_of(week).any(day => model.slot(day, chair).takings is not none)
    it.takings > 0 or not it.payments.is_empty() or (it.is_closed and was_worked)
  })

  for bill in listed {
    statement = viewer.send(Server.books.statement(bill.id))
    expect statement.bill == bill
      and statement.days.sum(it => it.amount.units) == bill.share.takings.units
    expect statement.cut.units == bill.share.takings.units * bill.terms.percent / 100
  }
}

fn RealShop.expect_same_diary(self, model: PlainShop, person: Person, week: Int) {
  shown = @client(person).send(Server.diary.for_week(monday(week)))
  expect shown.lines.map(it => plain_line(week, it)) == model.own_lines(person, week)
  expect shown.is_closed == model.closed[week]
  own_first = Chair.all.sorted_by(chair => model.regular(week, chair) != person)
  own = own_first.filter_map(chair => model.find_bill(Account { week, chair, barber: person }))
  expect shown.bills.map(it => @plain(it)) == own.filter(it => model.shows(person, it))

  expect shown.entries.map(it => Int(it.day.day)) == days_of(week)
  for entry in shown.entries {
    day = Int(entry.day.day)
    seat = model.seat(person, day)
    expect entry.seat?.chair_id == seat.map(chair => @chair_id(chair))
    expect entry.takings?.units
      == if seat is some(chair) { model.slot(day, chair).takings } else { none }
    expect entry.may_enter == Chair.all.any(chair => model.allows(person, :enter(day, chair, 0)))
    expect (entry.offer is :possible(_))
      == Chair.all.any(chair => model.allows(person, :offer(day, chair)))
  }
}

// The list has every lent day that's to come, with a button for just what would be accepted.
fn RealShop.expect_same_offers(self, model: PlainShop, person: Person) {
  var expected = List<(LentDay, Bool, Bool, Bool)>()
  for day in model.today..=7 * week_count {
    for chair in Chair.all.filter(it => model.slot(day, it).is_lent) {
      expected.push(
        (
          @lent_day(model, day, chair),
          model.allows(person, :borrow(day, chair)),
          model.allows(person, :give_back(day, chair)) and model.slot(day, chair).guest is not none,
          model.allows(person, :withdraw(day, chair)),
        )
      )
    }
  }

  listed = @client(person).send(Server.lending.upcoming())
  expect listed.map(it => (copy it.lent, it.may_borrow, it.may_give_back, it.may_withdraw))
    == expected
}
