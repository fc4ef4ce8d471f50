// What the scenes share. Each starts on Monday, March 1, 2027, just after 09:00 UTC, inside `play`
// from main.tests. A helper goes here once two files of tests need it.
import calls { Edit, Seen }
import test_tabs { BrowserTab, css }
import time { Date }
import server/scenarios {
  Checkpoint, OutgoingCall, TestClient, anonymous, as_user, becomes_true, checkpoint, last_as_reply,
  wait,
}
import ../share/money { Amount, Percent }
import ./account
import ./bills { Bill }
import ./books
import ./chairs
import ./closing { Checklist }
import ./diary
import ./floor
import ./history { Line }
import ./lending
import ./payments { Balance, Settling }
import ./people { Person }
import ./reset
import ./roles { Role }
import ./shop { Details }
import ./state { Reason }
import ./takings { Takings }

pub fn march(day: Int) -> Date { Date.of(2027, 3, day) else panic("that's a day in March") }

// ## Shops to start from

// The people in a scene, and the ids of the chairs.
pub data Cast {
  owner: TestClient,
  ann: TestClient,
  bo: TestClient,
  cy: TestClient,
  window: Text,
  door: Text,
}

// The rent is 30%, up to $200. Ann has Window, Bo has Door, and Cy has no chair.
pub fn open_shop() -> Cast {
  owner = signed_in("owner")
  ((ann, ann_id), (bo, bo_id), (cy, _)) = (joined("Ann"), joined("Bo"), joined("Cy"))
  (window, door) = (owner.send(Server.chairs.add("Window")), owner.send(Server.chairs.add("Door")))
  set_terms(owner, 30, 200, march(1))
  assign(owner, window, ann_id, march(1))
  assign(owner, door, bo_id, march(1))
  Cast { owner, ann, bo, cy, window, door }
}

// The same shop on Monday, March 8. Last week Ann took $900 and paid the whole $200, before Cy
// entered $150 for a day in her chair. Bo took $400 and has paid. Today Ann has taken $100.
pub fn busy_shop() -> Cast {
  cast = open_shop()
  Cast { owner, ann, bo, cy, window, door } = cast
  lend(ann, window, march(3), cy)
  wait(168h)
  took(ann, window, march(1), 500)
  took(ann, window, march(2), 400)
  took(bo, door, march(6), 400)
  owner.send(paying(ann, 200))
  owner.send(paying(bo, 120))
  took(cy, window, march(3), 150)
  took(ann, window, march(8), 100)
  cast
}

// ## People

// The settings in `play` add an owner, who is `signed_in("owner")`.
pub fn signed_in(name: Str) -> TestClient {
  signing_in = Server.account.sign_in("{name}@example.com", "a-password")
  as_user(name).with_login(anonymous().post_call(signing_in))
}

pub fn sign_in_by_form(tab: BrowserTab, name: Str, password: Str) {
  tab.type("Email", "{name}@example.com")
  tab.type("Password", password)
  tab.click("Sign in")
}

pub fn id_of(person: TestClient) -> Text { person.send(Server.account.me()).id }

pub fn listed(owner: TestClient, name: Str) -> Person {
  owner.send(Server.people.list()).first_where(it => it.name == name) else panic("not listed")
}

// The id of the invited person's account, and the code in their link.
pub data Invitation { id: Text, code: Text }

pub fn invite(owner: TestClient, name: Str, role: Role = :barber) -> Invitation {
  since = checkpoint()
  owner.send(Server.people.invite(name, "{name}@example.com", role))
  Invitation { code: mailed_code(name, since), id: listed(owner, name).id }
}

// Returns someone who has accepted the owner's invitation, and their account's id.
pub fn joined(name: Str, role: Role = :barber) -> (TestClient, Text) {
  Invitation { id, code } = invite(signed_in("owner"), name, role)
  anonymous().send(Server.reset.set_password(code, "a-password"))
  (signed_in(name), id)
}

// Returns the code in the newest mail to them.
pub fn mailed_code(name: Str, since: Checkpoint) -> Text {
  to_them: Text = "MAIL {name}@example.com"
  expect becomes_true(20s, () => not since.outgoing_calls(to_them).is_empty())
  code_in(since.outgoing_calls(to_them).last() else panic("one has come"))
}

// A mail starts with a link that ends in its code.
pub fn code_in(mail: OutgoingCall) -> Text {
  line = copy last_as_reply([copy mail]).body.lines()[0]
  Text(line.cut('#').1 else line)
}

// ## Doing things

pub fn set_terms(owner: TestClient, percent: Percent, ceiling: Amount, week: Date) {
  shown = owner.send(Server.shop.overview())
  (seen, begun_in) = (Seen.of(shown.plan), Seen.of(shown.today.monday()))
  owner.send(Server.shop.set_terms(seen, begun_in, percent, ceiling, week))
}

pub fn assign(owner: TestClient, chair_id: Str, barber_id: Text?, week: Date) {
  plans = owner.send(Server.chairs.list())
  plan = plans.first_where(it => it.id == chair_id) else panic("the chair isn't listed")
  owner.send(Server.chairs.assign(Seen.of(plan), barber_id, week))
}

pub fn lend(lender: TestClient, chair_id: Str, day: Date, guest: TestClient) {
  lender.send(Server.lending.offer(chair_id, day, ""))
  guest.send(Server.lending.borrow(chair_id, day))
}

pub fn took(barber: TestClient, chair_id: Str, day: Date, amount: Amount?, was: Amount? = none) {
  _ = barber.send(Server.takings.enter(chair_id, day, Edit.of(was, amount)))
}

// ## Calls to send
// Each is made from what the screen shows now, so a test can send it late, twice or as anyone.

// The call that moves the shop to this time zone.
pub fn moving_to(owner: TestClient, time_zone: Str) -> calls.ExportCall<Details> {
  details = owner.send(Server.shop.overview()).details
  Server.shop.set_details(Edit.of(details, Details { ..details, time_zone }))
}

// The call that corrects this barber's takings, from a floor that shows `was`.
pub fn correcting(
  barber_id: Str,
  chair_id: Str,
  day: Date,
  amount: Amount?,
  was: Amount? = none,
  reason: Reason? = "From the till",
) -> calls.ExportCall<()> {
  Server.takings.correct(Seen.of(Takings { chair_id, day, barber_id, amount: was }), amount, reason)
}

pub fn recording(guest_id: Str, chair_id: Str, day: Date) -> calls.ExportCall<()> {
  Server.lending.record_guest(chair_id, day, guest_id, "Covered")
}

// The call that records a payment or a refund on `bill_of(barber)`.
pub fn paying(barber: TestClient, amount: Amount) -> calls.ExportCall<()> {
  bill = bill_of(barber)
  seen = Seen.of(Balance { id: bill.id, due: bill.due, payments: bill.payments })
  Server.payments.record(seen, amount)
}

pub fn confirming(shown: Settling) -> calls.ExportCall<()> {
  Server.payments.settle_up(Seen.of(shown))
}

// The call that closes a week, from its floor as it is now.
pub fn closing_week(owner: TestClient, day: Int = 1) -> calls.ExportCall<()> {
  Server.closing.close(Seen.of(checklist_of(owner, day: day)))
}

// ## Reading

// What's due on each bill that this person sees for the week of `day`. Until something has been
// paid, that's the bill's rent.
pub fn owed(viewer: TestClient, day: Int = 1) -> List<Text> {
  shown = viewer.send(Server.bills.for_week(march(day)))
  expect shown.all(it => it.due == it.share.rent or not it.payments.is_empty())
  shown.map(it => "{it.barber} in {it.chair}: {it.due}")
}

// Their first bill of the first week.
pub fn bill_of(barber: TestClient) -> Bill { copy barber.send(Server.bills.for_week(march(1)))[0] }

// What the owner's list for this barber has now.
pub fn settling_with(owner: TestClient, barber_id: Str) -> Settling {
  theirs = owner.send(Server.books.list(:unsettled)).filter(it => it.id.barber_id == barber_id)
  Settling {
    barber_id,
    balances: theirs.map(it => Balance { id: it.id, due: it.due, payments: it.payments }),
    sum: theirs.sum(it => it.due),
  }
}

pub fn slot_of(owner: TestClient, chair_id: Str, day: Date) -> floor.Slot {
  stations = owner.send(Server.floor.for_week(day)).stations
  slots = stations.filter(it => it.id == chair_id).flat_map(it => copy it.slots)
  slots.first_where(it => it.day == day) else panic("the floor has each chair's days")
}

pub fn checklist_of(owner: TestClient, day: Int = 1) -> Checklist {
  owner.send(Server.floor.for_week(march(day))).checklist else panic("the week is over and open")
}

// The lines in a barber's own week, and those on the owner's floor.
pub fn own_lines(barber: TestClient, day: Int = 1) -> List<Text> {
  barber.send(Server.diary.for_week(march(day))).lines.map(in_brief)
}

pub fn all_lines(owner: TestClient, day: Int = 1) -> List<Text> {
  owner.send(Server.floor.for_week(march(day))).lines.map(in_brief)
}

fn in_brief(line: Line) -> Text {
  deed: Text = match line.deed {
    :takings(was, now) =>
      "{was.map(it => "{it}") else "none"} to {now.map(it => "{it}") else "none"}"
    :recorded => "recorded"
    :freed => "freed"
    :closed => "closed"
    :reopened => "reopened"
  }

  about = line.about.map(it => " for {it.barber.name} in {it.chair} {it.day.day}") else ""
  "{line.author}: {deed}{about}{line.reason.map(it => " ({it})") else ""}"
}

// Leaves out when each was done.
pub fn shown_lines(tab: BrowserTab) -> List<Text> {
  tab.texts(css("#history tbody td")).chunks(4).map(cells => cells[1..].join(" | "))
}
