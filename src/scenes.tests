// What the scenes share. Each starts on Monday, March 1, 2027, just after 09:00 UTC.
import calls { Edit, Seen }
import time { Date }
import server/scenarios { TestClient, wait }
import ../share/money { Amount, Percent }
import ./account { signed_in }
import ./chairs
import ./floor
import ./lending
import ./payments { paying }
import ./people { invited }
import ./shop
import ./takings { Reason, Takings }
import ./bills

pub fn march(day: Int) -> Date { Date.of(2027, 3, day) else panic("that's a day in March") }

pub fn set_terms(owner: TestClient, percent: Percent, ceiling: Amount, week: Date) {
  shown = owner.send(Server.shop.overview())
  (seen, begun_in) = (Seen.of(shown.plan), Seen.of(shown.today.monday()))
  owner.send(Server.shop.set_terms(seen, begun_in, percent, ceiling, week))
}

// The people in a scene, and the ids of the chairs.
pub data Cast {
  owner: TestClient,
  ann: TestClient,
  bo: TestClient,
  cy: TestClient,
  window: Text,
  door: Text,
}

// The rent is 30%, up to $200. Ann has Window, Bo has Door, and Cy has no chair.
pub fn open_shop() -> Cast {
  owner = signed_in("owner")
  ((ann, ann_id), (bo, bo_id), (cy, _)) = (invited("Ann"), invited("Bo"), invited("Cy"))
  (window, door) = (owner.send(Server.chairs.add("Window")), owner.send(Server.chairs.add("Door")))
  set_terms(owner, 30, 200, march(1))
  assign(owner, window, ann_id, march(1))
  assign(owner, door, bo_id, march(1))
  Cast { owner, ann, bo, cy, window, door }
}

// The same shop on Monday, March 8. Last week Ann took $900 and paid the whole $200, before Cy
// entered $150 for a day in her chair. Bo took $400 and has paid. Today Ann has taken $100.
pub fn busy_shop() -> Cast {
  cast = open_shop()
  Cast { owner, ann, bo, cy, window, door } = cast
  lend(ann, window, march(3), cy)
  wait(168h)
  took(ann, window, march(1), 500)
  took(ann, window, march(2), 400)
  took(bo, door, march(6), 400)
  owner.send(paying(ann, 200))
  owner.send(paying(bo, 120))
  took(cy, window, march(3), 150)
  took(ann, window, march(8), 100)
  cast
}

pub fn id_of(person: TestClient) -> Text { person.send(Server.account.me()).id }

pub fn assign(owner: TestClient, chair_id: Str, barber_id: Text?, week: Date) {
  plans = owner.send(Server.chairs.list())
  plan = plans.first_where(it => it.id == chair_id) else panic("the chair isn't listed")
  owner.send(Server.chairs.assign(Seen.of(plan), barber_id, week))
}

pub fn lend(lender: TestClient, chair_id: Str, day: Date, guest: TestClient) {
  lender.send(Server.lending.offer(chair_id, day, ""))
  guest.send(Server.lending.borrow(chair_id, day))
}

pub fn took(barber: TestClient, chair_id: Str, day: Date, amount: Amount?, was: Amount? = none) {
  _ = barber.send(Server.takings.enter(chair_id, day, Edit.of(was, amount)))
}

// The call that corrects this barber's takings, from a floor that shows `was`.
pub fn correcting(
  barber_id: Str,
  chair_id: Str,
  day: Date,
  amount: Amount?,
  was: Amount? = none,
  reason: Reason? = "From the till",
) -> calls.ExportCall<()> {
  Server.takings.correct(Seen.of(Takings { chair_id, day, barber_id, amount: was }), amount, reason)
}

pub fn slot_of(owner: TestClient, chair_id: Str, day: Date) -> floor.Slot {
  stations = owner.send(Server.floor.for_week(day)).stations
  slots = stations.filter(it => it.id == chair_id).flat_map(it => copy it.slots)
  slots.first_where(it => it.day == day) else panic("the floor has each chair's days")
}

// What's due on each bill of the first week that this person sees.
pub fn owed(viewer: TestClient) -> List<Text> {
  viewer.send(Server.bills.for_week(march(1))).map(it => "{it.barber} in {it.chair}: {it.due}")
}

// Returns the id of Di, who doesn't accept.
pub fn invite_di(owner: TestClient) -> Text {
  owner.send(Server.people.invite("Di", "di@example.com", :barber))
  owner.send(Server.people.list()).first_where(it => it.name == "Di")?.id else panic("Di is listed")
}

pub fn recording(guest_id: Str, chair_id: Str, day: Date) -> calls.ExportCall<()> {
  Server.lending.record_guest(chair_id, day, guest_id, "Covered")
}
