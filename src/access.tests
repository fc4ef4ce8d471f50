import calls { Edit, Seen }
import server/access_test { Customer }
import server/request_search
import server/scenarios { TestClient, anonymous, wait }
import server/two_worlds
import ../share/weeks
import ./main { play }
import ./payments { Settling }
import ./people
import ./scenes {
  Cast, closing_week, confirming, joined, march, own_lines, paying, settling_with, signed_in,
}
import ./bills
import ./books
import ./chairs
import ./closing
import ./lending
import ./takings
import ./floor

// This finds each export by itself. It fails if a barber can see or change what's another's, or use
// what's only for the owner.
test "each route keeps users apart" with scenarios {
  set_time_limit(5m)
  access_test.run(play_with_terms, set_up_for_access, [
    :shared("/_calls/account/has_owner"), :shared("/_calls/reset/*"),
    :shared("/_calls/lending/upcoming"), :shared("/_calls/lending/borrow"),
    :shared("/_calls/shop/name"), :shared("/_calls/shop/overview"),
  ])
}

// This sends generated requests, and fails if one gets past a mutation's refusals to break a rule.
test "no request breaks a rule" (seed: request_search.Seed) with scenarios {
  set_time_limit(5m)
  request_search.run(play_with_terms, seed, set_up_for_search, requests: 200)
}

test "only the owner can tell what a barber's email address is" with scenarios {
  set_time_limit(5m)
  two_worlds.run(play, worlds => {
    (owner, (bo, _)) = (signed_in("owner"), joined("bo"))
    _ = worlds.secretly_either(
      owner: owner,
      outsiders: [bo, anonymous()],
      () => owner.post_call(Server.people.invite("Ann", "ann@example.com", :barber)),
      () => owner.post_call(Server.people.invite("Ann", "amy@example.com", :barber)),
    )
  })
}

test "nobody else can tell what a barber took in their own chair, not even their guest"
    with scenarios {
  set_time_limit(5m)
  two_worlds.run(play, worlds => {
    cast = scenes.open_shop()
    Cast { ann, bo, cy, window, door, .. } = cast
    scenes.lend(ann, window, march(2), cy)
    wait(24h)
    _ = worlds.secretly_either(
      owner: ann,
      outsiders: [copy bo, copy cy, anonymous()],
      () => ann.post_call(Server.takings.enter(window, march(1), Edit.of(none, 100))),
      () => ann.post_call(Server.takings.enter(window, march(1), Edit.of(none, 900))),
    )

    scenes.took(cy, window, march(2), 300)
    scenes.took(bo, door, march(1), 300)
    pry_into_anns_week(cast)
    expect scenes.took(cy, window, march(1), 5, was: 100) fails e and e.kind is :forbidden
  })
}

test "a barber who has booked days to come can't tell what a guest took in that chair"
    with scenarios {
  set_time_limit(5m)
  two_worlds.run(play, worlds => {
    Cast { ann, bo, cy, window, .. } = scenes.open_shop()
    scenes.lend(ann, window, march(1), cy)
    for day in [3, 7, 8] { scenes.lend(ann, window, march(day), bo) }
    wait(24h)
    _ = worlds.secretly_either(
      owner: cy,
      outsiders: [copy bo],
      () => cy.post_call(Server.takings.enter(window, march(1), Edit.of(none, 100))),
      () => cy.post_call(Server.takings.enter(window, march(1), Edit.of(none, 400))),
    )

    id = bills.BillId { week: march(1), chair_id: window, barber_id: scenes.id_of(bo) }
    _ = bo.post_call(Server.books.statement(id))
    _ = bo.post_call(Server.lending.withdraw(window, march(3)))
    _ = bo.post_call(Server.lending.give_back(Seen.of(bo.send(Server.lending.upcoming())[1].lent)))
  })
}

test "nobody else can tell what a barber has paid, not even their guest" with scenarios {
  set_time_limit(5m)
  two_worlds.run(play, worlds => {
    cast = scenes.open_shop()
    Cast { owner, ann, bo, cy, window, .. } = cast
    scenes.lend(ann, window, march(2), cy)
    wait(24h)
    scenes.took(ann, window, march(1), 900)
    scenes.took(cy, window, march(2), 150)
    (a_little, in_full) = (paying(ann, 10), paying(ann, 155))
    _ = worlds.secretly_either(
      owner: ann,
      outsiders: [copy bo, copy cy],
      () => owner.post_call(a_little),
      () => owner.post_call(in_full),
    )

    owner.send(paying(cy, 45))
    pry_into_anns_week(cast)
  })
}

test "the history tells nobody else what the owner corrected, or how often" with scenarios {
  set_time_limit(5m)
  two_worlds.run(play, worlds => {
    Cast { owner, ann, bo, cy, window, .. } = scenes.open_shop()
    wait(168h)
    ann_id = scenes.id_of(ann)
    owner.send(scenes.recording(scenes.id_of(cy), window, march(2)))
    scenes.took(ann, window, march(1), 900)

    // Saving the same amount adds no line.
    _ = worlds.secretly_either(
      owner: ann,
      outsiders: [copy bo, copy cy],
      () => owner.post_call(scenes.correcting(ann_id, window, march(1), 900, was: 900)),
      () => owner.post_call(scenes.correcting(ann_id, window, march(1), 90, was: 900)),
    )

    guess = scenes.correcting(ann_id, window, march(1), 5, was: 900)
    for outsider in [copy bo, copy cy] {
      expect outsider.send(guess) fails e and e.kind is :forbidden
    }

    scenes.took(cy, window, march(2), 300)
    owner.send(closing_week(owner))
    owner.send(Server.closing.reopen(march(1), "To check it"))
    expect own_lines(bo).size == 2 and own_lines(cy).size == 4
  })
}

// Bo and Cy make the calls whose arguments two_worlds can't find by itself.
fn pry_into_anns_week(cast: Cast) {
  Cast { ann, bo, cy, window, .. } = cast
  anns_bill = bills.BillId { week: march(1), chair_id: window, barber_id: scenes.id_of(ann) }
  guess = Settling { barber_id: anns_bill.barber_id, balances: [], sum: 0 }
  for outsider in [copy bo, copy cy] {
    expect outsider.send(Server.books.statement(anns_bill)) fails e and e.kind is :not_found
    expect outsider.send(confirming(guess)) fails e and e.kind is :forbidden
    for bill in outsider.send(Server.bills.for_week(march(1))) {
      expect outsider.send(Server.books.statement(bill.id)).bill == bill
    }

    seen = Seen.of(outsider.send(Server.lending.upcoming())[0].lent)
    expect outsider.send(Server.lending.give_back(seen)) fails _
    expect outsider.send(Server.lending.withdraw(window, march(2))) fails e and e.kind is :forbidden

    scenes.lend(ann, window, march(3), outsider)
    outsider.send(
      Server.lending.give_back(Seen.of(outsider.send(Server.lending.upcoming())[1].lent))
    )
    ann.send(Server.lending.withdraw(window, march(3)))
  }
}

// ## Setting up the access test and the search
// Each set-up is called for each of two barbers, on one server.

fn play_with_terms(scene: fn()) {
  play(() => {
    scenes.set_terms(signed_in("owner"), 30, 200, march(1))
    scene()
  })
}

fn set_up_for_access(name: Str) -> Customer {
  crew = Crew(signed_in("owner"), name)
  chair_id = crew.work_a_chair()
  payment = paying(crew.barber, 50)
  _ = crew.seat_guest()
  settling = confirming(settling_with(crew.owner, crew.guest_id))
  crew.wind_up(chair_id)

  // A call that works only once isn't tried as a barber if they send a later request, or if their
  // name is in a later request or reply. So these are made ready above, and sent last.
  for call in [payment, settling] { crew.owner.send(call) }
  crew.customer()
}

// The search goes without a settling, which it can't replay.
fn set_up_for_search(name: Str) -> Customer {
  owner = signed_in("owner")
  leave_invitations(owner, name)
  crew = Crew(owner, name)
  crew.do_and_undo()
  chair_id = crew.work_a_chair()
  payment = paying(crew.barber, 50)
  crew.wind_up(chair_id)
  owner.send(payment)
  crew.customer()
}

// The barber called `name`, and the people around them. The leaver is another owner.
type Crew {
  name: Text,
  owner: TestClient,
  barber: TestClient,
  barber_id: Text,
  guest: TestClient,
  guest_id: Text,
  signed_out: TestClient,
  leaver: TestClient,
  leaver_id: Text,
}

fn Crew.new(owner: TestClient, name: Str) -> Crew {
  (barber, barber_id) = joined(name)
  (guest, guest_id) = joined("guest-{name}")
  (signed_out, _) = joined("old-{name}")
  expect signed_out.post("/_calls/sign_out", "").status() == 204
  (leaver, leaver_id) = joined("left-{name}", :owner)
  Crew { name, owner, barber, barber_id, guest, guest_id, signed_out, leaver, leaver_id }
}

// The barber gets a chair, lends some days and has takings. Returns the chair's id.
fn Crew.work_a_chair(self) -> Text {
  chair_id = @owner.send(Server.chairs.add(@name))
  scenes.assign(@owner, chair_id, @barber_id, march(1))
  @barber.send(Server.lending.offer(chair_id, march(2), ""))
  scenes.lend(@barber, chair_id, march(3), @guest)
  scenes.lend(@barber, chair_id, march(4), @guest)
  borrowed = @guest.send(Server.lending.upcoming()).filter(it => it.may_give_back)
  @guest.send(Server.lending.give_back(Seen.of(borrowed[1].lent)))
  scenes.took(@barber, chair_id, march(1), 500)
  @owner.send(scenes.correcting(@barber_id, chair_id, march(1), 500, was: 500, reason: @name))
  chair_id
}

// The guest gets a chair of their own, and takes $100 in it. Returns its id.
fn Crew.seat_guest(self) -> Text {
  chair_id = @owner.send(Server.chairs.add("guest-{@name}"))
  scenes.assign(@owner, chair_id, scenes.id_of(@guest), march(1))
  scenes.took(@guest, chair_id, march(1), 100)
  chair_id
}

// The owner empties the chair from next week, and closes and reopens last week.
fn Crew.wind_up(self, chair_id: Str) {
  scenes.assign(@owner, chair_id, none, march(8))
  last_week = weeks.previous(march(1))
  checklist =
    @owner.send(Server.floor.for_week(last_week)).checklist else panic("that week is over")
  @owner.send(Server.closing.close(Seen.of(checklist)))
  @owner.send(Server.closing.reopen(last_week, "To check it"))
}

fn Crew.customer(self) -> Customer {
  Customer {
    people: [@barber, @guest],
    staff: [@owner],
    staff_only: [
      "/_calls/people/*", "/_calls/chairs/*", "/_calls/floor/*", "/_calls/payments/*",
      "/_calls/shop/set_details", "/_calls/shop/set_terms", "/_calls/shop/time_zones",
      "/_calls/takings/correct", "/_calls/lending/record_guest", "/_calls/closing/*",
    ],
    refused: [(@signed_out, "/_calls/account/me")],
    leavers: [(@leaver, @owner.new_call(Server.people.set_disabled(@leaver_id, true)))],
  }
}

// The search replays a route's first request, which is refused if what it saw has changed since. So
// this sends the first of each such route, and undoes it.
fn Crew.do_and_undo(self) {
  spare = @owner.send(Server.chairs.add("spare-{@name}"))
  scenes.assign(@owner, spare, @leaver_id, march(8))
  scenes.assign(@owner, spare, none, march(8))
  chair_id = @seat_guest()
  scenes.took(@guest, chair_id, march(1), none, was: 100)
  @guest.send(Server.lending.offer(chair_id, march(5), ""))
  @guest.send(Server.lending.withdraw(chair_id, march(5)))
  scenes.set_terms(@owner, 35, 200, march(8))
  scenes.set_terms(@owner, 30, 200, march(8))
}

// A withdrawal can't be undone, so this leaves the search other invitations to withdraw. It only
// comes upon those that are near the top of People.
fn leave_invitations(owner: TestClient, name: Str) {
  for i in 0..3 {
    owner.send(Server.people.invite("new-{name}-{i}", "new-{name}-{i}@example.com", :barber))
  }

  ids = owner.send(Server.people.list()).map(it => copy it.id).reversed()
  owner.send(Server.people.withdraw(ids[0]))
  for is_disabled in [true, false] { owner.send(Server.people.set_disabled(ids[1], is_disabled)) }
}
