import tasks
import test_tabs { css }
import server/scenarios { TestClient, becomes_true, wait }
import ./bills
import ./floor
import ./main { play }
import ./takings
import ./scenes {
  Cast, all_lines, correcting, id_of, lend, march, open_shop, owed, own_lines, paying, recording,
  slot_of, took,
}
import ./people

with scenarios

fn guests(viewer: TestClient) -> List<Text> {
  listings = viewer.send(Server.lending.upcoming())
  listings.map(it => "{it.chair} {it.lent.day.day}: {it.lent.guest?.name else "free"}")
}

fn first_seen(viewer: TestClient) -> Seen<LentDay> {
  Seen.of(viewer.send(Server.lending.upcoming())[0].lent)
}

test "only its regular barber can offer a chair, once, and not to themselves" {
  play(() => {
    Cast { owner, ann, bo, cy, window, .. } = open_shop()
    offering = Server.lending.offer(window, march(3), "")
    for other in [owner, bo, cy] {
      expect other.send(offering) fails e
        and e.message == "Only a chair's regular barber can offer it."
    }

    ann.send(offering)
    expect ann.send(offering) fails e and e.message == "You've already offered that day."
    expect ann.send(Server.lending.borrow(window, march(3))) fails e and e.kind is :forbidden
  })
}

test "three barbers race for a lent day, and exactly one gets it" {
  play(() => {
    Cast { owner, ann, bo, cy, window, .. } = open_shop()
    ann.send(Server.lending.offer(window, march(3), ""))
    (racers, names) = ([owner, bo, cy], ["Owner", "Bo", "Cy"])
    simulate(only: [], () => {
      replies =
        tasks.map_index(3, i => racers[i].post_call(Server.lending.borrow(window, march(3))))
      expect replies.count(reply => reply.status() == 200) == 1
      winner = replies.find_where(reply => reply.status() == 200) else panic("one has won")
      expect guests(ann) == ["Window 3: {names[winner]}"]
    })
  })
}

test "a guest keeps their day until they give it back, and has one chair at a time" {
  play(() => {
    Cast { ann, bo, cy, window, door, .. } = open_shop()
    lend(ann, window, march(3), cy)
    expect ann.send(Server.lending.withdraw(window, march(3))) fails e
      and e.message == "Cy has already taken that day."
    expect lend(bo, door, march(3), cy) fails e
      and e.message == "You've already borrowed a chair that day."
    cy.send(Server.lending.give_back(first_seen(cy)))
    cy.send(Server.lending.borrow(door, march(3)))
    expect guests(ann) == ["Window 3: free", "Door 3: Cy"]
  })
}

test "a guest can give back tomorrow, but only the owner can free today" {
  play(() => {
    Cast { owner, ann, bo, cy, window, .. } = open_shop()
    for day in [1, 2] { lend(ann, window, march(day), cy) }
    took(cy, window, march(1), 400)
    took(cy, window, march(1), none, was: 400)
    listed = cy.send(Server.lending.upcoming())
    cy.send(Server.lending.give_back(Seen.of(listed[1].lent)))
    expect cy.send(Server.lending.give_back(Seen.of(listed[0].lent))) fails e
      and e.message == "That day has come, so ask the owner to free it."
    expect listed.map(it => it.may_give_back) == [false, true]

    owner.send(Server.lending.give_back(first_seen(owner)))
    bo.send(Server.lending.borrow(window, march(1)))
    expect guests(ann) == ["Window 1: Bo", "Window 2: free"]
  })
}

test "the owner frees an old day that has no takings, and its lender enters their own" {
  play(() => {
    Cast { owner, ann, bo, cy, window, .. } = open_shop()
    lend(ann, window, march(2), cy)
    freeing = Server.lending.give_back(first_seen(owner))
    wait(24h * 9)
    for barber in [copy ann, copy cy] {
      expect barber.send(freeing) fails e and e.message.contains("ask the owner")
    }

    took(cy, window, march(2), 0)
    expect owner.send(freeing) fails e and e.message.contains("has takings")
    took(cy, window, march(2), none, was: 0)
    owner.send(freeing)

    expect bo.send(Server.lending.borrow(window, march(2))) fails e
      and e.message == "That day has already passed."
    expect took(cy, window, march(2), 300) fails e and e.kind is :forbidden
    took(ann, window, march(2), 300)
    expect owed(owner) == ["Ann in Window: 90.00", "Bo in Door: 0.00"] and owed(cy).is_empty()
  })
}

test "a week's bills are worked out without a day that's freed, and its payments stay" {
  play(() => {
    Cast { owner, ann, bo, cy, window, .. } = open_shop()
    for (day, guest) in [(1, copy cy), (2, copy bo), (3, copy cy)] {
      lend(ann, window, march(day), guest)
    }

    freeing = Server.lending.give_back(first_seen(owner))
    wait(48h)
    took(bo, window, march(2), 400)
    took(cy, window, march(3), 400)
    owner.send(paying(cy, 120))
    owner.send(paying(bo, 80))
    expect owed(owner)
      == ["Ann in Window: 0.00", "Cy in Window: 0.00", "Bo in Window: 0.00", "Bo in Door: 0.00"]

    owner.send(freeing)
    expect owed(owner)
      == ["Ann in Window: 0.00", "Bo in Window: 40.00", "Cy in Window: -40.00", "Bo in Door: 0.00"]
    expect owner.send(paying(bo, 40)) fails e and e.message.contains("First refund")
    owner.send(paying(cy, 40))
    owner.send(paying(bo, 40))
    expect owed(owner)
      == ["Ann in Window: 0.00", "Bo in Window: 0.00", "Cy in Window: 0.00", "Bo in Door: 0.00"]
  })
}

test "if a guest enters takings as the owner frees their day, just one of them succeeds" {
  play(() => {
    Cast { owner, ann, cy, window, .. } = open_shop()
    lend(ann, window, march(1), cy)
    freeing = Server.lending.give_back(first_seen(owner))
    entering = Server.takings.enter(window, march(1), calls.Edit.of(none, 100))
    wait(24h)
    simulate(only: [], () => {
      statuses = tasks.map_index(2, i => {
        (if i == 0 { owner.post_call(freeing) } else { cy.post_call(entering) }).status()
      })

      expect (statuses == [200, 403] and owed(cy).is_empty())
        or (statuses == [400, 200] and owed(cy) == ["Cy in Window: 30.00"])
    })
  })
}

test "the owner can't remove a guest whom they haven't seen" {
  play(() => {
    Cast { owner, ann, bo, cy, window, .. } = open_shop()
    lend(ann, window, march(3), cy)
    giving_back = Server.lending.give_back(first_seen(owner))
    cy.send(giving_back)
    bo.send(Server.lending.borrow(window, march(3)))
    wait(each(0h, 72h))
    expect owner.send(giving_back) fails e and e.code == "changed_elsewhere"
  })
}

// Returns whether this person can borrow, withdraw and give back days of Ann's, the last of which
// Cy has taken. The list has to say the same as the server then does.
fn can_do(cast: Cast, person: TestClient) -> (Bool, Bool, Bool) {
  Cast { ann, cy, window, .. } = cast
  for day in [2, 3] { ann.send(Server.lending.offer(window, march(day), "")) }
  lend(ann, window, march(4), cy)

  listed = person.send(Server.lending.upcoming())
  expect not (listed[2].may_borrow or listed[2].may_withdraw or listed[0].may_give_back)
  done = (
    not (person.send(Server.lending.borrow(window, march(2))) fails _),
    not (person.send(Server.lending.withdraw(window, march(3))) fails _),
    not (person.send(Server.lending.give_back(Seen.of(listed[2].lent))) fails _),
  )
  expect done == (listed[0].may_borrow, listed[1].may_withdraw, listed[2].may_give_back)
  done
}

test "the list offers each person just what the server allows them" {
  play(() => {
    cast = open_shop()
    match each("owner", "lender", "guest", "other") {
      "owner" => expect can_do(cast, cast.owner) == (true, true, true)
      "lender" => expect can_do(cast, cast.ann) == (false, true, false)
      "guest" => expect can_do(cast, cast.cy) == (true, false, true)
      else => expect can_do(cast, cast.bo) == (true, false, false)
    }
  })
}

test "a barber can do nothing about a day that has passed, or that's years away" {
  play(() => {
    Cast { owner, ann, cy, window, .. } = open_shop()
    lend(ann, window, march(1), cy)
    ann.send(Server.lending.offer(window, march(2), ""))
    giving_back = Server.lending.give_back(first_seen(cy))
    untaken = Seen.of(owner.send(Server.lending.upcoming())[1].lent)
    wait(72h)
    passed = "That day has already passed."
    expect cy.send(giving_back) fails e
      and e.message == "That day has come, so ask the owner to free it."
    expect owner.send(Server.lending.give_back(untaken)) fails e and e.message == passed
    expect cy.send(Server.lending.borrow(window, march(2))) fails e and e.message == passed
    expect ann.send(Server.lending.withdraw(window, march(2))) fails e and e.message == passed
    expect ann.send(Server.lending.offer(window, march(3), "")) fails e and e.message == passed
    far_off = Date { year: 9999, month: 12, day: 31 }
    expect ann.send(Server.lending.offer(window, far_off, "")) fails e
      and e.message == "Choose a day within the next year."
    expect guests(ann).is_empty()
  })
}

test "a day can be offered a year ahead, even across a leap day, and no further" {
  play(() => {
    Cast { ann, window, .. } = open_shop()
    ann.send(Server.lending.offer(window, Date { year: 2028, month: 3, day: 1 }, ""))
    too_far = Server.lending.offer(window, Date { year: 2028, month: 3, day: 2 }, "")
    expect ann.send(too_far) fails e and e.message == "Choose a day within the next year."
    expect ann.send(Server.lending.upcoming()).map(it => "{it.lent.day}") == ["2028-03-01"]
  })
}

test "when a chair changes hands, the days that its old barber had lent are canceled" {
  play(() => {
    Cast { owner, ann, bo, cy, window, door } = open_shop()
    for day in [1, 7, 8] { lend(ann, window, march(day), bo) }
    lend(bo, door, march(9), ann)
    expect scenes.assign(owner, window, id_of(cy), march(1)) fails e
      and e.message.contains("start next week")
    scenes.assign(owner, door, id_of(bo), march(8))
    scenes.assign(owner, window, id_of(cy), march(8))
    expect guests(ann) == ["Window 1: Bo", "Window 7: Bo", "Door 9: Ann"]
    expect ann.send(Server.lending.offer(window, march(8), "")) fails e and e.kind is :forbidden
  })
}

test "an offer for a day that has passed lapses if its lender worked it, or loses the chair" {
  play(() => {
    Cast { owner, ann, bo, cy, window, door } = open_shop()
    ann.send(Server.lending.offer(window, march(1), ""))
    bo.send(Server.lending.offer(door, march(1), ""))
    wait(24h)
    scenes.took(ann, window, march(1), 50)
    scenes.assign(owner, door, id_of(cy), march(1))
    stations = owner.send(Server.floor.for_week(none)).stations
    expect stations.map(it => it.slots[0].is_lent) == [false, false]
  })
}

// ## Recording a guest

test "the owner records who covered a day that has passed, and the bills follow" {
  play(() => {
    Cast { owner, ann, cy, window, .. } = open_shop()
    took(ann, window, march(1), 700)
    owner.send(paying(ann, 200))
    covering = recording(id_of(cy), window, march(2))
    wait(24h)
    expect owner.send(covering) fails e and e.message == "That day isn't over yet."
    wait(24h)
    for barber in [copy ann, copy cy] {
      expect barber.send(covering) fails e and e.kind is :forbidden
    }

    owner.send(covering)

    took(cy, window, march(2), 400)
    expect owed(owner) == ["Ann in Window: -120.00", "Cy in Window: 120.00", "Bo in Door: 0.00"]
    expect took(ann, window, march(2), 50) fails e and e.kind is :forbidden
    expect owner.send(paying(cy, 120)) fails e and e.message.contains("First refund")
    owner.send(paying(ann, 120))
    owner.send(paying(cy, 120))
  })
}

test "a guest is recorded only in a chair that was free, and only if they were free too" {
  play(() => {
    Cast { owner, ann, bo, cy, window, door } = open_shop()
    (ann_id, bo_id, cy_id, di_id) =
      (id_of(ann), id_of(bo), id_of(cy), scenes.invite(owner, "Di").id)
    took(ann, window, march(1), 0)
    lend(ann, window, march(3), cy)
    wait(72h)
    took(bo, door, march(2), 100)
    back = owner.send(Server.chairs.add("Back"))
    refusals: List<(Text, Text, Int, Text)> = [
      (cy_id, window, 1, "That chair already has takings for that day."),
      (ann_id, window, 2, "That's Ann's own chair."),
      (bo_id, window, 2, "Bo already has takings for that day."),
      (bo_id, window, 3, "That chair already has a guest that day."),
      (cy_id, door, 3, "Cy borrowed another chair that day."),
      (di_id, window, 2, "Di hasn't accepted their invitation."),
      (cy_id, back, 2, "That chair has no regular barber that week."),
    ]
    for (guest_id, chair_id, day, message) in refusals {
      expect owner.send(recording(guest_id, chair_id, march(day))) fails e and e.message == message
    }

    owner.send(Server.people.set_disabled(cy_id, true))
    owner.send(recording(cy_id, window, march(2)))
    owner.send(correcting(cy_id, window, march(2), 150))
    expect owed(owner) == ["Ann in Window: 0.00", "Cy in Window: 45.00", "Bo in Door: 30.00"]
    expect ann.send(Server.bills.for_week(march(1)))[0].share.ceiling == 155
  })
}

test "a recorded guest pays in the order of their day, and each reads only their own lines" {
  play(() => {
    Cast { owner, ann, bo, cy, window, door } = open_shop()
    lend(ann, window, march(3), bo)
    wait(48h)
    took(bo, window, march(3), 500)
    expect owed(bo) == ["Bo in Window: 150.00", "Bo in Door: 0.00"]
    wait(24h)
    owner.send(recording(id_of(cy), window, march(2)))
    owner.send(correcting(id_of(cy), window, march(2), 400))
    expect owed(owner)
      == ["Ann in Window: 0.00", "Cy in Window: 120.00", "Bo in Window: 80.00", "Bo in Door: 0.00"]
    expect ann.send(Server.bills.for_week(march(1)))[0].share.ceiling == 0

    lines = all_lines(owner)
    expect lines == [
      "Bo: none to 500.00 for Bo in Window 3",
      "Owner: recorded for Cy in Window 2 (Covered)",
      "Owner: none to 400.00 for Cy in Window 2 (From the till)",
    ]
    expect own_lines(bo) == lines[..1] and own_lines(cy) == lines[1..] and own_lines(ann).is_empty()

    expect owner.send(correcting(id_of(bo), door, march(3), 10)) fails e
      and e.message == "Bo borrowed another chair that day."
    for (barber, chair_id) in [(copy ann, copy window), (copy bo, copy door)] {
      expect owner.send(correcting(id_of(barber), chair_id, march(5), 10)) fails e
        and e.message == "That day hasn't come yet."
    }
  })
}

test "a recorded day that's freed is left as its barber had it, offered or not" {
  play(() => {
    Cast { owner, ann, cy, window, .. } = open_shop()
    was_offered = each(true, false)
    if was_offered { ann.send(Server.lending.offer(window, march(1), "")) }
    wait(24h)
    owner.send(recording(id_of(cy), window, march(1)))
    listed = owner.send(Server.floor.for_week(none)).freeable
    owner.send(Server.lending.give_back(Seen.of(listed[0].lent)))
    expect slot_of(owner, window, march(1)).is_lent == was_offered
    expect own_lines(cy)[1..] == ["Owner: freed for Cy in Window 1"]
    took(ann, window, march(1), 100)
  })
}

test "a guest's lines stay when their bill goes" {
  play(() => {
    Cast { owner, ann, cy, window, .. } = open_shop()
    lend(ann, window, march(1), cy)
    took(cy, window, march(1), 400)
    took(cy, window, march(1), none, was: 400)
    owner.send(Server.lending.give_back(first_seen(owner)))
    expect own_lines(cy) == [
      "Cy: none to 400.00 for Cy in Window 1",
      "Cy: 400.00 to none for Cy in Window 1",
      "Owner: freed for Cy in Window 1",
    ]
    expect owed(cy).is_empty() and all_lines(owner) == own_lines(cy) and own_lines(ann).is_empty()
  })
}

test "if a barber enters takings as the owner records a guest in their chair, just one succeeds" {
  play(() => {
    Cast { owner, ann, cy, window, .. } = open_shop()
    covering = recording(id_of(cy), window, march(1))
    entering = Server.takings.enter(window, march(1), calls.Edit.of(none, 100))
    wait(24h)
    simulate(only: [], () => {
      statuses = tasks.map_index(2, i => {
        (if i == 0 { owner.post_call(covering) } else { ann.post_call(entering) }).status()
      })

      expect (statuses == [200, 403]
          and owed(owner) == ["Ann in Window: 0.00", "Cy in Window: 0.00", "Bo in Door: 0.00"])
        or (statuses == [400, 200] and owed(owner) == ["Ann in Window: 30.00", "Bo in Door: 0.00"])
    })
  })
}

// ## Through the page

test "a day is offered, taken, given back and withdrawn" with test_tabs {
  play(() => {
    cast = open_shop()
    (ann, cy) = (cast.ann.open_tab("/lending"), cast.cy.open_tab("/lending"))
    expect cy.is_visible("No chair is on offer just now.") and not cy.is_visible("Offer my chair")
    ann.type("Day", "2027-03-10")
    ann.type("Note for your guest (optional)", "Mind the tap")
    ann.click("Offer my chair")

    wait(5s)
    cy.click("Take Window on Wednesday, Mar 10")
    cy.click("Take it")
    wait(5s)
    expect ann.texts(css("#taken .parties")) == ["Lent by Ann to Cy · “Mind the tap”"]
    expect ann.count(css("#offered li")) == 0 and ann.count(css("#taken button")) == 0

    cy.click("Give back Window on Wednesday, Mar 10")
    cy.click("Give it back")
    wait(5s)
    ann.click("Withdraw Window on Wednesday, Mar 10")
    expect guests(cast.cy).is_empty()
  })
}

test "a guest is warned before taking today, and then told to ask the owner" with test_tabs {
  play(() => {
    Cast { owner, ann, cy, window, .. } = open_shop()
    for day in [1, 2] { ann.send(Server.lending.offer(window, march(day), "")) }
    tab = cy.open_tab("/lending")
    tab.click("Take Window on Monday, Mar 1")
    expect tab.has_text(css("dialog"), "That's today, so you can't give it back.")
    tab.click("Take it")
    tab.click("Take Window on Tuesday, Mar 2")
    expect tab.has_text(css("dialog"), "Once the day has come, only the owner can free it.")
    tab.click("Take it")

    expect tab.texts(css("#taken small"))
      == ["Lent by Ann to Cy", "To give this day back, ask the owner.", "Lent by Ann to Cy"]
    expect tab.count(css("#taken button")) == 1
      and tab.is_visible("Give back Window on Tuesday, Mar 2")
    for other in [owner, ann] {
      expect not other.send(Server.lending.upcoming()).any(it => it.must_ask_owner)
    }
  })
}

test "of two guests who both see a day as free, the second is told who has it" with test_tabs {
  play(() => {
    cast = open_shop()
    cast.ann.send(Server.lending.offer(cast.window, march(3), ""))
    (bo, cy) = (cast.bo.open_tab("/lending"), cast.cy.open_tab("/lending"))
    bo.click("Take Window on Wednesday, Mar 3")
    cy.click("Take Window on Wednesday, Mar 3")
    cy.set_network(:late_request(2s))
    cy.click("Take it")
    bo.click("Take it")
    expect bo.is_visible("The chair is yours for the day.")
    expect becomes_true(10s, () => cy.has_text(css("body"), "Bo has already taken that day."))
    expect not cy.is_visible("The chair is yours for the day.")
  })
}

test "a barber who is leaving can offer this week's days, but not next week's" with test_tabs {
  play(() => {
    Cast { owner, ann, window, .. } = open_shop()
    scenes.assign(owner, window, none, march(8))
    tab = ann.open_tab("/lending")
    for day in ["2027-03-07", "2027-03-08"] {
      tab.type("Day", day)
      tab.click("Offer my chair")
    }

    expect tab.is_visible("You have no chair that week.") and guests(ann) == ["Window 7: free"]
  })
}

test "an offer's note can have 140 letters, and no more" with test_tabs {
  play(() => {
    ann = open_shop().ann
    tab = ann.open_tab("/lending")
    tab.type("Day", "2027-03-10")
    tab.type("Note for your guest (optional)", "é".repeat(141))
    tab.click("Offer my chair")
    expect tab.is_visible("Keep the note to 140 characters.") and guests(ann).is_empty()
    tab.type("Note for your guest (optional)", "é".repeat(140))
    tab.click("Offer my chair")
    expect ann.send(Server.lending.upcoming()).map(it => it.note) == ["é".repeat(140)]
  })
}
