import calls { Seen }
import tasks
import server/scenarios { wait }
import ./chairs
import ./lending
import ./main { play }
import ./people
import ./scenes {
  Cast, all_lines, correcting, id_of, lend, march, open_shop, owed, own_lines, paying, signed_in,
  slot_of, took,
}

with scenarios

test "takings are entered only by whoever has the chair that day, once it has come" {
  play(() => {
    Cast { owner, ann, bo, cy, window, door } = open_shop()
    lend(ann, window, march(1), bo)
    for other in [owner, ann, cy] {
      expect took(other, window, march(1), 50) fails e
        and e.message == "You don't have that chair on that day."
    }

    expect took(bo, door, march(1), 50) fails e and e.kind is :forbidden
    expect took(bo, door, march(2), 50) fails e and e.message == "That day hasn't come yet."
    took(bo, window, march(1), 50)
  })
}

test "takings wait for the owner to set the rent" {
  play(() => {
    owner = signed_in("owner")
    chair_id = owner.send(Server.chairs.add("Window"))
    scenes.assign(owner, chair_id, id_of(owner), march(1))
    expect took(owner, chair_id, march(1), 50) fails e
      and e.message == "The owner hasn't set the rent for that week."
  })
}

test "a screen that's out of date can't overwrite takings" {
  play(() => {
    Cast { ann, window, .. } = open_shop()
    took(ann, window, march(1), 50)
    expect took(ann, window, march(1), 80) fails e and e.code == "changed_elsewhere"
  })
}

test "working a day that nobody took withdraws its offer" {
  play(() => {
    Cast { ann, cy, window, .. } = open_shop()
    ann.send(Server.lending.offer(window, march(1), ""))
    took(ann, window, march(1), 50)
    expect cy.send(Server.lending.borrow(window, march(1))) fails e
      and e.message == "That day is no longer on offer."
  })
}

test "a day with takings can't be lent, swapped or given back until they're cleared" {
  play(() => {
    Cast { owner, ann, bo, window, door, .. } = open_shop()
    took(ann, window, march(1), 50)
    took(bo, door, march(1), 60)
    expect lend(ann, window, march(1), bo) fails e
      and e.message == "You've already entered takings for that day."
    took(ann, window, march(1), none, was: 50)
    expect lend(ann, window, march(1), bo) fails e
      and e.message == "You've already entered takings for that day."
    expect not bo.send(Server.lending.upcoming())[0].may_borrow

    took(bo, door, march(1), none, was: 60)
    bo.send(Server.lending.borrow(window, march(1)))
    took(bo, window, march(1), 70)
    listing = copy owner.send(Server.lending.upcoming())[0]
    expect not listing.may_give_back
    expect owner.send(Server.lending.give_back(Seen.of(listing.lent))) fails e
      and e.message == "That day has takings, so it can't be given back."
  })
}

test "a chair that has takings can't change hands until next week" {
  play(() => {
    Cast { owner, ann, cy, window, door, .. } = open_shop()
    wait(48h)
    took(ann, window, march(2), 50)
    expect scenes.assign(owner, window, id_of(cy), march(1)) fails e
      and e.message.contains("start next week")
    scenes.assign(owner, door, none, march(1))
    scenes.assign(owner, window, id_of(ann), march(1))
    scenes.assign(owner, window, id_of(cy), march(8))
  })
}

// ## The owner's corrections

test "the owner corrects takings, which stay their barber's to change" {
  play(() => {
    Cast { owner, ann, bo, window, .. } = open_shop()
    (ann_id, day) = (id_of(ann), march(1))
    took(ann, window, day, 3_000)
    expect owed(ann) == ["Ann in Window: 200.00"]
    expect owner.send(correcting(ann_id, window, day, 300, was: 3_000, reason: none)) fails e
      and e.message == "Give a reason."
    correction = correcting(ann_id, window, day, 300, was: 3_000, reason: "One zero too many")
    for barber in [copy ann, copy bo] {
      expect barber.send(correction) fails e and e.kind is :forbidden
    }

    owner.send(correction)
    expect owed(ann) == ["Ann in Window: 90.00"]
    expect own_lines(ann) == [
      "Ann: none to 3000.00 for Ann in Window 1",
      "Owner: 3000.00 to 300.00 for Ann in Window 1 (One zero too many)",
    ]
    expect all_lines(owner) == own_lines(ann) and own_lines(bo).is_empty()

    took(ann, window, day, 320, was: 300)
    took(ann, window, day, 320, was: 320)
    owner.send(correcting(ann_id, window, day, 320, was: 320))
    expect owed(ann) == ["Ann in Window: 96.00"] and own_lines(ann).size == 3
    expect owner.send(correcting(ann_id, window, day, 310, was: 300)) fails e
      and e.code == "changed_elsewhere"
  })
}

test "a reason is at most 140 characters, and not blank" {
  expect Reason.of("é".repeat(140)) is not none
  expect Reason.of(each(Text(""), "   ", "\u{a0}", "x".repeat(141))) is none
}

test "the owner clears a day that was paid for, and then owes a refund" {
  play(() => {
    Cast { owner, ann, window, .. } = open_shop()
    took(ann, window, march(1), 500)
    owner.send(paying(ann, 150))
    owner.send(correcting(id_of(ann), window, march(1), none, was: 500))
    expect owed(ann) == ["Ann in Window: -150.00"]
    expect owner.send(correcting(id_of(ann), window, march(1), none)) fails e
      and e.message == "Enter an amount."
  })
}

test "a correction is refused if the day's barber has changed since the owner saw it" {
  play(() => {
    Cast { owner, ann, cy, window, .. } = open_shop()
    correction = correcting(id_of(ann), window, march(1), 100)
    if each(true, false) {
      lend(ann, window, march(1), cy)
    } else {
      scenes.assign(owner, window, id_of(cy), march(1))
    }

    expect owner.send(correction) fails e and e.code == "changed_elsewhere"
  })
}

test "the owner can enter takings for a barber who is disabled, but not one who is only invited" {
  play(() => {
    Cast { owner, ann, window, door, .. } = open_shop()
    (ann_id, di_id) = (id_of(ann), scenes.invite(owner, "Di").id)
    scenes.assign(owner, door, di_id, march(1))
    owner.send(Server.people.set_disabled(ann_id, true))
    expect slot_of(owner, window, march(1)).correction?.barber.name == "Ann"
    owner.send(correcting(ann_id, window, march(1), 100))

    match each("invited", "disabled too", "withdrawn") {
      "disabled too" => owner.send(Server.people.set_disabled(di_id, true))
      "withdrawn" => {
        wait(168h)
        scenes.assign(owner, door, none, march(8))
        owner.send(Server.people.withdraw(di_id))
      }
      else => {}
    }

    expect owner.send(correcting(di_id, door, march(1), 100)) fails e
      and e.message.contains("hasn't accepted their invitation")
  })
}

test "an owner needs no reason for their own takings" {
  play(() => {
    Cast { owner, ann, window, door, .. } = open_shop()
    lend(ann, window, march(1), owner)
    needs = [window, door].map(chair => slot_of(owner, chair, march(1)).correction?.needs_reason)
    expect needs == [some(false), some(true)]
    owner.send(correcting(id_of(owner), window, march(1), 100, reason: none))
    expect own_lines(owner) == ["Owner: none to 100.00 for Owner in Window 1"]
  })
}

test "if a barber and the owner change one day at once, one succeeds and leaves one line" {
  play(() => {
    Cast { owner, ann, window, .. } = open_shop()
    took(ann, window, march(1), 3_000)
    correction = correcting(id_of(ann), window, march(1), 300, was: 3_000, reason: "Typo")
    entering = Server.takings.enter(window, march(1), Edit.of(3_000, 320))
    simulate(only: [], () => {
      saved = tasks.map_index(2, i => {
        (if i == 0 { owner.post_call(correction) } else { ann.post_call(entering) }).status() == 200
      })

      added = own_lines(ann)[1..].join("; ")
      expect (saved == [true, false]
          and added == "Owner: 3000.00 to 300.00 for Ann in Window 1 (Typo)")
        or (saved == [false, true] and added == "Ann: 3000.00 to 320.00 for Ann in Window 1")
    })
  })
}
