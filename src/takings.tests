import calls { Seen }
import server/scenarios { wait }
import ./account { signed_in }
import ./chairs
import ./lending
import ./main { play }
import ./scenes { Cast, id_of, lend, march, open_shop, took }

with scenarios

test "takings are entered only by whoever has the chair that day, once it has come" {
  play(() => {
    Cast { owner, ann, bo, cy, window, door } = open_shop()
    lend(ann, window, march(1), bo)
    for other in [owner, ann, cy] {
      expect took(other, window, march(1), 50) fails e
        and e.message == "You don't have that chair on that day."
    }

    expect took(bo, door, march(1), 50) fails e and e.kind is :forbidden
    expect took(bo, door, march(2), 50) fails e and e.message == "That day hasn't come yet."
    took(bo, window, march(1), 50)
  })
}

test "takings wait for the owner to set the rent" {
  play(() => {
    owner = signed_in("owner")
    chair_id = owner.send(Server.chairs.add("Window"))
    scenes.assign(owner, chair_id, id_of(owner), march(1))
    expect took(owner, chair_id, march(1), 50) fails e
      and e.message == "The owner hasn't set the rent for that week."
  })
}

test "a screen that's out of date can't overwrite takings" {
  play(() => {
    Cast { ann, window, .. } = open_shop()
    took(ann, window, march(1), 50)
    expect took(ann, window, march(1), 80) fails e and e.code == "changed_elsewhere"
  })
}

test "working a day that nobody took withdraws its offer" {
  play(() => {
    Cast { ann, cy, window, .. } = open_shop()
    ann.send(Server.lending.offer(window, march(1), ""))
    took(ann, window, march(1), 50)
    expect cy.send(Server.lending.borrow(window, march(1))) fails e
      and e.message == "That day is no longer on offer."
  })
}

test "a day with takings can't be lent, swapped or given back until they're cleared" {
  play(() => {
    Cast { owner, ann, bo, window, door, .. } = open_shop()
    took(ann, window, march(1), 50)
    took(bo, door, march(1), 60)
    expect lend(ann, window, march(1), bo) fails e
      and e.message == "You've already entered takings for that day."
    took(ann, window, march(1), none, was: 50)
    expect lend(ann, window, march(1), bo) fails e
      and e.message == "You've already entered takings for that day."
    expect not bo.send(Server.lending.upcoming())[0].may_borrow

    took(bo, door, march(1), none, was: 60)
    bo.send(Server.lending.borrow(window, march(1)))
    took(bo, window, march(1), 70)
    listing = copy owner.send(Server.lending.upcoming())[0]
    expect not listing.may_give_back
    expect owner.send(Server.lending.give_back(Seen.of(listing.lent))) fails e
      and e.message == "That day has takings, so it can't be given back."
  })
}

test "a chair that has takings can't change hands until next week" {
  play(() => {
    Cast { owner, ann, cy, window, door, .. } = open_shop()
    wait(48h)
    took(ann, window, march(2), 50)
    expect scenes.assign(owner, window, id_of(cy), march(1)) fails e
      and e.message.contains("start next week")
    scenes.assign(owner, door, none, march(1))
    scenes.assign(owner, window, id_of(ann), march(1))
    scenes.assign(owner, window, id_of(cy), march(8))
  })
}
