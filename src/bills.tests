import calls { Seen }
import random
import server/scenarios { TestClient, wait }
import ./diary
import ./lending
import ./main { play }
import ./payments { Balance }
import ./scenes { Cast, id_of, lend, march, open_shop, took }

with scenarios

fn rents(viewer: TestClient, day: Int) -> List<Text> {
  listed = viewer.send(Server.bills.for_week(march(day)))
  listed.map(bill => "{bill.barber} in {bill.chair}: {bill.share.rent}")
}

test "a guest's rent counts toward the lender's ceiling, and not their own" {
  play(() => {
    Cast { owner, ann, bo, cy, window, door } = open_shop()
    lend(ann, window, march(2), bo)
    wait(24h)
    took(ann, window, march(1), 900)
    took(bo, door, march(1), 700)
    took(bo, window, march(2), 150)
    expect rents(owner, 1) == ["Ann in Window: 155.00", "Bo in Window: 45.00", "Bo in Door: 200.00"]
    expect rents(ann, 1) == ["Ann in Window: 155.00"]
    expect rents(bo, 7) == ["Bo in Window: 45.00", "Bo in Door: 200.00"]
    expect rents(cy, 1).is_empty()
  })
}

test "guests pay in the order of their first day, whoever booked or entered takings first" {
  play(() => {
    Cast { owner, ann, bo, cy, window, .. } = open_shop()
    lend(ann, window, march(3), bo)
    for day in [2, 4] { lend(ann, window, march(day), cy) }
    wait(72h)
    took(ann, window, march(1), 900)
    took(bo, window, march(3), 400)
    for day in [2, 4] { took(cy, window, march(day), 300) }
    expect rents(owner, 1)[..3]
      == ["Ann in Window: 0.00", "Cy in Window: 180.00", "Bo in Window: 20.00"]
  })
}

test "a week ends on Sunday, and keeps its bills when the terms and the chairs change" {
  play(() => {
    Cast { owner, ann, bo, cy, window, door } = open_shop()
    wait(168h)
    took(ann, window, march(7), 500)
    took(ann, window, march(8), 100)
    took(bo, door, march(6), 10)
    scenes.set_terms(owner, 50, 80, march(8))
    scenes.assign(owner, door, id_of(cy), march(8))
    expect rents(owner, 1) == ["Ann in Window: 150.00", "Bo in Door: 3.00"]
    expect rents(owner, 8) == ["Ann in Window: 50.00", "Cy in Door: 0.00"]
  })
}

// request_search can't guess the dates that the main mutations need, so this makes sensible calls.
test "in two weeks of anything, no call breaks a rule and no chair passes its ceiling" {
  set_time_limit(2m)
  seed = each(0..8)
  play(() => {
    cast = open_shop()
    var rng = random.new(seed), collected: Money = 0
    for today in 1..=14 {
      for _ in 0..15 {
        act_at_random(cast, edit rng, march(today)) catch refusal {
          expect refusal.kind is :invalid | :forbidden | :not_found
        }
      }

      listed = cast.owner.send(Server.bills.for_week(march(today)))
      for bill in listed {
        same_chair = listed.filter(it => it.id.chair_id == bill.id.chair_id)
        expect same_chair.sum(it => it.share.rent) <= bill.terms.ceiling
        expect same_chair.sum(it => it.paid) <= bill.terms.ceiling
        collected += bill.paid
      }

      wait(24h)
    }

    expect collected > 0
  })
}

fn act_at_random(cast: Cast, edit rng: random.Rng, today: Date) {
  barbers = [copy cast.ann, copy cast.bo, copy cast.cy]
  barber = barbers[rng.below(3)]
  chair_id = if rng.below(2) == 0 { cast.window } else { cast.door }
  day = march(max(1, today.day - 1 + rng.below(3)))
  week = march(today.monday().day + 7 * rng.below(2))
  match rng.below(12) {
    0 => scenes.set_terms(cast.owner, 1 + rng.below(100), Money(rng.below(300)), week)
    1 => scenes.assign(cast.owner, chair_id, id_of(barber), week)
    2 | 3 => barber.send(Server.lending.offer(chair_id, day, ""))
    4 | 5 => barber.send(Server.lending.borrow(chair_id, day))
    6 => {
      listing = barber.send(Server.lending.upcoming()).first() else return
      barber.send(Server.lending.give_back(Seen.of(listing.lent)))
    }
    7 | 8 => {
      for bill in barber.send(Server.bills.for_week(day)) {
        seen = Seen.of(Balance { id: bill.id, due: bill.due })
        cast.owner.send(Server.payments.record(seen, bill.due.abs()))
      }
    }
    else => {
      entry = copy barber.send(Server.diary.for_week(day)).entries[day.weekday() - 1]
      amount: money.Amount? = if rng.below(5) == 0 { none } else { Money(rng.below(600)) }
      took(barber, entry.seat?.chair_id else chair_id, day, amount, was: entry.takings)
    }
  }
}
