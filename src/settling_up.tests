// Settling up with a barber in one go.
import calls { Seen }
import tasks
import server/scenarios { TestClient, kill, start, wait }
import ./bills { Bill }
import ./books
import ./chairs
import ./closing { closing_week }
import ./floor
import ./main { play }
import ./payments { Balance, Settling, paying }
import ./people
import ./scenes { Cast, id_of, lend, march, open_shop, took }
import ./shop

with scenarios

// What the owner's list for this barber has now.
pub fn settling_with(owner: TestClient, barber_id: Str) -> Settling {
  theirs = owner.send(Server.books.list(:unsettled)).filter(it => it.id.barber_id == barber_id)
  Settling {
    barber_id,
    balances: theirs.map(it => Balance { id: it.id, due: it.due, payments: it.payments }),
    sum: theirs.sum(it => it.due),
  }
}

pub fn confirming(shown: Settling) -> calls.ExportCall<()> {
  Server.payments.settle_up(Seen.of(shown))
}

// Each bill that this person sees, newest week first, with what's due and its payments.
fn books_of(viewer: TestClient) -> List<Text> {
  viewer.send(Server.books.list(:ever)).map(bill => {
    paid = bill.payments.map(it => "{it.amount} on day {it.day.day}").join(", ")
    "{bill.barber} in {bill.chair}: {bill.due} [{paid}]"
  })
}

// It's March 8. Ann owes $60 for last week, and $30 for this one.
fn shop_where_ann_owes_90() -> Cast {
  cast = open_shop()
  took(cast.ann, cast.window, march(1), 200)
  wait(168h)
  took(cast.ann, cast.window, march(8), 100)
  cast
}

const ann_unsettled: List<Text> = ["Ann in Window: 30.00 []", "Ann in Window: 60.00 []"]

const ann_settled: List<Text> = [
  "Ann in Window: 0.00 [30.00 on day 8]",
  "Ann in Window: 0.00 [60.00 on day 8]",
]

test "settling up pays or refunds each of a barber's bills, and changes nobody else's" {
  play(() => {
    Cast { owner, ann, cy, .. } = scenes.busy_shop()
    shown = settling_with(owner, id_of(ann))
    expect shown.sum == -15
    owner.send(confirming(shown))
    expect books_of(owner) == [
      "Ann in Window: 0.00 [30.00 on day 8]",
      "Ann in Window: 0.00 [200.00 on day 8, -45.00 on day 8]",
      "Cy in Window: 45.00 []",
      "Bo in Door: 0.00 [120.00 on day 8]",
    ]

    expect owner.send(confirming(settling_with(owner, id_of(ann)))) fails e
      and e.message == "There's nothing to settle."
    owner.send(confirming(settling_with(owner, id_of(cy))))
    expect owner.send(Server.books.list(:unsettled)).is_empty()
  })
}

test "a barber can't settle up, for themselves or for another" {
  play(() => {
    Cast { owner, ann, bo, door, .. } = shop_where_ann_owes_90()
    took(bo, door, march(8), 400)
    before = books_of(owner)
    for barber in [copy ann, bo] {
      expect ann.send(confirming(settling_with(owner, id_of(barber)))) fails e
        and e.kind is :forbidden
    }

    expect books_of(owner) == before
  })
}

test "a settling that would pass a chair's ceiling records nothing, until the lender is refunded" {
  play(() => {
    Cast { owner, ann, cy, bo, door, .. } = scenes.busy_shop()
    lend(bo, door, march(8), cy)
    took(cy, door, march(8), 100)
    (before, call) = (books_of(owner), confirming(settling_with(owner, id_of(cy))))
    expect owner.send(call) fails e
      and e.message
        == "Window, in the week of March 1, 2027: That would take this chair over its ceiling. "
          + "First refund whoever has overpaid."
    expect books_of(owner) == before

    owner.send(confirming(settling_with(owner, id_of(ann))))
    owner.send(call)
    expect books_of(cy)
      == ["Cy in Door: 0.00 [30.00 on day 8]", "Cy in Window: 0.00 [45.00 on day 8]"]
  })
}

type Change = joins | leaves | new_balance | same_sum | same_balance

test "a settling is refused if a bill has joined or left, or has another balance or payments" {
  play(() => {
    Cast { owner, ann, bo, window, door, .. } = shop_where_ann_owes_90()
    call = confirming(settling_with(owner, id_of(ann)))
    match each(Change.all) {
      :joins => {
        lend(bo, door, march(9), ann)
        wait(24h)
        took(ann, door, march(9), 10)
      }
      :leaves => owner.send(paying(ann, 60))
      :new_balance => took(ann, window, march(8), 101, was: 100)
      :same_sum => {
        took(ann, window, march(1), 100, was: 200)
        took(ann, window, march(8), 200, was: 100)
      }
      :same_balance => {
        owner.send(paying(ann, 30))
        took(ann, window, march(2), 100)
      }
    }

    before = books_of(owner)
    expect owner.send(call) fails e and e.code == "changed_elsewhere"
    expect books_of(owner) == before
  })
}

test "a settling is refused if its sum or its list isn't the true one" {
  play(() => {
    Cast { owner, ann, bo, .. } = shop_where_ann_owes_90()
    shown = settling_with(owner, id_of(ann))
    untrue = each(
      Settling { ..shown, sum: 89.99 },
      Settling { ..shown, barber_id: id_of(bo) },
      Settling { ..shown, balances: shown.balances[..1], sum: 30 },
      Settling { ..shown, balances: shown.balances + shown.balances, sum: 180 },
    )
    expect owner.send(confirming(untrue)) fails e and e.code == "changed_elsewhere"
    expect books_of(ann) == ann_unsettled
  })
}

test "a settling is dated by the shop's clock" {
  play(() => {
    Cast { owner, ann, .. } = shop_where_ann_owes_90()
    details = owner.send(Server.shop.overview()).details
    ahead = shop.Details { ..details, time_zone: "Pacific/Auckland" }
    _ = owner.send(Server.shop.set_details(calls.Edit.of(details, ahead)))
    wait(6h)
    owner.send(confirming(settling_with(owner, id_of(ann))))
    expect books_of(ann) == ann_settled.map(it => it.replace("day 8", "day 9"))
  })
}

test "of two settlings and a payment at once, just one is recorded" {
  set_time_limit(2m)
  play(() => {
    Cast { owner, ann, .. } = shop_where_ann_owes_90()
    settling = confirming(settling_with(owner, id_of(ann)))
    racing = [copy settling, settling, paying(ann, 60)]
    simulate(only: [], () => {
      accepted = tasks.map_index(3, i => owner.post_call(racing[i]).status() == 200)
      expect accepted.count(it => it) == 1
      expect books_of(ann)
        == [if accepted[2] { ann_unsettled[0] } else { ann_settled[0] }, ann_settled[1]]
    })
  })
}

test "a settling is saved whole and once, even if the server crashes or its disk fails" {
  set_time_limit(2m)
  play(() => {
    Cast { owner, ann, .. } = shop_where_ann_owes_90()
    same_sender = owner.with_header("idempotency-key", "first")
    call = confirming(settling_with(owner, id_of(ann)))
    _ = simulate(() => same_sender.post_call(call))
    expect books_of(ann) == ann_unsettled or books_of(ann) == ann_settled
    same_sender.send(call)
    expect books_of(ann) == ann_settled
  })
}
