import random
import tasks
import test_tabs { css }
import server/scenarios { TestClient, wait }
import ./bills { Bill }
import ./main { play }
import ./scenes { Cast, bill_of, id_of, lend, march, open_shop, paying, took }
import ./lending

with scenarios

fn striking(barber: TestClient, position: Int) -> calls.ExportCall<()> {
  bill = bill_of(barber)
  Server.payments.strike(bill.id, bill.payments[position].id)
}

test "only the owner records a payment, and for no more than is due" {
  play(() => {
    Cast { owner, ann, window, .. } = open_shop()
    expect owner.send(paying(ann, 10)) fails e and e.message == "Nothing is due on this bill."
    took(ann, window, march(1), 500)
    expect ann.send(paying(ann, 150)) fails e and e.kind is :forbidden
    expect owner.send(paying(ann, each(0, 150.01))) fails e
      and e.message.contains("no more than $150.00")
    owner.send(paying(ann, 100))
    expect ann.send(striking(ann, 0)) fails e and e.kind is :forbidden
    expect bill_of(ann).paid == 100 and bill_of(ann).due == 50
  })
}

test "a lender who has paid the ceiling is refunded before their guest's rent is collected" {
  play(() => {
    Cast { owner, ann, cy, window, .. } = open_shop()
    took(ann, window, march(1), 900)
    owner.send(paying(ann, 200))
    lend(ann, window, march(2), cy)
    wait(24h)
    took(cy, window, march(2), 150)
    expect bill_of(ann).due == -45 and bill_of(cy).due == 45

    expect owner.send(paying(cy, 0.01)) fails e and e.message.contains("over its ceiling")
    owner.send(paying(ann, 45))
    owner.send(paying(cy, 45))
    expect bill_of(ann).paid == 155 and bill_of(cy).paid == 45
    expect owner.send(striking(ann, 1)) fails e and e.message.contains("over its ceiling")
    expect owner.send(striking(ann, 0)) fails e
      and e.message.contains("Strike out the refund first")
  })
}

test "a week's ceiling can't be collected again under another of its days" {
  play(() => {
    Cast { owner, ann, window, .. } = open_shop()
    wait(24h)
    took(ann, window, march(2), 900)
    owner.send(paying(ann, 200))
    id = BillId { ..bill_of(ann).id, week: march(2) }
    again = Server.payments.record(Seen.of(Balance { id, due: 200, payments: [] }), 200)
    expect owner.send(again) fails e and e.message == "There's no such bill."
  })
}

test "a guest who has paid keeps their refund, even if their day is freed" {
  play(() => {
    Cast { owner, ann, cy, window, .. } = open_shop()
    lend(ann, window, march(1), cy)
    took(cy, window, march(1), 150)
    owner.send(paying(cy, 45))
    took(cy, window, march(1), none, was: 150)
    owner.send(Server.lending.give_back(Seen.of(cy.send(Server.lending.upcoming())[0].lent)))
    expect bill_of(cy).due == -45
    expect scenes.assign(owner, window, id_of(cy), march(1)) fails e
      and e.message.contains("start next week")
  })
}

test "a week's terms are fixed while it has a payment" {
  play(() => {
    Cast { owner, ann, window, .. } = open_shop()
    took(ann, window, march(1), 900)
    owner.send(paying(ann, 200))
    expect scenes.set_terms(owner, 30, 100, march(1)) fails e
      and e.message.contains("already been collected")
    scenes.set_terms(owner, 30, 100, march(8))
    owner.send(striking(ann, 0))
    scenes.set_terms(owner, 30, 100, march(1))
    expect bill_of(ann).due == 100
  })
}

test "a payment that's recorded from two tills at once counts once" {
  play(() => {
    Cast { owner, ann, window, .. } = open_shop()
    took(ann, window, march(1), 500)
    call = paying(ann, 50)
    simulate(only: [], () => {
      replies = tasks.map_index(2, _ => owner.post_call(call))
      expect replies.count(reply => reply.status() == 200) == 1 and bill_of(ann).paid == 50
    })
  })
}

test "a payment that arrives late counts once, even if the same amount has fallen due again"
    with test_tabs {
  play(() => {
    Cast { owner, ann, window, .. } = open_shop()
    wait(24h)
    took(ann, window, march(1), 100)
    (address, button) = each(
      (Text("/floor"), "Mark Ann paid for Window"),
      ("/bills/2027-03-01/{window}/{id_of(ann)}", "Record payment"),
    )
    phone = owner.open_tab(address)
    phone.set_network(:late_request(20s))
    phone.click(button)

    // Nothing seems to happen, so the owner records it at the till.
    owner.send(paying(ann, 30))
    took(ann, window, march(2), 100)
    wait(45s)
    expect bill_of(ann).paid == 30 and bill_of(ann).due == 30
    expect phone.has_text(css("body"), "has changed since")
  })
}

// Takings move in steps of $100, so that the same amount is often due again.
test "a press on an old screen is saved just when its bill has the same payments and balance" {
  set_time_limit(2m)
  var rng = random.new(each(0..4))
  play(() => {
    Cast { owner, ann, window, .. } = open_shop()
    var takings: Amount? = none, screens = List<(Bill, calls.ExportCall<()>)>()
    for _ in 0..20 {
      bill = bill_of(ann)
      match rng.below(5) {
        0 | 1 if bill.due != 0 => owner.send(paying(ann, bill.due.abs()))
        2 if not bill.payments.is_empty() => owner.send(striking(ann, bill.payments.size - 1))
        else => {
          corrected: Amount = Money.units(10_000 * rng.below(4))
          took(ann, window, march(1), corrected, was: takings)
          takings = corrected
        }
      }

      current = bill_of(ann)
      if current.due != 0 { screens.push((current, paying(ann, 1))) }
      for (shown, press) in screens {
        if shown.payments == current.payments and shown.due == current.due {
          owner.send(press)
          owner.send(striking(ann, current.payments.size))
        } else {
          expect owner.send(press) fails e and e.code == "changed_elsewhere"
        }
      }
    }
  })
}

test "a payment is saved once, even if the server crashes or its disk fails" {
  set_time_limit(2m)
  play(() => {
    Cast { owner, ann, window, .. } = open_shop()
    took(ann, window, march(1), 500)
    (same_sender, call) = (owner.with_header("idempotency-key", "first"), paying(ann, 50))
    _ = simulate(() => same_sender.post_call(call))
    same_sender.send(call)
    expect bill_of(ann).paid == 50 and bill_of(ann).due == 100
  })
}
