import server/scenarios { wait }
import ../share/money { Amount }
import ./books
import ./diary
import ./main { play }
import ./scenes { Cast, id_of, lend, march, open_shop, owed, took }

with scenarios

test "a guest's rent counts toward the lender's ceiling, and not their own" {
  play(() => {
    Cast { owner, ann, bo, cy, window, door } = open_shop()
    lend(ann, window, march(2), bo)
    wait(24h)
    took(ann, window, march(1), 900)
    took(bo, door, march(1), 700)
    took(bo, window, march(2), 150)
    expect owed(owner) == ["Ann in Window: 155.00", "Bo in Window: 45.00", "Bo in Door: 200.00"]
    expect owed(ann) == ["Ann in Window: 155.00"]
    expect owed(bo, day: 7) == ["Bo in Window: 45.00", "Bo in Door: 200.00"]
    expect owed(cy).is_empty()
  })
}

test "guests pay in the order of their first day, whoever booked or entered takings first" {
  play(() => {
    Cast { owner, ann, bo, cy, window, .. } = open_shop()
    lend(ann, window, march(3), bo)
    for day in [2, 4] { lend(ann, window, march(day), cy) }
    wait(72h)
    took(ann, window, march(1), 900)
    took(bo, window, march(3), 400)
    for day in [2, 4] { took(cy, window, march(day), 300) }
    expect owed(owner)[..3]
      == ["Ann in Window: 0.00", "Cy in Window: 180.00", "Bo in Window: 20.00"]
  })
}

test "a week ends on Sunday, and keeps its bills when the terms and the chairs change" {
  play(() => {
    Cast { owner, ann, bo, cy, window, door } = open_shop()
    wait(168h)
    took(ann, window, march(7), 500)
    took(bo, door, march(6), 10)
    scenes.set_terms(owner, 50, 80, march(8))
    took(ann, window, march(8), 100)
    scenes.assign(owner, door, id_of(cy), march(8))
    expect owed(owner) == ["Ann in Window: 150.00", "Bo in Door: 3.00"]
    expect owed(owner, day: 8) == ["Ann in Window: 50.00", "Cy in Door: 0.00"]
  })
}

test "a guest has no bill to read until their day has come" {
  play(() => {
    Cast { owner, ann, bo, cy, window, .. } = open_shop()
    (takings, ceiling, left_to_take): (Amount, Amount, Money) =
      each((400, 80, 266.67), (100, 170, 566.67))
    lend(ann, window, march(1), cy)
    took(cy, window, march(1), takings)
    lend(ann, window, march(5), bo)

    week = bo.send(Server.diary.for_week(none))
    expect week.entries[4].seat?.chair == "Window" and week.bills.map(it => it.chair) == ["Door"]
    expect owed(bo) == ["Bo in Door: 0.00"]
    id = BillId { week: march(1), chair_id: window, barber_id: id_of(bo) }
    expect bo.send(Server.books.statement(id)) fails e and e.message == "There's no such bill."
    expect ann.send(Server.bills.for_week(march(1)))[0].share.ceiling == ceiling
    expect owner.send(Server.books.statement(id)).bill.share.ceiling == ceiling

    wait(96h)
    share = bo.send(Server.books.statement(id)).bill.share
    expect share.ceiling == ceiling and share.left_to_take == left_to_take
  })
}
