// Settling up with a barber in one go.
import calls { Seen }
import tasks
import test_tabs { BrowserTab, css }
import server/scenarios { TestClient, kill, start, wait }
import ../share/money { Money }
import ./books
import ./account
import ./chairs
import ./floor
import ./main { play }
import ./people
import ./payments { Balance, Settling }
import ./scenes {
  Cast, closing_week, confirming, id_of, lend, march, moving_to, open_shop, paying, settling_with,
  signed_in, took,
}

with scenarios

// Each bill that this person sees, newest week first, with what's due and its payments.
fn books_of(viewer: TestClient) -> List<Text> {
  viewer.send(Server.books.list(:ever)).map(bill => {
    paid = bill.payments.map(it => "{it.amount} on day {it.day.day}").join(", ")
    "{bill.barber} in {bill.chair}: {bill.due} [{paid}]"
  })
}

// It's March 8. Ann owes $60 for last week, and $30 for this one.
fn shop_where_ann_owes_90() -> Cast {
  cast = open_shop()
  took(cast.ann, cast.window, march(1), 200)
  wait(168h)
  took(cast.ann, cast.window, march(8), 100)
  cast
}

const ann_unsettled: List<Text> = ["Ann in Window: 30.00 []", "Ann in Window: 60.00 []"]

const ann_settled: List<Text> = [
  "Ann in Window: 0.00 [30.00 on day 8]",
  "Ann in Window: 0.00 [60.00 on day 8]",
]

test "settling up pays or refunds each of a barber's bills, and changes nobody else's" {
  play(() => {
    Cast { owner, ann, cy, .. } = scenes.busy_shop()
    shown = settling_with(owner, id_of(ann))
    expect shown.sum == -15
    owner.send(confirming(shown))
    expect books_of(owner) == [
      "Ann in Window: 0.00 [30.00 on day 8]",
      "Ann in Window: 0.00 [200.00 on day 8, -45.00 on day 8]",
      "Cy in Window: 45.00 []",
      "Bo in Door: 0.00 [120.00 on day 8]",
    ]

    expect owner.send(confirming(settling_with(owner, id_of(ann)))) fails e
      and e.message == "There's nothing to settle."
    owner.send(confirming(settling_with(owner, id_of(cy))))
    expect owner.send(Server.books.list(:unsettled)).is_empty()
  })
}

test "a barber can't settle up, for themselves or for another" {
  play(() => {
    Cast { owner, ann, bo, door, .. } = shop_where_ann_owes_90()
    took(bo, door, march(8), 400)
    before = books_of(owner)
    for barber in [copy ann, bo] {
      expect ann.send(confirming(settling_with(owner, id_of(barber)))) fails e
        and e.kind is :forbidden
    }

    expect books_of(owner) == before
  })
}

test "a settling that would pass a chair's ceiling records nothing, until the lender is refunded" {
  play(() => {
    Cast { owner, ann, cy, bo, door, .. } = scenes.busy_shop()
    lend(bo, door, march(8), cy)
    took(cy, door, march(8), 100)
    (before, call) = (books_of(owner), confirming(settling_with(owner, id_of(cy))))
    expect owner.send(call) fails e
      and e.message
        == "Window, in the week of March 1, 2027: That would take this chair over its ceiling. "
          + "First refund whoever has overpaid."
    expect books_of(owner) == before

    owner.send(confirming(settling_with(owner, id_of(ann))))
    owner.send(call)
    expect books_of(cy)
      == ["Cy in Door: 0.00 [30.00 on day 8]", "Cy in Window: 0.00 [45.00 on day 8]"]
  })
}

test "two barbers who hold up each other's settling are settled once one has been refunded" {
  play(() => {
    Cast { owner, ann, bo, window, door, .. } = open_shop()
    (ann_id, bo_id) = (id_of(ann), id_of(bo))
    lend(ann, window, march(2), bo)
    lend(bo, door, march(3), ann)
    wait(72h)
    took(ann, window, march(1), 900)
    took(bo, door, march(1), 900)
    for id in [copy ann_id, copy bo_id] {
      shown = settling_with(owner, id)
      expect shown.sum == 200
      owner.send(confirming(shown))
    }

    took(bo, window, march(2), 100)
    took(ann, door, march(3), 100)
    for (id, chair) in [(copy ann_id, "Door"), (copy bo_id, "Window")] {
      expect owner.send(confirming(settling_with(owner, id))) fails e
        and e.message.starts_with("{chair}, in the week of March 1, 2027: That would take")
    }

    owner.send(paying(ann, 30))
    in_turn: List<(Text, Money)> = [(bo_id, 0), (ann_id, 30)]
    for (id, sum) in in_turn {
      shown = settling_with(owner, id)
      expect shown.sum == sum
      owner.send(confirming(shown))
    }

    expect owner.send(Server.books.list(:unsettled)).is_empty()
    stations = owner.send(Server.floor.for_week(none)).stations
    expect stations.map(it => it.bills.sum(bill => bill.paid)) == [200, 200]
  })
}

type Change = joins | leaves | new_balance | same_sum | same_balance

test "a settling is refused if a bill has joined or left, or has another balance or payments" {
  play(() => {
    Cast { owner, ann, bo, window, door, .. } = shop_where_ann_owes_90()
    call = confirming(settling_with(owner, id_of(ann)))
    match each(Change.all) {
      :joins => {
        lend(bo, door, march(9), ann)
        wait(24h)
        took(ann, door, march(9), 10)
      }
      :leaves => owner.send(paying(ann, 60))
      :new_balance => took(ann, window, march(8), 101, was: 100)
      :same_sum => {
        took(ann, window, march(1), 100, was: 200)
        took(ann, window, march(8), 200, was: 100)
      }
      :same_balance => {
        owner.send(paying(ann, 30))
        took(ann, window, march(2), 100)
      }
    }

    before = books_of(owner)
    expect owner.send(call) fails e and e.code == "changed_elsewhere"
    expect books_of(owner) == before
  })
}

test "a settling is refused if its sum or its list isn't the true one" {
  play(() => {
    Cast { owner, ann, bo, .. } = shop_where_ann_owes_90()
    shown = settling_with(owner, id_of(ann))
    untrue = each(
      Settling { ..shown, sum: 89.99 },
      Settling { ..shown, barber_id: id_of(bo) },
      Settling { ..shown, balances: shown.balances[..1], sum: 30 },
      Settling { ..shown, balances: shown.balances + shown.balances, sum: 180 },
    )
    expect owner.send(confirming(untrue)) fails e and e.code == "changed_elsewhere"
    expect books_of(ann) == ann_unsettled
  })
}

test "a settling is dated by the shop's clock" {
  play(() => {
    Cast { owner, ann, .. } = shop_where_ann_owes_90()
    _ = owner.send(moving_to(owner, "Pacific/Auckland"))
    wait(6h)
    owner.send(confirming(settling_with(owner, id_of(ann))))
    expect books_of(ann) == ann_settled.map(it => it.replace("day 8", "day 9"))
  })
}

test "of two settlings and a payment at once, just one is recorded" {
  set_time_limit(2m)
  play(() => {
    Cast { owner, ann, .. } = shop_where_ann_owes_90()
    settling = confirming(settling_with(owner, id_of(ann)))
    racing = [copy settling, settling, paying(ann, 60)]
    simulate(only: [], () => {
      accepted = tasks.map_index(3, i => owner.post_call(racing[i]).status() == 200)
      expect accepted.count(it => it) == 1
      expect books_of(ann)
        == [if accepted[2] { ann_unsettled[0] } else { ann_settled[0] }, ann_settled[1]]
    })
  })
}

test "a settling is saved whole and once, even if the server crashes or its disk fails" {
  set_time_limit(2m)
  play(() => {
    Cast { owner, ann, .. } = shop_where_ann_owes_90()
    same_sender = owner.with_header("idempotency-key", "first")
    call = confirming(settling_with(owner, id_of(ann)))
    _ = simulate(() => same_sender.post_call(call))
    expect books_of(ann) == ann_unsettled or books_of(ann) == ann_settled
    same_sender.send(call)
    expect books_of(ann) == ann_settled
  })
}

// ## On the page

const to_settle = "/bills?period=unsettled"

fn open_list(owner: TestClient, name: Str) -> BrowserTab {
  tab = owner.open_tab(to_settle)
  tab.click("Settle up with {name}")
  tab
}

// The dialog's bills, and then its sum.
fn list_in(tab: BrowserTab) -> List<Text> {
  tab.texts(css("dialog tbody td")).chunks(3).map(cells => cells.join(" | "))
    + tab.texts(css("dialog .sum"))
}

// The names beside the buttons.
fn buttons_in(tab: BrowserTab) -> List<Text> { tab.texts(css("#to-settle strong")) }

fn sum_read_by(barber: TestClient) -> List<Text> { barber.open_tab(to_settle).texts(css(".sum")) }

fn was_refused(tab: BrowserTab) -> Bool { tab.has_text(css("dialog"), "has changed since") }

test "a refund for last week and this week's rent are settled in one sum" with test_tabs {
  play(() => {
    Cast { owner, ann, window, .. } = open_shop()
    took(ann, window, march(1), 650)
    owner.send(paying(ann, 195))
    owner.send(scenes.correcting(id_of(ann), window, march(1), 500, was: 650))
    wait(168h)
    took(ann, window, march(8), 100)
    tab = open_list(owner, "Ann")
    expect list_in(tab) == [
      "Mar 1, 2027 | Window | $45.00 to refund",
      "Mar 8, 2027 | Window | $30.00 owed",
      "The shop pays Ann $15.00",
    ]
    expect sum_read_by(ann) == ["The shop pays you $15.00"]

    tab.click("Confirm")
    expect books_of(ann) == [
      "Ann in Window: 0.00 [30.00 on day 8]",
      "Ann in Window: 0.00 [195.00 on day 1, -45.00 on day 8]",
    ]
    expect tab.count(css("dialog, #to-settle")) == 0 and sum_read_by(ann).is_empty()
    tab.visit("/bills/2027-03-01/{window}/{id_of(ann)}")
    expect tab.texts(css("main li div"))
      == ["$195.00 paid Mar 1, 2027", "$45.00 refunded Mar 8, 2027"]
  })
}

test "the list has closed weeks and guests' bills, whatever the table's filter or search"
    with test_tabs {
  play(() => {
    Cast { owner, ann, bo, window, door, .. } = open_shop()
    took(ann, window, march(1), 100)
    took(bo, door, march(1), 400)
    owner.send(paying(bo, 20))
    lend(ann, window, march(2), bo)
    wait(24h)
    took(bo, window, march(2), 250.55)
    wait(144h)
    owner.send(closing_week(owner))
    took(bo, door, march(8), 50)
    lines = owner.send(Server.floor.for_week(march(1))).lines

    tab = owner.open_tab(to_settle)
    if each(true, false) {
      tab.click("Filter by Chair")
      tab.click(css("label", showing: "Window"))
      tab.press("escape")
    } else {
      tab.type(css("input[type=search]"), "Window")
      wait(1s)
    }

    expect tab.texts(css(".balance")) == ["$30.00 owed", "$75.16 owed"]
    tab.click("Settle up with Bo")
    expect list_in(tab) == [
      "Mar 1, 2027 Closed | Door | $100.00 owed",
      "Mar 1, 2027 Closed | Window Guest | $75.16 owed",
      "Mar 8, 2027 | Door | $15.00 owed",
      "Bo pays the shop $190.16",
    ]

    tab.click("Confirm")
    expect books_of(owner) == [
      "Bo in Door: 0.00 [15.00 on day 8]",
      "Ann in Window: 30.00 []",
      "Bo in Window: 0.00 [75.16 on day 8]",
      "Bo in Door: 0.00 [20.00 on day 1, 100.00 on day 8]",
    ]
    first_week = owner.send(Server.floor.for_week(march(1)))
    expect first_week.is_closed and first_week.lines == lines
  })
}

test "balances that cancel out are settled too, and each can be struck out by itself"
    with test_tabs {
  play(() => {
    Cast { owner, ann, window, .. } = open_shop()
    took(ann, window, march(1), 500)
    owner.send(paying(ann, 150))
    took(ann, window, march(1), 400, was: 500)
    wait(168h)
    took(ann, window, march(8), 100)
    tab = open_list(owner, "Ann")
    expect list_in(tab).last() == "No money changes hands"
    expect sum_read_by(ann) == ["No money changes hands"]

    tab.click("Confirm")
    refunded = "Ann in Window: 0.00 [150.00 on day 1, -30.00 on day 8]"
    expect books_of(ann) == ["Ann in Window: 0.00 [30.00 on day 8]", refunded]
    tab.visit("/bills/2027-03-08/{window}/{id_of(ann)}")
    tab.click("Strike out $30.00 paid")
    tab.click("Strike it out")
    expect books_of(ann) == ["Ann in Window: 30.00 []", refunded]
    expect list_in(open_list(owner, "Ann"))
      == ["Mar 8, 2027 | Window | $30.00 owed", "Ann pays the shop $30.00"]
  })
}

// Makes a change, and presses Confirm. Either the page has the change first, and refuses by itself,
// or the press is already on its way, and the server refuses.
fn confirm_across(tab: BrowserTab, is_on_its_way: Bool, change: fn()) {
  if is_on_its_way {
    tab.set_network(:late_request(5s))
    tab.click("Confirm")
  }

  change()
  wait(10s)
  if not is_on_its_way { tab.click("Confirm") }
}

test "a change to the list refuses the confirmation, and a change to another barber's doesn't"
    with test_tabs {
  play(() => {
    Cast { owner, ann, bo, window, door, .. } = open_shop()
    is_on_its_way = each(true, false)
    took(ann, window, march(1), 100)
    tab = open_list(owner, "Ann")
    confirm_across(tab, is_on_its_way, () => took(ann, window, march(1), 200, was: 100))
    expect was_refused(tab) and books_of(ann) == ["Ann in Window: 60.00 []"]
    expect list_in(tab).last() == "Ann pays the shop $60.00"
    tab.close()

    wait(168h)
    later = open_list(owner, "Ann")
    expect list_in(later) == ["Mar 1, 2027 | Window | $60.00 owed", "Ann pays the shop $60.00"]
    confirm_across(later, is_on_its_way, () => took(ann, window, march(8), 100))
    expect was_refused(later) and books_of(ann) == ann_unsettled
    expect list_in(later).last() == "Ann pays the shop $90.00"

    confirm_across(later, is_on_its_way, () => took(bo, door, march(8), 300))
    expect books_of(ann) == ann_settled and buttons_in(later) == ["Bo"]
  })
}

test "a settling that's confirmed on two pages counts once, even if the first's reply is lost"
    with test_tabs {
  play(() => {
    Cast { owner, ann, .. } = shop_where_ann_owes_90()
    (first, second) = (open_list(owner, "Ann"), open_list(signed_in("owner"), "Ann"))
    confirm_across(second, true, () => {
      first.set_network(:lost_reply(1))
      first.click("Confirm")
    })

    wait(1m)
    expect was_refused(second) and second.is_visible("Nothing is left to settle.")
    expect first.count(css("dialog, #to-settle")) == 0

    kill()
    start([])
    expect books_of(ann) == ann_settled
  })
}

test "the owner has a button for each barber with a balance, and a barber reads only their sum"
    with test_tabs {
  play(() => {
    Cast { owner, ann, bo, cy, window, door } = open_shop()
    took(ann, window, march(1), 100)
    took(bo, door, march(1), 400)
    bo_id = id_of(bo)
    owner.send(Server.people.set_disabled(bo_id, true))
    tab = owner.open_tab("/bills")
    expect buttons_in(tab).is_empty()
    tab.click("To settle")
    expect buttons_in(tab) == ["Ann", "Bo"]
    expect tab.texts(css("#to-settle small"))
      == ["Ann pays the shop $30.00", "Bo pays the shop $120.00"]

    expect sum_read_by(ann) == ["You pay the shop $30.00"] and sum_read_by(cy).is_empty()
    expect not ann.open_tab(to_settle).has_text(css("main"), "Settle up")
    for id in [id_of(ann), bo_id] {
      expect ann.send(confirming(settling_with(owner, id))) fails e and e.kind is :forbidden
    }

    tab.click("Settle up with Bo")
    expect list_in(tab) == ["Mar 1, 2027 | Door | $120.00 owed", "Bo pays the shop $120.00"]
    tab.click("Confirm")
    expect books_of(owner) == ["Ann in Window: 30.00 []", "Bo in Door: 0.00 [120.00 on day 1]"]
  })
}

test "a sum can be more than any one amount" with test_tabs {
  play(() => {
    Cast { owner, ann, window, .. } = open_shop()
    scenes.set_terms(owner, 100, 1_000_000, march(1))
    took(ann, window, march(1), 1_000_000)
    wait(168h)
    took(ann, window, march(8), 1_000_000)
    tab = open_list(owner, "Ann")
    expect list_in(tab).last() == "Ann pays the shop $2,000,000.00"
    tab.click("Confirm")
    expect books_of(ann) == List.filled(2, "Ann in Window: 0.00 [1000000.00 on day 8]")
  })
}

test "new names change the order, but neither they nor a closing stop the confirmation"
    with test_tabs {
  play(() => {
    Cast { owner, ann, bo, window, door, .. } = open_shop()
    took(ann, window, march(1), 100)
    took(bo, door, march(1), 400)
    lend(ann, window, march(2), bo)
    lend(bo, door, march(3), owner)
    wait(168h)
    took(bo, window, march(2), 100)
    took(owner, door, march(3), 100)
    tab = open_list(owner, "Bo")
    expect buttons_in(tab) == ["Ann", "Bo", "Owner"]

    _ = bo.send(Server.account.rename(calls.Edit.of("Bo", "al")))
    _ = owner.send(Server.chairs.rename(window, calls.Edit.of("Window", "bay")))
    owner.send(closing_week(owner))
    wait(2s)
    expect buttons_in(tab) == ["al", "Ann", "Owner"]
    expect list_in(tab) == [
      "Mar 1, 2027 Closed | bay Guest | $30.00 owed",
      "Mar 1, 2027 Closed | Door | $120.00 owed",
      "al pays the shop $150.00",
    ]
    tab.click("Confirm")
    expect buttons_in(tab) == ["Ann", "Owner"]
  })
}

test "the owner is told which chair's ceiling stops a settling, and goes on once it's refunded"
    with test_tabs {
  play(() => {
    tab = open_list(scenes.busy_shop().owner, "Cy")
    tab.click("Confirm")
    expect tab.has_text(css("dialog"), "Window, in the week of March 1, 2027: That would take")
    tab.click("Cancel")
    for name in ["Ann", "Cy"] {
      tab.click("Settle up with {name}")
      tab.click("Confirm")
    }

    expect tab.is_visible("There are no bills here.") and buttons_in(tab).is_empty()
  })
}

test "a sum counts old bills, and is never worked out from another tab's" with test_tabs {
  play(() => {
    _ = shop_where_ann_owes_90()
    wait(24h * 84)
    tab = signed_in("Ann").open_tab("/bills")
    expect tab.texts(css(".balance")) == ["$30.00 owed"]
    tab.set_network(:offline)
    tab.click("To settle")
    expect tab.count(css(".sum")) == 0
    tab.set_network(:ok)
    wait(1m)
    expect tab.texts(css(".sum")) == ["You pay the shop $90.00"]
  })
}

test "a long list has every bill, with no pages" with test_tabs {
  play(() => {
    _ = open_shop()
    wait(168h * 30)
    (owner, ann) = (signed_in("owner"), signed_in("Ann"))
    window = owner.send(Server.chairs.list())[0].id
    for week in 0..30 {
      took(ann, window, march(1).plus_days(7 * week) else panic("that's in 2027"), 100)
    }

    listed = list_in(open_list(owner, "Ann"))
    expect listed.size == 31
      and listed[29..] == ["Sep 20, 2027 | Window | $30.00 owed", "Ann pays the shop $900.00"]
  })
}
