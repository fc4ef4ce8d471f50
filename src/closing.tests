import calls { Edit }
import csv
import tasks
import test_tabs { css }
import server/scenarios { TestClient, kill, start, wait }
import ./bills
import ./floor
import ./main { play }
import ./payments
import ./scenes {
  Cast, all_lines, checklist_of, closing_week, correcting, id_of, lend, march, moving_to, open_shop,
  owed, own_lines, paying, recording, shown_lines, took,
}

with scenarios

// It's March 8. Ann took $500 on Monday and Bo $400 on Saturday, and Cy entered nothing for
// Tuesday in Window.
fn unfinished_week() -> Cast {
  cast = open_shop()
  took(cast.ann, cast.window, march(1), 500)
  lend(cast.ann, cast.window, march(2), cast.cy)
  wait(168h)
  took(cast.bo, cast.door, march(6), 400)
  cast
}

// The owner has entered $0 for Cy, and closed that week.
fn closed_week() -> Cast {
  cast = unfinished_week()
  cast.owner.send(correcting(id_of(cast.cy), cast.window, march(2), 0))
  cast.owner.send(closing_week(cast.owner))
  cast
}

fn days_listed(owner: TestClient) -> List<Text> {
  checklist_of(owner).days_off.map(it => "{it.barber}: {it.days.map(day => "{day.day}").join(" ")}")
}

test "a week can't be closed until it's over" {
  play(() => {
    owner = open_shop().owner
    wait(144h + 14h)
    expect owner.send(Server.floor.for_week(none)).checklist is none
    seen = Seen.of(Checklist { week: march(1), days_off: [], refusal: none, line_count: 0 })
    expect owner.send(Server.closing.close(seen)) fails e
      and e.message == "That week isn't over yet."
    wait(1h)
    owner.send(closing_week(owner))
  })
}

test "the owner closes a week once each guest's day has takings" {
  play(() => {
    Cast { owner, ann, cy, window, .. } = unfinished_week()
    expect owner.send(closing_week(owner)) fails e
      and e.message.starts_with("There are no takings for Cy's Tuesday in Window. ")
    owner.send(correcting(id_of(cy), window, march(2), 0))
    expect days_listed(owner) == ["Ann: 3 4 5 6 7", "Bo: 1 2 3 4 5 7"]

    closing = closing_week(owner)
    expect ann.send(closing) fails e and e.kind is :forbidden
    owner.send(closing)
    expect owed(owner) == ["Ann in Window: 150.00", "Cy in Window: 0.00", "Bo in Door: 120.00"]
    expect owner.send(closing) fails e and e.message == "That week is already closed."
  })
}

test "the refusal names each guest's day, and the list leaves out a day in another chair" {
  play(() => {
    Cast { owner, ann, bo, window, door, .. } = unfinished_week()
    owner.send(recording(id_of(ann), door, march(7)))
    owner.send(recording(id_of(bo), window, march(4)))
    took(bo, window, march(4), 10)
    expect owner.send(closing_week(owner)) fails e
      and e.message.contains("for Cy's Tuesday in Window, Ann's Sunday in Door. ")
    expect days_listed(owner) == ["Ann: 3 5 6", "Bo: 1 2 3 5"]
  })
}

test "after a restart, a closed week's figures are still final, and payments go on" {
  play(() => {
    Cast { owner, ann, bo, cy, window, door } = closed_week()
    kill()
    start([])
    ask = "That week is closed. To change it, ask the owner."
    expect took(ann, window, march(1), none, was: 500) fails e and e.message == ask
    expect took(bo, door, march(5), 300) fails e and e.message == ask
    cy_id = id_of(cy)
    for call in [correcting(cy_id, window, march(2), 5, was: 0), recording(cy_id, door, march(1))] {
      expect owner.send(call) fails e and e.message == "That week is closed. Reopen it first."
    }

    owner.send(paying(ann, 150))
    bill = copy ann.send(Server.bills.for_week(march(1)))[0]
    owner.send(Server.payments.strike(bill.id, bill.payments[0].id))
    owner.send(paying(ann, 150))
    expect owed(owner) == ["Ann in Window: 0.00", "Cy in Window: 0.00", "Bo in Door: 120.00"]

    took(ann, window, march(8), 100)
    expect ann.send(Server.bills.for_week(march(8)))[0].due == 30
  })
}

test "the owner reopens a week, and can't close it again on figures that they haven't seen" {
  play(() => {
    Cast { owner, bo, door, .. } = closed_week()
    reopening = Server.closing.reopen(march(1), "Bo forgot Friday")
    expect bo.send(reopening) fails e and e.kind is :forbidden
    owner.send(reopening)
    expect owner.send(reopening) fails e and e.message == "That week isn't closed."

    closing = closing_week(owner)
    took(bo, door, march(5), 300)
    expect owed(bo) == ["Bo in Door: 200.00"]
    expect owner.send(closing) fails e and e.code == "changed_elsewhere"
    owner.send(closing_week(owner))
    expect own_lines(bo) == [
      "Bo: none to 400.00 for Bo in Door 6", "Owner: closed", "Owner: reopened (Bo forgot Friday)",
      "Bo: none to 300.00 for Bo in Door 5", "Owner: closed",
    ]
  })
}

test "a closing is refused after a change that leaves the list as it was, but not after a payment" {
  play(() => {
    Cast { owner, ann, cy, window, .. } = unfinished_week()
    took(cy, window, march(2), 0)
    closing = closing_week(owner)
    match each("amount", "back again", "reopened", "payment") {
      "amount" => took(ann, window, march(1), 501, was: 500)
      "back again" => {
        took(cy, window, march(2), 5, was: 0)
        took(cy, window, march(2), 0, was: 5)
      }
      "reopened" => {
        owner.send(closing)
        owner.send(Server.closing.reopen(march(1), "Too soon"))
      }
      else => {
        owner.send(paying(ann, 150))
        took(ann, window, march(8), 100)
        owner.send(closing)
        return
      }
    }

    expect owner.send(closing) fails e and e.code == "changed_elsewhere"
  })
}

test "weeks are closed in any order, and each by itself" {
  play(() => {
    Cast { owner, ann, window, .. } = open_shop()
    wait(336h)
    owner.send(closing_week(owner, day: 8))
    took(ann, window, march(7), 100)
    expect took(ann, window, march(each(8, 14)), 100) fails e and e.message.contains("closed")
    owner.send(closing_week(owner))
    expect all_lines(owner, day: 8) == ["Owner: closed"]
  })
}

test "no time zone brings back a closed week, even in a shop with no takings" {
  play(() => {
    owner = open_shop().owner
    wait(168h)
    owner.send(closing_week(owner))
    to_hawaii = moving_to(owner, "Pacific/Honolulu")
    expect owner.send(to_hawaii) fails e
      and e.message == "A closed week isn't over there yet. Try again tomorrow."
    wait(1h)
    _ = owner.send(to_hawaii)
  })
}

test "nor does a clock that's set back" {
  play(() => {
    Cast { owner, ann, door, window, .. } = open_shop()
    wait(168h)
    owner.send(closing_week(owner))
    scenarios.move_clock(-24h)
    expect scenes.set_terms(owner, 10, 100, march(1)) fails e and e.message.contains("closed")
    expect scenes.assign(owner, door, none, march(1)) fails e and e.message.contains("closed")
    expect took(ann, window, march(7), 100) fails e and e.message.contains("closed")
  })
}

test "if a barber changes takings as the owner closes the week, just one of them succeeds" {
  play(() => {
    Cast { owner, ann, cy, window, .. } = unfinished_week()
    took(cy, window, march(2), 0)
    closing = closing_week(owner)
    entering = Server.takings.enter(window, march(1), Edit.of(500, 100))
    simulate(only: [], () => {
      saved = tasks.map_index(2, i => {
        (if i == 0 { owner.post_call(closing) } else { ann.post_call(entering) }).status() == 200
      })

      expect (saved == [true, false] and owed(ann) == ["Ann in Window: 150.00"])
        or (saved == [false, true] and owed(ann) == ["Ann in Window: 30.00"])
    })
  })
}

// ## Through the page

const first_floor = "/floor?day=2027-03-01"

test "the owner is told what's missing, sees the days off, and closes the week" with test_tabs {
  play(() => {
    tab = unfinished_week().owner.open_tab("/floor")
    expect not tab.is_visible("Close the week")
    tab.click("Previous week")
    tab.click("Close the week")
    expect tab.has_text(css("dialog"), "There are no takings for Cy's Tuesday in Window.")
    expect tab.texts(css("dialog button")) == ["Back to the floor"]
    tab.click("Back to the floor")

    tab.click("Enter Tuesday in Window")
    tab.type("Takings ($)", "0")
    tab.type("Reason", "No customers")
    tab.click("Save")
    tab.click("Close the week")
    expect tab.texts(css("#days-off strong, #days-off small")) == [
      "Ann in Window",
      "Wednesday, Thursday, Friday, Saturday, Sunday",
      "Bo in Door",
      "Monday, Tuesday, Wednesday, Thursday, Friday, Sunday",
    ]
    tab.click("Close it")

    expect tab.is_visible("Closed") and tab.count(css("dialog[open]")) == 0
    expect tab.texts(css(".alert button, .station button"))
      == ["Reopen the week", "Mark paid", "Mark paid"]
    expect shown_lines(tab).last() == "Owner | Closed the week | "
  })
}

test "the owner reopens a week, and has to look again if it changes behind the list"
    with test_tabs {
  play(() => {
    Cast { owner, bo, door, .. } = closed_week()
    tab = owner.open_tab(first_floor)
    tab.click("Reopen the week")
    tab.type("Reason", "  ")
    tab.click("Reopen it")
    expect tab.is_visible("Give a reason of up to 140 characters.")
    tab.type("Reason", "Bo forgot Friday")
    tab.click("Reopen it")
    expect tab.count(css(".closed")) == 0 and tab.is_visible("Enter Friday in Door")

    tab.click("Close the week")
    tab.set_network(:offline)
    took(bo, door, march(5), 300)
    tab.set_network(:ok)
    wait(each(0s, 1m))
    tab.click("Close it")
    wait(5s)
    expect tab.has_text(css("dialog"), "has changed since") and tab.count(css(".closed")) == 0
    expect tab.texts(css("#days-off small"))[1] == "Monday, Tuesday, Wednesday, Thursday, Sunday"
    tab.click("Close it")
    expect tab.is_visible("Closed")
    expect shown_lines(bo.open_tab("/week?day=2027-03-01"))[1..] == [
      "Owner | Closed the week | ",
      "Owner | Reopened the week | Bo forgot Friday",
      "Bo | Bo's takings in Door on Friday, from nothing to $300.00 | ",
      "Owner | Closed the week | ",
    ]
  })
}

test "a barber's week and bills say that they're closed, and to ask the owner" with test_tabs {
  play(() => {
    tab = closed_week().ann.open_tab("/week")
    expect tab.count(css(".closed")) == 0
    tab.click("Previous week")
    notice = "Closed. This week's takings and rents are final. To change them, ask the owner."
    expect tab.texts(css(".closed")) == [notice, "Closed"]
    expect tab.texts(css(".took")) == ["$500.00"]
      and tab.count(css(".days button, .alert button")) == 0
    tab.click("See the bill")
    expect tab.texts(css(".closed")) == [notice] and tab.count(css("main button")) == 0
  })
}

test "the list of bills and the spreadsheet say which are closed" with test_tabs {
  play(() => {
    Cast { owner, ann, window, .. } = closed_week()
    took(ann, window, march(8), 100)
    tab = owner.open_tab("/bills")
    expect tab.texts(css("tbody td:first-child"))
      == ["Mar 8, 2027", "Mar 1, 2027 Closed", "Mar 1, 2027 Closed", "Mar 1, 2027 Closed"]
    tab.click("Download")
    rows = csv.rows(tab.downloads()[0].text(), ',')
    expect rows[0].last() == "Closed"
      and rows[1..].map(cells => cells.join(",")) == [
        "2027-03-08,Ann,Window,,100.00,30.00,0.00,30.00,No",
        "2027-03-01,Ann,Window,,500.00,150.00,0.00,150.00,Yes",
        "2027-03-01,Cy,Window,Ann,0.00,0.00,0.00,0.00,Yes",
        "2027-03-01,Bo,Door,,400.00,120.00,0.00,120.00,Yes",
      ]

    tab.visit(first_floor)
    tab.click(css(".station a", text: "Cy"))
    expect tab.is_visible("Closed") and tab.is_visible("Nothing due")
  })
}

test "a page from before the closing can't clear a day" with test_tabs {
  play(() => {
    Cast { owner, ann, cy, window, .. } = unfinished_week()
    took(cy, window, march(2), 0)
    tab = ann.open_tab("/week?day=2027-03-01")
    tab.click("Edit Monday")
    tab.type("Takings ($)", "")
    tab.set_network(:late_request(5s))
    tab.click("Save")
    owner.send(closing_week(owner))
    wait(45s)
    expect tab.has_text(css("body"), "That week is closed. To change it, ask the owner.")
    expect owed(ann) == ["Ann in Window: 150.00"]
    expect not tab.is_visible("Your takings have been saved.")
  })
}
