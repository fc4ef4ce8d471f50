import calls
import test_tabs { css }
import server/scenarios { wait }
import ./account
import ./main { play }
import ./scenes { Cast, busy_shop, march, shown_lines, signed_in, took }
import ./lending
import ./people

with scenarios

test "the owner of a new shop is told where to start" with test_tabs {
  play(() => {
    expect signed_in("owner").open_tab("/").is_visible("Three steps to open the shop")
  })
}

test "the owner reads last week's floor, and settles up in the right order" with test_tabs {
  play(() => {
    tab = busy_shop().owner.open_tab("/")
    tab.click("Previous week")
    expect tab.texts(css(".stats dd")) == ["$1,450.00", "$320.00", "$320.00", "$45.00", "$45.00"]
    expect tab.texts(css(".slots b")).join(" ") == "$500 $400 $150 – – – – – – – – – $400 –"
    expect tab.texts(css(".guest-name")) == ["Cy"]
    expect tab.texts(css(".station > header > *")) == ["Window", "Ceiling reached", "Door"]
    expect tab.texts(css(".legend span"))
      == ["Rent $155.00 of $155.00", "Guests cover $45.00 of $200.00", "Rent $120.00 of $200.00"]
    expect tab.texts(css(".list small")) == ["Took $900.00", "Guest, took $150.00", "Took $400.00"]

    tab.click("Mark Cy paid for Window")
    expect tab.has_text(css("body"), "First refund whoever has overpaid.")
    tab.click("Mark Ann refunded for Window")
    tab.click("Mark Cy paid for Window")
    expect tab.texts(css(".stats dd")) == ["$1,450.00", "$320.00", "$320.00", "$0.00"]
  })
}

test "a bill that has changed under the owner's eyes isn't marked paid at the first press"
    with test_tabs {
  play(() => {
    Cast { owner, ann, window, .. } = busy_shop()
    tab = owner.open_tab("/floor")
    took(ann, window, march(8), 600, was: 100)
    wait(5s)
    tab.click("Mark Ann paid for Window")
    expect tab.has_text(css("body"), "has changed since") and tab.is_visible("$180.00 owed")
  })
}

test "a barber starts on their own week, and can't open the owner's screens" with test_tabs {
  play(() => {
    cy = busy_shop().cy
    tab = cy.open_tab("/")
    expect tab.address() == "/week"
    expect tab.texts(css(".shell > header nav a")) == ["My week", "Lent days", "Bills"]
    expect cy.send(Server.floor.for_week(none)) fails e and e.kind is :forbidden
  })
}

test "the floor shows which days are on offer, and which have a guest" with test_tabs {
  play(() => {
    Cast { owner, ann, cy, window, .. } = scenes.open_shop()
    ann.send(Server.lending.offer(window, march(2), ""))
    scenes.lend(ann, window, march(3), cy)
    expect owner.open_tab("/floor").texts(css(".slots b"))[..4] == ["–", "Free", "Lent", "–"]
  })
}

test "a tile rounds its takings and has a guest's first name, while the bills stay exact"
    with test_tabs {
  play(() => {
    Cast { owner, ann, cy, window, .. } = scenes.open_shop()
    _ = cy.send(Server.account.rename(calls.Edit.of("Cy", "Cy Young")))
    scenes.lend(ann, window, march(3), cy)
    wait(48h)
    took(ann, window, march(1), 100.49)
    took(ann, window, march(2), 100.50)
    took(cy, window, march(3), 0.03)
    tab = owner.open_tab("/floor")
    expect tab.texts(css(".slots b"))[..3] == ["$100", "$101", "$0"]
    expect tab.texts(css(".slots li:nth-child(3) .guest-name")) == ["Cy"]
    expect tab.texts(css(".list a, .list small, .balance"))[..6]
      == ["Ann", "Took $200.99", "$60.29 owed", "Cy Young", "Guest, took $0.03", "Nothing due"]
  })
}

test "the owner frees a day from its week's floor, after confirming" with test_tabs {
  play(() => {
    Cast { owner, ann, bo, cy, window, .. } = scenes.open_shop()
    scenes.lend(ann, window, march(2), cy)
    scenes.lend(ann, window, march(3), bo)
    ann.send(Server.lending.offer(window, march(4), ""))
    wait(24h * 9)
    took(bo, window, march(3), 0)
    tab = owner.open_tab("/floor")
    expect tab.count(css("#freeable")) == 0
    tab.click("Previous week")
    expect tab.texts(css("#freeable strong, #freeable small"))
      == ["Window on Tuesday", "Lent by Ann to Cy"]

    tab.click("Free Window on Tuesday, Mar 2")
    tab.click("Cancel")
    expect tab.texts(css(".slots b"))[..4] == ["–", "Lent", "$0", "Free"]
    tab.click("Free Window on Tuesday, Mar 2")
    expect tab.has_text(
      css("dialog"),
      "Nobody can take it again, and Ann can enter takings for it.",
    )
    tab.click("Free it")
    expect tab.texts(css(".slots b"))[..4] == ["–", "Free", "$0", "Free"]
    expect tab.count(css("#freeable")) == 0

    anns = ann.open_tab("/week?day=2027-03-01")
    anns.click("Enter Tuesday")
    anns.type("Takings ($)", "300")
    anns.click("Save")
    expect anns.texts(css(".headline dd"))[0] == "$90.00"
  })
}

test "a day isn't freed if its guest changes while the owner is being asked" with test_tabs {
  play(() => {
    Cast { owner, ann, bo, cy, window, .. } = scenes.open_shop()
    scenes.lend(ann, window, march(2), cy)
    tab = owner.open_tab("/floor")
    tab.click("Free Window on Tuesday, Mar 2")
    tab.set_network(:offline)
    cy.send(Server.lending.give_back(calls.Seen.of(cy.send(Server.lending.upcoming())[0].lent)))
    bo.send(Server.lending.borrow(window, march(2)))
    tab.set_network(:ok)
    wait(each(0s, 1m))
    tab.click("Free it")
    wait(5s)
    expect tab.has_text(css("body"), "has changed since")
    expect tab.texts(css("#freeable small")) == ["Lent by Ann to Bo"]
  })
}

test "the owner corrects a day from its tile, and has to give a reason" with test_tabs {
  play(() => {
    Cast { owner, ann, window, .. } = scenes.open_shop()
    took(ann, window, march(1), 3_000)
    tab = owner.open_tab("/floor")
    tab.click("Edit Monday in Window")
    expect tab.value("Takings ($)") == "3000.00"
    tab.type("Takings ($)", "300")
    tab.type("Reason", each(Text("   "), "x".repeat(141)))
    tab.click("Save")
    expect tab.has_text(css("dialog"), "Give a reason") and tab.is_visible("$200.00 owed")
    tab.type("Reason", "One zero too many")
    tab.click("Save")
    expect tab.count(css("dialog[open]")) == 0 and tab.is_visible("$90.00 owed")

    tab.click("Edit Monday in Window")
    tab.type("Takings ($)", "")
    tab.type("Reason", "She was off")
    tab.click("Save")
    expect shown_lines(tab)[1..] == [
      "Owner | Ann's takings in Window on Monday, from $3,000.00 to $300.00 | One zero too many",
      "Owner | Ann's takings in Window on Monday, from $300.00 to nothing | She was off",
    ]
    expect shown_lines(ann.open_tab("/week")) == shown_lines(tab)
  })
}

test "a correction isn't saved at the first press if the takings have changed meanwhile"
    with test_tabs {
  play(() => {
    Cast { owner, ann, window, .. } = scenes.open_shop()
    took(ann, window, march(1), 300)
    tab = owner.open_tab("/floor")
    tab.click("Edit Monday in Window")
    tab.type("Takings ($)", "310")
    tab.type("Reason", "From the till")
    tab.set_network(:offline)
    took(ann, window, march(1), 320, was: 300)
    tab.set_network(:ok)
    wait(each(0s, 1m))
    tab.click("Save")
    wait(5s)
    expect tab.has_text(css("dialog"), "has changed since") and tab.is_visible("$96.00 owed")
    expect tab.texts(css(".entered")) == ["Monday, Mar 1 has $320.00. A blank clears it."]
    tab.click("Save")
    expect tab.is_visible("$93.00 owed")
  })
}

test "a tile is a button only where its barber has joined, and could enter takings" with test_tabs {
  play(() => {
    Cast { owner, bo, window, door, .. } = scenes.open_shop()
    scenes.assign(owner, window, scenes.invite(owner, "Di").id, march(1))
    wait(24h)
    owner.send(Server.people.set_disabled(scenes.id_of(bo), true))
    tab = owner.open_tab("/floor")
    expect tab.count(css(".slots button")) == 2
    expect tab.is_visible("Enter Monday in Door") and tab.is_visible("Enter Tuesday in Door")
  })
}

test "the owner records a guest from a chair's card, and enters their takings" with test_tabs {
  play(() => {
    Cast { owner, ann, bo, cy, window, door } = scenes.open_shop()
    _ = scenes.invite(owner, "Di")
    took(ann, window, march(1), 700)
    expect not owner.open_tab("/floor").is_visible("Record a guest in Door")
    wait(48h)
    took(bo, door, march(2), 100)
    owner.send(Server.people.set_disabled(scenes.id_of(cy), true))
    tab = owner.open_tab("/floor")
    tab.click("Record a guest in Window")
    expect tab.texts(css("dialog option"))
      == ["Choose a day", "Tuesday, Mar 2", "Choose a barber", "Owner", "Bo", "Cy"]

    tab.type("Day", "Tuesday, Mar 2")
    tab.type("Guest", "Bo")
    tab.type("Reason", "Ann was sick")
    tab.click("Record")
    expect tab.is_visible("Bo already has takings for that day.")
    tab.type("Guest", "Cy")
    tab.click("Record")
    expect tab.texts(css(".guest-name")) == ["Cy"]
      and not tab.is_visible("Record a guest in Window")

    tab.click("Enter Tuesday in Window")
    tab.type("Takings ($)", "400")
    tab.type("Reason", "From the till")
    tab.click("Save")
    expect tab.texts(css(".balance")) == ["$80.00 owed", "$120.00 owed", "$30.00 owed"]
    expect shown_lines(tab)[2..] == [
      "Owner | Recorded Cy as the guest in Window on Tuesday | Ann was sick",
      "Owner | Cy's takings in Window on Tuesday, from nothing to $400.00 | From the till",
    ]
  })
}
