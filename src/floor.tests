import test_tabs { css }
import server/scenarios { wait }
import ./account { signed_in }
import ./main { play }
import ./scenes { Cast, busy_shop, march, took }
import ./lending

with scenarios

test "the owner of a new shop is told where to start" with test_tabs {
  play(() => {
    expect signed_in("owner").open_tab("/").is_visible("Three steps to open the shop")
  })
}

test "the owner reads last week's floor, and settles up in the right order" with test_tabs {
  play(() => {
    tab = busy_shop().owner.open_tab("/")
    tab.click("Previous week")
    expect tab.texts(css(".stats dd")) == ["$1,450.00", "$320.00", "$320.00", "$45.00", "$45.00"]
    expect tab.texts(css(".slots b")).join(" ") == "$500 $400 $150 – – – – – – – – – $400 –"
    expect tab.texts(css(".guest-name")) == ["Cy"]
    expect tab.texts(css(".station > header > *")) == ["Window", "Ceiling reached", "Door"]
    expect tab.texts(css(".legend span"))
      == ["Rent $155.00 of $155.00", "Guests cover $45.00 of $200.00", "Rent $120.00 of $200.00"]
    expect tab.texts(css(".list small")) == ["Took $900.00", "Guest, took $150.00", "Took $400.00"]

    tab.click("Mark Cy paid for Window")
    expect tab.has_text(css("body"), "First refund whoever has overpaid.")
    tab.click("Mark Ann refunded for Window")
    tab.click("Mark Cy paid for Window")
    expect tab.texts(css(".stats dd")) == ["$1,450.00", "$320.00", "$320.00", "$0.00"]
  })
}

test "a bill that has changed under the owner's eyes isn't marked paid at the first press"
    with test_tabs {
  play(() => {
    Cast { owner, ann, window, .. } = busy_shop()
    tab = owner.open_tab("/floor")
    took(ann, window, march(8), 600, was: 100)
    wait(5s)
    tab.click("Mark Ann paid for Window")
    expect tab.has_text(css("body"), "has changed since") and tab.is_visible("$180.00 owed")
  })
}

test "a barber starts on their own week, and can't open the owner's screens" with test_tabs {
  play(() => {
    cy = busy_shop().cy
    tab = cy.open_tab("/")
    expect tab.address() == "/week"
    expect tab.texts(css(".shell > header nav a")) == ["My week", "Lent days", "Bills"]
    expect cy.send(Server.floor.for_week(none)) fails e and e.kind is :forbidden
  })
}

test "the floor shows which days are on offer, and which have a guest" with test_tabs {
  play(() => {
    Cast { owner, ann, cy, window, .. } = scenes.open_shop()
    ann.send(Server.lending.offer(window, march(2), ""))
    scenes.lend(ann, window, march(3), cy)
    expect owner.open_tab("/floor").texts(css(".slots b"))[..4] == ["–", "Free", "Lent", "–"]
  })
}
