import test_tabs { BrowserTab, css }
import server/scenarios { kill, start, wait }
import ./main { play }
import ./scenes { Cast, lend, march, open_shop, paying, took }

with scenarios

test "a barber enters, corrects and clears takings, which outlast a restart" with test_tabs {
  play(() => {
    ann = open_shop().ann
    wait(48h)
    tab = ann.open_tab("/week")
    tab.type("Today's takings ($)", "-5")
    tab.click("Save takings")
    expect tab.is_visible("Enter an amount from 0 to 1,000,000.")
    tab.type("Today's takings ($)", "120.5")
    tab.click("Save takings")
    steps = [
      ("Enter Monday", "80"), ("Enter Tuesday", "70"), ("Edit Monday", "90"), ("Edit Tuesday", ""),
    ]
    for (button, amount) in steps {
      tab.click(button)
      tab.type("Takings ($)", amount)
      tab.click("Save")
    }

    kill()
    start([])
    tab.reload()
    expect tab.texts(css(".took")) == ["$90.00", "$120.50"]
    expect tab.is_visible("Enter Tuesday") and not tab.is_visible("Enter Thursday")
    expect tab.is_visible("Lend Thursday")
    expect not tab.is_visible("Lend Tuesday") and not tab.is_visible("Lend Wednesday")
  })
}

test "spaces alone aren't saved as a day's takings, but do clear them" with test_tabs {
  play(() => {
    tab = open_shop().ann.open_tab("/week")
    tab.type("Today's takings ($)", "   ")
    tab.click("Save takings")
    expect tab.is_visible("Enter an amount.")
      and not tab.is_visible("Your takings have been saved.")

    tab.type("Today's takings ($)", "100")
    tab.click("Save takings")
    expect tab.texts(css(".headline dd"))[0] == "$30.00" and not tab.is_visible("Enter an amount.")
    tab.type("Today's takings ($)", each("", "   "))
    tab.click("Save takings")
    expect tab.texts(css(".headline dd"))[0] == "$0.00" and tab.count(css(".took")) == 0
    expect not tab.is_visible("Enter an amount.")
  })
}

test "whatever is typed for a day with no takings, it's called saved just when it's stored"
    with test_tabs {
  play(() => {
    tab = open_shop().ann.open_tab("/week")
    (field, button) = each(("Today's takings ($)", "Save takings"), ("Takings ($)", "Save"))
    if button == "Save" { tab.click("Enter Monday") }
    tab.type(field, each("", " ", "\t", "\u{a0}", "\u{3000}", "\u{200b}", ".", "0", " 5 "))
    tab.click(button)
    is_stored = tab.count(css(".took")) == 1
    expect tab.is_visible("Your takings have been saved.") == is_stored
    expect (tab.count(css(".field-error, .form-error")) == 0) == is_stored
  })
}

test "takings are saved, whatever the network does" with test_tabs {
  play(() => {
    tab = open_shop().ann.open_tab("/week")
    tab.type("Today's takings ($)", "120")
    tab.set_network(each(:lost_request(1), :lost_reply(1), :repeat(5s)))
    tab.click("Save takings")
    wait(45s)
    expect tab.texts(css(".took")) == ["$120.00"] and tab.count(css(".form-error")) == 0
  })
}

test "each day says where the barber is, and who has their chair" with test_tabs {
  play(() => {
    Cast { ann, bo, cy, window, door, .. } = open_shop()
    lend(ann, window, march(1), cy)
    took(cy, window, march(1), 150)
    for day in [2, 3] { lend(bo, door, march(day), ann) }
    lend(ann, window, march(3), cy)
    tab = ann.open_tab("/week")
    for day in ["Thursday", "Friday"] {
      tab.click("Lend {day}")
      tab.click("Offer my chair")
    }

    tab.click("Withdraw Friday")
    expect tab.texts(css(".whereabouts")) == [
      "Cy has your chair", "Bo's guest in Door", "Bo's guest in Door · Cy has your chair",
      "Window · Your chair is on offer", "Window", "Window", "Window",
    ]
    expect tab.count(css(".took")) == 0 and not tab.is_visible("Save takings")

    expect tab.texts(css(".bill-card h2, .booking h2")) == ["Your chair, Window", "Booked in Door"]

    tab.click("Previous week")
    expect tab.is_visible("Feb 22 to Feb 28, 2027")
      and tab.is_visible("You have no chair this week.")
  })
}

test "a guest reads the terms until their day has come, and then their bill" with test_tabs {
  play(() => {
    Cast { ann, bo, cy, window, .. } = open_shop()
    lend(ann, window, march(1), cy)
    took(cy, window, march(1), 400)
    lend(ann, window, march(5), bo)
    monday = bo.open_tab("/week")
    expect monday.texts(css(".bill-card h2")) == ["Your chair, Door"]
    expect monday.texts(css(".whereabouts"))[4] == "Ann's guest in Window"
    expect monday.texts(css(".booking > *")) == [
      "Booked in Window",
      "The rent is 30% of takings, up to $200.00 a chair.",
      "You'll see your bill once your first day there has come.",
    ]
    monday.close()

    wait(96h)
    friday = bo.open_tab("/week")
    expect friday.texts(css(".bill-card h2, .booking h2"))
      == ["Your chair, Door", "As Ann's guest in Window"]
    expect friday.texts(css(".headline dd"))[2..] == ["$0.00", "$266.67"]
    expect friday.texts(css(".legend span"))[1..]
      == ["Rent $0.00 of $80.00", "Guests cover $120.00 of $200.00"]
  })
}

test "the first and last weeks of the calendar can be opened" {
  play(() => {
    day = Date.parse(each("0000-01-01", "9999-12-31"))
    expect not open_shop().ann.send(Server.diary.for_week(day)).entries.is_empty()
  })
}

test "the card follows a barber to the ceiling, and back down as a guest pays toward it"
    with test_tabs {
  play(() => {
    Cast { owner, ann, cy, window, .. } = open_shop()
    lend(ann, window, march(2), cy)
    wait(48h)
    took(ann, window, march(1), 500)
    tab = ann.open_tab("/week")
    expect headline(tab) == "You owe | $150.00 | To take before the rest is yours | $166.67"
    expect tab.texts(css(".legend span")) == ["Rent $150.00 of $200.00"]

    took(cy, window, march(2), 100)
    wait(5s)
    expect headline(tab) == "You owe | $150.00 | To take before the rest is yours | $66.67"
    expect tab.texts(css(".legend span"))
      == ["Rent $150.00 of $170.00", "Guests cover $30.00 of $200.00"]
    expect tab.attribute(css(".bar .own"), "style") == "width: 75%;"
    expect tab.attribute(css(".bar .guests"), "style") == "width: 15%;"
    expect headline(cy.open_tab("/week"))
      == "You owe | $30.00 | To take before the rest is yours | $566.67"

    tab.type("Today's takings ($)", "300")
    tab.click("Save takings")
    expect headline(tab) == "You owe | $170.00 | You've reached the ceiling | The rest is yours"

    owner.send(paying(ann, 170))
    took(cy, window, march(2), 150, was: 100)
    tab.close()
    wait(168h)
    last_week = ann.open_tab("/week?day=2027-03-01")
    expect headline(last_week) == "The shop owes you | $15.00 | You kept | $645.00"
    expect last_week.is_visible(
      "You've taken $800.00, and the shop's cut is 30%. You've paid $170.00."
    )
  })
}

test "an owner's own week has none of the barbers' bills" with test_tabs {
  play(() => { expect headline(open_shop().owner.open_tab("/week")) == "" })
}

fn headline(tab: BrowserTab) -> Text { tab.texts(css(".headline dt, .headline dd")).join(" | ") }
