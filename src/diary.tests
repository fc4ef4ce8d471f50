import test_tabs { css }
import server/scenarios { kill, start, wait }
import ./main { play }
import ./scenes { Cast, lend, march, open_shop, took }

with scenarios

test "a barber enters, corrects and clears takings, which outlast a restart" with test_tabs {
  play(() => {
    ann = open_shop().ann
    wait(48h)
    tab = ann.open_tab("/week")
    tab.type("Today's takings ($)", "-5")
    tab.click("Save takings")
    expect tab.is_visible("Enter an amount from 0 to 1,000,000.")
    tab.type("Today's takings ($)", "120.5")
    tab.click("Save takings")
    steps = [
      ("Enter Monday", "80"), ("Enter Tuesday", "70"), ("Edit Monday", "90"), ("Edit Tuesday", ""),
    ]
    for (button, amount) in steps {
      tab.click(button)
      tab.type("Takings ($)", amount)
      tab.click("Save")
    }

    kill()
    start([])
    tab.reload()
    expect tab.texts(css(".took")) == ["$90.00", "$120.50"]
    expect tab.is_visible("Enter Tuesday") and not tab.is_visible("Enter Thursday")
    expect tab.is_visible("Lend Thursday")
    expect not tab.is_visible("Lend Tuesday") and not tab.is_visible("Lend Wednesday")
  })
}

test "takings are saved, whatever the network does" with test_tabs {
  play(() => {
    tab = open_shop().ann.open_tab("/week")
    tab.type("Today's takings ($)", "120")
    tab.set_network(each(:lost_request(1), :lost_reply(1), :repeat(5s)))
    tab.click("Save takings")
    wait(45s)
    expect tab.texts(css(".took")) == ["$120.00"] and tab.count(css(".form-error")) == 0
  })
}

test "each day says where the barber is, and who has their chair" with test_tabs {
  play(() => {
    Cast { ann, bo, cy, window, door, .. } = open_shop()
    lend(ann, window, march(1), cy)
    took(cy, window, march(1), 150)
    for day in [2, 3] { lend(bo, door, march(day), ann) }
    lend(ann, window, march(3), cy)
    tab = ann.open_tab("/week")
    for day in ["Thursday", "Friday"] {
      tab.click("Lend {day}")
      tab.click("Offer my chair")
    }

    tab.click("Withdraw Friday")
    expect tab.texts(css(".whereabouts")) == [
      "Cy has your chair", "Bo's guest in Door", "Bo's guest in Door · Cy has your chair",
      "Window · Your chair is on offer", "Window", "Window", "Window",
    ]
    expect tab.count(css(".took")) == 0 and not tab.is_visible("Save takings")

    tab.click("Previous week")
    expect tab.is_visible("Feb 22 to Feb 28, 2027")
      and tab.is_visible("You have no chair this week.")
  })
}

test "the first and last weeks of the calendar can be opened" {
  play(() => {
    day = Date.parse(each("0000-01-01", "9999-12-31"))
    expect not open_shop().ann.send(Server.diary.for_week(day)).entries.is_empty()
  })
}
