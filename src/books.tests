import calls { Edit }
import csv
import test_tabs { css }
import server/scenarios { TestClient, wait }
import ./account
import ./main { play }
import ./scenes { Cast, busy_shop, march, open_shop, paying, shown_lines, signed_in, took }
import ./shop

with scenarios

test "the owner sees every bill and their totals, and a barber only their own" with test_tabs {
  play(() => {
    Cast { owner, bo, .. } = busy_shop()
    office = owner.open_tab("/bills")
    expect office.texts(css("tbody td")).chunks(6).map(cells => cells.join(" | ")) == [
      "Mar 8, 2027 | Ann | Window | $100.00 | $30.00 | $30.00 owed",
      "Mar 1, 2027 | Ann | Window | $900.00 | $155.00 | $45.00 to refund",
      "Mar 1, 2027 | Cy | Window Guest | $150.00 | $45.00 | $45.00 owed",
      "Mar 1, 2027 | Bo | Door | $400.00 | $120.00 | Nothing due",
    ]
    expect office.texts(css(".stats dd")) == ["$1,550.00", "$350.00", "$320.00", "$75.00", "$45.00"]
    office.click("To settle")
    expect office.texts(css(".balance")) == ["$30.00 owed", "$45.00 to refund", "$45.00 owed"]

    expect bo.open_tab("/bills").texts(css(".stats dd"))
      == ["$400.00", "$120.00", "$120.00", "$0.00"]
  })
}

test "an old bill is no longer recent, but still has to be settled" {
  play(() => {
    _ = busy_shop()
    wait(24h * 84)
    owner = signed_in("owner")
    expect Period.all.map(period => owner.send(Server.books.list(period)).size) == [3, 1, 4]
  })
}

test "a bill from March 1 is under the last 3 months until May 30" with test_tabs {
  play(() => {
    Cast { ann, window, .. } = open_shop()
    took(ann, window, march(1), 100)
    (days_later, today, is_recent) = each((90, "2027-05-30", true), (91, "2027-05-31", false))
    wait(24h * days_later)
    returning = signed_in("Ann")
    expect "{returning.send(Server.shop.overview()).today}" == today
    tab = returning.open_tab("/bills")
    for (period, has_it) in [
      ("To settle", true),
      ("Last 3 months", is_recent),
      ("All time", true),
    ] {
      tab.click(period)
      expect tab.texts(css(".balance")).join("") == if has_it { "$30.00 owed" } else { "" }
    }
  })
}

test "a statement has only its own barber's days, and no other barber can read it" {
  play(() => {
    Cast { owner, ann, bo, cy, .. } = busy_shop()
    reading = Server.books.statement(cy.send(Server.books.list(:ever))[0].id)
    expect owner.send(reading).days == [DayTakings { day: march(3), amount: 150 }]
    for other in [ann, bo] { expect other.send(reading) fails e and e.kind is :not_found }
  })
}

test "a barber's statement shows the working, and has none of the owner's buttons" with test_tabs {
  play(() => {
    tab = busy_shop().ann.open_tab("/bills")
    tab.click("Mar 1, 2027")
    expect tab.texts(css(".sums dt, .sums dd")).chunks(2).map(line => line.join(": ")) == [
      "Monday, Mar 1: $500.00", "Tuesday, Mar 2: $400.00", "Takings: $900.00",
      "The shop's 30%: $270.00", "The chair's ceiling: $200.00", "Less guests' rent: −$45.00",
      "Ceiling: $155.00", "Rent, the lower of the two: $155.00",
    ]
    expect tab.texts(css(".payment, .balance")) == ["$45.00 to refund", "$200.00 paid"]
    expect tab.count(css("main button")) == 0
  })
}

test "the owner takes a bill in two payments, and strikes one out" with test_tabs {
  play(() => {
    tab = busy_shop().owner.open_tab("/bills")
    tab.click("Mar 8, 2027")
    tab.type("Amount ($)", "10")
    tab.click("Record payment")
    expect tab.value("Amount ($)") == "20.00"
    tab.click("Record payment")
    expect tab.texts(css(".payment, .balance")) == ["Nothing due", "$10.00 paid", "$20.00 paid"]
    tab.click("Strike out $10.00 paid")
    tab.click("Strike it out")
    expect tab.texts(css(".payment, .balance")) == ["$10.00 owed", "$20.00 paid"]
  })
}

test "the totals are of the bills that the search finds" with test_tabs {
  play(() => {
    tab = busy_shop().owner.open_tab("/bills")
    tab.type(css("input[type=search]"), "Ann")
    wait(1s)
    expect tab.texts(css(".stats dd")) == ["$1,000.00", "$185.00", "$200.00", "$30.00", "$45.00"]
  })
}

test "each person is reminded of their own unsettled bills from earlier weeks" with test_tabs {
  play(() => {
    Cast { owner, ann, bo, cy, .. } = busy_shop()
    expect reminder(ann, "/week") == "From earlier weeks, $45.00 is to be refunded."
    expect reminder(cy, "/week") == "From earlier weeks, $45.00 is still owed."
    expect reminder(owner, "/floor")
      == "From earlier weeks, $45.00 is still owed and $45.00 is to be refunded."
    expect reminder(bo, "/week") == "" and reminder(owner, "/week") == ""
  })
}

fn reminder(person: TestClient, address: Str) -> Text {
  person.open_tab(address).texts(css(".alert")).join("").replace(" See the bills", "")
}

test "a barber downloads their bills" with test_tabs {
  play(() => {
    tab = busy_shop().ann.open_tab("/bills")
    tab.click("Download")
    rows = csv.rows(tab.downloads()[0].text(), ',')
    expect rows[1..].map(cells => cells.join(",")) == [
      "2027-03-08,Ann,Window,,100.00,30.00,0.00,30.00,No",
      "2027-03-01,Ann,Window,,900.00,155.00,200.00,-45.00,No",
    ]
  })
}

fn download_of(person: TestClient) -> Text {
  tab = person.open_tab("/bills")
  tab.click("Download")
  tab.downloads()[0].text()
}

test "a name stays in one cell of the download, and isn't run as a formula" with test_tabs {
  play(() => {
    Cast { owner, ann, bo, window, door, .. } = open_shop()
    _ = ann.send(Server.account.rename(Edit.of("Ann", `Lee, Ann "Red"`)))
    _ = bo.send(Server.account.rename(Edit.of("Bo", "=1+1")))
    took(ann, window, march(1), 100)
    took(bo, door, march(1), 100)
    rows = csv.rows(download_of(owner), ',')
    expect rows.map(cells => cells.size) == [9, 9, 9]
    expect rows[1..].map(cells => cells.join(" | ")) == [
      `2027-03-01 | Lee, Ann "Red" | Window |  | 100.00 | 30.00 | 0.00 | 30.00 | No`,
      "2027-03-01 | '=1+1 | Door |  | 100.00 | 30.00 | 0.00 | 30.00 | No",
    ]
  })
}

test "a new currency changes the symbol, and converts nothing" with test_tabs {
  play(() => {
    Cast { owner, ann, window, .. } = open_shop()
    took(ann, window, march(1), 1_234.56)
    owner.send(paying(ann, 50))
    in_dollars = download_of(owner)
    office = owner.open_tab("/setup")
    office.type("Currency", "Euros (€)")
    office.click("Save details")

    expect ann.open_tab("/bills").texts(css("tbody td"))
      == ["Mar 1, 2027", "Window", "€1,234.56", "€200.00", "€150.00 owed"]
    expect shown_lines(ann.open_tab("/week"))
      == ["Ann | Ann's takings in Window on Monday, from nothing to €1,234.56 | "]
    expect download_of(owner) == in_dollars
  })
}
