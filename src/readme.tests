// The example in README.md, step by step.
import test_tabs { BrowserTab, css, open_tab }
import server/scenarios { checkpoint, wait }
import ./main { play }
import ./scenes { mailed_code, sign_in_by_form }

const weekdays = ["Monday", "Tuesday", "Wednesday", "Thursday", "Friday", "Saturday", "Sunday"]

// Returns their tab, once they've signed in.
fn invite_by_form(office: BrowserTab, name: Str) -> BrowserTab {
  (since, address) = (checkpoint(), name.lower_ascii())
  office.type("Their name", name)
  office.type("Their email", "{address}@example.com")
  office.click("Invite")
  tab = open_tab("/reset#{mailed_code(address, since)}", browser: name)
  tab.type("Password", "a-password")
  tab.click("Set password")
  tab.click("Sign in with it")
  sign_in_by_form(tab, address, "a-password")
  tab
}

// A visible page refreshes itself about twice a minute, which is too much to simulate for a day.
fn come_back_tomorrow(tabs: [BrowserTab]) {
  for tab in tabs { tab.hide() }
  wait(24h)
  for tab in tabs { tab.show() }
  wait(5s)
}

test "the example runs as shown on a Monday, a Tuesday and a Sunday" with scenarios, test_tabs {
  set_time_limit(2m)
  today = each(0, 1, 6)
  play(() => {
    wait(24h * today)
    office = open_tab("/")
    sign_in_by_form(office, "owner", "a-password")
    office.click("Setup")
    office.type("Shop's cut (%)", "30")
    office.type("Weekly ceiling ($)", "200")
    office.click("Save terms")

    office.click("People")
    (ann, cy) = (invite_by_form(office, "Ann"), invite_by_form(office, "Cy"))

    office.click("Setup")
    office.type("New chair", "Window")
    office.click("Add chair")
    office.click("Choose a barber for Window")
    office.type("Regular barber", "Ann")
    office.click("Save")

    wait(5s)
    ann.click("Lend {weekdays[today]}")
    ann.click("Offer my chair")
    cy.click("Lent days")
    cy.click("Take Window on {weekdays[today]}, Mar {today + 1}")
    cy.click("Take it")

    cy.click("My week")
    cy.type("Today's takings ($)", "150")
    cy.click("Save takings")
    if today == 0 { come_back_tomorrow([office, ann, cy]) }
    ann.click(if today == 0 { "Enter Tuesday" } else { "Enter Monday" })
    ann.type("Takings ($)", "900")
    ann.click("Save")

    office.click("Bills")
    expect office.texts(css("tbody td")).chunks(6).map(cells => cells[1..].join(" | ")) == [
      "Ann | Window | $900.00 | $155.00 | $155.00 owed",
      "Cy | Window Guest | $150.00 | $45.00 | $45.00 owed",
    ]
    expect ann.texts(css(".legend span"))[0] == "Rent $155.00 of $155.00"
    expect cy.texts(css(".legend span")) == ["Rent $45.00 of $200.00"]
  })
}
