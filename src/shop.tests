import test_tabs { BrowserTab, css }
import server/scenarios { TestClient, wait }
import ./main { play }
import ./scenes { Cast, closing_week, joined, march, moving_to, signed_in }
import ./bills
import ./floor
import ./lending

with scenarios

test "terms that start next week leave this week's alone" {
  play(() => {
    owner = signed_in("owner")
    scenes.set_terms(owner, 30, 200, march(1))
    scenes.set_terms(owner, 40, 250, march(8))
    (first, second) = (Terms { percent: 30, ceiling: 200 }, Terms { percent: 40, ceiling: 250 })
    expect owner.send(Server.shop.overview()).plan == Plan { this_week: first, next_week: second }
    wait(168h)
    expect owner.send(Server.shop.overview()).plan == Plan { this_week: second, next_week: second }
    for week in [march(1), march(9), march(22)] {
      expect scenes.set_terms(owner, 10, 50, week) fails e
        and e.message == "A change can only start this week or next."
    }
  })
}

test "once a week has takings, its terms can come down but not go up" {
  play(() => {
    Cast { owner, ann, window, .. } = scenes.open_shop()
    scenes.set_terms(owner, 35, 250, march(1))
    scenes.set_terms(owner, 30, 200, march(1))
    scenes.took(ann, window, march(1), 700)
    rises: List<(Percent, Amount)> = [(30, 300), (31, 200), (40, 150), (10, 200.01)]
    for (percent, ceiling) in rises {
      expect scenes.set_terms(owner, percent, ceiling, march(1)) fails e
        and e.message == "This week has takings, so its rent can't go up. Start next week."
    }

    scenes.set_terms(owner, 30, 200, march(1))
    scenes.set_terms(owner, 40, 300, march(8))
    scenes.set_terms(owner, 25, 200, march(1))
    expect ann.send(Server.bills.for_week(march(1)))[0].due == 175
  })
}

test "terms can't be set by a barber, or from a screen that's out of date" {
  play(() => {
    (owner, (ann, _)) = (signed_in("owner"), joined("ann"))
    expect scenes.set_terms(ann, 1, 0, march(1)) fails e and e.kind is :forbidden
    seen = Seen.of(owner.send(Server.shop.overview()).plan)
    scenes.set_terms(owner, 30, 200, march(8))
    late = Server.shop.set_terms(seen, Seen.of(march(1)), 20, 90, march(1))
    expect owner.send(late) fails e and e.code == "changed_elsewhere"
  })
}

test "today is the date in the shop's time zone, which has to be a real one" {
  play(() => {
    owner = signed_in("owner")
    to_hawaii = moving_to(owner, "Pacific/Honolulu")
    expect owner.send(moving_to(owner, "Mars/Olympus")) fails e
      and e.message == "Choose a time zone from the list."
    _ = owner.send(to_hawaii)
    expect "{owner.send(Server.shop.overview()).today}" == "2027-02-28"
  })
}

test "a new time zone can't bring back a week that's over" {
  play(() => {
    owner = scenes.busy_shop().owner
    to_hawaii = moving_to(owner, "Pacific/Honolulu")
    expect owner.send(to_hawaii) fails e
      and e.message == "It's still last week there. Try again tomorrow."
    wait(24h)
    _ = owner.send(to_hawaii)
  })
}

test "a new time zone can't bring back a guest's day that has passed" {
  play(() => {
    Cast { owner, ann, cy, window, .. } = scenes.open_shop()
    scenes.lend(ann, window, march(2), cy)
    giving_back = Server.lending.give_back(Seen.of(cy.send(Server.lending.upcoming())[0].lent))

    // It's Wednesday morning, and still Tuesday in Hawaii.
    wait(48h)
    to_hawaii = moving_to(owner, "Pacific/Honolulu")
    expect owner.send(to_hawaii) fails e
      and e.message == "A lent day that has passed isn't over there yet. Try again later."
    expect cy.send(giving_back) fails e
      and e.message == "That day has come, so ask the owner to free it."

    // The date can go back to a day that wasn't lent.
    wait(24h)
    _ = owner.send(to_hawaii)
    expect owner.send(Server.shop.overview()).today == march(3)
  })
}

test "a new time zone can't put a guest's day back in the future once it has come" {
  play(() => {
    Cast { owner, ann, cy, window, .. } = scenes.open_shop()
    scenes.lend(ann, window, march(2), cy)

    // It's Tuesday morning, and still Monday in Hawaii.
    wait(24h)
    to_hawaii = moving_to(owner, "Pacific/Honolulu")
    expect owner.send(to_hawaii) fails e
      and e.message == "A guest's day that has come hasn't begun there yet. Try again later."
    wait(1h)
    _ = owner.send(to_hawaii)
  })
}

test "a time zone that several rules forbid is refused for the first, and nothing is saved" {
  play(() => {
    Cast { owner, ann, cy, window, .. } = scenes.open_shop()
    for day in [7, 8] { scenes.lend(ann, window, march(day), cy) }
    wait(168h)
    scenes.took(cy, window, march(7), 100)
    owner.send(closing_week(owner))

    details = owner.send(Server.shop.overview()).details
    sharp = Details { ..details, name: "Sharp", time_zone: "Pacific/Honolulu" }
    saving = Server.shop.set_details(Edit.of(details, sharp))
    expect owner.send(saving) fails e
      and e.message == "It's still last week there. Try again tomorrow."
    expect owner.send(Server.shop.overview()).details == details
    wait(1h)
    _ = owner.send(saving)
    shown = owner.send(Server.shop.overview())
    expect shown.details == sharp and shown.today == march(8)
  })
}

test "the owner sets the terms, and is told of a mistake" with test_tabs {
  play(() => {
    tab = signed_in("owner").open_tab("/setup")
    tab.type("Shop's cut (%)", "130")
    tab.type("Weekly ceiling ($)", "200")
    tab.click("Save terms")
    expect tab.is_visible("Enter a whole percentage from 1 to 100.")
    tab.type("Shop's cut (%)", "30")
    tab.click("Save terms")

    // Once there are terms, a change starts next week unless the owner says otherwise.
    tab.type("Weekly ceiling ($)", "1250.5")
    tab.click("Save terms")
    expect tab.texts(css(".sums dd"))
      == ["30% of takings, up to $200.00 a chair", "30% of takings, up to $1,250.50 a chair"]
  })
}

test "the owner is told to start a rise next week, even if a guest has only entered 0"
    with test_tabs {
  play(() => {
    Cast { owner, bo, cy, door, .. } = scenes.open_shop()
    scenes.lend(bo, door, march(1), cy)
    scenes.took(cy, door, march(1), 0)
    tab = owner.open_tab("/setup")
    tab.type("Weekly ceiling ($)", "300")
    tab.type("Starting", "This week, from Mar 1")
    tab.click("Save terms")
    expect tab.is_visible("This week has takings, so its rent can't go up. Start next week.")
    tab.type("Starting", "Next week, from Mar 8")
    tab.click("Save terms")
    expect tab.texts(css(".sums dd"))
      == ["30% of takings, up to $200.00 a chair", "30% of takings, up to $300.00 a chair"]
  })
}

const until_sunday_night = 158h + 58m

test "terms that were filled in before the week turned aren't saved until they've been checked"
    with test_tabs {
  play(() => {
    Cast { owner, ann, window, .. } = scenes.open_shop()
    wait(until_sunday_night)
    tab = owner.open_tab("/setup")
    tab.type("Shop's cut (%)", "40")
    if each(false, true) { tab.type("Starting", "Next week, from Mar 8") }
    wait(3m)
    tab.click("Save terms")
    unchanged = Terms { percent: 30, ceiling: 200 }
    expect owner.send(Server.shop.overview()).plan
      == Plan { this_week: unchanged, next_week: unchanged }
    expect tab.has_text(css("body"), "The week has changed since you began")

    tab.type("Starting", "This week, from Mar 8")
    tab.click("Save terms")
    scenes.took(ann, window, march(8), 100)
    expect ann.send(Server.bills.for_week(march(8)))[0].due == 40
  })
}

test "the owner names the shop, and picks its currency and time zone" with test_tabs {
  play(() => {
    owner = signed_in("owner")
    tab = owner.open_tab("/setup")
    tab.type("Shop's name", "Sharp & Sons")
    tab.type("Currency", "Pounds (£)")
    tab.type("Time zone", "isle of")
    tab.click("Europe/Isle_of_Man")
    tab.click("Save details")
    expect owner.send(Server.shop.overview()).details
      == Details { name: "Sharp & Sons", currency: :pounds, time_zone: "Europe/Isle_of_Man" }
    expect tab.is_visible("Weekly ceiling (£)")
  })
}

// ## However the week turns under the form

// What happens between the owner's typing and their pressing "Save terms".
type Meanwhile =
  | nothing
  | the_page_follows
  | the_page_is_offline
  | they_type_more
  | they_save_details
  | they_assign_a_chair
  | planned_terms_begin

fn let_happen(meanwhile: Meanwhile, tab: BrowserTab) {
  if meanwhile is :nothing { return }
  if meanwhile is :the_page_is_offline | :they_save_details { tab.set_network(:offline) }
  wait(3m)
  match meanwhile {
    :they_type_more => tab.type("Weekly ceiling ($)", "200.00")
    :they_save_details => {
      tab.type("Shop's name", "Sharp & Sons")
      tab.click("Save details")
      tab.set_network(:ok)
      wait(10s)
    }
    :they_assign_a_chair => {
      wait(11m)
      tab.click("Choose a barber for Door")
      tab.click("Save")
      if tab.count(css("dialog[open]")) > 0 { tab.click("Save") }
    }
    else => {}
  }
}

// Returns the first week whose terms are 40%.
fn start_of_forty(owner: TestClient) -> Date? {
  mondays = [march(1), march(8), march(15), march(22)]
  mondays.first_where(week => owner.send(Server.floor.for_week(week)).terms?.percent == 40)
}

test "terms start on the date that the form showed when they were typed, or aren't saved"
    with test_tabs {
  set_time_limit(5m)
  meanwhile = Meanwhile.all[each(0..Meanwhile.all.size)]
  choice = each("", "This week, from Mar 1", "Next week, from Mar 8")
  play(() => {
    owner = scenes.open_shop().owner
    if meanwhile is :planned_terms_begin { scenes.set_terms(owner, 35, 200, march(8)) }
    wait(until_sunday_night)
    tab = owner.open_tab("/setup")
    if choice != "" { tab.type("Starting", choice) }
    tab.type("Shop's cut (%)", "40")
    shown = Date.parse(tab.value("Starting"))
    let_happen(meanwhile, tab)
    tab.click("Save terms")
    tab.set_network(:ok)
    wait(10s)
    expect start_of_forty(owner) == if meanwhile is :nothing { shown } else { none }
    if meanwhile is :nothing { return }

    // They're asked just once, and what they typed is still there.
    expect tab.has_text(css("body"), "has changed since")
    checked = Date.parse(tab.value("Starting"))
    tab.click("Save terms")
    expect checked is not none and start_of_forty(owner) == checked
  })
}

test "a form that's begun after the week has turned is saved at once" with test_tabs {
  play(() => {
    owner = scenes.open_shop().owner
    wait(until_sunday_night)
    tab = owner.open_tab("/setup")
    if each(false, true) {
      tab.type("Starting", "This week, from Mar 1")
      tab.type("Shop's cut (%)", "35")
      tab.click("Save terms")
    }

    wait(3m)
    tab.type("Shop's cut (%)", "40")
    tab.click("Save terms")
    expect start_of_forty(owner) == march(15)
  })
}
