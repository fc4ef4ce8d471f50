import test_tabs { css }
import server/scenarios { wait }
import ./main { play }
import ./scenes { Cast, id_of, march, open_shop }
import ./people

with scenarios

test "the owner adds, renames, gives out, empties and removes chairs" with test_tabs {
  play(() => {
    tab = open_shop().owner.open_tab("/setup")
    for name in ["Bakc", "Spare"] {
      tab.type("New chair", name)
      tab.click("Add chair")
    }

    tab.click("Manage Bakc")
    tab.click("Rename")
    tab.type("Chair's name", "Back")
    tab.click("Save")
    for (chair, barber) in [("Back", "Cy"), ("Door", "Nobody")] {
      tab.click("Choose a barber for {chair}")
      tab.type("Regular barber", barber)
      tab.click("Save")
    }

    tab.click("Manage Spare")
    tab.click("Remove")
    expect tab.texts(css(".regulars")) == ["Ann", "Bo, then empty from next week", "Cy"]
  })
}

const anns_warning =
  "Ann won't be able to enter this week's takings in Window, even for days already worked."

test "the owner is warned before taking a chair from its barber this week" with test_tabs {
  play(() => {
    owner = open_shop().owner
    wait(48h)
    tab = owner.open_tab("/setup")
    tab.click("Choose a barber for Window")
    (this_week, next_week) = ("This week, from Mar 1", "Next week, from Mar 8")
    steps = [
      ("Starting", this_week, false), ("Regular barber", "Nobody", true),
      ("Regular barber", "Ann", false), ("Regular barber", "Cy", true),
      ("Starting", next_week, false), ("Starting", this_week, true),
    ]
    for (field, choice, is_warned) in steps {
      tab.type(field, choice)
      expect tab.is_visible(anns_warning) == is_warned
    }

    tab.click("Save")
    expect tab.texts(css(".regulars")) == ["Cy", "Bo"]
  })
}

test "there's no warning for a chair that's empty this week" with test_tabs {
  play(() => {
    Cast { owner, ann, window, .. } = open_shop()
    scenes.assign(owner, window, none, march(1))
    scenes.assign(owner, window, id_of(ann), march(8))
    tab = owner.open_tab("/setup")
    tab.click("Choose a barber for Window")
    tab.type("Regular barber", "Cy")
    for week in ["Next week, from Mar 8", "This week, from Mar 1"] {
      tab.type("Starting", week)
      expect tab.count(css("dialog .alert")) == 0
    }
  })
}

test "the owner is warned even if the form opens with someone else chosen" with test_tabs {
  play(() => {
    Cast { owner, ann, cy, window, .. } = open_shop()
    match each("is replaced next week", "is disabled") {
      "is disabled" => owner.send(Server.people.set_disabled(id_of(ann), true))
      else => scenes.assign(owner, window, id_of(cy), march(8))
    }

    tab = owner.open_tab("/setup")
    tab.click("Choose a barber for Window")
    tab.type("Starting", "This week, from Mar 1")
    expect tab.is_visible(anns_warning)
  })
}

test "a change for next week isn't saved unwarned once that week has begun" with test_tabs {
  play(() => {
    owner = open_shop().owner
    wait(158h + 58m)
    tab = owner.open_tab("/setup")
    tab.click("Choose a barber for Window")
    tab.type("Regular barber", "Cy")
    wait(3m)
    tab.click("Save")
    expect tab.has_text(css("body"), "has changed since")
    expect tab.texts(css(".regulars")) == ["Ann", "Bo"]

    tab.type("Regular barber", "Cy")
    tab.type("Starting", "This week, from Mar 8")
    expect tab.is_visible(anns_warning)
  })
}

test "a barber gets another chair only from the week that they leave their own" {
  play(() => {
    Cast { owner, ann, window, door, .. } = open_shop()
    scenes.assign(owner, window, none, march(8))
    expect scenes.assign(owner, door, id_of(ann), march(1)) fails e
      and e.message == "Ann has Window. Empty that chair first."
    scenes.assign(owner, door, id_of(ann), march(8))
  })
}

test "a chair isn't given to someone who has left, or removed once it has had a barber" {
  play(() => {
    Cast { owner, cy, window, .. } = open_shop()
    cy_id = id_of(cy)
    owner.send(Server.people.set_disabled(cy_id, true))
    for id in [cy_id, Text("nobody")] {
      expect scenes.assign(owner, window, id, march(8)) fails e
        and e.message == "That barber is no longer at the shop."
    }

    expect owner.send(Server.chairs.remove(window)) fails e and e.message.contains("Leave it empty")
  })
}

test "an invitation isn't withdrawn while its barber has a chair" {
  play(() => {
    Cast { owner, window, .. } = open_shop()
    di = scenes.invite(owner, "Di")
    scenes.assign(owner, window, di.id, march(8))
    expect owner.send(Server.people.withdraw(di.id)) fails e and e.message.contains("given a chair")
    scenes.assign(owner, window, none, march(8))
    owner.send(Server.people.withdraw(di.id))
  })
}
