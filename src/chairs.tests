import test_tabs { css }
import server/scenarios
import ./account { signed_in }
import ./main { play }
import ./scenes { Cast, id_of, march, open_shop }
import ./people

with scenarios

test "two chairs can't have the same name" {
  play(() => {
    owner = signed_in("owner")
    _ = owner.send(Server.chairs.add("Window"))
    expect owner.send(Server.chairs.add(" window")) fails e
      and e.message == "There's already a chair with that name."
  })
}

test "the owner adds, renames, gives out, empties and removes chairs" with test_tabs {
  play(() => {
    tab = open_shop().owner.open_tab("/setup")
    for name in ["Bakc", "Spare"] {
      tab.type("New chair", name)
      tab.click("Add chair")
    }

    tab.click("Manage Bakc")
    tab.click("Rename")
    tab.type("Chair's name", "Back")
    tab.click("Save")
    for (chair, barber) in [("Back", "Cy"), ("Door", "Nobody")] {
      tab.click("Choose a barber for {chair}")
      tab.type("Regular barber", barber)
      tab.click("Save")
    }

    tab.click("Manage Spare")
    tab.click("Remove")
    expect tab.texts(css(".regulars")) == ["Ann", "Bo, then empty from next week", "Cy"]
  })
}

test "a barber gets another chair only from the week that they leave their own" {
  play(() => {
    Cast { owner, ann, window, door, .. } = open_shop()
    scenes.assign(owner, window, none, march(8))
    expect scenes.assign(owner, door, id_of(ann), march(1)) fails e
      and e.message == "Ann has Window. Empty that chair first."
    scenes.assign(owner, door, id_of(ann), march(8))
  })
}

test "a chair isn't given to someone who has left, or removed once it has had a barber" {
  play(() => {
    Cast { owner, cy, window, .. } = open_shop()
    cy_id = id_of(cy)
    owner.send(Server.people.set_disabled(cy_id, true))
    for id in [cy_id, Text("nobody")] {
      expect scenes.assign(owner, window, id, march(8)) fails e
        and e.message == "That barber is no longer at the shop."
    }

    expect owner.send(Server.chairs.remove(window)) fails e and e.message.contains("Leave it empty")
  })
}

test "an invitation isn't withdrawn while its barber has a chair" {
  play(() => {
    Cast { owner, window, .. } = open_shop()
    owner.send(Server.people.invite("Di", "di@example.com", :barber))
    di = copy owner.send(Server.people.list()).filter(it => it.is_invited)[0]
    scenes.assign(owner, window, di.id, march(8))
    expect owner.send(Server.people.withdraw(di.id)) fails e and e.message.contains("given a chair")
    scenes.assign(owner, window, none, march(8))
    owner.send(Server.people.withdraw(di.id))
  })
}
