// The names of people and of chairs.
import calls { Edit }
import tasks
import test_tabs { css }
import unicode
import server/scenarios { TestClient, start }
import ./account
import ./chairs
import ./main { keyed, play, play_in }
import ./people
import ./scenes { Cast, joined, march, open_shop, signed_in, took }
import ./state { State }

with scenarios

const someone_has_it = "Someone else already has that name."
const chair_has_it = "There's already a chair with that name."
const is_blank = "That name would look blank."
const turns_around = "A name can't have a character that controls the direction of text."

// Returns why the call was refused, or "" if it wasn't.
fn refusal_of<T: Owned>(caller: TestClient, call: calls.ExportCall<T>) -> Text {
  _ = caller.send(call) catch e { return e.message }
  ""
}

fn names(owner: TestClient) -> List<Text> { owner.send(Server.people.list()).map(it => it.name) }

fn renaming(person: TestClient, name: Str) -> Text {
  refusal_of(person, Server.account.rename(Edit.of(person.send(Server.account.me()).name, name)))
}

fn renaming_chair(owner: TestClient, position: Int, name: Str) -> Text {
  chair = copy owner.send(Server.chairs.list())[position]
  refusal_of(owner, Server.chairs.rename(chair.id, Edit.of(chair.name, name)))
}

test "someone changes the name that the shop sees" with test_tabs {
  play(() => {
    owner = signed_in("owner")
    tab = owner.open_tab("/account")
    tab.type("Your name", "Olga")
    tab.click("Save name")
    expect owner.send(Server.account.me()).name == "Olga"
  })
}

// ## A name that's in use

test "nobody is renamed or invited to a name that someone else has" {
  play(() => {
    (owner, (ann, ann_id), (bo, _)) = (signed_in("owner"), joined("Ann"), joined("Bo"))
    expect bo.send(Server.account.rename(Edit.of("Bo", "ann"))) fails e
      and e.message == someone_has_it
    inviting = Server.people.invite("Ann", "new@example.com", :barber)
    expect owner.send(inviting) fails e and e.message == someone_has_it
    expect ann.send(Server.account.rename(Edit.of("Ann", "ANN"))) == "ANN"
    for _ in 0..2 {
      owner.send(Server.people.invite("Di", "di@example.com", :barber))
    }

    owner.send(Server.people.set_disabled(ann_id, true))
    expect owner.send(inviting) fails e and e.message == someone_has_it
    expect names(owner).sorted() == ["ANN", "Bo", "Di", "Owner"]
  })
}

test "two chairs can't have the same name" {
  play(() => {
    owner = signed_in("owner")
    _ = owner.send(Server.chairs.add("Window"))
    expect owner.send(Server.chairs.add(" window")) fails e and e.message == chair_has_it
  })
}

test "someone who is refused a name is told why" with test_tabs {
  play(() => {
    tab = joined("ann").0.open_tab("/account")
    tab.type("Your name", " owner")
    tab.click("Save name")
    expect tab.texts(css(".form-error")) == [someone_has_it]
  })
}

test "of two barbers who ask for one name at once, just one gets it" {
  play(() => {
    (old_names, owner) = (["Ann", "Bo"], signed_in("owner"))
    racers = old_names.map(name => joined(name).0)
    simulate(only: [], () => {
      replies = tasks.map_index(2, i => {
        racers[i].post_call(Server.account.rename(Edit.of(old_names[i], "Sam")))
      })

      expect replies.count(reply => reply.status() == 200) == 1
      expect names(owner).count(name => name == "Sam") == 1
    })
  })
}

test "each owner that the server's settings add gets a name of their own" {
  play(() => {
    for name in ["second", "third"] { start(["ADMIN_EMAIL={name}@example.com"]) }
    expect names(signed_in("third")).sorted() == ["Owner", "Owner 2", "Owner 3"]
  })
}

// ## How a name looks, and its length

test "nobody gets a name that looks like another's, or blank, or that turns text around" {
  play(() => {
    Cast { owner, ann, bo, .. } = open_shop()
    expect renaming(ann, "Ann Lee") == ""
    refused: List<(Text, Text)> = [
      ("Ann  Lee", someone_has_it), ("Ann\u{a0}Lee", someone_has_it),
      ("Ann Lee\u{200b}", someone_has_it), ("\u{ad}", is_blank), ("\u{200e}", is_blank),
      ("Bo\u{202e}", turns_around),
    ]
    for (name, why) in refused {
      expect renaming(bo, name) == why
      expect refusal_of(owner, Server.people.invite(name, "new@example.com", :barber)) == why
    }

    for name in ["AnnLee", "Ánn Lee", "Bo\u{200c}Li"] {
      expect renaming(bo, name) == "" and bo.send(Server.account.me()).name == name
    }
  })
}

test "nor does a chair" {
  play(() => {
    owner = open_shop().owner
    _ = owner.send(Server.chairs.add("Back wall"))
    (name, why) =
      each(("Back  wall", chair_has_it), ("\u{ad}", is_blank), ("Door\u{202e}", turns_around))
    expect refusal_of(owner, Server.chairs.add(name)) == why
    expect renaming_chair(owner, 1, name) == why
  })
}

// A name's type refuses a zero-width space alone, so only a form can try that.
test "each form says why a name is refused" with test_tabs {
  play(() => {
    (name, why) = each(("\u{200b}", is_blank), ("\u{200e}", is_blank), ("Bo\u{202e}", turns_around))
    tab = signed_in("owner").open_tab("/people")
    tab.type("Their email", "new@example.com")
    forms = [
      ("/people", "Their name", "Invite"), ("/account", "Your name", "Save name"),
      ("/setup", "New chair", "Add chair"),
    ]
    for (address, field, button) in forms {
      if tab.address() != address { tab.visit(address) }
      tab.type(field, name)
      tab.click(button)
      expect tab.texts(css(".field-error, .form-error")) == [why]
    }
  })
}

test "a chair's name can have 30 letters, and a person's 100" with test_tabs {
  play(() => {
    (address, field, button, most) =
      each(("/setup", "New chair", "Add chair", 30), ("/account", "Your name", "Save name", 100))
    owner = signed_in("owner")
    tab = owner.open_tab(address)
    tab.type(field, "é".repeat(most + 1))
    tab.click(button)
    expect tab.is_visible("Enter a name of up to {most} characters.")
    expect all_names(owner) == ["Owner"]
    tab.type(field, "é".repeat(most))
    tab.click(button)
    expect all_names(owner).last() == "é".repeat(most)
  })
}

// The people's, and then the chairs'.
fn all_names(owner: TestClient) -> List<Text> {
  names(owner) + owner.send(Server.chairs.list()).map(it => Text(it.name))
}

// ## Names from before these rules

test "names that already clash can be saved again" {
  var db = State {}
  for id in ["one", "other"] { db.names.put(id, "Ann") }
  expect account.set_name(edit db, "one", "Ann") succeeds
  expect account.set_name(edit db, "new", "Ann") fails _
}

// The release before these rules saved this. In `open_shop`, Ann and Bo had each become Ann Lee, Cy
// had turned his name around, and there were two more chairs, the first of them Cy's.
const lookalike_shop = embed "../test/lookalike_shop/"

test "names that an older release saved stay, and may be kept" {
  play_in(lookalike_shop, () => {
    owner = signed_in("owner")
    saved: List<Text> = ["Ann Lee", "Ann  Lee", "Cy\u{202e}"]
    expect names(owner)[1..] == saved
    plans = owner.send(Server.chairs.list())
    expect plans.map(it => it.name) == ["Window", "Door", "Back wall", "Back  wall"]
    for i, address in ["Ann", "Bo", "Cy"] {
      barber = signed_in(address)
      expect renaming(keyed(barber, "keep"), saved[i]) == ""
      took(keyed(barber, "enter"), plans[i].id, march(1), 100)
    }

    expect renaming_chair(keyed(owner, "keep"), 3, "Back  wall") == ""
    expect scenes.owed(owner)
      == ["Ann Lee in Window: 30.00", "Ann  Lee in Door: 30.00", "Cy\u{202e} in Back wall: 30.00"]

    // Keeping a name isn't taking the other's spelling of it, or a new one with the same fault.
    (bo, cy) = (signed_in("Bo"), signed_in("Cy"))
    expect renaming(keyed(bo, "take"), "Ann Lee") == someone_has_it
    expect renaming_chair(keyed(owner, "take"), 3, "Back wall") == chair_has_it
    expect renaming(keyed(cy, "respell"), "CY\u{202e}") == turns_around
    expect renaming(keyed(cy, "mend"), "Cy") == ""
  })
}

// ## Every such character
// The rules are proved, but they trust these functions.

fn having(property: Str) -> List<Char> {
  ranges = unicode.property_ranges(property) else panic("Unicode has that property")
  var found = List<Char>()
  for ends in ranges.chunks(2) {
    for code in ends[0]..=ends[1] {
      if Char.of(code) is some(c) { found.push(c) }
    }
  }

  found
}

test "no ignorable character sets a name apart, or keeps it from looking blank" {
  ignorable = having("Default_Ignorable_Code_Point")
  expect ignorable.size == 4174
  for c in ignorable {
    expect spelling.key("{c} Zoe{c}\u{308} {c} L{c}ee{c}") == "zoë lee"
    expect looks_blank("{c} {c}")
  }
}

test "any run of spaces counts as one, and not as none" {
  for one in having("White_Space") {
    expect spelling.key("Ann{one}Lee") == "ann lee"
    for other in having("White_Space") {
      expect spelling.key("{one}Ann{one}{other}Lee{other}") == "ann lee"
      expect looks_blank("{one}{other}")
    }
  }
}

test "just the characters that control direction turn text around" {
  expect having("Assigned").filter(controls_direction) == having("Bidi_Control")
  expect turns_text("B\u{2067}o") and not turns_text("שרה") and not looks_blank("שרה")
}
