// The names of people and of chairs.
import calls { Edit }
import server/scenarios { TestClient }
import ./account { signed_in }
import ./chairs
import ./main { play, play_on }
import ./people
import ./scenes { Cast, march, open_shop, took }

with scenarios

const someone_has_it = "Someone else already has that name."
const chair_has_it = "There's already a chair with that name."
const is_blank = "That name would look blank."
const turns_text = "A name can't have a character that controls the direction of text."

// Returns why the call was refused, or "" if it wasn't.
fn refusal_of<T: Owned>(caller: TestClient, call: calls.ExportCall<T>) -> Text {
  _ = caller.send(call) catch e { return e.message }
  ""
}

fn renaming(person: TestClient, name: Str) -> Text {
  refusal_of(person, Server.account.rename(Edit.of(person.send(Server.account.me()).name, name)))
}

fn renaming_chair(owner: TestClient, position: Int, name: Str) -> Text {
  chair = copy owner.send(Server.chairs.list())[position]
  refusal_of(owner, Server.chairs.rename(chair.id, Edit.of(chair.name, name)))
}

test "nobody gets a name that looks like another's, or blank, or that turns text around" {
  play(() => {
    Cast { owner, ann, bo, .. } = open_shop()
    expect renaming(ann, "Ann Lee") == ""
    refused: List<(Text, Text)> = [
      ("Ann  Lee", someone_has_it), ("Ann\u{a0}Lee", someone_has_it),
      ("Ann Lee\u{200b}", someone_has_it), ("\u{200b}", is_blank), ("\u{200e}", is_blank),
      ("Bo\u{202e}", turns_text),
    ]
    for (name, why) in refused {
      expect renaming(bo, name) == why
      expect refusal_of(owner, Server.people.invite(name, "new@example.com", :barber)) == why
    }

    for name in ["AnnLee", "Ánn Lee", "Bo\u{200c}Li"] {
      expect renaming(bo, name) == "" and bo.send(Server.account.me()).name == name
    }
  })
}

test "nor does a chair" {
  play(() => {
    owner = open_shop().owner
    _ = owner.send(Server.chairs.add("Back wall"))
    (name, why) =
      each(("Back  wall", chair_has_it), ("\u{200b}", is_blank), ("Door\u{202e}", turns_text))
    expect refusal_of(owner, Server.chairs.add(name)) == why
    expect renaming_chair(owner, 1, name) == why
  })
}

// The release before these rules saved this. In `open_shop`, Ann and Bo had each become Ann Lee, Cy
// had turned his name around, and there were two more chairs, the first of them Cy's.
const older_journal: [u8] = embed "../test/lookalike_shop/state.1"
const older_spare: [u8] = embed "../test/lookalike_shop/state.0"
const older_end: [u8] = embed "../test/lookalike_shop/state.end"

// A scene's own keys would be the ones that the older scene used up.
fn keyed(client: TestClient, key: Str) -> TestClient { client.with_header("idempotency-key", key) }

test "names that an older release saved stay, and may be kept" {
  files: [(Str, [u8])] = [
    ("data/state.0", older_spare),
    ("data/state.1", older_journal),
    ("data/state.end", older_end),
  ]
  play_on(files, () => {
    owner = signed_in("owner")
    saved: List<Text> = ["Ann Lee", "Ann  Lee", "Cy\u{202e}"]
    expect owner.send(Server.people.list()).map(it => it.name)[1..] == saved
    plans = owner.send(Server.chairs.list())
    expect plans.map(it => it.name) == ["Window", "Door", "Back wall", "Back  wall"]
    for i, address in ["Ann", "Bo", "Cy"] {
      barber = signed_in(address)
      expect renaming(keyed(barber, "keep"), saved[i]) == ""
      took(keyed(barber, "enter"), plans[i].id, march(1), 100)
    }

    expect renaming_chair(keyed(owner, "keep"), 3, "Back  wall") == ""
    expect scenes.owed(owner)
      == ["Ann Lee in Window: 30.00", "Ann  Lee in Door: 30.00", "Cy\u{202e} in Back wall: 30.00"]

    // Keeping a name isn't taking the other's spelling of it, or a new one with the same fault.
    (bo, cy) = (signed_in("Bo"), signed_in("Cy"))
    expect renaming(keyed(bo, "take"), "Ann Lee") == someone_has_it
    expect renaming_chair(keyed(owner, "take"), 3, "Back wall") == chair_has_it
    expect renaming(keyed(cy, "respell"), "CY\u{202e}") == turns_text
    expect renaming(keyed(cy, "mend"), "Cy") == ""
  })
}
