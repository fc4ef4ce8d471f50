import calls { Edit, Seen }
import test_tabs { BrowserTab, css }
import server/scenarios { TestClient, wait }
import ./diary
import ./floor
import ./main { keyed, play, play_in }
import ./scenes {
  Cast, all_lines, id_of, march, moving_to, open_shop, own_lines, shown_lines, signed_in, took,
}
import ./lending

with scenarios

test "each change to takings leaves a line in its day's week, for its barber and the owner" {
  play(() => {
    Cast { owner, ann, bo, cy, window, door } = open_shop()
    wait(168h)
    took(ann, window, march(2), 0)
    took(bo, door, march(1), 70)
    took(ann, window, march(2), 50, was: 0)
    took(ann, window, march(2), 50, was: 50)
    took(ann, window, march(2), none, was: 50)
    expect took(ann, window, march(2), none) fails _

    lines = all_lines(owner)
    expect lines == [
      "Ann: none to 0.00 for Ann in Window 2", "Bo: none to 70.00 for Bo in Door 1",
      "Ann: 0.00 to 50.00 for Ann in Window 2", "Ann: 50.00 to none for Ann in Window 2",
    ]
    expect own_lines(ann) == lines[..1] + lines[2..] and own_lines(bo) == lines[1..2]
    expect own_lines(cy).is_empty() and own_lines(owner).is_empty()
    expect all_lines(owner, day: 8).is_empty()
  })
}

test "a line has the shop's date and time, and keeps them in a new time zone" {
  play(() => {
    Cast { owner, ann, window, .. } = open_shop()
    wait(24h)
    took(ann, window, march(1), 50)
    _ = owner.send(moving_to(owner, "Pacific/Honolulu"))
    took(ann, window, march(1), 60, was: 50)
    lines = ann.send(Server.diary.for_week(none)).lines
    expect lines.map(it => "{it.date} {it.time_of_day.hour}") == ["2027-03-02 9", "2027-03-01 23"]
  })
}

test "a line follows its chair's name, and outlasts the chair" {
  play(() => {
    Cast { owner, ann, window, .. } = open_shop()
    took(ann, window, march(1), 50)
    _ = owner.send(Server.chairs.rename(window, Edit.of("Window", "Front")))
    expect own_lines(ann) == ["Ann: none to 50.00 for Ann in Front 1"]

    took(ann, window, march(1), none, was: 50)
    scenes.assign(owner, window, none, march(1))
    owner.send(Server.chairs.remove(window))
    expect own_lines(ann)
      == ["Ann: none to 50.00 for Ann in Window 1", "Ann: 50.00 to none for Ann in Front 1"]
    expect all_lines(owner) == own_lines(ann)
  })
}

// The release before the history saved this. In `open_shop`, Ann had entered $500 for Monday, and
// lent Tuesday to Cy.
const older_shop = embed "../test/older_shop/"

test "a week that an older release saved is open, and starts with no lines" {
  play_in(older_shop, () => {
    (owner, ann) = (signed_in("owner"), signed_in("Ann"))
    shown = owner.send(Server.floor.for_week(none))
    expect not shown.is_closed and shown.lines.is_empty()
    window = shown.stations[0].id
    took(keyed(ann, "later"), window, march(1), 450, was: 500)
    expect own_lines(ann) == ["Ann: 500.00 to 450.00 for Ann in Window 1"]

    // Its lent days were all offered.
    freeing = Server.lending.give_back(Seen.of(shown.freeable[0].lent))
    keyed(owner, "later").send(freeing)
    expect scenes.slot_of(owner, window, march(2)).is_lent
  })
}

// ## Through the page

test "the floor and My week show a week's lines, oldest first" with test_tabs {
  play(() => {
    Cast { owner, ann, bo, cy, window, door } = open_shop()
    took(bo, door, march(1), 1_250.5)
    wait(29h)
    took(ann, window, march(2), 0)
    took(ann, window, march(2), none, was: 0)

    tab = owner.open_tab("/floor")
    lines = shown_lines(tab)
    expect lines == [
      "Bo | Bo's takings in Door on Monday, from nothing to $1,250.50 | ",
      "Ann | Ann's takings in Window on Tuesday, from nothing to $0.00 | ",
      "Ann | Ann's takings in Window on Tuesday, from $0.00 to nothing | ",
    ]
    expect tab.texts(css("#history td:first-child"))[..2]
      == ["Mar 1, 2027, 9:00 AM", "Mar 2, 2027, 2:00 PM"]
    expect shown_lines(ann.open_tab("/week")) == lines[1..]
    expect cy.open_tab("/week").count(css("#history")) == 0
    tab.click("Next week")
    expect tab.count(css("#history")) == 0
  })
}
