// The search on Bills.
import calls { Edit }
import csv
import random { Rng }
import test_tabs { BrowserTab, css, role }
import server/scenarios { wait }
import ./main { play }
import ./scenes { Cast, closing_week, march, took }
import ./account

with scenarios, test_tabs

// It's March 15. There are two bills in the first week, which is closed, and one in each of the
// next.
fn three_weeks() -> Cast {
  cast = scenes.open_shop()
  Cast { owner, ann, bo, cy, window, door } = cast
  scenes.lend(ann, window, march(3), cy)
  wait(336h)
  took(ann, window, march(1), 400)
  took(ann, window, march(8), 100)
  took(cy, window, march(3), 150)
  took(bo, door, march(15), 300)
  owner.send(closing_week(owner))
  cast
}

fn search(tab: BrowserTab, typed: Str) {
  tab.type("Search", typed)
  wait(1s)
}

// Each of these bills has different takings.
fn takings_found(tab: BrowserTab) -> List<Text> { tab.texts(css("tbody td:nth-child(4)")) }

fn downloaded(tab: BrowserTab) -> List<Text> {
  tab.click("Download")
  file = tab.downloads().last() else panic("nothing was downloaded")
  csv.rows(file.text(), ',')[1..].map(cells => cells[..2].join(" "))
}

test "searching for a week totals and downloads just that week, within the filters" {
  play(() => {
    tab = three_weeks().owner.open_tab("/bills")
    search(tab, "Mar 1")
    expect takings_found(tab) == ["$400.00", "$150.00"]
    expect tab.texts(css(".stats dd"))[..2] == ["$550.00", "$165.00"]
    expect downloaded(tab) == ["2027-03-01 Ann", "2027-03-01 Cy"]

    tab.click("Filter by Barber")
    tab.click("Cy")
    tab.press("escape")
    expect tab.texts(css(".stats dd"))[..2] == ["$150.00", "$45.00"]
    expect downloaded(tab) == ["2027-03-01 Cy"]

    search(tab, "Mar 15")
    expect tab.is_visible("No results") and downloaded(tab).is_empty()
    tab.click("Filter by Barber (1)")
    expect tab.texts(css("label"))[..3] == ["Ann 0", "Bo 1", "Cy 0"]
    tab.press("escape")
    search(tab, "Mar 22")
    expect tab.is_visible("No results")
    tab.click("Reset")
    expect tab.value("Search") == "" and takings_found(tab).size == 4
  })
}

test "the search finds what the table shows, as one phrase" {
  play(() => {
    tab = three_weeks().owner.open_tab("/bills")
    cases: List<(Text, List<Text>)> = [
      ("closed", ["$400.00", "$150.00"]),
      ("Mar 15", ["$300.00"]),
      ("Guest", ["$150.00"]),
      ("$45.00", ["$150.00"]),
      ("45", ["$150.00"]),
      ("ann win", ["$100.00", "$400.00"]),
      ("  ANN   Win ", ["$100.00", "$400.00"]),
      ("win ann", []),
      ("$40", []),
      ("2027-03-01", []),
      ("", ["$300.00", "$100.00", "$400.00", "$150.00"]),
    ]
    for (typed, found) in cases {
      search(tab, typed)
      expect (typed, takings_found(tab)) == (typed, found)
    }

    expect tab.texts(css(".stats dd"))[1] == "$285.00"
  })
}

test "the search tells accents apart, and follows a bill that changes under it" {
  play(() => {
    Cast { owner, ann, .. } = three_weeks()
    tab = owner.open_tab("/bills")
    search(tab, "ZOË lee")
    for (was, name, found) in [("Ann", "Zoe Lee", 0), ("Zoe Lee", "Zoe\u{308}\u{a0} Lee", 2)] {
      _ = ann.send(Server.account.rename(Edit.of(was, name)))
      wait(3s)
      expect takings_found(tab).size == found
    }
  })
}

// ## Any phrase

fn rows_shown(tab: BrowserTab) -> List<Text> {
  tab.texts(css("tbody td")).chunks(tab.count(css("thead th"))).map(cells => cells.join(" "))
}

// A plain model of the search, for text that's all ASCII. The row has to have all that was typed as
// one phrase, whatever its case and its spaces, and not starting or ending between two digits.
fn should_find(row: Str, typed: Str) -> Bool {
  (text, phrase) = (" {row} ".lower_ascii(), typed.lower_ascii().words().list().join(" "))
  for start in 1..text.size - phrase.size {
    end = start + phrase.size
    cuts_a_number = [start, end].any(at => text[at - 1].is_digit() and text[at].is_digit())
    if text[start..end] == phrase and not cuts_a_number { return true }
  }

  false
}

// Most are a piece of some row. Others have two pieces, which a row may have apart.
fn draw_phrase(rows: [Text], edit rng: Rng) -> Text {
  row = rows[rng.below(rows.size)]
  pieces = List.filled_by(1 + rng.below(4) / 3, _ => {
    start = rng.below(row.size)
    Text(row[start..min(start + 1 + rng.below(1 << rng.below(6)), row.size)])
  })

  match rng.below(3) {
    0 => pieces.join(" ")
    1 => pieces.join(" ").upper_ascii()
    else => pieces.join(" ").replace(" ", "  ")
  }
}

test "any phrase finds just the rows that show it, whichever columns are shown" {
  set_time_limit(5m)
  (is_owner, toggled) =
    each((true, ""), (true, "Chair"), (true, "Rent"), (false, ""), (false, "Barber"))
  play(() => {
    Cast { owner, ann, .. } = scenes.busy_shop()
    owner.send(closing_week(owner))
    tab = (if is_owner { owner } else { ann }).open_tab("/bills")
    before = rows_shown(tab)
    if toggled != "" {
      tab.click("Columns")
      tab.click(role(:checkbox, toggled))
      tab.press("escape")
      expect rows_shown(tab) != before
    }

    rows = rows_shown(tab)
    var rng = random.new(rows.join("").size)
    for typed in rows + List.filled_by(80, _ => draw_phrase(rows + before, edit rng)) {
      search(tab, typed)
      expect (typed, rows_shown(tab)) == (typed, rows.filter(row => should_find(row, typed)))
    }
  })
}
