// These tests break each rule in rules.stet on purpose. The mutations never do, so nothing else
// would notice if one were weakened or removed.
import ./scenes { march }

const last_week = march(1)
const this_week = march(8)
const today = march(9)
const cheaper = Terms { percent: 30, ceiling: 100 }

// Ann has had the window chair since last week, and Bo the one by the door. Cy has borrowed
// Ann's chair for today, and it's on offer for the 11th.
fn sample_state() -> State {
  var sample = State {}
  sample.terms.set_from(last_week, Terms { percent: 30, ceiling: 200 })
  give_chair(edit sample, "window", "ann", last_week)
  give_chair(edit sample, "door", "bo", last_week)
  lend(edit sample, 9, "ann", "cy")
  lend(edit sample, 11, "ann", none)
  sample
}

// Cy has also entered today's takings.
fn with_takings() -> State {
  var sample = sample_state()
  enter(edit sample, 9, "cy", 150)
  sample
}

fn enter(edit db: State, day: Int, barber_id: Str, amount: Amount) {
  db.takings.put((march(day), "window"), Private(barber_id, amount))
}

// The line that a mutation would add at the start of `today`.
fn line_by(author_id: Str, deed: Deed, barber_id: Str, day: Int, chair_id: Str = "window") -> Line {
  Line {
    deed,
    about: Workday { barber_id, chair_id, chair: "A chair", day: march(day) },
    author_id,
    date: today,
    time_of_day: TimeOfDay.from_ms_since_midnight(0),
    reason: none,
  }
}

fn add_line(edit db: State, line: Line, week: Date = this_week) {
  db.history.put((week, db.history.count_under(week)), Private(line.about?.barber_id else "", line))
}

// A barber enters or changes their own takings, and leaves a line.
fn enter_with_line(edit db: State, day: Int, barber_id: Str, amount: Amount) {
  was = db.takings.get((march(day), "window")).map(row => opened(row))
  enter(edit db, day, barber_id, amount)
  add_line(edit db, line_by(barber_id, :takings(was, amount), barber_id, day))
}

fn lend(edit db: State, day: Int, lender_id: Str, guest_id: Text?) {
  db.loans.put((march(day), "window"), Loan { lender_id, guest_id })
}

// The owner frees Cy's day, and leaves a line.
fn free(edit db: State, day: Int, on: Date = today) {
  if db.loans.get((march(day), "window"))?.was_offered == true {
    lend(edit db, day, "ann", none)
  } else {
    db.loans.remove((march(day), "window"))
  }

  add_line(
    edit db,
    Line { ..line_by("owner", :freed, "cy", day), date: on },
    week: march(day).monday(),
  )
}

// The owner records Cy in Ann's chair, and leaves a line.
fn record(edit db: State, day: Int, reason: Reason? = "Ann was sick") {
  was_offered = db.loans.has((march(day), "window"))
  db.loans.put((march(day), "window"), Loan { lender_id: "ann", guest_id: "cy", was_offered })
  add_line(edit db, Line { ..line_by("owner", :recorded, "cy", day), reason })
}

fn give_chair(edit db: State, chair_id: Str, barber_id: Text?, week: Date) {
  var chair = db.chairs.get(chair_id) else Chair { name: "The {chair_id}" }
  chair.regulars.set_from(week, barber_id)
  db.chairs.put(chair_id, chair)
}

// Returns the name of the rule that `user_id` would break by this edit, or "" if there's none.
fn broken_by(
  user_id: Str,
  before: State = sample_state(),
  day: Date = today,
  make_edit: fn(edit State),
) -> Text {
  role = if user_id == "owner" { Role.owner } else { Role.barber }
  var after = copy before, tx = saved_state.fake_tx(user_id, day.start_of_day(), role.rank())
  make_edit(edit after)
  saved_state.run_rules(before, after, edit tx)
  if tx.broken_rule is some(rule) { "{rule.text()}" } else { "" }
}

test "nobody joins while their invitation is stopped" {
  // The fake change has no accounts, so Ann isn't someone who is only invited.
  expect broken_by("owner", db => db.stopped_invitations.put("ann", ()))
    == "nobody joins while their invitation is stopped"
}

test "only the owner can set someone else's name" {
  expect broken_by(each("ann", "owner"), db => db.names.put("ann", "Ann")) == ""
  expect broken_by("bo", db => db.names.put("ann", "Ann"))
    == "only the owner can set someone else's name"
}

test "someone who leaves still goes by the name they had" {
  rule = "someone who leaves still goes by the name they had"
  var named = sample_state()
  named.names.put("di", "Di")
  named.former_names.put("ed", "Ed")
  expect broken_by("owner", named, db => db.names.remove("di")) == rule
  expect broken_by("owner", named, db => db.former_names.remove("ed")) == rule
  expect broken_by("owner", named, db => db.former_names.put("ed", "Eddie")) == rule

  (kept, broken) = each(("Di", ""), ("Dee", rule))
  expect broken_by("owner", named, db => {
    db.names.remove("di")
    db.former_names.put("di", kept)
  }) == broken
}

test "nobody gets a name that someone else has" {
  var named = sample_state()
  for (id, name) in [("ann", "Zoë"), ("bo", "Bo"), ("cy", "zoë")] { named.names.put(id, name) }
  expect broken_by(
    "owner",
    named,
    db => db.names.put(each("bo", "di"), each("Zoë", " ZOE\u{308}", "Z\u{ad}oë")),
  ) == "nobody gets a name that someone else has"

  // Ann and Cy already clash.
  (id, name) = each(("bo", "BO"), ("bo", "Zoe"), ("cy", "ZOË"), ("cy", "Cy"))
  expect broken_by("owner", named, db => db.names.put(id, name)) == ""
}

test "no chair gets a name that another has" {
  rule = "no chair gets a name that another has"
  var named = sample_state()
  for (id, name) in [("back", "Back wall"), ("other", "Back  wall")] {
    named.chairs.put(id, Chair { name })
  }

  (id, name, broken) = each(
    ("new", "the\u{a0}door", rule),
    ("other", "Back wall", rule),
    ("other", "BACK  WALL", ""),
    ("new", "Backwall", ""),
  )
  expect broken_by("owner", named, db => db.chairs.put(id, Chair { name })) == broken
}

test "no new name looks blank or turns text around" {
  (name, broken) = each(
    ("\u{ad}\u{a0}", "no new name looks blank or turns text around"),
    ("Di\u{202e}", "no new name looks blank or turns text around"),
    ("D\u{200c}i", ""),
  )
  expect broken_by("owner", db => db.names.put("di", name)) == broken
  expect broken_by("owner", db => db.chairs.put("back", Chair { name })) == broken

  var named = sample_state()
  named.chairs.put("back", Chair { name })
  expect broken_by("owner", named, db => give_chair(edit db, "back", "di", this_week)) == ""
}

test "only the owner sets up the shop" {
  (user_id, rule) = each(("owner", ""), ("ann", "only the owner sets up the shop"))
  expect broken_by(user_id, db => db.chairs.put("back", Chair { name: "Back" })) == rule
  expect broken_by(user_id, db => db.terms.set_from(this_week, cheaper)) == rule
  expect broken_by(user_id, db => { db.shop.currency = :euros }) == rule
}

test "the terms of a week that's over never change" {
  expect broken_by("owner", db => db.terms.set_from(last_week, cheaper))
    == "the terms of a week that's over never change"
}

test "who had a chair in a week that's over never changes" {
  rule = "who had a chair in a week that's over never changes"
  expect broken_by("owner", db => give_chair(edit db, "door", "cy", this_week)) == ""
  expect broken_by("owner", db => give_chair(edit db, "window", "cy", last_week)) == rule
  expect broken_by("owner", db => db.chairs.remove("door")) == rule
}

test "once there are takings, a week that's over stays over" {
  var worked = sample_state(), paid = sample_state()
  enter(edit worked, 7, "ann", 10)
  collect(edit paid, [10])
  rule = "once there are takings, a week that's over stays over"
  (before, expected) = each((sample_state(), ""), (worked, rule), (paid, rule))
  expect expected
    == broken_by("owner", before, day: this_week, db => { db.shop.time_zone = "America/Chicago" })
  expect ""
    == broken_by("owner", before, day: march(11), db => { db.shop.time_zone = "America/Chicago" })
}

test "a barber has at most one regular chair" {
  (chair_id, week) = (each("door", "back"), each(this_week, march(15)))
  expect broken_by("owner", db => give_chair(edit db, chair_id, "ann", week))
    == "a barber has at most one regular chair"
}

test "only a chair's regular barber can offer it" {
  expect broken_by("ann", db => lend(edit db, 12, "ann", none)) == ""
  (user_id, lender_id) = (each("bo", "owner"), each("ann", "bo", "owner"))
  expect broken_by(user_id, db => lend(edit db, 12, lender_id, none))
    == "only a chair's regular barber can offer it"
}

test "a lent day belongs to the one guest who took it" {
  rule = "a lent day belongs to the one guest who took it"
  expect broken_by("bo", db => lend(edit db, 11, "ann", "bo")) == ""
  expect broken_by("cy", day: march(8), db => lend(edit db, 9, "ann", none)) == ""
  expect broken_by("owner", day: march(8), db => free(edit db, 9, on: march(8))) == ""
  expect broken_by(each("bo", "owner"), db => lend(edit db, 9, "ann", "bo")) == rule
  expect broken_by("ann", db => lend(edit db, 11, "ann", "bo")) == rule
  expect broken_by("ann", db => db.loans.remove((march(9), "window"))) == rule
}

test "only the owner records a guest, and only for a day that has passed" {
  rule = "a lent day belongs to the one guest who took it"
  expect broken_by("owner", db => record(edit db, 8)) == ""
  expect broken_by(each("ann", "cy"), db => record(edit db, 8)) == rule
  expect broken_by("owner", day: march(each(7, 8)), db => record(edit db, 8)) == rule

  var offered = sample_state()
  lend(edit offered, 8, "ann", none)
  expect broken_by("owner", offered, db => record(edit db, 8)) == ""
  reworded = Loan { lender_id: "ann", guest_id: "cy", note: "Changed" }
  expect broken_by("owner", offered, db => db.loans.put((march(8), "window"), reworded))
    == "a lent day that has passed stays as it was"
}

test "recording a guest offers nothing, and nor does freeing them" {
  rule = "only a chair's regular barber can offer it"
  expect broken_by("owner", db => lend(edit db, 8, "ann", "cy")) == rule

  var recorded = sample_state()
  record(edit recorded, 8)
  expect broken_by("owner", recorded, db => free(edit db, 8)) == ""
  expect broken_by("owner", recorded, db => lend(edit db, 8, "ann", none)) == rule
}

test "only its lender or the owner can withdraw an offer" {
  expect broken_by(each("ann", "owner"), db => db.loans.remove((march(11), "window"))) == ""
  expect broken_by("bo", db => db.loans.remove((march(11), "window")))
    == "only its lender or the owner can withdraw an offer"
}

const only_owner_frees =
  "only the owner frees a guest's day that has come, and never while it has takings"

test "only the owner frees a guest's day that has come, and never while it has takings" {
  expect broken_by("owner", db => free(edit db, 9)) == ""
  expect broken_by("cy", day: march(each(9, 10)), db => lend(edit db, 9, "ann", none))
    == only_owner_frees

  var worked = sample_state()
  enter(edit worked, 9, "cy", each(0, 150))
  expect broken_by("owner", worked, db => lend(edit db, 9, "ann", none)) == only_owner_frees
  expect broken_by("owner", worked, db => db.loans.remove((march(9), "window"))) == only_owner_frees
}

test "a guest's day that has come is never to come again" {
  // Each day has just begun, so it's the day before in Chicago. Nobody has taken the 11th.
  (day, rule) = each((8, ""), (9, "a guest's day that has come is never to come again"), (11, ""))
  expect broken_by("owner", day: march(day), db => { db.shop.time_zone = "America/Chicago" })
    == rule
}

test "a lent day is its chair's regular barber's" {
  (newcomer, next_week) = (each(some("di"), none), march(15))
  expect broken_by("owner", db => give_chair(edit db, "window", newcomer, next_week)) == ""

  var lent = sample_state()
  lend(edit lent, 15, "ann", each(none, some("cy")))
  expect broken_by("owner", lent, db => give_chair(edit db, "window", newcomer, next_week))
    == "a lent day is its chair's regular barber's"
}

test "a lent day that has passed stays as it was" {
  rule = "a lent day that has passed stays as it was"
  var lent = sample_state()
  lend(edit lent, 7, "ann", "cy")
  lend(edit lent, 8, "ann", none)
  expect broken_by("ann", lent, db => lend(edit db, 6, "ann", none)) == rule
  expect broken_by("bo", lent, db => lend(edit db, 8, "ann", "bo")) == rule
  expect broken_by("cy", lent, db => lend(edit db, 7, "ann", none)) == only_owner_frees
  expect broken_by("owner", lent, db => db.loans.remove((march(each(7, 8)), "window"))) == rule

  // The owner can free it, and change nothing else about it.
  expect broken_by("owner", lent, db => free(edit db, 7)) == ""
  reworded = Loan { lender_id: "ann", note: "Changed" }
  expect broken_by("owner", lent, db => db.loans.put((march(7), "window"), reworded)) == rule
}

test "a lent day that has passed never comes back" {
  rule = "a lent day that has passed never comes back"

  // Each day has just begun, so it's the day before in Chicago. The 9th and the 11th are lent.
  (day, expected) = each((10, rule), (11, ""), (12, rule), (13, ""))
  expect broken_by("owner", day: march(day), db => { db.shop.time_zone = "America/Chicago" })
    == expected
  expect broken_by("owner", day: march(day), db => { db.shop.time_zone = "Asia/Tokyo" }) == ""
}

test "a day that has passed lapses if its lender works it or loses the chair, unless it was taken" {
  (guest_id, rule) = each((none, ""), (some("cy"), "a lent day that has passed stays as it was"))
  key: ChairDay = (march(8), "door")
  var lent = sample_state()
  lent.loans.put(key, Loan { lender_id: "bo", guest_id })
  expect rule == broken_by("owner", lent, db => {
    db.loans.remove(key)
    give_chair(edit db, "door", "di", this_week)
  })

  works_it = broken_by("bo", lent, db => {
    db.loans.remove(key)
    db.takings.put(key, Private("bo", 10))
    add_line(edit db, line_by("bo", :takings(none, 10), "bo", 8, chair_id: "door"))
  })

  expect (works_it == "") == (guest_id is none)
}

test "only a barber or the owner changes their takings" {
  rule = "only a barber or the owner changes their takings"
  expect broken_by("cy", with_takings(), db => enter_with_line(edit db, 9, "cy", 10)) == ""
  expect broken_by("owner", with_takings(), db => correct_cy(edit db, "Typo")) == ""
  expect broken_by("bo", with_takings(), db => enter(edit db, 9, "cy", 10)) == rule
  expect broken_by("bo", db => enter(edit db, 8, "ann", 10)) == rule
  expect broken_by("bo", with_takings(), db => db.takings.remove((march(9), "window"))) == rule
}

fn correct_cy(edit db: State, reason: Reason?) {
  enter(edit db, 9, "cy", 10)
  add_line(edit db, Line { ..line_by("owner", :takings(150, 10), "cy", 9), reason })
}

test "takings that are changed stay their barber's" {
  expect broken_by("owner", with_takings(), db => enter(edit db, 9, each("owner", "ann"), 10))
    == "takings that are changed stay their barber's"
}

test "takings aren't entered for a day that hasn't come" {
  expect broken_by("ann", db => enter_with_line(edit db, 8, "ann", 10)) == ""
  expect broken_by("cy", db => enter_with_line(edit db, 9, "cy", 10)) == ""
  expect broken_by("ann", db => enter(edit db, 10, "ann", 10))
    == "takings aren't entered for a day that hasn't come"
}

test "a day's takings belong to whoever had the chair" {
  rule = "a day's takings belong to whoever had the chair"
  expect broken_by("bo", db => enter_with_line(edit db, 8, "bo", 10)) == rule
  expect broken_by("cy", with_takings(), day: march(8), db => lend(edit db, 9, "ann", none)) == rule

  var worked = sample_state()
  enter(edit worked, 8, "ann", 10)
  expect broken_by("owner", worked, db => give_chair(edit db, "window", "di", this_week)) == rule

  var offered = sample_state()
  lend(edit offered, 8, "ann", none)
  expect broken_by("ann", offered, db => enter_with_line(edit db, 8, "ann", 10)) == rule
}

test "the terms of a week that has takings never go up" {
  rule = "the terms of a week that has takings never go up"
  dearer = each(Terms { percent: 31, ceiling: 100 }, Terms { percent: 10, ceiling: 200.01 })
  expect broken_by("owner", db => db.terms.set_from(this_week, dearer)) == ""
  expect broken_by("owner", with_takings(), db => db.terms.set_from(this_week, dearer)) == rule
  expect broken_by("owner", with_takings(), db => db.terms.set_from(march(15), dearer)) == ""
  expect broken_by("owner", with_takings(), db => db.terms.set_from(this_week, cheaper)) == ""
}

fn collect(edit db: State, amounts: List<Money>) {
  payments = amounts.map(amount => Payment { id: "", barber_id: "ann", amount, day: today })
  db.receipts.put((this_week, "window"), Private("window", Receipts { payments }))
}

test "only the owner records payments" {
  expect broken_by("ann", db => collect(edit db, [10])) == "only the owner records payments"
}

test "a week's payments are kept under its Monday" {
  (day, rule) = each((this_week, ""), (today, "a week's payments are kept under its Monday"))
  payment = Payment { id: "1", barber_id: "ann", amount: 10, day: today }
  row = Private("window", Receipts { payments: [payment] })
  expect broken_by("owner", db => db.receipts.put((day, "window"), row)) == rule
}

test "the shop never collects more than the ceiling for a chair" {
  expect broken_by("owner", db => collect(edit db, [200, -45, 45])) == ""
  expect broken_by("owner", db => collect(edit db, [155, 45.01]))
    == "the shop never collects more than the ceiling for a chair"
}

test "a barber is never refunded more than they paid" {
  rule = "a barber is never refunded more than they paid"
  expect broken_by("owner", db => collect(edit db, [45, -45])) == ""
  expect broken_by("owner", db => collect(edit db, [45, -45.01])) == rule

  // What Ann has paid for the same chair doesn't cover a refund to Cy.
  payments: List<Payment> = [
    Payment { id: "1", barber_id: "ann", amount: 100, day: today },
    Payment { id: "2", barber_id: "cy", amount: -10, day: today },
  ]
  row = Private("window", Receipts { payments })
  expect broken_by("owner", db => db.receipts.put((this_week, "window"), row)) == rule
}

test "the terms of a week that has a payment never change" {
  var paid = sample_state()
  collect(edit paid, [200])
  expect broken_by("owner", paid, db => db.terms.set_from(march(15), cheaper)) == ""
  expect broken_by("owner", paid, db => db.terms.set_from(this_week, cheaper))
    == "the terms of a week that has a payment never change"
}

// The owner closes or reopens last week, and leaves a line.
fn set_closed(edit db: State, is_closed: Bool, week: Date = last_week, reason: Reason? = "Typo") {
  if is_closed { db.closed_weeks.put(week, ()) } else { db.closed_weeks.remove(week) }
  deed: Deed = if is_closed { :closed } else { :reopened }
  add_line(
    edit db,
    Line { ..line_by("owner", :freed, "", 1), deed, about: none, reason },
    week: week,
  )
}

// Last week is closed, and has no takings.
fn with_closed_week() -> State {
  var sample = sample_state()
  set_closed(edit sample, true)
  sample
}

test "only the owner closes or reopens a week" {
  (user_id, rule) = each(("owner", ""), ("ann", "only the owner closes or reopens a week"))
  expect broken_by(user_id, db => set_closed(edit db, true)) == rule
  expect broken_by(user_id, with_closed_week(), db => set_closed(edit db, false)) == rule
}

test "a week is closed only once it's over, and each guest's day has takings" {
  rule = "a week is closed only once it's over, and each guest's day has takings"
  expect broken_by(
    "owner",
    with_takings(),
    db => set_closed(edit db, true, week: march(each(2, 8, 15))),
  ) == rule

  var lent = sample_state()
  lend(edit lent, 6, "ann", none)
  lend(edit lent, 7, "ann", "cy")
  expect broken_by("owner", lent, db => set_closed(edit db, true)) == rule
  enter(edit lent, 7, "cy", 0)
  expect broken_by("owner", lent, db => set_closed(edit db, true)) == ""
}

test "a closed week's takings never change" {
  rule = "a closed week's takings never change"
  var closed = with_closed_week()
  enter(edit closed, 7, "ann", 10)
  user_id = each("ann", "owner")
  expect broken_by(user_id, closed, db => enter(edit db, each(1, 7), "ann", 20)) == rule
  expect broken_by(user_id, closed, db => db.takings.remove((march(7), "window"))) == rule
  expect broken_by("ann", closed, db => enter_with_line(edit db, 8, "ann", 20)) == ""
}

test "a closed week's guests never change" {
  rule = "a closed week's guests never change"
  var closed = with_closed_week()
  lend(edit closed, 7, "ann", "cy")
  expect broken_by("owner", closed, db => record(edit db, 6)) == rule
  expect broken_by("owner", closed, db => free(edit db, 7)) == rule
}

test "a closed week's terms and regular barbers never change" {
  rule = "a closed week's terms and regular barbers never change"

  // The clock has been set back, so the rules about a week that's over don't apply.
  (closed, day) = (with_closed_week(), march(7))
  expect broken_by("owner", closed, day: day, db => db.terms.set_from(last_week, cheaper)) == rule
  expect broken_by("owner", closed, day: day, db => give_chair(edit db, "door", "di", last_week))
    == rule
  expect broken_by("owner", closed, db => db.terms.set_from(this_week, cheaper)) == ""
}

test "no time zone brings back a closed week" {
  (day, rule) = each((8, "no time zone brings back a closed week"), (15, ""))
  expect rule == broken_by("owner", with_closed_week(), day: march(day), db => {
    db.shop.time_zone = "America/Chicago"
  })
}

test "no line is ever changed or removed" {
  rule = "no line is ever changed or removed"
  var worked = sample_state()
  enter_with_line(edit worked, 9, "cy", 150)
  (user_id, other) = (each("cy", "owner"), line_by("cy", :takings(none, 10), "cy", 9))
  expect broken_by(user_id, worked, db => db.history.remove((this_week, 0))) == rule
  expect broken_by(user_id, worked, db => db.history.put((this_week, 0), Private("cy", other)))
    == rule
}

test "every change to takings leaves a line" {
  rule = "every change to takings leaves a line"
  expect broken_by("cy", each(sample_state(), with_takings()), db => enter(edit db, 9, "cy", 10))
    == rule
  expect broken_by("cy", with_takings(), db => db.takings.remove((today, "window"))) == rule
  expect broken_by("cy", with_takings(), db => enter(edit db, 9, "cy", 150)) == ""
}

test "each guest whom the owner records or frees leaves a line" {
  rule = "each guest whom the owner records or frees leaves a line"
  guest = Loan { lender_id: "ann", guest_id: "cy", was_offered: false }
  expect broken_by("owner", db => db.loans.put((march(8), "window"), guest)) == rule
  expect broken_by("owner", day: march(each(8, 9, 10)), db => lend(edit db, 9, "ann", none)) == rule
}

test "each closing and reopening leaves a line" {
  rule = "each closing and reopening leaves a line"
  expect broken_by("owner", db => db.closed_weeks.put(last_week, ())) == rule
  expect broken_by("owner", with_closed_week(), db => db.closed_weeks.remove(last_week)) == rule
}

test "a line says who did what, and when" {
  rule = "a line says who did what, and when"
  line = line_by("cy", :takings(150, 10), "cy", 9)
  (lines, expected): (List<Line>, Str) = each(
    ([line], ""),
    ([line, line], rule),
    ([Line { ..line, author_id: "owner" }], rule),
    ([Line { ..line, date: this_week }], rule),
    ([Line { ..line, time_of_day: TimeOfDay.from_ms_since_midnight(1) }], rule),
    ([Line { ..line, deed: :takings(none, 10) }], rule),
    ([Line { ..line, deed: :takings(150, 11) }], rule),
    ([line_by("cy", :takings(150, 10), "ann", 9)], rule),
  )
  expect expected == broken_by("cy", with_takings(), db => {
    enter(edit db, 9, "cy", 10)
    for it in lines { add_line(edit db, it) }
  })

  // Nothing was done at all.
  invented = Line { ..line, deed: each(:takings(150, 150), :takings(150, 10), :recorded, :freed) }
  expect broken_by("cy", with_takings(), db => add_line(edit db, invented)) == rule
  expect broken_by("owner", with_closed_week(), db => set_closed(edit db, true)) == rule
  expect broken_by("owner", db => set_closed(edit db, false)) == rule
}

test "changing another's takings, recording a guest and reopening need a reason" {
  rule = "changing another's takings, recording a guest and reopening need a reason"
  expect broken_by("owner", with_takings(), db => correct_cy(edit db, none)) == rule
  expect broken_by("owner", db => record(edit db, 8, reason: none)) == rule
  expect broken_by("owner", with_closed_week(), db => set_closed(edit db, false, reason: none))
    == rule
}
