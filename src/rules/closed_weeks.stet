// The rules about closing a week, and what's final once it's closed.
part of state

fn only_owner_closes_or_reopens(before: State, after: State, edit tx: Tx) {
  holds = after.closed_weeks.all_changes(before.closed_weeks, (_, _, _) => roles.is_owner(tx.role))
  kept = tx.keeps_rule("only the owner closes or reopens a week", holds)
  proved require kept
}

fn only_a_finished_week_is_closed(before: State, after: State, edit tx: Tx, today: Date) {
  holds = after.closed_weeks.all_changes(before.closed_weeks, (week, _, closed) => {
    if closed is none { return true }
    week == week.monday() and week < today.monday() and after.loans.all().keys().all(key => {
      key.0.monday() != week or after.guest_in(key) is none or after.takings.has(key)
    })
  })

  kept =
    tx.keeps_rule("a week is closed only once it's over, and each guest's day has takings", holds)
  proved require kept
}

fn closed_takings_never_change(before: State, after: State, edit tx: Tx) {
  holds = after.takings.all_changes(before.takings, ((day, _), _, _) => not before.is_closed(day))
  kept = tx.keeps_rule("a closed week's takings never change", holds)
  proved require kept
}

fn closed_guests_never_change(before: State, after: State, edit tx: Tx) {
  holds = after.loans.all_changes(before.loans, ((day, _), old_loan, new_loan) => {
    old_loan?.guest_id == new_loan?.guest_id or not before.is_closed(day)
  })

  tx.guard_rule("a closed week's guests never change", holds)

  // Its proof needs valid rows, as rules.stet explains.
  if not tx.skips_proof {
    proved require if before.only_regulars_lend() { holds }
  }
}

// With its takings and its guests, these are all that a week's rents are worked out from.
fn closed_terms_and_regulars_never_change(before: State, after: State, edit tx: Tx) {
  has_same_terms = after.terms == before.terms
    or before.closed_weeks.all().keys().all(week => after.terms.at(week) == before.terms.at(week))
  has_same_regulars = after.chairs.all_changes(before.chairs, (id, _, _) => {
    before.closed_weeks.all()
      .keys()
      .all(week => after.regular_of(id, week) == before.regular_of(id, week))
  })

  holds = has_same_terms and has_same_regulars
  kept = tx.keeps_rule("a closed week's terms and regular barbers never change", holds)
  proved require kept
}

fn no_zone_revives_a_closed_week(before: State, after: State, edit tx: Tx, new_today: Date) {
  holds = after.shop == before.shop
    or after.closed_weeks.all().keys().all(week => week < new_today.monday())
  kept = tx.keeps_rule("no time zone brings back a closed week", holds)
  proved require kept
}
