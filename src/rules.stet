// The rules that every change has to follow, whichever mutation made it. If one is broken, nothing
// is saved. Each is a function in rules/, which ends in one of three ways:
// - With `guard_rule`, it's only checked as each change is saved.
// - With `keeps_rule` and `proved require kept`, it's also proved that no mutation can break it.
// - Three can only be proved of rows that were valid before, as they always are (validity.stet).
//   Otherwise `chairs.assign` might cancel a day that has come, for having the wrong lender.
//   `keeps_rule` takes no such condition, so these have `guard_rule` and then their proof.
//
// state.tests breaks each rule on purpose, so it sets `tx.skips_proof`. `keeps_rule` allows for
// that, and any other proof has to be inside `if not tx.skips_proof`. package.stet lets no mutation
// set it.
part of state

pub State is saved_state.Stored {
  keeps_members = true
  keeps_jobs = true
  staff_role = Role.owner.rank()  // The lowest rank for an export that takes `Staff`.

  fn rules(before: State, after: State, edit tx: Tx) {
    // A new table won't compile until it's listed here, as a reminder to give it rules.
    State {
      shop: _,
      terms: _,
      names: _,
      chairs: _,
      loans: _,
      takings: _,
      receipts: _,
      closed_weeks: _,
      history: _,
      former_names: _,
      stopped_invitations: _,
    } = after

    // They differ only if this change moves the shop to another time zone.
    (today, new_today) = (before.shop.today(tx.now), after.shop.today(tx.now))

    // rules/people.stet
    stopped_invitations_let_nobody_in(after, edit tx)
    only_owner_names_others(before, after, edit tx)
    leavers_keep_their_names(before, after, edit tx)
    no_person_takes_a_name_in_use(before, after, edit tx)
    no_chair_takes_a_name_in_use(before, after, edit tx)
    new_names_are_legible(before, after, edit tx)

    // rules/shop.stet
    only_owner_sets_up(before, after, edit tx)
    past_terms_never_change(before, after, edit tx, today)
    past_regulars_never_change(before, after, edit tx, today)
    no_zone_revives_a_past_week(before, after, edit tx, today, new_today)

    // rules/lent_days.stet
    only_regulars_offer(before, after, edit tx)
    a_lent_day_has_one_guest(before, after, edit tx, today)
    only_lender_or_owner_withdraws(before, after, edit tx)
    only_owner_frees_a_day_that_has_come(before, after, edit tx, today)
    no_zone_puts_off_a_guests_day(before, after, edit tx, today, new_today)
    past_lent_days_never_change(before, after, edit tx, today)
    no_zone_revives_a_lent_day(before, after, edit tx, today, new_today)

    // rules/money.stet
    only_barber_or_owner_changes_takings(before, after, edit tx)
    takings_stay_their_barbers(before, after, edit tx)
    takings_wait_for_their_day(before, after, edit tx, today)
    a_worked_weeks_terms_never_rise(before, after, edit tx)
    only_owner_records_payments(before, after, edit tx)
    payments_are_under_mondays(before, after, edit tx)
    a_paid_weeks_terms_never_change(before, after, edit tx)

    // rules/closed_weeks.stet
    only_owner_closes_or_reopens(before, after, edit tx)
    only_a_finished_week_is_closed(before, after, edit tx, today)
    closed_takings_never_change(before, after, edit tx)
    closed_guests_never_change(before, after, edit tx)
    closed_terms_and_regulars_never_change(before, after, edit tx)
    no_zone_revives_a_closed_week(before, after, edit tx, new_today)

    // rules/history.stet
    lines_never_change(before, after, edit tx)
    takings_leave_lines(before, after, edit tx)
    recordings_and_freeings_leave_lines(before, after, edit tx, today)
    closings_and_reopenings_leave_lines(before, after, edit tx)
    new_lines_are_true(before, after, edit tx)
    new_lines_have_their_reasons(before, after, edit tx)

    // No mutation can make the rows invalid.
    if not tx.skips_proof {
      proved require if before.is_valid() { after.keeps_ceilings() }
      proved require if before.is_valid() { after.has_no_excess_refund() }
      proved require if before.is_valid() { after.only_regulars_lend() }
      proved require if before.is_valid() { after.has_one_chair_each() }
    }
  }

  // These also hold of all the rows that a new release starts with.
  fn invariants(before: State, after: State, edit checks: saved_state.Checks) {
    one_chair_each =
      after.chairs.all_changes(before.chairs, (id, _, _) => not after.shares_a_regular(id))
    checks.guard_rule("a barber has at most one regular chair", one_chair_each)

    // A change to any of these three tables could leave takings with the wrong barber.
    rightly_seated = after.takings.all_changes(
      before.takings,
      (key, _, _) => after.takings_fit(key),
    )
      and after.loans.all_changes(before.loans, (key, _, _) => after.takings_fit(key))
      and (after.chairs.all_changes(before.chairs, (_, _, _) => false)
        or after.takings.all().keys().all(key => after.takings_fit(key)))
    checks.guard_rule("a day's takings belong to whoever had the chair", rightly_seated)

    // An offer mustn't outlive its barber's time in the chair.
    lent_by_regulars = after.loans.all_changes(before.loans, (key, _, _) => after.loan_fits(key))
      and (after.chairs.all_changes(before.chairs, (_, _, _) => false)
        or after.loans.all().keys().all(key => after.loan_fits(key)))
    checks.guard_rule("a lent day is its chair's regular barber's", lent_by_regulars)

    // A payment could pass the ceiling, or new terms could lower it under what has been paid.
    within_ceiling = after.receipts.all_changes(
      before.receipts,
      (key, _, _) => after.is_within_ceiling(key),
    )
      and (after.terms == before.terms or after.receipts.all().keys().all(key => {
        after.ceiling(key.0) == before.ceiling(key.0) or after.is_within_ceiling(key)
      }))

    kept_within_ceiling =
      checks.keeps_rule("the shop never collects more than the ceiling for a chair", within_ceiling)
    proved require kept_within_ceiling

    refunds_covered =
      after.receipts.all_changes(before.receipts, (key, _, _) => after.covers_refunds(key))
    checks.guard_rule("a barber is never refunded more than they paid", refunds_covered)
  }
}
