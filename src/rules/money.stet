// The rules about takings and payments, and the terms of a week that has them.
part of state

// ## Takings

fn only_barber_or_owner_changes_takings(before: State, after: State, edit tx: Tx) {
  are_their_own = after.takings.all_old_rows(before.takings, row => row.owner == tx.user_id)
    and after.takings.all_new_values(before.takings, row => row.owner, id => id == tx.user_id)
  holds = roles.is_owner(tx.role) or are_their_own
  kept = tx.keeps_rule("only a barber or the owner changes their takings", holds)
  proved require kept
}

fn takings_stay_their_barbers(before: State, after: State, edit tx: Tx) {
  holds = after.takings.all_changes(before.takings, (_, old_row, new_row) => {
    old_row is none or new_row is none or old_row?.owner == new_row?.owner
  })

  kept = tx.keeps_rule("takings that are changed stay their barber's", holds)
  proved require kept
}

fn takings_wait_for_their_day(before: State, after: State, edit tx: Tx, today: Date) {
  holds = after.takings.all_changes(before.takings, ((day, _), _, _) => day <= today)
  kept = tx.keeps_rule("takings aren't entered for a day that hasn't come", holds)
  proved require kept
}

fn a_worked_weeks_terms_never_rise(before: State, after: State, edit tx: Tx) {
  holds = after.terms == before.terms or before.takings.all().keys().all(((day, _)) => {
    match (before.terms.at(day.monday()), after.terms.at(day.monday())) {
      (some(was), some(now)) => now.percent <= was.percent and now.ceiling <= was.ceiling
      (was, now) => was == now
    }
  })

  kept = tx.keeps_rule("the terms of a week that has takings never go up", holds)
  proved require kept
}

// ## Payments

fn only_owner_records_payments(before: State, after: State, edit tx: Tx) {
  holds = after.receipts.all_changes(before.receipts, (_, _, _) => roles.is_owner(tx.role))
  kept = tx.keeps_rule("only the owner records payments", holds)
  proved require kept
}

// The ceiling bounds one row, so a week mustn't get a second row under another of its days.
fn payments_are_under_mondays(before: State, after: State, edit tx: Tx) {
  holds = after.receipts.all_changes(before.receipts, ((week, _), old_row, _) => {
    old_row is not none or week == week.monday()
  })

  kept = tx.keeps_rule("a week's payments are kept under its Monday", holds)
  proved require kept
}

fn a_paid_weeks_terms_never_change(before: State, after: State, edit tx: Tx) {
  holds = after.terms == before.terms
    or after.receipts.all().keys().all(((week, _)) => after.terms.at(week) == before.terms.at(week))
  kept = tx.keeps_rule("the terms of a week that has a payment never change", holds)
  proved require kept
}
