// The rules about offering a day, taking it and freeing it.
part of state

fn only_regulars_offer(before: State, after: State, edit tx: Tx) {
  holds = after.loans.all_changes(before.loans, ((day, chair_id), old_loan, new_loan) => {
    Loan { lender_id, was_offered, .. } = new_loan else return true
    if not was_offered { return old_loan is none }
    (old_loan?.lender_id == lender_id and old_loan?.was_offered == true)
      or (lender_id == tx.user_id and before.regular_of(chair_id, day.monday()) == lender_id)
  })

  kept = tx.keeps_rule("only a chair's regular barber can offer it", holds)
  proved require kept
}

fn a_lent_day_has_one_guest(before: State, after: State, edit tx: Tx, today: Date) {
  is_owner = roles.is_owner(tx.role)
  holds = after.loans.all_changes(before.loans, ((day, _), old_loan, new_loan) => {
    match (old_loan?.guest_id, new_loan?.guest_id) {
      (none, some(guest_id)) =>
        (old_loan is not none and guest_id == tx.user_id) or (is_owner and day < today)
      (some(guest_id), none) => guest_id == tx.user_id or is_owner
      (old_guest, new_guest) => old_guest == new_guest
    }
  })

  kept = tx.keeps_rule("a lent day belongs to the one guest who took it", holds)
  proved require kept
}

fn only_lender_or_owner_withdraws(before: State, after: State, edit tx: Tx) {
  is_owner = roles.is_owner(tx.role)
  holds = after.loans.all_changes(before.loans, (_, old_loan, new_loan) => {
    offer = old_loan else return true
    new_loan is not none or not offer.was_offered or offer.lender_id == tx.user_id or is_owner
  })

  kept = tx.keeps_rule("only its lender or the owner can withdraw an offer", holds)
  proved require kept
}

fn only_owner_frees_a_day_that_has_come(before: State, after: State, edit tx: Tx, today: Date) {
  is_owner = roles.is_owner(tx.role)
  holds = after.loans.all_changes(before.loans, (key, old_loan, new_loan) => {
    guest_id = old_loan?.guest_id else return true
    key.0 > today or new_loan?.guest_id == guest_id or (is_owner and not before.takings.has(key))
  })

  tx.guard_rule(
    "only the owner frees a guest's day that has come, and never while it has takings",
    holds,
  )

  // Its proof needs valid rows, as rules.stet explains.
  if not tx.skips_proof {
    proved require if before.only_regulars_lend() { holds }
  }
}

// Otherwise a new time zone would get around the rule above.
fn no_zone_puts_off_a_guests_day(
  before: State,
  after: State,
  edit tx: Tx,
  today: Date,
  new_today: Date,
) {
  holds = after.shop == before.shop or after.loans.all().keys().all(key => {
    key.0 > today or key.0 <= new_today or after.loans.get(key)?.guest_id is none
  })

  kept = tx.keeps_rule("a guest's day that has come is never to come again", holds)
  proved require kept
}

// The owner can still record or free a guest. An offer that nobody took can still lapse, if its
// lender has takings for that day, or if the chair changes hands in midweek.
fn past_lent_days_never_change(before: State, after: State, edit tx: Tx, today: Date) {
  is_owner = roles.is_owner(tx.role)
  holds = after.loans.all_changes(before.loans, ((day, chair_id), old_loan, new_loan) => {
    if day >= today { return true }
    offer = old_loan else return is_owner and new_loan?.was_offered == false
    if offer.guest_id is not none {
      if not offer.was_offered { return is_owner and new_loan is none }
      return is_owner and new_loan == Loan { ..offer, guest_id: none }
    }

    if new_loan is some(taken) {
      return is_owner and taken.lender_id == offer.lender_id and taken.note == offer.note
    }

    after.takings.get((day, chair_id))?.owner == offer.lender_id
      or after.regular_of(chair_id, day.monday()) != offer.lender_id
  })

  tx.guard_rule("a lent day that has passed stays as it was", holds)

  // Its proof needs valid rows, as rules.stet explains.
  if not tx.skips_proof {
    proved require if before.only_regulars_lend() { holds }
  }
}

// Otherwise a new time zone would get around the rule above.
fn no_zone_revives_a_lent_day(
  before: State,
  after: State,
  edit tx: Tx,
  today: Date,
  new_today: Date,
) {
  holds = after.shop == before.shop
    or after.loans.all().keys().all(((day, _)) => day >= today or day < new_today)
  kept = tx.keeps_rule("a lent day that has passed never comes back", holds)
  proved require kept
}
