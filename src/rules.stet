// The rules that every change has to follow, whichever mutation made it. If one is broken, nothing
// is saved. Those with a `proved require` are also proved never to be broken.
part of state

pub State is saved_state.Stored {
  keeps_members = true
  keeps_jobs = true
  staff_role = Role.owner.rank()  // The lowest rank for an export that takes `Staff`.

  fn rules(before: State, after: State, edit tx: saved_state.Tx) {
    // A new table won't compile until it's listed here.
    State {
      shop,
      terms,
      names,
      chairs,
      loans,
      takings,
      receipts,
      closed_weeks,
      history,
      former_names,
      stopped_invitations,
    } = after

    is_owner = roles.is_owner(tx.role)
    (today, new_today) = (before.shop.today(tx.now), shop.today(tx.now))
    this_week = today.monday()

    // ## The shop

    stay_out = stopped_invitations.all().keys().all(id => tx.members.get(id)?.invited == true)
    tx.guard_rule("nobody joins while their invitation is stopped", stay_out)

    only_own_name = names.all_changes(before.names, (id, _, _) => id == tx.user_id)
    tx.guard_rule("only the owner can set someone else's name", is_owner or only_own_name)

    // Past weeks look up each name whenever they're shown.
    names_last = names.all_changes(before.names, (id, _, new_name) => {
      new_name is not none or account.name_of(after, id) == account.name_of(before, id)
    })
      and former_names.all_changes(before.former_names, (id, _, _) => {
        account.name_of(after, id) == account.name_of(before, id)
      })

    kept_old_names = tx.keeps_rule("someone who leaves still goes by the name they had", names_last)
    proved require kept_old_names

    // Names that an older release saved may stay, so these aren't among the invariants.
    no_new_clash = names.all_changes(before.names, (id, old_name, new_name) => {
      name = new_name else return true
      (old_name is some(own) and unicode.name_key(own) == unicode.name_key(name))
        or names.all().keys().all(other => {
          other == id
            or (names.get(other) is some(theirs) and spelling.key(theirs) != spelling.key(name))
        })
    })

    kept_names = tx.keeps_rule("nobody gets a name that someone else has", no_new_clash)
    proved require kept_names

    no_new_chair_clash = chairs.all_changes(before.chairs, (id, old_chair, new_chair) => {
      name = new_chair?.name else return true
      (old_chair is some(own) and unicode.name_key(own.name) == unicode.name_key(name))
        or chairs.all().keys().all(other => {
          other == id
            or (chairs.get(other) is some(chair) and spelling.key(chair.name) != spelling.key(name))
        })
    })

    kept_chair_names = tx.keeps_rule("no chair gets a name that another has", no_new_chair_clash)
    proved require kept_chair_names

    names_are_legible = names.all_changes(
      before.names,
      (_, was, now) => is_kept_or_legible(was, now),
    )
      and chairs.all_changes(
        before.chairs,
        (_, was, now) => is_kept_or_legible(was?.name, now?.name),
      )
    kept_legible = tx.keeps_rule("no new name looks blank or turns text around", names_are_legible)
    proved require kept_legible

    is_shop_unchanged = shop == before.shop
      and terms == before.terms
      and chairs.all_changes(before.chairs, (_, _, _) => false)
    kept_shop = tx.keeps_rule("only the owner sets up the shop", is_owner or is_shop_unchanged)
    proved require kept_shop

    keeps_past_terms = terms.agrees_before(this_week, before.terms)
    kept_past_terms =
      tx.keeps_rule("the terms of a week that's over never change", keeps_past_terms)
    proved require kept_past_terms

    keeps_past_regulars = chairs.all_changes(before.chairs, (_, old_chair, new_chair) => {
      old_regulars = old_chair?.regulars else Schedule<Text> {}
      old_regulars.agrees_before(this_week, new_chair?.regulars else Schedule<Text> {})
    })

    kept_past_regulars =
      tx.keeps_rule("who had a chair in a week that's over never changes", keeps_past_regulars)
    proved require kept_past_regulars

    // Otherwise a new time zone would get around the last two rules.
    stays_over = shop == before.shop
      or takings.size() + receipts.size() == 0
      or shop.this_week(tx.now) >= this_week
    kept_over = tx.keeps_rule("once there are takings, a week that's over stays over", stays_over)
    proved require kept_over

    // ## Lent days

    only_regulars_offer = loans.all_changes(before.loans, ((day, chair_id), old_loan, new_loan) => {
      Loan { lender_id, was_offered, .. } = new_loan else return true
      if not was_offered { return old_loan is none }
      (old_loan?.lender_id == lender_id and old_loan?.was_offered == true)
        or (lender_id == tx.user_id and before.regular_of(chair_id, day.monday()) == lender_id)
    })

    kept_offers = tx.keeps_rule("only a chair's regular barber can offer it", only_regulars_offer)
    proved require kept_offers

    one_guest = loans.all_changes(before.loans, ((day, _), old_loan, new_loan) => {
      match (old_loan?.guest_id, new_loan?.guest_id) {
        (none, some(guest_id)) =>
          (old_loan is not none and guest_id == tx.user_id) or (is_owner and day < today)
        (some(guest_id), none) => guest_id == tx.user_id or is_owner
        (old_guest, new_guest) => old_guest == new_guest
      }
    })

    kept_guests = tx.keeps_rule("a lent day belongs to the one guest who took it", one_guest)
    proved require kept_guests

    only_own_offers = loans.all_changes(before.loans, (_, old_loan, new_loan) => {
      offer = old_loan else return true
      new_loan is not none or not offer.was_offered or offer.lender_id == tx.user_id or is_owner
    })

    kept_only_own_offers =
      tx.keeps_rule("only its lender or the owner can withdraw an offer", only_own_offers)
    proved require kept_only_own_offers

    only_owner_frees = loans.all_changes(before.loans, (key, old_loan, new_loan) => {
      guest_id = old_loan?.guest_id else return true
      key.0 > today or new_loan?.guest_id == guest_id or (is_owner and not before.takings.has(key))
    })

    tx.guard_rule(
      "only the owner frees a guest's day that has come, and never while it has takings",
      only_owner_frees,
    )
    if not tx.skips_proof {
      proved require if before.only_regulars_lend() { only_owner_frees }
    }

    // Otherwise a new time zone would get around that rule.
    stays_come = shop == before.shop or loans.all().keys().all(key => {
      key.0 > today or key.0 <= new_today or loans.get(key)?.guest_id is none
    })

    kept_come = tx.keeps_rule("a guest's day that has come is never to come again", stays_come)
    proved require kept_come

    // The owner can still record or free a guest. An offer that nobody took can still lapse, if its
    // lender has takings for that day, or if the chair changes hands in midweek.
    keeps_past_loans = loans.all_changes(before.loans, ((day, chair_id), old_loan, new_loan) => {
      if day >= today { return true }
      offer = old_loan else return is_owner and new_loan?.was_offered == false
      if offer.guest_id is not none {
        if not offer.was_offered { return is_owner and new_loan is none }
        return is_owner and new_loan == Loan { ..offer, guest_id: none }
      }

      if new_loan is some(taken) {
        return is_owner and taken.lender_id == offer.lender_id and taken.note == offer.note
      }

      takings.get((day, chair_id))?.owner == offer.lender_id
        or after.regular_of(chair_id, day.monday()) != offer.lender_id
    })

    tx.guard_rule("a lent day that has passed stays as it was", keeps_past_loans)
    if not tx.skips_proof {
      proved require if before.only_regulars_lend() { keeps_past_loans }
    }

    // Otherwise a new time zone would get around that rule.
    stays_past =
      shop == before.shop or loans.all().keys().all(((day, _)) => day >= today or day < new_today)
    kept_past = tx.keeps_rule("a lent day that has passed never comes back", stays_past)
    proved require kept_past

    // ## Takings

    only_own_takings = takings.all_old_rows(before.takings, row => row.owner == tx.user_id)
      and takings.all_new_values(before.takings, row => row.owner, id => id == tx.user_id)
    kept_only_own_takings = tx.keeps_rule(
      "only a barber or the owner changes their takings",
      is_owner or only_own_takings,
    )
    proved require kept_only_own_takings

    same_barber = takings.all_changes(before.takings, (_, old_row, new_row) => {
      old_row is none or new_row is none or old_row?.owner == new_row?.owner
    })

    kept_same_barber = tx.keeps_rule("takings that are changed stay their barber's", same_barber)
    proved require kept_same_barber

    none_early = takings.all_changes(before.takings, ((day, _), _, _) => day <= today)
    kept_none_early = tx.keeps_rule("takings aren't entered for a day that hasn't come", none_early)
    proved require kept_none_early

    never_dearer = terms == before.terms or before.takings.all().keys().all(((day, _)) => {
      match (before.terms.at(day.monday()), terms.at(day.monday())) {
        (some(was), some(now)) => now.percent <= was.percent and now.ceiling <= was.ceiling
        (was, now) => was == now
      }
    })

    kept_never_dearer =
      tx.keeps_rule("the terms of a week that has takings never go up", never_dearer)
    proved require kept_never_dearer

    // ## Payments

    only_owner_collects = receipts.all_changes(before.receipts, (_, _, _) => is_owner)
    kept_only_owner_collects = tx.keeps_rule("only the owner records payments", only_owner_collects)
    proved require kept_only_owner_collects

    // The ceiling bounds one row, so a week mustn't get a second row under another of its days.
    by_mondays = receipts.all_changes(before.receipts, ((week, _), old_row, _) => {
      old_row is not none or week == week.monday()
    })

    kept_by_mondays = tx.keeps_rule("a week's payments are kept under its Monday", by_mondays)
    proved require kept_by_mondays

    keeps_paid_terms = terms == before.terms
      or receipts.all().keys().all(((week, _)) => terms.at(week) == before.terms.at(week))
    kept_paid_terms =
      tx.keeps_rule("the terms of a week that has a payment never change", keeps_paid_terms)
    proved require kept_paid_terms

    // ## Closed weeks

    only_owner_closes = closed_weeks.all_changes(before.closed_weeks, (_, _, _) => is_owner)
    kept_only_owner_closes =
      tx.keeps_rule("only the owner closes or reopens a week", only_owner_closes)
    proved require kept_only_owner_closes

    ready_to_close = closed_weeks.all_changes(before.closed_weeks, (week, _, closed) => {
      if closed is none { return true }
      week == week.monday() and week < this_week and loans.all().keys().all(key => {
        key.0.monday() != week or after.guest_in(key) is none or takings.has(key)
      })
    })

    kept_ready = tx.keeps_rule(
      "a week is closed only once it's over, and each guest's day has takings",
      ready_to_close,
    )
    proved require kept_ready

    keeps_closed_takings =
      takings.all_changes(before.takings, ((day, _), _, _) => not before.is_closed(day))
    kept_closed_takings =
      tx.keeps_rule("a closed week's takings never change", keeps_closed_takings)
    proved require kept_closed_takings

    keeps_closed_guests = loans.all_changes(before.loans, ((day, _), old_loan, new_loan) => {
      old_loan?.guest_id == new_loan?.guest_id or not before.is_closed(day)
    })

    tx.guard_rule("a closed week's guests never change", keeps_closed_guests)
    if not tx.skips_proof {
      proved require if before.only_regulars_lend() { keeps_closed_guests }
    }

    // With its takings and its guests, these are all that a week's rents are worked out from.
    keeps_closed_terms = is_shop_unchanged or before.closed_weeks.all().keys().all(week => {
      terms.at(week) == before.terms.at(week)
        and chairs.all_changes(
          before.chairs,
          (id, _, _) => after.regular_of(id, week) == before.regular_of(id, week),
        )
    })

    kept_closed_terms =
      tx.keeps_rule("a closed week's terms and regular barbers never change", keeps_closed_terms)
    proved require kept_closed_terms

    stays_closed =
      shop == before.shop or closed_weeks.all().keys().all(week => week < new_today.monday())
    kept_closed = tx.keeps_rule("no time zone brings back a closed week", stays_closed)
    proved require kept_closed

    // ## The history

    lines_stay = history.all_old_rows(before.history, _ => false)
    kept_lines = tx.keeps_rule("no line is ever changed or removed", lines_stay)
    proved require kept_lines

    takings_leave_lines = takings.all_changes(before.takings, (key, _, _) => {
      line = after.line_added(before, key.0.monday()) else return false
      line.deed is :takings(_, _) and line.is_about(key)
    })

    kept_takings_lines = tx.keeps_rule("every change to takings leaves a line", takings_leave_lines)
    proved require kept_takings_lines

    // A day that's canceled because its chair has changed hands hasn't been freed.
    guests_leave_lines = loans.all_changes(before.loans, (key, old_loan, new_loan) => {
      (day, chair_id) = key
      deed: Deed = match (old_loan?.guest_id, new_loan?.guest_id) {
        (none, some(_)) if day < today => :recorded
        (some(_), none)
          if is_owner and after.regular_of(chair_id, day.monday()) == old_loan?.lender_id => :freed
        else => return true
      }

      after.line_added(before, day.monday()) is some(line)
        and line.deed == deed
        and line.is_about(key)
    })

    kept_guests_lines =
      tx.keeps_rule("each guest whom the owner records or frees leaves a line", guests_leave_lines)
    proved require kept_guests_lines

    closings_leave_lines = closed_weeks.all_changes(before.closed_weeks, (week, _, closed) => {
      after.line_added(before, week)?.deed
        == (if closed is none { Deed.reopened } else { Deed.closed })
    })

    kept_closings_lines =
      tx.keeps_rule("each closing and reopening leaves a line", closings_leave_lines)
    proved require kept_closings_lines

    // A line has to be its week's next, so one change can't leave two.
    lines_are_true = history.all_changes(before.history, ((week, number), _, row) => {
      line = opened(row else return true)
      clock = before.shop.clock(tx.now)
      number == before.history.count_under(week)
        and line.author_id == tx.user_id
        and (line.date == clock.date and line.time_of_day == clock.time)
        and line.is_true(week, before, after)
    })

    kept_true_lines = tx.keeps_rule("a line says who did what, and when", lines_are_true)
    proved require kept_true_lines

    has_reasons = history.all_changes(before.history, (_, _, row) => {
      line = opened(row else return true)
      line.reason is not none or match line.deed {
        :takings(_, _) => line.about?.barber_id == line.author_id
        :recorded | :reopened => false
        :freed | :closed => true
      }
    })

    kept_reasons = tx.keeps_rule(
      "changing another's takings, recording a guest and reopening need a reason",
      has_reasons,
    )
    proved require kept_reasons

    // ## All the rows

    // No mutation can make them invalid. Only the tests that break a rule on purpose skip this.
    if not tx.skips_proof {
      proved require if before.is_valid() { after.keeps_ceilings() }
      proved require if before.is_valid() { after.has_no_excess_refund() }
      proved require if before.is_valid() { after.only_regulars_lend() }
      proved require if before.is_valid() { after.has_one_chair_each() }
    }
  }

  // These also hold of all the rows that a new release starts with.
  fn invariants(before: State, after: State, edit checks: saved_state.Checks) {
    one_chair_each =
      after.chairs.all_changes(before.chairs, (id, _, _) => not after.shares_a_regular(id))
    checks.guard_rule("a barber has at most one regular chair", one_chair_each)

    // A change to any of these three tables could leave takings with the wrong barber.
    rightly_seated = after.takings.all_changes(
      before.takings,
      (key, _, _) => after.takings_fit(key),
    )
      and after.loans.all_changes(before.loans, (key, _, _) => after.takings_fit(key))
      and (after.chairs.all_changes(before.chairs, (_, _, _) => false)
        or after.takings.all().keys().all(key => after.takings_fit(key)))
    checks.guard_rule("a day's takings belong to whoever had the chair", rightly_seated)

    // An offer mustn't outlive its barber's time in the chair.
    lent_by_regulars = after.loans.all_changes(before.loans, (key, _, _) => after.loan_fits(key))
      and (after.chairs.all_changes(before.chairs, (_, _, _) => false)
        or after.loans.all().keys().all(key => after.loan_fits(key)))
    checks.guard_rule("a lent day is its chair's regular barber's", lent_by_regulars)

    // A payment could pass the ceiling, or new terms could lower it under what has been paid.
    within_ceiling = after.receipts.all_changes(
      before.receipts,
      (key, _, _) => after.is_within_ceiling(key),
    )
      and (after.terms == before.terms or after.receipts.all().keys().all(key => {
        after.ceiling(key.0) == before.ceiling(key.0) or after.is_within_ceiling(key)
      }))

    kept_within_ceiling =
      checks.keeps_rule("the shop never collects more than the ceiling for a chair", within_ceiling)
    proved require kept_within_ceiling

    refunds_covered =
      after.receipts.all_changes(before.receipts, (key, _, _) => after.covers_refunds(key))
    checks.guard_rule("a barber is never refunded more than they paid", refunds_covered)
  }
}

fn is_kept_or_legible(old_name: Str?, new_name: Str?) -> Bool {
  name = new_name else return true
  old_name == name or not (naming.looks_blank(name) or naming.turns_text(name))
}

// Returns the line that `week` has gained since `before`.
fn State.line_added(self, before: State, week: Date) -> Line? {
  key = (week, before.history.count_under(week))
  if before.history.has(key) { none } else { opened(try @history.get(key)) }
}

fn Line.is_about(self, key: ChairDay) -> Bool {
  @about is some(it) and it.day == key.0 and it.chair_id == key.1
}

// Returns whether what it says was done is what happened in `week`, between these two states.
fn Line.is_true(self, week: Date, before: State, after: State) -> Bool {
  (was_closed, is_closed) = (before.closed_weeks.has(week), after.closed_weeks.has(week))
  if @deed is :closed { return is_closed and not was_closed }
  if @deed is :reopened { return was_closed and not is_closed }

  Workday { barber_id, chair_id, day, .. } = @about else return false
  key: ChairDay = (day, chair_id)
  day.monday() == week and match @deed {
    :takings(was, now) => was != now
      and before.has_takings(key, barber_id, was)
      and after.has_takings(key, barber_id, now)
    :recorded => before.guest_in(key) is none and after.guest_in(key) == barber_id
    :freed => before.guest_in(key) == barber_id and after.guest_in(key) is none
    else => false
  }
}

fn State.has_takings(self, key: ChairDay, barber_id: Str, amount: Amount?) -> Bool {
  row = @takings.get(key) else return amount is none
  row.owner == barber_id and amount == opened(row)
}
