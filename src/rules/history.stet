// The rules that keep each week's history whole and true.
part of state

fn lines_never_change(before: State, after: State, edit tx: Tx) {
  holds = after.history.all_old_rows(before.history, _ => false)
  kept = tx.keeps_rule("no line is ever changed or removed", holds)
  proved require kept
}

fn takings_leave_lines(before: State, after: State, edit tx: Tx) {
  holds = after.takings.all_changes(before.takings, (key, _, _) => {
    line = after.line_added(before, key.0.monday()) else return false
    line.deed is :takings(_, _) and line.is_about(key)
  })

  kept = tx.keeps_rule("every change to takings leaves a line", holds)
  proved require kept
}

// A day that's canceled because its chair has changed hands hasn't been freed.
fn recordings_and_freeings_leave_lines(before: State, after: State, edit tx: Tx, today: Date) {
  is_owner = roles.is_owner(tx.role)
  holds = after.loans.all_changes(before.loans, (key, old_loan, new_loan) => {
    (day, chair_id) = key
    deed: Deed = match (old_loan?.guest_id, new_loan?.guest_id) {
      (none, some(_)) if day < today => :recorded
      (some(_), none)
        if is_owner and after.regular_of(chair_id, day.monday()) == old_loan?.lender_id => :freed
      else => return true
    }

    after.line_added(before, day.monday()) is some(line)
      and line.deed == deed
      and line.is_about(key)
  })

  kept = tx.keeps_rule("each guest whom the owner records or frees leaves a line", holds)
  proved require kept
}

fn closings_and_reopenings_leave_lines(before: State, after: State, edit tx: Tx) {
  holds = after.closed_weeks.all_changes(before.closed_weeks, (week, _, closed) => {
    after.line_added(before, week)?.deed
      == (if closed is none { Deed.reopened } else { Deed.closed })
  })

  kept = tx.keeps_rule("each closing and reopening leaves a line", holds)
  proved require kept
}

// A line has to be its week's next, so one change can't leave two.
fn new_lines_are_true(before: State, after: State, edit tx: Tx) {
  holds = after.history.all_changes(before.history, ((week, number), _, row) => {
    line = opened(row else return true)
    clock = before.shop.clock(tx.now)
    number == before.history.count_under(week)
      and line.author_id == tx.user_id
      and (line.date == clock.date and line.time_of_day == clock.time)
      and line.is_true(week, before, after)
  })

  kept = tx.keeps_rule("a line says who did what, and when", holds)
  proved require kept
}

fn new_lines_have_their_reasons(before: State, after: State, edit tx: Tx) {
  holds = after.history.all_changes(before.history, (_, _, row) => {
    line = opened(row else return true)
    line.reason is not none or match line.deed {
      :takings(_, _) => line.about?.barber_id == line.author_id
      :recorded | :reopened => false
      :freed | :closed => true
    }
  })

  kept = tx.keeps_rule(
    "changing another's takings, recording a guest and reopening need a reason",
    holds,
  )
  proved require kept
}

// ## Reading a line

// Returns the line that `week` has gained since `before`.
fn State.line_added(self, before: State, week: Date) -> Line? {
  key = (week, before.history.count_under(week))
  if before.history.has(key) { none } else { opened(try @history.get(key)) }
}

fn Line.is_about(self, key: ChairDay) -> Bool {
  @about is some(it) and it.day == key.0 and it.chair_id == key.1
}

// Returns whether what it says was done is what happened in `week`, between these two states.
fn Line.is_true(self, week: Date, before: State, after: State) -> Bool {
  (was_closed, is_closed) = (before.closed_weeks.has(week), after.closed_weeks.has(week))
  if @deed is :closed { return is_closed and not was_closed }
  if @deed is :reopened { return was_closed and not is_closed }

  Workday { barber_id, chair_id, day, .. } = @about else return false
  key: ChairDay = (day, chair_id)
  day.monday() == week and match @deed {
    :takings(was, now) => was != now
      and before.has_takings(key, barber_id, was)
      and after.has_takings(key, barber_id, now)
    :recorded => before.guest_in(key) is none and after.guest_in(key) == barber_id
    :freed => before.guest_in(key) == barber_id and after.guest_in(key) is none
    else => false
  }
}

fn State.has_takings(self, key: ChairDay, barber_id: Str, amount: Amount?) -> Bool {
  row = @takings.get(key) else return amount is none
  row.owner == barber_id and amount == opened(row)
}
