// The rules about the shop's details, its terms and who has its chairs.
part of state

fn only_owner_sets_up(before: State, after: State, edit tx: Tx) {
  is_unchanged = after.shop == before.shop
    and after.terms == before.terms
    and after.chairs.all_changes(before.chairs, (_, _, _) => false)
  holds = roles.is_owner(tx.role) or is_unchanged
  kept = tx.keeps_rule("only the owner sets up the shop", holds)
  proved require kept
}

fn past_terms_never_change(before: State, after: State, edit tx: Tx, today: Date) {
  holds = after.terms.agrees_before(today.monday(), before.terms)
  kept = tx.keeps_rule("the terms of a week that's over never change", holds)
  proved require kept
}

fn past_regulars_never_change(before: State, after: State, edit tx: Tx, today: Date) {
  holds = after.chairs.all_changes(before.chairs, (_, old_chair, new_chair) => {
    old_regulars = old_chair?.regulars else Schedule<Text> {}
    old_regulars.agrees_before(today.monday(), new_chair?.regulars else Schedule<Text> {})
  })

  kept = tx.keeps_rule("who had a chair in a week that's over never changes", holds)
  proved require kept
}

// Otherwise a new time zone would get around the two rules above.
fn no_zone_revives_a_past_week(
  before: State,
  after: State,
  edit tx: Tx,
  today: Date,
  new_today: Date,
) {
  holds = after.shop == before.shop
    or after.takings.size() + after.receipts.size() == 0
    or new_today.monday() >= today.monday()
  kept = tx.keeps_rule("once there are takings, a week that's over stays over", holds)
  proved require kept
}
