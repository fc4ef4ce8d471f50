// The rules that every change has to follow, whichever mutation made it. If one is broken, nothing
// is saved. Those with a `proved require` are also proved never to be broken.
part of state

pub State is saved_state.Stored {
  keeps_members = true
  keeps_jobs = true
  staff_role = Role.owner.rank()  // The lowest rank for an export that takes `Staff`.

  fn rules(before: State, after: State, edit tx: saved_state.Tx) {
    // A new table won't compile until it's listed here.
    State { shop, terms, names, chairs } = after
    is_owner = roles.is_owner(tx.role)
    this_week = before.shop.this_week(tx.now)

    only_own_name = names.all_changes(before.names, (id, _, _) => id == tx.user_id)
    tx.guard_rule("only the owner can set someone else's name", is_owner or only_own_name)

    is_shop_unchanged = shop == before.shop
      and terms == before.terms
      and chairs.all_changes(before.chairs, (_, _, _) => false)
    kept_shop = tx.keeps_rule("only the owner sets up the shop", is_owner or is_shop_unchanged)
    proved require kept_shop

    keeps_past_terms = terms.before(this_week) == before.terms.before(this_week)
    tx.guard_rule("the terms of a week that's over never change", keeps_past_terms)
  }
}
