// The rules about invitations, and about the names of people and chairs.
part of state

// ## Invitations

fn stopped_invitations_let_nobody_in(after: State, edit tx: Tx) {
  holds = after.stopped_invitations.all().keys().all(id => tx.members.get(id)?.invited == true)
  tx.guard_rule("nobody joins while their invitation is stopped", holds)
}

// ## Names
// Names that an older release saved may stay, so none of these is among the invariants. They don't
// call `naming.why_not`, since that's the code that they check.

fn only_owner_names_others(before: State, after: State, edit tx: Tx) {
  is_own_name = after.names.all_changes(before.names, (id, _, _) => id == tx.user_id)
  holds = roles.is_owner(tx.role) or is_own_name
  tx.guard_rule("only the owner can set someone else's name", holds)
}

// Past weeks look up each name whenever they're shown.
fn leavers_keep_their_names(before: State, after: State, edit tx: Tx) {
  holds = after.names.all_changes(before.names, (id, _, new_name) => {
    new_name is not none or account.name_of(after, id) == account.name_of(before, id)
  })
    and after.former_names.all_changes(before.former_names, (id, _, _) => {
      account.name_of(after, id) == account.name_of(before, id)
    })

  kept = tx.keeps_rule("someone who leaves still goes by the name they had", holds)
  proved require kept
}

fn no_person_takes_a_name_in_use(before: State, after: State, edit tx: Tx) {
  names = after.names
  holds = names.all_changes(before.names, (id, old_name, new_name) => {
    name = new_name else return true
    (old_name is some(own) and unicode.name_key(own) == unicode.name_key(name))
      or names.all().keys().all(other => {
        other == id
          or (names.get(other) is some(theirs) and spelling.key(theirs) != spelling.key(name))
      })
  })

  kept = tx.keeps_rule("nobody gets a name that someone else has", holds)
  proved require kept
}

fn no_chair_takes_a_name_in_use(before: State, after: State, edit tx: Tx) {
  chairs = after.chairs
  holds = chairs.all_changes(before.chairs, (id, old_chair, new_chair) => {
    name = new_chair?.name else return true
    (old_chair is some(own) and unicode.name_key(own.name) == unicode.name_key(name))
      or chairs.all().keys().all(other => {
        other == id
          or (chairs.get(other) is some(chair) and spelling.key(chair.name) != spelling.key(name))
      })
  })

  kept = tx.keeps_rule("no chair gets a name that another has", holds)
  proved require kept
}

fn new_names_are_legible(before: State, after: State, edit tx: Tx) {
  holds = after.names.all_changes(before.names, (_, was, now) => is_kept_or_legible(was, now))
    and after.chairs.all_changes(before.chairs, (_, was, now) => {
      is_kept_or_legible(was?.name, now?.name)
    })

  kept = tx.keeps_rule("no new name looks blank or turns text around", holds)
  proved require kept
}

fn is_kept_or_legible(old_name: Str?, new_name: Str?) -> Bool {
  name = new_name else return true
  old_name == name or not (naming.looks_blank(name) or naming.turns_text(name))
}
