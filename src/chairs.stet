// The shop's chairs.
import calls
import unicode
import server/backend { Staff, Tx }
import ./state { State }

pub type ChairName = state.ShortName

// Returns the new chair's id.
export mutation add(_: Staff, edit db: State, edit tx: Tx, name: ChairName) -> Text {
  id = tx.new_id()
  check_name_is_free(db, id, name)
  db.chairs.insert(id, state.Chair { name })
  id
}

fn check_name_is_free(db: State, id: Str, name: Str) {
  for row in db.chairs.all() {
    if row.key() != id and unicode.name_key(row.value().name) == unicode.name_key(name) {
      fail calls.invalid("There's already a chair with that name.", field: "name")
    }
  }
}
