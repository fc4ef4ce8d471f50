// Each week's history, which has a line for each thing that was done to it.
import time { Date, TimeOfDay }
import server/backend { Tx, User }
import server/private_rows { Private }
import ./access
import ./account { Barber }
import ./chairs
import ./roles { Role }
import ./state { Deed, Reason, State, Workday }

pub data Subject { barber: Barber, chair: Text, day: Date }

// It has no number, which would tell a barber how many lines they aren't shown.
pub data Line {
  deed: Deed,
  about: Subject?,
  author: Text,
  date: Date,
  time_of_day: TimeOfDay,
  reason: Text?,
}

pub spec fn Line.may_be_shown_to(self, user: User) -> Bool {
  user.role >= Role.owner.rank() or @about?.barber.id == user.id or @deed is :closed | :reopened
}

// Lists the lines that the user may see, oldest first.
pub fn for_week(db: State, user: User, week: Date) -> List<Line> {
  claim every line in result { line.may_be_shown_to(user) }

  access.lines(db, user, week).map(line => Line {
    deed: line.deed,
    about: line.about.map(it => Subject {
      barber: Barber(db, it.barber_id),
      chair: db.chairs.get(it.chair_id)?.name else it.chair,
      day: it.day,
    }),
    author: account.name_of(db, line.author_id),
    date: line.date,
    time_of_day: line.time_of_day,
    reason: line.reason,
  })
}

// Adds a line about one barber's day in a chair.
pub fn add_for_day(
  edit db: State,
  tx: Tx,
  deed: Deed,
  barber_id: Str,
  chair_id: Str,
  day: Date,
  reason: Reason? = none,
) {
  about = Workday { barber_id, chair_id, chair: chairs.name_of(db, chair_id), day }
  add(edit db, tx, day.monday(), deed, about: about, reason: reason)
}

pub fn add(
  edit db: State,
  tx: Tx,
  week: Date,
  deed: Deed,
  about: Workday? = none,
  reason: Reason? = none,
) {
  clock = db.shop.clock(tx.now)
  line = state.Line {
    deed,
    about,
    author_id: tx.user_id,
    date: clock.date,
    time_of_day: clock.time,
    reason,
  }

  // A closing or a reopening is about nobody, so it's private to "", which is nobody's id. That
  // doesn't hide it: `access.lines` goes by what a line is about, and shows these to everyone.
  private_to = about?.barber_id else ""
  db.history.insert((week, db.history.count_under(week)), Private(private_to, line))
}
