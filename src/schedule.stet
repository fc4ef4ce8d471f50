// A setting that changes from one week to another, and remembers what it was. A week goes by the
// date of its Monday.
import time { Date }

pub data Change<T> { week: Date, value: T? }

// The changes are in order, oldest first.
pub data Schedule<T> { changes: List<Change<T>> = [] }

pub fn Schedule.at<T: Copy + Owned>(self, week: Date) -> T? {
  claim if @changes.is_empty() { result is none }

  (try @changes.last_where(change => change.week <= week)).value
}

// Replaces any change that was planned for `week` or later.
pub fn Schedule.set_from<T: Copy + Owned>(edit self, week: Date, take value: T?) {
  claim every later: Date {
    if later >= week { identical(@at(later), value) }
  }

  claim every earlier: Date {
    if earlier < week { identical(@at(earlier), (old self).at(earlier)) }
  }

  @changes.retain(change => change.week < week)
  @changes.push(Change { week, value })
}

// Returns whether the two have the same value in every week before `week`.
pub fn Schedule.agrees_before<T: Copy + Owned + Equal>(
  self,
  week: Date,
  other: Schedule<T>,
) -> Bool {
  claim result == every earlier: Date { earlier >= week or @at(earlier) == other.at(earlier) }

  (@changes + other.changes).all(it => it.week >= week or @at(it.week) == other.at(it.week))
}

// Returns whether it has this value in `week`, or in any later one.
pub fn Schedule.has_from<T: Copy + Owned + Equal>(self, week: Date, value: T) -> Bool {
  claim result or every later: Date { later < week or @at(later) != value }

  @at(week) == value or @changes.any(change => change.week > week and change.value == value)
}

// Returns whether the two ever have the same value. That would begin in a week when one changes.
pub fn Schedule.overlaps<T: Copy + Owned + Equal>(self, other: Schedule<T>) -> Bool {
  claim result == any week: Date { @at(week) is some(value) and other.at(week) == value }

  (@changes + other.changes).any(it => @at(it.week) is some(value) and other.at(it.week) == value)
}
