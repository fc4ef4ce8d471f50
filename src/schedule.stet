// A setting that changes from one week to another, and remembers what it was. A week goes by the
// date of its Monday.
import time { Date }

pub data Change<T> { week: Date, value: T? }

// The changes are in order, oldest first.
pub data Schedule<T> { changes: List<Change<T>> = [] }

pub fn Schedule.at<T: Copy + Owned>(self, week: Date) -> T? {
  (try @changes.last_where(change => change.week <= week)).value
}

// Replaces any change that was planned for `week` or later.
pub fn Schedule.set_from<T: Copy + Owned>(edit self, week: Date, take value: T?) {
  @changes = @before(week)
  @changes.push(Change { week, value })
}

pub fn Schedule.before<T: Copy + Owned>(self, week: Date) -> List<Change<T>> {
  @changes.filter(change => change.week < week)
}

// Returns whether it has this value in `week`, or in any later one.
pub fn Schedule.has_from<T: Copy + Owned + Equal>(self, week: Date, value: T) -> Bool {
  @at(week) == value or @changes.any(change => change.week > week and change.value == value)
}
