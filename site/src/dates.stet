// Dates, as the screens write them.
import locale
import time { Date }

// As in "Mar 3".
pub fn short(day: Date) -> Text { locale.date(day, :month_and_day) }

// As in "Wednesday, Mar 3".
pub fn long(day: Date) -> Text { "{locale.date(day, :weekday)}, {short(day)}" }

// A leaf of a tear-off calendar. The text beside it gives the date to a screen reader.
pub view Leaf(day: Date, top: Str) {
  <span class="leaf" aria-hidden="true"><span>{top}</span><b>"{day.day}"</b></span>
}
