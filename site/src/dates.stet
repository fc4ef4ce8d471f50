// Dates, as the screens write them.
import locale
import time { Date }

// As in "Mar 3".
pub fn short(day: Date) -> Text { locale.date(day, :month_and_day) }
