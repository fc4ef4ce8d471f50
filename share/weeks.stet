// A week runs from Monday to Sunday, and goes by the date of its Monday.
import time { Date }

// The calendar's last week has no next one, and its first has no previous one. They stay put.
pub fn next(week: Date) -> Date { week.plus_days(7) else week }
pub fn previous(week: Date) -> Date { week.plus_days(-7) else week }

pub fn last_day(week: Date) -> Date { week.plus_days(6) else week }

pub fn days(week: Date) -> List<Date> {
  // So each day's takings are billed in one week, and only one.
  claim if week.weekday() == 1 and week.year < 9999 {
    result.size == 7 and every day: Date { result.has(day) == (day.monday() == week) }
  }

  week.through(last_day(week))
}
