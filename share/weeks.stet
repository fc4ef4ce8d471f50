// A week runs from Monday to Sunday, and goes by the date of its Monday.
import time { Date }

// The calendar's last week has no next one, and its first has no previous one. They stay put.
pub fn next(week: Date) -> Date { week.plus_days(7) else week }
pub fn previous(week: Date) -> Date { week.plus_days(-7) else week }

// The calendar ends on a Friday.
pub fn last_day(week: Date) -> Date {
  week.plus_days(6) else Date { year: 9999, month: 12, day: 31 }
}

pub fn days(week: Date) -> List<Date> {
  // So each day's takings are billed in its own week, and in no other.
  claim every day: Date {
    if day.monday() == week { result.has(day) }
  }

  claim if week.weekday() == 1 {
    every day in result { day.monday() == week }
  }

  claim every i, day in result { day.day_number() == week.day_number() + i }

  week.through(last_day(week))
}
