// Dates, as the screens write them.
import icons { Icon }
import locale
import time { Date }
import ../../share/weeks

// As in "Mar 3".
pub fn short(day: Date) -> Text { locale.date(day, :month_and_day) }

// As in "Wednesday, Mar 3".
pub fn long(day: Date) -> Text { "{locale.date(day, :weekday)}, {short(day)}" }

// A leaf of a tear-off calendar.
pub view Leaf(day: Date) {
  <span class="leaf">
    <span>{locale.date(day, :short_month)}</span><b>"{day.day}"</b>
  </span>
}

// As in "Mar 1 to Mar 7, 2027".
pub fn week_span(week: Date) -> Text { "{short(week)} to {locale.date(weeks.last_day(week))}" }

// The heading of a screen that shows one week, with links to the others.
pub view WeekHeader(title: Str, screen: Str, week: Date, today: Date) {
  <title>{title}</title>
  <header>
    <hgroup><h1>{title}</h1><p>{week_span(week)}</p></hgroup>
    <nav class="row" aria-label="Weeks">
      if week != today.monday() { <a class="button" href="/{screen}">"Today"</a> }
      <a class="button icon" aria-label="Previous week" href="/{screen}?day={weeks.previous(week)}">
        <Icon name={icons.chevron_left}/>
      </a>
      <a class="button icon" aria-label="Next week" href="/{screen}?day={weeks.next(week)}">
        <Icon name={icons.chevron_right}/>
      </a>
    </nav>
  </header>
}
