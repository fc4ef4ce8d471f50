// A barber's own week: what they owe, and what they took each day.
import time { Date }
import ../../src/diary
import ../../src/shop
import ./bill_card { BillCard }
import ./bill_parts { EarlierBills }
import ./dates
import ./layout { Shell }
import ./week_days { DayRow, TakingsForm }

view WeekScreen(day: Date? = none) at "/week" in Shell {
  live mine = await Server.diary.for_week(day)
  live overview = await Server.shop.overview()
  live currency = @overview.details.currency
  live chair_days = @mine.entries.filter(it => it.seat is not none or it.offer is not :unavailable)

  <dates.WeekHeader title="My week" screen="week" week={@mine.week} today={@overview.today}/>
  <EarlierBills unsettled={@mine.unsettled} week={@mine.week} currency={@currency}/>
  <div class="columns">
    <div class="stack wide">
      for bill in @mine.bills {
        <BillCard bill={bill} currency={@currency} is_over={@mine.week < @overview.today.monday()}/>
      }
    </div>
    for entry in @mine.entries if entry.day == @overview.today and entry.may_enter {
      <div class="card stack till">
        <hgroup><h2>"How was today?"</h2><p>{dates.long(entry.day)}</p></hgroup>
        <TakingsForm label="Today's takings" entry={entry} currency={@currency} on.save={}>
          <button class="primary">"Save takings"</button>
        </TakingsForm>
      </div>
    }
  </div>
  if not @chair_days.is_empty() {
    <section>
      <h2>"Day by day"</h2>
      <ul class="list days">
        for entry in @chair_days {
          <DayRow entry={entry} today={@overview.today} currency={@currency}/>
        }
      </ul>
    </section>
  } else {
    <div class="empty">
      <p>"You have no chair this week."</p>
      <a href="/lending">"See which days are on offer"</a>
    </div>
  }
}
