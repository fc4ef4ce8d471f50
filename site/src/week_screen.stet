// A barber's own week: what they owe, and what they took each day.
import time { Date }
import ../../share/money { Currency }
import ../../src/account
import ../../src/diary { Diary }
import ../../src/shop
import ./bill_card { BillCard }
import ./bill_parts { EarlierBills }
import ./closing_parts { ClosedNotice }
import ./dates
import ./history_table { HistoryTable }
import ./layout { Shell }
import ./terms { describe_terms }
import ./week_days { DayRow, TakingsForm }

view WeekScreen(day: Date? = none) at "/week" in Shell {
  live mine = await Server.diary.for_week(day)
  live overview = await Server.shop.overview()
  live me = await Server.account.me()
  live currency = @overview.details.currency
  live chair_days = @mine.entries.filter(it => it.seat is not none or it.offer is not :unavailable)

  <dates.WeekHeader title="My week" screen="week" week={@mine.week} today={@overview.today}/>
  if @mine.is_closed {
    <ClosedNotice key={@mine.week} week={@mine.week} may_reopen={@me.is_owner}/>
  }
  <EarlierBills unsettled={@mine.unsettled} week={@mine.week} currency={@currency}/>
  <div class="columns">
    <div class="stack wide">
      for bill in @mine.bills {
        <BillCard bill={bill} currency={@currency} is_over={@mine.week < @overview.today.monday()}/>
      }
      <BillsToCome mine={@mine} currency={@currency}/>
    </div>
    for entry in @mine.entries if entry.day == @overview.today and entry.may_enter {
      <div class="card stack till">
        <hgroup><h2>"How was today?"</h2><p>{dates.long(entry.day)}</p></hgroup>
        <TakingsForm label="Today's takings" entry={entry} currency={@currency} on.save={}>
          <button class="primary">"Save takings"</button>
        </TakingsForm>
      </div>
    }
  </div>
  if not @chair_days.is_empty() {
    <section>
      <h2>"Day by day"</h2>
      <ul class="list days">
        for entry in @chair_days {
          <DayRow entry={entry} today={@overview.today} currency={@currency}/>
        }
      </ul>
    </section>
  } else {
    <div class="empty">
      <p>"You have no chair this week."</p>
      <a href="/lending">"See which days are on offer"</a>
    </div>
  }
  <HistoryTable key={@mine.week} lines={@mine.lines} currency={@currency}/>
}

// A guest has no bill until their day has come, so this is where they read the terms.
view BillsToCome(mine: Diary, currency: Currency) {
  if mine.terms is none { return }

  seats = mine.entries.filter_map(entry => entry.seat)
  unbilled = seats.filter(seat => not mine.bills.any(bill => bill.id.chair_id == seat.chair_id))

  for chair in Set.of(unbilled.map(seat => seat.chair)) {
    <div class="card stack booking">
      <h2>"Booked in {chair}"</h2>
      <p>"The rent is {describe_terms(mine.terms, currency)}."</p>
      <p class="muted">"You'll see your bill once your first day there has come."</p>
    </div>
  }
}
