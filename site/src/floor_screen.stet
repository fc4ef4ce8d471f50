// The owner's view of a week, with a card for each chair.
import avatar { Avatar }
import calls
import locale
import time { Date }
import widgets/dialog
import ../../share/money { Amount, Currency }
import ../../src/bills { Bill }
import ../../src/books
import ../../src/floor { Slot, Station }
import ../../src/lending { Listing }
import ../../src/payments
import ../../src/people { Person }
import ../../src/shop
import ./bill_card { Meter }
import ./bill_parts { BalanceBadge, BillLink, EarlierBills, Totals, balance_of }
import ./closing_parts { ClosedNotice, OpenNotice }
import ./corrections { GuestButton, TakingsDialog }
import ./dates
import ./history_table { HistoryTable }
import ./layout { Shell }
import ./terms { describe_terms }

view FloorScreen(day: Date? = none) at "/floor" in Shell {
  live shown = await Server.floor.for_week(day)
  live overview = await Server.shop.overview()
  live unsettled = await Server.books.list(:unsettled)
  live everyone = await Server.people.list()
  live joined = @everyone.filter(person => not person.is_invited)
  live currency = @overview.details.currency
  live all_bills = @shown.stations.flat_map(station => station.bills)

  <dates.WeekHeader title="Shop floor" screen="floor" week={@shown.week} today={@overview.today}/>
  if @shown.is_closed {
    <ClosedNotice key={@shown.week} week={@shown.week} may_reopen={true}/>
  }
  if @shown.checklist is some(checklist) { <OpenNotice key={@shown.week} checklist={checklist}/> }
  <EarlierBills unsettled={@unsettled} week={@shown.week} currency={@currency}/>
  if not @all_bills.is_empty() {
    <Totals listed={@all_bills} currency={@currency}/>
    <section>
      <header>
        <h2>"Chairs"</h2>
        <span class="muted">{describe_terms(@shown.terms, @currency)}</span>
      </header>
      <div class="stations">
        for station in @shown.stations {
          <StationCard station={station} joined={@joined} currency={@currency}/>
        }
      </div>
      if @shown.stations.any(station => station.slots.any(slot => slot.correction is not none)) {
        <p class="muted">"Press a day to enter or correct its takings."</p>
      }
    </section>
  } else if @shown.week == @overview.today.monday() {
    <FirstSteps/>
  } else {
    <p class="empty">"No chair is rented out in this week."</p>
  }
  if not @shown.freeable.is_empty() {
    <section>
      <h2>"Guests' days with no takings"</h2>
      <ul id="freeable" class="list">
        for listing in @shown.freeable key "{listing.lent.day} {listing.lent.chair_id}" {
          <GuestDayRow listing={listing} today={@overview.today}/>
        }
      </ul>
    </section>
  }
  <HistoryTable key={@shown.week} lines={@shown.lines} currency={@currency}/>
}

view FirstSteps() {
  <div class="card stack first-steps">
    <h2>"Three steps to open the shop"</h2>
    <ol>
      <li><a href="/setup">"Set the rent"</a> ", and the shop's name and time zone."</li>
      <li><a href="/people">"Invite your barbers"</a> ", who each get a link by email."</li>
      <li><a href="/setup">"Add the chairs"</a> ", and give each to its regular barber."</li>
    </ol>
  </div>
}

view StationCard(station: Station, joined: List<Person>, currency: Currency) {
  <article class="card stack station">
    <header class="row">
      <h3>{station.name}</h3>
      if station.bills.first()?.share.left_to_take == 0 {
        <span class="badge success end">"Ceiling reached"</span>
      }
    </header>
    if station.bills.first() is some(regular) {
      <Meter bill={regular} currency={currency}/>
      <ol class="slots" aria-label="Takings in {station.name}">
        for slot in station.slots {
          <SlotTile station={station} slot={slot} joined={joined} currency={currency}/>
        }
      </ol>
      <ul class="list">
        for bill in station.bills { <BillRow bill={bill} currency={currency}/> }
      </ul>
      <GuestButton station={station} choices={joined.filter(it => it.id != regular.id.barber_id)}/>
    } else {
      <p class="empty">"Nobody has this chair."</p>
    }
  </article>
}

view SlotTile(station: Station, slot: Slot, joined: List<Person>, currency: Currency) {
  live verb = if slot.takings is none { "Enter" } else { "Edit" }
  var is_open = false

  <li class.lent={slot.is_lent} class.taken={slot.guest is not none}>
    if slot.correction is some(correction) and joined.any(it => it.id == correction.barber.id) {
      <button
        class="plain"
        aria-label="{@verb} {locale.date(slot.day, :weekday)} in {station.name}"
        on.click={@is_open = true}
      >
        <SlotFigures slot={slot} currency={currency}/>
      </button>
      if @is_open {
        <TakingsDialog
          station={station}
          slot={slot}
          correction={correction}
          currency={currency}
          on.close={@is_open = false}
        />
      }
    } else {
      <div><SlotFigures slot={slot} currency={currency}/></div>
    }
  </li>
}

// A tile has room only for whole amounts. The exact one is on the barber's bill.
view SlotFigures(slot: Slot, currency: Currency) {
  <small>{locale.date(slot.day, :short_weekday)}</small>
  <b>
    if slot.takings is some(amount) {
      "{currency.symbol}{amount.to_int(:half_up).with_commas()}"
    } else if slot.guest is not none {
      "Lent"
    } else if slot.is_lent {
      "Free"
    } else {
      "–"
    }
  </b>
  if slot.guest is some(name) { <small class="guest-name">{name.cut(' ').0}</small> }
}

view BillRow(bill: Bill, currency: Currency) {
  live decision = calls.deciding_on(balance_of(bill))
  live verb = if bill.due < 0 { "refunded" } else { "paid" }

  <li tabindex="-1">
    <Avatar name={bill.barber}/>
    <div>
      <BillLink id={bill.id}>{bill.barber}</BillLink>
      <small>
        if bill.lender is none { "Took " } else { "Guest, took " }
        {currency.show(bill.share.takings)}
      </small>
    </div>
    <span class="row settle">
      <BalanceBadge due={bill.due} currency={currency}/>
      if Amount.of(bill.due.abs()) is some(amount) and amount > 0 {
        <button
          class="small"
          aria-label="Mark {bill.barber} {@verb} for {bill.chair}"
          on.click={await Server.payments.record(@decision.seen, amount)}
        >
          "Mark {@verb}"
        </button>
      }
    </span>
  </li>
}

view GuestDayRow(listing: Listing, today: Date) {
  live lent = listing.lent
  live decision = calls.deciding_on(@lent)
  live guest = @lent.guest?.name else ""
  live subject = "{listing.chair} on {dates.long(@lent.day)}"

  action free() {
    skip if running

    outcome = if @lent.day < today {
      "Nobody can take it again, and {@lent.lender.name} can enter takings for it."
    } else {
      "It goes back on offer."
    }

    detail = "{@guest} loses that day, and the week's bills are worked out without it. {outcome}"
    question = "Free {@subject}?"
    if await dialog.confirm(question, detail: detail, accept: "Free it", is_destructive: true) {
      await Server.lending.give_back(@decision.seen)
    }
  }

  <li tabindex="-1">
    <dates.Leaf day={@lent.day}/>
    <div>
      <strong>"{listing.chair} on {locale.date(@lent.day, :weekday)}"</strong>
      <small>"Lent by {@lent.lender.name} to {@guest}"</small>
    </div>
    <button class="ghost" aria-label="Free {@subject}" on.click={free()}>"Free the day"</button>
  </li>
}
