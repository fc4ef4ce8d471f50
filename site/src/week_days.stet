// One day of a barber's week, and what they can do about it.
import editing { Draft }
import locale
import time { Date }
import widgets/dialog { Dialog }
import widgets/toasts
import ../../share/money { Currency }
import ../../src/diary { Entry }
import ../../src/lending
import ../../src/takings
import ./dates
import ./form_parts { DialogButtons, Field, NoteField }

pub view DayRow(entry: Entry, today: Date, currency: Currency) {
  live weekday = locale.date(entry.day, :weekday)

  <li tabindex="-1" class.today={entry.day == today}>
    <dates.Leaf day={entry.day}/>
    <div><strong>{@weekday}</strong> <small class="whereabouts">{whereabouts(entry)}</small></div>
    if entry.takings is some(amount) { <span class="number took">{currency.show(amount)}</span> }
    match entry.offer {
      :possible(chair_id) => <LendButton chair_id={chair_id} day={entry.day}/>
      :open(chair_id) => {
        <button
          class="ghost"
          aria-label="Withdraw {@weekday}"
          on.click={await Server.lending.withdraw(chair_id, entry.day)}
        >
          "Withdraw"
        </button>
      }
      :unavailable | :taken(_) => {}
    }
    if entry.may_enter { <TakingsButton entry={entry} currency={currency}/> }
  </li>
}

fn whereabouts(entry: Entry) -> Text {
  var parts = List<Text>()
  if entry.seat is some(seat) {
    parts.push(
      if seat.lender is some(name) { "{name}'s guest in {seat.chair}" } else { seat.chair }
    )
  }

  if entry.offer is :open(_) { parts.push("Your chair is on offer") }
  if entry.offer is :taken(guest) { parts.push("{guest} has your chair") }
  parts.join(" · ")
}

view TakingsButton(entry: Entry, currency: Currency) {
  live verb = if entry.takings is none { "Enter" } else { "Edit" }
  var is_open = false

  <button
    class.ghost={entry.takings is not none}
    aria-label="{@verb} {locale.date(entry.day, :weekday)}"
    on.click={@is_open = true}
  >
    {@verb}
  </button>
  if @is_open {
    <Dialog aria-label={dates.long(entry.day)} on.close={@is_open = false}>
      <h2>{dates.long(entry.day)}</h2>
      <TakingsForm label="Takings" entry={entry} currency={currency} on.save={@is_open = false}>
        if entry.takings is not none {
          <small class="muted">"Clear it if you didn't work that day."</small>
        }
        <DialogButtons accept="Save" on.cancel={@is_open = false}/>
      </TakingsForm>
    </Dialog>
  }
}

// The children are the form's buttons.
pub view TakingsForm(label: Str, entry: Entry, currency: Currency, children: view(), on.save) {
  live chair_id = entry.seat?.chair_id else ""
  var draft = Draft.of(entry.takings)

  <form
    edits={edit @draft}
    key="{entry.day} {@chair_id}"
    on.submit={
      await Server.takings.enter(@chair_id, entry.day, form)
      toasts.show("Your takings have been saved.", kind: :success)
      on.save()
    }
  >
    <Field
      label="{label} ({currency.symbol})"
      inputmode="decimal"
      autocomplete="off"
      value={edit @draft}
      required={entry.takings is none}
    />
    children()
  </form>
}

view LendButton(chair_id: Text, day: Date) {
  var is_open = false

  <button class="ghost" aria-label="Lend {locale.date(day, :weekday)}" on.click={@is_open = true}>
    "Lend"
  </button>
  if @is_open {
    <Dialog aria-label="Lend your chair" on.close={@is_open = false}>
      <form on.submit={await Server.lending.offer(chair_id, day, form)}>
        <h2>"Lend your chair on {dates.long(day)}?"</h2>
        <p>
          "The first barber to take it has it for the day, and their rent comes off your ceiling."
        </p>
        <NoteField/>
        <DialogButtons accept="Offer my chair" on.cancel={@is_open = false}/>
      </form>
    </Dialog>
  }
}
