// The dialogs in which the owner puts a day right.
import calls
import widgets/dialog { Dialog }
import widgets/toasts
import ../../share/money { Currency }
import ../../src/floor { Correction, Slot, Station }
import ../../src/lending
import ../../src/people { Person }
import ../../src/takings { Takings }
import ./dates
import ./form_parts { DialogButtons, Field, ReasonField }

pub view TakingsDialog(
  station: Station,
  slot: Slot,
  correction: Correction,
  currency: Currency,
  on.close,
) {
  live barber = correction.barber
  live decision = calls.deciding_on(Takings {
    chair_id: station.id,
    day: slot.day,
    barber_id: @barber.id,
    amount: slot.takings,
  })

  <Dialog aria-label="{@barber.name}'s takings" on.close={on.close()}>
    <form
      key="{station.id} {slot.day}"
      on.submit={
        await Server.takings.correct(@decision.seen, form)
        toasts.show("The takings have been saved.", kind: :success)
        on.close()
      }
    >
      <h2>"{@barber.name}'s takings in {station.name}"</h2>
      <p class="entered">
        "{dates.long(slot.day)} has "
        if slot.takings is some(amount) {
          "{currency.show(amount)}. A blank clears it."
        } else {
          "no takings."
        }
      </p>
      <Field
        label="Takings ({currency.symbol})"
        name="amount"
        inputmode="decimal"
        autocomplete="off"
        value={slot.takings}
        required={slot.takings is none}
      />
      <ReasonField readers={@barber.name} is_needed={correction.needs_reason}/>
      <DialogButtons accept="Save" on.cancel={on.close()}/>
    </form>
  </Dialog>
}

// `choices` has everyone who has joined, but the chair's regular barber.
pub view GuestButton(station: Station, choices: List<Person>) {
  live days = station.slots.filter(slot => slot.may_record).map(slot => slot.day)
  var is_open = false

  if @days.is_empty() { return }

  <button class="small" aria-label="Record a guest in {station.name}" on.click={@is_open = true}>
    "Record a guest"
  </button>
  if @is_open {
    <Dialog aria-label="Record a guest" on.close={@is_open = false}>
      <form
        key="{station.id} {@days[0].monday()}"
        on.submit={
          await Server.lending.record_guest(station.id, form)
          toasts.show("The guest has been recorded.", kind: :success)
          @is_open = false
        }
      >
        <h2>"Who worked {station.name} as its guest?"</h2>
        <div>
          <label>
            "Day"
            <select name="day" required>
              <option value="">"Choose a day"</option>
              for day in @days { <option value={day}>{dates.long(day)}</option> }
            </select>
          </label>
        </div>
        <div>
          <label>
            "Guest"
            <select name="guest_id" required>
              <option value="">"Choose a barber"</option>
              for person in choices { <option value={person.id}>{person.name}</option> }
            </select>
          </label>
        </div>
        <ReasonField readers="The guest"/>
        <DialogButtons accept="Record" on.cancel={@is_open = false}/>
      </form>
    </Dialog>
  }
}
