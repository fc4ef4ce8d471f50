// Closing a week from its floor, and reopening it.
import calls
import icons { Icon }
import locale
import time { Date }
import widgets/dialog { Dialog }
import ../../src/closing { Checklist }
import ./dates
import ./form_parts { DialogButtons, ReasonField }

pub view OpenNotice(checklist: Checklist) {
  var is_open = false

  <div class="alert">
    <Icon name={icons.lock_open}/>
    <p>"This week is over. Close it to make its figures final."</p>
    <button class="small" on.click={@is_open = true}>"Close the week"</button>
  </div>
  if @is_open {
    <CloseDialog checklist={checklist} on.close={@is_open = false}/>
  }
}

// The list isn't seen until this opens, so an earlier change doesn't stop the owner.
view CloseDialog(checklist: Checklist, on.close) {
  live decision = calls.deciding_on(checklist)

  <Dialog aria-label="Close the week" on.close={on.close()}>
    <form on.submit={await Server.closing.close(@decision.seen)}>
      <h2>"Close {dates.week_span(checklist.week)}?"</h2>
      if checklist.refusal is some(why) {
        <p role="alert">"Not yet. {why}"</p>
        <footer><button type="button" on.click={on.close()}>"Back to the floor"</button></footer>
      } else {
        <p>"Nobody can change its takings or its guests unless you reopen it. Payments go on."</p>
        <DaysOffList checklist={checklist}/>
        <DialogButtons accept="Close it" on.cancel={on.close()}/>
      }
    </form>
  </Dialog>
}

view DaysOffList(checklist: Checklist) {
  if checklist.days_off.is_empty() {
    <p>"No regular barber has a day left to enter."</p>
  } else {
    <p>"These days have no takings, and count as days off."</p>
    <ul id="days-off" class="list">
      for it in checklist.days_off {
        <li>
          <div>
            <strong>"{it.barber} in {it.chair}"</strong>
            <small>{it.days.map(day => locale.date(day, :weekday)).join(", ")}</small>
          </div>
        </li>
      }
    </ul>
  }
}

pub view ClosedNotice(week: Date, may_reopen: Bool) {
  var is_open = false

  <div class="alert closed">
    <Icon name={icons.lock}/>
    <p>
      <strong>"Closed"</strong>
      ". This week's takings and rents are final."
      if not may_reopen { " To change them, ask the owner." }
    </p>
    if may_reopen {
      <button class="small" on.click={@is_open = true}>"Reopen the week"</button>
    }
  </div>
  if @is_open { <ReopenDialog week={week} on.close={@is_open = false}/> }
}

view ReopenDialog(week: Date, on.close) {
  <Dialog aria-label="Reopen the week" on.close={on.close()}>
    <form key={week} on.submit={await Server.closing.reopen(week, form)}>
      <h2>"Reopen {dates.week_span(week)}?"</h2>
      <p>"Its takings and its guests can then be changed, until you close it again."</p>
      <ReasonField readers="Every barber"/>
      <DialogButtons accept="Reopen it" on.cancel={on.close()}/>
    </form>
  </Dialog>
}
