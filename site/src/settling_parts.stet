// What's left to settle with each barber, as one sum.
import calls
import icons { Icon }
import locale
import extra/data_table { Query, column }
import widgets/dialog { Dialog }
import ../../share/money { Currency, Money }
import ../../src/account { Barber }
import ../../src/bills { Bill }
import ../../src/books
import ../../src/payments { Settling }
import ./bill_parts { balance_of }
import ./bill_rows { Cell, Row, rows_of }
import ./form_parts { DialogButtons }

pub view Sums(is_owner: Bool, currency: Currency) {
  // The screen keeps the last tab's bills until these have come, and those could give a wrong sum.
  live unsettled = Server.books.list(:unsettled)

  listed = @unsettled else return

  if is_owner {
    <SettleButtons unsettled={listed} currency={currency}/>
  } else {
    <OwnSum unsettled={listed} currency={currency}/>
  }
}

fn describe(sum: Money, name: Str, currency: Currency) -> Text {
  if sum > 0 { return "{name} pays the shop {currency.show(sum)}" }
  if sum < 0 { "The shop pays {name} {currency.show(-sum)}" } else { "No money changes hands" }
}

fn describe_own(sum: Money, currency: Currency) -> Text {
  if sum > 0 { return "You pay the shop {currency.show(sum)}" }
  describe(sum, "you", currency)
}

view OwnSum(unsettled: List<Bill>, currency: Currency) {
  if unsettled.is_empty() { return }

  <div class="alert">
    <Icon name={icons.hand_coins}/>
    <p><strong class="sum">{describe_own(unsettled.sum(it => it.due), currency)}</strong></p>
  </div>
}

fn barbers_by_name(listed: [Bill]) -> List<Barber> {
  var barbers = Map
    .of(listed, it => (it.id.barber_id, Barber { id: it.id.barber_id, name: it.barber }))
    .values()
  locale.sort_by(edit barbers, it => it.name)
  barbers
}

fn bills_of(barber_id: Str, listed: [Bill]) -> List<Bill> {
  listed.filter(it => it.id.barber_id == barber_id)
}

view SettleButtons(unsettled: List<Bill>, currency: Currency) {
  live barbers = barbers_by_name(unsettled)

  // The dialog is outside the rows, so that it stays if another page settles its barber.
  var chosen: Barber? = none

  if not @barbers.is_empty() {
    <ul id="to-settle" class="list" aria-label="Barbers to settle up with">
      for barber in @barbers key barber.id {
        sum = bills_of(barber.id, unsettled).sum(it => it.due)
        <li tabindex="-1">
          <div>
            <strong>{barber.name}</strong> <small>{describe(sum, barber.name, currency)}</small>
          </div>
          <button
            class="small"
            aria-label="Settle up with {barber.name}"
            on.click={@chosen = barber}
          >
            "Settle up"
          </button>
        </li>
      }
    </ul>
  }
  if @chosen is some(chosen) {
    <SettleDialog
      barber={@barbers.first_where(it => it.id == chosen.id) else chosen}
      theirs={bills_of(chosen.id, unsettled)}
      currency={currency}
      on.close={@chosen = none}
    />
  }
}

// The list isn't seen until this opens, so an earlier change doesn't stop the owner.
view SettleDialog(barber: Barber, theirs: List<Bill>, currency: Currency, on.close) {
  live settling = Settling {
    barber_id: barber.id,
    balances: theirs.map(balance_of),
    sum: theirs.sum(it => it.due),
  }

  live decision = calls.deciding_on(@settling)

  <Dialog aria-label="Settle up" on.close={on.close()}>
    <form
      on.submit={
        await Server.payments.settle_up(@decision.seen)
        await on.close()
      }
    >
      <h2>"Settle up with {barber.name}"</h2>
      if theirs.is_empty() {
        <p role="status">"Nothing is left to settle."</p>
        <footer><button type="button" on.click={on.close()}>"Back to the bills"</button></footer>
      } else {
        <BalanceTable listed={theirs} currency={currency}/>
        <p class="sum">{describe(@settling.sum, barber.name, currency)}</p>
        <p class="muted">"Each balance is recorded on its own bill, as paid or refunded today."</p>
        <DialogButtons accept="Confirm" on.cancel={on.close()}/>
      }
    </form>
  </Dialog>
}

// Oldest week first, and then by chair name.
fn rows_in_order(listed: [Bill]) -> List<Row> {
  var rows = rows_of(listed)
  locale.sort_by(edit rows, row => row.chair)
  rows.sorted_by(row => row.week)
}

view BalanceTable(listed: List<Bill>, currency: Currency) {
  live rows = rows_in_order(listed)
  live columns = [
    column("week", "Week of", sortable: false),
    column("chair", "Chair", sortable: false),
    column("due", "Balance", sortable: false),
  ]
  live one_page = Query { page_size: @rows.size }
  live table = data_table.table(@rows, row => row.key(), @columns, query: @one_page)

  <data_table.Table table={@table} label="Bills to settle">
    view cell(row, field) { <Cell row={row} field={field} currency={currency}/> }
  </data_table.Table>
}
