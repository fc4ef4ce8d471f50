// A barber's bills, or for the owner, everyone's.
import browser
import fields
import icons { Icon }
import locale
import time { Date }
import extra/data_table { DataTable, column }
import widgets/tabs { Panel, Tabs }
import ../../share/money { Currency, Money }
import ../../src/account
import ../../src/bills { Bill }
import ../../src/books { Period }
import ../../src/shop
import ./bill_parts { BalanceBadge, ClosedBadge, Totals }
import ./layout { Shell }
import ./settling_parts { Sums }
import ./spreadsheet

view BillsScreen(edit period: Period = :recent) at "/bills" in Shell {
  live listed = await Server.books.list(@period)
  live overview = await Server.shop.overview()
  live me = await Server.account.me()
  live currency = @overview.details.currency

  <title>"Bills"</title>
  <header><h1>"Bills"</h1></header>
  <Tabs
    id="periods"
    aria-label="Period"
    items={Period.all}
    selected={@period}
    on.select={@period = value}
  >
    view label(tab) { {period_label(tab)} }
  </Tabs>
  <Panel id="periods" class="stack">
    if @period is :unsettled { <Sums is_owner={@me.is_owner} currency={@currency}/> }
    <BillTable listed={@listed} currency={@currency} shows_barbers={@me.is_owner}/>
  </Panel>
}

table period_label(period: Period) -> Str {
  :unsettled => "To settle"
  :recent    => "Last 3 months"
  :ever      => "All time"
}

// A bill, flattened for the table. `position` is its place in the list of bills.
data Row {
  position: Int,
  week: Date,
  chair_id: Text,
  barber_id: Text,
  barber: Text,
  chair: Text,
  is_guest: Bool,
  takings: Money,
  rent: Money,
  due: Money,
  is_closed: Bool,
}

Row is fields.Fields

fn Row.new(position: Int, bill: Bill) -> Row {
  Row {
    position,
    week: bill.id.week,
    chair_id: bill.id.chair_id,
    barber_id: bill.id.barber_id,
    barber: bill.barber,
    chair: bill.chair,
    is_guest: bill.lender is not none,
    takings: bill.share.takings,
    rent: bill.share.rent,
    due: bill.due,
    is_closed: bill.is_closed,
  }
}

view BillTable(listed: List<Bill>, currency: Currency, shows_barbers: Bool) {
  live rows = List.filled_by(listed.size, i => Row(i, listed[i]))
  live columns = [
    column("week", "Week of"),
    column("barber", "Barber", filter: shows_barbers, hidden: not shows_barbers),
    column("chair", "Chair", filter: true),
    column("takings", "Takings"),
    column("rent", "Rent"),
    column("due", "Balance"),
  ]
  live table = data_table.table(@rows, row => "{row.week} {row.chair_id} {row.barber_id}", @columns)

  // The totals follow the search and the filters.
  live matching = @table.matching_rows().filter_map(row => listed.get(row.position))

  <Totals listed={@matching} currency={currency}/>
  <DataTable table={@table} label="Bills" empty="There are no bills here.">
    view buttons() {
      <button on.click={Files.download(File([spreadsheet.of_bills(@matching)], "bills.csv"))}>
        <Icon name={icons.download}/>
        "Download"
      </button>
    }
    view cell(row, field) {
      match field {
        "week" => {
          <a class="row-link" href="/bills/{row.week}/{row.chair_id}/{row.barber_id}">
            {locale.date(row.week)}
          </a>
          <ClosedBadge is_closed={row.is_closed}/>
        }
        "chair" => {
          {row.chair}
          if row.is_guest { " " <span class="badge guest">"Guest"</span> }
        }
        "takings" => "{currency.show(row.takings)}"
        "rent" => "{currency.show(row.rent)}"
        "due" => <BalanceBadge due={row.due} currency={currency}/>
        else => "{@table.cell_text(row, field)}"
      }
    }
  </DataTable>
}
