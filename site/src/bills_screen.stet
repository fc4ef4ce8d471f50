// A barber's bills, or for the owner, everyone's.
import browser
import icons { Icon }
import locale
import extra/data_table { DataTable, FilterOption, column }
import widgets/tabs { Panel, Tabs }
import ../../share/money { Currency }
import ../../src/account
import ../../src/bills { Bill }
import ../../src/books { Period }
import ../../src/shop
import ./bill_parts { Totals }
import ./bill_rows { Cell }
import ./bill_search
import ./layout { Shell }
import ./settling_parts { Sums }
import ./spreadsheet

view BillsScreen(edit period: Period = :recent) at "/bills" in Shell {
  live listed = await Server.books.list(@period)
  live overview = await Server.shop.overview()
  live me = await Server.account.me()
  live currency = @overview.details.currency

  <title>"Bills"</title>
  <header><h1>"Bills"</h1></header>
  <Tabs
    id="periods"
    aria-label="Period"
    items={Period.all}
    selected={@period}
    on.select={@period = value}
  >
    view label(tab) { {period_label(tab)} }
  </Tabs>
  <Panel id="periods" class="stack">
    if @period is :unsettled { <Sums is_owner={@me.is_owner} currency={@currency}/> }
    <BillTable listed={@listed} currency={@currency} shows_barbers={@me.is_owner}/>
  </Panel>
}

table period_label(period: Period) -> Str {
  :unsettled => "To settle"
  :recent    => "Last 3 months"
  :ever      => "All time"
}

// A filter offers each name, even if the search has left none of its rows.
fn options_for(names: [Text]) -> List<FilterOption> {
  var options = List<FilterOption>()
  for name in Set.of(names) { options.push(FilterOption { value: name, label: name }) }
  locale.sort_by(edit options, it => it.label)
  options
}

view BillTable(listed: List<Bill>, currency: Currency, shows_barbers: Bool) {
  live columns = [
    column("week", "Week of"),
    column(
      "barber",
      "Barber",
      options: if shows_barbers { options_for(listed.map(it => it.barber)) } else { none },
      hidden: not shows_barbers,
    ),
    column("chair", "Chair", options: options_for(listed.map(it => it.chair))),
    column("takings", "Takings"),
    column("rent", "Rent"),
    column("due", "Balance"),
  ]

  live search = bill_search.searchable(listed, @columns, currency)

  <Totals listed={@search.matching} currency={currency}/>
  <DataTable table={@search.table} label="Bills" empty="There are no bills here.">
    view buttons() {
      <button
        on.click={Files.download(File([spreadsheet.of_bills(@search.matching)], "bills.csv"))}
      >
        <Icon name={icons.download}/>
        "Download"
      </button>
    }
    view cell(row, field) {
      <Cell row={row} field={field} currency={currency} is_link={field == "week"}/>
    }
  </DataTable>
}
