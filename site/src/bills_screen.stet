// A barber's bills, or for the owner, everyone's.
import browser
import icons { Icon }
import locale
import extra/data_table { Column, DataTable, FilterOption, Query, column }
import widgets/tabs { Panel, Tabs }
import ../../share/money { Currency }
import ../../share/spelling
import ../../src/account
import ../../src/bills { Bill }
import ../../src/books { Period }
import ../../src/shop
import ./bill_parts { Totals }
import ./bill_rows { Cell, Row, rows_of }
import ./layout { Shell }
import ./phrase_search
import ./settling_parts { Sums }
import ./spreadsheet

view BillsScreen(edit period: Period = :recent) at "/bills" in Shell {
  live listed = await Server.books.list(@period)
  live overview = await Server.shop.overview()
  live me = await Server.account.me()
  live currency = @overview.details.currency

  <title>"Bills"</title>
  <header><h1>"Bills"</h1></header>
  <Tabs
    id="periods"
    aria-label="Period"
    items={Period.all}
    selected={@period}
    on.select={@period = value}
  >
    view label(tab) { {period_label(tab)} }
  </Tabs>
  <Panel id="periods" class="stack">
    if @period is :unsettled { <Sums is_owner={@me.is_owner} currency={@currency}/> }
    <BillTable listed={@listed} currency={@currency} shows_barbers={@me.is_owner}/>
  </Panel>
}

table period_label(period: Period) -> Str {
  :unsettled => "To settle"
  :recent    => "Last 3 months"
  :ever      => "All time"
}

fn search_text(row: Row, shown: [Column], currency: Currency) -> Text {
  spelling.key(shown.map(it => row.words_in(it.field, currency)).join(" "))
}

// The table's own search looks for each word apart. So it only gets the rows that have the phrase,
// and only reads `found_by`, which has all that was typed.
fn searching_by_phrase(plain: Column) -> Column {
  Column { ..plain, searchable: false, also_shows: ["found_by"] }
}

fn rows_found(rows: [Row], texts: [Text], typed: Str) -> List<Row> {
  phrase = spelling.key(typed)
  found =
    rows.filter(row => phrase.is_empty() or phrase_search.contains(texts[row.position], phrase))
  found.map(row => Row { ..row, found_by: typed })
}

// A filter offers each name, even if the search has left none of its rows.
fn options_for(names: [Text]) -> List<FilterOption> {
  var options = List<FilterOption>()
  for name in Set.of(names) { options.push(FilterOption { value: name, label: name }) }
  locale.sort_by(edit options, it => it.label)
  options
}

view BillTable(listed: List<Bill>, currency: Currency, shows_barbers: Bool) {
  var query = Query {}
  live rows = rows_of(listed)
  live columns = [
    column("week", "Week of"),
    column(
      "barber",
      "Barber",
      options: if shows_barbers { options_for(listed.map(it => it.barber)) } else { none },
      hidden: not shows_barbers,
    ),
    column("chair", "Chair", options: options_for(listed.map(it => it.chair))),
    column("takings", "Takings"),
    column("rent", "Rent"),
    column("due", "Balance"),
  ].map(searching_by_phrase)

  live choices = data_table.column_choices()
  live shown = @choices.arrange(@columns).filter(it => not it.hidden)
  live typed = @query.search
  live is_searching = not @typed.is_empty()
  live texts: List<Text> = if @is_searching {
    @rows.map(row => search_text(row, @shown, currency))
  } else {
    []
  }

  live found = rows_found(@rows, @texts, @typed)
  live table = data_table.table(
    @found,
    row => row.key(),
    @columns,
    @query,
    choices: @choices,
    on.query: @query = value,
  )

  // The totals follow the search and the filters.
  live matching = @table.matching_rows().filter_map(row => listed.get(row.position))

  <Totals listed={@matching} currency={currency}/>
  <DataTable table={@table} label="Bills" empty="There are no bills here.">
    view buttons() {
      <button on.click={Files.download(File([spreadsheet.of_bills(@matching)], "bills.csv"))}>
        <Icon name={icons.download}/>
        "Download"
      </button>
    }
    view cell(row, field) {
      <Cell row={row} field={field} currency={currency} is_link={field == "week"}/>
    }
  </DataTable>
}
