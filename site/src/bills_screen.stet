// A barber's bills, or for the owner, everyone's.
import browser
import fields
import icons { Icon }
import locale
import time { Date }
import extra/data_table { Column, DataTable, FilterOption, Query, column }
import widgets/tabs { Panel, Tabs }
import ../../share/money { Currency, Money }
import ../../share/spelling
import ../../src/account
import ../../src/bills { Bill }
import ../../src/books { Period }
import ../../src/shop
import ./bill_parts { BalanceBadge, ClosedBadge, Totals, describe_balance }
import ./layout { Shell }
import ./phrase_search
import ./settling_parts { Sums }
import ./spreadsheet

view BillsScreen(edit period: Period = :recent) at "/bills" in Shell {
  live listed = await Server.books.list(@period)
  live overview = await Server.shop.overview()
  live me = await Server.account.me()
  live currency = @overview.details.currency

  <title>"Bills"</title>
  <header><h1>"Bills"</h1></header>
  <Tabs
    id="periods"
    aria-label="Period"
    items={Period.all}
    selected={@period}
    on.select={@period = value}
  >
    view label(tab) { {period_label(tab)} }
  </Tabs>
  <Panel id="periods" class="stack">
    if @period is :unsettled { <Sums is_owner={@me.is_owner} currency={@currency}/> }
    <BillTable listed={@listed} currency={@currency} shows_barbers={@me.is_owner}/>
  </Panel>
}

table period_label(period: Period) -> Str {
  :unsettled => "To settle"
  :recent    => "Last 3 months"
  :ever      => "All time"
}

// A bill, flattened for the table. `position` is its place in the list of bills.
data Row {
  position: Int,
  week: Date,
  chair_id: Text,
  barber_id: Text,
  barber: Text,
  chair: Text,
  is_guest: Bool,
  takings: Money,
  rent: Money,
  due: Money,
  is_closed: Bool,
  found_by: Text = "",
}

Row is fields.Fields

fn Row.new(position: Int, bill: Bill) -> Row {
  Row {
    position,
    week: bill.id.week,
    chair_id: bill.id.chair_id,
    barber_id: bill.id.barber_id,
    barber: bill.barber,
    chair: bill.chair,
    is_guest: bill.lender is not none,
    takings: bill.share.takings,
    rent: bill.share.rent,
    due: bill.due,
    is_closed: bill.is_closed,
  }
}

// What a cell says, with its badge.
fn Row.cell_text(self, field: Str, currency: Currency) -> Text {
  match field {
    "week" => if @is_closed { "{locale.date(@week)} Closed" } else { locale.date(@week) }
    "barber" => @barber
    "chair" => if @is_guest { "{@chair} Guest" } else { @chair }
    "takings" => currency.show(@takings)
    "rent" => currency.show(@rent)
    "due" => describe_balance(@due, currency)
    else => panic("the search has to know what each column shows")
  }
}

fn Row.search_text(self, shown: [Column], currency: Currency) -> Text {
  spelling.key(shown.map(it => @cell_text(it.field, currency)).join(" "))
}

// The table's own search looks for each word apart. So it only gets the rows that have the phrase,
// and only reads `found_by`, which has all that was typed.
fn searching_by_phrase(plain: Column) -> Column {
  Column { ..plain, searchable: false, also_shows: ["found_by"] }
}

fn rows_found(rows: [Row], texts: [Text], typed: Str) -> List<Row> {
  phrase = spelling.key(typed)
  found =
    rows.filter(row => phrase.is_empty() or phrase_search.contains(texts[row.position], phrase))
  found.map(row => Row { ..row, found_by: typed })
}

// A filter offers each name, even if the search has left none of its rows.
fn options_for(names: [Text]) -> List<FilterOption> {
  var options = List<FilterOption>()
  for name in Set.of(names) { options.push(FilterOption { value: name, label: name }) }
  locale.sort_by(edit options, it => it.label)
  options
}

view BillTable(listed: List<Bill>, currency: Currency, shows_barbers: Bool) {
  var query = Query {}
  live rows = List.filled_by(listed.size, i => Row(i, listed[i]))
  live columns = [
    column("week", "Week of"),
    column(
      "barber",
      "Barber",
      options: if shows_barbers { options_for(listed.map(it => it.barber)) } else { none },
      hidden: not shows_barbers,
    ),
    column("chair", "Chair", options: options_for(listed.map(it => it.chair))),
    column("takings", "Takings"),
    column("rent", "Rent"),
    column("due", "Balance"),
  ].map(searching_by_phrase)

  live choices = data_table.column_choices()
  live shown = @choices.arrange(@columns).filter(it => not it.hidden)
  live typed = @query.search
  live is_searching = not @typed.is_empty()
  live texts: List<Text> = if @is_searching {
    @rows.map(row => row.search_text(@shown, currency))
  } else {
    []
  }

  live found = rows_found(@rows, @texts, @typed)
  live table = data_table.table(
    @found,
    row => "{row.week} {row.chair_id} {row.barber_id}",
    @columns,
    @query,
    choices: @choices,
    on.query: @query = value,
  )

  // The totals follow the search and the filters.
  live matching = @table.matching_rows().filter_map(row => listed.get(row.position))

  <Totals listed={@matching} currency={currency}/>
  <DataTable table={@table} label="Bills" empty="There are no bills here.">
    view buttons() {
      <button on.click={Files.download(File([spreadsheet.of_bills(@matching)], "bills.csv"))}>
        <Icon name={icons.download}/>
        "Download"
      </button>
    }
    view cell(row, field) {
      match field {
        "week" => {
          <a class="row-link" href="/bills/{row.week}/{row.chair_id}/{row.barber_id}">
            {locale.date(row.week)}
          </a>
          <ClosedBadge is_closed={row.is_closed}/>
        }
        "chair" => {
          {row.chair}
          if row.is_guest { " " <span class="badge guest">"Guest"</span> }
        }
        "due" => <BalanceBadge due={row.due} currency={currency}/>
        else => "{row.cell_text(field, currency)}"
      }
    }
  </DataTable>
}
