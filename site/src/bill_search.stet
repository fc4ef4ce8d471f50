// A table of bills whose search looks for one phrase in each row, as it's shown.
//
// The data table's own search looks for each word apart. So the table is given only the rows that
// have the phrase, and its search only reads `found_by`, which is set to all that was typed.
import extra/data_table { Column, Query }
import ../../share/money { Currency }
import ../../share/spelling
import ../../src/bills { Bill }
import ./bill_rows { Row, rows_of }
import ./phrase_search

pub helper searchable(listed: List<Bill>, columns: List<Column>, currency: Currency) {
  var query = Query {}
  live typed = @query.search
  live rows = rows_of(listed)

  live table_columns =
    columns.map(it => Column { ..it, searchable: false, also_shows: ["found_by"] })

  live choices = data_table.column_choices()
  live shown = @choices.arrange(@table_columns).filter(it => not it.hidden)

  // These are worked out once as a search begins, and not for each key.
  live is_searching = not @typed.is_empty()

  live texts: List<Text> = if @is_searching {
    @rows.map(row => text_of(row, @shown, currency))
  } else {
    []
  }

  live found = rows_found(@rows, @texts, @typed)

  pub live table = data_table.table(
    @found,
    row => row.key(),
    @table_columns,
    @query,
    choices: @choices,
    on.query: @query = value,
  )

  // The bills that the search and the filters leave, in the table's order.
  pub live matching = @table.matching_rows().filter_map(row => listed.get(row.position))
}

fn text_of(row: Row, shown: [Column], currency: Currency) -> Text {
  spelling.key(shown.map(it => row.words_in(it.field, currency)).join(" "))
}

fn rows_found(rows: [Row], texts: [Text], typed: Str) -> List<Row> {
  phrase = spelling.key(typed)
  found =
    rows.filter(row => phrase.is_empty() or phrase_search.contains(texts[row.position], phrase))
  found.map(row => Row { ..row, found_by: typed })
}
