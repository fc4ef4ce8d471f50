// A week's history, oldest first.
import fields
import locale
import extra/data_table { DataTable, column }
import ../../share/money { Amount, Currency }
import ../../src/history { Line }

data Row { position: Int, when: Text, who: Text, what: Text, reason: Text }

Row is fields.Fields

fn Row.new(position: Int, line: Line, currency: Currency) -> Row {
  Row {
    position,
    when: "{locale.date(line.date)}, {locale.time(line.time_of_day)}",
    who: line.author,
    what: describe(line, currency),
    reason: line.reason else "",
  }
}

fn describe(line: Line, currency: Currency) -> Text {
  barber = line.about?.barber.name else ""
  place = line.about.map(it => "in {it.chair} on {locale.date(it.day, :weekday)}") else ""
  match line.deed {
    :takings(was, now) =>
      "{barber}'s takings {place}, from {figure(was, currency)} to {figure(now, currency)}"
    :recorded => "Recorded {barber} as the guest {place}"
    :freed => "Freed {barber}'s day {place}"
    :closed => "Closed the week"
    :reopened => "Reopened the week"
  }
}

fn figure(amount: Amount?, currency: Currency) -> Text {
  amount.map(it => currency.show(it)) else "nothing"
}

pub view HistoryTable(lines: List<Line>, currency: Currency) {
  live rows = List.filled_by(lines.size, i => Row(i, lines[i], currency))
  live columns = [
    column("when", "When", sortable: false),
    column("who", "Who", sortable: false),
    column("what", "What", sortable: false),
    column("reason", "Reason", sortable: false),
  ]
  live table = data_table.table(@rows, row => "{row.position}", @columns)

  if lines.is_empty() { return }

  <section id="history">
    <h2>"History"</h2>
    <DataTable table={@table} label="History"/>
  </section>
}
