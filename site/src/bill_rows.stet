// Bills as the rows of a table, and what each cell shows. The search reads the same words.
import fields
import locale
import time { Date }
import ../../share/money { Currency, Money }
import ../../src/bills { Bill, BillId }
import ./bill_parts { Badge, BalanceBadge, BillLink, Mark, describe_balance }

// A bill, flattened so that a table can sort and filter by its fields.
pub data Row {
  position: Int,  // Its bill's place in the list that it came from.
  week: Date,
  chair_id: Text,
  barber_id: Text,
  barber: Text,
  chair: Text,
  is_guest: Bool,
  takings: Money,
  rent: Money,
  due: Money,
  is_closed: Bool,
  found_by: Text = "",  // Only bill_search.stet uses this.
}

pub Row is fields.Fields

pub fn rows_of(listed: [Bill]) -> List<Row> { List.filled_by(listed.size, i => Row(i, listed[i])) }

fn Row.new(position: Int, bill: Bill) -> Row {
  Row {
    position,
    week: bill.id.week,
    chair_id: bill.id.chair_id,
    barber_id: bill.id.barber_id,
    barber: bill.barber,
    chair: bill.chair,
    is_guest: bill.lender is not none,
    takings: bill.share.takings,
    rent: bill.share.rent,
    due: bill.due,
    is_closed: bill.is_closed,
  }
}

pub fn Row.key(self) -> Text { "{@week} {@chair_id} {@barber_id}" }

fn Row.bill_id(self) -> BillId {
  BillId { week: @week, chair_id: @chair_id, barber_id: @barber_id }
}

// A cell has this text, and then any mark.
fn Row.text_in(self, field: Str, currency: Currency) -> Text {
  match field {
    "week" => locale.date(@week)
    "barber" => @barber
    "chair" => @chair
    "takings" => currency.show(@takings)
    "rent" => currency.show(@rent)
    "due" => describe_balance(@due, currency)
    else => panic("each column has to say what it shows")
  }
}

fn Row.mark_in(self, field: Str) -> Mark? {
  match field {
    "week" if @is_closed => :closed
    "chair" if @is_guest => :guest
    else => none
  }
}

// A cell as someone would read it out.
pub fn Row.words_in(self, field: Str, currency: Currency) -> Text {
  text = @text_in(field, currency)
  if @mark_in(field) is some(mark) { "{text} {mark.label}" } else { text }
}

// If it `is_link`, the whole row leads to its bill.
pub view Cell(row: Row, field: Str, currency: Currency, is_link: Bool = false) {
  if field == "due" {
    <BalanceBadge due={row.due} currency={currency}/>
  } else if is_link {
    <BillLink class="row-link" id={row.bill_id()}>{row.text_in(field, currency)}</BillLink>
  } else {
    {row.text_in(field, currency)}
  }
  if row.mark_in(field) is some(mark) { <Badge mark={mark}/> }
}
