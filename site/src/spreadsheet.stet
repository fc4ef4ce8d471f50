// Bills as a file for an accountant.
import csv
import ../../src/bills { Bill }

pub fn of_bills(listed: [Bill]) -> Text {
  var sheet = csv.Writer.for_people(',', [:general, :words, :words, :words])
  sheet.write_row([
    "Week of", "Barber", "Chair", "Guest of", "Takings", "Rent", "Paid", "Due", "Closed",
  ])
  for bill in listed {
    sheet.write_row([
      "{bill.id.week}",
      bill.barber,
      bill.chair,
      bill.lender else "",
      "{bill.share.takings}",
      "{bill.share.rent}",
      "{bill.paid}",
      "{bill.due}",
      if bill.is_closed { "Yes" } else { "No" },
    ])
  }

  // Excel needs this mark to read accented names.
  "\u{feff}{sheet.take_text()}"
}
