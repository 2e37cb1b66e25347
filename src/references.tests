import ./helpers { bold_on, cells_of, text_of }

fn date(line: Str) -> Text? { date_in(cells_of(line)).map(found => text_of(found)) }

fn number(line: Str) -> Text? { number_in(cells_of(line)).map(found => text_of(found)) }

test "a date's slashes have the style of its dots" {
  expect date_in(cells_of("{bold_on}7.1.27")) == cells_of("{bold_on}7/1/27")
}

expect date(each("07/01/2027 14:32", "Date: 07.01.2027", "Ann  07/01/2027")) == "07/01/2027"
expect date("14:32 2027-01-07") == "2027-01-07"
expect date("Thu 7 Jan 2027") == "7 Jan 2027"
expect date("January 7, 2027") == "January 7, 2027"
expect date(each("Return by 07/02/2027", "Expires:  12/31/29", "12/29", "555-123-4567")) is none

expect number("Till 2  Receipt no.  1042  Ann") == "Receipt no. 1042"
expect number("Order#A17") == "Order#A17"
expect number(each("Keep this receipt for 30 days", "RECEIPT  07/01/2027", "Auth 0042")) is none
