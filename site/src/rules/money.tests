test "an amount can be typed in the usual ways" {
  expect parse(each("2500000", "2,500,000", " $2,500,000 ", "2.5m", "$2.5 M", "2500k")) == 2_500_000
}

test "text that could be misread isn't an amount" {
  expect parse(each("", "$", "m", "-5", "2.5", "1000,00", "2,5m", "1.2345k", "1e6", ",100")) is none
  expect parse(each("1000000000000000", "99999999999999999999999m")) is none
}

test "the short form never rounds" {
  expect show_short(2_000_000) == "$2M" and show_short(2_500_000) == "$2.5M"
  expect show_short(750_000) == "$750K" and show_short(0) == "$0"
  expect show_short(1_999_999) == "$1,999,999"
}

test "both forms read back" (amount: Amount, thousands: u16) {
  expect parse(show(amount)) == amount and parse(show_short(amount)) == amount
  round = Int(thousands) * 1000
  expect parse(show_short(round)) == round
}
