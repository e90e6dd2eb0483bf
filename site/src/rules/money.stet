// Amounts of coverage, in whole dollars.

// Fifteen digits are all that a JSON reader is sure to keep exactly.
pub type Amount = Int where 0 <= it <= 999_999_999_999_999

pub fn show(amount: Amount) -> Text { "${amount.with_commas()}" }

// A short form such as $2.5M. It never rounds, since $1,999,999 mustn't pass for $2M.
pub fn show_short(amount: Amount) -> Text {
  if amount >= 1_000_000 and amount % 100_000 == 0 {
    (millions, tenths) = (amount / 1_000_000, amount / 100_000 % 10)
    if tenths == 0 { "${millions}M" } else { "${millions}.{tenths}M" }
  } else if 0 < amount < 1_000_000 and amount % 1000 == 0 {
    "${amount / 1000}K"
  } else {
    show(amount)
  }
}

// Reads an amount as people type it, such as "2500000", "$2,500,000", "2.5m" or "500k".
pub fn parse(typed: Str) -> Amount? {
  lowered = typed.trim().lower_ascii()
  text = lowered.strip_prefix("$") else lowered
  if text.strip_suffix("m") is some(millions) { return parse_scaled(millions.trim(), 6) }
  if text.strip_suffix("k") is some(thousands) { return parse_scaled(thousands.trim(), 3) }
  parse_grouped(text.trim())
}

// Reads a number such as "2.5", and moves its point `places` to the right.
fn parse_scaled(text: Str, places: Size) -> Amount? {
  (whole, after_point) = text.cut('.')
  fraction = after_point else ""
  if whole.is_empty() or fraction.size > places { return none }
  digits = "{whole}{fraction}{"0".repeat(places - fraction.size)}"
  Amount.of(try digits.parse_digits(10))
}

// A comma has to mark thousands. Otherwise "1000,00" would be read as a hundred times too much.
fn parse_grouped(text: Str) -> Amount? {
  groups = text.split(',').list()
  if groups.size > 1 {
    if not (1 <= groups[0].size <= 3) or groups[1..].any(group => group.size != 3) { return none }
  }

  Amount.of(try groups.join("").parse_digits(10))
}
