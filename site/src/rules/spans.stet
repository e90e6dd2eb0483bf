// Runs of whole days. The rules count in day numbers, so no time zone can move a date.
import time { Date }

pub type Day = time.DayNumber

// Both ends are included, so a policy that ends on the 20th covers the 20th.
pub data Span { first: Day, last: Day } where first <= last

// Every day that a Date can be.
pub const all_time = Span { first: -719_528, last: 2_932_896 }

// Returns none if the dates are the wrong way round.
pub fn Span.between(first: Date, last: Date) -> Span? {
  (from, to) = (first.day_number(), last.day_number())
  if from <= to { Span { first: from, last: to } } else { none }
}

pub fn Span.has(self, day: Int) -> Bool { @first <= day <= @last }

pub fn Span.overlaps(self, other: Span) -> Bool { @first <= other.last and other.first <= @last }

// The days before `other` and the days after it, of those that this has.
pub fn Span.without(self, other: Span) -> List<Span> {
  claim every day: Int {
    result.any(it => it.has(day)) == (@has(day) and not other.has(day))
  }

  var parts = List<Span>()
  if @first < other.first {
    parts.push(Span { first: @first, last: min(@last, other.first - 1) })
  }

  if other.last < @last {
    parts.push(Span { first: max(@first, other.last + 1), last: @last })
  }

  parts
}

pub fn Span.day_count(self) -> Int { Int(@last) - @first + 1 }

pub fn Span.first_date(self) -> Date { Date.from_day_number(@first) }

pub fn Span.last_date(self) -> Date { Date.from_day_number(@last) }

// A span is saved as two dates, so that a person can read a backup.
pub data Dates { first: Date, last: Date }

pub Span is StandIn {
  fn stand_in(self) -> Dates { Dates { first: @first_date(), last: @last_date() } }

  fn from_stand_in(take dates: Dates) -> Span? { Span.between(dates.first, dates.last) }
}

test "a span includes both of its ends, and can't run backward" {
  first = Date.parse("2028-02-28") else panic("not a date")
  last = Date.parse("2028-03-01") else panic("not a date")
  expect Span.between(first, last)?.day_count() == 3
  expect Span.between(first, first)?.day_count() == 1
  expect Span.between(last, first) is none
}
