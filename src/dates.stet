// Dates and times, as exports write them.
import scan { Scanner }
import time

// How to read a value. A date that starts with its year or names its month reads the same under
// both of the first two.
pub table Notation  | title: Str {
  day_first         | "day first"
  month_first       | "month first"
  unix_seconds      | "Unix seconds"
  unix_milliseconds | "Unix milliseconds"
  spreadsheet_days  | "spreadsheet day numbers"
}

pub const nanos_per_second = 1_000_000_000
pub const nanos_per_day = 86_400 * nanos_per_second

// The fields as they were written, so they may name no real day, as in 2020-25-12.
pub data Stamp {
  year: Int,
  month: Int,
  day: Int,
  has_century: Bool = true,
  nanos: Int = 0,             // Since midnight.
  zone_minutes: Int? = none,  // East of UTC.
}

pub fn Stamp.is_real(self) -> Bool { time.Date.of(@year, @month, @day) is not none }

pub fn Stamp.swapped(self) -> Stamp { Stamp { ..self, month: @day, day: @month } }

// Returns nanoseconds since 1970, taking a time with no zone as UTC.
pub fn Stamp.instant(self) -> i128? {
  date = try time.Date.of(@year, @month, @day)
  zone = i128(@zone_minutes else 0) * 60 * nanos_per_second
  i128(date.day_number()) * nanos_per_day + @nanos - zone
}

pub fn read(text: Str, notation: Notation) -> Stamp? {
  match notation {
    :day_first | :month_first => read_calendar(text.trim(), is_day_first: notation is :day_first)
    :unix_seconds => from_instant(i128(try text.to_int()) * nanos_per_second)
    :unix_milliseconds => from_instant(i128(try text.to_int()) * 1_000_000)
    // Spreadsheets count from 30 December 1899.
    :spreadsheet_days => from_instant((i128(try text.to_int()) - 25_569) * nanos_per_day)
  }
}

fn from_instant(nanos: i128) -> Stamp? {
  date =
    time.Date.from_day_number(try time.DayNumber.of(try Int.of(nanos.floor_div(nanos_per_day))))
  Stamp {
    year: date.year,
    month: date.month,
    day: date.day,
    nanos: Int(nanos.floor_mod(nanos_per_day)),
  }
}

const digit = ascii_set("0123456789")
const field_byte = ascii_set_where(c => c.is_digit() or c.is_letter())
const separator = ascii_set("-/., ")

fn read_calendar(text: Str, is_day_first: Bool) -> Stamp? {
  var scanner = scan.new(text)
  var stamp = try read_date(edit scanner, is_day_first)
  if scanner.is_at_end() { return stamp }
  if not (scanner.eat("T") or scanner.eat(" ") or scanner.eat(", ")) { return none }
  stamp.nanos = try read_time(edit scanner)
  if scanner.is_at_end() { return stamp }
  stamp.zone_minutes = try read_zone(edit scanner)
  if scanner.is_at_end() { stamp } else { none }
}

fn read_date(edit scanner: Scanner, is_day_first: Bool) -> Stamp? {
  var first = scanner.eat_while(digit)
  if first.size == 8 {
    return from_fields(first[..4], try small(first[4..6]), try small(first[6..]))
  }

  if first.is_empty() { first = scanner.eat_while(field_byte) }
  if scanner.eat_while(separator).is_empty() { return none }
  second = scanner.eat_while(field_byte)
  if scanner.eat_while(separator).is_empty() { return none }
  third = scanner.eat_while(digit)

  if month_named(first) is some(month) { return from_fields(third, month, try small(second)) }
  middle = try (small(second) else month_named(second))
  if first.size == 4 { return from_fields(first, middle, try small(third)) }
  stamp = try from_fields(third, middle, try small(first))
  if is_day_first or small(second) is none { stamp } else { stamp.swapped() }
}

// A year of two digits is put after 2000, until it's compared with one that has a century.
fn from_fields(year_digits: Str, month: Int, day: Int) -> Stamp? {
  if year_digits.size == 2 {
    return Stamp { year: 2000 + (try small(year_digits)), month, day, has_century: false }
  }

  if year_digits.size != 4 { return none }
  Stamp { year: Int(try year_digits.parse_digits(10)), month, day }
}

// Reads a number of one or two digits.
fn small(digits: Str) -> Int? {
  if digits.size > 2 { none } else { Int(try digits.parse_digits(10)) }
}

fn month_named(word: Str) -> Int? {
  if word.size < 3 { return none }
  1
    + (try time.month_names.find_where(
      name => name.first_bytes(word.size).equals_no_case_ascii(word)
    ))
}

fn read_time(edit scanner: Scanner) -> Int? {
  var hour = try small(scanner.eat_while(digit)), second = 0, nanos = 0
  if not scanner.eat(":") { return none }
  minute = try small(scanner.eat_while(digit))
  if scanner.eat(":") { second = try small(scanner.eat_while(digit)) }
  if scanner.eat(".") {
    fraction = scanner.eat_while(digit)
    if fraction.size is not 1..=9 { return none }
    nanos = try fraction.pad_end(9, '0').to_int()
  }

  _ = scanner.eat(" ")
  is_afternoon = scanner.eat("PM") or scanner.eat("pm")
  if is_afternoon or scanner.eat("AM") or scanner.eat("am") {
    if hour is not 1..=12 { return none }
    hour = hour % 12 + if is_afternoon { 12 } else { 0 }
    _ = scanner.eat(" ")
  }

  if hour > 23 or minute > 59 or second > 59 { return none }
  ((hour * 60 + minute) * 60 + second) * nanos_per_second + nanos
}

fn read_zone(edit scanner: Scanner) -> Int? {
  if scanner.eat("Z") or scanner.eat("UTC") { return 0 }
  sign = if scanner.eat("+") { 1 } else if scanner.eat("-") { -1 } else { return none }
  var digits = copy scanner.eat_while(digit)
  if scanner.eat(":") { digits.add(scanner.eat_while(digit)) }
  if digits.size == 2 { digits.add("00") }
  if digits.size != 4 { return none }
  sign * ((try small(digits[..2])) * 60 + (try small(digits[2..])))
}

// What a column's own values show about the order of day and month.
pub type Order =
  | no_dates
  | self_evident  // Each date reads the same either way.
  | shown(Notation)
  | ambiguous

pub fn likely_order(values: [Text]) -> Order {
  var day_first = 0, month_first = 0, readings_differ = false
  has_counts = is_mostly_counts(values)
  for value in values {
    if has_counts and value.to_int() is not none { continue }
    by_day = read(value, :day_first) else continue
    by_month = read(value, :month_first) else continue
    day_first += Int(by_day.is_real())
    month_first += Int(by_month.is_real())
    if by_day != by_month { readings_differ = true }
  }

  if day_first > month_first { return :shown(:day_first) }
  if month_first > day_first { return :shown(:month_first) }
  if day_first == 0 { :no_dates } else if readings_differ { :ambiguous } else { :self_evident }
}

// Whether most of the whole numbers aren't dates. Any that are, such as 20200101, are so by chance.
fn is_mostly_counts(values: [Text]) -> Bool {
  votes = values.sum(value => {
    if value.to_int() is none {
      0
    } else if read(value, :day_first)?.is_real() == true {
      -1
    } else {
      1
    }
  })

  votes > 0
}
