// Values for tests to draw, each with what it means, and ways of writing them.

// Its value is digits / 10^places.
pub data Figure { digits: Int, places: Int }

pub fn Figure.write(self, mark: Str = ".") -> Text {
  padded = "{@digits.abs()}".pad_start(@places + 1, '0')
  point = padded.size - @places
  sign = if @digits < 0 { "-" } else { "" }
  "{sign}{padded[..point]}{if @places > 0 { mark } else { "" }}{padded[point..]}"
}

// Writes it with a point, and with commas between its thousands.
pub fn Figure.grouped(self) -> Text {
  whole = @abs().cut(0).digits
  @write().replace_first("{whole}", whole.with_commas())
}

pub fn Figure.abs(self) -> Figure { Figure { ..self, digits: @digits.abs() } }

// Multiplies it by factor × 10^power, moving the point before it adds any zeros.
pub fn Figure.times(self, factor: Int, power: Int = 0) -> Figure {
  zeros = max(power - @places, 0)
  Figure { digits: @digits * factor * Int(10).pow(zeros), places: @places - power + zeros }
}

pub fn Figure.cut(self, places: Int) -> Figure {
  if places >= @places { return self }
  Figure { digits: @digits / Int(10).pow(@places - places), places }
}

// A tie goes away from zero.
pub fn Figure.rounded(self, places: Int) -> Figure {
  if places >= @places { return self }
  half = Int(10).pow(@places - places) / 2
  Figure { ..self, digits: @digits + @digits.sign() * half }.cut(places)
}

pub table Letter | text: Str | bare: Str | garbled: Str {
  small          | "a"       | "a"       | "a"
  capital        | "B"       | "B"       | "B"
  accented       | "é"       | "e"       | "Ã©"
  loud_accented  | "É"       | "E"       | "Ã‰"
  zero           | "0"       | "0"       | "0"
  seven          | "7"       | "7"       | "7"
  space          | " "       | " "       | " "
  hyphen         | "-"       | "-"       | "-"
}

pub type Word = List<Letter> where it.size <= 7

pub fn spell(word: [Letter]) -> Text { word.map(letter => letter.text).join("") }

pub type Year = Int where 1998 <= it <= 2001
pub type Month = Int where 1 <= it <= 12
pub type Day = Int where 1 <= it <= 31
pub type Hour = Int where 0 <= it <= 23
pub type Minute = Int where 0 <= it <= 59
pub type Millisecond = Int where 0 <= it <= 999
pub type ZoneHours = Int where -11 <= it <= 11

// It may name no real day, such as the 31st of April.
pub data When {
  year: Year,
  month: Month,
  day: Day,
  hour: Hour = 0,
  minute: Minute = 0,
  second: Minute = 0,
  millisecond: Millisecond = 0,
  zone_hours: ZoneHours = 0,
}

pub type Layout = year_first | day_first | month_first

// How much of a time is written.
pub type Detail = days | minutes | seconds | milliseconds

pub data Style {
  layout: Layout = :year_first,
  detail: Detail = :days,
  has_century: Bool = true,  // A year that comes first always has one.
  has_zone: Bool = false,    // A day with no time never has one.
  is_swapped: Bool = false,
}

pub fn Style.write(self, when: When) -> Text {
  var day = when.day.zero_pad(2), month = when.month.zero_pad(2)
  if @is_swapped { swap(edit day, edit month) }
  year = if @has_century { "{when.year}" } else { (when.year % 100).zero_pad(2) }
  var text = match @layout {
    :year_first => "{when.year}-{month}-{day}"
    :day_first => "{day}/{month}/{year}"
    :month_first => "{month}/{day}/{year}"
  }

  if @detail is :days { return text }
  text.add(" {when.hour.zero_pad(2)}:{when.minute.zero_pad(2)}")
  if @detail is not :minutes { text.add(":{when.second.zero_pad(2)}") }
  if @detail is :milliseconds { text.add(".{when.millisecond.zero_pad(3)}") }
  if @has_zone {
    text.add("{if when.zone_hours < 0 { "-" } else { "+" }}{when.zone_hours.abs().zero_pad(2)}:00")
  }

  text
}
