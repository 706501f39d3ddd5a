// Slow, plain answers to whether a rule fits a row. They share no code with the rules, and only
// know the letters and layouts in samples.tests.
import time
import ./date_rules { DateRule }
import ./dates { Notation }
import ./number_rules { NumberRule }
import ./numbers { Mark, Number }
import ./rules { Rule }
import ./text_edits { Edit }

pub fn fits(rule: Rule, before: Str, after: Str) -> Bool {
  match rule {
    :unchanged => before == after
    :edited(chain) => {
      var text = copy before
      for step in chain { text = edited(step, text) }
      text == after or (before == after and before is "" | "NULL" | "N/A" | "-")
    }
    :number(number) => number_fits(number, before, after)
    :date(date) => date_fits(date, before, after)
    :recoded(recoding) if recoding.codes.has(before) => recoding.codes[before] == after
    :recoded(recoding) => before == after and match recoding.excluded.scope {
      :nothing => true
      :prices => not has_figure(before)
        or read_number(before, recoding.excluded.reader.old_mark)?.value.bottom == 1
      :amounts => not has_figure(before)
    }
    :filled(missing, by) => (before, after) == (missing[..], by[..])
    :overwritten(by) => after == by
  }
}

fn edited(step: Edit, text: Str) -> Text {
  match step {
    :trim => text.trim_chars(" ")
    :squeeze_spaces => text.split(' ').filter(word => word != "").join(" ")
    :strip_accents => text.replace("é", "e").replace("É", "E")
    :mask_non_ascii(mask) => text.replace("é", "{mask}").replace("É", "{mask}")
    :drop_non_ascii => text.replace("é", "").replace("É", "")
    :garble => text.replace("é", "Ã©").replace("É", "Ã‰")
    :drop_punctuation => joined(text.chars.filter(c => is_letter(c) or c is '0'..='9'))
    :drop_leading_zeros => {
      zeros = text.size - text.trim_start_chars("0").size
      text[if zeros == 0 or text.get(zeros) is some('1'..='9') { zeros } else { zeros - 1 }..]
    }
    :drop_century => {
      date = read_date(text, :day_first) else return text
      is_real = time.Date.of(date.year, date.month, date.day) is not none
      if is_real and text.starts_with("{date.year}") { text[2..] } else { text }
    }
    :upper => upper(text)
    :lower => lower(text)
    :capitalize => {
      chars = text.char_list()
      List
        .filled_by(chars.size, at => {
          if at > 0 and is_letter(chars[at - 1]) {
            lower("{chars[at]}")
          } else {
            upper("{chars[at]}")
          }
        })
        .join("")
    }
    :cut_chars(width) => joined(text.char_list().first_items(width))
    :cut_bytes(width) => {
      var kept = copy text
      while kept.size > width { _ = kept.pop() }
      kept
    }
    :pad_zeros(width) => "0".repeat(max(width - text.char_count(), 0)) + text
    :remove_ends(ends) => {
      rest = text.strip_prefix(ends.prefix) else text
      rest.strip_suffix(ends.suffix) else rest
    }
    :add_ends(ends) => ends.prefix + text + ends.suffix
  }
}

fn has_figure(text: Str) -> Bool { text.chars.any(c => c is '1'..='9') }

fn joined(chars: [Char]) -> Text { chars.map(c => "{c}").join("") }

fn is_letter(c: Char) -> Bool { c is 'a'..='z' | 'A'..='Z' | 'é' | 'É' | 'ã' | 'Ã' }

fn upper(text: Str) -> Text { text.upper_ascii().replace("é", "É").replace("ã", "Ã") }

fn lower(text: Str) -> Text { text.lower_ascii().replace("É", "é").replace("Ã", "ã") }

// An exact fraction, whose bottom is positive.
data Ratio { top: i128, bottom: i128 }

fn ten_to(power: Int) -> Ratio {
  var size: i128 = 1
  for _ in 0..power.abs() { size *= 10 }
  if power >= 0 { Ratio { top: size, bottom: 1 } } else { Ratio { top: 1, bottom: size } }
}

fn ratio_of(number: Number) -> Ratio {
  digits = number.digits.to_i128() else panic("a sample's numbers are short")
  Ratio { top: digits, bottom: 1 }.times(ten_to(number.exponent))
}

fn Ratio.times(self, other: Ratio) -> Ratio {
  Ratio { top: @top * other.top, bottom: @bottom * other.bottom }
}

fn Ratio.equals(self, other: Ratio) -> Bool { @top * other.bottom == other.top * @bottom }

data Written { value: Ratio, symbol: Text }

fn is_digits(text: Str) -> Bool { text != "" and text.bytes.all(byte => byte is '0'..='9') }

// Reads -$12.50 or the like, whose bottom then shows how many places were written.
fn read_number(text: Str, mark: Mark) -> Written? {
  plain = text.trim().replace("$", "")
  (whole, decimals) = plain.trim_prefix("-").cut(mark.decimal)
  groups = whole.split(mark.grouping).list()
  is_grouped = 1 <= groups[0].size <= 3 and groups[1..].all(group => group.size == 3)
  digits = groups.join("") + (decimals else "")
  if not is_digits(digits) or (groups.size > 1 and not is_grouped) { return none }
  if whole.size > 1 and whole.starts_with("0") { return none }
  top = i128(try digits.to_int()) * if plain.starts_with("-") { -1 } else { 1 }
  Written {
    value: Ratio { top, bottom: ten_to((decimals else "").size).top },
    symbol: if text.has('$') { "$" } else { "" },
  }
}

// Reads 005 as 5, if its zeros are those of a number such as 0.05 that had as many places.
fn read_run_together(text: Str, old_value: Ratio) -> Written? {
  places = "{old_value.bottom}".size - 1
  digits = text.replace("$", "").replace("-", "")
  if places == 0 or not is_digits(digits) or not (places <= digits.size <= places + 1) {
    return none
  }

  read_number(text.replace(digits, "{try digits.to_int()}"), :point)
}

fn number_fits(rule: NumberRule, before: Str, after: Str) -> Bool {
  is_moved = rule.operation is not :keep | :drop_mark
  given = read_number(before, rule.old_mark)
    else return before == after and not (is_moved and has_figure(before))
  found = (read_number(after, rule.new_mark)
      else if rule.reads_unmarked { read_run_together(after, given.value) } else { none })
    else return false
  is_symbol_right = if rule.symbols is some((old_symbol, new_symbol)) {
    given.symbol == old_symbol and found.symbol == new_symbol
  } else {
    given.symbol == found.symbol
  }

  start = if rule.drops_sign {
    Ratio { ..given.value, top: given.value.top.abs() }
  } else {
    given.value
  }

  exact = match rule.operation {
    :keep => start
    :multiply(factor) => start.times(ratio_of(factor))
    :divide(divisor) => {
      by = ratio_of(divisor)
      start.times(Ratio {
        top: if by.top < 0 { -by.bottom } else { by.bottom },
        bottom: by.top.abs(),
      })
    }
    :add(offset) => {
      by = ratio_of(offset)
      Ratio { top: start.top * by.bottom + by.top * start.bottom, bottom: start.bottom * by.bottom }
    }
    // A whole number such as 7.00 may become 700 or 7.
    :drop_mark => if start.top % start.bottom == 0 and found.value.equals(start) {
      start
    } else {
      Ratio { top: start.top, bottom: 1 }
    }
  }

  is_symbol_right and rounded(exact, rule.rounding).any(value => value.equals(found.value))
}

// Returns each value that the rounding could give, which is two for a tie.
fn rounded(exact: Ratio, rounding: number_rules.Rounding) -> List<Ratio> {
  places = match rounding {
    :exact => return [exact]
    :nearest(kept) | :cut(kept) => kept
    :significant(digits) => digits - "{exact.top.abs()}".size + "{exact.bottom}".size - 1
  }

  steps = exact.times(ten_to(places))
  (toward_zero, left) = (steps.top / steps.bottom, steps.top.abs() % steps.bottom)
  away = toward_zero + if steps.top < 0 { -1 } else { 1 }
  var wholes = List<i128>()
  if rounding is :cut(_) or left * 2 <= steps.bottom { wholes.push(toward_zero) }
  if rounding is not :cut(_) and left * 2 >= steps.bottom { wholes.push(away) }
  wholes.map(whole => Ratio { top: whole, bottom: 1 }.times(ten_to(-places)))
}

const day_ms = 86_400_000

data Fields {
  year: Int,
  month: Int,
  day: Int,
  has_century: Bool = true,
  ms: Int = 0,
  zone_ms: Int? = none,
}

fn fields_at(ms: Int) -> Fields? {
  date = time.Date.from_day_number(try time.DayNumber.of(ms.floor_div(day_ms)))
  Fields { year: date.year, month: date.month, day: date.day, ms: ms.floor_mod(day_ms) }
}

fn read_date(text: Str, notation: Notation) -> Fields? {
  match notation {
    :unix_seconds => return fields_at((try text.to_int()) * 1000)
    :unix_milliseconds => return fields_at(try text.to_int())
    :spreadsheet_days => return fields_at(((try text.to_int()) - 25_569) * day_ms)
    :day_first | :month_first => {}
  }

  (date, clock) = text.cut(' ')
  [first, second, third] = date.split_in(ascii_set("-/")).list() else return none
  (year, month, day) = if first.size == 4 {
    (first, second, third)
  } else if notation is :day_first {
    (third, second, first)
  } else {
    (third, first, second)
  }

  var fields = Fields {
    year: (try year.to_int()) + if year.size == 2 { 2000 } else { 0 },
    month: try month.to_int(),
    day: try day.to_int(),
    has_century: year.size == 4,
  }

  var rest = clock else return fields
  if rest.find_in(ascii_set("+-")) is some(at) {
    fields.zone_ms = (try rest[at..at + 3].to_int()) * 3_600_000
    rest = rest[..at]
  }

  for at, part in rest.split_in(ascii_set(":.")).list() {
    fields.ms += (try part.to_int()) * [3_600_000, 60_000, 1000, 1][at]
  }

  fields
}

fn change(had: Bool, has: Bool) -> date_rules.Treatment {
  if had and not has { :dropped } else if has and not had { :added } else { :kept }
}

// Works forward from the old date to the fields that the new one should have.
fn date_fits(rule: DateRule, before: Str, after: Str) -> Bool {
  given = read_date(before, rule.reading.before) else return before == after
  if time.Date.of(given.year, given.month, given.day) is none { return before == after }
  found = read_date(after, rule.reading.after) else return false
  if change(given.has_century, found.has_century) != rule.century { return false }
  zone = change(given.zone_ms is not none, found.zone_ms is not none)
  if rule.zone is not :kept and zone != rule.zone { return false }

  (old_zone, new_zone) = if rule.zone is :kept {
    (given.zone_ms else 0, found.zone_ms else 0)
  } else {
    (0, 0)
  }

  unit = max(rule.precision.nanos / 1_000_000, 1)
  years: List<Int> = if rule.century is :added {
    [given.year - 100, given.year]
  } else {
    [given.year]
  }

  years.any(year => {
    date = time.Date.of(year, given.month, given.day) else return false
    moved = date.day_number() * day_ms + given.ms - old_zone + Int(rule.shift_nanos / 1_000_000)
    var expected = fields_at(moved.floor_div(unit) * unit + new_zone) else return false
    if rule.swap is :always or (rule.swap is :where_possible and expected.day <= 12) {
      swap(edit expected.day, edit expected.month)
    }

    if rule.century is :dropped { expected.year = 2000 + expected.year % 100 }
    (expected.year, expected.month, expected.day, expected.ms)
      == (found.year, found.month, found.day, found.ms)
  })
}
