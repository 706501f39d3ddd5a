// Exact decimal numbers, as exports write them.
import big { Integer }

// The decimal mark. Whichever of the two it isn't may group the thousands.
pub table Mark | decimal: Ascii | grouping: Ascii | title: Str {
  point        | '.'            | ','             | "point"
  comma        | ','            | '.'             | "comma"
}

// Its value is digits × 10^exponent.
pub data Number { digits: Integer, exponent: Int }

// A number with the currency or percent sign that was beside it, or "" if there was none.
pub data Amount { number: Number, symbol: Str }

const symbols: [Str; 6] = ["$", "€", "£", "¥", "₹", "%"]
const digit = ascii_set("0123456789")
const exponent_letter = ascii_set("eE")

// Reads a number such as -1,234.50, (12.00), $5 or 1.2E+15. Text that begins with a plus or a
// needless zero is a phone number or a code, and treating it as a number would hide its damage.
pub fn read(text: Str, mark: Mark) -> Amount? {
  from text

  var rest = text.trim(), is_negative = false, symbol: Str = ""
  if rest.strip_prefix("(")?.strip_suffix(")") is some(inside) {
    (rest, is_negative) = (inside, true)
  } else if rest.strip_prefix("-") is some(unsigned) {
    (rest, is_negative) = (unsigned, true)
  }

  for known in symbols {
    bare = rest.strip_prefix(known) else rest.strip_suffix(known) else continue
    (rest, symbol) = (bare.trim().trim_suffix("\u{a0}"), known)
    break
  }

  if not is_negative and rest.strip_prefix("-") is some(unsigned) {
    (rest, is_negative) = (unsigned, true)
  }

  size = try read_unsigned(rest, mark)
  Amount { number: if is_negative { size.negated() } else { size }, symbol }
}

// Reads a number whose mark was deleted from before its last digits, such as 05 or 1,23456, as the
// whole number that its digits now spell.
pub fn read_unmarked(text: Str, mark: Mark, places: Int) -> Amount? {
  at = (try text.bytes.find_last_where(byte => byte.is_digit())) + 1 - places
  if places < 1 or text.get(at) is not some('0'..='9') { return none }
  marked = "{text[..at]}{Char(mark.decimal)}{text[at..]}"
  amount = try read(marked, mark)
  symbol = symbols.first_where(known => known == amount.symbol) else ""  // This outlives `marked`.
  Amount { number: amount.number.without_mark(), symbol }
}

fn read_unsigned(text: Str, mark: Mark) -> Number? {
  (mantissa, power) = text.cut_in(exponent_letter)
  (grouped, decimals) = mantissa.cut(mark.decimal)
  whole = try ungrouped(grouped, mark)
  fraction = decimals else ""
  if not is_digits(fraction) or (whole.size > 1 and whole.starts_with("0")) { return none }

  // The exponent needs its sign, since "12E3" is as likely to be a code.
  var exponent = 0
  if power is some(signed) {
    if signed.size > 4 or signed.get(0) is not some('+' | '-') { return none }
    exponent = try signed.to_int()
  }

  Number { digits: try Integer.parse_decimal(whole + fraction), exponent: exponent - fraction.size }
}

fn is_digits(text: Str) -> Bool { text.skip(0, digit) == text.size }

fn ungrouped(text: Str, mark: Mark) -> Text? {
  if is_digits(text) { return text }
  size = text.skip(0, digit)
  if size is not 1..=3 { return none }
  for separator in ["{Char(mark.grouping)}", " ", "\u{a0}", "\u{202f}", "'"] {
    groups = text.split_text(separator)
    if groups[0].size == size and groups[1..].all(group => group.size == 3 and is_digits(group)) {
      return groups.join("")
    }
  }

  none
}

// Returns the mark under which the most values are numbers, or none if none is a number.
pub fn likely_mark(values: [Text]) -> Mark? {
  with_point = values.count(value => read(value, :point) is not none)
  with_comma = values.count(value => read(value, :comma) is not none)
  if with_comma > with_point { :comma } else if with_point > 0 { :point } else { none }
}

pub fn has_mark(text: Str) -> Bool { text.has('.') or text.has(',') }

// Whether some value is a number under just one of the marks, as 12.50 is and 1.250 isn't.
pub fn is_mark_shown(values: [Text]) -> Bool {
  values.any(value => {
    has_mark(value) and (read(value, :point) is none) != (read(value, :comma) is none)
  })
}

// Whether it's one number with a decimal point, and another with a decimal comma.
pub fn is_ambiguous(text: Str) -> Bool {
  with_point = read(text, :point) else return false
  with_comma = read(text, :comma) else return false
  not with_point.number.minus(with_comma.number).digits.is_zero()
}

pub fn is_negative(text: Str, mark: Mark) -> Bool { read(text, mark)?.number.digits.sign() == -1 }

pub fn is_positive(text: Str, mark: Mark) -> Bool { read(text, mark)?.number.digits.sign() == 1 }

pub fn Number.of(digits: Int, exponent: Int = 0) -> Number {
  Number { digits: Integer.from_int(digits), exponent }
}

pub fn Number.negated(self) -> Number { Number { digits: @digits.neg(), exponent: @exponent } }

pub fn Number.abs(self) -> Number { Number { digits: @digits.abs(), exponent: @exponent } }

pub fn Number.without_mark(self) -> Number {
  Number { digits: @digits, exponent: max(@exponent, 0) }
}

pub fn Number.times(self, other: Number) -> Number {
  Number { digits: @digits.mul(other.digits), exponent: @exponent + other.exponent }
}

pub spec fn is_equal(a: Number, b: Number) -> Bool {
  least = min(a.exponent, b.exponent)
  a.digits.value() * big.power(10, a.exponent - least)
    == b.digits.value() * big.power(10, b.exponent - least)
}

pub fn Number.minus(self, other: Number) -> Number {
  claim (result.digits.value() == 0) == is_equal(self, other)

  exponent = min(@exponent, other.exponent)
  Number { digits: @digits_at(exponent).sub(other.digits_at(exponent)), exponent }
}

// Compares the two without their signs, and returns -1, 0 or 1.
pub fn Number.compare_size(self, other: Number) -> Int {
  exponent = min(@exponent, other.exponent)
  @digits_at(exponent).magnitude.compare(other.digits_at(exponent).magnitude)
}

fn Number.digits_at(self, exponent: Int) -> Integer {
  require exponent <= @exponent
  claim result.value() == @digits.value() * big.power(10, @exponent - exponent)

  if exponent == @exponent { return @digits }
  @digits.mul(Integer.from_int(10).pow(@exponent - exponent))
}

// Returns the same value with no zeros at the end of its digits, so that equal values are `==`.
pub fn Number.reduced(self) -> Number {
  if @digits.is_zero() { return Number.of(0) }
  written = @digits.decimal()
  short = written.trim_end_chars("0")
  digits = Integer.parse_decimal(short, short.size) else panic("these digits were just written")
  Number { digits, exponent: @exponent + written.size - short.size }
}

// Returns the power of ten that the first digit stands for, as in 2 for 345.6.
pub fn Number.order(self) -> Int { @digits.magnitude.decimal().size - 1 + @exponent }

// Returns the nearest float, which is for guessing and never for checking.
pub fn Number.approximate(self) -> F64? { "{@digits}e{@exponent}".to_float() }

pub Number is Shown {
  fn text(self) -> Text {
    sign = if @digits.negative { "-" } else { "" }
    if @exponent >= 0 {
      return "{sign}{@digits_at(0).magnitude.decimal().with_commas()}"
    }

    padded = @digits.magnitude.decimal().pad_start(1 - @exponent, '0')
    point = padded.size + @exponent
    "{sign}{padded[..point].with_commas()}.{padded[point..]}"
  }
}
