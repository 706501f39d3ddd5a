// Tells debts from credits by what's written around their figures. Unlike numbers.stet, it needn't
// know an amount's value, so it can accept spellings such as 12.50-, -0012 and USD (12).
import unicode

pub type Sign = positive | negative | zero

const digit = ascii_set("0123456789")
const nonzero_digit = ascii_set("123456789")
const dashes = "-‐‑‒–—−﹣－"

// Enough for a currency or a unit, such as USD or kg.
const most_letters = 3

// What letters are, if they touch the figures of a value that's no debt. Only its column can tell
// RM12.50 from E11.9.
pub type Prefix = code | currency

// Returns none for a value that isn't an amount, such as a word, a date or the code C-12.
pub fn of(value: Str, prefix: Prefix = :code) -> Sign? {
  (lead, figures, tail) = try split(value, prefix)
  if not has_nonzero_digit(figures) { return :zero }
  if figures.size < value.size and shows_debt(lead, tail) { :negative } else { :positive }
}

// A debt such as -RM7.25 or USD -7 shows that a column puts its currency first.
pub fn likely_prefix(values: [Text]) -> Prefix {
  is_shown = values.any(value => {
    letter_count(value[..value.find_in(digit) else 0]) > 0 and of(value) is some(:negative)
  })

  if is_shown { :currency } else { :code }
}

pub fn has_nonzero_digit(text: Str) -> Bool { text.find_in(nonzero_digit) is not none }

// Returns an amount without its sign, its currency or its unit.
pub fn figures_of(value: Str, prefix: Prefix) -> Text? {
  (lead, figures, _) = try split(value, prefix)

  // The point belongs to the figures in USD .5, but not in Rs.5.
  if lead.bytes.last() is some('.' | ',') and not is_code_prefix(lead[..lead.size - 1]) {
    "{lead.last_bytes(1)}{figures}"
  } else {
    figures
  }
}

// Splits an amount before its first digit and after its last.
fn split(value: Str, prefix: Prefix) -> (Str, Str, Str)? {
  start = try value.bytes.find_where(byte => byte.is_digit())
  end = (try value.bytes.find_last_where(byte => byte.is_digit())) + 1
  (lead, figures, tail) = (value[..start], value[start..end], value[end..])
  if not figures.chars.all(is_figure) { return none }
  if letter_count(lead) + letter_count(tail) > most_letters { return none }
  if is_code_prefix(lead) and not is_currency(lead, tail, prefix) { return none }
  (lead, figures, tail)
}

// Whether letters that are joined to the figures are a currency. They aren't in C-12 or A-B12, and
// N1 2DR is a postcode.
fn is_currency(lead: Str, tail: Str, prefix: Prefix) -> Bool {
  is_touching = lead.char_list().last_items(letter_count(lead)).all(c => unicode.is_letter(c))
  is_touching and (prefix is :currency or has_debt_sign(lead, tail))
}

fn is_figure(c: Char) -> Bool {
  c is '0'..='9' | '.' | ',' | '\'' | ' ' | '\u{a0}' | '\u{202f}'
}

fn is_dash(c: Char) -> Bool { dashes.chars.has(c) }

fn has_dash(text: Str) -> Bool { text.chars.any(is_dash) }

fn letter_count(text: Str) -> Int {
  var count = 0
  for c in text.chars { count += Int(unicode.is_letter(c)) }
  count
}

// Whether letters are joined to the figures, directly or by a hyphen.
fn is_code_prefix(lead: Str) -> Bool {
  var is_joined = false
  for c in lead.chars {
    if not is_dash(c) { is_joined = unicode.is_letter(c) }
  }

  is_joined
}

// Ledgers differ on which of CR and DR is the debt, but either sets an amount apart from bare ones.
fn shows_debt(lead: Str, tail: Str) -> Bool {
  has_debt_sign(lead, tail) or tail.trim().upper_ascii() is "CR" | "DR"
}

fn has_debt_sign(lead: Str, tail: Str) -> Bool {
  // In 12,- and 12/- the dash stands for no cents.
  is_whole = tail.get(0) is some(',' | '.' | '/')
  has_dash(lead)
    or (has_dash(tail) and not is_whole and not is_code_suffix(tail))
    or (lead.has('(') and tail.has(')'))
    or (lead.has('<') and tail.has('>'))
}

// Whether it's an amount that ends in this mark, which is CR or DR.
pub fn is_marked(value: Str, mark: Str) -> Bool {
  value.trim().last_bytes(2).equals_no_case_ascii(mark) and of(value) is some(:negative)
}

// Whether a hyphen joins letters to the figures, as in 12-A.
fn is_code_suffix(tail: Str) -> Bool {
  tail.char_list() is [first, second, ..] and is_dash(first) and unicode.is_letter(second)
}
