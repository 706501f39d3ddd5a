// Tells a spoiled copy of a value from a new code for it, since a lookup table would fit either.
import unicode
import ./cells { Cell }
import ./dates
import ./keys
import ./signs

pub fn is_spoiled(cell: Cell) -> Bool {
  has_other_accents(cell) or is_still_a_date(cell) or is_another_amount(cell)
}

// With fewer, a translation such as "No" for "Não" would match.
const least_plain_letters = 3

// Whether an accented word is gone, though all of the ASCII is still there in order.
fn has_other_accents(cell: Cell) -> Bool {
  if cell.before.is_ascii() { return false }
  (before, after) = (folded(cell.before), folded(cell.after))
  plain = before.chars.filter(c => Int(c) < 128)
  plain.count(c => unicode.is_letter(c)) >= least_plain_letters
    and has_in_order(after.char_list(), plain)
    and unicode.words(before).any(word => not word.is_ascii() and not after.contains(word))
}

fn folded(value: Str) -> Text { unicode.nfc(unicode.lower(value.trim())) }

fn has_in_order(whole: [Char], wanted: [Char]) -> Bool {
  var found = 0
  for c in whole {
    if wanted.get(found) == c { found += 1 }
  }

  found == wanted.size
}

// Only a date rule can tell whether it's the right date.
fn is_still_a_date(cell: Cell) -> Bool {
  [dates.Notation.day_first, :month_first].any(notation => {
    dates.read(cell.before, notation)?.is_real() == true
      and dates.read(cell.after, notation) is not none
  })
}

// A bare whole number may be a code, as when a rate of 0.19 became tax class 1.
fn is_another_amount(cell: Cell) -> Bool {
  signs.of(cell.before) is not none
    and (cell.before.has('.') or cell.before.has(','))
    and signs.of(cell.after) is not none
    and cell.after.to_int() is none
    and significant_digits(cell.before) != significant_digits(cell.after)
}

fn significant_digits(value: Str) -> Text { keys.digits_of(value).trim_chars("0") }
