// Tells which amounts missed a conversion that others in their column made.
import big
import ./amounts { Reader }
import ./cells { Cell }
import ./numbers { Number }
import ./rules { Rule }
import ./signs

// Whether some of a column's amounts were converted, and others missed that.
pub fn is_partial(rules: [Rule], rows: [Cell], reader: Reader) -> Bool {
  claim if are_partly_in_cents(rows, reader) { result }

  are_prices_mixed(rules, rows, reader) or is_move_missed(rows, reader)
}

// What became of a price, which is any amount that was written with decimals.
pub type Fate =
  | kept      // It's the same number.
  | rescaled  // It has the same digits, with another sign or power of ten.
  | other_digits
  | no_number

// Returns none unless the old value is a price.
pub fn fate(cell: Cell, reader: Reader) -> Fate? {
  if not numbers.has_mark(cell.before) { return none }
  var before = try reader.old_amount(cell.before)
  if before.exponent >= 0 { return none }
  var after = reader.new_amount(cell.after) else return :no_number

  // Ledgers differ on which of these is the debt.
  if ["CR", "DR"].any(
    side => signs.is_marked(cell.before, side) or signs.is_marked(cell.after, side)
  ) {
    (before, after) = (before.abs(), after.abs())
  }

  if before.minus(after).digits.is_zero() { return :kept }
  if before.abs().reduced().digits == after.abs().reduced().digits {
    :rescaled
  } else {
    :other_digits
  }
}

// Whether it's a price that became another number.
pub fn is_converted(cell: Cell, reader: Reader) -> Bool {
  fate(cell, reader) is some(:rescaled | :other_digits)
}

// Whether it's a nonzero price that kept its value.
pub fn is_unconverted(cell: Cell, reader: Reader) -> Bool {
  fate(cell, reader) is some(:kept) and reader.nonzero_old_amount(cell.before) is not none
}

// Whether some prices became other numbers, while others kept their value. Digits that an edit
// changed, as by removing a prefix, don't show a conversion.
fn are_prices_mixed(rules: [Rule], rows: [Cell], reader: Reader) -> Bool {
  is_any_converted = rows.any(
    cell => cell.is_changed() and match fate(cell, reader) {
      some(:rescaled) => true
      some(:other_digits) => not rules.any(rule => rule is :edited(_) and rule.fits(cell))
      some(:kept | :no_number) | none => false
    }
  )

  is_any_converted and rows.any(cell => is_unconverted(cell, reader))
}

// Whether it's a nonzero price that isn't now a bare whole number with other digits.
pub fn rules_out_tiers(cell: Cell, reader: Reader) -> Bool {
  outcome = fate(cell, reader) else return false
  reader.nonzero_old_amount(cell.before) is not none
    and (outcome is not :other_digits or cell.after.to_int() is none)
}

pub table Move | exponent: Int {
  to_cents     | 2
  from_cents   | -2
}

// Returns a move that two different nonzero amounts made. If there are two, each missed the other.
pub fn find_move(rows: [Cell], reader: Reader) -> Move? {
  if Move.to_cents.is_made(rows, reader) { return :to_cents }
  if Move.from_cents.is_made(rows, reader) { :from_cents } else { none }
}

// Whether two different nonzero amounts made a move, and another didn't.
pub fn is_move_missed(rows: [Cell], reader: Reader) -> Bool {
  claim if are_partly_in_cents(rows, reader) { result }

  find_move(rows, reader) is some(move) and rows.any(cell => move.is_missed_by(cell, reader))
}

fn Move.is_made(self, rows: [Cell], reader: Reader) -> Bool {
  first = rows.first_where(cell => @moved_amount(cell, reader) is not none) else return false
  amount = @moved_amount(first, reader)
  rows.any(cell => @moved_amount(cell, reader) is some(other) and amount != other)
}

// Returns the old amount, if it's nonzero and made this move.
fn Move.moved_amount(self, cell: Cell, reader: Reader) -> Number? {
  // Outside a column of numbers, 01 and 12 are likelier codes.
  if not cell.is_changed() or (not reader.is_numeric and cell.before.to_int() is not none) {
    return none
  }

  before = try reader.nonzero_old_amount(cell.before)
  after = try reader.new_amount(cell.after)
  if @apply(before).minus(after).digits.is_zero() { before.reduced() } else { none }
}

// A sign may now be shown in a way that can't be read, and so may the figures.
fn Move.is_missed_by(self, cell: Cell, reader: Reader) -> Bool {
  before = reader.nonzero_old_amount(cell.before)
    else return not cell.is_changed() and is_unread_amount(cell.before)
  after = reader.new_amount(cell.after) else return not signs.has_nonzero_digit(cell.after)
  not @apply(before).abs().minus(after.abs()).digits.is_zero()
}

// An amount such as 1,50,000.50 has no value that can be read, but it isn't zero.
fn is_unread_amount(value: Str) -> Bool { signs.of(value) is some(:positive | :negative) }

fn Move.apply(self, amount: Number) -> Number {
  Number { digits: amount.digits, exponent: amount.exponent + @exponent }
}

// Two different amounts became cents, and a nonzero one is of another size or has no figures left.
pub spec fn are_partly_in_cents(rows: [Cell], reader: Reader) -> Bool {
  (any a in rows {
    any b in rows { are_two_in_cents(a, b, reader) }
  }) and any cell in rows { missed_cents(cell, reader) }
}

spec fn are_two_in_cents(a: Cell, b: Cell, reader: Reader) -> Bool {
  became_cents(a, reader)
    and became_cents(b, reader)
    and reader.nonzero_old_amount(a.before)?.reduced()
      != reader.nonzero_old_amount(b.before)?.reduced()
}

spec fn became_cents(cell: Cell, reader: Reader) -> Bool {
  cell.before != cell.after
    and (reader.is_numeric or cell.before.to_int() is none)
    and reader.nonzero_old_amount(cell.before) is some(dollars)
    and reader.new_amount(cell.after) is some(now)
    and is_hundredfold(dollars, now)
}

spec fn missed_cents(cell: Cell, reader: Reader) -> Bool {
  dollars = reader.nonzero_old_amount(cell.before) else return false
  now = reader.new_amount(cell.after) else return not signs.has_nonzero_digit(cell.after)
  not is_hundredfold(dollars.abs(), now.abs())
}

spec fn is_hundredfold(small: Number, large: Number) -> Bool {
  least = min(small.exponent + 2, large.exponent)
  small.digits.value() * big.power(10, small.exponent + 2 - least)
    == large.digits.value() * big.power(10, large.exponent - least)
}
