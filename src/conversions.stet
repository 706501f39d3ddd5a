// Tells which amounts missed a conversion that others in their column made (rule 11 in NOTES.md).
//
// A whole number may be a code, so not every change of number shows a conversion. Two things do:
// - The `Fate` of a price, which is any amount written with decimals, and is hardly ever a code.
// - A `Move` to or from cents, which is so common a migration that two amounts of any kind show it.
//
// Both are used at two stages:
// - In the search, an `Exclusion` keeps a recoding from fitting such amounts. So they show in the
//   report as unexplained, or under a formula of their own. Here any other factor counts too.
// - In the audit, `is_partial` makes the answer no even if every row was explained, as by an edit.
import big
import ./amounts { Reader }
import ./cells { Cell }
import ./changes { Change }
import ./formulas { Search }
import ./numbers { Number }
import ./profiles { Profile }
import ./rules { Rule }
import ./signs

// Whether some of a column's amounts were converted, and others missed that.
pub fn is_partial(rules: [Rule], rows: [Cell], reader: Reader) -> Bool {
  claim if are_partly_rescaled(rows, reader) { result }
  claim if are_partly_in_cents(rows, reader) { result }

  are_prices_mixed(rules, rows, reader) or is_move_missed(rows, reader)
}

// What became of a price.
type Fate =
  | kept      // It's the same number.
  | rescaled  // It has the same digits, with another sign or power of ten.
  | other_digits
  | no_number

// Returns none unless the old value is a price.
fn fate(cell: Cell, reader: Reader) -> Fate? {
  if not numbers.has_mark(cell.before) { return none }
  var before = try reader.old_amount(cell.before)
  if before.exponent >= 0 { return none }
  var after = reader.new_amount(cell.after) else return :no_number

  // Ledgers differ on which of these is the debt.
  if ["CR", "DR"].any(
    side => signs.is_marked(cell.before, side) or signs.is_marked(cell.after, side)
  ) {
    (before, after) = (before.abs(), after.abs())
  }

  if before.minus(after).digits.is_zero() { return :kept }
  if before.abs().reduced().digits == after.abs().reduced().digits {
    :rescaled
  } else {
    :other_digits
  }
}

// Whether it's a price that became another number.
pub fn is_converted(cell: Cell, reader: Reader) -> Bool {
  fate(cell, reader) is some(:rescaled | :other_digits)
}

// Whether it's a nonzero price that kept its value.
pub fn is_unconverted(cell: Cell, reader: Reader) -> Bool {
  fate(cell, reader) is some(:kept) and reader.nonzero_old_amount(cell.before) is not none
}

// Whether some prices became other numbers, while others kept their value. Digits that an edit
// changed, as by removing a prefix, don't show a conversion.
fn are_prices_mixed(rules: [Rule], rows: [Cell], reader: Reader) -> Bool {
  is_any_converted = rows.any(
    cell => cell.is_changed() and match fate(cell, reader) {
      some(:rescaled) => true
      some(:other_digits) => not rules.any(rule => rule is :edited(_) and rule.fits(cell))
      some(:kept | :no_number) | none => false
    }
  )

  is_any_converted and rows.any(cell => is_unconverted(cell, reader))
}

table Move   | exponent: Int {
  to_cents   | 2
  from_cents | -2
}

// Returns a move that two different nonzero amounts made. If there are two, each missed the other.
fn find_move(rows: [Cell], reader: Reader) -> Move? {
  claim if has_two_in_cents(rows, reader) { result is some(:to_cents) }

  if Move.to_cents.is_made(rows, reader) { return :to_cents }
  if Move.from_cents.is_made(rows, reader) { :from_cents } else { none }
}

// Whether two different nonzero amounts made a move, and another didn't.
fn is_move_missed(rows: [Cell], reader: Reader) -> Bool {
  claim if are_partly_in_cents(rows, reader) { result }

  find_move(rows, reader) is some(move) and rows.any(cell => move.is_missed_by(cell, reader))
}

fn Move.is_made(self, rows: [Cell], reader: Reader) -> Bool {
  first = rows.first_where(cell => @moved_amount(cell, reader) is not none) else return false
  amount = @moved_amount(first, reader)
  rows.any(cell => @moved_amount(cell, reader) is some(other) and amount != other)
}

// Returns the old amount, if it's nonzero and made this move.
fn Move.moved_amount(self, cell: Cell, reader: Reader) -> Number? {
  // Outside a column of numbers, 01 and 12 are likelier codes.
  if not cell.is_changed() or (not reader.is_numeric and cell.before.to_int() is not none) {
    return none
  }

  before = try reader.nonzero_old_amount(cell.before)
  after = try reader.new_amount(cell.after)
  if @apply(before).minus(after).digits.is_zero() { before.reduced() } else { none }
}

// A sign may now be shown in a way that can't be read, and so may the figures.
fn Move.is_missed_by(self, cell: Cell, reader: Reader) -> Bool {
  claim if self is :to_cents and missed_cents(cell, reader) { result }

  before = reader.nonzero_old_amount(cell.before)
    else return not cell.is_changed() and is_unread_amount(cell.before)
  after = reader.new_amount(cell.after) else return not signs.has_nonzero_digit(cell.after)
  not @apply(before).abs().minus(after.abs()).digits.is_zero()
}

// An amount such as 1,50,000.50 has no value that can be read, but it isn't zero.
fn is_unread_amount(value: Str) -> Bool { signs.of(value) is some(:positive | :negative) }

fn Move.apply(self, amount: Number) -> Number {
  Number { digits: amount.digits, exponent: amount.exponent + @exponent }
}

// The old values that a recoding may not fit, since they're amounts and not categories.
pub data Exclusion {
  reader: Reader = Reader {},
  has_converted_prices: Bool = false,  // Whether it has the prices that became other numbers.
  scope: Scope = :nothing,
}

// The nonzero amounts that are excluded whatever became of them, since others were scaled.
pub type Scope = nothing | prices | amounts

pub fn Exclusion.covers(self, cell: Cell) -> Bool {
  @is_in_scope(cell)
    or (@has_converted_prices and cell.is_changed() and is_converted(cell, @reader))
}

// An amount that was left alone may be in a spelling that can't be read, so its digits will do.
pub fn Exclusion.is_in_scope(self, cell: Cell) -> Bool {
  match @scope {
    :nothing => false
    :prices if not cell.is_changed() and numbers.read(cell.before, @reader.old_mark) is none =>
      signs.has_nonzero_digit(cell.before)
    :prices => @reader.nonzero_old_amount(cell.before) is some(amount) and amount.exponent < 0
    :amounts if not cell.is_changed() => signs.has_nonzero_digit(cell.before)
    :amounts => @reader.nonzero_old_amount(cell.before) is not none
  }
}

// Returns what's excluded before any rule is known. In a column of numbers, a price may only be
// recoded as another number if all of them became tiers.
pub fn first_exclusion(all: [Change], reader: Reader) -> Exclusion {
  Exclusion {
    reader,
    has_converted_prices: reader.is_numeric
      and all.any(change => rules_out_tiers(change.cell, reader)),
  }
}

// Whether it's a nonzero price that isn't now a bare whole number with other digits.
fn rules_out_tiers(cell: Cell, reader: Reader) -> Bool {
  outcome = fate(cell, reader) else return false
  reader.nonzero_old_amount(cell.before) is not none
    and (outcome is not :other_digits or cell.after.to_int() is none)
}

// Returns what else is excluded from a column of amounts, once these rules have been found for it.
pub fn find_scope(rules: [Rule], rows: [Cell], before: Profile, after: Profile) -> Scope {
  reader = Reader(before, after)

  // No formula reads USD 7, so it takes a recoding to explain even those that were converted.
  if not before.is_numeric {
    return if is_move_missed(rows, reader) { :amounts } else { :nothing }
  }

  if find_move(rows, reader) is not none { return :amounts }

  of_prices = Exclusion { reader, scope: :prices }
  prices = rows.filter(cell => numbers.has_mark(cell.before) and of_prices.covers(cell))
  has_factor = rules.any(rule => rule.has_factor())
    or (not prices.is_empty() and has_exact_factor(rows, before, after))
  if not has_factor { return :nothing }

  // If a price kept its value, recoding the whole numbers would hide the factor that it missed.
  is_any_kept = prices.any(cell => not cell.is_changed() or is_unconverted(cell, reader))
  if is_any_kept { :amounts } else { :prices }
}

// Returns the amounts that a division by this number has to reach.
pub fn scope_of_division(divisor: Number) -> Scope {
  if divisor == Number.of(1, Move.to_cents.exponent) { :amounts } else { :prices }
}

// Whether a factor best explains the amounts that became other numbers, however rare they are. One
// that needs rounding could fit a few tiers by chance.
fn has_exact_factor(rows: [Cell], before: Profile, after: Profile) -> Bool {
  reader = Reader(before, after)
  converted = rows.filter_map(cell => {
    gap = (try reader.nonzero_old_amount(cell.before)).minus(try reader.new_amount(cell.after))
    if gap.digits.is_zero() { none } else { Change { cell, rows: 1 } }
  })

  Search { before, after }.best_number_rule(converted).rule is :number(rule)
    and rule.has_factor()
    and rule.rounding is :exact
}

// A price was negated or scaled by a power of ten, and a nonzero one kept its value.
pub spec fn are_partly_rescaled(rows: [Cell], reader: Reader) -> Bool {
  rows.any(cell => cell.before != cell.after and fate(cell, reader) is some(:rescaled))
    and rows.any(cell => is_unconverted(cell, reader))
}

// Two different amounts became cents, and a nonzero one is of another size or has no figures left.
pub spec fn are_partly_in_cents(rows: [Cell], reader: Reader) -> Bool {
  has_two_in_cents(rows, reader) and any cell in rows { missed_cents(cell, reader) }
}

spec fn has_two_in_cents(rows: [Cell], reader: Reader) -> Bool {
  any a in rows {
    any b in rows { are_two_in_cents(a, b, reader) }
  }
}

spec fn are_two_in_cents(a: Cell, b: Cell, reader: Reader) -> Bool {
  became_cents(a, reader)
    and became_cents(b, reader)
    and reader.nonzero_old_amount(a.before)?.reduced()
      != reader.nonzero_old_amount(b.before)?.reduced()
}

spec fn became_cents(cell: Cell, reader: Reader) -> Bool {
  cell.before != cell.after
    and (reader.is_numeric or cell.before.to_int() is none)
    and reader.nonzero_old_amount(cell.before) is some(dollars)
    and reader.new_amount(cell.after) is some(now)
    and is_hundredfold(dollars, now)
}

spec fn missed_cents(cell: Cell, reader: Reader) -> Bool {
  dollars = reader.nonzero_old_amount(cell.before) else return false
  now = reader.new_amount(cell.after) else return not signs.has_nonzero_digit(cell.after)
  not is_hundredfold(dollars.abs(), now.abs())
}

spec fn is_hundredfold(small: Number, large: Number) -> Bool {
  least = min(small.exponent + 2, large.exponent)
  small.digits.value() * big.power(10, small.exponent + 2 - least)
    == large.digits.value() * big.power(10, large.exponent - least)
}
