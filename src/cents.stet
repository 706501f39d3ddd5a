// Tells whether a column's amounts moved to cents or from them, however they're spelled. It's so
// common a migration that two amounts show it, and no other explanation excuses the rest.
import big
import ./cells { Cell }
import ./decimals { Marks }
import ./numbers { Number }
import ./signs

pub table Move | exponent: Int {
  to_cents     | 2
  from_cents   | -2
}

// How an old column and a new one write their amounts.
pub data Scales { marks: Marks, is_numeric: Bool }

// Returns a move that two different nonzero amounts made. If there are two, each missed the other.
pub fn Scales.find_move(self, rows: [Cell]) -> Move? {
  if @is_made(:to_cents, rows) { return :to_cents }
  if @is_made(:from_cents, rows) { :from_cents } else { none }
}

fn Scales.is_made(self, move: Move, rows: [Cell]) -> Bool {
  first = rows.first_where(cell => @moved(move, cell) is not none) else return false
  amount = @moved(move, first)
  rows.any(cell => @moved(move, cell) is some(other) and amount != other)
}

// Whether two different nonzero amounts made a move, and another didn't.
pub fn Scales.is_partly_made(self, rows: [Cell]) -> Bool {
  claim if are_partly_in_cents(rows, self) { result }

  @find_move(rows) is some(move) and rows.any(cell => @is_missed(move, cell))
}

// Returns the old amount, if it's nonzero and made this move.
fn Scales.moved(self, move: Move, cell: Cell) -> Number? {
  // Outside a column of numbers, 01 and 12 are likelier codes.
  if not cell.is_changed() or (not @is_numeric and cell.before.to_int() is not none) { return none }
  before = try @marks.old_amount(cell.before)
  after = try @marks.new_amount(cell.after)
  if move.apply(before).minus(after).digits.is_zero() { before.reduced() } else { none }
}

// A sign may now be shown in a way that can't be read, and so may the figures.
fn Scales.is_missed(self, move: Move, cell: Cell) -> Bool {
  before = @marks.old_amount(cell.before)
    else return not cell.is_changed() and is_unread_amount(cell.before)
  after = @marks.new_amount(cell.after) else return not signs.has_nonzero_digit(cell.after)
  not move.apply(before).abs().minus(after.abs()).digits.is_zero()
}

// An amount such as 1,50,000.50 has no value that can be read, but it isn't zero.
fn is_unread_amount(value: Str) -> Bool { signs.of(value) is some(:positive | :negative) }

fn Move.apply(self, amount: Number) -> Number {
  Number { digits: amount.digits, exponent: amount.exponent + @exponent }
}

// Two different amounts became cents, and a nonzero one is of another size or has no figures left.
pub spec fn are_partly_in_cents(rows: [Cell], scales: Scales) -> Bool {
  (any a in rows {
    any b in rows { are_two_in_cents(a, b, scales) }
  }) and any cell in rows { missed_cents(cell, scales) }
}

spec fn are_two_in_cents(a: Cell, b: Cell, scales: Scales) -> Bool {
  became_cents(a, scales)
    and became_cents(b, scales)
    and scales.marks.old_amount(a.before)?.reduced() != scales.marks.old_amount(b.before)?.reduced()
}

spec fn became_cents(cell: Cell, scales: Scales) -> Bool {
  cell.before != cell.after
    and (scales.is_numeric or cell.before.to_int() is none)
    and scales.marks.old_amount(cell.before) is some(dollars)
    and scales.marks.new_amount(cell.after) is some(now)
    and is_hundredfold(dollars, now)
}

spec fn missed_cents(cell: Cell, scales: Scales) -> Bool {
  dollars = scales.marks.old_amount(cell.before) else return false
  now = scales.marks.new_amount(cell.after) else return not signs.has_nonzero_digit(cell.after)
  not is_hundredfold(dollars.abs(), now.abs())
}

spec fn is_hundredfold(small: Number, large: Number) -> Bool {
  least = min(small.exponent + 2, large.exponent)
  small.digits.value() * big.power(10, small.exponent + 2 - least)
    == large.digits.value() * big.power(10, large.exponent - least)
}
