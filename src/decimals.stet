// Works out what became of amounts that were written with decimals, however they're spelled. Unlike
// a whole number, such an amount is hardly ever a code.
import ./cells { Cell }
import ./numbers { Mark, Number }
import ./signs { Prefix }
import ./text_edits

// The decimal marks in the figures of an old column and a new one, and whether RM7 is an amount
// there.
pub data Marks { before: Mark, after: Mark, prefix: Prefix = :code }

// Unlike `numbers.likely_mark`, this learns from amounts such as 2,5 kg and 12,50- too.
pub fn likely_mark(values: [Text]) -> Mark {
  figures = values.filter_map(value => if numbers.has_mark(value) {
    signs.figures_of(value, :currency)
  } else {
    none
  })

  numbers.likely_mark(figures) else :point
}

// Returns the value of an old amount, unless it's zero, which no factor would change.
pub fn Marks.old_amount(self, value: Str) -> Number? {
  amount = try @read(value, @before)
  if amount.digits.is_zero() { none } else { amount }
}

pub fn Marks.new_amount(self, value: Str) -> Number? { @read(value, @after) }

pub type Fate =
  | kept      // It's the same number.
  | rescaled  // It has the same digits, with another sign or power of ten.
  | other_digits
  | no_number

// Returns none unless the old value is an amount with decimals.
pub fn Marks.fate(self, cell: Cell) -> Fate? {
  if not numbers.has_mark(cell.before) { return none }
  var before = try @read(cell.before, @before)
  if before.exponent >= 0 { return none }
  var after = @read(cell.after, @after) else return :no_number

  // Ledgers differ on which of these is the debt.
  if ["CR", "DR"].any(
    side => signs.is_marked(cell.before, side) or signs.is_marked(cell.after, side)
  ) {
    (before, after) = (before.abs(), after.abs())
  }

  if before.minus(after).digits.is_zero() { return :kept }
  if before.abs().reduced().digits == after.abs().reduced().digits {
    :rescaled
  } else {
    :other_digits
  }
}

// Whether it's an amount with decimals that became another number.
pub fn Marks.is_converted(self, cell: Cell) -> Bool {
  @fate(cell) is some(:rescaled | :other_digits)
}

// Whether it's an amount with decimals that kept its value. A zero would under any factor.
pub fn Marks.is_unconverted(self, cell: Cell) -> Bool {
  @fate(cell) is some(:kept) and not @is_zero(cell.before)
}

// Whether it's a nonzero amount with decimals that isn't now a bare whole number with other digits.
pub fn Marks.rules_out_tiers(self, cell: Cell) -> Bool {
  fate = @fate(cell) else return false
  not @is_zero(cell.before) and (fate is not :other_digits or cell.after.to_int() is none)
}

fn Marks.is_zero(self, value: Str) -> Bool { @read(value, :point)?.digits.is_zero() == true }

// A column that was only partly converted may have both marks.
fn Marks.read(self, value: Str, likely: Mark) -> Number? {
  @read_with(value, likely) else @read_with(value, if likely is :point { :comma } else { :point })
}

fn Marks.read_with(self, value: Str, mark: Mark) -> Number? {
  if numbers.read(value, mark) is some(amount) { return amount.number }
  size =
    try numbers.read(text_edits.without_leading_zeros(try signs.figures_of(value, @prefix)), mark)
  if signs.of(value) is some(:negative) { size.number.negated() } else { size.number }
}
