// Reads the amounts in a pair of columns however they're spelled, as in USD 7 or 12,50-. That's
// more than numbers.stet reads, and more than any formula fits.
import ./numbers { Mark, Number }
import ./profiles { Profile }
import ./signs { Prefix }
import ./text_edits

// What has to be known of an old column and a new one to read their amounts.
pub data Reader {
  old_mark: Mark = :point,
  new_mark: Mark = :point,
  prefix: Prefix = :code,    // Whether RM7 is an amount, in either column.
  is_numeric: Bool = false,  // Whether the old one is a column of numbers.
}

pub fn Reader.new(before: Profile, after: Profile) -> Reader {
  Reader {
    old_mark: before.figure_mark,
    new_mark: after.figure_mark,
    prefix: before.prefix,
    is_numeric: before.is_numeric,
  }
}

pub fn Reader.old_amount(self, value: Str) -> Number? { @read(value, @old_mark) }

pub fn Reader.new_amount(self, value: Str) -> Number? { @read(value, @new_mark) }

// A zero shows nothing of a conversion, since no factor would change it.
pub fn Reader.nonzero_old_amount(self, value: Str) -> Number? {
  amount = try @old_amount(value)
  if amount.digits.is_zero() { none } else { amount }
}

// A column that was only partly converted may have both marks.
fn Reader.read(self, value: Str, likely: Mark) -> Number? {
  @read_with(value, likely) else @read_with(value, if likely is :point { :comma } else { :point })
}

fn Reader.read_with(self, value: Str, mark: Mark) -> Number? {
  if numbers.read(value, mark) is some(amount) { return amount.number }
  size =
    try numbers.read(text_edits.without_leading_zeros(try signs.figures_of(value, @prefix)), mark)
  if signs.of(value) is some(:negative) { size.number.negated() } else { size.number }
}
