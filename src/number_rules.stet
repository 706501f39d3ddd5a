// The ways that a migration changes numbers, and how to guess them from examples.
import ./cells { Cell }
import ./changes
import ./numbers { Amount, Mark, Number }
import ./signs
import ./wording { quote }

pub type Operation = keep | multiply(Number) | divide(Number) | add(Number) | drop_mark

// Rounding to the nearest accepts a tie that went either way.
pub type Rounding = exact | nearest(places: Int) | cut(places: Int) | significant(digits: Int)

pub data NumberRule {
  old_mark: Mark = :point,
  new_mark: Mark = :point,
  symbols: (Text, Text)? = none,  // The old and the new, if the symbol changed.
  operation: Operation = :keep,
  rounding: Rounding = :exact,
  drops_sign: Bool = false,
  reads_unmarked: Bool = false,  // Whether 05 is a number, and not a code, if it came from 0.5.
}

// A value that isn't a number fits if it was left alone, unless it may be an amount that the rule
// should have changed.
pub fn NumberRule.fits(self, cell: Cell) -> Bool {
  before = numbers.read(cell.before, @old_mark)
    else return not cell.is_changed()
      and not (@changes_numbers() and signs.has_nonzero_digit(cell.before))

  after = @read_new(cell.after, before.number) else return false
  symbol_change(before.symbol, after.symbol) == @symbols
    and @turns(@operand(before.number), after.number)
}

pub fn NumberRule.has_factor(self) -> Bool { @operation is :multiply(_) | :divide(_) }

fn NumberRule.changes_numbers(self) -> Bool { @has_factor() or @operation is :add(_) }

fn NumberRule.operand(self, take before: Number) -> Number {
  if @drops_sign { before.abs() } else { before }
}

fn NumberRule.read_new(self, text: Str, before: Number) -> Amount? {
  numbers.read(text, @new_mark)
    else if @reads_unmarked {
      numbers.read_unmarked(text, @old_mark, -before.exponent)
    } else {
      none
    }
}

fn NumberRule.read(self, cell: Cell) -> (Amount, Amount)? {
  before = try numbers.read(cell.before, @old_mark)
  after = try @read_new(cell.after, before.number)
  (before, after)
}

fn NumberRule.is_turned_positive(self, cell: Cell) -> Bool {
  (before, after) = @read(cell) else return false
  before.number.digits.sign() < 0 < after.number.digits.sign()
}

// Returns how many places the first digit moved to the left, unless the number is zero.
pub fn NumberRule.growth(self, cell: Cell) -> Int? {
  (before, after) = try @read(cell)
  if before.number.digits.is_zero() { none } else { after.number.order() - before.number.order() }
}

fn symbol_change(before: Str, after: Str) -> (Text, Text)? {
  if before == after { none } else { (before, after) }
}

fn NumberRule.turns(self, before: Number, after: Number) -> Bool {
  // Both sides are multiplied by any divisor, so that the arithmetic is exact.
  expected = match @operation {
    :keep | :divide(_) => copy before
    :multiply(factor) => before.times(factor)
    :add(offset) => before.minus(offset.negated())
    :drop_mark => {
      if before.minus(after).digits.is_zero() { return before.reduced().exponent >= 0 }
      before.without_mark()
    }
  }

  actual = if @operation is :divide(divisor) { after.times(divisor) } else { copy after }
  error = expected.minus(actual)
  places = match @rounding {
    :exact => return error.digits.is_zero()
    :nearest(kept) | :cut(kept) => kept
    :significant(digits) => digits - 1 - expected.order()
  }

  if after.exponent < -places
      and not after.digits.is_zero()
      and after.reduced().exponent < -places {
    return false
  }

  var step = Number.of(1, -places)
  if @operation is :divide(divisor) { step = step.times(divisor) }
  if @rounding is :cut(_) {
    error.compare_size(step) < 0 and actual.compare_size(expected) <= 0
  } else {
    error.times(Number.of(2)).compare_size(step) <= 0
  }
}

pub fn NumberRule.describe(self) -> Text {
  var phrases = List<Text>()
  match @operation {
    :keep => {}
    :multiply(factor) => phrases.push("multiplied by {factor}")
    :divide(divisor) => phrases.push("divided by {divisor}")
    :add(offset) if offset.digits.negative => phrases.push("decreased by {offset.negated()}")
    :add(offset) => phrases.push("increased by {offset}")
    :drop_mark => phrases.push("decimal mark dropped")
  }

  match @rounding {
    :exact => {}
    :nearest(places) => phrases.push("rounded to {places.with_noun("decimal place")}")
    :cut(places) => phrases.push("truncated to {places.with_noun("decimal place")}")
    :significant(digits) => phrases.push("rounded to {digits} significant digits")
  }

  if @symbols is some((before, after)) {
    if before != "" { phrases.push("{quote(before)} removed") }
    if after != "" { phrases.push("{quote(after)} added") }
  }

  if @drops_sign { phrases.push("sign dropped") }
  if phrases.is_empty() { "the same number, written differently" } else { phrases.join(", ") }
}

// A value such as 1200 for 1234 is too easily a coincidence.
const least_significant_digits = 3

// Returns rules that fit the examples, and that read numbers as `base` does. An offset or an
// unusual factor has to recur in the sample.
pub fn propose(examples: [Cell], sample: [Cell], base: NumberRule) -> List<NumberRule> {
  read = sample.filter_map(cell => {
    (before, after) = try base.read(cell)
    (base.operand(before.number), after.number)
  })

  recurring = common_offsets(read) + common_factors(read)

  var rules = List<NumberRule>()
  for cell in examples {
    (before, after) = base.read(cell) else continue
    operand = base.operand(before.number)
    symbols = symbol_change(before.symbol, after.symbol)
    for operation in powers_of_ten(operand, after.number) + copy recurring {
      for rounding in roundings(operation, after.number) {
        rule = NumberRule { ..base, symbols, operation, rounding }
        if not rule.turns(operand, after.number) { continue }
        rules.push_unique(rule)
        if rounding is :exact { break }
      }
    }
  }

  rules
}

// Returns the factors for examples such as 0.50 → 050, whose new value would otherwise be a code.
// Only the factor that losing the mark amounts to will do, so 7.00 → 007 isn't the same number.
pub fn propose_unmarked(examples: [Cell], old_mark: Mark, new_mark: Mark) -> List<NumberRule> {
  base = NumberRule { old_mark, new_mark, reads_unmarked: true }
  var rules = List<NumberRule>()
  for cell in examples {
    if numbers.read(cell.after, new_mark) is not none { continue }
    (before, after) = base.read(cell) else continue
    for sign in [1, -1] {
      rule = NumberRule {
        ..base,
        symbols: symbol_change(before.symbol, after.symbol),
        operation: :multiply(Number.of(sign, -before.number.exponent)),
      }

      if rule.fits(cell) { rules.push_unique(rule) }
    }
  }

  rules
}

// Returns rules under which amounts lost their sign, their decimal mark or both. It picks its own
// examples, since a factor may already fit every row that changed, and miss those that didn't.
pub fn propose_losses(sample: [Cell], old_mark: Mark, new_mark: Mark) -> List<NumberRule> {
  base = NumberRule { old_mark, new_mark, reads_unmarked: true }
  turned = some_of(sample.filter(cell => base.is_turned_positive(cell)))
  examples = some_of(sample.filter(cell => cell.is_changed())) + copy turned

  // Grouping that was left in place, as in 1,23456, makes the new column seem to have the other
  // mark.
  var rules = List<NumberRule>()
  for reader in [copy base, NumberRule { ..base, new_mark: old_mark }] {
    for cell in examples {
      (before, after) = reader.read(cell) else continue
      rule = NumberRule {
        ..reader,
        symbols: symbol_change(before.symbol, after.symbol),
        operation: :drop_mark,
        drops_sign: reader.is_turned_positive(cell),
      }

      if rule.fits(cell) { rules.push_unique(rule) }
    }
  }

  if turned.is_empty() { return rules }
  unsigned = propose(turned, sample, NumberRule { ..base, drops_sign: true })
  rules + unsigned.filter(rule => rule.operation is not :add(_))
}

const loss_example_count = 6

fn some_of(rows: [Cell]) -> List<Cell> {
  changes.spread(rows.size, loss_example_count).map(at => rows[at])
}

fn roundings(operation: Operation, after: Number) -> List<Rounding> {
  var guesses: List<Rounding> = [:exact]
  reduced = after.reduced()
  for exponent in [after.exponent, reduced.exponent] {
    places = max(-exponent, 0)
    guesses.push_unique(:nearest(places))
    guesses.push_unique(:cut(places))
  }

  digits = reduced.order() - reduced.exponent + 1
  if operation is :keep and digits >= least_significant_digits {
    guesses.push(:significant(digits))
  }

  guesses
}

// Returns `:keep`, and the power of ten that's nearest to the ratio, with its sign.
fn powers_of_ten(before: Number, after: Number) -> List<Operation> {
  ratio = ratio(after, before) else return [:keep]
  power = ratio.abs().log10().round().to_int() else return [:keep]
  sign = if ratio < 0.0 { -1 } else { 1 }
  if power == 0 and sign == 1 { return [:keep] }
  [
    :keep,
    if power >= 0 { :multiply(Number.of(sign, power)) } else { :divide(Number.of(sign, -power)) },
  ]
}

fn ratio(top: Number, bottom: Number) -> F64? {
  quotient = (try top.approximate()) / (try bottom.approximate())
  if quotient.is_finite() and quotient != 0.0 { quotient } else { none }
}

fn common_offsets(sample: [(Number, Number)]) -> List<Operation> {
  var votes = Map<Number, Int>()
  for (before, after) in sample { votes.increment(after.minus(before).reduced()) }
  votes.filter_map((offset, count) => {
    if is_recurring(count, sample.size) and not offset.digits.is_zero() {
      :add(offset)
    } else {
      none
    }
  })
}

fn is_recurring(votes: Int, sample_size: Int) -> Bool { votes >= 3 and votes * 8 >= sample_size }

// Finds a factor such as a tax rate or pounds to kilograms. Since a new value may have been
// rounded, each row allows a range of factors, and the answer lies where the most ranges overlap.
fn common_factors(sample: [(Number, Number)]) -> List<Operation> {
  // Among values of two places, 1.5 is 1.50 with its zero left off.
  exponents = sample.map(((_, after)) => after.exponent).sorted()
  usual_exponent = exponents.get(exponents.size / 2) else return []

  var edges = List<(F64, Int)>()
  for (before, after) in sample {
    middle = ratio(after, before) else continue
    slack = ratio(Number.of(5, min(after.exponent, usual_exponent) - 1), before) else continue
    edges.extend([(middle - slack.abs() * 1.000001, 1), (middle + slack.abs() * 1.000001, -1)])
  }

  edges.sort_by(((factor, change)) => (factor, -change))
  var open = 0, most = 0, low = 0.0, high = 0.0
  for at, (factor, change) in edges {
    open += change
    if open > most { (most, low, high) = (open, factor, edges[at + 1].0) }
  }

  if not is_recurring(most, sample.size) { return [] }
  if high - low <= low.abs() * 0.02 { return scalings_between(low, high) }

  // Small whole numbers allow so wide a range that they'd fit some factor by chance, so most of
  // them have to show it exactly.
  ratios = sample.filter_map(((before, after)) => ratio(after, before)).sorted_by(factor => factor)
  median = ratios[ratios.size / 2]
  votes = ratios.count(factor => (factor / median - 1.0).abs() < 1e-14)
  if votes >= 3 and votes * 2 > sample.size { scalings_between(median, median) } else { [] }
}

// Returns the simplest way to scale by a factor in this range, unless 1 would do.
fn scalings_between(low: F64, high: F64) -> List<Operation> {
  if low <= 1.0 <= high { return [] }

  factor = shortest_between(low, high) else return []
  if factor.exponent >= 0 { return [:multiply(factor)] }

  // The shorter of the two is likelier to be what someone typed, as 60 is beside 0.016667.
  divisor = shortest_between(1.0 / high, 1.0 / low) else return [:multiply(factor)]
  length = (factor.order() - factor.exponent, factor.order() < 0)
  if length <= (divisor.order() - divisor.exponent, divisor.order() < 0) {
    [:multiply(factor)]
  } else {
    [:divide(divisor)]
  }
}

// Returns the number in the range that has the fewest digits, if a float can tell.
fn shortest_between(low: F64, high: F64) -> Number? {
  if high < 0.0 { return shortest_between(-high, -low)?.negated() }
  middle = (low + high) / 2.0
  order = try middle.log10().floor().to_int()
  for exponent in reverse order - 14..=order {
    number = Number.of(try (middle / 10.0.pow(F64(exponent))).round().to_int(), exponent)
    if low * (1.0 - 1e-14) <= (try number.approximate()) <= high * (1.0 + 1e-14) {
      return number.reduced()
    }
  }

  none
}
