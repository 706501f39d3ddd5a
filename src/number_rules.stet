// The ways that a migration changes numbers, and how to guess them from examples.
import ./cells { Cell }
import ./changes
import ./numbers { Mark, Number }
import ./wording { quote }

pub type Operation = keep | multiply(Number) | divide(Number) | add(Number)

// Rounding to the nearest accepts a tie that went either way.
pub type Rounding = exact | nearest(places: Int) | cut(places: Int) | significant(digits: Int)

pub data NumberRule {
  old_mark: Mark = :point,
  new_mark: Mark = :point,
  symbols: (Text, Text)? = none,  // The old and the new, if the symbol changed.
  operation: Operation = :keep,
  rounding: Rounding = :exact,
  drops_sign: Bool = false,
}

// A value that isn't a number fits if it was left alone.
pub fn NumberRule.fits(self, cell: Cell) -> Bool {
  before = numbers.read(cell.before, @old_mark) else return not cell.is_changed()
  after = numbers.read(cell.after, @new_mark) else return false
  symbol_change(before.symbol, after.symbol) == @symbols
    and @turns(@operand(before.number), after.number)
}

fn NumberRule.operand(self, take before: Number) -> Number {
  if @drops_sign { before.abs() } else { before }
}

pub fn NumberRule.is_turned_positive(self, cell: Cell) -> Bool {
  numbers.is_negative(cell.before, @old_mark) and numbers.is_positive(cell.after, @new_mark)
}

fn symbol_change(before: Str, after: Str) -> (Text, Text)? {
  if before == after { none } else { (before, after) }
}

fn NumberRule.turns(self, before: Number, after: Number) -> Bool {
  // Both sides are multiplied by any divisor, so that the arithmetic is exact.
  expected = match @operation {
    :keep | :divide(_) => copy before
    :multiply(factor) => before.times(factor)
    :add(offset) => before.minus(offset.negated())
  }

  actual = if @operation is :divide(divisor) { after.times(divisor) } else { copy after }
  error = expected.minus(actual)
  places = match @rounding {
    :exact => return error.digits.is_zero()
    :nearest(kept) | :cut(kept) => kept
    :significant(digits) => digits - 1 - expected.order()
  }

  if after.exponent < -places
      and not after.digits.is_zero()
      and after.reduced().exponent < -places {
    return false
  }

  var step = Number.of(1, -places)
  if @operation is :divide(divisor) { step = step.times(divisor) }
  if @rounding is :cut(_) {
    error.compare_size(step) < 0 and actual.compare_size(expected) <= 0
  } else {
    error.times(Number.of(2)).compare_size(step) <= 0
  }
}

pub fn NumberRule.describe(self) -> Text {
  var phrases = List<Text>()
  match @operation {
    :keep => {}
    :multiply(factor) => phrases.push("multiplied by {factor}")
    :divide(divisor) => phrases.push("divided by {divisor}")
    :add(offset) if offset.digits.negative => phrases.push("decreased by {offset.negated()}")
    :add(offset) => phrases.push("increased by {offset}")
  }

  match @rounding {
    :exact => {}
    :nearest(places) => phrases.push("rounded to {places.with_noun("decimal place")}")
    :cut(places) => phrases.push("truncated to {places.with_noun("decimal place")}")
    :significant(digits) => phrases.push("rounded to {digits} significant digits")
  }

  if @symbols is some((before, after)) {
    if before != "" { phrases.push("{quote(before)} removed") }
    if after != "" { phrases.push("{quote(after)} added") }
  }

  if @drops_sign { phrases.push("sign dropped") }
  if phrases.is_empty() { "the same number, written differently" } else { phrases.join(", ") }
}

// A value such as 1200 for 1234 is too easily a coincidence.
const least_significant_digits = 3

// Returns rules that fit the examples, and that read numbers as `base` does. An offset or an
// unusual factor has to recur in the sample.
pub fn propose(examples: [Cell], sample: [Cell], base: NumberRule) -> List<NumberRule> {
  read = sample.filter_map(cell => {
    (
      base.operand((try numbers.read(cell.before, base.old_mark)).number),
      (try numbers.read(cell.after, base.new_mark)).number,
    )
  })

  recurring = common_offsets(read) + common_factors(read)

  var rules = List<NumberRule>()
  for cell in examples {
    before = numbers.read(cell.before, base.old_mark) else continue
    after = numbers.read(cell.after, base.new_mark) else continue
    operand = base.operand(before.number)
    symbols = symbol_change(before.symbol, after.symbol)
    for operation in powers_of_ten(operand, after.number) + copy recurring {
      for rounding in roundings(operation, after.number) {
        rule = NumberRule { ..base, symbols, operation, rounding }
        if not rule.turns(operand, after.number) { continue }
        rules.push_unique(rule)
        if rounding is :exact { break }
      }
    }
  }

  rules
}

const loss_example_count = 6

// Returns rules under which amounts lost their sign. It picks its own examples, since a rule that
// reverses every sign fits all the rows that show the loss.
pub fn propose_losses(sample: [Cell], base: NumberRule) -> List<NumberRule> {
  unsigned = NumberRule { ..base, drops_sign: true }
  turned = sample.filter(cell => unsigned.is_turned_positive(cell))
  if turned.is_empty() { return [] }
  examples = changes.spread(turned.size, loss_example_count).map(at => turned[at])
  propose(examples, sample, unsigned).filter(rule => rule.operation is not :add(_))
}

fn roundings(operation: Operation, after: Number) -> List<Rounding> {
  var guesses: List<Rounding> = [:exact]
  reduced = after.reduced()
  for exponent in [after.exponent, reduced.exponent] {
    places = max(-exponent, 0)
    guesses.push_unique(:nearest(places))
    guesses.push_unique(:cut(places))
  }

  digits = reduced.order() - reduced.exponent + 1
  if operation is :keep and digits >= least_significant_digits {
    guesses.push(:significant(digits))
  }

  guesses
}

// Returns `:keep`, and the power of ten that's nearest to the ratio, with its sign.
fn powers_of_ten(before: Number, after: Number) -> List<Operation> {
  ratio = ratio(after, before) else return [:keep]
  power = ratio.abs().log10().round().to_int() else return [:keep]
  sign = if ratio < 0.0 { -1 } else { 1 }
  if power == 0 and sign == 1 { return [:keep] }
  [
    :keep,
    if power >= 0 { :multiply(Number.of(sign, power)) } else { :divide(Number.of(sign, -power)) },
  ]
}

fn ratio(top: Number, bottom: Number) -> F64? {
  quotient = (try top.approximate()) / (try bottom.approximate())
  if quotient.is_finite() and quotient != 0.0 { quotient } else { none }
}

fn common_offsets(sample: [(Number, Number)]) -> List<Operation> {
  var votes = Map<Number, Int>()
  for (before, after) in sample { votes.increment(after.minus(before).reduced()) }
  votes.filter_map((offset, count) => {
    if is_recurring(count, sample.size) and not offset.digits.is_zero() {
      :add(offset)
    } else {
      none
    }
  })
}

fn is_recurring(votes: Int, sample_size: Int) -> Bool { votes >= 3 and votes * 8 >= sample_size }

// Finds a factor such as a tax rate or pounds to kilograms. Since a new value may have been
// rounded, each row allows a range of factors, and the answer lies where the most ranges overlap.
fn common_factors(sample: [(Number, Number)]) -> List<Operation> {
  // Among values of two places, 1.5 is 1.50 with its zero left off.
  exponents = sample.map(((_, after)) => after.exponent).sorted()
  usual_exponent = exponents.get(exponents.size / 2) else return []

  var edges = List<(F64, Int)>()
  for (before, after) in sample {
    middle = ratio(after, before) else continue
    slack = ratio(Number.of(5, min(after.exponent, usual_exponent) - 1), before) else continue
    edges.extend([(middle - slack.abs() * 1.000001, 1), (middle + slack.abs() * 1.000001, -1)])
  }

  edges.sort_by(((factor, change)) => (factor, -change))
  var open = 0, most = 0, low = 0.0, high = 0.0
  for at, (factor, change) in edges {
    open += change
    if open > most { (most, low, high) = (open, factor, edges[at + 1].0) }
  }

  // Small whole numbers allow so wide a range that they'd fit some factor by chance.
  if not is_recurring(most, sample.size) or low <= 0.0 or high > low * 1.02 { return [] }
  if low <= 1.0 <= high { return [] }

  // The shorter of the two is likelier to be what someone typed, as 60 is beside 0.016667.
  factor = shortest_between(low, high) else return []
  divisor = shortest_between(1.0 / high, 1.0 / low) else return [:multiply(factor)]
  length = (factor.order() - factor.exponent, factor.order() < 0)
  if length <= (divisor.order() - divisor.exponent, divisor.order() < 0) {
    [:multiply(factor)]
  } else {
    [:divide(divisor)]
  }
}

// Returns the number in the range that has the fewest digits, if a float can tell.
fn shortest_between(low: F64, high: F64) -> Number? {
  middle = (low + high) / 2.0
  order = try middle.log10().floor().to_int()
  for exponent in reverse order - 14..=order {
    number = Number.of(try (middle / 10.0.pow(F64(exponent))).round().to_int(), exponent)
    if low * (1.0 - 1e-14) <= (try number.approximate()) <= high * (1.0 + 1e-14) {
      return number.reduced()
    }
  }

  none
}
