// Draws columns of amounts of which some missed a conversion, and their twins in which none did.
import sim
import ../cells { Cell }
import ../comparisons { Comparison }
import ../fixtures
import ../samples { Figure }
import ./shapes { Blanks, Shape }

type Cents = Int where 0 <= it <= 99
type Prices = List<(Cents, Bool)> where it.size <= 6

// Returns prices with distinct digits, each with whether it's to be converted. The first is, and
// the next two aren't. It takes three to show an unusual factor.
fn prices(others: Prices) -> List<(Figure, Bool)> {
  [999, 425, 730].map(digits => (Figure { digits, places: 2 }, digits == 999))
    + List.filled_by(others.size, at => {
      (Figure { digits: 1100 + at * 100 + others[at].0, places: 2 }, others[at].1)
    })
}

type Conversion = cents | padded_cents | tenth | tripled | negated | minus_last | tier

fn Conversion.write(self, price: Figure, mark: Str) -> Text {
  match self {
    :cents => "{price.digits}"
    :padded_cents => price.digits.zero_pad(6)
    :tenth => Figure { ..price, places: 3 }.write(mark)
    :tripled => Figure { ..price, digits: price.digits * 3 }.write(mark)
    :negated => "-{price.write(mark)}"
    :minus_last => "{price.write(mark)}-"
    // 9.99 gets 0. Tiers that rose with the prices could be taken for rounded quotients.
    :tier => "{(999 - price.digits).floor_mod(5000)}"
  }
}

fn Conversion.apply(self, all: [(Figure, Bool)]) -> List<(Text, Text)> {
  mark = sim.one_of([".", ","])
  all.map(((price, is_converted)) => {
    (price.write(mark), if is_converted { @write(price, mark) } else { price.write(mark) })
  })
}

test "prices of which only some became other numbers mean no" (
  others: Prices,
  conversion: Conversion,
  shape: Shape,
) {
  expect shape.verdict(conversion.apply(prices(others))) == :no
}

test "recurring prices that were all scaled, negated or made tiers mean maybe" (
  others: Prices,
  conversion: Conversion,
  blanks: Blanks,
) {
  values = conversion.apply(prices(others).map(((price, _)) => (price, true)))
  expect Shape { repeats: 2, blanks }.verdict(values) == :maybe
}

test "prices of which only some were converted mean no, under a unit or beside a recoding" (
  others: Prices,
  conversion: Conversion,
  has_recoding: Bool,
  shape: Shape,
) {
  styles = ["#", "USD #", "# kr"]
  (old_style, new_style) = (sim.one_of(styles), sim.one_of(styles))
  var values = conversion.apply(prices(others)).map(((before, after)) => {
    (old_style.replace("#", before), new_style.replace("#", after))
  })

  if has_recoding {
    values.push(sim.one_of<(Text, Text)>([("unknown", "TBD"), ("5", "7")]))
  }

  expect shape.verdict(values) == :no
}

test "amounts with as many decimals that all lost just their mark mean maybe" (
  others: Prices,
  has_units: Bool,
  is_reversed: Bool,
  shape: Shape,
) {
  (mark, symbol, places) = (sim.one_of([".", ","]), sim.one_of(["", "€"]), sim.one_of([2, 3]))
  var all =
    Set.of([50, -75] + others.map(((cents, is_debt)) => if is_debt { -cents } else { cents }))
  if has_units { all.extend([-1225, 7000, 10_310]) }
  values = all.map(digits => {
    after = Figure { digits: if is_reversed { -digits } else { digits }, places }
    (Figure { digits, places }.write(mark) + symbol, after.write("") + symbol)
  })

  expect shape.verdict(values) == :maybe
}

// In the tests below, every amount was converted but one. That one mustn't pass as converted or
// recoded, however often it recurs and whatever else was recoded beside it.
type Repeats = Int where 1 <= it <= 8

data Row { before: Text, after: Text, repeats: Repeats }

fn compare(drawn: [Row]) -> Comparison {
  fixtures.compare_column(drawn.flat_map(row => List.filled(row.repeats, (row.before, row.after))))
}

fn Comparison.is_accepted(self) -> Bool { @verdict([1]) is :yes }

// Whether a recoding or a harmless formula for numbers counts this row among those that it fits.
fn Comparison.counts(self, row: Row) -> Bool {
  cell = Cell { before: row.before, after: row.after }
  @findings[1].rules.any(
    rule => rule is :number(_) | :recoded(_) and rule.damage() is none and rule.fits(cell)
  )
}

table Factor | digits: Int | places: Int {
  cents      | 100         | 0
  dollars    | 1           | 2
  thousands  | 1000        | 0
  tenth      | 1           | 1
  tripled    | 3           | 0
  negated    | -1          | 0
}

fn Factor.apply(self, amount: Figure) -> Figure {
  Figure { digits: amount.digits * @digits, places: amount.places + @places }
}

// Writes it without needless decimals, as a migration would.
fn short(amount: Figure) -> Text {
  if amount.places > 0 and amount.digits % 10 == 0 {
    short(amount.cut(amount.places - 1))
  } else {
    amount.write()
  }
}

type Extra = Int where 0 <= it <= 3

data Column { extra: Extra, has_decimals: Bool, repeats: Repeats }

// It takes two amounts to show a power of ten, and three to show another factor.
fn Column.converted(self, factor: Factor) -> List<Row> {
  count = @extra + if factor is :tripled { 3 } else { 2 }
  [1200, 4700, 8300, 15_100, 23_900, 31_700][..count].map(digits => {
    amount = if @has_decimals {
      Figure { digits: digits + 25, places: 2 }
    } else {
      Figure { digits, places: 0 }
    }

    Row { before: amount.write(), after: short(factor.apply(amount)), repeats: @repeats }
  })
}

// Once a recoding outnumbers them, it takes three amounts to show any factor but 100.
fn Column.well_shown(self, factor: Factor) -> List<Row> {
  extra = if factor is :cents | :dollars | :tripled { @extra } else { max(@extra, 1) }
  Column { ..self, extra }.converted(factor)
}

// What may be recoded beside any factor.
type Company = alone | zero | text | both

// Each recurs enough to be a category, and too little to outnumber the numbers.
fn Company.beside(self, take converted: List<Row>) -> List<Row> {
  zero = Row { before: "0", after: "free", repeats: converted.size }
  text = Row { before: "unknown", after: "TBD", repeats: converted.size }
  match self {
    :alone => converted
    :zero => converted + [zero]
    :text => converted + [text]
    :both => converted + [zero, text]
  }
}

fn straggler(amount: Str, repeats: Repeats) -> Row {
  Row { before: amount, after: sim.one_of(["", "#VALUE!", "0", "6", amount]), repeats }
}

test "no nonzero number passes as converted or recoded, if it missed a move to or from cents" (
  column: Column,
  is_to_cents: Bool,
  company: Company,
  repeats: Repeats,
) {
  missed = straggler(sim.one_of(["9.99", "50", "-1", "$70", "1,500.50"]), repeats)
  converted = column.converted(if is_to_cents { :cents } else { :dollars })
  found = compare(company.beside(converted) + [copy missed])
  expect found.verdict([1]) == :no and not found.counts(missed)
}

test "nor does an amount with decimals, if it missed any factor" (
  column: Column,
  factor: Factor,
  company: Company,
  repeats: Repeats,
) {
  missed = straggler(sim.one_of(["9.99", "0.45", "1,500.50"]), repeats)
  found = compare(company.beside(column.converted(factor)) + [copy missed])
  expect found.verdict([1]) == :no and not found.counts(missed)
}

test "zeros and text may be recoded beside any factor" (
  column: Column,
  factor: Factor,
  company: Company,
) {
  expect compare(company.beside(column.well_shown(factor))).is_accepted()
}

test "a whole number may be recoded beside any factor but 100" (column: Column, factor: Factor) {
  placeholder = Row { before: "999", after: sim.one_of(["", "none", "0"]), repeats: 5 }
  expect compare(column.well_shown(factor) + [placeholder]).is_accepted()
    == (factor is not :cents | :dollars)
}

// Whatever is written around them, and even if no reader knows it, these figures weren't converted.
test "a value with figures that was left alone never passes as converted" (
  column: Column,
  factor: Factor,
  company: Company,
  around: (samples.Word, samples.Word),
) {
  figures = sim.one_of(["USD 50", "50kg", "1,50,000.50", "4.5.6"])
  value = "{samples.spell(around.0)}{figures}{samples.spell(around.1)}"
  left = Row { before: value, after: value, repeats: 1 }

  // Twice over, the amounts are always more than half of the rows.
  converted = column.converted(factor)
  found = compare(company.beside(copy converted) + converted + [copy left])

  // Whole numbers beside another factor may be codes, and so may a value with no decimals.
  may_be_codes = factor is not :cents | :dollars and not column.has_decimals and not value.has('.')
  if may_be_codes and not found.findings[1].rules.any(rule => rule is :number(_)) { return }
  expect found.verdict([1]) == :no and not found.counts(left)
}

test "a value with no figure but zeros still fits any factor" (column: Column, factor: Factor) {
  value = sim.one_of(["", "TBD", "USD 0", "0.00-"])
  found = compare(column.converted(factor) + [Row { before: value, after: value, repeats: 1 }])
  expect found.is_accepted() and found.findings[1].rules.size == 1
}
