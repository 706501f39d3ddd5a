// Draws columns of amounts that were all treated alike: they lost their sign, their decimal mark or
// some digits, or were only scaled or written another way. conversions.tests draws those of which
// only some were converted.
import sim
import ../fixtures { compare_column }
import ../samples { Figure }
import ../text_edits
import ./shapes { Repeats, Shape }

type Places = Int where 0 <= it <= 3
type Digits = Int where 1 <= it <= 999_999

// Each is drawn as its digits, its decimal places and whether it's a debt.
type Balances = List<(Digits, Places, Bool)> where it.size <= 8

// Returns the given balances and then the drawn ones. It leaves out repeated digits, since a
// collapse would make the answer no by itself.
fn distinct(given: [Figure], others: Balances) -> List<Figure> {
  drawn = others.map(((digits, places, is_debt)) => {
    Figure { digits: if is_debt { -digits } else { digits }, places }
  })

  (given + drawn)
    .group_by(balance => copy "{balance.digits.abs()}".trim_end_chars("0"))
    .map((_, alike) => alike[0])
}

type Notation = plain | grouped | accounting | dollars | decimal_comma

fn Notation.write(self, amount: Figure) -> Text {
  match self {
    :plain => amount.write()
    :grouped => amount.grouped()
    :accounting => if amount.digits < 0 { "({amount.abs().write()})" } else { amount.write() }
    :dollars => "${amount.grouped()}".replace("$-", "-$")
    :decimal_comma => amount.write(",")
  }
}

// What else a migration might do to the text of an amount.
type Dressing = bare | stripped | padded | plus | currency | coded | unit | hundredfold

fn Dressing.apply(self, text: Str) -> Text {
  match self {
    :bare => text
    :stripped => text_edits.without_punctuation(text)
    :padded => text_edits.without_punctuation(text).pad_start(12, '0')
    :plus => "+{text}"
    :currency => "USD {text}"
    :coded => "X1-{text_edits.without_punctuation(text)}"
    :unit => "{text} net"
    :hundredfold => "{text}00"
  }
}

table Scale | digits: Int | exponent: Int {
  same      | 1           | 0
  cents     | 1           | 2
  thousands | 1           | -3
  taxed     | 12          | -1
}

fn Scale.apply(self, amount: Figure) -> Figure { amount.times(@digits, @exponent) }

fn with_a_debt_and_a_credit(others: Balances) -> List<Figure> {
  distinct([Figure { digits: -1250, places: 2 }, Figure { digits: 700, places: 2 }], others)
}

test "debts that became credits mean no, whatever else was done" (
  others: Balances,
  notation: Notation,
  scale: Scale,
  dressing: Dressing,
  repeats: Repeats,
) {
  values = with_a_debt_and_a_credit(others).map(balance => {
    (notation.write(balance), dressing.apply(notation.write(scale.apply(balance.abs()))))
  })

  expect compare_column(values, repeats).verdict() == :no
}

// Ways of writing a balance that the reader of numbers doesn't know. The # stands for its figures.
table Ledger  | debt: Str     | credit: Str {
  minus_last  | "#-"          | "#"
  true_minus  | "\u{2212}#"   | "#"
  dash        | "\u{2013} #"  | "#"
  signed      | "-#"          | "+#"
  zeros       | "-00#"        | "00#"
  spreadsheet | "$(#)"        | "$#"
  angles      | "<#>"         | "#"
  statement   | "# CR"        | "#"
  code_first  | "USD -#"      | "USD #"
  code_last   | "-# EUR"      | "# EUR"
  ringgit     | "-RM#"        | "RM#"
  kroner      | "(kr#)"       | "kr#"
  rand        | "R#-"         | "R#"
  zloty       | "\u{2212}zł#" | "zł#"
}

fn Ledger.write(self, balance: Figure, figures: Str) -> Text {
  (if balance.digits < 0 { @debt } else { @credit }).replace("#", figures)
}

test "debts that became credits mean no, however they were written" (
  others: Balances,
  ledger: Ledger,
  keeps_style: Bool,
  dressing: Dressing,
  repeats: Repeats,
) {
  values = with_a_debt_and_a_credit(others).map(balance => {
    figures = balance.abs().grouped()
    after = if keeps_style { ledger.credit.replace("#", figures) } else { copy figures }
    (ledger.write(balance, figures), dressing.apply(after))
  })

  expect compare_column(values, repeats).verdict() == :no
}

test "debts that kept their sign in another style, or were all reversed, aren't said to lose it" (
  others: Balances,
  ledgers: (Ledger, Ledger),
  is_reversed: Bool,
  repeats: Repeats,
) {
  values = with_a_debt_and_a_credit(others).map(balance => {
    figures = balance.abs().grouped()
    after = if is_reversed { balance.times(-1) } else { balance }
    (ledgers.0.write(balance, figures), ledgers.1.write(after, figures))
  })

  expect compare_column(values, repeats).findings.all(found => found.audit.lost_signs.is_empty())
}

test "the same debts lose their sign, whether or not a space follows the currency" (
  others: Balances,
  is_lost: [Bool; 10],
  dressing: Dressing,
  repeats: Repeats,
) {
  (debt, currency) = (sim.one_of(["-#", "(#)", "#-"]), sim.one_of(["R", "kr", "USD"]))
  balances = with_a_debt_and_a_credit(others)
  lost = [" ", ""].map(space => {
    values = List.filled_by(balances.size, at => {
      size = "{currency}{space}{balances[at].abs().grouped()}"
      before = if balances[at].digits < 0 { debt.replace("#", size) } else { copy size }
      (copy before, dressing.apply(if is_lost[at] { size } else { before }))
    })

    compare_column(values, repeats).findings[1].audit.lost_signs
  })

  expect lost[0] == lost[1]
}

test "a ledger that marks both of its sides, and lost the marks, means no" (
  others: Balances,
  dressing: Dressing,
  repeats: Repeats,
) {
  (debt, credit) = each((" CR", " DR"), ("dr", "cr"))
  values = with_a_debt_and_a_credit(others).map(balance => {
    figures = balance.abs().grouped()
    ("{figures}{if balance.digits < 0 { debt } else { credit }}", dressing.apply(figures))
  })

  expect compare_column(values, repeats).verdict() == :no
}

test "codes that lost a hyphen aren't debts" {
  codes = each(["C-12", "C-13", "7"], ["12-A", "13-A", "7"], ["12,-", "13,-", "7"])
  values = List.filled_by(3, at => (copy codes[at], copy ["12", "13", "7"][at]))
  expect compare_column(values, 1).verdict() == :maybe
}

test "amounts that grew by different factors without their mark mean no" (
  others: Balances,
  notation: Notation,
  drops_zeros: Bool,
  dressing: Dressing,
  repeats: Repeats,
) {
  balances = distinct([Figure { digits: 125, places: 1 }, Figure { digits: 75, places: 2 }], others)
  values = balances.map(balance => {
    before = notation.write(balance)
    after = if drops_zeros {
      notation.write(Figure { ..balance, places: 0 })
    } else {
      before.replace(if notation is :decimal_comma { "," } else { "." }, "")
    }

    (before, dressing.apply(after))
  })

  expect compare_column(values, repeats).verdict() == :no
}

type Power = Int where -3 <= it <= 3

test "amounts that were only scaled, reversed or written another way never mean no" (
  others: Balances,
  notations: (Notation, Notation),
  power: Power,
  is_reversed: Bool,
  repeats: Repeats,
) {
  small = Figure { digits: if others.size % 2 == 0 { -75 } else { 75 }, places: 2 }
  balances = distinct([Figure { digits: -12_345, places: 1 }, small], others)
  values = balances.map(balance => {
    scaled = balance.times(if is_reversed { -1 } else { 1 }, power)
    (notations.0.write(balance), notations.1.write(scaled))
  })

  expect compare_column(values, repeats).verdict() != :no
}

type Thousandths = Int where 0 <= it <= 99_999
type Amounts = List<(Thousandths, Bool)> where it.size <= 6
type KeptPlaces = Int where 0 <= it <= 2

// The first two can't be rounded without loss, and it takes two to confirm a factor. All are far
// enough apart to stay distinct.
fn figures(others: Amounts) -> List<Figure> {
  [Figure { digits: 12_347, places: 3 }, Figure { digits: 71_829, places: 3 }]
    + List.filled_by(others.size, at => {
      (thousandths, is_debt) = others[at]
      Figure {
        digits: ((at + 1) * 200_000 + thousandths) * if is_debt { -1 } else { 1 },
        places: 3,
      }
    })
}

test "numbers that were rounded or cut mean no" (
  others: Amounts,
  places: KeptPlaces,
  is_cut: Bool,
  is_scaled: Bool,
  symbol: Bool,
  shape: Shape,
) {
  values = figures(others).map(figure => {
    scaled = if is_scaled { Figure { ..figure, places: 4 } } else { figure }
    short = if is_cut { scaled.cut(places) } else { scaled.rounded(places) }
    ("{if symbol { "$" } else { "" }}{figure.write()}", short.write())
  })

  shape.expect_no(values)
}

test "amounts that were rounded under any unit mean no" (
  others: Amounts,
  places: KeptPlaces,
  had_unit: Bool,
  shape: Shape,
) {
  style = sim.one_of(["USD #", "# kg", "R$#"])
  shape.expect_no(figures(others).map(figure => {
    before = if had_unit { style.replace("#", figure.write()) } else { figure.write() }
    (before, style.replace("#", figure.rounded(places).write()))
  }))
}

test "numbers that gained zeros or a decimal comma mean yes, if an old one shows the mark" (
  others: Amounts,
  has_comma: Bool,
  shape: Shape,
) {
  values = figures(others).map(figure => {
    longer = Figure { digits: figure.digits * 10, places: 4 }
    (figure.write(), longer.write(if has_comma { "," } else { "." }))
  })

  // The point in 1234.567 can't group thousands, but the one in 12.347 could.
  is_shown = figures(others).any(figure => figure.digits.abs() >= 1_000_000)
  expect shape.verdict(values) == if is_shown { :yes } else { :maybe }
  expect shape.verdict(values + [("0.375", if has_comma { "0,3750" } else { "0.3750" })]) == :yes
}

test "a changed number that either mark can read means maybe, unless an old value shows the mark" (
  others: Amounts,
  is_grouped: Bool,
  is_shown: Bool,
  is_changed: Bool,
  shape: Shape,
) {
  symbol = sim.one_of(["", "€"])
  var values = figures(others).filter(figure => figure.digits.abs() < 1_000_000).map(figure => {
    before = figure.write(if is_grouped { "," } else { "." })
    after = if not is_changed {
      copy before
    } else if is_grouped {
      "{figure.digits}"
    } else {
      "{before}0"
    }

    (before + symbol, after + symbol)
  })

  // Neither a whole number nor a new value says anything about the old mark.
  values.push(("7", "7.0"))
  if is_shown {
    witness = sim.one_of(["12.50", "0.375", "1,200,000"])
    values.push((witness, witness))
  }

  expect shape.verdict(values) == if is_changed and not is_shown { :maybe } else { :yes }
}
