// Draws columns that lost something, and demands a no. No two values collapse and the headings
// match, so the answer has to come from recognizing the damage. Each has a harmless twin, so that
// the answer can't just be no to everything.
import sim
import time
import ./comparisons { Verdict }
import ./fixtures
import ./samples { Detail, Figure, Layout, Letter, Style, When, Word }

// Values that recur can be explained as recoded categories, whatever was done to them.
type Repeats = Int where 1 <= it <= 3

type Blanks = absent | kept | respelled

data Shape { repeats: Repeats, blanks: Blanks }

fn Shape.verdict(self, take values: List<(Text, Text)>) -> Verdict {
  if @blanks is not :absent {
    values.push(("", if @blanks is :kept { "" } else { "NULL" }))
  }

  found = fixtures.compare_column(values, @repeats)
  expect found.dropped.is_empty()
  expect found.findings.all(finding => finding.audit.collapses.is_empty())
  found.verdict()
}

// One more value, which no formula fits, mustn't hide what happened to the rest.
fn Shape.expect_no(self, values: [(Text, Text)]) {
  expect @verdict(values) == :no
  if values.size > 1 { expect @verdict(copy values + [("unknown", "TBD")]) == :no }
}

type Words = List<Word> where it.size <= 6
type Width = Int where 4 <= it <= 8
type TextLoss = cut(Width) | cut_bytes(Width) | accents | masked | non_ascii | garbled | zeros

fn TextLoss.apply(self, initial: Str, word: [Letter]) -> Text {
  text = "{initial}{samples.spell(word)}"
  match self {
    :cut(width) => text.first_chars(width)
    // Under four characters would pass for a code.
    :cut_bytes(width) => text.first_bytes(width + 1)
    :accents => initial + word.map(letter => letter.bare).join("")
    :masked => text.replace("é", "?").replace("É", "?")
    :non_ascii => text.replace("é", "").replace("É", "")
    :garbled => initial + word.map(letter => letter.garbled).join("")
    :zeros => text.trim_start_chars("0")
  }
}

type Casing = kept | upper | lower

fn Casing.apply(self, text: Str) -> Text {
  match self {
    :kept => text
    :upper => text.upper_ascii().replace("é", "É").replace("ã", "Ã")
    :lower => text.lower_ascii().replace("É", "é").replace("Ã", "ã")
  }
}

// Each loss harms this word, whose initial is a zero and a digit.
const victim: List<Letter> = [:small, :accented, :capital, :small, :small, :seven, :small]

// The initial keeps the values distinct.
fn initial(at: Int) -> Text { "{if at % 2 == 0 { "0" } else { "" }}{at + 1}" }

test "text that was cut, garbled or lost its accents or zeros means no" (
  others: Words,
  loss: TextLoss,
  casing: Casing,
  shape: Shape,
) {
  words = [copy victim] + others.map(word => copy word[..])
  values = List.filled_by(words.size, at => {
    ("{initial(at)}{samples.spell(words[at])}", casing.apply(loss.apply(initial(at), words[at])))
  })

  shape.expect_no(values)
}

test "text that only changed case means maybe" (others: Words, casing: Casing, shape: Shape) {
  words = [copy victim] + others.map(word => copy word[..])
  olds = List.filled_by(words.size, at => "x{initial(at)}{samples.spell(words[at])}")
  expect shape.verdict(olds.map(text => (copy text, casing.apply(text))))
    == if casing is :kept { :yes } else { :maybe }
}

type Thousandths = Int where 0 <= it <= 99_999
type Amounts = List<(Thousandths, Bool)> where it.size <= 6
type Places = Int where 0 <= it <= 2

// The first two can't be rounded without loss, and it takes two to confirm a factor. All are far
// enough apart to stay distinct.
fn figures(others: Amounts) -> List<Figure> {
  [Figure { digits: 12_347, places: 3 }, Figure { digits: 71_829, places: 3 }]
    + List.filled_by(others.size, at => {
      (thousandths, is_debt) = others[at]
      Figure {
        digits: ((at + 1) * 200_000 + thousandths) * if is_debt { -1 } else { 1 },
        places: 3,
      }
    })
}

test "numbers that were rounded or cut mean no" (
  others: Amounts,
  places: Places,
  is_cut: Bool,
  is_scaled: Bool,
  symbol: Bool,
  shape: Shape,
) {
  values = figures(others).map(figure => {
    scaled = if is_scaled { Figure { ..figure, places: 4 } } else { figure }
    short = if is_cut { scaled.cut(places) } else { scaled.rounded(places) }
    ("{if symbol { "$" } else { "" }}{figure.write()}", short.write())
  })

  shape.expect_no(values)
}

test "numbers that gained zeros or a decimal comma mean yes, if an old one shows the mark" (
  others: Amounts,
  has_comma: Bool,
  shape: Shape,
) {
  values = figures(others).map(figure => {
    longer = Figure { digits: figure.digits * 10, places: 4 }
    (figure.write(), longer.write(if has_comma { "," } else { "." }))
  })

  // The point in 1234.567 can't group thousands, but the one in 12.347 could.
  is_shown = figures(others).any(figure => figure.digits.abs() >= 1_000_000)
  expect shape.verdict(values) == if is_shown { :yes } else { :maybe }
  expect shape.verdict(values + [("0.375", if has_comma { "0,3750" } else { "0.3750" })]) == :yes
}

test "a changed number that either mark can read means maybe, unless an old value shows the mark" (
  others: Amounts,
  is_grouped: Bool,
  is_shown: Bool,
  is_changed: Bool,
  shape: Shape,
) {
  symbol = sim.one_of(["", "€"])
  var values = figures(others).filter(figure => figure.digits.abs() < 1_000_000).map(figure => {
    before = figure.write(if is_grouped { "," } else { "." })
    after = if not is_changed {
      copy before
    } else if is_grouped {
      "{figure.digits}"
    } else {
      "{before}0"
    }

    (before + symbol, after + symbol)
  })

  // Neither a whole number nor a new value says anything about the old mark.
  values.push(("7", "7.0"))
  if is_shown {
    witness = sim.one_of(["12.50", "0.375", "1,200,000"])
    values.push((witness, witness))
  }

  expect shape.verdict(values) == if is_changed and not is_shown { :maybe } else { :yes }
}

type Whens = List<When> where it.size <= 6
type DateLoss = swapped | swapped_up_to_12 | time(Detail) | zone | century

// The first shows the order of day and month, and the second can be swapped. Each has a day of its
// own, which isn't that of another when it's swapped.
fn whens(others: [When]) -> List<When> {
  var all: List<When> = [
    When {
      year: 1999,
      month: 12,
      day: 25,
      hour: 9,
      minute: 5,
      second: 7,
      millisecond: 250,
      zone_hours: 2,
    },
    When { year: 2000, month: 3, day: 4, hour: 17, zone_hours: 1 },
  ]

  for other in others {
    is_taken = all.any(when => {
      when.year == other.year and when.month + when.day == other.month + other.day
    })

    if other.day <= 28 and not is_taken { all.push(other) }
  }

  all
}

test "dates that were swapped, or lost their time, zone or century, mean no" (
  others: Whens,
  loss: DateLoss,
  layouts: (Layout, Layout),
  shape: Shape,
) {
  if loss is :time(:milliseconds) { return }  // That's all of the time.
  before = Style { layout: layouts.0, detail: :milliseconds, has_zone: loss is :zone }
  kept = Style { ..before, layout: layouts.1 }
  values = whens(others).map(when => {
    after = match loss {
      // Swapping every day and month in another layout would just write the opposite order.
      :swapped => Style { ..kept, layout: :year_first, is_swapped: true }
      :swapped_up_to_12 => Style { ..kept, is_swapped: when.day <= 12 }
      :time(detail) => Style { ..kept, detail }
      :zone => Style { ..kept, has_zone: false }
      :century => Style {
        ..kept,
        layout: if layouts.1 is :year_first { :day_first } else { layouts.1 },
        has_century: false,
      }
    }

    (before.write(when), after.write(when))
  })

  shape.expect_no(values)
}

test "dates in another layout mean yes, or maybe if day and month changed places" (
  others: Whens,
  layouts: (Layout, Layout),
  detail: Detail,
  has_zone: Bool,
  shape: Shape,
) {
  before = Style { layout: layouts.0, detail, has_zone }
  after = Style { ..before, layout: layouts.1 }
  is_reordered = layouts is (:day_first, :month_first) | (:month_first, :day_first)
  expect shape.verdict(whens(others).map(when => (before.write(when), after.write(when))))
    == if is_reordered { :maybe } else { :yes }
}

type Count = seconds | milliseconds | spreadsheet_days

fn Count.write(self, date: time.Date) -> Text {
  match self {
    :seconds => "{date.day_number() * 86_400}"
    :milliseconds => "{date.day_number() * 86_400_000}"
    :spreadsheet_days => "{date.day_number() + 25_569}"
  }
}

test "dates that could be read either way mean maybe, whatever the other export has" (
  others: Whens,
  is_day_first: Bool,
  count: Count?,
  is_old: Bool,
  shape: Shape,
) {
  unclear = Style { layout: if is_day_first { :day_first } else { :month_first } }
  values = whens(others).filter(when => when.day <= 12).map(when => {
    date = time.Date.of(when.year, when.month, when.day) else panic("every month has 12 days")
    clear = count?.write(date) else Style {}.write(when)
    if is_old { (unclear.write(when), clear) } else { (clear, unclear.write(when)) }
  })

  expect shape.verdict(values) == :maybe
}

// A date whose day could be its month, with the way that each export writes it.
data Unclear {
  month: samples.Month,
  day: samples.Month,
  is_year_first: (Bool, Bool),
  is_late: Bool,
}

type Unclears = List<Unclear> where it.size <= 6

// A late time is on the next day in the new export's zone, which may be the 13th.
fn Unclear.write(self, at: Int, layout: Layout) -> (Text, Text) {
  before = When {
    year: 2000,
    month: @month,
    day: @day,
    hour: if @is_late { 23 } else { 9 },
    minute: at,
  }

  after = if @is_late { When { ..before, day: @day + 1, hour: 0, zone_hours: 1 } } else { before }
  styles = [@is_year_first.0, @is_year_first.1].map(is_year_first => Style {
    layout: if is_year_first { :year_first } else { layout },
    detail: :minutes,
    has_zone: true,
  })

  (styles[0].write(before), styles[1].write(after))
}

// Whether it would be another migration, if its day and month were read the other way around.
fn Unclear.needs_order(self) -> Bool {
  match @is_year_first {
    (true, true) => false
    (false, false) => @is_late
    (false, true) => @day != @month
    (true, false) => @day + Int(@is_late) != @month
  }
}

test "the right dates mean maybe if they need an order that no value shows, in any mix of layouts" (
  dates: Unclears,
  is_day_first: Bool,
  shape: Shape,
) {
  layout: Layout = if is_day_first { :day_first } else { :month_first }
  left_alone = Unclear { month: 5, day: 1, is_year_first: (false, false), is_late: false }
  all = [left_alone] + dates
  is_shown = all.any(date => date.is_late and date.day == 12 and not date.is_year_first.1)
  expect shape.verdict(List.filled_by(all.size, at => all[at].write(at, layout)))
    == if all.any(date => date.needs_order()) and not is_shown { :maybe } else { :yes }
}

test "times that became Unix seconds mean yes, and the reverse maybe, even if one spells a date" (
  spelled: When,
  is_old: Bool,
  shape: Shape,
) {
  lookalike = (spelled.year * 100 + spelled.month) * 100 + spelled.day
  values = [lookalike, -86_399, 1_577_923_201].map(seconds => {
    (written, count) = ("{Moment.from_seconds(seconds)}", "{seconds}")
    if is_old { (count, written) } else { (written, count) }
  })

  expect shape.verdict(values) == if is_old { :maybe } else { :yes }
}

test "whole numbers that became dates mean maybe" (
  days: List<u16>,
  count: Count,
  layout: Layout,
  shape: Shape,
) {
  // The first is the 25th of a month, which shows the order.
  values = Set.of([24] + days.first_items(6).map(day => Int(day) - 25_569)).map(day => {
    date = time.Date.from_day_number(day)
    written = match layout {
      :year_first => "{date.year}-{date.month}-{date.day}"
      :day_first => "{date.day}/{date.month}/{date.year}"
      :month_first => "{date.month}/{date.day}/{date.year}"
    }

    (count.write(date), written)
  })

  expect shape.verdict(values) == :maybe
}

test "accents that became anything else mean no" (
  others: Words,
  stand_in: Word,
  casing: Casing,
  shape: Shape,
) {
  words = [copy victim] + others.map(word => copy word[..])
  shape.expect_no(List.filled_by(words.size, at => {
    text = "name{at}{samples.spell(words[at])}"
    (copy text, casing.apply(text.replace("é", "?{samples.spell(stand_in)}")))
  }))
}

test "one date that became any other means no" (others: Whens, wrong: When, shape: Shape) {
  var values = whens(others).map(when => (Style {}.write(when), Style {}.write(when)))
  values[0].1 = Style { detail: :minutes }.write(When { ..wrong, minute: 30 })
  shape.expect_no(values)
}

test "amounts that were rounded under any unit mean no" (
  others: Amounts,
  places: Places,
  had_unit: Bool,
  shape: Shape,
) {
  style = sim.one_of(["USD #", "# kg", "R$#"])
  shape.expect_no(figures(others).map(figure => {
    before = if had_unit { style.replace("#", figure.write()) } else { figure.write() }
    (before, style.replace("#", figure.rounded(places).write()))
  }))
}

test "a column that has no values left means no" (word: Word, repeats: Repeats, has_null: Bool) {
  var values: List<(Text, Text)> = [("*{samples.spell(word)}", sim.one_of(["", "NULL", "NaN"]))]
  if has_null { values.push(("null", "null")) }
  expect Shape { repeats, blanks: :absent }.verdict(values) == :no
}

test "a year that comes first and lost its century means no" (
  others: Whens,
  is_one_century: Bool,
  detail: Detail,
  shape: Shape,
) {
  separator = sim.one_of(["-", "/", ""])
  shape.expect_no(whens(others).map(when => {
    dated = Style { detail }.write(when).replace("-", separator)
    text = if is_one_century { "19{dated[2..]}" } else { dated }
    (copy text, copy text[2..])
  }))
}

type Cents = Int where 0 <= it <= 99
type Prices = List<(Cents, Bool)> where it.size <= 6

// Returns prices with distinct digits, each with whether it's to be converted. The first is, and
// the next two aren't. It takes three to show an unusual factor.
fn prices(others: Prices) -> List<(Figure, Bool)> {
  [999, 425, 730].map(digits => (Figure { digits, places: 2 }, digits == 999))
    + List.filled_by(others.size, at => {
      (Figure { digits: 1100 + at * 100 + others[at].0, places: 2 }, others[at].1)
    })
}

type Conversion = cents | padded_cents | tenth | tripled | negated | minus_last | tier

fn Conversion.write(self, price: Figure, mark: Str) -> Text {
  match self {
    :cents => "{price.digits}"
    :padded_cents => price.digits.zero_pad(6)
    :tenth => Figure { ..price, places: 3 }.write(mark)
    :tripled => Figure { ..price, digits: price.digits * 3 }.write(mark)
    :negated => "-{price.write(mark)}"
    :minus_last => "{price.write(mark)}-"
    // 9.99 gets 0. Tiers that rose with the prices could be taken for rounded quotients.
    :tier => "{(999 - price.digits).floor_mod(5000)}"
  }
}

fn Conversion.apply(self, all: [(Figure, Bool)]) -> List<(Text, Text)> {
  mark = sim.one_of([".", ","])
  all.map(((price, is_converted)) => {
    (price.write(mark), if is_converted { @write(price, mark) } else { price.write(mark) })
  })
}

test "prices of which only some became other numbers mean no" (
  others: Prices,
  conversion: Conversion,
  shape: Shape,
) {
  expect shape.verdict(conversion.apply(prices(others))) == :no
}

test "recurring prices that were all scaled, negated or made tiers mean maybe" (
  others: Prices,
  conversion: Conversion,
  blanks: Blanks,
) {
  values = conversion.apply(prices(others).map(((price, _)) => (price, true)))
  expect Shape { repeats: 2, blanks }.verdict(values) == :maybe
}

test "prices of which only some were converted mean no, under a unit or beside a recoding" (
  others: Prices,
  conversion: Conversion,
  has_recoding: Bool,
  shape: Shape,
) {
  styles = ["#", "USD #", "# kr"]
  (old_style, new_style) = (sim.one_of(styles), sim.one_of(styles))
  var values = conversion.apply(prices(others)).map(((before, after)) => {
    (old_style.replace("#", before), new_style.replace("#", after))
  })

  if has_recoding {
    values.push(sim.one_of<(Text, Text)>([("unknown", "TBD"), ("5", "7")]))
  }

  expect shape.verdict(values) == :no
}

test "amounts with as many decimals that all lost just their mark mean maybe" (
  others: Prices,
  has_units: Bool,
  is_reversed: Bool,
  shape: Shape,
) {
  (mark, symbol, places) = (sim.one_of([".", ","]), sim.one_of(["", "€"]), sim.one_of([2, 3]))
  var all =
    Set.of([50, -75] + others.map(((cents, is_debt)) => if is_debt { -cents } else { cents }))
  if has_units { all.extend([-1225, 7000, 10_310]) }
  values = all.map(digits => {
    after = Figure { digits: if is_reversed { -digits } else { digits }, places }
    (Figure { digits, places }.write(mark) + symbol, after.write("") + symbol)
  })

  expect shape.verdict(values) == :maybe
}
