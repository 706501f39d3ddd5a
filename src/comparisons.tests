import csv
import sim
import ./fixtures { compare_column }
import ./numbers { Number }
import ./text_edits

fn compare_texts(before: Str, after: Str, hints: Hints = Hints {}) -> Comparison {
  compare(exports.parse(before), exports.parse(after), hints)
}

fn verdict_on(after: Str) -> Verdict {
  compare_texts("id,name,fee,spare\n1,Ann,1.50,\n2,Bob,20,\n3,Cy,7,\n", after).verdict()
}

test "new headings, order, notation and columns still mean yes" {
  expect verdict_on("cost,who,key,extra\n7,Cy,3,a\n1.5,Ann,1,b\n20.0,Bob,2,c\n") == :yes
}

test "an explained change, an added row or a misplaced column means maybe" {
  expect verdict_on("id,name,fee\n1,Ann,150\n2,Bob,2000\n3,Cy,700\n") == :maybe
  expect verdict_on("id,name,fee\n1,Ann,1.50\n2,Bob,20\n3,Cy,7\n4,Di,1\n") == :maybe
  expect verdict_on("id,fee,name\n1,Ann,1.50\n2,Bob,20\n3,Cy,7\n") == :maybe
}

test "any loss means no" {
  after = each(
    "id,name,fee\n1,Ann,1.50\n2,Bob,20\n",
    "id,name,fee\n1,Ann,1.50\n2,Bob,20\n3,Cy,7\n3,Cy,7\n",
    "id,name,fee\n1,Ann,1.50\n2,Bob,20\n3,Cy,7\n,Di,1\n",
    "id,name\n1,Ann\n2,Bob\n3,Cy\n",
    "id,name,fee\n1,Ann,2\n2,Bob,20\n3,Cy,7\n",
    "id,name,fee\n1,Ann,1.50\n2,Rob,20\n3,Cy,7\n",
    "id,name,fee\n",
  )
  expect verdict_on(after) == :no
}

test "thousands that were left alone under a new decimal mark mean no" {
  before = "id;fee\n1;7,25\n2;8,5\n3;9,75\n4;1.000\n5;2.000\n"
  expect compare_texts(before, before.replace(",", ".")).verdict() == :no
}

const first_columns = ColumnPair { before: 0, after: 0 }

type Row = u8 where it < 30

test "changing any one cell is never called a success" (row: Row, column: u8, value: Text) {
  if value.has(0) { return }  // The reader refuses these.
  var rows = List.filled_by(30, at => [
    "{at}",
    "name{fixtures.scatter(at, 1, 9)}",
    "2020-{at % 12 + 1}-{at % 28 + 1}",
    "{at * 7}.5",
    "",
  ])
  before = table_of(rows)
  changed = "{value}x"  // The letter keeps it from being another spelling of the same value.
  rows[row][column % 5] = changed
  expect compare(before, table_of(rows)).verdict() != :yes
}

fn table_of(rows: [[Text; 5]], headings: [Text; 5] = ["a", "b", "c", "d", "e"]) -> Export {
  var writer = csv.Writer.for_programs(',')
  writer.write_row(headings)
  for row in rows { writer.write_row(row) }
  exports.parse(writer.take_text())
}

table Value | text: Str {
  blank     | ""
  null      | "NULL"
  one       | "1"
  padded    | "01"
  half      | "1.5"
  cents     | "150"
  word      | "a"
  loud      | " A"
  day       | "1/2/2020"
  swapped   | "2020-01-02"
}

fn texts_of(row: [Value; 5]) -> [Text; 5] {
  [row[0].text, row[1].text, row[2].text, row[3].text, row[4].text]
}

test "an export agrees with itself" (values: List<(Value, Value, Value, Value)>) {
  rows = List.filled_by(values.size, at => {
    (a, b, c, d) = values[at]
    ["k{at}", "{a.text}", "{b.text}", "{c.text}", "{d.text}"]
  })

  export = table_of(rows)
  expect compare(export, export).verdict() == if rows.is_empty() { :maybe } else { :yes }
}

type Place = Int where 0 <= it < 5

fn swapped(take row: [Text; 5], places: (Place, Place)) -> [Text; 5] {
  row.swap(places.0, places.1)
  row
}

test "columns that moved with their headings mean yes" (
  values: List<(Value, Value)>,
  places: (Place, Place),
  has_id: Bool,
) {
  if values.is_empty() { return }
  headings: [Text; 5] = [if has_id { "id" } else { "a" }, "copy", "rank", "d", "e"]
  rows = List.filled_by(values.size, at => {
    ["{at + 1}", "{at + 1}", "{values.size - at}", "{values[at].0.text}", "{values[at].1.text}"]
  })

  after = table_of(rows.map(row => swapped(row, places)), swapped(headings, places))
  expect compare(table_of(rows, headings), after).verdict() == :yes
}

test "values that moved under another of the headings never mean yes" (places: (Place, Place)) {
  headings: [Text; 5] = ["id", "fee", "Fee", "fee %", "name"]
  rows = List.filled_by(8, at => ["{at}", "{at + 10}", "{at}.5", "{at * 3}%", "n{at}"])
  after = table_of(rows.map(row => swapped(row, places)), headings)
  expect compare(table_of(rows, headings), after).verdict()
    == if places.0 == places.1 { :yes } else { :maybe }
}

test "alike columns that moved with their alike headings mean yes" (
  places: (Place, Place),
  value: Value,
) {
  headings: [Text; 5] = ["id", "fee", "Fee", "fee %", "FEE"]
  rows = List.filled_by(8, at => ["k{at}", "{value.text}", "{value.text}", "{at}", "{at}"])
  after = table_of(rows.map(row => swapped(row, places)), swapped(headings, places))
  expect compare(table_of(rows, headings), after).verdict() == :yes
}

// How a new system might respell every heading.
type Respelling = lower | upper | snake | squashed

fn Respelling.apply(self, heading: Str) -> Text {
  match self {
    :lower => heading.lower_ascii()
    :upper => heading.upper_ascii()
    :snake => heading.lower_ascii().replace(" ", "_")
    :squashed => heading.replace(" ", "")
  }
}

test "under respelled headings, values mean yes just if they stayed with theirs" (
  respelling: Respelling,
  moved: (Place, Place),
  places: (Place, Place),
  spells_out: Bool,
) {
  olds = sim.one_of<[Text; 5]>([
    ["Id", "Net Fee", "Net Fee %", "Net Fee ($)", "Net Fee (€)"],
    ["Id", "Q1_1", "Q11", "Q1.1", "Q11 %"],
  ])
  var news = copy olds
  for edit heading in news {
    heading = respelling.apply(if spells_out { heading.replace("%", "pct") } else { copy heading })
  }

  rows = List.filled_by(8, at => ["{at}", "{at + 10}", "{at}.5", "{at * 3}%", "n{at}"])
  after = table_of(rows.map(row => swapped(swapped(row, moved), places)), swapped(news, places))
  expect compare(table_of(rows, olds), after).verdict()
    == if moved.0 == moved.1 { :yes } else { :maybe }
}

test "any two exports can be compared" (
  first: List<[Value; 5]>,
  second: List<[Value; 5]>,
  is_keyed: Bool,
) {
  before = table_of(first.map(row => texts_of(row)))
  after = table_of(second.map(row => texts_of(row)))
  result = compare(before, after, Hints {
    key: if is_keyed { [first_columns] } else { [] },
  }) catch NoKey(_) {
    return
  }

  olds = result.findings.flat_map(finding => finding.columns.before)
  news = result.findings.flat_map(finding => finding.columns.after)
  expect Set.of(olds).size == olds.size and Set.of(news).size == news.size
}

type Places = Int where 0 <= it <= 3
type Digits = Int where 1 <= it <= 999_999

data Balance { digits: Digits, places: Places, is_debt: Bool }

type Balances = List<Balance> where it.size <= 8

fn Balance.size(self) -> Number { Number.of(@digits, -@places) }

fn Balance.number(self) -> Number {
  if @is_debt { @size().negated() } else { @size() }
}

// Leaves out repeated digits, since a collapse would make the answer no by itself.
fn distinct(balances: [Balance]) -> List<Balance> {
  balances
    .group_by(balance => Number.of(balance.digits).reduced().digits)
    .map((_, alike) => alike[0])
}

type Notation = plain | grouped | accounting | dollars | decimal_comma

fn Notation.write(self, number: Number) -> Text {
  plain = "{number}".replace(",", "")
  match self {
    :plain => plain
    :grouped => "{number}"
    :accounting => if plain.strip_prefix("-") is some(size) { "({size})" } else { plain }
    :dollars => "${number}".replace("$-", "-$")
    :decimal_comma => plain.replace(".", ",")
  }
}

// What else a migration might do to the text of an amount.
type Dressing = bare | stripped | padded | plus | currency | coded | unit | hundredfold

fn Dressing.apply(self, text: Str) -> Text {
  match self {
    :bare => text
    :stripped => text_edits.without_punctuation(text)
    :padded => text_edits.without_punctuation(text).pad_start(12, '0')
    :plus => "+{text}"
    :currency => "USD {text}"
    :coded => "X1-{text_edits.without_punctuation(text)}"
    :unit => "{text} net"
    :hundredfold => "{text}00"
  }
}

// Values that recur can be explained as recoded categories, whatever was done to them.
type Repeats = Int where 1 <= it <= 3

table Scale | digits: Int | exponent: Int {
  same      | 1           | 0
  cents     | 1           | 2
  thousands | 1           | -3
  taxed     | 12          | -1
}

fn Scale.apply(self, number: Number) -> Number { number.times(Number.of(@digits, @exponent)) }

fn with_a_debt_and_a_credit(others: [Balance]) -> List<Balance> {
  distinct(
    [
      Balance { digits: 1250, places: 2, is_debt: true },
      Balance { digits: 700, places: 2, is_debt: false },
    ] + copy others
  )
}

test "debts that became credits mean no, whatever else was done" (
  others: Balances,
  notation: Notation,
  scale: Scale,
  dressing: Dressing,
  repeats: Repeats,
) {
  values = with_a_debt_and_a_credit(others).map(balance => {
    (notation.write(balance.number()), dressing.apply(notation.write(scale.apply(balance.size()))))
  })

  expect compare_column(values, repeats).verdict() == :no
}

// Ways of writing a balance that the reader of numbers doesn't know. The # stands for its figures.
table Ledger  | debt: Str     | credit: Str {
  minus_last  | "#-"          | "#"
  true_minus  | "\u{2212}#"   | "#"
  dash        | "\u{2013} #"  | "#"
  signed      | "-#"          | "+#"
  zeros       | "-00#"        | "00#"
  spreadsheet | "$(#)"        | "$#"
  angles      | "<#>"         | "#"
  statement   | "# CR"        | "#"
  code_first  | "USD -#"      | "USD #"
  code_last   | "-# EUR"      | "# EUR"
  ringgit     | "-RM#"        | "RM#"
  kroner      | "(kr#)"       | "kr#"
  rand        | "R#-"         | "R#"
  zloty       | "\u{2212}zł#" | "zł#"
}

fn Ledger.write(self, balance: Balance, figures: Str) -> Text {
  (if balance.is_debt { @debt } else { @credit }).replace("#", figures)
}

test "debts that became credits mean no, however they were written" (
  others: Balances,
  ledger: Ledger,
  keeps_style: Bool,
  dressing: Dressing,
  repeats: Repeats,
) {
  values = with_a_debt_and_a_credit(others).map(balance => {
    figures = "{balance.size()}"
    after = if keeps_style { ledger.credit.replace("#", figures) } else { copy figures }
    (ledger.write(balance, figures), dressing.apply(after))
  })

  expect compare_column(values, repeats).verdict() == :no
}

test "debts that kept their sign in another style, or were all reversed, aren't said to lose it" (
  others: Balances,
  ledgers: (Ledger, Ledger),
  is_reversed: Bool,
  repeats: Repeats,
) {
  values = with_a_debt_and_a_credit(others).map(balance => {
    figures = "{balance.size()}"
    after = Balance { ..balance, is_debt: balance.is_debt != is_reversed }
    (ledgers.0.write(balance, figures), ledgers.1.write(after, figures))
  })

  expect compare_column(values, repeats).findings.all(found => found.audit.lost_signs.is_empty())
}

test "the same debts lose their sign, whether or not a space follows the currency" (
  others: Balances,
  is_lost: [Bool; 10],
  dressing: Dressing,
  repeats: Repeats,
) {
  (debt, currency) = (sim.one_of(["-#", "(#)", "#-"]), sim.one_of(["R", "kr", "USD"]))
  balances = with_a_debt_and_a_credit(others)
  lost = [" ", ""].map(space => {
    values = List.filled_by(balances.size, at => {
      size = "{currency}{space}{balances[at].size()}"
      before = if balances[at].is_debt { debt.replace("#", size) } else { copy size }
      (copy before, dressing.apply(if is_lost[at] { size } else { before }))
    })

    compare_column(values, repeats).findings[1].audit.lost_signs
  })

  expect lost[0] == lost[1]
}

test "codes that lost a hyphen aren't debts" {
  codes = each(["C-12", "C-13", "7"], ["12-A", "13-A", "7"], ["12,-", "13,-", "7"])
  values = List.filled_by(3, at => (copy codes[at], copy ["12", "13", "7"][at]))
  expect compare_column(values, 1).verdict() == :maybe
}

test "amounts that grew by different factors without their mark mean no" (
  others: Balances,
  notation: Notation,
  drops_zeros: Bool,
  dressing: Dressing,
  repeats: Repeats,
) {
  balances = distinct(
    [
      Balance { digits: 125, places: 1, is_debt: false },
      Balance { digits: 75, places: 2, is_debt: false },
    ] + others
  )
  values = balances.map(balance => {
    before = notation.write(balance.number())
    after = if drops_zeros {
      notation.write(Balance { ..balance, places: 0 }.number())
    } else {
      before.replace(if notation is :decimal_comma { "," } else { "." }, "")
    }

    (before, dressing.apply(after))
  })

  expect compare_column(values, repeats).verdict() == :no
}

type Power = Int where -3 <= it <= 3

test "amounts that were only scaled, reversed or written another way never mean no" (
  others: Balances,
  notations: (Notation, Notation),
  power: Power,
  is_reversed: Bool,
  repeats: Repeats,
) {
  balances = distinct(
    [
      Balance { digits: 12_345, places: 1, is_debt: true },
      Balance { digits: 75, places: 2, is_debt: others.size % 2 == 0 },
    ] + others
  )
  values = balances.map(balance => {
    scaled = balance.number().times(Number.of(if is_reversed { -1 } else { 1 }, power))
    (notations.0.write(balance.number()), notations.1.write(scaled))
  })

  expect compare_column(values, repeats).verdict() != :no
}

test "a spoiled name, date or amount isn't a new code, just because it recurs" {
  values = each<List<(Text, Text)>>(
    [("Łódź Kaliska", "????d?? Kaliska"), ("Zürich", "Z??rich"), ("Paris", "Paris")],
    [("SÃO PAULO", "SÃ\u{83}O PAULO"), ("Paris", "Paris")],
    [("2020-01-25 15:00", "2020-01-25 03:00"), ("2020-01-26 09:00", "2020-01-26 09:00")],
    [("1.26", "USD 1.3"), ("7.04", "USD 7.0"), ("30.11", "USD 30.1")],
  )
  expect compare_column(values, 3).verdict() == :no
}

test "names, dates and rates may still become codes" {
  values = each<List<(Text, Text)>>(
    [("München", "Munich"), ("Zürich", "ZRH"), ("是", "Y")],
    [("Zürich", "Zu\u{308}rich"), ("Genève", "GENÈVE"), ("Bern", "BE")],
    [("2020-01-25", "winter"), ("9999-12-31", "open")],
    [("0.19", "1"), ("0.07", "2")],
    [("12.50-", "-12.5"), ("7.25", "7.25")],
  )
  expect compare_column(values, 3).verdict() == :maybe
}

test "a ledger that marks both of its sides, and lost the marks, means no" (
  others: Balances,
  dressing: Dressing,
  repeats: Repeats,
) {
  (debt, credit) = each((" CR", " DR"), ("dr", "cr"))
  values = with_a_debt_and_a_credit(others).map(balance => {
    figures = "{balance.size()}"
    ("{figures}{if balance.is_debt { debt } else { credit }}", dressing.apply(figures))
  })

  expect compare_column(values, repeats).verdict() == :no
}

test "half-converted prices aren't passed over for a new column of codes that follows them" {
  (kinds, heading) = (each(2, 4), each("price", "amount"))
  prices = ["9.99", "19.99", "4.25", "49.50"]
  before = fixtures.export("id,price", 40, at => "{at},{prices[at % kinds]}")
  after = fixtures.export("id,sku,{heading}", 40, at => {
    kind = at % kinds
    "{at},{["a", "b", "c", "d"][kind]},{if kind == 1 { "-" } else { "" }}{prices[kind]}"
  })

  found = compare(before, after)
  expect found.findings[1].columns == Link { before: [1], after: [2] }
  expect found.verdict() == :no
}
