import csv
import sim
import ./fixtures { compare_column }

fn compare_texts(before: Str, after: Str, hints: Hints = Hints {}) -> Comparison {
  compare(exports.parse(before), exports.parse(after), hints)
}

fn verdict_on(after: Str) -> Verdict {
  compare_texts("id,name,fee,spare\n1,Ann,1.50,\n2,Bob,20,\n3,Cy,7,\n", after).verdict()
}

test "new headings, order, notation and columns still mean yes" {
  expect verdict_on("cost,who,key,extra\n7,Cy,3,a\n1.5,Ann,1,b\n20.0,Bob,2,c\n") == :yes
}

test "an explained change, an added row or a misplaced column means maybe" {
  expect verdict_on("id,name,fee\n1,Ann,150\n2,Bob,2000\n3,Cy,700\n") == :maybe
  expect verdict_on("id,name,fee\n1,Ann,1.50\n2,Bob,20\n3,Cy,7\n4,Di,1\n") == :maybe
  expect verdict_on("id,fee,name\n1,Ann,1.50\n2,Bob,20\n3,Cy,7\n") == :maybe
}

test "any loss means no" {
  after = each(
    "id,name,fee\n1,Ann,1.50\n2,Bob,20\n",
    "id,name,fee\n1,Ann,1.50\n2,Bob,20\n3,Cy,7\n3,Cy,7\n",
    "id,name,fee\n1,Ann,1.50\n2,Bob,20\n3,Cy,7\n,Di,1\n",
    "id,name\n1,Ann\n2,Bob\n3,Cy\n",
    "id,name,fee\n1,Ann,2\n2,Bob,20\n3,Cy,7\n",
    "id,name,fee\n1,Ann,1.50\n2,Rob,20\n3,Cy,7\n",
    "id,name,fee\n",
  )
  expect verdict_on(after) == :no
}

test "thousands that were left alone under a new decimal mark mean no" {
  before = "id;fee\n1;7,25\n2;8,5\n3;9,75\n4;1.000\n5;2.000\n"
  expect compare_texts(before, before.replace(",", ".")).verdict() == :no
}

const first_columns = ColumnPair { before: 0, after: 0 }

type Row = u8 where it < 30

test "changing any one cell is never called a success" (row: Row, column: u8, value: Text) {
  if value.has(0) { return }  // The reader refuses these.
  var rows = List.filled_by(30, at => [
    "{at}",
    "name{fixtures.scatter(at, 1, 9)}",
    "2020-{at % 12 + 1}-{at % 28 + 1}",
    "{at * 7}.5",
    "",
  ])
  before = table_of(rows)
  changed = "{value}x"  // The letter keeps it from being another spelling of the same value.
  rows[row][column % 5] = changed
  expect compare(before, table_of(rows)).verdict() != :yes
}

fn table_of(rows: [[Text; 5]], headings: [Text; 5] = ["a", "b", "c", "d", "e"]) -> Export {
  var writer = csv.Writer.for_programs(',')
  writer.write_row(headings)
  for row in rows { writer.write_row(row) }
  exports.parse(writer.take_text())
}

table Value | text: Str {
  blank     | ""
  null      | "NULL"
  one       | "1"
  padded    | "01"
  half      | "1.5"
  cents     | "150"
  word      | "a"
  loud      | " A"
  day       | "1/2/2020"
  swapped   | "2020-01-02"
}

fn texts_of(row: [Value; 5]) -> [Text; 5] {
  [row[0].text, row[1].text, row[2].text, row[3].text, row[4].text]
}

test "an export agrees with itself" (values: List<(Value, Value, Value, Value)>) {
  rows = List.filled_by(values.size, at => {
    (a, b, c, d) = values[at]
    ["k{at}", "{a.text}", "{b.text}", "{c.text}", "{d.text}"]
  })

  export = table_of(rows)
  expect compare(export, export).verdict() == if rows.is_empty() { :maybe } else { :yes }
}

type Place = Int where 0 <= it < 5

fn swapped(take row: [Text; 5], places: (Place, Place)) -> [Text; 5] {
  row.swap(places.0, places.1)
  row
}

test "columns that moved with their headings mean yes" (
  values: List<(Value, Value)>,
  places: (Place, Place),
  has_id: Bool,
) {
  if values.is_empty() { return }
  headings: [Text; 5] = [if has_id { "id" } else { "a" }, "copy", "rank", "d", "e"]
  rows = List.filled_by(values.size, at => {
    ["{at + 1}", "{at + 1}", "{values.size - at}", "{values[at].0.text}", "{values[at].1.text}"]
  })

  after = table_of(rows.map(row => swapped(row, places)), swapped(headings, places))
  expect compare(table_of(rows, headings), after).verdict() == :yes
}

test "values that moved under another of the headings never mean yes" (places: (Place, Place)) {
  headings: [Text; 5] = ["id", "fee", "Fee", "fee %", "name"]
  rows = List.filled_by(8, at => ["{at}", "{at + 10}", "{at}.5", "{at * 3}%", "n{at}"])
  after = table_of(rows.map(row => swapped(row, places)), headings)
  expect compare(table_of(rows, headings), after).verdict()
    == if places.0 == places.1 { :yes } else { :maybe }
}

test "alike columns that moved with their alike headings mean yes" (
  places: (Place, Place),
  value: Value,
) {
  headings: [Text; 5] = ["id", "fee", "Fee", "fee %", "FEE"]
  rows = List.filled_by(8, at => ["k{at}", "{value.text}", "{value.text}", "{at}", "{at}"])
  after = table_of(rows.map(row => swapped(row, places)), swapped(headings, places))
  expect compare(table_of(rows, headings), after).verdict() == :yes
}

// How a new system might respell every heading.
type Respelling = lower | upper | snake | squashed

fn Respelling.apply(self, heading: Str) -> Text {
  match self {
    :lower => heading.lower_ascii()
    :upper => heading.upper_ascii()
    :snake => heading.lower_ascii().replace(" ", "_")
    :squashed => heading.replace(" ", "")
  }
}

test "under respelled headings, values mean yes just if they stayed with theirs" (
  respelling: Respelling,
  moved: (Place, Place),
  places: (Place, Place),
  spells_out: Bool,
) {
  olds = sim.one_of<[Text; 5]>([
    ["Id", "Net Fee", "Net Fee %", "Net Fee ($)", "Net Fee (€)"],
    ["Id", "Q1_1", "Q11", "Q1.1", "Q11 %"],
  ])
  var news = copy olds
  for edit heading in news {
    heading = respelling.apply(if spells_out { heading.replace("%", "pct") } else { copy heading })
  }

  rows = List.filled_by(8, at => ["{at}", "{at + 10}", "{at}.5", "{at * 3}%", "n{at}"])
  after = table_of(rows.map(row => swapped(swapped(row, moved), places)), swapped(news, places))
  expect compare(table_of(rows, olds), after).verdict()
    == if moved.0 == moved.1 { :yes } else { :maybe }
}

test "any two exports can be compared" (
  first: List<[Value; 5]>,
  second: List<[Value; 5]>,
  is_keyed: Bool,
) {
  before = table_of(first.map(row => texts_of(row)))
  after = table_of(second.map(row => texts_of(row)))
  result = compare(before, after, Hints {
    key: if is_keyed { [first_columns] } else { [] },
  }) catch NoKey(_) {
    return
  }

  olds = result.findings.flat_map(finding => finding.columns.before)
  news = result.findings.flat_map(finding => finding.columns.after)
  expect Set.of(olds).size == olds.size and Set.of(news).size == news.size
}

test "a spoiled name, date or amount isn't a new code, just because it recurs" {
  values = each<List<(Text, Text)>>(
    [("Łódź Kaliska", "????d?? Kaliska"), ("Zürich", "Z??rich"), ("Paris", "Paris")],
    [("SÃO PAULO", "SÃ\u{83}O PAULO"), ("Paris", "Paris")],
    [("2020-01-25 15:00", "2020-01-25 03:00"), ("2020-01-26 09:00", "2020-01-26 09:00")],
    [("1.26", "USD 1.3"), ("7.04", "USD 7.0"), ("30.11", "USD 30.1")],
  )
  expect compare_column(values, 3).verdict() == :no
}

test "names, dates and rates may still become codes" {
  values = each<List<(Text, Text)>>(
    [("München", "Munich"), ("Zürich", "ZRH"), ("是", "Y")],
    [("Zürich", "Zu\u{308}rich"), ("Genève", "GENÈVE"), ("Bern", "BE")],
    [("2020-01-25", "winter"), ("9999-12-31", "open")],
    [("0.19", "1"), ("0.07", "2")],
    [("12.50-", "-12.5"), ("7.25", "7.25")],
  )
  expect compare_column(values, 3).verdict() == :maybe
}

test "half-converted prices aren't passed over for a new column of codes that follows them" {
  (kinds, heading) = (each(2, 4), each("price", "amount"))
  prices = ["9.99", "19.99", "4.25", "49.50"]
  before = fixtures.export("id,price", 40, at => "{at},{prices[at % kinds]}")
  after = fixtures.export("id,sku,{heading}", 40, at => {
    kind = at % kinds
    "{at},{["a", "b", "c", "d"][kind]},{if kind == 1 { "-" } else { "" }}{prices[kind]}"
  })

  found = compare(before, after)
  expect found.findings[1].columns == Link { before: [1], after: [2] }
  expect found.verdict() == :no
}
