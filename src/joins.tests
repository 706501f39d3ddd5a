import ./comparisons
import ./fixtures { scatter }
import ./hints

// Compares two tables by their ids, and names each finding but the key's, and then what was lost.
fn outline(
  rows: Size,
  headings: (Str, Str),
  row: fn(Int) -> (Text, Text),
  pair: [Text] = [],
) -> List<Text> {
  before = fixtures.export("id;{headings.0}", rows, at => "{at};{row(at).0}")
  after = fixtures.export("id;{headings.1}", rows, at => "{at};{row(at).1}")
  found = comparisons.compare(before, after, hints.read(before, after, ["id"], pair))
  lines = found.findings[1..].map(finding => {
    olds = finding.columns.before.map(at => before.columns[at].heading).join("+")
    news = finding.columns.after.map(at => after.columns[at].heading).join("+")
    "{olds}={news} {finding.audit.health()}"
  })

  lines + found.dropped.map(at => "{before.columns[at].heading} lost")
}

// A word that looks unrelated to the row, and to that of any other stream.
fn word(row: Int, stream: Int) -> Text {
  List.filled_by(5, at => "{Char(u8(97 + scatter(row * 5 + at, stream, 26)))}").join("")
}

test "a part is taken from a damaged pair, even if it has just one value" {
  found = outline(500, ("street;flat", "address"), at => {
    street = word(at, 1)
    if at == 333 { ("{street};2b", "{street}, 2b") } else { ("{street};", street) }
  })

  expect found == ["street+flat=address intact"]
}

test "no column is taken from an intact pair, or from one that was named" {
  (kept, pair, health) =
    each<(Bool, List<Text>, Str)>((true, [], "intact"), (false, ["a=x"], "altered"))
  found = outline(20, ("a;b", "x;y"), at => {
    (a, b) = (word(at, 1), word(at, 2))
    ("{a};{b}", "{if kept { copy a } else { a.upper_ascii() }};{a} {b}")
  }, pair)

  expect found == ["a=x {health}", "b lost"]
}

test "no column is taken from the key" {
  expect outline(20, ("a", "x"), at => (word(at, 1), "{at}-{word(at, 1)}")) == ["a lost"]
}

test "a merge is sought only if some part would be lost" {
  found = outline(20, ("a;b", "x;y;z"), at => {
    (a, b) = (word(at, 1), word(at, 2))
    ("{a};{b}", "{a.upper_ascii()};{b.upper_ascii()};{a} {b}")
  })

  expect found == ["a=x altered", "b=y altered"]
}

test "a split is sought only if some part would be only in the new export" {
  found = outline(20, ("a;b;c", "x;y"), at => {
    (a, b) = (word(at, 1), word(at, 2))
    ("{a};{b};{a} {b}", "{a.upper_ascii()};{b.upper_ascii()}")
  })

  expect found == ["a=x altered", "b=y altered", "c lost"]
}

test "a column whose counterpart became a part is matched afresh" {
  found = outline(20, ("a;b;c", "x;y"), at => {
    (a, b) = (word(at, 1), word(at, 2))
    ("{a};{b};{if at < 2 { word(at, 3) } else { copy a }}", "{a.upper_ascii()};{a} {b}")
  })

  expect found == ["a+b=y intact", "c=x damaged"]
}

test "a whole stays with a counterpart that explains more rows than its parts do" {
  wrong = each(0, 1)
  found = outline(20, ("name", "loud;x;y"), at => {
    (a, b) = (word(at, 1), word(at, 2))
    ("{a} {b}", "{"{a} {b}".upper_ascii()};{a};{if at < wrong { "?" } else { b }}")
  })

  expect found == [if wrong == 0 { "name=x+y intact" } else { "name=loud altered" }]
}

test "parts that make two wholes are used once" {
  found = outline(20, ("a;b", "x;y"), at => {
    (a, b) = (word(at, 1), word(at, 2))
    ("{a};{b}", "{"{b}, {a}".upper_ascii()};{a} {b}")
  })

  expect found == ["a+b=y intact"]
}

test "two merges are told apart by a single row, or by none" {
  odd = each(777, -1)
  found = outline(1000, ("a;b;c;d", "x;y"), at => {
    (a, b) = (word(at, 1), word(at, 2))
    (c, d) = if at == odd { ("odd", "one") } else { (copy a, copy b) }
    ("{a};{b};{c};{d}", "{c} {d};{a} {b}")
  })

  expect found
    == if odd < 0 { ["a+b=x intact", "c+d=y intact"] } else { ["a+b=y intact", "c+d=x intact"] }
}

test "a merge stands where its leftmost part would, beside a split" {
  found = outline(20, ("a;kept;place;b", "x;y;z;kept"), at => {
    (a, b, c, d, kept) = (word(at, 1), word(at, 2), word(at, 3), word(at, 4), word(at, 5))
    ("{a};{kept};{c}/{d};{b}", "{d};{b} {a};{c};{kept}")
  })

  expect found == ["b+a=y intact", "kept=kept intact", "place=z+x intact"]
}

test "a lost column or a new one that never varies isn't a part, unless it shows" {
  expect outline(20, ("a;b", "x"), at => ("a{word(at, 1)};A", "a{word(at, 1)}".upper_ascii()))
    == ["a=x altered", "b lost"]
  expect outline(20, ("a", "x;y"), at => ("a{word(at, 1)}", "{"a{word(at, 1)}".upper_ascii()};A"))
    == ["a=x altered"]
  expect outline(20, ("a;b", "x"), at => ("{word(at, 1)};US", "US-{word(at, 1)}"))
    == ["b+a=x intact"]
}

test "parts with nothing between them are merged with a space that was dropped" {
  expect outline(20, ("a;b", "x"), at => ("{word(at, 1)};{at * 7}", "{word(at, 1)}{at * 7}"))
    == ["a+b=x altered"]
}

test "five parts are too many" {
  found = outline(20, ("a;b;c;d;e", "x"), at => {
    words = List.filled_by(5, stream => word(at, stream))
    (words.join(";"), words.join(" "))
  })

  expect found == ["a lost", "b lost", "c lost", "d lost", "e lost"]
}

test "a date and a time are found, however they and their whole are written" {
  (whole, health) = each(
    ("2021-03-DDTHH:MM:00", "intact"),
    ("March DD, 2021 HH:MM", "intact"),
    ("2021-03-DD HH:MM+02:00", "altered"),
    ("2021-04-DD HH:MM", "altered"),
  )
  is_split = each(false, true)
  headings = if is_split { ("at", "time;other;day") } else { ("time;other;day", "at") }
  found = outline(15, headings, at => {
    (day, hour, minute) = (13 + at, 1 + scatter(at, 1, 11), 10 + scatter(at, 2, 50))
    parts = "{hour}:{minute} PM;{scatter(at, 3, 28) + 1}/01/2020;{day}/03/2021"
    joined = whole.replace("DD", "{day}").replace("HH", "{hour + 12}").replace("MM", "{minute}")
    if is_split { (joined, parts) } else { (parts, joined) }
  })

  // A split can't keep the zone, and each of these times has the separator in it.
  split_health = if whole.has('+') { "damaged" } else { "altered" }
  expect found
    == if is_split {
      ["at=day+time {split_health}"]
    } else {
      ["day+time=at {health}", "other lost"]
    }
}

test "a time that was dropped is lost, and not merged" {
  found = outline(15, ("day;time", "day"), at => {
    ("{13 + at}/03/2021;09:{if at % 5 == 0 { "15" } else { "00" }}", "2021-04-{13 + at}")
  })

  expect found == ["day=day altered", "time lost"]
}

test "amounts that were damaged inside a merge are still damaged" {
  (olds, news, health) = each(
    ("-12|7|130", "basic12|plus7|gold130", "damaged"),
    ("1.5|7|13.25", "basic15|plus7|gold1325", "damaged"),
    ("-12|7|130", "basic 12|plus 7|gold 130", "damaged"),
    ("9.99|4.25|49.50", "basic 999|plus 4.25|gold 49.50", "damaged"),
    ("9.99|4.25|49.50", "BASIC -9.99|PLUS 4.25|GOLD 49.50", "damaged"),
    ("1.50|7.00|13.25", "basic150|plus700|gold1325", "altered"),
    ("-12|7|130", "entry -12|plus 7|gold 130", "altered"),
    ("9.99|4.25|49.50", "basic 9.990|plus 4.25|gold 49.50", "altered"),
  )
  pair = each<List<Text>>([], ["plan+price=x"])
  found = outline(9, ("plan;price", "x"), at => {
    plan = ["basic", "plus", "gold"][at % 3]
    ("{plan};{olds.split_text("|")[at % 3]}", "{news.split_text("|")[at % 3]}")
  }, pair)

  expect found == ["plan+price=x {health}"]
}
