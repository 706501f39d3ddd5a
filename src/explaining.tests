import ./audits
import ./cells
import ./exports { Column }
import ./fixtures { scatter }
import ./samples
import ./text_edits

// Explains a column, and gives each rule with the rows that it was first to fit, and then the rest.
fn findings(rows: Size, row: fn(Int) -> (Text, Text)) -> Text {
  both = List.filled_by(rows, at => row(at))
  (before, after) =
    (Column.of(both.map(pair => pair.0[..])), Column.of(both.map(pair => pair.1[..])))
  pairs = fixtures.in_order(rows)
  found = explain(changes.between(before, after, pairs), profiles.of(before), profiles.of(after))
  paired = changes.cells_between(before, after, pairs)
  audit = audits.audit(found.rules, paired, cells.undivided(paired))
  parts = audit.tallies.map(tally => "{tally.rule.describe()}: {tally.first_to_fit.size}")
  (parts + ["unexplained: {audit.unexplained.size}"]).join("; ")
}

fn price(cents: Int) -> Text { "{cents / 100}.{(cents % 100).zero_pad(2)}" }

test "one trimmed row among thousands is found" {
  expect findings(3000, at => (if at == 1777 { "n{at} " } else { "n{at}" }, "n{at}"))
    == "trimmed: 3000; unexplained: 0"
}

test "edits that no single row shows together are combined" {
  expect findings(300, at => match at % 3 {
    0 => (" a{at}", "A{at}")
    1 => ("é{at}", "E{at}")
    else => ("abcdefg{at}", "ABCDEF")
  }) == "trimmed, accents stripped, upper-cased, truncated to 6 characters: 300; unexplained: 0"
}

test "corrupt rows are left unexplained" {
  expect findings(1000, at => {
    cents = scatter(at, 1, 100_000)
    (price(cents), "{if at % 100 == 0 { scatter(at, 2, 100_000) } else { cents }}")
  }) == "multiplied by 100: 990; unexplained: 10"
}

test "a lone exception gets no rule of its own" {
  expect findings(50, at => ("{at + 1}", "{if at == 7 { 80 } else { at + 1 }}"))
    == "unchanged: 49; unexplained: 1"
}

test "damage to some of the rows is named" {
  expect findings(1000, at => {
    cents = 1 + scatter(at, 1, 600)
    (price(cents), if at % 10 == 0 { "{cents}" } else { price(cents) })
  }) == "unchanged: 900; multiplied by 100: 100; unexplained: 0"

  expect findings(100, at => ("note {at}", if at < 20 { "" } else { "note {at}" }))
    == `unchanged: 80; overwritten with "": 20; unexplained: 0`
}

test "a formula beats a lookup table, even beside blanks" {
  expect findings(400, at => if at % 4 == 0 { ("", "NULL") } else { ("{at % 4}.50", "{at % 4}50") })
    == `multiplied by 100: 300; "" became "NULL": 100; unexplained: 0`
}

test "an unusual factor is refined until it fits every row" {
  expect findings(2000, at => {
    pounds = 1 + scatter(at, 1, 5000)
    ("{pounds}", price((pounds * 453_592 + 5000) / 10_000))
  }) == "multiplied by 0.453592, rounded to 2 decimal places: 2000; unexplained: 0"
}

test "flipped flags aren't a recoding" {
  expect findings(200, at => ("{at % 2 == 0}", "{(at % 2 == 0) != (at < 10)}"))
    == "unchanged: 190; unexplained: 10"
  expect findings(200, at => ("{at % 2 == 0}", "{Int((at % 2 == 0) != (at < 10))}"))
    == "categories recoded: 190; unexplained: 10"
}

test "a swap is preferred to no swap only if it fits better" {
  expect findings(20, at => ("{at % 4 + 1}/{at / 4 + 1}/2020", "2020-{at % 4 + 1}-{at / 4 + 1}"))
    == "the same date, written differently, assuming month first, which no value shows: 20; unexplained: 0"
}

test "unrelated columns aren't explained" {
  expect findings(500, at => (price(scatter(at, 1, 900_000)), price(scatter(at, 2, 900_000))))
    == "unexplained: 500"
}

test "ids of every length share one prefix and one width" {
  expect findings(1200, at => ("{at}", "C-{at.zero_pad(5)}"))
    == `padded with zeros to a width of 5, prefix "C-" added: 1200; unexplained: 0`
}

test "a factor that a sample can't pin down still beats a lookup table" {
  rows = each(2000, 20_000)
  found = findings(rows, at => {
    tenths = 500 + scatter(at, 1, 2500)
    ("{tenths / 10}.{tenths % 10}", price((tenths * 45_359_237 + 5_000_000) / 10_000_000))
  })

  expect found.ends_with(", rounded to 2 decimal places: {rows}; unexplained: 0")
    and found.count(";") == 1
}

// Explains a column whose old values and new values are each given with a bar between them.
fn findings_of(before: Str, after: Str) -> Text {
  rows = fixtures.cells_of(before, after)
  findings(rows.size, at => (rows[at].before, rows[at].after))
}

test "a dropped sign is named after whatever else was done" {
  expect findings_of("-$1.26|$7.04|-$30.11", "1.3|7.0|30.1")
    == `rounded to 1 decimal place, "$" removed, sign dropped: 3; unexplained: 0`
  expect findings_of("-10.01|99.99|-50.05|25", "12.01|119.99|60.06|30")
    == "multiplied by 1.2, rounded to 2 decimal places, sign dropped: 4; unexplained: 0"
}

test "one debt among credits, or one credit among debts, shows that the sign was dropped" {
  is_debt_rare = each(true, false)
  expect findings(3000, at => ("{if (at == 1777) == is_debt_rare { -at } else { at }}", "{at}"))
    == "sign dropped: 3000; unexplained: 0"
}

test "signs that only some debts lost are named too" {
  expect findings_of("-1|-2|-3|-4|-5|6|7|-8|-9", "1|2|-3|-4|-5|6|7|-8|-9")
    == "unchanged: 7; sign dropped: 2; unexplained: 0"
}

test "a sign is sought only where most rows that have a value have a number" {
  expect findings_of("-1|2|2|a|b||N/A", "1|2|2|a|b||N/A") == "sign dropped: 7; unexplained: 0"
  expect findings_of("-1|2|a|a||", "1|2|a|a||")
    == "spaces and punctuation dropped: 6; unexplained: 0"
}

test "a dropped decimal mark is named, whatever it left of zeros, grouping and symbols" {
  (before, after) = each(
    ("0.5|0.25|0.125", "05|025|0125"),
    ("1,234.5|2,000.25|12", "1,2345|2,00025|12"),
    ("1,234.5|2,000.25|1,200", "12345|200025|1200"),
    ("-$0.5|$1.25|$7.00", "-$05|$125|$7"),
  )
  expect findings_of(before, after) == "decimal mark dropped: 3; unexplained: 0"
}

test "a few whole numbers among thousands show that the mark was dropped" {
  expect findings(3000, at => if at % 1000 == 777 {
    ("{at}", "{at}")
  } else {
    (price(at + 5000), "{at + 5000}")
  }) == "decimal mark dropped: 3000; unexplained: 0"
}

test "one factor is preferred to a dropped mark if it fits as many rows" {
  expect findings_of("1.25|7.00|0|30.50|4.10", "125|700|0|3050|999")
    == "multiplied by 100: 4; unexplained: 1"
  expect findings_of("1,234.5|2,000.25|1,200", "1,2345|2,00025|1,200")
    == "divided by 1,000: 3; unexplained: 0"
  expect findings_of("-0.50|7.00|-30.25", "050|700|3025")
    == "multiplied by 100, sign dropped: 3; unexplained: 0"
}

test "marks that only some amounts lost are named, unless one factor scaled them all" {
  expect findings_of("1.5|2.5|3.5|4.5|5.5|6", "15|25|3.5|4.5|5.5|6")
    == "unchanged: 4; decimal mark dropped: 2; unexplained: 0"
  expect findings_of("-1.25|7.00|-3.50|-0.50|0.25", "-125|700|-350|-050|025")
    == "multiplied by 100: 5; unexplained: 0"
}

test "a loss is named even if an edit also fits the values that aren't numbers" {
  expect findings_of("-12.50|7.00|-|1.10|-|-3.00", "12.50|7.00||1.10||3.00")
    == `sign dropped: 4; "-" became "": 2; unexplained: 0`
  expect findings_of("12.5|7|t.b.d.|1.15", "125|7|tbd|115")
    == "decimal mark dropped: 3; unexplained: 1"
}

test "amounts below 1 that lost their point are still only in cents" {
  expect findings_of("0.50|7.00|130.25|0.00|0.05", "050|700|13025|000|005")
    == "multiplied by 100: 5; unexplained: 0"
  expect findings_of("0.50|7.00|130.25|t.b.d.", "050|700|13025|tbd")
    == "spaces and punctuation dropped: 4; unexplained: 0"
}

test "a rare debt is found among amounts that lost their point" {
  expect findings(3000, at => {
    before = "{if at == 1777 { "-" } else { "" }}{price(at)}"
    (before, text_edits.without_punctuation(before))
  }) == "multiplied by 100, sign dropped: 3000; unexplained: 0"
}

test "a blank that was left alone doesn't show that reversed signs were dropped" {
  expect findings_of("-84.3|-13.92|-4.8|-38.2|", "101.16|16.704|5.76|45.84|")
    == "multiplied by -1.2: 5; unexplained: 0"
}

test "one renamed category doesn't hide that the others were truncated" {
  olds: [Str; 4] = ["Engineering Services", "Customer Support", "Human Resources", "Sales"]
  news: [Str; 4] = ["Engineerin", "Customer S", "HR", "Sales"]
  expect findings(40, at => (olds[at % 4], news[at % 4]))
    == "truncated to 10 characters: 30; categories recoded: 10; unexplained: 0"
}

test "codes that look damaged by chance are still codes" {
  expect findings_of("Sim|Não||Sim|Não", "Yes|No||Yes|No")
    == "categories recoded: 5; unexplained: 0"
  expect findings_of("Pending|Active|Pending|Active", "PEND|ACTV|PEND|ACTV")
    == "categories recoded: 4; unexplained: 0"
}

test "two equal amounts that were erased aren't a recoded category" {
  expect findings(202, at => if at < 2 { ("99999.99", "") } else { (price(at), price(at)) })
    == "unchanged: 200; unexplained: 2"
}

test "a placeholder among values that don't recur may be recoded" {
  expect findings(205, at => if at < 5 { ("unknown", "") } else { (price(at), price(at)) })
    == "categories recoded: 205; unexplained: 0"
}

type Few = Int where 1 <= it <= 4

test "a few corrupt rows among distinct values are unexplained, even if they're alike" (
  corrupt: Few,
  wrong: samples.Word,
  is_loud: Bool,
) {
  found = findings(50 + corrupt, at => {
    if at < corrupt { return ("O'Brien", samples.spell(wrong)) }
    ("name{at}", if is_loud { "NAME{at}" } else { "name{at}" })
  })

  expect found == "{if is_loud { "upper-cased" } else { "unchanged" }}: 50; unexplained: {corrupt}"
}

test "a century that was dropped from the front of a date is named" {
  expect findings_of("1965-01-22|1971-03-14|1988-12-02", "65-01-22|71-03-14|88-12-02")
    == "century dropped: 3; unexplained: 0"
}

test "a lone corrupt row gets no affix of its own beside another edit" {
  expect findings_of("ann|bob|cy|O'Brien", "ANN|BOB|CY|B") == "upper-cased: 3; unexplained: 1"
}

test "an affix takes two values, whatever else was done to the column" {
  others = each<List<text_edits.Edit>>(
    [],
    [:upper],
    [:drop_punctuation],
    [:remove_ends(text_edits.Ends { prefix: "x-" })],
  )
  cut = each(1, 2)
  found = findings(500, at => {
    (
      "x-n{at}{if at % 250 == 7 and at < cut * 250 { "jr" } else { "" }}",
      text_edits.apply_all(others, "x-n{at}"),
    )
  })

  expect found.contains("suffix") == (cut == 2)
}

test "a rare affix stays confirmed while rarer edits are added" {
  expect findings(3000, at => {
    ("{if at == 1777 { " " } else { "" }}n{at}{if at % 1000 == 501 { "jr" } else { "" }}", "n{at}")
  }) == `trimmed, suffix "jr" removed: 3000; unexplained: 0`
}

test "a factor is found among small whole numbers, and may be negative" {
  expect findings_of("1|2|3|4|6", "7|14|21|28|42") == "multiplied by 7: 5; unexplained: 0"
  expect findings_of("84.3|-13.92|4.8|100", "-101.16|16.704|-5.76|-120")
    == "multiplied by -1.2: 4; unexplained: 0"
}

type Factor = Int where 2 <= it <= 999

test "any whole factor is named" (size: Factor, is_negative: Bool, start: u8) {
  factor = if is_negative { -size } else { size }
  expect findings(5, at => ("{at + start + 1}", "{(at + start + 1) * factor}"))
    == "multiplied by {factor}: 5; unexplained: 0"
}

test "prices are tiers only if every nonzero one is now a whole number with other digits" {
  prices = "4.99|39.95|0.00|4.99|39.95|0.00"
  expect findings_of(prices, each("7|2|0|7|2|0", "7|2|0.00|7|2|0.00", "7|2|9|7|2|9"))
    == "categories recoded: 6; unexplained: 0"
  expect findings_of("{prices}|8.25", "7|2|0.00|7|2|0.00|8.25") == "unchanged: 3; unexplained: 4"
  expect findings_of(prices, "7|free|0.00|7|free|0.00") == "categories recoded: 4; unexplained: 2"
  expect findings_of(prices, "7|3995|0|7|3995|0") == "multiplied by 100: 4; unexplained: 2"
}

test "whole numbers among prices, and decimals among words, may still be recoded" {
  expect findings_of("5|9.99|5|9.99", "-5|9.99|-5|9.99") == "categories recoded: 4; unexplained: 0"
  expect findings_of("S|M|9.5|8.5|S|M|9.5|8.5", "S|M|43|8.5|S|M|43|8.5")
    == "categories recoded: 8; unexplained: 0"
}

test "a rare amount below 1 is in cents too, among thousands of debts" {
  expect findings(3000, at => {
    before = "-{price(if at == 1777 { 5 } else { at + 100 })}"
    (before, before.replace(".", ""))
  }) == "multiplied by 100: 3000; unexplained: 0"
}

test "a leading zero that no lost mark accounts for still makes a code" {
  expect findings_of("-1.50|2.50|7.00", "-1.5|2.5|007")
    == "the same number, written differently: 2; unexplained: 1"
  expect findings_of("-1.50|2.50|0.70", "-150|250|0070") == "multiplied by 100: 2; unexplained: 1"
}

test "a suffix of zeros doesn't hide an amount that a division missed" {
  expect findings_of("1200|4700|9.99", "120|470|9.99") == "divided by 10: 2; unexplained: 1"
  expect findings_of("1200|4700|9", "12|47|9") == "divided by 100: 2; unexplained: 1"
  expect findings_of("1200|4700|9", "120|470|9") == `suffix "0" removed: 3; unexplained: 0`
}

test "whole numbers that were scaled aren't categories, beside a price that wasn't" {
  expect findings_of(
    "12|12|47|47|9.99|9.99|9.99|9.99|9.99",
    "-12|-12|-47|-47|9.99|9.99|9.99|9.99|9.99",
  ) == "unchanged: 5; unexplained: 4"
}

test "an offset misses a value with figures too, but a new notation doesn't" {
  expect findings_of("1|2|7|USD 5", "274|275|280|USD 5") == "increased by 273: 3; unexplained: 1"
  expect findings_of("1.50|2.50|see page 4", "1.5|2.5|see page 4")
    == "the same number, written differently: 3; unexplained: 0"
}

test "dropped punctuation doesn't hide an amount that the factor missed" {
  expect findings_of("12.50|7.25|50kg", "1250|725|50kg") == "multiplied by 100: 2; unexplained: 1"
}

test "two amounts don't confirm a factor beside a recoding that may hide whole ones" {
  expect findings_of("0.50|10.00|3|3|3|3|3|10|10|10", "500|10000|3000|3000|3000|3000|3000|10|10|10")
    == "categories recoded: 8; unexplained: 2"
}
