import ./date_rules { DateRule, Reading }
import ./links
import ./number_rules

fn cells_of(rows: [(Str, Str)]) -> List<Cell> {
  rows.map(((before, after)) => Cell { before, after })
}

fn audit_cells(rules: [Rule], rows: [Cell]) -> Audit { audit(rules, rows, cells.undivided(rows)) }

test "a rule is counted over all the rows, and not just those that were left" {
  result = audit_cells([:unchanged, :edited([:upper])], cells_of([
    ("A", "A"),
    ("b", "b"),
    ("c", "C"),
    ("d", "x"),
  ]))
  expect result.tallies.map(tally => (tally.fits, tally.misfits)) == [(2, 2), (2, 2)]
  expect result.tallies.map(tally => tally.first_to_fit) == [[0, 1], [2]]
  expect result.unexplained == [3]
}

test "only the rows that needed the damaging part are harmed" {
  result =
    audit_cells([:edited([:trim, :cut_chars(4)])], cells_of([(" Ann", "Ann"), ("Annie", "Anni")]))
  expect result.tallies[0].harmed == [1]
  expect result.health() == :damaged
}

test "a collapse is a loss even when the rule is harmless" {
  result = audit_cells([:number(number_rules.NumberRule {})], cells_of([
    ("1.0", "1"),
    ("2", "2"),
    ("1", "1"),
  ]))
  expect result.unexplained.is_empty()
  expect result.collapses == Map.of_pairs([(["1"], Set.of([["1.0"], ["1"]]))])
  expect result.health() == :damaged
}

test "a change is damage if only some rows had it" {
  upper = Rule.edited([:upper])
  expect audit_cells([:unchanged], cells_of([("a", "a")])).health() == :intact
  expect audit_cells([upper], cells_of([("a", "A")])).health() == :altered
  expect audit_cells([upper, :filled("", "?")], cells_of([("a", "A"), ("", "?")])).health()
    == :altered
  expect audit_cells([upper, :unchanged], cells_of([("a", "A"), ("b", "b")])).health() == :damaged
}

test "a guess is reported only for a column that would otherwise be intact" {
  days = Rule.date(DateRule { reading: Reading { before: :spreadsheet_days, after: :day_first } })
  (blank, assumption, health) = each<(Str, Guess?, Health)>(
    ("NULL", :dates, :altered),
    ("N/A", none, :altered),
    ("1900-01-04", none, :damaged),
  )
  result = audit_cells([days, :filled("", blank)], cells_of([("5", "1900-01-04"), ("", blank)]))
  expect result.assumption() == assumption and result.health() == health
  expect result.guess == :dates
}

test "a change to a number that either mark can read rests on a guess, unless the mark is shown" {
  rules = [Rule.edited([:drop_punctuation])]
  rows = cells_of([("1,250", "1250")])
  expect audit_cells(rules, rows).guess == :point
  expect audit(rules, rows, cells.undivided(rows), Profile { shows_mark: true }).guess is none
}

test "if such a number is spelled as it was, only a formula rests on a guess" {
  divided = number_rules.NumberRule {
    new_mark: :comma,
    operation: :multiply(numbers.Number.of(1, -3)),
  }

  expect audit_cells([:number(divided)], cells_of([("1,250", "1,250"), ("500", "0,5")])).guess
    == :point
  expect audit_cells([:edited([:upper])], cells_of([("1,250", "1,250"), ("a", "A")])).guess is none
}

// A bar stands between parts, which are joined with a space.
fn audit_parts(rules: [Rule], rows: [(Str, Str)]) -> Audit {
  exported = rows.map(((before, after)) => {
    Parts { before: before.split_text("|"), after: after.split_text("|") }
  })

  joined = exported.map(row => (links.join(row.before, " "), links.join(row.after, " ")))
  audit(rules, joined.map(row => Cell { before: row.0, after: row.1 }), exported)
}

test "old parts that differ and now have one value are a collapse" {
  result = audit_parts([:unchanged], [("a b|c", "a b c"), ("a|b c", "a b c"), ("d|e", "d e")])
  expect result.collapses == Map.of_pairs([(["a b c"], Set.of([["a b", "c"], ["a", "b c"]]))])
  expect audit_parts([:unchanged], [("a|", "a"), (each("|a", "a|NULL"), "a")]).health() == :damaged
}

test "new values are one only if every part agrees" {
  upper = Rule.edited([:upper])
  expect audit_parts([upper], [("a b c", "A B|C"), ("A b c", "A|B C")]).collapses.is_empty()
  expect audit_parts([upper], [("a b", "A|B"), ("A b", "A|B")]).collapses.size == 1
}

test "a split's row is doubtful if a part has the separator, or if only some are null" {
  result = audit_parts(
    [:unchanged],
    [("a b", "a|b"), ("c d e", "c|d e"), ("f", "NULL|f"), ("", "|NULL"), ("g N/A", "g|N/A")],
  )
  expect result.doubtful == [1, 2] and result.health() == :altered
}

test "a merge has no doubtful rows" {
  expect audit_parts([:unchanged], [("c|d e", "c d e"), ("|f", "f")]).health() == :intact
}
