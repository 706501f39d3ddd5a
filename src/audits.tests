import ./date_rules { DateRule, Reading }
import ./number_rules

fn cells_of(rows: [(Str, Str)]) -> List<Cell> {
  rows.map(((before, after)) => Cell { before, after })
}

test "a rule is counted over all the rows, and not just those that were left" {
  result = audit([:unchanged, :edited([:upper])], cells_of([
    ("A", "A"),
    ("b", "b"),
    ("c", "C"),
    ("d", "x"),
  ]))
  expect result.tallies.map(tally => (tally.fits, tally.misfits)) == [(2, 2), (2, 2)]
  expect result.tallies.map(tally => tally.first_to_fit) == [[0, 1], [2]]
  expect result.unexplained == [3]
}

test "only the rows that needed the damaging part are harmed" {
  result = audit([:edited([:trim, :cut_chars(4)])], cells_of([(" Ann", "Ann"), ("Annie", "Anni")]))
  expect result.tallies[0].harmed == [1]
  expect result.health() == :damaged
}

test "a collapse is a loss even when the rule is harmless" {
  result =
    audit([:number(number_rules.NumberRule {})], cells_of([("1.0", "1"), ("2", "2"), ("1", "1")]))
  expect result.unexplained.is_empty()
  expect result.collapses == Map.of_pairs([("1", Set.of(["1.0", "1"]))])
  expect result.health() == :damaged
}

test "a change is damage if only some rows had it" {
  upper = Rule.edited([:upper])
  expect audit([:unchanged], cells_of([("a", "a")])).health() == :intact
  expect audit([upper], cells_of([("a", "A")])).health() == :altered
  expect audit([upper, :filled("", "?")], cells_of([("a", "A"), ("", "?")])).health() == :altered
  expect audit([upper, :unchanged], cells_of([("a", "A"), ("b", "b")])).health() == :damaged
}

test "a guess is reported only for a column that would otherwise be intact" {
  days = Rule.date(DateRule { reading: Reading { before: :spreadsheet_days, after: :day_first } })
  (blank, assumption, health) = each<(Str, Guess?, Health)>(
    ("NULL", :dates, :altered),
    ("N/A", none, :altered),
    ("1900-01-04", none, :damaged),
  )
  result = audit([days, :filled("", blank)], cells_of([("5", "1900-01-04"), ("", blank)]))
  expect result.assumption() == assumption and result.health() == health
}
