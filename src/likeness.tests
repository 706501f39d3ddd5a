import ./exports { Column }
import ./fixtures { scatter }
import ./profiles

fn rank_of(rows: Size, row: fn(Int) -> (Text, Text)) -> F64? {
  both = List.filled_by(rows, at => row(at))
  before = Column.of(both.map(pair => pair.0[..]))
  after = Column.of(both.map(pair => pair.1[..]))
  all = changes.between(before, after, fixtures.in_order(rows))
  rank(all, explaining.explain(all, profiles.of(before), profiles.of(after)))
}

test "unrelated columns don't correspond, however few values they have" {
  (old_values, new_values) = (each(2, 5, 100, 100_000), each(1, 2, 5, 100))
  expect rank_of(300, at => ("{scatter(at, 1, old_values)}", "{scatter(at, 2, new_values)}"))
    is none
}

test "blanks alone don't make columns correspond" {
  sparse = each(true, false)
  expect rank_of(
    300,
    at => (
      if sparse and at % 17 != 0 { "" } else { "a{at}" },
      if at % 19 != 0 { "" } else { "b{at}" },
    ),
  ) is none
}

test "a sparse, half-erased or recoded column still corresponds" {
  expect rank_of(300, at => if at % 100 == 0 { ("a{at}", "A{at}") } else { ("", "") }) is not none
  expect rank_of(300, at => ("a{at}", if at % 3 == 0 { "a{at}" } else { "" })) is not none
  expect rank_of(6, at => ("{at % 3}", ["x", "y", "z"][at % 3])) is not none
}

test "a copy outranks a recoding, even with a few corrupt rows" {
  copied = try rank_of(300, at => ("c{at % 5}", if at < 6 { "?" } else { "c{at % 5}" }))
  recoded = try rank_of(300, at => ("c{at % 5}", ["v", "w", "x", "y", "z"][at % 5]))
  constant = try rank_of(300, _ => ("c", "c"))
  expect copied > recoded > constant
}

test "heavy rounding doesn't make amounts correspond to flags" {
  seed = each(0..20)
  expect rank_of(200, at => ("{scatter(at, seed, 1000)}.25", "{scatter(at, 100 + seed, 2)}"))
    is none
}

test "two rows of three are enough, if their values are distinct" {
  corrupt = each(0..3)
  expect rank_of(3, at => ("a{at}", if at == corrupt { "?" } else { "a{at}" })) is not none
}
