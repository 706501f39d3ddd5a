import ./fixtures { cells_of }
import ./number_rules { NumberRule }

fn signless(before: Str, after: Str, rules: [Rule] = []) -> List<Size> {
  lost_signs(rules, cells_of(before, after), :point).keys()
}

test "a debt lost its sign if it's now written as a credit is" {
  after = each("12|7|-3", "$12|7|-3", "0012|0007|-3", "USD 12|USD 7|USD -3", "C-12|C-7|C--3")
  expect signless("-12|7|-3", after) == [0]
  expect signless("-12|+7", "12|7") == [0]
}

test "a sign that's reversed or shown another way isn't lost" {
  after = each("12|-7", "(12)|7", "12-|7", "12 CR|7", "\u{2212}12|7", "low|high", "0|7")
  expect signless("-12|7", after).is_empty()
  expect signless("-12|0", "12|0").is_empty()
}

test "an offset may carry a number past zero" {
  rules = [Rule.number(NumberRule { operation: :add(Number.of(273)) })]
  expect signless("-3|7|-5", "270|280|278", rules) == [2]
}

fn unmarked(before: Str, after: Str) -> List<Size> {
  lost_marks([:edited([])], cells_of(before, after), :point).keys()
}

test "amounts lost their mark if the same digits stand for different factors" {
  after = each(
    "-125|7|005",
    "125|7|5",
    "0125|0007|0005",
    "Rs.125|Rs.7|Rs.5",
    "12500|700|500",
    "USD 125|USD 7|USD 5",
  )
  expect unmarked("-12.5|7|0.05", after) == [0, 2]
}

test "a mark that was kept, or that stood for one factor, isn't lost" {
  after = each("USD 0.5|USD 7|USD 0.25", ",5|7|,25", "50|700|25", "5E-1|7E+0|25E-2", "a|b|c")
  expect unmarked("0.5|7|0.25", after).is_empty()
  expect unmarked("380|16.2|16.48", "0.380 kg|0.0162 kg|0.01648 kg").is_empty()
  expect unmarked("0.50|7.25|0", "050|725|0").is_empty()
}

test "CR lost its sign if it's now written as DR is" {
  expect signless("12 CR|7 DR", "12|7") == [0]
  expect signless("12 CR|7 DR", each("-12|7", "12|-7", "12 C|7 D")).is_empty()
}
