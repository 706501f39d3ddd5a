import ./date_rules { Reading }

fn Rule.turns(self, before: Str, after: Str) -> Bool { @fits(Cell { before, after }) }

test "an edit may leave a missing value alone, but no other" {
  rule = Rule.edited([:lower])
  expect rule.turns("ANN", "ann") and rule.turns("NULL", "NULL") and not rule.turns("ANN", "ANN")
}

test "a recoding leaves the categories that it doesn't list" {
  rule = Rule.recoded(Map.of_pairs([("Y", "yes")]))
  expect rule.turns("Y", "yes") and rule.turns("no", "no")
  expect not rule.turns("Y", "Y") and not rule.turns("no", "yes")
}

test "only the damaging part of a rule is left out" {
  expect Rule.edited([:trim, :upper]).damage() is none
  expect Rule.edited([:trim, :cut_chars(5)]).damage()
    == Damage { outcome: "lost the end of the text", without: :edited([:trim]) }
}

test "a rule that does damage never keeps the meaning" (rule: Rule) {
  expect not (rule.keeps_meaning() and rule.damage() is not none)
}

test "dates that changed their order of day and month need a look" {
  expect Rule.date(DateRule { reading: Reading { before: :day_first, after: :day_first } })
    .keeps_meaning()
  expect not Rule.date(DateRule { reading: Reading { before: :day_first, after: :month_first } })
    .keeps_meaning()
}
