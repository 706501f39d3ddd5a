import sim
import ./conversions { Exclusion, Scope }
import ./date_rules { Precision, Reading, Swap, Treatment }
import ./dates
import ./models
import ./number_rules { Operation, Rounding }
import ./numbers { Mark, Number }
import ./samples { Figure, Style, When, Word }
import ./text_edits { Ends }

fn Rule.turns(self, before: Str, after: Str) -> Bool { @fits(Cell { before, after }) }

test "an edit may leave a missing value alone, but no other" {
  rule = Rule.edited([:lower])
  expect rule.turns("ANN", "ann") and rule.turns("NULL", "NULL") and not rule.turns("ANN", "ANN")
}

test "a recoding leaves the categories that it doesn't list" {
  rule = Rule.recoded(Recoding { codes: Map.of_pairs([("Y", "yes")]) })
  expect rule.turns("Y", "yes") and rule.turns("no", "no")
  expect not rule.turns("Y", "Y") and not rule.turns("no", "yes")
}

test "only the damaging part of a rule is left out" {
  expect Rule.edited([:trim, :upper]).damage() is none
  expect Rule.edited([:trim, :cut_chars(5)]).damage()
    == Damage { outcome: "lost the end of the text", without: :edited([:trim]) }
}

test "a rule that does damage never keeps the meaning" (rule: Rule) {
  expect not (rule.keeps_meaning() and rule.damage() is not none)
}

test "dates that changed their order of day and month need a look" {
  expect Rule.date(DateRule { reading: Reading { before: :day_first, after: :day_first } })
    .keeps_meaning()
  expect not Rule.date(DateRule { reading: Reading { before: :day_first, after: :month_first } })
    .keeps_meaning()
}

fn Rule.agrees_with_model(self, before: Str, after: Str) -> Bool {
  @turns(before, after) == models.fits(self, before, after)
}

type Width = Int where 0 <= it <= 9

// The edits of each stage, in order. A chain has at most one from each.
fn stages(width: Width, ends: Ends) -> List<List<Edit>> {
  [
    [:trim, :squeeze_spaces],
    [:strip_accents, :mask_non_ascii('?'), :drop_non_ascii, :garble],
    [:drop_punctuation],
    [:upper, :lower, :capitalize],
    [:remove_ends(copy ends)],
    [:drop_leading_zeros, :pad_zeros(width)],
    [:cut_chars(width), :cut_bytes(width), :add_ends(copy ends)],
  ]
}

test "an edit fits the rows that a plain model says" (word: Word, other: Word, width: Width) {
  (before, affix) = (samples.spell(word), samples.spell(other))
  ends = Ends { prefix: affix.first_chars(1), suffix: samples.spell(word.last_items(1)) }
  chain = stages(width, ends).filter_map(edits => copy edits.get(Sim.below(edits.size + 2)))
  for after in [text_edits.apply_all(chain, before), copy before, copy affix] {
    expect Rule.edited(copy chain).agrees_with_model(before, after)
  }
}

test "a rule about particular values fits the rows that a plain model says" {
  values: [Str; 4] = ["", "NULL", "a", "b"]
  (first, second) = (each("", "a"), each("NULL", "a", "b"))
  rules: List<Rule> = [
    :unchanged,
    :recoded(Recoding { codes: Map.of_pairs([(copy first, copy second)]) }),
    :filled(first, second),
    :overwritten(second),
  ]

  for rule in rules {
    expect values.all(before => values.all(after => rule.agrees_with_model(before, after)))
  }
}

test "a recoding beside a factor fits the rows that a plain model says" {
  values: [Str; 7] = ["", "a", "Q4", "0", "0.00", "50", "-9.99"]
  excluded = Exclusion { has_converted_prices: each(false, true), scope: each(Scope.all) }
  rule = Rule.recoded(Recoding { codes: Map.of_pairs([("a", "")]), excluded })
  expect values.all(before => values.all(after => rule.agrees_with_model(before, after)))
}

type Places = Int where 0 <= it <= 2
type Digits = Int where -2000 <= it <= 2000

const factors: [(Int, Int); 5] = [(1, 2), (-1, 0), (12, -1), (3, 0), (-1, 1)]

fn any_number_rule(places: Places) -> NumberRule {
  (digits, exponent) = sim.one_of(factors)
  factor = Number.of(digits, exponent)
  operation = sim.one_of<Operation>([
    :keep,
    :multiply(copy factor),
    :divide(copy factor),
    :add(factor),
    :drop_mark,
  ])
  var roundings: List<Rounding> = [:exact]
  if operation is not :drop_mark { roundings.extend([:nearest(places), :cut(places)]) }
  if operation is :keep { roundings.push(:significant(places + 1)) }
  NumberRule {
    old_mark: sim.one_of(Mark.all),
    new_mark: sim.one_of(Mark.all),
    symbols: sim.one_of<(Text, Text)?>([none, none, ("$", ""), ("", "$")]),
    operation,
    rounding: sim.one_of(roundings),
    drops_sign: Sim.below(3) == 0,
    reads_unmarked: Sim.below(2) == 0,
  }
}

// Every new value near a result that some rule could give is tried, since few others would fit.
test "a number rule fits the rows that a plain model says" (
  digits: Digits,
  places: (Places, Places, Places),
  has_symbol: (Bool, Bool),
) {
  rule = any_number_rule(places.2)
  figure = Figure { digits, places: places.0 }
  before = "{if has_symbol.0 { "$" } else { "" }}{figure.write("{Char(rule.old_mark.decimal)}")}"
  symbol = if has_symbol.1 { "$" } else { "" }
  value = F64(digits) / 10.0.powi(places.0)
  var afters: List<Text> = [
    copy before,
    "",
    "{symbol}{figure.write("")}",
    "{symbol}{figure.write("").trim_prefix("-")}",
  ]

  for start in [value, value.abs()] {
    for (factor_digits, exponent) in factors {
      factor = F64(factor_digits) * 10.0.powi(exponent)
      for result in [start, start * factor, start / factor, start + factor] {
        middle = (result * 10.0.powi(places.1)).round().to_int() else panic("it's small")
        for near in middle - 1..=middle + 1 {
          written = Figure { digits: near, places: places.1 }.write("{Char(rule.new_mark.decimal)}")
          afters.push_unique("{symbol}{written}")
        }
      }
    }
  }

  for after in afters {
    expect Rule.number(copy rule).agrees_with_model(before, after)
  }

  other = sim.one_of(["n/a", "USD 0", "USD 50", "50-", "see page 4"])
  expect Rule.number(rule).agrees_with_model(other, sim.one_of([other, "0"]))
}

fn Style.notation(self) -> dates.Notation {
  if @layout is :month_first { :month_first } else { :day_first }
}

// Some rules are tried on every row, so that the ones that fit it are among them.
fn date_rules_for(reading: Reading) -> List<DateRule> {
  var found = List<DateRule>()
  for swap in Swap.all {
    for century in Treatment.all {
      for zone in Treatment.all {
        for precision in Precision.all {
          for hours in [0, 24] {
            shift_nanos = i128(hours) * 3600 * dates.nanos_per_second
            found.push(DateRule { reading, swap, century, zone, precision, shift_nanos })
          }
        }
      }
    }
  }

  found
}

test "a date rule fits the rows that a plain model says" (
  when: When,
  styles: (Style, Style),
  next: When,
) {
  after = sim.one_of([
    when,
    When { ..when, day: when.day % 31 + 1 },
    When { ..when, hour: next.hour, zone_hours: next.zone_hours },
    next,
  ])
  reading = Reading { before: styles.0.notation(), after: styles.1.notation() }
  (old_text, new_text) = (styles.0.write(when), styles.1.write(after))
  for rule in date_rules_for(reading) {
    expect Rule.date(rule).agrees_with_model(old_text, new_text)
  }
}

test "date rules agree with the model on counts of time, and at the turn of a century" {
  (before, after, reading) = each(
    ("31/12/1999", "01/01/00", Reading { before: :day_first, after: :day_first }),
    ("31/12/99", "01/01/2000", Reading { before: :day_first, after: :day_first }),
    ("2000-12-25", "2000-25-12", Reading { before: :day_first, after: :day_first }),
    ("2000-03-04 17:30", "952191000", Reading { before: :day_first, after: :unix_seconds }),
    ("952191000250", "03/04/2000", Reading { before: :unix_milliseconds, after: :month_first }),
    ("36589", "2000-04-03", Reading { before: :spreadsheet_days, after: :day_first }),
  )
  rules = date_rules_for(reading).map(rule => Rule.date(rule))
  expect rules.any(rule => models.fits(rule, before, after))
  for rule in rules { expect rule.agrees_with_model(before, after) }
}

test "dropping the century fits the rows that a plain model says" (when: When, style: Style) {
  before = style.write(when)
  expect Rule.edited([:drop_century]).agrees_with_model(before, before[each(0, 2)..])
}
