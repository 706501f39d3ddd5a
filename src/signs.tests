import ./numbers { Mark, Number }

test "a debt is known however it's written" {
  debt = each(
    "-12.50",
    "12.50-",
    "12,50 € -",
    "12kg-",
    "\u{2212}12.50",
    "\u{2013}12.50",
    "- 12",
    "-.5",
    "-0012",
    "-1,23,456",
    "-12,-",
    "USD -12",
    "-12 kg",
    "$(12.50)",
    "(12) USD",
    "<12.50>",
    "12.50 CR",
    "12.50dr",
    "-RM7.25",
    "(kr7)",
    "R7.25-",
  )
  expect of(debt) == :negative
}

test "a credit may have a plus, zeros, a currency or a dash for its cents" {
  expect of(each("7", "+7", "0007", "USD 7", "R$7", "7 kg", "7,-", "7/-", "<7", "7 (a)", "7-A"))
    == :positive
}

test "a zero is neither" { expect of(each("0", "-0.00", "(000)")) == :zero }

test "words, codes, dates and phone numbers aren't amounts" {
  expect of(each("", "-", "C-12", "E11.9", "2020-01-02", "555-0101", "(555) 0101", "- item 1"))
    is none
}

test "letters that touch a credit's figures are a currency only beside a debt that has letters" {
  expect likely_prefix(["RM12.50", each("-RM7.25", "USD -7")]) == :currency
  expect likely_prefix(["E11.9", each("-1", "C-12", "A-B12", "-C-12", "N1 2DR", "7 CR")]) == :code
  expect of("RM12.50", :currency) == :positive and of("C-12", :currency) is none
}

test "it agrees with the reader of numbers" (digits: i32, places: u8, mark: Mark) {
  written = "{Number.of(digits, -Int(places % 4))}"
  size = written.trim_prefix("-")
  text = each(written, "${written}", "{written} €", if digits < 0 { "({size})" } else { size })
  if numbers.read(text, mark) is none { return }
  expect (of(text) == :negative) == numbers.is_negative(text, mark)
  expect (of(text) == :positive) == numbers.is_positive(text, mark)
}

test "any text is an amount or isn't" (lead: Text, tail: Text) { _ = of("{lead}1{tail}") }
