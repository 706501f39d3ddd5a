// A bar stands between a row's parts.
fn proposed(rows: [(Str, Str)]) -> List<Text> {
  propose(rows.map(((parts, whole)) => Example { parts: parts.split_text("|"), whole }))
}

test "the separator is what follows a part, whatever its case or accents" {
  separator = each(", ", "/", " - ", " · ", "\t")
  expect proposed([("José|NULL|Lee", "JOSE{separator}LEE")]) == [separator, " "]
}

test "punctuation that belongs to a part isn't taken for the separator" {
  expect proposed([("A & B Inc.|(closed)", "A & B Inc.; (closed)")]) == ["; ", " "]
}

test "the commonest comes first, even if the next part was cut" {
  expect proposed([("a|b", "a-b"), ("c|Reno", "c/Re"), ("e|f", "e/f")]) == ["/", "-", " "]
}

test "a space comes first if no separator is shown" {
  expect proposed([("a|b", each("ab", "axb", "a -- b"))]) == [" "]
  expect proposed([("007|b", "7-b")]) == [" ", "-"]
}

test "a separator has one to three characters, and no letter or digit" (
  a: Text,
  gap: Text,
  b: Text,
) {
  for separator in propose([Example { parts: [a, b], whole: "{a}{gap}{b}" }]) {
    expect separator.char_count() is 1..=3
    expect separator.chars.all(c => not unicode.is_letter(c) and not unicode.is_digit(c))
  }
}
