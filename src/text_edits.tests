fn guesses(before: Str, after: Str) -> List<Text> {
  propose(before, after).map(chain => chain.map(step => step.describe()).join(", "))
}

test "each edit is recognized" {
  expect guesses(" Ann\u{a0}", "Ann").has("trimmed")
  expect guesses("a  b", "a b").has("trimmed, with runs of spaces squeezed")
  expect guesses("Zoë", "Zoe").has("accents stripped")
  expect guesses("Zoë", "Zo?").has(`non-ASCII characters replaced by "?"`)
  expect guesses("Zoë", "Zo").has("non-ASCII characters dropped")
  expect guesses("Zoë", "ZoÃ«").has("garbled by reading UTF-8 as Windows-1252")
  expect guesses("(555) 12-34", "5551234").has("spaces and punctuation dropped")
  expect guesses("000", "0").has("leading zeros dropped")
  expect guesses("Straße", "STRASSE").has("upper-cased")
  expect guesses("ÉVA", "éva").has("lower-cased")
  expect guesses("ann McKay", "Ann Mckay").has("each word capitalized")
  expect guesses("Émilienne", "Émili").has("truncated to 5 characters")
  expect guesses("42", "00042").has("padded with zeros to a width of 5")
  expect guesses("1", "C1-1").has(`prefix "C1-" added`)
  expect guesses("<7>", "7").has(`prefix "<" removed, suffix ">" removed`)
}

test "edits are chained" {
  expect guesses(" Émilienne", "EMILI")
    .has("trimmed, accents stripped, upper-cased, truncated to 5 characters")
}

expect guesses("Ann", "Bob").is_empty()

test "whatever is proposed turns the old value into the new" (before: Text, start: u8, end: u8) {
  after = unicode.upper(before).first_bytes(end).last_bytes(start)
  for chain in propose(before, after) { expect apply_all(chain, before) == after }
}

test "zeros after a prefix may be padding" {
  expect guesses("42", "C-0042").has(`padded with zeros to a width of 4, prefix "C-" added`)
  expect guesses("C-0042", "42").has(`prefix "C-" removed, leading zeros dropped`)
}
