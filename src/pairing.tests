table Word | text: Str {
  blank    | ""
  a        | "a"
  b        | "b"
  c        | "c"
  d        | "d"
}

test "rows are paired whatever their order" {
  expect pair_rows(["a", "b"], ["b", "a"]) == Pairing {
    pairs: [RowPair { before: 0, after: 1 }, RowPair { before: 1, after: 0 }],
    unpaired: Map(),
  }
}

test "each unpaired key has its reason" {
  pairing =
    pair_rows(["", "twice", "twice", "gone", "split"], ["", "twice", "split", "split", "new"])
  expect pairing.pairs.is_empty()
  expect pairing.unpaired.map((key, group) => "{key} {group.reason(key)}")
    == [" keyless", "twice duplicated", "gone missing", "split duplicated", "new added"]
}

test "each row is mentioned exactly once" (old_words: List<Word>, new_words: List<Word>) {
  pairing = pair_rows(old_words.map(word => copy word.text), new_words.map(word => copy word.text))
  groups = pairing.unpaired.values()
  old_rows = pairing.pairs.map(pair => pair.before) + groups.flat_map(group => group.before)
  new_rows = pairing.pairs.map(pair => pair.after) + groups.flat_map(group => group.after)
  expect old_rows.sorted() == List.filled_by(old_words.size, row => row)
  expect new_rows.sorted() == List.filled_by(new_words.size, row => row)
}
