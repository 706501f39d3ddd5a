import csv
import ./samples { Word }

fn Export.rows(self) -> List<List<Text>> {
  List.filled_by(@row_count(), row => @columns.map(column => copy column.cell(row)))
}

test "every cell is read as it was written" (rows: List<(Text, Text)>) {
  var writer = csv.Writer.for_programs(',')
  writer.write_row(["a", "b"])
  for (a, b) in rows { writer.write_row([a, b]) }
  text = writer.take_text()
  if text.has(0) {
    expect parse(text) fails Unreadable { .. }
  } else {
    expect parse(text).rows().map(row => (row[0], row[1])) == rows
  }
}

test "the separator is guessed" {
  separator = each(",", ";", "\t", "|")
  expect parse("a{separator}b\n1{separator} 2\n").rows() == [["1", " 2"]]
}

test "a row's line counts blank lines and breaks inside cells" {
  expect parse("\u{feff}a,b\r\n1,\"x\ny\"\r\n\r\n2,z\r\n").lines == [2, 5]
}

test "blank and repeated headings are numbered" {
  expect parse("a,,a\n").columns.map(column => column.heading) == ["a", "#2", "a#3"]
}

test "what isn't UTF-8 is read as Windows-1252" {
  export = parse(['a', '\n', 0xe9])
  expect export.rows() == [["é"]] and export.encoding is :windows_1252
}

test "a malformed export is refused" {
  expect parse("") fails Unreadable { reason: "it has no row of headings" }
  expect parse("a,b\n1,2\n3\n") fails Unreadable {
    reason: "a row has 1 cell for 2 headings, on line 3",
  }

  expect parse("a,b\n1,\"2\n") fails Unreadable { .. }
}

test "any bytes are read or refused" (bytes: List<u8>) {
  _ = parse(bytes) catch Unreadable(_) { return }
}

test "other separators inside cells and headings don't mislead the guess" {
  expect parse("a,b\n,\";\n;\n;a\"\n").rows() == [["", ";\n;\n;a"]]
  expect parse("id;size, in m, net\n1;2,5\n").rows() == [["1", "2,5"]]
}

test "one stray byte doesn't garble the rest of a UTF-8 export" {
  expect parse(concat(["a\nJosé\nZoë\ncaf", [0xe9]])).rows() == [["José"], ["Zoë"], ["café"]]
}

test "each cell is read as it was meant, if most of the export is UTF-8 or none is" (
  words: List<Word>,
  stray: Word,
  is_utf8: Bool,
) {
  text = "x{samples.spell(stray)}"
  others = ["é{text}"] + words.map(word => "x{samples.spell(word)}")
  start = "a\n{others.join("\n")}\n"
  bytes = (if is_utf8 { copy start.bytes } else { latin_1(start) }) + latin_1(text)
  expect parse(bytes).rows().map(row => row[0]) == others + [text]
}

fn latin_1(text: Str) -> List<u8> { text.chars.map(c => u8(Int(c))) }

test "a comma in a heading and in every amount isn't the separator" {
  expect parse("id;price, EUR\n1;2,50\n").rows() == [["1", "2,50"]]
}

test "a mark that's common in text loses a tie with one that's rare" {
  marks = [",", ";", "|", "\t"]
  rare = each(1..4)
  (separator, inside) = (marks[rare], marks[each(0..rare)])
  expect parse("a{separator}b{inside}c\n1{separator}2{inside}3\n").rows() == [["1", "2{inside}3"]]
}
