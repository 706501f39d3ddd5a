// Words and values as the report shows them.
import unicode

// Quotes a value so that no two look alike, and so that none can control the terminal.
pub fn quote(value: Str) -> Text {
  var quoted = "\""
  for c in value.chars {
    match c {
      '"' | '\\' => quoted.add("\\{c}")
      '\n' => quoted.add(`\n`)
      '\r' => quoted.add(`\r`)
      '\t' => quoted.add(`\t`)
      else => if is_hidden(c) { quoted.add("\\u\{{Int(c).hex(1)}}") } else { quoted.push_char(c) }
    }
  }

  quoted + "\""
}

fn is_hidden(c: Char) -> Bool {
  c.is_unsafe_to_print()
    or unicode.is_default_ignorable(c)
    or (c != ' ' and unicode.category(c).label == "Zs")
}

expect quote("a \"b\"\n") == `"a \"b\"\n"`
expect quote("\u{1b}[0m\u{a0}\u{200b}é") == `"\u{1b}[0m\u{a0}\u{200b}é"`

// Shows a heading or a file's name, in quotes only if it needs them.
pub fn label(name: Str) -> Text {
  quoted = quote(name)
  if quoted.size == name.size + 2 and name == name.trim() { name } else { quoted }
}

expect label("First name") == "First name" and label("a\nb") == `"a\nb"`
