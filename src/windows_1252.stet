// Windows-1252, the encoding of many older exports, and the usual cause of garbled text.

// It differs from Latin-1 only in the bytes 0x80 to 0x9f. The five that it leaves undefined stand
// for themselves, as they do in browsers.
const from_0x80: List<Char> =
  "€\u{81}‚ƒ„…†‡ˆ‰Š‹Œ\u{8d}Ž\u{8f}\u{90}‘’“”•–—˜™š›œ\u{9d}žŸ".char_list()

pub fn decode(bytes: [u8]) -> Text {
  var text = ""
  for byte in bytes {
    text.push_char(if byte is 0x80..=0x9f { from_0x80[byte - 0x80] } else { Char(byte) })
  }

  text
}

expect decode([0x80, 0x9f, 0xe9, 'a']) == "€Ÿéa"
