// Reads the text of an export that isn't all UTF-8.
import ./windows_1252

pub table Encoding | remark: Str {
  utf8             | ""
  mostly_utf8      | ", UTF-8 with stray bytes that were read as Windows-1252"
  windows_1252     | ", not UTF-8 so read as Windows-1252"
}

// A few bytes of Windows-1252 can be UTF-8 by chance, so most of what isn't ASCII has to be.
pub fn decode(bytes: [u8]) -> (Text, Encoding) {
  var text = "", at = 0, votes = 0
  while at < bytes.size {
    if bytes.decode_char(at) is some((c, size)) {
      text.push_char(c)
      votes += Int(size > 1)
      at += size
    } else {
      text.add(windows_1252.decode(bytes[at..at + 1]))
      votes -= 1
      at += 1
    }
  }

  if votes > 0 { (text, :mostly_utf8) } else { (windows_1252.decode(bytes), :windows_1252) }
}
