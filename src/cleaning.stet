// Evens out a script's spaces and line endings, and sees past its invisible characters.
import unicode

// It takes up no room in the script as he sees it.
fn is_invisible(c: Char) -> Bool {
  if c is ' '..='~' { return false }
  unicode.is_default_ignorable(c) or (unicode.category(c) is :control and not c.is_space())
}

pub fn visible_text(text: Str) -> Text { unicode.split_where(text, c => is_invisible(c)).join("") }

// Ends every line with LF and makes every space a plain one or a tab, so that the rest of the
// reader needs to know no others. A page break or a byte order mark takes up no room. Other
// invisible characters are kept where they may shape a speech's letters, as in Persian or an emoji.
pub fn normalize(text: Str) -> Text {
  var normal = ""
  for line in text.lines() {
    for c in line.trim_end().chars {
      match c {
        '\r' | '\u{b}' | '\u{85}' | '\u{2028}' | '\u{2029}' => normal.push('\n')
        '\u{c}' => if not (normal.is_empty() or normal.ends_with("\n")) { normal.push(' ') }
        '\u{feff}' => {}
        _ if is_invisible(c) => if normal.bytes.last() is some(last) and not last.is_space() {
          normal.push_char(c)
        }
        else => normal.push_char(if c.is_space() and c != '\t' { ' ' } else { c })
      }
    }

    normal.push('\n')
  }

  normal
}

// Cuts `text` after that many bytes of visible characters, and any invisible ones that follow them.
pub fn cut_visible(text: Str, size: Int) -> (Str, Str) {
  var left = size
  for (at, c) in unicode.char_indices(text) {
    if is_invisible(c) { continue }
    if left == 0 { return (text[..at], text[at..]) }
    left -= c.utf8_size()
  }

  (text, "")
}
