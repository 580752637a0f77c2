// Finds what CSS declares, however it's spelled.
import html/css_syntax

const special = ascii_set(`\"'(`)
const hex_digits = ascii_set("0123456789abcdef")

// Returns the character of the escape that `css` starts with, and the text after it.
fn read_escape(css: Str) -> (Char?, Str) {
  rest = css[1..]
  size = min(6, rest.bytes.skip(0, hex_digits))
  code = rest[..size].parse_digits(16) else {
    (char, char_size) = rest.bytes.decode_char(0) else return (none, rest)
    return (char, rest[char_size..])
  }

  ends_with_space = rest.get(size) is some(next) and next.is_space()
  (Char.of(u32(code)), rest[if ends_with_space { size + 1 } else { size }..])
}

// Returns the CSS in lower case, with no comments or escapes, and with its strings and URLs
// emptied.
pub fn simplified(css: Str) -> Text {
  // A comment separates words, so it has to leave a space.
  uncommented = css_syntax.strip_comments(css.replace("*/", "*/ ")).lower_ascii()
  var rest = uncommented.trim(), text = ""
  while rest.find_in(special) is some(at) {
    text.add(rest[..at])
    rest = rest[at..]
    if rest[0] == '\\' {
      // An escape is never punctuation, so one that's in no known name becomes _.
      (escaped, after) = read_escape(rest)
      char = (escaped else '_').lower_ascii()
      text.push_char(if char is 'a'..='z' | '-' { char } else { '_' })
      rest = after
    } else if rest[0] is '"' | '\'' {
      text.add("''")
      rest = rest[css_syntax.skip_token(rest, 0)..]
    } else {
      text.add("(")
      rest = rest[1..].trim_start()

      // A quote in the middle of a URL begins no string.
      if text.ends_with("url(") and rest.get(0) is not some('"' | '\'') {
        rest = rest[rest.find_or_end(')')..]
      }
    }
  }

  text + rest
}

pub data Declaration { property: Text, value: Text, is_important: Bool }

// Reads a `style` attribute.
pub fn declarations(style: Str) -> List<Declaration> {
  css_syntax.split_outside(simplified(style), ";").filter_map(declaration => {
    (name, rest) = declaration.cut(':')
    (value, priority) = css_syntax.cut_outside(try rest, "!")
    if value.is_blank() or (priority is some(word) and word.trim() != "important") { return none }
    Declaration { property: name.trim(), value: value.trim(), is_important: priority is not none }
  })
}
