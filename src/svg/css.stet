// Finds what CSS declares, however it's spelled.
import html/css_syntax

const special = ascii_set(`\"'()/`)
const hex_digits = ascii_set("0123456789abcdef")

// Returns the character of the escape that `css` starts with, and the escape's size.
fn read_escape(css: Str) -> (Char?, Size) {
  end = min(7, css.bytes.skip(1, hex_digits))
  code = css[1..end].parse_digits(16) else {
    (char, size) = css.bytes.decode_char(1) else return (none, 1)
    return (char, 1 + size)
  }

  ends_with_space = css.get(end) is some(next) and next.is_space()
  (Char.of(u32(code)), if ends_with_space { end + 1 } else { end })
}

// Returns the CSS trimmed and in lower case, with no comments or escapes, and its strings emptied.
pub fn simplified(css: Str) -> Text {
  lower = css.lower_ascii()
  var rest = lower[..], text = "", is_in_bare_url = false
  while rest.find_in(special) is some(at) {
    text.add(rest[..at])
    rest = rest[at..]
    match rest[0] {
      '/' if rest.starts_with("/*") => {
        text.add(" ")  // A comment separates words.
        rest = rest[2..].cut_text("*/").1 else ""
      }
      '\\' => {
        // An escape is never punctuation, so one that's in no known name becomes _.
        (escaped, size) = read_escape(rest)
        char = (escaped else '_').lower_ascii()
        text.push_char(if char is 'a'..='z' | '-' { char } else { '_' })
        rest = rest[size..]
      }
      '"' | '\'' => {
        text.add("''")
        rest = rest[if is_in_bare_url { 1 } else { css_syntax.skip_token(rest, 0) }..]
      }
      else => {
        text.add(rest[..1])
        rest = rest[1..]
        if text.ends_with(")") { is_in_bare_url = false }
        if text.ends_with("url(") {
          is_in_bare_url = rest.trim_start().get(0) is not some('"' | '\'')
        }
      }
    }
  }

  (text + rest).trim()
}

pub data Declaration { property: Text, value: Text, is_important: Bool }

// Reads a `style` attribute.
pub fn declarations(style: Str) -> List<Declaration> {
  css_syntax.split_outside(simplified(style), ";").filter_map(declaration => {
    (name, rest) = declaration.cut(':')
    (value, priority) = css_syntax.cut_outside(try rest, "!")
    if value.is_blank() or (priority is some(word) and word.trim() != "important") { return none }
    Declaration { property: name.trim(), value: value.trim(), is_important: priority is not none }
  })
}

const statement_ends = ascii_set(`{};`)

// Returns the properties that a style sheet declares, in rules of any kind, and "@import" for each
// sheet that it imports.
pub fn names_in_sheet(sheet: Str) -> List<Text> {
  // CSS passes over the marks of an HTML comment, but not what's between them.
  text = simplified(sheet).replace("<!--", " ").replace("-->", " ")
  var names = List<Text>(), start = 0
  while start < text.size {
    end = start + css_syntax.find_outside(text[start..], statement_ends)
    statement = text[start..end].trim()
    is_selector = text.get(end) == '{'
    if statement.starts_with("@import") {
      names.push("@import")
    } else if not is_selector and statement.cut(':') is (property, some(_)) {
      names.push(property.trim())
    }

    start = end + 1
  }

  names
}
