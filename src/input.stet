// Reads a drawing, which is an SVG or text. Each line of text has one segment, as `x1 y1 x2 y2`,
// and `#` begins a comment.
import ./exact { Point, Rational }
import ./segment { Segment }
import ./svg/reader { Page, Svg }

pub type Format = text | svg(tag_lines: List<Size>, page: Page)

// In text, a segment's source is its line. A line of an SVG may have many segments, so there the
// sources count the segments, and `tag_lines` has each one's line.
pub fn Format.line_in_file(self, source: Size) -> Size {
  if self is :svg(tag_lines, _) { tag_lines[source - 1] } else { source }
}

pub data Document { segments: List<Segment>, format: Format }

pub data InvalidLine { line: Size, mistake: Mistake }

pub table Mistake  | message: LogLine {
  not_four_numbers | "expected four numbers, x1 y1 x2 y2"
  not_a_decimal    | "a coordinate has to be a plain decimal, such as -12.5"
}

const byte_order_mark = "\u{feff}"

fn read_coordinate(word: [u8], line: Size) -> Rational {
  Rational.from_decimal(word.utf8_lossy()) else fail InvalidLine { line, mistake: :not_a_decimal }
}

fn read_point(x: [u8], y: [u8], line: Size) -> Point {
  Point { x: read_coordinate(x, line), y: read_coordinate(y, line) }
}

fn with_lf_endings(contents: [u8]) -> List<u8> {
  contents.replace("\r\n", "\n").replace("\r", "\n")
}

pub fn read_segments(contents: [u8]) -> List<Segment> {
  unmarked = contents.strip_prefix(byte_order_mark) else contents
  var segments = List<Segment>(), line = 0
  for text in with_lf_endings(unmarked).split('\n') {
    line += 1
    (before_comment, _) = text.cut('#')
    match before_comment.words().list() {
      [] => {}
      [x1, y1, x2, y2] => {
        segments.push(Segment {
          from: read_point(x1, y1, line),
          to: read_point(x2, y2, line),
          source: line,
        })
      }
      else => fail InvalidLine { line, mistake: :not_four_numbers }
    }
  }

  segments
}

// Converts from UTF-16 if a byte order mark says so, as some drawing programs save an SVG that way.
fn as_utf8(contents: [u8]) -> List<u8> {
  if contents.be16(0) is not some(0xfeff | 0xfffe) { return contents }
  is_big_endian = contents[0] == 0xfe
  units =
    contents.chunks(2).filter_map(pair => if is_big_endian { pair.be16(0) } else { pair.le16(0) })
  Text.from_utf16(units).into_bytes()
}

// Returns the file's text if it's an SVG.
fn as_svg(contents: [u8]) -> Text? {
  bytes = as_utf8(contents)
  start = try bytes.find('<')
  space = bytes[..start].replace(byte_order_mark, "")
  if not space.trim().is_empty() { return none }
  with_lf_endings(concat([space, bytes[start..]])).utf8_lossy()
}

pub fn read_document(contents: [u8]) -> Document {
  text = as_svg(contents) else return Document { segments: read_segments(contents), format: :text }
  Svg { segments, tag_lines, page } = reader.read_svg(text)
  Document { segments, format: :svg(tag_lines, page) }
}
