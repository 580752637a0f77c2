// Reads a drawing. Each line has one segment, as `x1 y1 x2 y2`, and # begins a comment.
import ./exact { Point, Rational }

// `line` is the line of the input that drew it, counted from 1.
pub data Segment { from: Point, to: Point, line: Size }

pub data InvalidLine { line: Size, mistake: Mistake }

pub table Mistake  | message: LogLine {
  not_four_numbers | "expected four numbers, x1 y1 x2 y2"
  not_a_decimal    | "a coordinate has to be a plain decimal, such as -12.5"
}

const byte_order_mark = "\u{feff}"

fn read_coordinate(word: [u8], line: Size) -> Rational {
  Rational.from_decimal(word.utf8_lossy()) else fail InvalidLine { line, mistake: :not_a_decimal }
}

fn read_point(x: [u8], y: [u8], line: Size) -> Point {
  Point { x: read_coordinate(x, line), y: read_coordinate(y, line) }
}

pub fn read_segments(contents: [u8]) -> List<Segment> {
  unmarked = contents.strip_prefix(byte_order_mark) else contents
  with_lf_endings = unmarked.replace("\r\n", "\n").replace("\r", "\n")
  var segments = List<Segment>(), line = 0
  for text in with_lf_endings.split('\n') {
    line += 1
    (before_comment, _) = text.cut('#')
    match before_comment.words().list() {
      [] => {}
      [x1, y1, x2, y2] => {
        segments.push(Segment {
          from: read_point(x1, y1, line),
          to: read_point(x2, y2, line),
          line,
        })
      }
      else => fail InvalidLine { line, mistake: :not_four_numbers }
    }
  }

  segments
}
