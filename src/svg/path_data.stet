// Reads a path's `d`, and the `points` of a polyline or a polygon.
import scan { Scanner }
import ../exact { Point, Rational }
import ./numbers { BadValue, has_more, read_number, read_numbers, unexpected }
import ./xml { white_space }

// Points with a segment from each to the next.
pub data Polyline { points: List<Point> }

pub fn Polyline.close(edit self) {
  if @points is [first, .., last] and first != last { @points.push(copy first) }
}

pub fn read_points(value: Str) -> Polyline {
  if value.is_blank() { return Polyline { points: [] } }
  var scanner = scan.new(value)
  coordinates = read_numbers(edit scanner)
  if not scanner.is_at_end() { fail unexpected(scanner, "a number") }
  if coordinates.size % 2 == 1 { fail BadValue { what: "an x with no y" } }
  Polyline { points: coordinates.chunks(2).map(pair => Point { x: pair[0], y: pair[1] }) }
}

fn read_along_axis(edit scanner: Scanner, command: Char, current: Rational) -> Rational {
  number = read_number(edit scanner)
  if command is 'a'..='z' { current.plus(number) } else { number }
}

// Reads where one step of an M, L, H or V goes.
fn read_target(edit scanner: Scanner, command: Char, take at: Point) -> Point {
  match command {
    'H' | 'h' => Point { ..at, x: read_along_axis(edit scanner, command, at.x) }
    'V' | 'v' => Point { ..at, y: read_along_axis(edit scanner, command, at.y) }
    else => {
      x = read_along_axis(edit scanner, command, at.x)
      _ = has_more(edit scanner)
      Point { x, y: read_along_axis(edit scanner, command, at.y) }
    }
  }
}

fn read_command(edit scanner: Scanner) -> Char {
  start = copy scanner
  command = scanner.next() else panic("there's more to read")
  match command.lower_ascii() {
    'm' | 'l' | 'h' | 'v' | 'z' => scanner.skip_while(white_space)
    'c' | 's' | 'q' | 't' | 'a' => fail BadValue { what: "a curve ({command})" }
    else => fail unexpected(start, "a command")
  }

  command
}

pub fn read_path(value: Str) -> List<Polyline> {
  var scanner = scan.new(value.trim())
  if scanner.peek() is some(first) and first is not 'M' | 'm' { fail unexpected(scanner, "an M") }

  var finished = List<Polyline>(), current = Polyline { points: [] }, at = exact.origin
  while not scanner.is_at_end() {
    command = read_command(edit scanner)
    if command is 'Z' | 'z' {
      current.close()
      at = current.points[0]
      continue  // A line that follows goes on from that start, and may be closed to it again.
    }

    if command is 'M' | 'm' {
      finished.push(replace(edit current, Polyline { points: [] }))
    }

    loop {
      at = read_target(edit scanner, command, at)
      current.points.push(at)
      if not has_more(edit scanner) { break }
    }
  }

  finished.push(current)
  finished.retain(polyline => polyline.points.size > 1)
  finished
}
