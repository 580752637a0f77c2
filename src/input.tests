fn summary(contents: [u8]) -> List<Text> {
  read_segments(contents)
    .map(each => "{each.source}: {each.from.exact_text()} {each.to.exact_text()}")
}

test "comments, blank lines, tabs, CR LF and a byte-order mark are passed over" {
  contents = "\u{feff}0 0 1.5 0\r\n\r\n# lid\n\t-1\t2  3 4 # hinge"
  expect summary(contents) == ["1: 0,0 1.5,0", "4: -1,2 3,4"]
}

test "a comment ends at a CR that has no LF" {
  expect summary("# lid\r0 0 1 1\r") == ["2: 0,0 1,1"]
}

table Ending | bytes: Str {
  lf         | "\n"
  cr_lf      | "\r\n"
  cr         | "\r"
}

data Row { numbers: (Int, Int, Int, Int)?, comment: List<u8>?, ending: Ending }

test "every segment is read, with its line, whatever is around it" (rows: List<Row>) {
  var contents = List<u8>(), expected = List<Text>()
  for index, row in rows {
    contents.push(' ')  // Or a CR and then an empty line's LF would be a single ending.
    if row.numbers is some((x1, y1, x2, y2)) {
      contents.extend("{x1} {y1} {x2} {y2}")
      expected.push("{index + 1}: {x1},{y1} {x2},{y2}")
    }

    if row.comment is some(comment) {
      contents.push('#')
      contents.extend(comment.filter(byte => byte != '\r' and byte != '\n'))
    }

    contents.extend(row.ending.bytes)
  }

  expect summary(contents) == expected
}

test "a comment may be in any encoding" {
  expect summary(concat(["0 0 1 1 # caf", [0xe9]])) == ["1: 0,0 1,1"]
}

test "a mistake is reported with its line" {
  expect read_segments(each("\n0 0 1", "\n0 0 1 1 1", "\n0,0 1,1")) fails InvalidLine {
    line: 2,
    mistake: :not_four_numbers,
  }

  expect read_segments("0 0 1 1\n\n0 0 1e3 1") fails InvalidLine {
    line: 3,
    mistake: :not_a_decimal,
  }
}

expect read_segments("").is_empty()

test "a file is an SVG if it begins with <, and its lines end as text's do" {
  ending = each(Ending.all).bytes
  start = each(ending, "\u{feff} {ending}\t", "{ending}\u{feff}")
  contents = concat(["{start}<svg><!-- caf", [0xe9], " -->{ending}<line/></svg>"])
  expect read_document(contents).format == :svg([3], [])
  expect read_document("# <svg/>{ending}0 0 1 1").format == :text
}

test "an SVG may be in UTF-16, and text still may not" {
  is_big_endian = each(false, true)
  text = each("<svg width='é'>\r\n<line/></svg>", "0 0 1 1")
  var contents = List<u8>()
  for unit in "\u{feff}{text}".to_utf16() {
    if is_big_endian { contents.put_be16(unit) } else { contents.put_le16(unit) }
  }

  if text.starts_with("<") {
    expect read_document(contents).format == :svg([2], [("width", "é")])
  } else {
    expect read_document(contents) fails InvalidLine { line: 1, .. }
  }
}
