// Each segment with its line in the SVG, or else the refusal.
pub fn drawn(text: Str) -> Text {
  svg = read_svg(text) catch e { return "{e.line}: {e.reason}" }
  described = svg.segments.map(each => {
    "{svg.tag_lines[each.source - 1]}: {each.from.exact_text()} {each.to.exact_text()}"
  })

  described.join("; ")
}

test "a segment's line is where its tag begins, and a transform ends with its group" {
  text = """
    <svg><g transform="translate(5)"><g transform="scale(2)"><path
      transform="translate(0 1)" d="M0 0
      h1v1"/></g>
    <line x2="1"></line></g><line x2="1"/></svg>
    """
  expect drawn(text) == "1: 5,2 7,2; 1: 7,2 7,4; 4: 5,0 6,0; 4: 0,0 1,0"
}

test "SVG's elements are known by their namespace, whatever their prefix" {
  text = each(
    "<svg xmlns='{namespace}'><line x2='1'/></svg>",
    "<s:svg xmlns:s='{namespace}' xmlns='other'><s:line x2='1' s:y2='9'/><line/></s:svg>",
    "<svg xmlns:s='other'><s:line xmlns:s='{namespace}' x2='1'/><s:line/></svg>",
  )

  expect drawn(text) == "1: 0,0 1,0"
}

test "what's skipped takes all its contents with it, and nothing else" {
  start = each(
    "defs",
    "metadata",
    "title",
    "desc",
    "style",
    "o:g",
    "g xmlns='other'",
    "g display='none' transform='skewX(1)'",
    "circle style='display:none'",
    "svg display='none'",
  )
  contents = "<g><line display='inline'/></g><circle/>words<![CDATA[<]]><?other?>"
  skipped = "<{start}>{contents}</{start.cut(' ').0}>"
  expect drawn("<svg xmlns:o='other'>{skipped}<line x2='1'>{skipped}</line></svg>") == "1: 0,0 1,0"
}

test "any other element is refused, before whatever is wrong after it" {
  name = each("circle ellipse text use image a switch clipPath foreignObject Rect".words().list())
  parent = each("g", "line")
  expect drawn("<svg><{parent}>\n<{name}\n/><use/></oops>") == "2: can't read <{name}>"
}

test drawn {
  "<svg display='none'><line/></svg>" => ""
  "<svg>\n<svg/></svg>"               => "2: can't read a nested <svg>"
  "<svg><line><line/></line></svg>"   => "1: can't read <line> inside a shape"
  "<svg><s:line/></svg>"              => "1: can't read <s:line>, whose namespace is unknown"
  "<svg xmlns='other'><line/></svg>"  => "1: can't read <svg>, whose namespace is unknown"
  "<html><svg/></html>"               => "1: can't read <html>"
  "<g><line/></g>"                    => "1: can't read <g> outside an <svg>"
  "<svg transform='scale(2)'/>"       => "1: can't read a transform on <svg>"
  "<svg>\nline x2='1'/></svg>"        => "2: can't read text between tags"
  "<svg/>\n0 0 1 1"                   => "2: can't read text between tags"
  "<svg><?other?></svg>"              => "1: can't read <?other?>"
  "<svg>\n<g><line/>"                 => "2: broken XML: <g> isn't closed"
}

test "a doctype's entity is refused just where it could matter" {
  start = "<!DOCTYPE svg [<!ENTITY e 'any'>]><svg xmlns:o='&e;'>\n"
  expect drawn("{start}<line id='&e;' x2='1'/><desc>&e;</desc></svg>") == "2: 0,0 1,0"
  inside = each("&e;", "<line x2='&e;'/>", "<g style='&e;'/>", "<g xmlns='&e;'/>", "<o:line/>")
  expect read_svg("{start}{inside}</svg>") fails xml.Refusal { line: 2, .. }
}
