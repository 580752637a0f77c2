// Styling that would resize the drawing, or change which shapes show, is obeyed or refused, however
// it's written. Other styling changes nothing.
import random { Rng }
import ../sketches { pick }
import ./element
import ./reader { drawn }
import ./xml { tag_of }

fn outcome(svg: Str) -> Text {
  Log.line("{svg}")  // This is only shown if the test fails.
  found = reader.read_svg(svg) catch e { return "{e.line}: {e.reason}" }
  if found.segments.is_empty() { "hidden" } else { "cut" }
}

const shaping = """
  display visibility content-visibility marker marker-start marker-mid marker-end all
  transform translate rotate scale transform-origin transform-box offset offset-path zoom
  d x y rx ry width height min-width max-width min-height max-height inline-size max-block-size
  """

const harmless = """
  fill stroke stroke-width opacity clip-path font-size line-height text-transform marker-offset
  backface-visibility --display -webkit-transform r cx dx
  """

// CSS reads a name in any case, and with any of its characters escaped.
fn respelled(name: Str, edit rng: Rng) -> Text {
  var text = ""
  for byte in name.bytes {
    match rng.below(12) {
      0 => text.add("\\{byte.hex(2)} ")
      1 => text.add("\\{byte.hex(6)}")
      2 => text.add("{Char(byte)}".upper_ascii())
      3 if byte > 'f' => text.add("\\{Char(byte)}")
      else => text.push_char(Char(byte))
    }
  }

  text
}

// Returns a sheet that declares the property, among much that only looks like a declaration.
fn sheet_with(property: Str, edit rng: Rng) -> Text {
  decoys = [
    "",
    `/* a{display:none} @import "a"; */`,
    `marker:hover, .display, [style="x:1;y:1;"] {fill:red}`,
    `@media (min-width: 1px) { a { content: "}{;display:none;\";x:1" } }`,
    `@font-face{src:url(data:a;x:1;b),url( "a);x:1" ),url(Bob's.ttf)}`,
    `@charset "utf-8"; a{content:'url(';--x:1}`,
  ]

  rule = pick(edit rng, [
    `a{_}`,
    `* { fill: red;_; stroke: none }`,
    `@media print{@supports (x:1){a:hover{_}}}`,
    `@keyframes k{to{_}}`,
    `a{b{fill:red}_}`,
    `<!-- a{_} -->`,
  ])

  space = pick(edit rng, ["", "\n ", "/* ; */"])
  value = pick(edit rng, ["none", "inline", "1", "var(--a) !important", ""])
  declared = rule.replace("_", "{space}{respelled(property, edit rng)}{space}:{value}")
  "{pick(edit rng, decoys)}{declared}{pick(edit rng, decoys)}"
}

// Writes the text in any of the ways that XML allows.
fn as_xml(text: Str, edit rng: Rng) -> Text {
  var xml = ""
  for char in text.chars {
    match rng.below(if char is '<' | '>' { 2 } else { 20 }) {
      0 => xml.add("&#{Int(char)};")
      1 => xml.add("<![CDATA[{char}]]>")
      2 => xml.add("{char}<!--;x:1;-->")
      3 => xml.add("{char}<desc>;x:1;</desc>")
      else => xml.push_char(char)
    }
  }

  xml
}

// Puts the markup on line 2 of an SVG, often in something that's skipped.
fn planted(markup: Str, edit rng: Rng) -> Text {
  place = pick(edit rng, [
    "_<line/>",
    "<line>_</line>",
    "<line/><defs><g>_</g></defs>",
    "<g display='none'>_</g><line/>",
    "<o:other xmlns:o='other'>_</o:other><line/>",
    "<style>/*_*/</style><line/>",
  ])

  "<svg>\n{place.replace("_", markup)}</svg>"
}

test "a style sheet is refused just if it declares a property that can shape the cuts" (seed: u64) {
  var rng = random.new(seed)
  for property in shaping.words().list() + harmless.words().list() {
    sheet = as_xml(sheet_with(property, edit rng), edit rng)
    refusal = "2: can't read <style>, which has {property}"
    expect outcome(planted("<style>{sheet}</style>", edit rng))
      == if shaping.words().has(property) { refusal } else { "cut" }
  }
}

test "a style sheet that can't be seen is refused" (seed: u64) {
  var rng = random.new(seed)
  start = pick(edit rng, ["", " /**/ ", "@charset 'a';", "<!--", "<!-- --> "])
  source = pick(edit rng, ["'a.css';", "\n url(a.css)", `/**/"a.css" print; a{fill:red}`])
  sheet = as_xml("{start}@{respelled("import", edit rng)}{source}", edit rng)
  expect outcome(planted("<style>{sheet}</style>", edit rng))
    == "2: can't read <style>, which has @import"

  instruction = "<?xml-stylesheet href='a.css'?>"
  for svg in ["\n{instruction}<svg/>", planted(instruction, edit rng)] {
    expect outcome(svg) == "2: can't read <?xml-stylesheet?>"
  }

  expect outcome("<!DOCTYPE svg [<!ENTITY e ''>]>{planted("<style>&e;</style>", edit rng)}")
    == "2: can't read the doctype's entity &e;"
}

fn in_namespace(namespace: Str, markup: Str) -> Text {
  outcome("<svg xmlns:n='http://www.w3.org/{namespace}'>{markup}<line/></svg>")
}

test in_namespace {
  "2000/svg", `<n:style>a{x:1}</n:style>`    => "1: can't read <n:style>, which has x"
  "1999/xhtml", `<n:style>a{x:1</n:style>`   => "1: can't read <n:style>, which has x"
  "1999/xhtml", `<n:link rel="StyleSheet"/>` => "1: can't read <n:link> to a style sheet"
  "1999/xhtml", `<n:link rel="icon"/>`       => "cut"
  "other", `<n:style>a{x:1}</n:style>`       => "cut"
}

data Setting { property: Text, value: Text }

test "visibility and markers are refused just if the setting that wins has an effect" (seed: u64) {
  var rng = random.new(seed)
  for _ in 0..20 {
    var attributes = Map<Text, Text>(), style = ""
    var normal = List<Setting>(), important = List<Setting>()
    for _ in 0..rng.below(7) {
      property =
        pick(edit rng, ["visibility", "marker", "marker-start", "marker-mid", "marker-end"])
      values = if property == "visibility" {
        "visible inherit hidden collapse"
      } else {
        "none none url(#m)"
      }

      value = pick(edit rng, values.words().list())
      declaration = "{respelled(property, edit rng)}:{value.upper_ascii()}"
      match rng.below(3) {
        0 => attributes[property] = value
        1 => {
          style.add("{declaration};")
          normal.push(Setting { property, value })
        }
        else => {
          style.add("{declaration}!important;")
          important.push(Setting { property, value })
        }
      }
    }

    // No attribute wins over another, so one that's none counts for nothing.
    given = attributes.map((property, value) => Setting { property, value })
    weakest_first = given.filter(setting => setting.value != "none") + normal + important
    has_effect = ["visibility", "marker-start", "marker-mid", "marker-end"].any(property => {
      weakest_first.last_where(setting => property.starts_with(setting.property)) is some(winner)
        and winner.value is "hidden" | "collapse" | "url(#m)"
    })

    written = attributes.map((name, value) => "{name}=' {value.upper_ascii()}' ").join("")
    svg = pick(edit rng, [
      "<svg _><line/></svg>",
      "<svg><g _><line/></g></svg>",
      "<svg><line _/></svg>",
    ])
    found = outcome(svg.replace("_", "{written}style='{style}'"))
    expect if has_effect {
      found.contains("visibility") or found.contains("marker")
    } else {
      found == "cut"
    }

    expect outcome(svg.replace("_", "{written}style='{style}' display='none'")) == "hidden"
  }
}

fn line_with(attributes: Str) -> Text {
  outcome("<svg><line {attributes}/></svg>").trim_prefix("1: can't read <line>, whose ")
}

test line_with {
  `style='d\69splay:n\one'`                      => "hidden"
  "visibility='hidden' style='visibility:bogus'" => "visibility is hidden"
  "visibility='/**/Collapse'"                    => "visibility is /**/Collapse"
  "style='--v:hidden;visibility:var(--v)'"       => "style has visibility"
  "visibility='bogus' marker-end=''"             => "cut"
  "marker-mid='url(#M)' style='marker-end:none'" => "marker-mid is url(#M)"
  "style='marker:url(#m);marker-start:none'"     => "style has marker"
  "display='none' style='all:initial'"           => "style has all"
  "style='all:initial;display:none'"             => "hidden"
  "style='content-visibility:hidden'"            => "style has content-visibility"
  "style='offset-path:ray(9deg)'"                => "style has offset-path"
  "style='zoom:2'"                               => "style has zoom"
  "style='zoom:1;content-visibility:auto'"       => "cut"
}

test "styling that would move or reshape an element is refused" {
  styling = each(
    "style='TRANSFORM: scale(2)'",
    "style='transform:none' transform='scale(2)'",
    "style='rotate:90deg'",
    "style='transform-box:fill-box' transform='scale(2)'",
    "transform-origin='center' transform='scale(2)'",
    `style='d:path("M0 0h1")'`,
  )

  expect element.read_element(tag_of("path {styling}"), :path) fails xml.Refusal { .. }
}

test "an element is hidden if its display is none" {
  styling = each(
    "display=' None '",
    "display='none' style='fill:red;display:'",
    "display='inline' style='display:none'",
    "style='display:inline; DISPLAY : NONE ;'",
    "style='display:none ! important;display:inline'",
    "style='/* a; b */display:/**/none'",
  )

  expect is_hidden(tag_of("g {styling}"))
}

test "nothing else hides it" {
  styling = each(
    "fill='none' visibility='hidden' opacity='0' other:display='none'",
    "display='none' style='display:inline'",
    "style='display:none;display:inline'",
    "style='display:inline!important;display:none'",
    "style='display:none!other'",
    "style='display:no/**/ne'",
    "style='--display:none;/*;display:none;*/'",
    `style='font-family:";display:none;";fill:url(;display:none;)'`,
  )

  expect not is_hidden(tag_of("g {styling}"))
}

test "a page's size is all in its attributes, or else the file is refused" {
  property = "{each("", "min-", "max-")}{each("width", "height", "inline-size", "block-size")}"
  style = each(
    "{property}:auto",
    "fill:red; {property.upper_ascii()} /**/ : 9mm !important",
    "display:none;{property}:100%",
  )

  expect drawn("\n<svg {each("", "width='1' height='1'")} style='{style}'/>")
    == "2: can't read <svg>, whose style has {property}"
}

test "a style that doesn't size the page is ignored" {
  style = "stroke-width:2;line-height:2;--width:2;/*width:2*/width:"
  expect drawn(
    "<svg style='{style}'><g style='width:2'><line x2='1' style='inline-size:0'/></g></svg>"
  ) == "1: 0,0 1,0"
}

test "colors and clipping are ignored" {
  text = `<svg><style>line { opacity: 0 }</style>`
    + `<line x2="1" clip-path="url(#a)" stroke="none"/></svg>`
  expect drawn(text) == "1: 0,0 1,0"
}
