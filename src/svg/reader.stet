// Reads an SVG's shapes as segments. Whatever isn't read or known to be skipped is refused.
import ../segment { Segment }
import ./element { Element }
import ./kind { Kind }
import ./styling
import ./transform { Transform, identity }
import ./xml { Tag, cannot_read }

pub const namespace = "http://www.w3.org/2000/svg"
const xhtml_namespace = "http://www.w3.org/1999/xhtml"

// The attributes that give a page its size, by name, in the order that they're written back.
pub type Page = List<(Text, Text)>

// The segments' sources count up from 1, so their ties are settled as they would be in text.
// `tag_lines` has each one's line in the SVG.
pub data Svg { segments: List<Segment> = [], tag_lines: List<Size> = [], page: Page = [] }

// What the reader is in. A group's transform includes those of the groups around it, and a style
// sheet has its text so far.
type Scope = document | group(Transform) | shape | sheet(Tag, Text) | skipped

fn is_svgs(tag: Tag) -> Bool { tag.namespace == namespace or tag.namespace == "" }

fn is_skipped(tag: Tag) -> Bool {
  if not is_svgs(tag) { return tag.namespace is not none }
  tag.local_name() is "defs" | "metadata" | "title" | "desc" or styling.is_hidden(tag)
}

// A browser obeys XHTML's style sheets in an SVG too, and an unknown namespace could be either.
fn is_sheet(tag: Tag) -> Bool {
  tag.local_name() == "style"
    and (is_svgs(tag) or tag.namespace == xhtml_namespace or tag.namespace is none)
}

fn links_to_sheet(tag: Tag) -> Bool {
  tag.namespace == xhtml_namespace
    and tag.local_name() == "link"
    and tag.attribute("rel") is some(relation)
    and relation.lower_ascii().words().has("stylesheet")
}

fn kind_of(tag: Tag) -> Kind {
  if not is_svgs(tag) {
    fail cannot_read(tag.line, "<{tag.name}>, whose namespace is unknown")
  }

  Kind.from_name(tag.local_name()) else fail cannot_read(tag.line, "<{tag.name}>")
}

fn Svg.enter_root(edit self, tag: Tag) -> Scope {
  if kind_of(tag) is not :svg { fail cannot_read(tag.line, "<{tag.name}> outside an <svg>") }
  styling.check_page_style(tag)
  for name in ["width", "height", "viewBox", "preserveAspectRatio"] {
    if tag.attribute(name) is some(value) { @page.push((name, value)) }
  }

  if styling.is_hidden(tag) { return :skipped }

  // It would move the page itself, and not the user units on it.
  if element.read_element(tag, :svg).transform != identity {
    fail cannot_read(tag.line, "a transform on <{tag.name}>")
  }

  :group(identity)
}

fn Svg.add_shape(edit self, shape: Element, placing: Transform, tag_line: Size) {
  for polyline in shape.polylines {
    points = polyline.points.map(point => placing.apply(point))
    for at in 1..points.size {
      @segments.push(Segment { from: points[at - 1], to: points[at], source: @segments.size + 1 })
      @tag_lines.push(tag_line)
    }
  }
}

fn Svg.enter(edit self, tag: Tag, parent: Scope) -> Scope {
  // A style sheet applies to the whole drawing, even from inside something that's skipped.
  if links_to_sheet(tag) { fail cannot_read(tag.line, "<{tag.name}> to a style sheet") }
  if is_sheet(tag) { return :sheet(tag, "") }

  if parent is :skipped | :sheet(..) or is_skipped(tag) { return :skipped }
  kind = kind_of(tag)
  if kind is :svg { fail cannot_read(tag.line, "a nested <{tag.name}>") }
  :group(outer) = parent else fail cannot_read(tag.line, "<{tag.name}> inside a shape")

  found = element.read_element(tag, kind)
  placing = outer.after(found.transform)
  if not kind.is_shape { return :group(placing) }
  @add_shape(found, placing, tag.line)
  :shape
}

fn Scope.take_words(edit self, words: Str, line: Size) {
  match edit self {
    :sheet(_, sheet) => sheet.add(words)
    :skipped => {}
    :document | :group(_) | :shape => fail cannot_read(line, "text between tags")
  }
}

// An entity isn't expanded, and could stand for a shape or for some of a style sheet.
fn Scope.check_entity(self, name: Str, line: Size) {
  if self is not :skipped { fail cannot_read(line, "the doctype's entity &{name};") }
}

// xml-stylesheet brings in a style sheet that can't be seen, so it's refused wherever it is.
fn Scope.check_instruction(self, target: Str, line: Size) {
  is_passed_over = self is :skipped | :sheet(..) and target != "xml-stylesheet"
  if not is_passed_over { fail cannot_read(line, "<?{target}?>") }
}

// The lines of `text` end with LF.
pub fn read_svg(text: Str) -> Svg {
  var svg = Svg {}, scopes: List<Scope> = [:document]
  xml.each_event(text, event => {
    edit scope = scopes[scopes.size - 1]
    match event {
      :start(tag) => {
        inner = if scope is :document { svg.enter_root(tag) } else { svg.enter(tag, scope) }
        scopes.push(inner)
      }

      // Comments, CDATA and elements may break up a sheet's text, so it's judged once it's whole.
      :end => if scopes.pop() is some(:sheet(tag, sheet)) { styling.check_sheet(tag, sheet) }
      :space(space) => if edit scope is :sheet(_, sheet) { sheet.add(space) }
      :words(words, line) => scope.take_words(words, line)
      :entity(name, line) => scope.check_entity(name, line)
      :instruction(target, line) => scope.check_instruction(target, line)
    }
  })

  svg
}
