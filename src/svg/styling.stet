// Judges an SVG's styling. `display` is obeyed, anything else that could change which shapes show,
// or their place or size, is refused, and the rest is ignored.
import ./css { Declaration }
import ./kind { Kind }
import ./xml { Tag, cannot_read }

// How a property can change which shapes show, or their place or size.
type Effect =
  | display
  | visibility
  | marker
  | reset
  | transform
  | movement
  | origin
  | zoom
  | path_data
  | rect_geometry
  | size

// The property `marker` sets all of these.
const markers: List<Str> = ["marker-start", "marker-mid", "marker-end"]

fn is_marker(property: Str) -> Bool { property == "marker" or markers.has(property) }

// An element's own style is only refused for these properties, and a style sheet for any of them.
table effect_of(property: Str) -> Effect? {
  "display"                                => :display
  "visibility" or "content-visibility"     => :visibility
  "all"                                    => :reset
  "transform"                              => :transform
  "translate" or "rotate" or "scale" or "offset" or "offset-path" => :movement
  "transform-origin" or "transform-box"    => :origin
  "zoom"                                   => :zoom
  "d"                                      => :path_data
  "x" or "y" or "rx" or "ry"               => :rect_geometry
  "width" or "min-width" or "max-width"    => :size
  "height" or "min-height" or "max-height" => :size
  "inline-size" or "min-inline-size" or "max-inline-size" => :size
  "block-size" or "min-block-size" or "max-block-size" => :size
  else                                     => if is_marker(property) { :marker } else { none }
}

// The properties that declaring this one sets, of those that are looked at.
fn properties_set_by(property: Str) -> List<Str> {
  match property {
    "marker" => markers
    "all" => ["all", "display"]
    else => [property]
  }
}

// A function, such as var(), could give any value.
fn may_hide(visibility: Str) -> Bool { visibility is "hidden" | "collapse" or visibility.has('(') }

// CSS drops a value that it doesn't know, so that one mustn't win over `hidden`.
fn is_visibility(value: Str) -> Bool {
  may_hide(value) or value is "visible" | "inherit" | "initial" | "unset" | "revert"
}

// The declaration that counts for each property that has an effect.
pub type Style = Map<Text, Declaration>

pub fn own_style(tag: Tag) -> Style {
  var style = Style()
  written = tag.attribute("style") else return style
  for declaration in css.declarations(written) {
    if effect_of(declaration.property) is none { continue }
    if declaration.property == "visibility" and not is_visibility(declaration.value) { continue }
    for property in properties_set_by(declaration.property) {
      if declaration.is_important or style.get(property)?.is_important != true {
        style[property] = declaration
      }
    }
  }

  style
}

pub fn is_hidden(tag: Tag) -> Bool {
  style = own_style(tag)
  if style.get("display") is some(display) { return display.value == "none" }
  tag.attribute("display") is some(display) and css.simplified(display) == "none"
}

// Whether this styling would hide, add to, move or reshape the element, so that it can't just be
// ignored.
fn changes_shapes(property: Str, value: Str, tag: Tag, kind: Kind) -> Bool {
  match effect_of(property) else return false {
    :display => false  // It's obeyed.
    :visibility => may_hide(value)
    :marker | :movement => value != "none"
    :reset => true
    :transform => value != "none" or tag.attributes.has("transform")
    :origin => tag.attributes.has("transform")
    :zoom => value is not "normal" | "1" | "100%"
    :path_data => kind is :path
    :rect_geometry | :size => kind is :rect and kind.has_coordinate(property)
  }
}

// Takes an attribute that's also a property, and so only counts where the style doesn't set that.
fn check_property_attribute(tag: Tag, name: Str, style: Style, kind: Kind) {
  if properties_set_by(name).all(property => style.has(property)) { return }
  written = tag.attribute(name) else panic("the tag has this attribute")
  value = css.simplified(written)
  if not value.is_empty() and changes_shapes(name, value, tag, kind) {
    fail cannot_read(tag.line, "<{tag.name}>, whose {name} is {written.trim()}")
  }
}

// Refuses one of the tag's attributes if it's styling that can't be ignored. `style` is the tag's.
pub fn check_attribute(tag: Tag, name: Str, style: Style, kind: Kind) {
  if name == "style" {
    for _, Declaration { property, value, .. } in style {
      if changes_shapes(property, value, tag, kind) { fail tag.bad_attribute(name, property) }
    }
  } else if name == "visibility" or is_marker(name) {
    check_property_attribute(tag, name, style, kind)
  } else if name == "transform-origin" and tag.attributes.has("transform") {
    fail tag.bad_attribute("transform", "a transform-origin")
  }
}

// Takes the outer svg. Only its attributes are written back, so its size has to be in those.
pub fn check_page_style(tag: Tag) {
  for property, _ in own_style(tag) {
    if effect_of(property) is some(:size) { fail tag.bad_attribute("style", property) }
  }
}

// Takes a `style` element and its text. Selectors aren't matched, so any rule might apply.
pub fn check_sheet(tag: Tag, sheet: Str) {
  for name in css.names_in_sheet(sheet) {
    if name == "@import" or effect_of(name) is not none {
      fail cannot_read(tag.line, "<{tag.name}>, which has {name}")
    }
  }
}
