// Reads XML in the order that it's written, so that the first thing that's wrong is found first.
import scan

// Why a file isn't read.
pub data Refusal { line: Size, reason: Text }

// Refuses something that's good XML, but that the program doesn't understand.
pub fn cannot_read(line: Size, what: Str) -> Refusal {
  Refusal { line, reason: "can't read {what}" }
}

// A doctype is skipped, so a value that needs one of its entities is none. So is a namespace that
// does, or whose prefix isn't declared. It's empty if the element has no namespace.
pub data Tag { name: Text, line: Size, namespace: Text?, attributes: Map<Text, Text?> }

pub fn Tag.local_name(self) -> Str { @name.cut(':').1 else @name }

pub fn Tag.bad_attribute(self, attribute: Str, what: Str) -> Refusal {
  cannot_read(@line, "<{@name}>, whose {attribute} has {what}")
}

// Returns none if the tag has no such attribute, and fails if its value isn't known.
pub fn Tag.attribute(self, name: Str) -> Text? {
  value = try @attributes.get(name)
  known = value else fail @bad_attribute(name, "an entity from the doctype")
  known
}

pub type Event =
  | start(Tag)
  | end
  | space(Text)                    // White space between tags.
  | words(text: Text, line: Size)  // Any other text there.
  | entity(name: Text, line: Size)
  | instruction(target: Text, line: Size)

pub const white_space = ascii_set(" \t\r\n")
const name_starts = ascii_set_where(c => c is 'a'..='z' | 'A'..='Z' | '_')
const name_parts = ascii_set_where(c => name_starts.has(c) or c is '0'..='9' | '-' | '.' | ':')

// `declarations` are the names of its xmlns attributes.
data OpenElement { name: Text, line: Size, declarations: List<Text> }

type Parser {
  scanner: scan.Scanner,
  lines: scan.LineIndex,
  open: List<OpenElement> = [],
  namespaces: Map<Text, List<Text?>> = Map(),  // By xmlns attribute, with the innermost last.
  entities: Set<Text> = Set(),
  has_root: Bool = false,
}

fn Parser.line(self) -> Size { Size(@lines.line_at(@scanner.offset())) }

fn broken(line: Size, how: Str) -> Refusal { Refusal { line, reason: "broken XML: {how}" } }

fn is_allowed(char: Char) -> Bool {
  char is '\t' | '\n' | '\r' | ' '..='\u{fffd}' or Int(char) > 0xffff
}

fn Parser.skip_space(edit self) -> Bool { not @scanner.eat_while(white_space).is_empty() }

fn Parser.read_name(edit self) -> Text {
  if not (@scanner.peek_byte() is some(first) and (first > 127 or name_starts.has(first))) {
    fail broken(@line(), "expected a name")
  }

  @scanner.eat_chars_while(char => Int(char) > 127 or name_parts.has(u8(Int(char))))
}

// Returns what comes before `ending`, and passes over both.
fn Parser.read_through(edit self, ending: Str) -> Text {
  line = @line()
  before: Text = @scanner.eat_until_text(ending)
  if not @scanner.eat(ending) { fail broken(line, "{ending} is missing") }
  if not before.chars.all(is_allowed) { fail broken(line, "there's a control character") }
  before
}

// Reads what follows an &, and returns that name with its character, or none if it's the doctype's.
fn Parser.read_reference(edit self) -> (Text, Char?) {
  name = if @scanner.eat("#") { "#{@scanner.eat_while(name_parts)}" } else { @read_name() }
  char = referenced_char(name)
  if not @scanner.eat(";") or (char is none and not @entities.has(name)) {
    fail broken(@line(), "&{name} isn't a character or an entity")
  }

  (name, char)
}

fn referenced_char(name: Str) -> Char? {
  match name {
    "lt" => '<'
    "gt" => '>'
    "amp" => '&'
    "quot" => '"'
    "apos" => '\''
    else => {
      digits = try name.strip_prefix("#")
      code = try digits.trim_prefix("x").parse_digits(if digits.starts_with("x") { 16 } else { 10 })
      char = try Char.of(try u32.of(code))
      if is_allowed(char) { char } else { none }
    }
  }
}

fn Parser.read_value(edit self, name: Str) -> Text? {
  line = @line()
  quote = @scanner.next()
  if quote is not some('"' | '\'') { fail broken(line, "the value of {name} isn't in quotes") }

  var value = "", is_known = true
  loop {
    match @scanner.next() {
      some(char) if char == quote => return if is_known { value } else { none }
      some('&') => if @read_reference().1 is some(char) {
        value.push_char(char)
      } else {
        is_known = false
      }
      some('\t' | '\n') => value.push(' ')
      some(char) if char != '<' and is_allowed(char) => value.push_char(char)
      else => fail broken(line, "the value of {name} isn't closed")
    }
  }
}

// Stops at the > or /> that ends the tag.
fn Parser.read_attributes(edit self) -> Map<Text, Text?> {
  var attributes = Map<Text, Text?>()
  loop {
    is_spaced = @skip_space()
    if @scanner.rest.starts_with(">") or @scanner.rest.starts_with("/>") { return attributes }
    if not is_spaced {
      fail broken(@line(), "expected a space, or the end of a tag")
    }

    name = @read_name()
    if attributes.has(name) { fail broken(@line(), "{name} is given twice") }
    _ = @skip_space()
    if not @scanner.eat("=") { fail broken(@line(), "{name} has no value") }
    _ = @skip_space()
    attributes[name] = @read_value(name)
  }
}

fn Parser.open_element(edit self, line: Size) -> Tag {
  name = @read_name()
  if @has_root and @open.is_empty() { fail broken(line, "<{name}> is after the outermost element") }
  attributes = @read_attributes()
  declarations = attributes.keys().filter(key => key.cut(':').0 == "xmlns")
  for key in declarations { @namespaces.get_or_insert(key, []).push(attributes[key]) }
  @open.push(OpenElement { name, line, declarations })
  @has_root = true
  Tag { name, line, namespace: @namespace_of(name), attributes }
}

fn Parser.namespace_of(self, name: Str) -> Text? {
  (prefix, local_name) = name.cut(':')
  key = if local_name is none { "xmlns" } else { "xmlns:{prefix}" }
  if @namespaces.get(key) is some([.., innermost]) { return innermost }
  if local_name is none { "" } else { none }
}

fn Parser.close_element(edit self, name: Str, line: Size) {
  element = @open.pop() else fail broken(line, "</{name}> closes nothing")
  if element.name != name {
    fail broken(line, "</{name}> doesn't close <{element.name}>")
  }

  for key in element.declarations { _ = @namespaces[key].pop() }
}

fn Parser.skip_comment(edit self) {
  _ = @read_through("--")
  if not @scanner.eat(">") { fail broken(@line(), "a comment has -- in it") }
}

fn Parser.skip_doctype(edit self, line: Size) {
  var is_in_brackets = false
  loop {
    match @scanner.next() else fail broken(line, "the doctype isn't closed") {
      '<' if @scanner.eat("!--") => @skip_comment()
      '<' if @scanner.eat("?") => _ = @read_through("?>")
      '<' if @scanner.eat("!ENTITY") => {
        if @skip_space() and not @scanner.eat("%") { @entities.add(@read_name()) }
      }
      '<' if not @scanner.eat("!") => fail broken(line, "the doctype isn't closed")
      '"' => _ = @read_through("\"")
      '\'' => _ = @read_through("'")
      '[' => is_in_brackets = true
      ']' => is_in_brackets = false
      '>' if not is_in_brackets => return
      else => {}
    }
  }
}

fn text_event(take text: Text, line: Size) -> Event {
  if text.is_blank() { :space(text) } else { :words(text, line) }
}

// Reads what follows a <.
fn Parser.read_markup(edit self, handle: fn(Event) fails Refusal) {
  line = @line()
  if @scanner.eat("!--") {
    @skip_comment()
  } else if not @has_root and @scanner.eat("!DOCTYPE") {
    @skip_doctype(line)
  } else if not @open.is_empty() and @scanner.eat("![CDATA[") {
    handle(text_event(@read_through("]]>"), line))
  } else if @scanner.eat("?") {
    target = @read_name()
    _ = @read_through("?>")
    if target == "xml" and @has_root { fail broken(line, "the XML declaration isn't at the top") }
    if target != "xml" { handle(:instruction(target, line)) }
  } else if @scanner.eat("/") {
    name = @read_name()
    _ = @skip_space()
    if not @scanner.eat(">") { fail broken(line, "</{name} has no >") }
    @close_element(name, line)
    handle(:end)
  } else {
    tag = @open_element(line)
    name = copy tag.name
    handle(:start(tag))
    if @read_through(">") == "/" {
      @close_element(name, line)
      handle(:end)
    }
  }
}

// Passes on all but comments, the XML declaration and a doctype. The lines of `text` end with LF.
pub fn each_event(text: Str, handle: fn(Event) fails Refusal) {
  var parser = Parser { scanner: scan.new(text), lines: scan.LineIndex.new(text) }
  loop {
    space: Text = parser.scanner.eat_while(white_space)
    if not space.is_empty() { handle(:space(space)) }
    line = parser.line()
    match parser.scanner.next() else break {
      '<' => parser.read_markup(handle)
      '&' => match parser.read_reference() {
        (name, none) => handle(:entity(name, line))
        (_, some(char)) => handle(text_event("{char}", line))
      }
      char if is_allowed(char) => {
        rest = parser.scanner.eat_chars_while(next => next is not '<' | '&' and is_allowed(next))
        words = "{char}{rest}"
        if words.contains("]]>") { fail broken(line, "]]> closes nothing") }
        handle(:words(words, line))
      }
      else => fail broken(line, "there's a control character")
    }
  }

  if parser.open.last() is some(element) {
    fail broken(element.line, "<{element.name}> isn't closed")
  }

  if not parser.has_root { fail broken(parser.line(), "there's no element") }
}
