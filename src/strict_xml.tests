// Reads the XML that a picture is written in, and panics at anything that isn't well formed. It
// knows no comments, declarations or CDATA, since a picture has none.
import scan { Scanner }

// `text` is what the element itself holds, and `parent` is an index among the elements.
pub data Element { name: Text, attributes: Map<Text, Text>, text: Text = "", parent: Int? }

const name_bytes = ascii_set_where(c => c is 'a'..='z' | 'A'..='Z')

const entities = [
  ("lt", "<"),
  ("gt", ">"),
  ("amp", "&"),
  ("quot", "\""),
  ("#39", "'"),
  ("#13", "\r"),
]

// In the order of their start tags.
pub fn elements(xml: Str) -> List<Element> {
  if not xml.char_list().all(is_allowed) { panic("XML forbids one of its characters") }

  var input = scan.new(xml.trim_end()), found = List<Element>(), open = List<Int>()
  loop {
    if input.eat("</") {
      name = found[open.pop() else panic("nothing is open")].name
      if not input.eat("{name}>") { panic("an end tag doesn't match") }
    } else {
      found.push(read_start_tag(edit input, open.last()))
      if input.eat(">") {
        open.push(found.size - 1)
      } else if not input.eat("/>") {
        panic("a tag isn't closed")
      }
    }

    inner = open.last() else break
    found[inner].text.add(unescaped(input.eat_until('<')))
  }

  if not input.is_at_end() { panic("something follows the root") }
  found
}

fn is_allowed(c: Char) -> Bool {
  Int(c) is 9 | 10 | 13 | 0x20..=0xd7ff | 0xe000..=0xfffd | 0x10000..=0x10ffff
}

fn read_start_tag(edit input: Scanner, parent: Int?) -> Element {
  if not input.eat("<") { panic("expected a tag") }
  var element = Element { name: input.eat_while(name_bytes), attributes: Map(), parent }
  if element.name.is_empty() { panic("a tag has no name") }
  while input.eat(" ") {
    key = input.eat_while(name_bytes)
    quote = if input.eat("='") { "'" } else if input.eat("=\"") { "\"" } else { panic("no value") }
    value = input.eat_until_text(quote)
    if not input.eat(quote) or value.has('<') { panic("a value isn't closed") }
    if element.attributes.has(key) { panic("an attribute is repeated") }
    element.attributes[key] = unescaped(value)
  }

  element
}

fn unescaped(source: Str) -> Text {
  if source.contains("]]>") { panic("XML forbids ]]> in text") }
  var input = scan.new(source), text = ""
  loop {
    text.add(input.eat_until('&'))
    if input.is_at_end() { return text }
    (name, character) =
      entities.first_where(entity => input.rest.starts_with("&{entity.0};")) else panic("a bare &")
    _ = input.eat("&{name};")
    text.add(character)
  }
}

pub fn Element.has_class(self, class: Str) -> Bool {
  @attributes.get("class") is some(classes) and classes.words().has(class)
}

pub fn Element.number(self, key: Str) -> Int {
  @attributes.get(key)?.to_int() else panic("the attribute isn't a number")
}
