// As much of XML as a KML file needs: its elements and their text, without attributes.
import html
import scan { Scanner }

// A name is given without its prefix, so kml:Polygon is Polygon.
pub type Token = start(name: Text) | end(name: Text) | text(Text)

const name_ends = ascii_set(" \t\r\n/>")
const tag_marks = ascii_set("\"'>")

// This is none if the text is cut short, or its tags don't pair up.
pub fn tokens(text: Str) -> List<Token>? {
  var input = scan.new(text), found = List<Token>(), open = List<Text>()
  while not input.is_at_end() {
    if input.eat("<![CDATA[") {
      found.push(:text(try eat_through(edit input, "]]>")))
    } else if input.eat("<!--") {
      _ = try eat_through(edit input, "-->")
    } else if input.eat("<?") or input.eat("<!") {
      _ = try eat_through(edit input, ">")
    } else if input.eat("</") {
      name = local_name((try eat_through(edit input, ">")).trim())
      if open.pop() != name { return none }
      found.push(:end(name))
    } else if input.eat("<") {
      name = local_name(input.eat_until_one_of(name_ends))
      found.push(:start(name))
      if (try eat_attributes(edit input)).ends_with("/") {
        found.push(:end(name))
      } else {
        open.push(name)
      }
    } else {
      found.push(:text(html.unescape(input.eat_until('<'))))
    }
  }

  if open.is_empty() { found } else { none }
}

fn local_name(name: Str) -> Text { name.cut(':').1 else name }

// Gives what comes before the mark, or none if the mark never comes.
fn eat_through(edit input: Scanner, mark: Str) -> Text? {
  before = Text(input.eat_until_text(mark))
  if input.eat(mark) { before } else { none }
}

// Goes to the end of a tag, past any > that's in quotes, and gives what follows the last value.
fn eat_attributes(edit input: Scanner) -> Text? {
  loop {
    unquoted = Text(input.eat_until_one_of(tag_marks))
    if input.eat(">") { return unquoted }
    quote = if input.eat("'") { "'" } else if input.eat("\"") { "\"" } else { return none }
    _ = try eat_through(edit input, quote)
  }
}
