// Shapes and text, in pixels. Their looks come from the classes in style.svg.
import markup
import unicode

pub type Canvas { shapes: List<Html> = [] }

pub fn Canvas.new() -> Canvas { Canvas {} }

fn px(value: F64) -> Text { value.to_fixed(1).without_trailing_zeros() }

pub fn Canvas.line(edit self, class: Str, from: (F64, F64), to: (F64, F64)) {
  @shapes.push("""
    <line class="{class}" x1="{px(from.0)}" y1="{px(from.1)}" x2="{px(to.0)}" y2="{px(to.1)}"/>

    """)
}

// A bar that's centered on y. It's at least a pixel and a half wide, so that it can always be seen.
pub fn Canvas.bar(edit self, class: Str, from_x: F64, to_x: F64, y: F64, height: F64) {
  width = max((to_x - from_x).abs(), 1.5)
  left = px((from_x + to_x - width) / 2.0)
  top = px(y - height / 2.0)
  @shapes.push("""
    <rect class="{class}" x="{left}" y="{top}" width="{px(width)}" height="{px(height)}"/>

    """)
}

pub fn Canvas.dot(edit self, class: Str, x: F64, y: F64) {
  @shapes.push("<circle class=\"{class}\" cx=\"{px(x)}\" cy=\"{px(y)}\" r=\"4.5\"/>\n")
}

// This is large enough to surround a dot at the same place.
pub fn Canvas.diamond(edit self, class: Str, x: F64, y: F64) {
  @shapes.push(
    "<path class=\"{class}\" d=\"M{px(x)} {px(y - 9.5)}l9.5 9.5 -9.5 9.5 -9.5 -9.5z\"/>\n"
  )
}

// Text of the ordinary size is centered on y.
pub fn Canvas.text(edit self, class: Str, x: F64, y: F64, words: Str) {
  @shapes.push("<text class=\"{class}\" x=\"{px(x)}\" y=\"{px(y + 4.5)}\">{words}</text>\n")
}

const style: Html = embed "style.svg"

// A saved chart is recognized by how it begins, so after a change --out would refuse older ones.
pub const opening = "<svg"

expect Canvas().document("Any", 1.0, 1.0).starts_with(opening)

pub fn Canvas.document(self, title: Str, width: F64, height: F64) -> Text {
  w = px(width)
  h = px(height)
  image: Html = """
    <svg xmlns="http://www.w3.org/2000/svg" width="{w}" height="{h}" viewBox="0 0 {w} {h}">
    <title>{title}</title>
    {style}<rect class="paper" width="{w}" height="{h}"/>
    {@shapes}</svg>

    """
  image.xml()
}

// Breaks text at spaces, into lines of at most this many columns unless a word is longer.
pub fn wrap(text: Str, columns: Int) -> List<Text> {
  var lines = List<Text>(), line = ""
  for word in text.words() {
    if line.is_empty() {
      line = word
    } else if unicode.display_width(line) + 1 + unicode.display_width(word) <= columns {
      line.add(" {word}")
    } else {
      lines.push(replace(edit line, word))
    }
  }

  lines + [line]
}

expect wrap("one two three", 7) == ["one two", "three"]
expect wrap("seventeen a", 4) == ["seventeen", "a"]
