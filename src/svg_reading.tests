// Reads a chart back from its SVG, which has an element on each line. This shares no code with the
// modules that draw it.

// The lines that draw elements with exactly this class.
pub fn elements(image: Str, tag: Str, class: Str) -> List<Text> {
  image.lines().filter(line => line.starts_with("<{tag} class=\"{class}\"")).map(line => "{line}")
}

// An attribute's first number.
pub fn number(element: Str, attribute: Str) -> F64 {
  rest = element.cut_text(" {attribute}=\"").1 else panic("the element has that attribute")
  rest.cut('"').0.trim_prefix("M").cut(' ').0.to_float() else panic("it's a number")
}

pub fn content(element: Str) -> Text {
  (element.trim_suffix("</text>").cut('>').1 else "").replace("&lt;", "<")
}

pub fn words(image: Str, class: Str) -> List<Text> {
  elements(image, "text", class).map(element => content(element))
}

// Where the text of this size's row stands, which is 4.5 pixels below the row's middle.
pub fn baseline(image: Str, name: Str) -> F64 {
  number(
    image.lines().first_where(line => line.contains(">{name}<")) else panic("it has a row"),
    "y",
  )
}

// The words on one line of the chart, from left to right. An uneven jump gets a "!".
pub fn words_at(image: Str, y: F64) -> List<Text> {
  image.lines()
    .filter(line => line.starts_with("<text") and number(line, "y") == y)
    .sorted_by(line => number(line, "x"))
    .map(line => content(line) + if line.contains("warning") { "!" } else { "" })
}

// The elements from this part's heading to the next part's.
pub fn panel_of(image: Str, title: Str) -> Text {
  rest = image.cut_text(">{title}</text>").1 else panic("the part has a heading")
  rest.cut_text("<text class=\"heading\"").0
}

// Where each of a panel's ticks stands, and the inches that its label gives.
pub fn ticks_on(panel: Str) -> List<(F64, F64)> {
  elements(panel, "text", "small quiet middle")
    .map(tick => (number(tick, "x"), content(tick).to_float() else panic("it's a number")))
}

// A panel's scale, as a reader would take it from the outermost ticks. `pixel` is in inches.
pub data Ruler { first_x: F64, first_inches: F64, pixel: F64 }

pub fn Ruler.new(panel: Str) -> Ruler {
  ticks = ticks_on(panel)
  (first, last) = (ticks[0], ticks[ticks.size - 1])
  Ruler { first_x: first.0, first_inches: first.1, pixel: (last.1 - first.1) / (last.0 - first.0) }
}

pub fn Ruler.inches_at(self, x: F64) -> F64 { @first_inches + (x - @first_x) * @pixel }

// A mark's class, the y of its middle, and the inches at its left and right ends.
pub data Mark { class: Text, y: F64, from: F64, to: F64 }

// The marks on the axis of one panel, or of a chart of one part.
pub fn marks_on(panel: Str) -> List<Mark> {
  ruler = Ruler(panel)
  var marks = List<Mark>()
  for line in panel.lines() {
    class = line.cut_text(" class=\"").1.map(rest => rest.cut('"').0) else continue
    (left, width, y) = match class {
      "body" | "good" | "bad" => (number(line, "cx"), 0.0, number(line, "cy"))
      "band" | "covered" | "gap" =>
        (number(line, "x"), number(line, "width"), number(line, "y") + number(line, "height") / 2.0)
      "nearest" => (number(line, "x1"), 0.0, number(line, "y1") + 11.0)
      "proposed" => (
        number(line, "d"),
        0.0,
        (line.words().get(3)?.cut('l').0.to_float() else panic("it's a path")) + 9.5,
      )
      else => continue
    }

    marks.push(Mark { class, y, from: ruler.inches_at(left), to: ruler.inches_at(left + width) })
  }

  marks
}

// A letter's width in Helvetica, as a share of the font's size, rounded up to one of a few.
table letter_width(letter: Char) -> F64 {
  ' ' or ',' or '.' or ';' or ':' or 'i' or 'j' or 'l' or 'f' or 't' => 0.28
  '(' or ')' or '-' or 'r' => 0.34
  '+' or '<'               => 0.59
  'm' or 'M' or 'W'        => 0.95
  'w' or 'A'..='Z'         => 0.78
  else                     => 0.56
}

// The room that a text takes.
pub data TextBox { words: Text, left: F64, right: F64, top: F64, bottom: F64 }

fn box_of(element: Str) -> TextBox {
  classes = (element.split('"').get(1) else panic("it has a class")).words().list()
  font_size = if classes.has("title") {
    30.0
  } else if classes.has("heading") {
    21.0
  } else if classes.has("small") {
    11.5
  } else {
    13.0
  }

  words = content(element)
  weight = if classes.has("strong") { 1.08 } else { 1.0 }
  width = font_size * weight * words.char_list().sum(letter => letter_width(letter))
  anchor = if classes.has("end") { 1.0 } else if classes.has("middle") { 0.5 } else { 0.0 }
  left = number(element, "x") - anchor * width
  y = number(element, "y")
  TextBox {
    words,
    left,
    right: left + width,
    top: y - 0.95 * font_size,
    bottom: y + 0.25 * font_size,
  }
}

pub fn text_boxes(image: Str) -> List<TextBox> {
  image.lines().filter(line => line.starts_with("<text")).map(line => box_of(line))
}
