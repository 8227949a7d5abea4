// The whole picture: a title, a key, and a panel for each part.
import unicode
import ./figures
import ./panel { Layout }
import ./pattern { Pattern }
import ./review { Review }
import ./svg { Canvas }

const margin = 36.0
const plot_width = 680.0

pub fn draw(sweater: Pattern) -> Text {
  layout = layout_for(sweater)
  var canvas = Canvas(), y = margin
  for line in svg.wrap(sweater.title, 56) {
    canvas.text("title", margin, y + 18.0, line)
    y += 38.0
  }

  canvas.text("quiet", margin, y + 10.0, "Size grading chart. Measurements are in inches.")
  y = draw_key(edit canvas, y + 44.0)
  for part in sweater.parts { y = panel.draw(edit canvas, Review(part), layout, y + 40.0) }
  canvas.document("{sweater.title}: size grading chart", layout.right + margin, y + margin)
}

fn layout_for(sweater: Pattern) -> Layout {
  var longest_name = 0
  for part in sweater.parts {
    for size in part.sizes {
      longest_name = max(longest_name, unicode.display_width(size.name))
    }
  }

  plot_left = margin + max(20.0 + 9.5 * F64(longest_name), 84.0)
  plot_right = plot_left + plot_width
  Layout { left: margin, plot_left, plot_right, right: plot_right + figures.width }
}

table Symbol | label: Str {
  body       | "Body"
  band       | "Target band: body + ease"
  good       | "Finished as written, fits"
  bad        | "Finished as written, misses"
  proposed   | "Proposed"
  even       | "Jump from the size before"
  intended   | "Jump between the target bands"
  uneven     | "Uneven jump"
  nearest    | "Nearest counts, where none fits"
  coverage   | "Bodies covered, and uncovered"
}

const key_columns = 5

// Returns where the key ends.
fn draw_key(edit canvas: Canvas, top: F64) -> F64 {
  var y = top
  for at, symbol in Symbol.all {
    x = margin + 12.0 + 290.0 * F64(at % key_columns)
    y = top + 26.0 * F64(at / key_columns)
    match symbol {
      :body | :good | :bad => canvas.dot("key {symbol.name}", x, y)
      :band => canvas.bar("key band", x - 12.0, x + 12.0, y, 16.0)
      :even | :uneven => canvas.bar("key {symbol.name}", x - 12.0, x + 12.0, y, 10.0)
      :intended | :nearest => canvas.line("key {symbol.name}", (x, y - 8.0), (x, y + 8.0))
      :coverage => {
        canvas.bar("key covered", x - 12.0, x + 12.0, y, 8.0)
        canvas.bar("key gap", x + 3.0, x + 12.0, y, 16.0)
      }
      :proposed => canvas.diamond("key proposed", x, y)
    }

    canvas.text("key", x + 20.0, y, symbol.label)
  }

  y
}
