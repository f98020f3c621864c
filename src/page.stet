// A printed page. Lengths here are in tenths of a millimeter.
import markup
import ./figure { Ruling, Window }
import ./pile { Bounds }

// As wide as A4 and as tall as US Letter, so that it prints at full size on either.
pub const width = 2100
pub const height = 2790
pub const margin = 120

// A rectangle on the page.
pub data Frame { left: Int, top: Int, right: Int, bottom: Int }

pub fn Frame.width(self) -> Int { @right - @left }
pub fn Frame.height(self) -> Int { @bottom - @top }

// There are no grays: anything faint is a thin black line. The sheet has its own margins, and a
// browser's would push it onto a second page.
const style: Html = """
  <style>
  @page \{ margin: 0 }
  path, rect \{ fill: none; stroke: #000; stroke-linecap: round; stroke-linejoin: round }
  text \{ font-family: 'Liberation Mono', Menlo, 'DejaVu Sans Mono', 'Courier New', monospace; fill: #000 }
  .blank \{ fill: #fff; stroke: none }
  .ink, .badge \{ fill: #000; stroke: none }
  .rule \{ stroke-width: 3 }
  .fine \{ stroke-width: 0.5 }
  .coarse \{ stroke-width: 1.1 }
  .squares \{ stroke-width: 1.4 }
  .sock \{ stroke-width: 4.5 }
  .ribs \{ stroke-width: 1.5 }
  .hatching \{ stroke-width: 17; stroke-dasharray: 1.5 6; stroke-linecap: butt }
  .hole \{ fill: #fff; stroke-width: 3.5 }
  .bow \{ stroke-width: 4.5 }
  .above \{ stroke-width: 11 }
  .beneath \{ stroke-width: 7; stroke-dasharray: 11 8; stroke-linecap: butt }
  .lead \{ stroke-width: 5 }
  .clearing \{ stroke: #fff; stroke-width: 19; stroke-linecap: butt }
  .eyelet \{ fill: #fff; stroke: #000; stroke-width: 4 }
  .tag \{ fill: #fff; stroke-width: 2 }
  .letter, .demand \{ font-size: 38px; font-weight: bold; text-anchor: middle }
  .demand \{ font-size: 36px; fill: #fff }
  .bold \{ font-weight: bold }
  .italic \{ font-style: italic }
  </style>
  """

pub fn document(title: Str, body: Html) -> Text {
  svg: Html = """
    <svg xmlns='http://www.w3.org/2000/svg' width='{width / 10}mm' height='{height / 10}mm' viewBox='0 0 {width} {height}'>
    <title>{title}</title>
    {style}
    <rect class='blank' width='{width}' height='{height}'/>
    {body}</svg>

    """
  svg.xml()
}

// The largest squares that fit a pile into a frame with a little paper to spare, up to 16 mm.
pub fn square_size(pile: Bounds, frame: Frame) -> Int {
  min(
    160,
    min(frame.width() * 4 / (pile.columns() * 4 + 1), frame.height() * 4 / (pile.rows() * 4 + 1)),
  )
}

// Where a figure's origin is on the page, and the size of its squares.
pub data Placement { x: Int, y: Int, size: Int }

// Puts a pile that has these bounds in the middle of a frame, as large as it fits.
pub fn centered(pile: Bounds, frame: Frame) -> Placement {
  size = square_size(pile, frame)
  Placement {
    x: (frame.left + frame.right - (pile.left + pile.right) * size) / 2,
    y: (frame.top + frame.bottom - (pile.top + pile.bottom) * size) / 2,
    size,
  }
}

// Places a drawing, on paper that's ruled across a window.
pub fn on_paper(at: Placement, window: Window, rulings: [Ruling], drawing: Html) -> Html {
  lines = rulings.map(ruling => ruling.across(window))
  "<g class='graph' transform='{placed(at.x, at.y, at.size)}'>\n{lines}{drawing}</g>\n"
}

// Fills a frame with graph paper, and centers on it a drawing of a pile that has these bounds.
pub fn graph(frame: Frame, pile: Bounds, drawing: Html) -> Html {
  at = centered(pile, frame)
  window = Window {
    left: (frame.left - at.x) * figure.square / at.size,
    top: (frame.top - at.y) * figure.square / at.size,
    right: (frame.right - at.x) * figure.square / at.size,
    bottom: (frame.bottom - at.y) * figure.square / at.size,
  }

  border: Html = "<rect class='rule' x='{frame.left}' y='{frame.top}' width='{frame.width()}' height='{frame.height()}'/>"
  "{on_paper(at, window, [:fine, :coarse], drawing)}{border}\n"
}

// The transform that puts a figure's origin at (x, y), with squares of this size.
pub fn placed(x: Int, y: Int, size: Int) -> Text {
  "translate({x} {y}) scale({size / figure.square}.{(size % figure.square).zero_pad(2)})"
}
