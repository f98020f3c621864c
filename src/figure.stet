// Draws a board on graph paper. Lengths here are in hundredths of a square. The classes are styled
// in page.stet.
import markup
import ./board { Board, SockId }
import ./grid { Spot }
import ./knit { Knit }
import ./pile { Bounds, Pile }
import ./sock { Sock }

pub const square = 100

// How far across and down.
pub type Point = (Int, Int)

// Outlines are drawn this far inside a sock's squares, so that each sock has a line of its own.
const inset = 5

pub fn center(spot: Spot) -> Point {
  (grid.column(spot) * square + square / 2, grid.row(spot) * square + square / 2)
}

pub fn letter(sock: SockId) -> Text { "{Char('A' + sock)}" }

// The part of the graph paper that's shown.
pub data Window { left: Int, top: Int, right: Int, bottom: Int }

// The window that shows just these columns and rows.
pub fn window_on(bounds: Bounds) -> Window {
  Window {
    left: bounds.left * square,
    top: bounds.top * square,
    right: bounds.right * square,
    bottom: bounds.bottom * square,
  }
}

// The two weights of line on graph paper, and how far apart each is ruled.
pub table Ruling | step: Int {
  fine           | square / 4
  coarse         | square
}

pub fn Ruling.across(self, window: Window) -> Html {
  step = @step
  var path = ""
  for x in window.left.ceil_div(step)..=window.right.floor_div(step) {
    path.add("M{x * step} {window.top}V{window.bottom}")
  }

  for y in window.top.ceil_div(step)..=window.bottom.floor_div(step) {
    path.add("M{window.left} {y * step}H{window.right}")
  }

  "<path class='{@name}' d='{path}'/>\n"
}

// Draws the puzzle. It takes no thread, so it can't give one away. `knits` has a pattern for each
// sock, or is empty for plain socks.
pub fn puzzle(pile: Pile, board: Board, knits: [Knit]) -> Html {
  "{puzzle_without_knot(pile, board, knits)}{knot(center(board.knot))}"
}

// A hint page draws the knot itself, over its thread, and smaller if a side's mark shares the
// square.
pub fn puzzle_without_knot(pile: Pile, board: Board, knits: [Knit]) -> Html {
  var parts = List<Html>()
  for sock in pile.socks { parts.push(blank_sock(sock)) }
  parts.push(squares(board))
  for id, sock in pile.socks {
    if knits.get(id) is some(knit) { parts.push(pattern(sock, knit)) }
    parts.push(labeled_outline(sock, u8(id), board.demand_of(u8(id))))
  }

  for spot in 0..grid.area {
    if board.squares[spot] is :hole(_) { parts.push(hole(center(spot))) }
  }

  "{parts}{needle(center(board.needle))}"
}

// Blanks the needle's square, and rules the lines between squares again over the blanked socks.
fn squares(board: Board) -> Html {
  var path = ""
  for spot in 0..grid.area {
    if board.squares[spot] is :paper { continue }
    (x, y) = center(spot)
    if board.next(spot, :right) is not none { path.add("M{x + 50} {y - 50}v100") }
    if board.next(spot, :down) is not none { path.add("M{x - 50} {y + 50}h100") }
  }

  (x, y) = center(board.needle)
  """
    <rect class='blank' x='{x - 49}' y='{y - 49}' width='98' height='98'/>
    <path class='squares' d='{path}'/>

    """
}

// A sock is drawn with its heel's outer corner at the origin, x along its foot and y up its leg.
fn sock_transform(sock: Sock) -> Text {
  (x, y) = corner(sock, 0, 0)
  "matrix({sock.to_toe.dx} {sock.to_toe.dy} {sock.to_cuff.dx} {sock.to_cuff.dy} {x} {y})"
}

// Returns where on the paper a sock has the corner that's so many squares along and up.
fn corner(sock: Sock, along_foot: Int, up_leg: Int) -> Point {
  (x, y) = sock.position(along_foot, up_leg)
  (
    x * square + (1 - sock.to_toe.dx - sock.to_cuff.dx) * square / 2,
    y * square + (1 - sock.to_toe.dy - sock.to_cuff.dy) * square / 2,
  )
}

// The heel and the toe are as round as they can be without cutting into the white around a hole.
fn outline(sock: Sock) -> Text {
  cuff = sock.cut.leg * square - inset
  toe = sock.cut.foot * square - inset
  front = 2 * square - inset
  back_and_sole = "M{inset} {cuff}V70Q{inset} {inset} 70 {inset}H{toe - 72}"
  toe_cap = "C{toe - 6} {inset} {toe} 32 {toe} 100C{toe} 168 {toe - 6} {front} {toe - 72} {front}"
  instep = "H{front + 16}Q{front} {front} {front} {front + 16}V{cuff}Z"
  back_and_sole + toe_cap + instep
}

fn blank_sock(sock: Sock) -> Html {
  "<path class='blank' transform='{sock_transform(sock)}' d='{outline(sock)}'/>\n"
}

// The ribs of the cuff, and the hatching on the heel and the toe. They keep to the sock's edge,
// where they can't be taken for a line between squares.
fn trimmings(sock: Sock) -> Html {
  cuff = sock.cut.leg * square - inset
  toe = sock.cut.foot * square - inset
  var ribs = "M{inset} {cuff - 20}H{2 * square - inset}"
  for x in 16..190 by 12 { ribs.add("M{x} {cuff}v-20") }

  heel = "M14 90V72Q14 14 72 14H90"
  toe_cap = "M{toe - 62} 14C{toe - 14} 16 {toe - 9} 41 {toe - 9} 100S{toe - 14} 184 {toe - 62} 186"
  "<path class='ribs' d='{ribs}'/><path class='hatching' d='{heel}{toe_cap}'/>"
}

fn labeled_outline(sock: Sock, id: SockId, demand: Int?) -> Html {
  (x, y) = corner(sock, 1, sock.cut.leg - 1)
  badge: Html = if demand is some(on_top) {
    demand_badge(corner(sock, 1, sock.cut.leg - 2), on_top)
  } else {
    ""
  }

  """
    <g class='specimen'><g transform='{sock_transform(sock)}'>{trimmings(sock)}<path class='sock' d='{outline(sock)}'/></g>
    <rect class='tag' x='{x - 21}' y='{y - 23}' width='42' height='46' rx='4'/><text class='letter' x='{x}' y='{y + 13}'>{letter(id)}</text>{badge}</g>

    """
}

pub fn demand_badge(at: Point, on_top: Int) -> Html {
  (x, y) = at
  "<circle class='badge' cx='{x}' cy='{y}' r='27'/><text class='demand' x='{x}' y='{y + 12}'>{on_top}</text>"
}

// Puts a motif at each corner down the middle of the sock. The letter has the one nearest the cuff.
fn pattern(sock: Sock, knit: Knit) -> Html {
  var corners = List<Point>()
  for up_leg in 1..sock.cut.leg - 1 { corners.push(corner(sock, 1, up_leg)) }
  for along_foot in 2..sock.cut.foot { corners.push(corner(sock, along_foot, 1)) }
  Html.join(corners.map(at => motif(at, knit)))
}

pub fn motif(at: Point, knit: Knit) -> Html {
  "<g transform='translate({at.0} {at.1})'><circle class='blank' r='22'/><path class='motif' stroke-width='{knit.pen}' d='{knit.outline}'/></g>"
}

const hole_rim = "M24 0Q20 5 19 11Q15 15 12 21Q5 21 0 23Q-5 19-11 18Q-15 15-20 12Q-22 6-24 0"
  + "Q-21-5-19-11Q-15-15-12-20Q-5-20 0-22Q5-20 12-20Q15-15 20-11Q21-5 24 0Z"

const loose_ends = "M24 0L29 2M19 11L26 14M12 21L15 26M0 23L-2 28M-11 18L-16 24M-20 12L-25 16"
  + "M-24 0L-30 0M-19-11L-24-17M-12-20L-13-27M0-22L-1-27M12-20L15-26M20-11L26-13"

// A frayed ring, left empty inside for the pencil. A white disk clears any hatching from around it.
pub fn hole(at: Point) -> Html {
  """
    <circle class='blank' cx='{at.0}' cy='{at.1}' r='38'/>
    <path class='hole' transform='translate({at.0} {at.1})' d='{hole_rim}{loose_ends}'/>

    """
}

// It lies corner to corner, which leaves all four exits of its square clear.
pub fn needle(at: Point) -> Html {
  """
    <g class='needle' transform='translate({at.0} {at.1})'><g transform='rotate(45)'><path class='ink' d='M0 68Q-7 20-6-20Q-11-42-9-54A9 9 0 0 1 9-54Q11-42 6-20Q7 20 0 68Z'/><ellipse class='blank' cy='-43' rx='4' ry='14'/></g></g>

    """
}

pub fn knot(at: Point) -> Html {
  """
    <g class='knot' transform='translate({at.0} {at.1})'><path class='bow' d='M0 0C-42-6-22-42 0 0C22-42 42-6 0 0Q-10 18-24 24M0 0Q10 18 24 24'/><circle class='ink' r='11'/></g>

    """
}
