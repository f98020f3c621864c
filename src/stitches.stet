// Draws a thread over a figure: solid above the wool and dashed beneath it.
import markup
import ./board { Board }
import ./figure { Point, center }
import ./grid { Spot }
import ./rules { Side }

// A run of thread on one side of one sock, as SVG path data. It begins on the sock's edge.
data Stretch { side: Side, start: Point, path: Text }

pub fn drawing(board: Board, thread: [Spot]) -> Html {
  require thread.size >= 2

  all = stretches(board, thread)
  var beneath = List<Html>(), above = List<Html>(), eyelets = List<Html>()
  for stretch in all {
    match stretch.side {
      :beneath => beneath.push("<path class='beneath' d='{stretch.path}'/>\n")
      :above => above.push("<path class='above' d='{stretch.path}'/>\n")
    }

    eyelets.push(eyelet(stretch.start))
  }

  """
    <path class='lead' d='{lead(center(thread[0]), center(thread[1]))}'/>
    {beneath}<path class='clearing' d='{clearings(board, thread)}'/>
    {above}{eyelets}

    """
}

// A scrap of thread that switches sides at a sock's edge, for a key.
pub fn sample() -> Html {
  """
    <path class='above' d='M-46 30H0'/><path class='beneath' d='M0 30H56'/>
    <path class='sock' d='M0 0V60'/>{eyelet((0, 30))}
    """
}

// Marks where the thread goes through the wool to the other side.
pub fn eyelet(at: Point) -> Html { "<circle class='eyelet' cx='{at.0}' cy='{at.1}' r='8'/>" }

fn stretches(board: Board, thread: [Spot]) -> List<Stretch> {
  sides = rules.sides(board, thread)
  var found = List<Stretch>()
  for at in 1..thread.size {
    here = center(thread[at])
    previous = center(thread[at - 1])
    if at == 1 or sides[at] != sides[at - 1] {
      start = toward(here, previous, 50)
      found.push(Stretch { side: sides[at], start, path: "M{written(start)}" })
    }

    edit path = found[found.size - 1].path
    if thread.get(at + 1) is some(next) {
      path.add("L{written(toward(here, previous, 28))}")
      path.add("Q{written(here)} {written(toward(here, center(next), 28))}")
      path.add("L{written(toward(here, center(next), 50))}")
    } else {
      path.add("L{written(here)}")
    }
  }

  found
}

// The thread from the needle's eye to the edge of its square.
pub fn lead(needle: Point, first: Point) -> Text {
  eye = (needle.0 + 30, needle.1 - 30)
  swing = if first.0 + first.1 > needle.0 + needle.1 { 22 } else { -22 }
  "M{written(eye)}C{eye.0 + swing} {eye.1 + swing} "
    + "{written(toward(needle, first, 20))} {written(toward(needle, first, 50))}"
}

// A white band under the upper pass at each hole, so that the lower one is seen to go beneath it.
// The band goes straight across, even if the thread stops there.
fn clearings(board: Board, thread: [Spot]) -> Text {
  var path = ""
  for at, side in rules.sides(board, thread) {
    if side is :beneath or board.squares[thread[at]] is not :hole(_) { continue }
    (here, previous) = (center(thread[at]), center(thread[at - 1]))
    path.add("M{written(toward(here, previous, 12))}L{written(toward(here, previous, -12))}")
  }

  path
}

// Returns the point that's this far from one square's center toward its neighbor's.
pub fn toward(from: Point, to: Point, distance: Int) -> Point {
  (from.0 + (to.0 - from.0).sign() * distance, from.1 + (to.1 - from.1).sign() * distance)
}

pub fn written(point: Point) -> Text { "{point.0} {point.1}" }
