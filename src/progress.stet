// Draws the work so far over a figure, for a hint page. Lengths are in hundredths of a square.
import markup
import ./board { Board }
import ./figure { Point }
import ./hints { Hint }
import ./pencil { LinkId, PassId, Pencil }
import ./pile { Pile }
import ./rules { Side }
import ./stitches { toward, written }

// A hint page adds these to page.stet's. Thread is drawn a square at a time, so its dashes repeat
// four times in a square.
pub const style: Html = """
  <style>
  .beneath \{ stroke-dasharray: 15 10; stroke-dashoffset: 7.5 }
  .unknown \{ stroke-width: 13 }
  .hollow \{ stroke: #fff; stroke-width: 7 }
  .cross \{ stroke-width: 6 }
  .halo \{ stroke: #fff; stroke-width: 16 }
  .known-above \{ fill: #000; stroke-width: 4 }
  .known-beneath \{ fill: #fff; stroke-width: 4 }
  .same, .opposite \{ stroke-width: 3.5 }
  </style>
  """

// `pencil` is what's known after the `earlier` hints. It takes no answer and no later hint, so it
// can't give them away. The socks are plain, since their patterns would crowd the marks.
pub fn drawing(pile: Pile, board: Board, pencil: Pencil, earlier: [Hint]) -> Html {
  var parts: List<Html> = [figure.puzzle_without_knot(pile, board, []), thread(pencil)]
  for hint in earlier {
    if hint.outcome is :no_step(id) { parts.push(cross(edge(pencil, id))) }
  }

  for id in tied_exits(pencil, earlier) {
    parts.push(tie(edge(pencil, id), opposite: pencil.links[id].is_seam))
  }

  var knot = figure.knot(figure.center(board.knot))
  for id, pass in pencil.passes {
    if id == pencil.needle or not pencil.exits(id, :thread).is_empty() { continue }
    side = pencil.side(id) else continue
    at = center(pencil, id)
    if pass.spot == board.knot {
      knot = marked_knot(at, side)
    } else {
      parts.push(side_mark(at, side))
    }
  }

  "{parts}{knot}"
}

// The knot and a side's mark are shrunk, to share one square without touching.
fn marked_knot(at: Point, side: Side) -> Html {
  (x, y) = at
  shrunk = "translate({x} {y}) scale(0.8) translate({-x} {-y})"
  "<g transform='{shrunk}'>{side_mark((x, y + 26), side)}{figure.knot((x, y - 20))}</g>\n"
}

// One exit for each fork that only tied two sides together, unless the picture shows more by now.
pub fn tied_exits(pencil: Pencil, earlier: [Hint]) -> List<LinkId> {
  earlier.filter_map(hint => {
    fork = try hint.fork
    is_threaded = fork.exits.any(id => pencil.links[id].mark is :thread)
    if is_threaded or pencil.side(fork.pass) is not none { return none }
    fork.exits.first_where(id => pencil.links[id].mark is :open)
  })
}

fn center(pencil: Pencil, pass: PassId) -> Point { figure.center(pencil.passes[pass].spot) }

// Where a link crosses from one square to the next.
fn edge(pencil: Pencil, id: LinkId) -> Point {
  link = pencil.links[id]
  toward(center(pencil, link.from), center(pencil, link.to), figure.square / 2)
}

fn thread(pencil: Pencil) -> Html {
  var above = "", beneath = "", unknown = "", clearings = "", lead = ""
  for id, pass in pencil.passes {
    ends = pencil.exits(id, :thread).map(link => edge(pencil, link))
    first = ends.first() else continue
    here = center(pencil, id)
    if id == pencil.needle {
      lead = stitches.lead(here, first)
      continue
    }

    path = "M" + ([first, here] + ends[1..]).map(point => written(point)).join("L")
    match pencil.side(id) {
      some(:above) => above.add(path)
      some(:beneath) => beneath.add(path)
      none => unknown.add(path)
    }

    if pass.is_hole and pencil.side(id) == :above {
      clearings.add("M" + ends.map(end => written(toward(here, end, 12))).join("L"))
    }
  }

  var eyelets = List<Html>()
  for id, link in pencil.links {
    if link.mark is :thread and link.is_seam { eyelets.push(stitches.eyelet(edge(pencil, id))) }
  }

  """
    <path class='lead' d='{lead}'/>
    {line(none, unknown)}{line(:beneath, beneath)}<path class='clearing' d='{clearings}'/>
    {line(:above, above)}{eyelets}

    """
}

// Thread whose side isn't known is hollow, so that neither pass of a hole seems to be on top.
pub fn line(side: Side?, path: Str) -> Html {
  if side is some(known) { return "<path class='{known.name}' d='{path}'/>\n" }
  "<path class='unknown' d='{path}'/>\n<path class='hollow' d='{path}'/>\n"
}

// White around it keeps it apart from the outlines, where it's between two socks.
pub fn cross(at: Point) -> Html {
  arms = "M-13-13L13 13M-13 13L13-13"
  """
    <path class='halo' transform='translate({written(at)})' d='{arms}'/>
    <path class='cross' transform='translate({written(at)})' d='{arms}'/>

    """
}

pub fn side_mark(at: Point, side: Side) -> Html {
  outline = if side is :above { "M0-13L15 12H-15Z" } else { "M0 13L15-12H-15Z" }
  "<path class='known-{side.name}' transform='translate({written(at)})' d='{outline}'/>\n"
}

// An equals sign, which is struck through for opposite sides.
pub fn tie(at: Point, opposite: Bool) -> Html {
  (class, stroke) = if opposite { ("opposite", "M5-13L-5 13") } else { ("same", "") }
  """
    <circle class='blank' cx='{at.0}' cy='{at.1}' r='19'/>
    <path class='{class}' transform='translate({written(at)})' d='M-12-5H12M-12 5H12{stroke}'/>

    """
}
