// Packs socks around the needle, with no gaps between them.
import random { Rng }
import ./board { Square }
import ./grid { Direction, Spot }
import ./sock { Cut, Sock }

// The most that a page holds at a size that suits a pencil.
pub const max_columns = 12
pub const max_rows = 13

// Fewer socks than this seldom leave room for a hard deduction, and more don't fit the page.
pub type SockCount = Int where 5 <= it <= 9

// A sock's place in the list is its SockId.
pub data Pile { socks: List<Sock>, needle: Spot }

// The columns and rows that something covers. `right` and `bottom` are just past it.
pub data Bounds { left: Int, top: Int, right: Int, bottom: Int }

pub fn Bounds.columns(self) -> Int { @right - @left }
pub fn Bounds.rows(self) -> Int { @bottom - @top }

fn Bounds.including(self, spots: [Spot]) -> Bounds {
  var grown = copy self
  for spot in spots {
    grown.left = min(grown.left, grid.column(spot))
    grown.top = min(grown.top, grid.row(spot))
    grown.right = max(grown.right, grid.column(spot) + 1)
    grown.bottom = max(grown.bottom, grid.row(spot) + 1)
  }

  grown
}

pub fn Pile.bounds(self) -> Bounds {
  nothing = Bounds { left: grid.span, top: grid.span, right: 0, bottom: 0 }
  nothing.including([@needle]).including(@socks.flat_map(sock => spots_of(sock)))
}

pub fn Bounds.fits_page(self) -> Bool {
  1 <= @columns() <= max_columns and 1 <= @rows() <= max_rows
}

// The pile's squares, before any holes are worn in them.
pub fn Pile.squares(self) -> [Square; grid.area] {
  claim every spot in 0..grid.area { result[spot] is not :needle or spot == @needle }

  var squares = [Square.paper; grid.area]
  squares[@needle] = :needle
  for id, sock in @socks {
    for spot in spots_of(sock) { squares[spot] = :wool(u8(id)) }
  }

  squares
}

// Whether a sock lies on another, or on the needle.
pub fn Pile.has_overlap(self) -> Bool {
  spots = @socks.flat_map(sock => spots_of(sock))
  spots.has(@needle) or Set.of(spots).size < spots.size
}

fn spots_of(sock: Sock) -> List<Spot> { sock.spots() else panic("a pile's socks are on the paper") }

// Baby socks are kept for the worked example, since they have no room for a pattern.
const cuts: [Cut; 9] = [:trainer, :ankle, :ankle, :walking, :walking, :dress, :dress, :boot, :knee]

// Returns a pile whose socks are in reading order, so that their letters are easy to find.
pub fn pack(count: SockCount, edit rng: Rng) -> Pile {
  claim result.socks.size == count

  loop {
    var pile = try_packing(count, edit rng) else continue
    pile.socks.sort_by(sock => spots_of(sock).min() else panic("a sock has squares"))
    return pile
  }
}

fn try_packing(count: SockCount, edit rng: Rng) -> Pile? {
  claim if result is some(pile) { pile.socks.size == count }

  middle = grid.span / 2
  var pile = Pile { socks: [], needle: middle * grid.span + middle }
  for _ in 0..count {
    cut = cuts[rng.below(cuts.size)]
    pile.socks.push(try snuggest_place(pile, cut, edit rng))
    if pile.socks.size >= 4 and not surrounds_needle(pile) { return none }
  }

  pile
}

// Prefers a place that touches much of the pile, above all the needle, and keeps the pile compact.
fn snuggest_place(pile: Pile, cut: Cut, edit rng: Rng) -> Sock? {
  squares = pile.squares()
  bounds = pile.bounds()
  var places = List<(Int, Sock)>()
  for heel in 0..grid.area {
    if squares[heel] is not :paper { continue }
    for (to_cuff, to_toe) in sock.poses {
      place = Sock { cut, x: grid.column(heel), y: grid.row(heel), to_cuff, to_toe }
      spots = place.spots() else continue
      if spots.any(spot => squares[spot] is not :paper) { continue }
      grown = bounds.including(spots)
      touching = spots.sum(spot => contact(squares, spot))
      if touching < 2 or grown.columns() > max_columns or grown.rows() > max_rows { continue }
      places.push((10 * touching - 4 * (grown.columns() + grown.rows()) + rng.below(18), place))
    }
  }

  places.sort_by(((score, _)) => -score)
  for (_, place) in places {
    var covered = copy squares
    for spot in spots_of(place) { covered[spot] = :wool(u8(pile.socks.size)) }
    if not has_gap(covered) { return place }
  }

  none
}

fn contact(squares: [Square; grid.area], spot: Spot) -> Int {
  Direction.all.sum(direction => {
    next = grid.neighbor(spot, direction) else return 0
    match squares[next] {
      :paper => 0
      :wool(_) | :hole(_) => 1
      :needle => 3
    }
  })
}

fn surrounds_needle(pile: Pile) -> Bool { contact(pile.squares(), pile.needle) == 4 }

// Whether any bare paper is shut in by socks, where it could be taken for a square to fill.
fn has_gap(squares: [Square; grid.area]) -> Bool {
  var is_outside = [false; grid.area], waiting = List<Spot>()
  for spot in 0..grid.area {
    if Direction.all.any(direction => grid.neighbor(spot, direction) is none) { waiting.push(spot) }
  }

  while waiting.pop() is some(spot) {
    if is_outside[spot] or squares[spot] is not :paper { continue }
    is_outside[spot] = true
    for direction in Direction.all { waiting.push(grid.neighbor(spot, direction) else continue) }
  }

  any spot in 0..grid.area { squares[spot] is :paper and not is_outside[spot] }
}
