// Which passes and links a blank pencil has for a board. It's only for proofs.
import ./board { Board }
import ./course
import ./grid { Direction, Spot }
import ./pencil { Link, Pass }

// Passes are numbered in reading order.
pub spec fn passes_before(board: Board, spot: Int) -> Int {
  claim result >= 0

  if 0 < spot <= grid.area {
    passes_before(board, spot - 1) + board.squares[spot - 1].passes()
  } else {
    0
  }
}

// The pass that goes across a square, or down it. They differ only at a hole.
pub spec fn pass_of(board: Board, spot: Spot, is_down: Bool) -> Int {
  passes_before(board, spot) + Int(is_down and board.squares[spot] is :hole(_))
}

pub spec fn is_vertical(direction: Direction) -> Bool { direction is :up | :down }

// These are the passes of the first `count` squares.
pub spec fn are_passes_of(board: Board, passes: [Pass], count: Int) -> Bool {
  passes.size == passes_before(board, count)
    and (every spot: Spot, is_down: Bool {
      if spot < count and board.squares[spot] is not :paper {
        id = pass_of(board, spot, is_down)
        id < passes.size and passes[id].spot == spot
      }
    })
    and every id, pass in passes { pass.spot < count and is_pass_of(board, id, pass) }
}

pub spec fn is_pass_of(board: Board, id: Int, pass: Pass) -> Bool {
  square = board.squares[pass.spot]
  square is not :paper
    and (id == pass_of(board, pass.spot, false) or id == pass_of(board, pass.spot, true))
    and pass.sock == square.sock()
    and pass.is_hole == (square is :hole(_))
    and pass.needed == (if pass.spot == board.needle or pass.spot == board.knot { 1 } else { 2 })
    and pass.open
      == Int(pass.links[0] is not none)
        + Int(pass.links[1] is not none)
        + Int(pass.links[2] is not none)
        + Int(pass.links[3] is not none)
}

// Each square has two turns, to be linked to the right and then down.
pub spec fn turn_of(from: Spot, direction: Direction) -> Int {
  2 * from + Int(is_vertical(direction))
}

pub const all_turns = 2 * grid.area

// These are the board's passes, with the links that its first `turns` turns make.
pub spec fn is_laid_out(board: Board, passes: [Pass], links: [Link], turns: Int) -> Bool {
  are_passes_of(board, passes, grid.area)
    and course.is_wired(passes, links)
    and (every link in links { is_blank(passes, link) })
    and every id in 0..passes.size {
      every direction: Direction { is_linked(board, passes, links, turns, id, direction) }
    }
}

pub spec fn is_blank(passes: [Pass], link: Link) -> Bool {
  link.mark is :open
    and link.from < passes.size
    and link.to < passes.size
    and link.is_seam == (passes[link.from].sock != passes[link.to].sock)
}

// The pass has a link this way if it runs this way, to a square that's in play.
pub spec fn is_linked(
  board: Board,
  passes: [Pass],
  links: [Link],
  turns: Int,
  id: Int,
  direction: Direction,
) -> Bool {
  pass = passes.get(id) else return false
  slot = pass.links[Int(direction)]
  next = board.next(pass.spot, direction) else return slot is none
  if id != pass_of(board, pass.spot, is_vertical(direction))
      or turn_of(min(pass.spot, next), direction) >= turns {
    return slot is none
  }

  slot is some(link)
    and link < links.size
    and joins(links[link], id, pass_of(board, next, is_vertical(direction)))
}

pub spec fn joins(link: Link, a: Int, b: Int) -> Bool {
  (link.from == a and link.to == b) or (link.from == b and link.to == a)
}

pub spec fn crosses_holes(board: Board, sides: [Bool]) -> Bool {
  every spot: Spot {
    if board.squares[spot] is :hole(_) {
      sides.get(pass_of(board, spot, false)) != sides.get(pass_of(board, spot, true))
    }
  }
}

// A turn makes no link if either square is bare paper.
pub proof fn skips_turn(
  board: Board,
  passes: [Pass],
  links: [Link],
  spot: Spot,
  direction: Direction,
) {
  require direction is :right | :down, is_laid_out(board, passes, links, turn_of(spot, direction))
  claim if board.squares[spot] is :paper or board.next(spot, direction) is none {
    is_laid_out(board, passes, links, turn_of(spot, direction) + 1)
  }

  turn = turn_of(spot, direction)
  if board.squares[spot] is :paper or board.next(spot, direction) is none {
    prove every id in 0..passes.size {
      every way: Direction { is_linked(board, passes, links, turn + 1, id, way) }
    }
  }
}

// A turn is about one pair of squares, seen from either of them.
proof fn turn_is_unique(
  board: Board,
  spot: Spot,
  direction: Direction,
  other: Spot,
  way: Direction,
) {
  require direction is :right | :down, board.squares[other] is not :paper
  claim if board.next(other, way) is some(next)
      and turn_of(min(other, next), way) == turn_of(spot, direction) {
    (other == spot and way == direction)
      or (next == spot and way == grid.opposite(direction) and board.next(spot, direction) == other)
  }

  claim if board.squares[spot] is not :paper and board.next(spot, direction) == other {
    spot < other and board.next(other, grid.opposite(direction)) == spot
  }
}

// It's this square's turn to be linked to the next.
pub spec fn is_turn(
  board: Board,
  passes: [Pass],
  links: [Link],
  spot: Spot,
  direction: Direction,
  next: Spot,
) -> Bool {
  direction is :right | :down
    and is_laid_out(board, passes, links, turn_of(spot, direction))
    and board.squares[spot] is not :paper
    and board.next(spot, direction) == next
}

spec fn with_link(pass: Pass, direction: Direction, link: Int, now: Pass) -> Bool {
  now.spot == pass.spot
    and now.sock == pass.sock
    and now.is_hole == pass.is_hole
    and now.needed == pass.needed
    and now.open == pass.open + 1
    and every slot in 0..4 {
      if slot == Int(direction) {
        now.links[slot] is some(id) and id == link
      } else {
        now.links[slot] == pass.links[slot]
      }
    }
}

pub proof fn takes_turn(
  board: Board,
  passes: [Pass],
  links: [Link],
  spot: Spot,
  direction: Direction,
  next: Spot,
  new_passes: [Pass],
  new_links: [Link],
) {
  require is_turn(board, passes, links, spot, direction, next)

  spec from = pass_of(board, spot, is_vertical(direction))
  spec to = pass_of(board, next, is_vertical(direction))

  require new_passes.size == passes.size,
    new_links.size == links.size + 1,
    links.is_prefix_of(new_links)
  require joins(new_links[links.size], from, to), is_blank(passes, new_links[links.size])
  require with_link(passes[from], direction, links.size, new_passes[from])
  require with_link(passes[to], grid.opposite(direction), links.size, new_passes[to])
  require every id in 0..passes.size { id == from or id == to or new_passes[id] == passes[id] }

  claim is_laid_out(board, new_passes, new_links, turn_of(spot, direction) + 1)

  turn = turn_of(spot, direction)
  turn_is_unique(board, spot, direction, next, direction)
  prove passes[from].spot == spot and passes[to].spot == next
  prove passes[from].links[Int(direction)] is none
  prove passes[to].links[Int(grid.opposite(direction))] is none
  prove every id in 0..passes.size {
    new_passes[id].spot == passes[id].spot and new_passes[id].sock == passes[id].sock
  }

  prove every id in 0..passes.size { is_pass_of(board, id, new_passes[id]) }

  prove are_passes_of(board, new_passes, grid.area)
  prove course.is_wired(new_passes, new_links)
  prove every id in 0..passes.size {
    every way: Direction { is_linked(board, new_passes, new_links, turn + 1, id, way) }
  } by {
    prove is_linked(board, passes, links, turn, id, way)
    turn_is_unique(board, spot, direction, passes[id].spot, way)
  }
}

// A link is the only one between its two squares, since it's where either end would look for it.
pub proof fn link_is_found(board: Board, passes: [Pass], links: [Link], id: Int, end: Size) {
  require is_laid_out(board, passes, links, all_turns), 0 <= id < links.size
  require end == links[id].from or end == links[id].to

  spec direction = grid.heading(passes[end].spot, passes[links[id].far_end(end)].spot)
  claim end == pass_of(board, passes[end].spot, is_vertical(direction))
  claim passes[end].links[Int(direction)] is some(found) and found == id

  prove is_linked(board, passes, links, all_turns, end, :up)
  prove is_linked(board, passes, links, all_turns, end, :right)
  prove is_linked(board, passes, links, all_turns, end, :down)
  prove is_linked(board, passes, links, all_turns, end, :left)
}
