// A thread that's still being designed. Holes are worn wherever it happens to cross itself, and the
// knot is tied wherever it ends.
import random { Rng }
import ./board { Board, Square }
import ./grid { Direction, Spot }
import ./pile { Pile }
import ./rules

pub type Draft {
  // The pile's squares, with a hole at each crossing.
  pub readonly board: Board,
  // For each square, a bit for each direction in which thread leaves it.
  exits: [u8; grid.area],
  length: Int,
}

// Starts with one stitch from the needle.
pub fn Draft.new(pile: Pile) -> Draft {
  board = Board { squares: pile.squares(), needle: pile.needle, knot: pile.needle }
  var draft = Draft { board, exits: [0; grid.area], length: 0 }
  draft.board.knot = draft.toggle(pile.needle, :up) else panic("socks surround the needle")
  draft
}

fn bit(direction: Direction) -> u8 { u8(1) << Int(direction) }

// Adds or removes the thread between a square and its neighbor, and returns the neighbor.
fn Draft.toggle(edit self, spot: Spot, direction: Direction) -> Spot? {
  next = try @board.next(spot, direction)
  @length += if (@exits[spot] & bit(direction)) == 0 { 1 } else { -1 }
  @exits[spot] ^= bit(direction)
  @exits[next] ^= bit(grid.opposite(direction))
  next
}

// Returns the draft with one small random change, or none if that change breaks the thread.
pub fn Draft.altered(self, edit rng: Rng) -> Draft? {
  var draft = copy self
  if rng.below(4) == 0 {
    draft.board.knot = try draft.move_knot(edit rng)
  } else if not draft.reroute(edit rng) {
    return none
  }

  for spot in 0..grid.area {
    if draft.exits[spot] == @exits[spot] { continue }
    sock = draft.board.squares[spot].sock() else continue
    draft.board.squares[spot] = if draft.exits[spot] == 0b1111 { :hole(sock) } else { :wool(sock) }
  }

  if draft.has_two_ends() and draft.thread().size == draft.length + 1 { draft } else { none }
}

// Toggles the thread along a short walk from the knot, and returns where that ends.
fn Draft.move_knot(edit self, edit rng: Rng) -> Spot? {
  var spot = @board.knot
  for _ in 0..rng.between(1, 4) { spot = try @toggle(spot, any_direction(edit rng)) }
  spot
}

// Toggles the thread around a few neighboring blocks of four squares. That leaves no new loose end,
// since each square of a block has two of its exits toggled.
// Returns false if it strays off the pile or the paper, which leaves the draft unusable.
fn Draft.reroute(edit self, edit rng: Rng) -> Bool {
  var corner: Spot = rng.below(grid.area)
  for _ in 0..rng.between(1, 4) {
    for direction in Direction.all { corner = @toggle(corner, direction) else return false }

    // No block needs the last of these moves, but without it a seed would give other puzzles.
    corner = grid.neighbor(corner, any_direction(edit rng)) else return false
  }

  true
}

fn any_direction(edit rng: Rng) -> Direction { Direction.all[rng.below(4)] }

fn Draft.has_two_ends(self) -> Bool {
  @exits[@board.needle].count_ones() == 1 and @exits[@board.knot].count_ones() == 1
}

// Follows the thread from the needle to the knot. It misses any loop that has come away.
pub fn Draft.thread(self) -> List<Spot> {
  var thread = List<Spot>(), spot = @board.needle, heading = Direction.up, onward = @exits[spot]
  thread.reserve(@length + 1)
  thread.push(spot)
  while onward != 0 {
    if @exits[spot] != 0b1111 { heading = Direction.all[onward.trailing_zeros()] }
    spot = grid.neighbor(spot, heading) else panic("thread stays on the paper")
    thread.push(spot)
    onward = @exits[spot] & ~bit(grid.opposite(heading))
  }

  thread
}

// Counts the squares that are still bare, the holes that are crossed twice on one side, and the
// socks that have no hole. With none of those, the thread solves its board.
pub fn Draft.faults(self, sock_count: Size) -> Int {
  thread = @thread()
  var first_side: [rules.Side?; grid.area] = [none; grid.area]
  var has_hole = List.filled(sock_count, false)
  var faults = 0
  for at, side in rules.sides(@board, thread) {
    :hole(sock) = @board.squares[thread[at]] else continue
    has_hole[sock] = true
    if first_side[thread[at]] == side { faults += 1 }
    first_side[thread[at]] = side
  }

  bare = @board.squares.sum(square => square.passes()) - thread.size
  faults + bare + has_hole.count(has => not has)
}

// Alters a draft until it has no faults. Returns none if the pile seems to allow no such thread.
pub fn cover(pile: Pile, edit rng: Rng) -> Draft? {
  var draft = Draft(pile), faults = draft.faults(pile.socks.size)
  for _ in 0..300_000 {
    next = draft.altered(edit rng) else continue
    next_faults = next.faults(pile.socks.size)
    if next_faults == 0 { return next }
    if accepts(next_faults - faults, 40, edit rng) { (draft, faults) = (next, next_faults) }
  }

  none
}

// Takes every change that's no worse, and a worse one with a chance of one in `odds` for each
// point that it costs, so that a search can get out of a dead end. It uses no floats, so a seed
// gives the same puzzle on every machine.
pub fn accepts(extra_cost: Int, odds: Int, edit rng: Rng) -> Bool {
  for _ in 0..extra_cost {
    if rng.below(odds) != 0 { return false }
  }

  true
}
