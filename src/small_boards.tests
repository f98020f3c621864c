// Small random boards that have at least one solution, and often several.
import random { Rng }
import ./board { Board, Demand, Square }
import ./diagrams { at }
import ./grid { Direction, Spot }
import ./rules

// Scribbles a thread in a square of `size` by `size`, and builds the board around it. Its socks are
// patches of any shape, so these boards reach cases that real socks seldom do.
pub fn solvable_board(seed: Int, size: Int) -> Board {
  var rng = random.new(seed)
  loop {
    threads = List.filled_by(12, _ => scribble(edit rng, size))
    thread = threads.max_by(each => each.size) else panic("there are twelve")
    var board = board_around(thread, edit rng)
    for sock in 0..4 {
      on_top = rules.stitched_on_top(board, thread, u8(sock))
      if rng.chance(0.5) { board.demands.push(Demand { sock: u8(sock), on_top }) }
    }

    if rules.is_solution(board, thread) { return board }
  }
}

// Walks at random until it's stuck, and goes straight on over any square that it has used.
fn scribble(edit rng: Rng, size: Int) -> List<Spot> {
  var thread: List<Spot> = [at(rng.below(size), rng.below(size))]
  loop {
    options = Direction.all.filter_map(direction => next_squares(thread, direction, size))
    thread.append(rng.choice(options) else return thread)
  }
}

fn next_squares(thread: [Spot], direction: Direction, size: Int) -> List<Spot>? {
  var added = List<Spot>(), spot = thread[thread.size - 1]
  loop {
    spot = try grid.neighbor(spot, direction)
    if grid.column(spot) >= size or grid.row(spot) >= size { return none }
    added.push(spot)
    earlier = thread.find(spot) else return added
    if earlier == 0 or earlier == thread.size - 1 { return none }

    across = if direction.dx == 0 { 2 } else { 2 * grid.span }
    if (thread[earlier + 1] - thread[earlier - 1]).abs() != across { return none }
  }
}

fn board_around(thread: [Spot], edit rng: Rng) -> Board {
  centers = List.filled_by(4, _ => thread[rng.below(thread.size)])
  var squares = [Square.paper; grid.area]
  for spot in thread {
    sock = u8(centers.find_min_by(center => distance(center, spot)) else panic("there are four"))
    squares[spot] = if squares[spot] is :paper { :wool(sock) } else { :hole(sock) }
  }

  squares[thread[0]] = :needle
  Board { squares, needle: thread[0], knot: thread[thread.size - 1] }
}

fn distance(a: Spot, b: Spot) -> Int {
  (grid.column(a) - grid.column(b)).abs() + (grid.row(a) - grid.row(b)).abs()
}
