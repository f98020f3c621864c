// Positions on the graph paper.

// The paper is this many squares each way, which is more than a printed page has room for.
pub const span = 16
pub const area = span * span

// A square of the paper, counted along the rows from the top left.
pub type Spot = Int where 0 <= it < area

pub table Direction | dx: Int | dy: Int {
  up                | 0       | -1
  right             | 1       | 0
  down              | 0       | 1
  left              | -1      | 0
}

pub table opposite(direction: Direction) -> Direction {
  :up    => :down
  :right => :left
  :down  => :up
  :left  => :right
}

pub fn column(spot: Spot) -> Int { spot % span }
pub fn row(spot: Spot) -> Int { spot / span }

// Returns none for a position that's off the paper.
pub fn spot_at(x: Int, y: Int) -> Spot? {
  if 0 <= x < span and 0 <= y < span { y * span + x } else { none }
}

pub fn neighbor(spot: Spot, direction: Direction) -> Spot? {
  claim if result is some(next) { are_adjacent(spot, next) }

  spot_at(column(spot) + direction.dx, row(spot) + direction.dy)
}

pub fn are_adjacent(a: Spot, b: Spot) -> Bool {
  (column(a) - column(b)).abs() + (row(a) - row(b)).abs() == 1
}

// The direction from a square to one that's adjacent.
pub spec fn heading(from: Spot, to: Spot) -> Direction {
  claim if are_adjacent(from, to) { neighbor(from, result) == to }

  if to == from - span { return :up }
  if to == from + span { return :down }
  if to > from { :right } else { :left }
}

// The end of one row doesn't touch the start of the next.
expect neighbor(span - 1, :right) is none and not are_adjacent(span - 1, span)
expect neighbor(0, :down) == span
