// The shape of a sock, and where it lies on the paper.
import ./grid { Direction, Spot }

// A sock is two squares wide. Its leg and its foot are both measured from the back of the heel.
pub table Cut | leg: Int | foot: Int {
  baby        | 3        | 3
  trainer     | 3        | 4
  ankle       | 4        | 3
  walking     | 4        | 4
  dress       | 5        | 3
  boot        | 5        | 4
  knee        | 6        | 3
}

// `x` and `y` are the column and row of the heel's square.
pub data Sock { cut: Cut, x: Int, y: Int, to_cuff: Direction, to_toe: Direction }

// Returns the column and row that are so many squares from the heel, along the foot and up the leg.
pub fn Sock.position(self, along_foot: Int, up_leg: Int) -> (Int, Int) {
  (
    @x + along_foot * @to_toe.dx + up_leg * @to_cuff.dx,
    @y + along_foot * @to_toe.dy + up_leg * @to_cuff.dy,
  )
}

// Returns none if any of the sock is off the paper.
pub fn Sock.spots(self) -> List<Spot>? {
  var spots = List<Spot>()
  for up_leg in 0..@cut.leg {
    for along_foot in 0..(if up_leg < 2 { @cut.foot } else { 2 }) {
      (x, y) = @position(along_foot, up_leg)
      spots.push(try grid.spot_at(x, y))
    }
  }

  spots
}

// The eight ways for a sock to lie, as its directions to the cuff and to the toe.
pub const poses: [(Direction, Direction); 8] = [
  (:up, :left),
  (:up, :right),
  (:down, :left),
  (:down, :right),
  (:left, :up),
  (:left, :down),
  (:right, :up),
  (:right, :down),
]

test "a sock is an L, two squares wide" {
  sock = Sock { cut: :ankle, x: 0, y: 3, to_cuff: :up, to_toe: :right }
  spots = sock.spots() else panic("it's on the paper")
  expect spots.map(spot => (grid.column(spot), grid.row(spot)))
    == [(0, 3), (1, 3), (2, 3), (0, 2), (1, 2), (2, 2), (0, 1), (1, 1), (0, 0), (1, 0)]
  expect Sock { ..sock, to_toe: :left }.spots() is none
}
