// What a solver is told: the socks' squares, the holes, the needle, the knot and the demands.
import ./grid { Direction, Spot }

// Socks are numbered from 0, which is specimen A.
pub type SockId = u8

pub type Square = paper | needle | wool(SockId) | hole(SockId)

pub fn Square.sock(self) -> SockId? {
  match self {
    :wool(id) | :hole(id) => id
    :paper | :needle => none
  }
}

// How many times the thread goes through this square.
pub fn Square.passes(self) -> Int {
  match self {
    :paper => 0
    :needle | :wool(_) => 1
    :hole(_) => 2
  }
}

// A sock that insists on having exactly `on_top` of its squares stitched above the wool.
pub data Demand { sock: SockId, on_top: Int }

pub data Board {
  squares: [Square; grid.area],
  needle: Spot,
  knot: Spot,
  demands: List<Demand> = [],
}

// Returns the next square in that direction, unless it's bare paper.
pub fn Board.next(self, spot: Spot, direction: Direction) -> Spot? {
  next = try grid.neighbor(spot, direction)
  if @squares[next] is :paper { none } else { next }
}

pub fn Board.holes_in(self, sock: SockId) -> Int { @squares.count(square => square == :hole(sock)) }

pub fn Board.demand_of(self, sock: SockId) -> Int? {
  @demands.first_where(demand => demand.sock == sock)?.on_top
}
