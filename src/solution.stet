// What it means for a thread to solve a board, as the claims use it. None of this runs: `rules` is
// the code that judges a thread, and is proved to agree with it.
import ./board { Board, SockId }
import ./grid { Spot }
import ./rules { Side }

part proofs/solution

pub spec fn solves(board: Board, thread: [Spot]) -> Bool {
  runs_from_needle_to_knot(board, thread)
    and fills_every_square(board, thread)
    and goes_straight_through_holes(board, thread)
    and crosses_above_and_beneath(board, thread)
    and meets_every_demand(board, thread)
}

pub spec fn runs_from_needle_to_knot(board: Board, thread: [Spot]) -> Bool {
  thread.size > 0
    and thread[0] == board.needle
    and thread[thread.size - 1] == board.knot
    and every at in 1..thread.size { grid.are_adjacent(thread[at - 1], thread[at]) }
}

pub spec fn fills_every_square(board: Board, thread: [Spot]) -> Bool {
  every spot in 0..grid.area { visits(thread, spot) == board.squares[spot].passes() }
}

pub spec fn goes_straight_through_holes(board: Board, thread: [Spot]) -> Bool {
  every at in 0..thread.size {
    if board.squares[thread[at]] is :hole(_) { goes_straight(thread, at) }
  }
}

pub spec fn crosses_above_and_beneath(board: Board, thread: [Spot]) -> Bool {
  every second in 0..thread.size {
    every first in 0..second {
      if thread[first] == thread[second] {
        side_at(board, thread, first) != side_at(board, thread, second)
      }
    }
  }
}

pub spec fn meets_every_demand(board: Board, thread: [Spot]) -> Bool {
  every demand in board.demands {
    on_top(board, thread, demand.sock, thread.size) == demand.on_top
  }
}

pub spec fn visits(thread: [Spot], spot: Int) -> Int { thread.count(each => each == spot) }

pub spec fn goes_straight(thread: [Spot], at: Int) -> Bool {
  0 < at < thread.size - 1 and thread[at] - thread[at - 1] == thread[at + 1] - thread[at]
}

// The side starts beneath, and switches with the sock.
pub spec fn side_at(board: Board, thread: [Spot], at: Int) -> Side {
  if not (0 < at < thread.size) { return :beneath }
  was = side_at(board, thread, at - 1)
  if board.squares[thread[at - 1]].sock() == board.squares[thread[at]].sock() { return was }
  if was is :above { :beneath } else { :above }
}

// How many of the thread's first `count` passes are above this sock.
pub spec fn on_top(board: Board, thread: [Spot], sock: SockId, count: Int) -> Int {
  range_list(0, count).count(at => is_on_top(board, thread, sock, at))
}

pub spec fn is_on_top(board: Board, thread: [Spot], sock: SockId, at: Int) -> Bool {
  0 <= at < thread.size
    and board.squares[thread[at]].sock() == sock
    and side_at(board, thread, at) is :above
}

// Whether the thread goes straight from one of these squares to the other.
pub spec fn steps_between(thread: [Spot], a: Spot, b: Spot) -> Bool {
  any at in 0..thread.size - 1 { is_step_between(thread, at, a, b) }
}

pub spec fn is_step_between(thread: [Spot], at: Int, a: Spot, b: Spot) -> Bool {
  0 <= at < thread.size - 1
    and ((thread[at] == a and thread[at + 1] == b) or (thread[at] == b and thread[at + 1] == a))
}
