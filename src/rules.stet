// The rules of the puzzle, as they're printed on the sheet. A thread is the list of the squares
// that it goes through, from the needle to the knot. This module judges the rest of the program, so
// it's written to be read and not to be quick.
import ./board { Board, SockId }
import ./grid { Spot }
import ./solution

pub type Side = above | beneath

pub fn Side.other(self) -> Side {
  if self is :above { :beneath } else { :above }
}

// Returns the side of the wool that the thread is on at each of its squares. The needle is in no
// sock and counts as beneath, so the thread enters its first sock above.
pub fn sides(board: Board, thread: [Spot]) -> List<Side> {
  claim result.size == thread.size
  claim if thread.size > 0 { result[0] == :beneath }
  claim every at in 1..thread.size {
    (result[at] != result[at - 1]) == are_in_different_socks(board, thread[at - 1], thread[at])
  }

  claim every at in 0..thread.size { result[at] == solution.side_at(board, thread, at) }

  var found = List<Side>()
  for at, spot in thread {
    if at == 0 {
      found.push(:beneath)
    } else if are_in_different_socks(board, thread[at - 1], spot) {
      found.push(found[at - 1].other())
    } else {
      found.push(found[at - 1])
    }
  }

  found
}

pub fn are_in_different_socks(board: Board, a: Spot, b: Spot) -> Bool {
  board.squares[a].sock() != board.squares[b].sock()
}

pub fn stitched_on_top(board: Board, thread: [Spot], sock: SockId) -> Int {
  claim result == solution.on_top(board, thread, sock, thread.size)

  var count = 0
  for at, side in sides(board, thread) {
    if side is :above and board.squares[thread[at]].sock() == sock { count += 1 }
  }

  count
}

pub fn is_solution(board: Board, thread: [Spot]) -> Bool {
  claim result == solution.solves(board, thread)

  runs_from_needle_to_knot(board, thread)
    and fills_every_square(board, thread)
    and goes_straight_through_holes(board, thread)
    and crosses_above_and_beneath(board, thread)
    and meets_every_demand(board, thread)
}

fn runs_from_needle_to_knot(board: Board, thread: [Spot]) -> Bool {
  claim result == solution.runs_from_needle_to_knot(board, thread)

  thread.first() == board.needle
    and thread.last() == board.knot
    and every at in 1..thread.size { grid.are_adjacent(thread[at - 1], thread[at]) }
}

fn fills_every_square(board: Board, thread: [Spot]) -> Bool {
  claim result == solution.fills_every_square(board, thread)

  every spot in 0..grid.area {
    thread.count(each => each == spot) == board.squares[spot].passes()
  }
}

// Two passes that turned in a hole would only touch there, and not cross.
fn goes_straight_through_holes(board: Board, thread: [Spot]) -> Bool {
  claim result == solution.goes_straight_through_holes(board, thread)

  every at in 0..thread.size {
    board.squares[thread[at]] is not :hole(_)
      or (0 < at < thread.size - 1 and thread[at] - thread[at - 1] == thread[at + 1] - thread[at])
  }
}

fn crosses_above_and_beneath(board: Board, thread: [Spot]) -> Bool {
  claim result == solution.crosses_above_and_beneath(board, thread)

  side = sides(board, thread)
  every second in 0..thread.size {
    every first in 0..second {
      thread[first] != thread[second] or side[first] != side[second]
    }
  }
}

fn meets_every_demand(board: Board, thread: [Spot]) -> Bool {
  claim result == solution.meets_every_demand(board, thread)

  board.demands.all(demand => stitched_on_top(board, thread, demand.sock) == demand.on_top)
}

// No sock has a hole mended in one sitting: between the two passes, the needle is in another sock.
pub proof fn left_half_mended(board: Board, thread: [Spot], first: Size, second: Size) {
  require is_solution(board, thread)
  require first < second < thread.size, thread[first] == thread[second]
  claim any at in first..second { are_in_different_socks(board, thread[first], thread[at]) }

  leaves_to_switch(board, thread, first, second)
}

proof fn leaves_to_switch(board: Board, thread: [Spot], first: Size, last: Size) {
  require first <= last < thread.size
  claim sides(board, thread)[first] == sides(board, thread)[last]
    or any at in first..last + 1 { are_in_different_socks(board, thread[first], thread[at]) }

  if first < last { leaves_to_switch(board, thread, first, last - 1) }
}
