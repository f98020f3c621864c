// Why the search misses nothing: each of its shortcuts gives up only on a walk that no solution
// begins with.
part of search

// The walk is how this solution begins, and its bookkeeping is right.
spec fn Walk.leads_to(self, board: Board, whole: [Spot]) -> Bool {
  solution.solves(board, whole)
    and @sides.size == @thread.size <= whole.size
    and (every at in 0..@thread.size { @thread[at] == whole[at] })
    and (every at in 0..@thread.size { @sides[at] == solution.side_at(board, whole, at) })
    and every spot in 0..grid.area {
      @passes_left[spot] == solution.visits(whole[@thread.size..], spot)
    }
}

spec fn Walk.goes_on_to(self, board: Board, whole: [Spot], next: Spot, side: Side) -> Bool {
  @leads_to(board, whole)
    and @thread.size < whole.size
    and whole[@thread.size] == next
    and side == solution.side_at(board, whole, @thread.size)
}

// The solution's next step is in one of the first `count` directions.
spec fn Walk.leaves_by(self, board: Board, whole: [Spot], head: Spot, count: Int) -> Bool {
  @leads_to(board, whole)
    and @thread.size < whole.size
    and Int(grid.heading(head, whole[@thread.size])) < count
}

spec fn Walk.has_found(self, whole: List<Spot>) -> Bool {
  @found.has(whole) or @found.size >= @limit
}

spec fn Walk.is_at(self, head: Spot) -> Bool {
  @thread.size > 0 and @thread[@thread.size - 1] == head
}

spec fn Walk.is_hopeless(self, board: Board) -> Bool {
  every whole: List<Spot> { not @leads_to(board, whole) }
}

// A square has passes left just when the solution has still to come to it.
proof fn still_to_come(walk: Walk, board: Board, whole: [Spot], at: Int) {
  require walk.leads_to(board, whole), walk.thread.size <= at < whole.size
  claim walk.passes_left[whole[at]] > 0
}

spec fn next_visit(walk: Walk, whole: [Spot], spot: Spot) -> Int {
  claim if walk.thread.size <= whole.size
      and solution.visits(whole[walk.thread.size..], spot) != 0 {
    walk.thread.size <= result < whole.size and whole[result] == spot
  }

  if walk.thread.size > whole.size { return 0 }
  walk.thread.size + solution.first_visit(whole[walk.thread.size..], spot)
}

proof fn step_is_offered(board: Board, whole: [Spot], from: Int, to: Int) {
  require solution.solves(board, whole), 0 <= from < whole.size, 0 <= to < whole.size
  require (from - to).abs() == 1
  claim board.next(whole[from], grid.heading(whole[from], whole[to])) == whole[to]
}

proof fn takes_step(before: Walk, after: Walk, board: Board, spot: Spot, side: Side) {
  require after.thread == before.thread + [spot], after.sides == before.sides + [side]
  require every each in 0..grid.area {
    after.passes_left[each] == before.passes_left[each] - Int(each == spot)
  }

  claim every whole: List<Spot> {
    if before.goes_on_to(board, whole, spot, side) {
      after.leads_to(board, whole)
        and if spot == board.knot { after.thread == whole } else { after.thread.size < whole.size }
    }
  }
}

spec fn Walk.is_fair_step(self, board: Board, spot: Spot, next: Spot) -> Bool {
  previous = @thread.get(@thread.size - 2)
  @passes_left[next] > 0
    and next != previous
    and if board.squares[spot] is :hole(_) {
      previous is some(before) and spot - before == next - spot
    } else {
      every beside: Spot {
        if grid.are_adjacent(spot, beside) and board.squares[beside] is :hole(_) {
          beside == previous or beside == next
        }
      }
    }
}

proof fn next_step_is_fair(walk: Walk, board: Board, spot: Spot) {
  require walk.is_at(spot)
  claim every whole: List<Spot> {
    if walk.leads_to(board, whole) and walk.thread.size < whole.size {
      next = whole[walk.thread.size]
      board.next(spot, grid.heading(spot, next)) == next and walk.is_fair_step(board, spot, next)
    }
  } by {
    at = walk.thread.size - 1
    if at > 0 { solution.never_turns_back(board, whole, at) }
    if board.squares[spot] is not :hole(_) {
      prove every beside: Spot {
        if grid.are_adjacent(spot, beside) and board.squares[beside] is :hole(_) {
          beside == whole[at + 1] or (at > 0 and beside == walk.thread[at - 1])
        }
      } by {
        solution.joins_hole(board, whole, at, beside)
      }
    }
  }
}

spec fn Walk.unfinished(self, board: Board, sock: SockId, below: Int) -> [Int] {
  range_list(0, below).filter(spot => {
    0 <= spot < grid.area and board.squares[spot].sock() == sock and @passes_left[spot] > 0
  })
}

proof fn is_unfinished(walk: Walk, board: Board, sock: SockId, spot: Spot, below: Int) {
  require spot < below, board.squares[spot].sock() == sock, walk.passes_left[spot] > 0
  claim walk.unfinished(board, sock, below).has(spot)
}

// Each unfinished square adds at most one to its sock's count.
proof fn count_is_in_reach(walk: Walk, board: Board, sock: SockId) {
  claim every whole: List<Spot> {
    if walk.leads_to(board, whole) {
      so_far = solution.on_top(board, whole, sock, walk.thread.size)
      so_far
        <= solution.on_top(board, whole, sock, whole.size)
        <= so_far + walk.unfinished(board, sock, grid.area).size
    }
  } by {
    count_of_one_is_in_reach(walk, board, whole, sock)
  }
}

proof fn count_of_one_is_in_reach(walk: Walk, board: Board, whole: [Spot], sock: SockId) {
  require walk.leads_to(board, whole)

  spec so_far = solution.on_top(board, whole, sock, walk.thread.size)
  claim so_far
    <= solution.on_top(board, whole, sock, whole.size)
    <= so_far + walk.unfinished(board, sock, grid.area).size

  later = range_list(walk.thread.size, whole.size)
    .filter(at => solution.is_on_top(board, whole, sock, at))
  prove every at in walk.thread.size..whole.size { walk.passes_left[whole[at]] > 0 } by {
    still_to_come(walk, board, whole, at)
  }

  prove every at in later {
    walk.thread.size <= at and solution.is_on_top(board, whole, sock, at)
  }

  prove every j in 0..later.size {
    every i in 0..j { whole[later[i]] != whole[later[j]] }
  }

  prove every at in later { walk.unfinished(board, sock, grid.area).has(whole[at]) } by {
    is_unfinished(walk, board, sock, whole[at], grid.area)
  }

  pigeonhole(later, at => Int(whole.get(at) else 0), walk.unfinished(board, sock, grid.area))
}

// The next square that way, if the thread can still use it.
spec fn Walk.exit(self, board: Board, head: Spot, spot: Spot, direction: Direction) -> Spot? {
  next = try board.next(spot, direction)
  if @passes_left[next] != 0 or next == head { next } else { none }
}

spec fn Walk.exits(self, board: Board, head: Spot, spot: Spot, directions: [Direction]) -> Int {
  directions.count(direction => @exit(board, head, spot, direction) is not none)
}

proof fn step_is_exit(walk: Walk, board: Board, whole: [Spot], head: Spot, from: Int, to: Int) {
  require walk.leads_to(board, whole), walk.is_at(head)
  require 0 <= from < whole.size, walk.thread.size - 1 <= to < whole.size, (from - to).abs() == 1
  claim walk.exit(board, head, whole[from], grid.heading(whole[from], whole[to])) == whole[to]

  step_is_offered(board, whole, from, to)
}

proof fn has_two_exits(walk: Walk, board: Board, head: Spot, spot: Spot) {
  claim every whole: List<Spot> {
    if walk.leads_to(board, whole)
        and walk.is_at(head)
        and walk.passes_left[spot] != 0
        and spot != board.knot {
      walk.exits(board, head, spot, Direction.all) >= 2
    }
  } by {
    at = next_visit(walk, whole, spot)
    solution.never_turns_back(board, whole, at)
    step_is_exit(walk, board, whole, head, at, at - 1)
    step_is_exit(walk, board, whole, head, at, at + 1)
  }
}

spec fn Walk.is_explored(
  self,
  board: Board,
  head: Spot,
  spot: Spot,
  directions: [Direction],
  is_reached: [Bool; grid.area],
) -> Bool {
  every direction in directions {
    if @exit(board, head, spot, direction) is some(next) { is_reached[next] }
  }
}

// The head is reached, and so is every exit of a square that's reached.
spec fn Walk.is_flooded(self, board: Board, head: Spot, is_reached: [Bool; grid.area]) -> Bool {
  is_reached[head] and every spot: Spot {
    if is_reached[spot] { @is_explored(board, head, spot, Direction.all, is_reached) }
  }
}

proof fn reaches_the_rest(walk: Walk, board: Board, head: Spot, is_reached: [Bool; grid.area]) {
  require walk.is_flooded(board, head, is_reached)
  claim every whole: List<Spot>, spot: Spot {
    if walk.leads_to(board, whole) and walk.is_at(head) and walk.passes_left[spot] != 0 {
      is_reached[spot]
    }
  } by {
    reaches(walk, board, whole, head, is_reached, next_visit(walk, whole, spot))
  }
}

proof fn reaches(
  walk: Walk,
  board: Board,
  whole: [Spot],
  head: Spot,
  is_reached: [Bool; grid.area],
  at: Int,
) {
  require walk.leads_to(board, whole), walk.is_at(head), walk.is_flooded(board, head, is_reached)
  require walk.thread.size - 1 <= at < whole.size
  claim is_reached[whole[at]]

  if at >= walk.thread.size {
    reaches(walk, board, whole, head, is_reached, at - 1)
    step_is_exit(walk, board, whole, head, at - 1, at)
  }
}
