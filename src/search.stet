// Finds a board's solutions by trying every thread from the needle. It shares no reasoning with the
// deductions, so it's a second opinion on whether a puzzle has only one.
import ./board { Board, SockId }
import ./grid { Direction, Spot }
import ./rules { Side }
import ./solution

part proofs/search

// Returns all of the board's solutions, or the first `limit` of them.
pub fn solutions(board: Board, limit: Int) -> List<List<Spot>> {
  claim every thread in result { solution.solves(board, thread) }

  // Unless it stops at the limit, it misses nothing.
  claim every thread: List<Spot> {
    if solution.solves(board, thread) and result.size < limit { result.has(thread) }
  }

  var walk = Walk { limit }
  for spot in 0..grid.area { walk.passes_left[spot] = board.squares[spot].passes() }

  walk.visit(board, board.needle, :beneath)
  take walk.found
}

type Walk {
  limit: Int,
  thread: List<Spot> = [],
  sides: List<Side> = [],
  passes_left: [Int; grid.area] = [0; grid.area],
  found: List<List<Spot>> = [],
}

// Tries every way to go on from `spot`, and leaves the thread as it was.
fn Walk.visit(edit self, board: Board, spot: Spot, side: Side) {
  claim identical(self, Walk { ..old self, found: @found })
  claim (old @found).is_prefix_of(@found)
  claim every thread in @found { (old @found).has(thread) or solution.solves(board, thread) }
  claim every whole: List<Spot> {
    if (old self).goes_on_to(board, whole, spot, side) { @has_found(whole) }
  }

  if @thread.find(spot) is some(first_pass) and @sides[first_pass] == side { return }

  @thread.push(spot)
  @sides.push(side)
  @passes_left[spot] -= 1
  spec here = self
  proof takes_step(old self, here, board, spot, side)

  if spot == board.knot {
    if rules.is_solution(board, @thread) { @found.push(@thread) }
  } else if @can_meet_demand(board, spot) and @can_reach_the_rest(board, spot) {
    proof next_step_is_fair(here, board, spot)
    for tried, direction in Direction.all {
      invariant identical(self, Walk { ..here, found: @found })

      invariant every whole: List<Spot> {
        if here.leaves_by(board, whole, spot, tried) { @has_found(whole) }
      }

      next = board.next(spot, direction) else continue
      if @found.size >= @limit or not @may_step(board, spot, next) { continue }
      switches = rules.are_in_different_socks(board, spot, next)
      @visit(board, next, if switches { side.other() } else { side })
    }
  }

  @passes_left[spot] += 1
  _ = @sides.pop()
  _ = @thread.pop()
}

fn Walk.may_step(self, board: Board, spot: Spot, next: Spot) -> Bool {
  claim if @is_fair_step(board, spot, next) { result }

  if @passes_left[next] == 0 { return false }

  previous = @thread.get(@thread.size - 2)
  if board.squares[spot] is :hole(_) {
    return previous is some(before) and spot - before == next - spot
  }

  // A hole has thread on all four sides, so this is the last chance to join one that's next door.
  next != previous and Direction.all.all(direction => {
    beside = board.next(spot, direction) else return true
    board.squares[beside] is not :hole(_) or beside == previous or beside == next
  })
}

// Looks only at the sock that `head` is in, since no other's count has changed.
fn Walk.can_meet_demand(self, board: Board, head: Spot) -> Bool {
  claim result or @is_hopeless(board)

  sock = board.squares[head].sock() else return true
  demand = board.demand_of(sock) else return true
  on_top = @stitched_on_top(board, sock)
  var to_come = 0
  for spot in 0..grid.area {
    invariant to_come == @unfinished(board, sock, spot).size

    if board.squares[spot].sock() == sock and @passes_left[spot] > 0 { to_come += 1 }
  }

  proof count_is_in_reach(self, board, sock)
  on_top <= demand <= on_top + to_come
}

fn Walk.stitched_on_top(self, board: Board, sock: SockId) -> Int {
  claim every whole: List<Spot> {
    if @leads_to(board, whole) { result == solution.on_top(board, whole, sock, @thread.size) }
  }

  var count = 0
  for at, spot in @thread {
    if @sides[at] is :above and board.squares[spot].sock() == sock { count += 1 }
  }

  count
}

// Every unfinished square has to be connected to the head, and have a way in and a way out.
fn Walk.can_reach_the_rest(self, board: Board, head: Spot) -> Bool {
  claim if @is_at(head) { result or @is_hopeless(board) }

  var is_reached = [false; grid.area], waiting: List<Spot> = [head]
  is_reached[head] = true
  while waiting.pop() is some(spot) {
    invariant is_reached[head]
    invariant every each in waiting { each == head or @passes_left[each] != 0 }
    invariant every each: Spot {
      if is_reached[each] and not waiting.has(each) {
        @is_explored(board, head, each, Direction.all, is_reached)
      }
    }

    var exits = 0
    for tried, direction in Direction.all {
      invariant is_reached[head]
      invariant every each in waiting { each == head or @passes_left[each] != 0 }
      invariant exits == @exits(board, head, spot, Direction.all[..tried])
      invariant @is_explored(board, head, spot, Direction.all[..tried], is_reached)
      invariant every each: Spot {
        if is_reached[each] and not waiting.has(each) and each != spot {
          @is_explored(board, head, each, Direction.all, is_reached)
        }
      }

      next = board.next(spot, direction) else continue
      if @passes_left[next] == 0 and next != head { continue }
      exits += 1
      if not is_reached[next] {
        is_reached[next] = true
        waiting.push(next)
      }
    }

    proof has_two_exits(self, board, head, spot)
    if exits < 2 and spot != head and spot != board.knot { return false }
  }

  proof reaches_the_rest(self, board, head, is_reached)
  every spot in 0..grid.area { is_reached[spot] or @passes_left[spot] == 0 }
}
