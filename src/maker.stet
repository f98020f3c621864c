// Designs a puzzle of a given grade. It alters a thread a little at a time, and keeps the changes
// that let the deductions get further.
import random { Rng }
import ./board { Board, Demand, SockId }
import ./deduce { Working }
import ./draft { Draft }
import ./grades { Grade }
import ./grid { Direction }
import ./pile { Pile, SockCount }
import ./puzzle { Puzzle }
import ./rules

// A puzzle earns its grade by needing that grade's deductions at least this often.
const wanted_impasses = 3
const min_demands = 2
const alterations_per_pile = 1_000_000

// Costs are in undecided links, and were tuned by timing. Holes make a board easy to pin down, so
// they have a price, or the socks would be all hole.
const hole_cost = 3
const touching_holes_cost = 14
const missing_impasse_cost = 6
const cost_that_halves_odds = 8

pub fn make(grade: Grade, sock_count: SockCount, edit rng: Rng) -> Puzzle {
  claim result.grade == grade and result.pile.socks.size == sock_count
  claim is_earned(result.board, grade) and has_no_idle_demand(result.board, grade)

  // At least two socks have a demand, and at least one has none.
  claim 2 <= result.board.demands.size < sock_count
    and are_for_different_socks(result.board.demands)

  loop {
    socks = pile.pack(sock_count, edit rng)
    first = draft.cover(socks, edit rng) else continue
    board = refine(first, sock_count, grade, edit rng) else continue
    made = puzzle.certify(socks, without_idle_demands(board, grade))
      else panic("a refined board can be deduced")
    if made.grade != grade { panic("a refined board needs its grade's deductions") }
    return made
  }
}

spec fn are_for_different_socks(demands: [Demand]) -> Bool {
  demands.all_distinct(demand => demand.sock)
}

// Returns none if this pile is taking too long, since another is likely to be quicker.
fn refine(take first: Draft, sock_count: SockCount, grade: Grade, edit rng: Rng) -> Board? {
  claim if result is some(board) { is_earned(board, grade) }
  claim if result is some(board) {
    2 <= board.demands.size < sock_count and are_for_different_socks(board.demands)
  }

  demand_count = if grade is :routine { min_demands } else { sock_count * 2 / 3 }
  demanding = rng.sample(List.filled_by(sock_count, id => u8(id)), demand_count)
  var current = first, cost: Int? = none
  for _ in 0..alterations_per_pile {
    next = current.altered(edit rng) else continue
    if next.faults(sock_count) > 0 { continue }

    board = with_demands(next, demanding)
    working = deduce.solve(board, grade)
    if earns_grade(working, grade) { return board }

    next_cost = cost_of(board, working, grade)
    if cost is some(last)
        and not draft.accepts((next_cost - last).ceil_div(cost_that_halves_odds), 2, edit rng) {
      continue
    }

    (current, cost) = (next, next_cost)
  }

  none
}

// Has each of these socks demand what the draft's thread gives it.
fn with_demands(sewn: Draft, socks: [SockId]) -> Board {
  thread = sewn.thread()
  demands =
    socks.map(sock => Demand { sock, on_top: rules.stitched_on_top(sewn.board, thread, sock) })
  Board { ..sewn.board, demands }
}

fn earns_grade(working: Working, grade: Grade) -> Bool {
  working.pencil.is_finished() and impasses(working, grade) >= wanted_impasses
}

// Counts the times that the solver was stuck without this grade's reasoning about sides. Several
// such steps with no progress on the thread between them count as one.
fn impasses(working: Working, grade: Grade) -> Int {
  var moments = working.steps
    .filter(step => step.technique.grade == grade and step.technique is not :exits | :loops)
    .map(step => step.open_links)
  moments.dedup()
  moments.size
}

fn cost_of(board: Board, working: Working, grade: Grade) -> Int {
  var cost = working.pencil.open_links
    + missing_impasse_cost * max(wanted_impasses - impasses(working, grade), 0)
  for spot in 0..grid.area {
    if board.squares[spot] is not :hole(_) { continue }
    cost += hole_cost
    for direction in [Direction.right, Direction.down] {
      if board.next(spot, direction) is some(next) and board.squares[next] is :hole(_) {
        cost += touching_holes_cost
      }
    }
  }

  cost
}

// Drops the demands that the solver doesn't need, but always leaves a few.
fn without_idle_demands(board: Board, grade: Grade) -> Board {
  claim if board.demands.size >= 2 and are_for_different_socks(board.demands) {
    2 <= result.demands.size <= board.demands.size and are_for_different_socks(result.demands)
  }

  claim if is_earned(board, grade) { is_earned(result, grade) }
  claim has_no_idle_demand(result, grade)

  // Without one demand, the solver may be stuck more often, and so earn its grade without another
  // that has already been tried.
  var kept = copy board
  loop {
    start = copy kept
    var has_dropped = false
    for at, demand in start.demands {
      invariant has_dropped
        or (kept == start
          and every tried in start.demands[..at] { not is_earned(without(start, tried), grade) })

      if kept.demands.size <= min_demands { return kept }
      fewer = without(kept, demand)
      if is_earned(fewer, grade) { (kept, has_dropped) = (fewer, true) }
    }

    if not has_dropped { return kept }
  }
}

// Beyond two, the puzzle wouldn't earn its grade without any one of them.
spec fn has_no_idle_demand(board: Board, grade: Grade) -> Bool {
  board.demands.size <= 2
    or every demand in board.demands { not is_earned(without(board, demand), grade) }
}

fn without(board: Board, demand: Demand) -> Board {
  Board { ..board, demands: board.demands.filter(other => other != demand) }
}

fn is_earned(board: Board, grade: Grade) -> Bool { earns_grade(deduce.solve(board, grade), grade) }
