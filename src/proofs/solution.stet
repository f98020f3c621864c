// Facts about every solution, which the search and the deductions rely on.
part of solution

// Only a hole is visited twice, and bare paper never is.
pub proof fn only_holes_repeat(board: Board, thread: [Spot], at: Int, other: Int) {
  require solves(board, thread), 0 <= at < thread.size, 0 <= other < thread.size
  claim board.squares[thread[at]] is not :paper
  claim if at != other and thread[at] == thread[other] { board.squares[thread[at]] is :hole(_) }
}

pub spec fn first_visit(thread: [Spot], spot: Int) -> Int {
  claim if visits(thread, spot) > 0 { 0 <= result < thread.size and thread[result] == spot }

  thread.find_where(each => each == spot) else 0
}

pub spec fn second_visit(thread: [Spot], spot: Int) -> Int {
  claim if visits(thread, spot) > 1 {
    first_visit(thread, spot) < result < thread.size and thread[result] == spot
  }

  if visits(thread, spot) <= 1 { return 0 }
  after = first_visit(thread, spot) + 1
  prove visits(thread[..after - 1], spot) == 0
  prove visits(thread, spot) == visits(thread[..after], spot) + visits(thread[after..], spot)
  after + first_visit(thread[after..], spot)
}

pub spec fn goes_across(thread: [Spot], at: Int) -> Bool {
  0 < at < thread.size and (thread[at] - thread[at - 1]).abs() == 1
}

pub proof fn step_sizes(a: Spot, b: Spot) {
  require grid.are_adjacent(a, b)
  claim (a - b).abs() == 1 or (a - b).abs() == grid.span
}

// One of a hole's passes goes across, and the other down.
pub proof fn passes_are_square(board: Board, thread: [Spot], first: Int, second: Int) {
  require solves(board, thread), 0 <= first < second < thread.size, thread[first] == thread[second]
  claim goes_across(thread, first) != goes_across(thread, second)

  only_holes_repeat(board, thread, first, second)
  never_repeats_a_step(board, thread, first, second)
  never_reverses_a_step(board, thread, first, second)
}

// The square before would be a hole too, and so on back to the needle.
proof fn never_repeats_a_step(board: Board, thread: [Spot], first: Int, second: Int) {
  require solves(board, thread), 0 < first < second < thread.size, thread[first] == thread[second]
  claim thread[first - 1] != thread[second - 1]

  only_holes_repeat(board, thread, first - 1, second - 1)
  if thread[first - 1] == thread[second - 1] {
    never_repeats_a_step(board, thread, first - 1, second - 1)
  }
}

// The square between would be a hole too, and so on until the thread turned back on itself.
proof fn never_reverses_a_step(board: Board, thread: [Spot], first: Int, second: Int) {
  require solves(board, thread), 0 <= first < second < thread.size, thread[first] == thread[second]
  claim thread[first + 1] != thread[second - 1]
  decreases second - first

  if second == first + 2 { never_turns_back(board, thread, first + 1) }
  if second > first + 2 and thread[first + 1] == thread[second - 1] {
    only_holes_repeat(board, thread, first + 1, second - 1)
    never_reverses_a_step(board, thread, first + 1, second - 1)
  }
}

// It would come back on the side that it left on.
pub proof fn never_turns_back(board: Board, thread: [Spot], at: Int) {
  require solves(board, thread), 0 < at < thread.size - 1
  claim thread[at - 1] != thread[at + 1]

  prove if thread[at - 1] == thread[at + 1] {
    side_at(board, thread, at - 1) == side_at(board, thread, at + 1)
  }
}

// A hole has thread on all four sides.
pub proof fn joins_hole(board: Board, thread: [Spot], at: Int, hole: Spot) {
  require solves(board, thread), 0 <= at < thread.size, grid.are_adjacent(thread[at], hole)
  require board.squares[hole] is :hole(_), board.squares[thread[at]] is not :hole(_)
  claim (at > 0 and thread[at - 1] == hole) or (at < thread.size - 1 and thread[at + 1] == hole)

  first = first_visit(thread, hole)
  second = second_visit(thread, hole)
  passes_are_square(board, thread, first, second)
  prove goes_straight(thread, first) and goes_straight(thread, second)
  step_sizes(thread[at], hole)
  only_holes_repeat(board, thread, at, first - 1)
  only_holes_repeat(board, thread, at, first + 1)
  only_holes_repeat(board, thread, at, second - 1)
  only_holes_repeat(board, thread, at, second + 1)
}
