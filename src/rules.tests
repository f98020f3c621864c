import ./board { Demand }
import ./diagrams { board_of, thread_of }

// One loop, which leaves sock a's hole by way of socks b and c.
const looped = ".bc *Ac .a."

fn solves(rows: Str, knot: (Int, Int), moves: Str, demands: [Demand] = []) -> Bool {
  puzzle = board_of(rows, knot, demands)
  is_solution(puzzle, thread_of(puzzle, moves))
}

test "the thread enters above, and switches at each new sock" {
  puzzle = board_of(looped, (1, 2))
  expect sides(puzzle, thread_of(puzzle, "rruldd"))
    == [:beneath, :above, :beneath, :beneath, :above, :beneath, :beneath]
}

test "a hole is crossed once above and once beneath" {
  expect solves(looped, (1, 2), "rruldd")
  expect not solves(".bb *Ab .a.", (1, 2), "rruldd")  // Two switches bring it back above.
  expect not solves(".aa *Aa .a.", (1, 2), "rruldd")
}

test "the thread crosses at every hole and nowhere else" {
  expect not solves(".bc *ac .a.", (1, 2), "rruldd")
  expect not solves("*Aa", (2, 0), "rr")
  expect not solves(looped, (1, 2), "rurdld")  // It turns in the hole.
}

test "the thread fills the socks, stays on them and ends at the knot" {
  expect solves("*a aa", (0, 1), "rdl")
  expect not solves("*a aa", (0, 1), "d")
  expect not solves("*a a.", (0, 1), "rdl")
  expect not solves("*a aa", (1, 0), "rdl")
}

test "the thread starts at the needle, and doesn't jump" {
  puzzle = board_of("*aaa", (3, 0))
  expect is_solution(puzzle, [0, 1, 2, 3])
  expect not is_solution(puzzle, [0, 2, 1, 3])
  expect not is_solution(board_of("a*a", (2, 0)), [0, 1, 2])
  expect not is_solution(puzzle, [])
}

test "a demand is exact, and counts a hole once" {
  on_top = each(0..4)
  expect solves(looped, (1, 2), "rruldd", [Demand { sock: 0, on_top }]) == (on_top == 1)
  expect solves(looped, (1, 2), "rruldd", [Demand { sock: 2, on_top }]) == (on_top == 0)
}
