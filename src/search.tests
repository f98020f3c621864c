import ./board { Demand }
import ./diagrams { board_of, thread_of }
import ./small_boards { solvable_board }

test "finds the two ways across a square of nine, and stops at the limit" {
  puzzle = board_of("*aa aaa aaa", (2, 2))
  expect solutions(puzzle, 9) == [thread_of(puzzle, "rrdlldrr"), thread_of(puzzle, "ddruurdd")]
  expect solutions(puzzle, 1).size == 1
}

test "a demand tells two threads apart" {
  puzzle = board_of("*aa bbb bbb", (2, 2), [Demand { sock: 0, on_top: 2 }])
  expect solutions(puzzle, 9) == [thread_of(puzzle, "rrdlldrr")]
}

test "finds nothing if a hole would be crossed twice on one side" {
  expect solutions(board_of(".bb *Ab .a.", (1, 2)), 9).is_empty()
}

// Tries every walk that overfills no square, and leaves all the judging to the rules.
fn unpruned(board: Board, thread: List<Spot>) -> List<List<Spot>> {
  head = thread[thread.size - 1]
  if head == board.knot {
    return if rules.is_solution(board, thread) { [thread] } else { [] }
  }

  Direction.all
    .filter_map(direction => board.next(head, direction))
    .filter(next => thread.count(spot => spot == next) < board.squares[next].passes())
    .flat_map(next => unpruned(board, thread + [next]))
}

test "pruning loses no solution" (seed: Int) {
  puzzle = solvable_board(seed, 4)
  found = solutions(puzzle, Int.max_value())
  expect not found.is_empty()
  expect found == unpruned(puzzle, [puzzle.needle])
}
