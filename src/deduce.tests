import ./diagrams { board_of, thread_of }
import ./rules
import ./search
import ./small_boards { solvable_board }

test "a hole and its corners need only their exits counted" {
  puzzle = board_of(".bc *Ac .a.", (1, 2))
  working = solve(puzzle)
  expect working.pencil.thread() == thread_of(puzzle, "rruldd")
  expect working.steps.all(step => step.technique is :exits)
}

test "it stops where it would have to guess" {
  expect not solve(board_of("*aa aaa aaa", (2, 2))).pencil.is_finished()
}

// Checks every mark and every known side against a true solution.
fn agrees(pencil: Pencil, puzzle: Board, thread: [Spot]) -> Bool {
  sides = rules.sides(puzzle, thread)
  marks_agree = pencil.links.all(link => {
    ends = [pencil.passes[link.from].spot, pencil.passes[link.to].spot]
    is_used = any at in 1..thread.size { ends.has(thread[at - 1]) and ends.has(thread[at]) }
    link.mark is :open or is_used == (link.mark is :thread)
  })

  marks_agree and every id in 0..pencil.passes.size {
    pencil.side(id) is none or any at in 0..thread.size {
      thread[at] == pencil.passes[id].spot and pencil.side(id) == sides[at]
    }
  }
}

test "whatever is deduced holds in every solution" (seed: Int) {
  puzzle = solvable_board(seed, each(4, 6))
  pencil = solve(puzzle).pencil
  threads = search.solutions(puzzle, Int.max_value())
  expect threads.all(thread => agrees(pencil, puzzle, thread))
  if pencil.is_finished() { expect threads == [pencil.thread()] }
}
