// The first steps of a puzzle's answer, which are stitched on its sheet for a newcomer.
import ./deduce
import ./grades { Grade }
import ./grid { Spot }
import ./puzzle { Puzzle }

pub const max_steps = 8
pub type StepCount = Int where 1 <= it <= max_steps

// `thread` has the needle's square, and then one for each step.
pub data HeadStart { wanted: StepCount, thread: List<Spot> }

pub fn HeadStart.steps(self) -> Int { @thread.size - 1 }

// The first steps may hold all that was hard about a puzzle. Its grade has to stay true, so this
// gives as many of the wanted steps as it can without making the puzzle easier, which may be none.
pub fn for_puzzle(puzzle: Puzzle, wanted: StepCount) -> HeadStart {
  for steps in reverse 1..wanted + 1 {
    thread = puzzle.thread[..steps + 1]
    if keeps_grade(puzzle, thread) { return HeadStart { wanted, thread } }
  }

  HeadStart { wanted, thread: puzzle.thread[..1] }
}

// Whether the puzzle's grade is still the lowest that finishes it, once `start` is given.
fn keeps_grade(puzzle: Puzzle, start: [Spot]) -> Bool {
  Grade.all.first_where(grade => deduce.finishes_from(puzzle.board, start, grade)) == puzzle.grade
}
