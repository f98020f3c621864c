// The first steps of a puzzle's answer, which are stitched on its sheet for a newcomer.
import ./deduce
import ./grades { Grade }
import ./grid { Spot }
import ./puzzle { Puzzle }
import ./rules

pub const max_steps = 8
pub type StepCount = Int where 1 <= it <= max_steps

// `thread` has the needle's square, and then one for each step.
pub data HeadStart { wanted: StepCount, thread: List<Spot> }

pub fn HeadStart.steps(self) -> Int { @thread.size - 1 }

// The first steps may hold all that was hard about a puzzle. Its grade has to stay true, so this
// gives as many of the wanted steps as it can without making the puzzle easier, which may be none.
pub fn for_puzzle(puzzle: Puzzle, wanted: StepCount) -> HeadStart {
  claim result.wanted == wanted and 0 <= result.steps() <= wanted

  // It's the start of the answer, on the same sides.
  claim result.thread.is_prefix_of(puzzle.thread)
  claim every at in 0..result.thread.size {
    rules.sides(puzzle.board, result.thread)[at] == rules.sides(puzzle.board, puzzle.thread)[at]
  }

  // What's left needs the puzzle's grade, and no harder. With no steps, Puzzle's claims say so.
  claim result.steps() == 0 or keeps_grade(puzzle, result.thread)

  // It's only cut short where it has to be.
  claim every size in result.thread.size + 1..wanted + 2 {
    size <= puzzle.thread.size and not keeps_grade(puzzle, puzzle.thread[..size])
  }

  for steps in reverse 1..wanted + 1 {
    thread = puzzle.thread[..steps + 1]
    if keeps_grade(puzzle, thread) { return HeadStart { wanted, thread } }
  }

  HeadStart { wanted, thread: puzzle.thread[..1] }
}

// Whether the puzzle's grade is still the lowest that finishes it, once `start` is given.
fn keeps_grade(puzzle: Puzzle, start: [Spot]) -> Bool {
  claim result
    == (deduce.finishes_from(puzzle.board, start, puzzle.grade) and Grade.all.all(easier => {
      Int(easier) >= Int(puzzle.grade) or not deduce.finishes_from(puzzle.board, start, easier)
    }))

  Grade.all.first_where(grade => deduce.finishes_from(puzzle.board, start, grade)) == puzzle.grade
}
