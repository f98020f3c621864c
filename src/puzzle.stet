// A finished puzzle. The only way to get one is `certify`, so whatever is printed has passed it.
import ./board { Board, Demand, Square }
import ./deduce { Step }
import ./grades { Grade }
import ./grid { Spot }
import ./pile { Pile }
import ./rules
import ./search
import ./solution

pub type Puzzle {
  pub readonly pile: Pile,
  pub readonly board: Board,
  pub readonly thread: List<Spot>,
  pub readonly grade: Grade,
  pub readonly steps: List<Step>,
}
  claim rules.is_solution(@board, @thread)
  claim search.solutions(@board, 2) == [@thread]
  // No other thread solves it.
  claim every other: List<Spot> { solution.solves(@board, other) == (other == @thread) }
  claim is_solved_at(@board, @grade)
  claim Grade.all.all(easier => Int(easier) >= Int(@grade) or not is_solved_at(@board, easier))
  claim is_worn_from(@board, @pile)

pub fn is_solved_at(board: Board, grade: Grade) -> Bool {
  deduce.solve(board, grade).pencil.is_finished()
}

// Whether the board is this pile with at least one hole in each sock. Sheets draw the pile's
// outlines, so those have to be the socks that the solver saw.
fn is_worn_from(board: Board, pile: Pile) -> Bool {
  new = pile.squares()
  board.needle == pile.needle
    and (every spot in 0..grid.area { mended(board.squares[spot]) == new[spot] })
    and (every id in 0..pile.socks.size { board.holes_in(u8(id)) > 0 })
}

fn mended(square: Square) -> Square {
  if square is :hole(sock) { :wool(sock) } else { square }
}

// Grades a board that has a solution. Returns none if it can't be solved without guessing.
pub fn certify(pile: Pile, board: Board) -> Puzzle? {
  claim (result is not none) == Grade.all.any(grade => is_solved_at(board, grade))
  claim if result is some(puzzle) { puzzle.board == board and puzzle.pile == pile }

  grade = try Grade.all.first_where(each => is_solved_at(board, each))
  working = deduce.solve(board, grade)
  thread = working.pencil.thread()
  if not is_worn_from(board, pile) { panic("the board isn't this pile with a hole in each sock") }
  if not rules.is_solution(board, thread) { panic("the deduced thread breaks a rule") }
  if search.solutions(board, 2) != [thread] { panic("the search disagrees with the deductions") }

  Puzzle { pile, board, thread, grade, steps: working.steps }
}
