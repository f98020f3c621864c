// A finished puzzle. The only way to get one is `certify`, so whatever is printed has passed it.
import ./board { Board, SockId, Square }
import ./deduce { Step }
import ./grades { Grade }
import ./grid { Spot }
import ./pile { Pile }
import ./rules
import ./search
import ./solution

pub type Puzzle {
  pub readonly pile: Pile,
  pub readonly board: Board,
  pub readonly thread: List<Spot>,
  pub readonly grade: Grade,
  pub readonly steps: List<Step>,
}
  claim rules.is_solution(@board, @thread)
  claim search.solutions(@board, 2) == [@thread]
  // No other thread solves it.
  claim every other: List<Spot> { solution.solves(@board, other) == (other == @thread) }
  claim is_solved_at(@board, @grade)
  claim Grade.all.all(easier => Int(easier) >= Int(@grade) or not is_solved_at(@board, easier))
  claim @steps == deduce.solve(@board, @grade).steps
  claim is_worn_from(@board, @pile)
  claim shows_every_demand(@board, @pile)
  claim @pile.bounds().fits_page()

pub fn is_solved_at(board: Board, grade: Grade) -> Bool {
  deduce.solve(board, grade).pencil.is_finished()
}

// Whether the board is this pile with at least one hole in each sock. Sheets draw the pile's
// outlines, so those have to be the socks that the solver saw.
fn is_worn_from(board: Board, pile: Pile) -> Bool {
  new = pile.squares()
  board.needle == pile.needle
    and (every spot in 0..grid.area { mended(board.squares[spot]) == new[spot] })
    and (every id in 0..pile.socks.size { board.holes_in(u8(id)) > 0 })
    and not pile.has_overlap()
}

// A sheet prints one number on each sock, so a second demand, or a missing sock's, wouldn't show.
fn shows_every_demand(board: Board, pile: Pile) -> Bool {
  board.demands.all(demand => {
    demand.sock < pile.socks.size and board.demand_of(demand.sock) == demand.on_top
  })
}

// Between the two passes of one of its holes, the needle attends to another sock.
pub proof fn is_left_for_a_rival(puzzle: Puzzle, sock: SockId) {
  require sock < puzzle.pile.socks.size

  spec squares = puzzle.board.squares
  spec thread = puzzle.thread
  claim any second in 0..thread.size {
    any first in 0..second {
      thread[first] == thread[second]
        and squares[thread[first]] == :hole(sock)
        and any at in first..second { squares[thread[at]].sock() is some(rival) and rival != sock }
    }
  }

  prove puzzle.board.holes_in(sock) > 0
  hole = squares.find_where(square => square == :hole(sock)) else 0
  prove solution.visits(thread, hole) == 2
  (first, second) = (solution.first_visit(thread, hole), solution.second_visit(thread, hole))
  rules.left_half_mended(puzzle.board, thread, first, second)
  prove every at in first..second { squares[thread[at]].sock() is not none } by {
    solution.only_holes_repeat(puzzle.board, thread, at, 0)
  }
}

fn mended(square: Square) -> Square {
  if square is :hole(sock) { :wool(sock) } else { square }
}

// Grades a board that has a solution. Returns none if it can't be solved without guessing.
pub fn certify(pile: Pile, board: Board) -> Puzzle? {
  claim (result is not none) == Grade.all.any(grade => is_solved_at(board, grade))
  claim if result is some(puzzle) { puzzle.board == board and puzzle.pile == pile }

  grade = try Grade.all.first_where(each => is_solved_at(board, each))
  working = deduce.solve(board, grade)
  thread = working.pencil.thread()
  if not is_worn_from(board, pile) { panic("the board isn't this pile with a hole in each sock") }
  if not shows_every_demand(board, pile) { panic("a demand wouldn't be printed") }
  if not pile.bounds().fits_page() { panic("the pile is too large for the page") }
  if not rules.is_solution(board, thread) { panic("the deduced thread breaks a rule") }
  if search.solutions(board, 2) != [thread] { panic("the search disagrees with the deductions") }

  Puzzle { pile, board, thread, grade, steps: working.steps }
}
