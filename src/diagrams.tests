// Boards and threads written as text, for tests.
import ./board { Board, Demand, Square }
import ./grid { Direction, Spot }

// Rows are separated by spaces. A letter is a sock's square, a capital is a hole in that sock, * is
// the needle and a dot is bare paper. The knot is given as (column, row), counted from 0.
pub fn board_of(rows: Str, knot: (Int, Int), demands: [Demand] = []) -> Board {
  var squares = [Square.paper; grid.area]
  for y, row in rows.words().list() {
    for x, mark in row.bytes {
      squares[at(x, y)] = match mark {
        '*' => :needle
        'a'..='z' => :wool(mark - 'a')
        'A'..='Z' => :hole(mark - 'A')
        else => :paper
      }
    }
  }

  needle = squares.find(:needle) else panic("a diagram has a needle")
  Board { squares, needle, knot: at(knot.0, knot.1), demands }
}

// Follows moves such as "rrdl" from the needle.
pub fn thread_of(board: Board, moves: Str) -> List<Spot> {
  var thread: List<Spot> = [board.needle]
  for move in moves.bytes {
    direction = Direction.all.first_where(each => each.name[0] == move) else panic("not a move")
    thread.push(grid.neighbor(thread[thread.size - 1], direction) else panic("off the paper"))
  }

  thread
}

pub fn at(x: Int, y: Int) -> Spot { grid.spot_at(x, y) else panic("off the paper") }
