import ./board { Demand }
import ./example

test "a demand that a sheet wouldn't print is noticed" {
  (board, pile) = (example.puzzle(), example.socks())
  expect shows_every_demand(board, pile)

  hidden = each(Demand { sock: 1, on_top: 5 }, Demand { sock: 3, on_top: 0 })
  expect not shows_every_demand(Board { ..board, demands: board.demands + [hidden] }, pile)
}

test "a board has to be the pile that's drawn, with a hole in every sock" {
  pile = example.socks()
  var board = example.puzzle()
  expect not is_worn_from(board, pile)  // Only B has a hole.

  for sock in [u8(0), u8(2)] {
    board.squares[board.squares.find(:wool(sock)) else panic("it has squares")] = :hole(sock)
  }

  expect is_worn_from(board, pile)
  expect not is_worn_from(Board { ..board, needle: board.knot }, pile)

  board.squares[board.knot] = each(Square.paper, Square.wool(0), Square.hole(2))
  expect not is_worn_from(board, pile)
}
