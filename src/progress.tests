import ./board { Demand }
import ./diagrams { at, board_of }
import ./deduce

// The picture before one of a board's hints, without the socks' outlines.
fn before_hint(board: Board, number: Int) -> Text {
  all = hints.for_board(board, :grave)
  no_socks = Pile { socks: [], needle: board.needle }
  drawing(no_socks, board, all[number - 1].before, all[..number - 1]).xml()
}

fn shows(svg: Str, part: Html) -> Bool { svg.contains(part.xml()) }

test "thread is drawn by its side, and the needle's has none" {
  board = board_of(".bc *Ac .a.", (1, 2))
  svg = thread(deduce.solve(board, :routine).pencil).xml()
  expect shows(svg, line(:above, "M200 50L150 50L150 100M200 150L150 150L100 150"))
  expect shows(svg, line(none, ""))
  expect shows(
    svg,
    line(
      :beneath,
      "M250 100L250 50L200 50M150 100L150 150L150 200" + "M250 100L250 150L200 150M150 200L150 250",
    ),
  )
  expect svg.contains("class='clearing' d='M162 150L138 150'")
  expect svg.contains("class='lead' d='{stitches.lead((50, 150), (100, 150))}'")
  expect svg.count("class='eyelet'") == 4
}

test "a hole whose sides aren't known has neither pass on top" {
  svg = before_hint(board_of("cccbb ccCbb cCcad .aaaa .*aaa", (1, 0)), 1)
  (_, some(after)) = svg.cut_text("class='unknown'") else panic("some thread is hollow")
  hollow = after.cut('>').0
  expect hollow.contains("M300 150L250 150L200 150") and hollow.contains("M250 100L250 150L250 200")
  expect svg.contains("class='clearing' d=''")
}

test "a step is crossed only after the hint that rules it out" {
  board = board_of("cccbb ccCbb cCcad .aaaa .*aaa", (1, 0), [Demand { sock: 0, on_top: 3 }])
  expect before_hint(board, 1).count("class='cross'") == 0
  expect before_hint(board, 2).count("class='cross'") == 1
  expect shows(before_hint(board, 2), cross((400, 150)))
}

test "a square with no thread is marked once its side is known, and the needle's never is" {
  board = board_of("cccca aa*aa .aaaa bbbbb bbbbb", (0, 4), [Demand { sock: 1, on_top: 0 }])
  expect not before_hint(board, 2).contains("class='known-")
  expect before_hint(board, 3).count("class='known-") == 1
  expect shows(before_hint(board, 3), side_mark(figure.center(at(2, 3)), :beneath))
}

test "the knot makes room for its square's side" {
  board = board_of("*aa aab aaa", (2, 1), [Demand { sock: 1, on_top: 0 }])
  var pencil = Pencil(board)
  pencil.set_side(5, :beneath)
  svg = drawing(Pile { socks: [], needle: board.needle }, board, pencil, []).xml()
  expect shows(svg, marked_knot((250, 150), :beneath)) and svg.count("class='knot'") == 1
}

test "a fork that only ties two sides together is marked on an exit" {
  demands = [Demand { sock: 0, on_top: 0 }, Demand { sock: 2, on_top: 4 }]
  board = board_of("ccaaa ccabb bbbBb ddb*b dddbb", (3, 4), demands)
  all = hints.for_board(board, :grave)
  worked = deduce.solve(board, :grave).pencil
  after_fork = all.get(4)?.before else worked
  expect tied_exits(all[3].before, all[..3]).is_empty()
  expect tied_exits(after_fork, all[..4]).map(id => edge(after_fork, id)) == [(200, 350)]
}
