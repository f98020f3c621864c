import ./diagrams { board_of }

test "a gap is bare paper with no way out" {
  expect has_gap(board_of("*aa a.a aaa", (2, 2)).squares)
  expect not has_gap(board_of("*aa a.. aaa", (2, 2)).squares)
}

test "socks don't overlap, fit the page, and have the needle between them" {
  count: SockCount = each(5..10)
  var rng = random.new(each(0..3))
  pile = pack(count, edit rng)
  squares = pile.squares()
  expect pile.socks.size == count
  for id, one in pile.socks {
    expect squares.count(square => square == :wool(u8(id))) == 2 * (one.cut.leg + one.cut.foot) - 4
  }

  expect pile.bounds().columns() <= 12 and pile.bounds().rows() <= 13
  expect not has_gap(squares)
  expect squares[pile.needle] is :needle
  for next in [pile.needle - 1, pile.needle + 1, pile.needle - grid.span, pile.needle + grid.span] {
    expect squares[next] is :wool(_)
  }
}

test "a sock that lies on another, or on the needle, is an overlap" {
  one = Sock { cut: :baby, x: 0, y: 2, to_cuff: :up, to_toe: :right }
  expect not Pile { socks: [one, Sock { ..one, x: 3 }], needle: 2 }.has_overlap()
  expect Pile { socks: [one, Sock { ..one, x: 2 }], needle: 9 }.has_overlap()
  expect Pile { socks: [one, Sock { ..one, x: 3 }], needle: 1 }.has_overlap()
}

test "a page holds 12 columns and 13 rows" {
  (columns, rows) = (each(0..15), each(0..15))
  expect Bounds { left: 1, top: 2, right: 1 + columns, bottom: 2 + rows }.fits_page()
    == (1 <= columns <= 12 and 1 <= rows <= 13)
}
