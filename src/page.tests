import ./example

test "a figure shows each sock, hole and demand, with the needle and the knot in their squares" {
  svg = figure.puzzle(example.socks(), example.puzzle(), []).xml()
  expect svg.count("class='sock'") == 3 and svg.count("class='hole'") == 1
  expect svg.contains("class='hole' transform='translate(350 250)'")
  expect svg.contains("class='needle' transform='translate(250 50)'")
  expect svg.contains("class='knot' transform='translate(450 350)'")
  expect svg.count("class='demand'") == 1 and svg.contains(">6</text>")
}

test "a pile is scaled to fit inside its frame" {
  frame = Frame { left: 0, top: 0, right: 1000, bottom: 800 }
  pile = Bounds { left: 2, top: 1, right: each(3..15), bottom: each(2..15) }
  size = square_size(pile, frame)
  expect size * pile.columns() < 1000 and size * pile.rows() < 800
}

expect placed(3, -4, 105) == "translate(3 -4) scale(1.05)"
