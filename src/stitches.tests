import ./diagrams { board_of, thread_of }

test "the line changes on the edge between two socks, and ends at the knot" {
  puzzle = board_of("*aa ..b", (2, 1))
  expect stretches(puzzle, thread_of(puzzle, "rrd")) == [
    Stretch {
      side: :above,
      start: (100, 50),
      path: "M100 50L122 50Q150 50 178 50L200 50L222 50Q250 50 250 78L250 100",
    },
    Stretch { side: :beneath, start: (250, 100), path: "M250 100L250 150" },
  ]
}

test "at a hole, the pass above is drawn over the pass beneath" {
  puzzle = board_of(".bc *Ac .a.", (1, 2))
  svg = drawing(puzzle, thread_of(puzzle, "rruldd")).xml()
  (under, over) = svg.cut_text("class='clearing' d='M138 150L162 150'")
  expect under.count("class='beneath'") == 2 and under.count("class='above'") == 0
  expect over?.count("class='above'") == 2
}

test "a thread can stop in the middle of a hole, above or beneath" {
  puzzle = board_of(".bc *Ac .a.", (1, 2))
  (moves, last) = each(
    ("r", Stretch { side: :above, start: (100, 150), path: "M100 150L150 150" }),
    ("rruld", Stretch { side: :beneath, start: (150, 100), path: "M150 100L150 150" }),
  )
  thread = thread_of(puzzle, moves)
  expect stretches(puzzle, thread).last() == last
  expect drawing(puzzle, thread).xml().contains("class='clearing' d='M138 150L162 150'")
}
