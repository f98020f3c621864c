// The tiny worked example that's printed on every puzzle sheet.
import ./board { Board, Demand }
import ./grid { Spot }
import ./pile { Pile }
import ./search
import ./sock { Sock }

pub fn socks() -> Pile {
  Pile {
    socks: [
      Sock { cut: :baby, x: 2, y: 0, to_cuff: :down, to_toe: :left },
      Sock { cut: :ankle, x: 3, y: 4, to_cuff: :up, to_toe: :right },
      Sock { cut: :baby, x: 2, y: 3, to_cuff: :down, to_toe: :left },
    ],
    needle: at(0, 2),
  }
}

pub fn puzzle() -> Board {
  var squares = socks().squares()
  squares[at(2, 3)] = :hole(2)
  Board {
    squares,
    needle: socks().needle,
    knot: at(0, 3),
    demands: [Demand { sock: 0, on_top: 7 }],
  }
}

pub fn thread() -> List<Spot> {
  [only] = search.solutions(puzzle(), 2) else panic("the example has one solution")
  only
}

fn at(x: Int, y: Int) -> Spot { y * grid.span + x }

pub const caption = """
  Above in A, which gets its 7. Beneath through the hole in C. C is left half mended for B (above)
  and A (beneath), so the thread returns above.
  """
