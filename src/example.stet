// The tiny worked example that's printed on every puzzle sheet.
import ./board { Board, Demand }
import ./grid { Spot }
import ./pile { Pile }
import ./search
import ./sock { Sock }

pub fn socks() -> Pile {
  Pile {
    socks: [
      Sock { cut: :baby, x: 0, y: 2, to_cuff: :up, to_toe: :right },
      Sock { cut: :ankle, x: 3, y: 3, to_cuff: :up, to_toe: :right },
      Sock { cut: :baby, x: 2, y: 5, to_cuff: :up, to_toe: :left },
    ],
    needle: at(2, 0),
  }
}

pub fn puzzle() -> Board {
  var squares = socks().squares()
  squares[at(3, 2)] = :hole(1)
  Board {
    squares,
    needle: socks().needle,
    knot: at(4, 3),
    demands: [Demand { sock: 1, on_top: 6 }],
  }
}

pub fn thread() -> List<Spot> {
  [only] = search.solutions(puzzle(), 2) else panic("the example has one solution")
  only
}

fn at(x: Int, y: Int) -> Spot { y * grid.span + x }

pub const caption = """
  From the needle, the thread runs above the wool in B for the 6 squares that B demands, counting
  the hole. It goes beneath in C, above in A, then beneath in B, across the hole to the knot.
  """
