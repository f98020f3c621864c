import ./board { Demand }
import ./diagrams { at, board_of }
import ./pencil { Pencil }
import ./small_boards { solvable_board }

const whole_paper = Bounds { left: 0, top: 0, right: grid.span, bottom: grid.span }

// Each demand is a sock's letter and its number.
fn words(rows: Str, knot: (Int, Int), demands: [(u8, Int)] = []) -> List<Text> {
  board = board_of(rows, knot, demands.map(((sock, on_top)) => Demand { sock: sock - 'A', on_top }))
  hints.for_board(board, :grave).map(hint => explanation(hint, board, whole_paper))
}

expect square_name(at(5, 4), Bounds { left: 3, top: 1, right: 9, bottom: 9 }) == "r4c3"

test "a hole's name says which pass is meant" {
  board = board_of(".bc *Ac .a.", (1, 2))
  pencil = Pencil(board)
  scene = Scene { board, pile: whole_paper, pencil }
  expect [2, 3, 4].map(pass => scene.name(pass)) == ["r2c1", "r2c2 across", "r2c2 down"]
}

test "LOOPS tells a loop from reaching the knot too soon" {
  said = words("ccbbb aaabb aaabb a.*bb aaabb", (4, 2), [('A', 4), ('B', 6), ('C', 2)])
  expect said[6]
    == "No thread joins r2c3 and r3c3. "
      + "They are the two ends of one piece of thread, so that would close a loop."
  expect said[13]
    == "No thread joins r1c3 and r2c3. "
      + "The thread from the needle would reach the knot too soon, with squares left."
}

test "SIDES gives both sides, but never one for the needle" {
  said = words("ddcc. ddccc d*ccc ddbaa bbbaa", (2, 0), [('A', 0), ('B', 3), ('D', 1)])
  expect said[4]
    == "No thread joins r3c1 and r3c2. "
      + "r3c1 is beneath, but the thread from the needle must enter its first sock above."
  expect said[6]
    == "No thread joins r4c2 and r5c2. "
      + "Both are above, but a step into another sock switches sides."
  expect said[8]
    == "No thread joins r4c3 and r5c3. "
      + "r4c3 is beneath and r5c3 is above, but a step within one sock keeps its side."
}

test "RIVALS says how the two sides are related" {
  expect words("cccbb ccCbb cCcad .aaaa .*aaa", (1, 0))[0]
    == "No thread joins r2c4 and r2c5. Neither side is settled yet, but they are known to be "
      + "opposite, while a step within one sock keeps its side."
  expect words("*dca. .dca. .dcaa bDCaa bccaa", (2, 4), [('D', 3)])[0]
    == "No thread joins r3c3 and r3c4. Neither side is settled yet, but they are known to be "
      + "the same, while a step into another sock switches sides."
}

test "TALLY gives the counts, for a run or for one square" {
  beneath = words("cccca aa*aa .aaaa bbbbb bbbbb", (0, 4), [('B', 0)])
  expect beneath[0]
    == "r4c1 is beneath. Counting its holes, Specimen B needs 0 more on top. "
      + "This square's run would add 5, which is too many."
  above = words("ddcc. ddccc d*ccc ddbaa bbbaa", (2, 0), [('A', 0), ('B', 3), ('D', 1)])
  expect above[2]
    == "r5c1 is above. Counting its holes, Specimen B needs 3 more on top. "
      + "This square's run adds 2, and without it the rest could add only 2."
  expect above[5]
    == "r4c2 is above. Counting its holes, Specimen D needs 1 more on top. "
      + "This square adds 1, and without it the rest could add only 0."
}

test "SUMS gives the group's two counts, and why one won't do" {
  expect words(".aaaa .a*aa aaaBb cccbb cccbd", (0, 4), [('A', 1), ('B', 2)])[3]
    == "r4c5 is beneath. Counting its holes, Specimen B needs 1 more on top. "
      + "This square's group gives 0 that way up, or 2 turned over, which is too many."
  expect words("bbbcc bbbcc dacCc aaaCc aaac*", (0, 4), [('B', 2), ('C', 8), ('D', 1)])[3]
    == "r2c4 is beneath. Counting its holes, Specimen C needs 3 more on top. This square's group "
      + "gives 3 that way up, or 2 turned over, and no other squares are left to count."
  expect words("aaabd aa*bb aaabb aaCcc aaccc", (4, 0), [('A', 3), ('D', 0)])[1]
    == "r1c1 is beneath. Counting its holes, Specimen A needs 3 more on top. "
      + "This square's group gives 0 that way up, or 3 turned over, and the rest can't add up to 0: "
      + "r3c3's group gives 1; r4c1's 3 or 0; 4 lone squares can give up to 4."
}

test "FORKS gives its own square's side, or else a neighbor's, or else how they're related" {
  expect words("ccbbb aaabb aaabb a.*bb aaabb", (4, 2), [('A', 4), ('B', 6), ('C', 2)])[7]
    == "r4c4 is above. r4c4 must take 2 of its 3 open exits, so it takes at least one of those to "
      + "r4c5 (above) and r4c3 (the needle). They agree: each would put it above."
  expect words("a*abb aaaad ccaAd ccccd .cccd", (2, 3), [('D', 3)])[1]
    == "r3c5 is above. r4c5 (above) must take 1 of its 2 open exits, so it takes at least one of "
      + "those to r3c5 and r4c4. They agree: each would put it on the same side as r3c5."
  expect words("ccaaa ccabb bbbBb ddb*b dddbb", (3, 4), [('A', 0), ('C', 4)])[3]
    == "r4c2 is on the opposite side to r4c3. r4c2 must take 2 of its 3 open exits, so it takes at "
      + "least one of those to r4c3 and r4c1. They agree: each would put it on the opposite side "
      + "to r4c3."
}

test "a fork at the needle gives a side to its neighbor" {
  expect words("ddbbb dbbbb dbbba ccb*a cccaa", (2, 2), [('B', 0), ('C', 1), ('D', 4)])[15]
    == "r4c5 is above. The needle, at r4c4, must take 1 of its 2 open exits, so it takes at least "
      + "one of those to r4c5 and r5c4. They agree: those squares share a side, and the thread "
      + "enters its first sock above."
}

test "every hint can be put into words, which never give the needle a side" {
  set_time_limit(120s)
  for seed in 0..600 {
    board = solvable_board(seed, 5 + seed % 3)
    needle = square_name(board.needle, whole_paper)
    for hint in hints.for_board(board, :grave) {
      said = explanation(hint, board, whole_paper)
      for phrase in [
        "{needle} is",
        "{needle} (a",
        "{needle} (b",
        "as {needle}",
        "side to {needle}",
      ] {
        expect not said.contains(phrase)
      }

      expect not (said.contains("Both are") and said.contains(needle))
    }
  }
}
