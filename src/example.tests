import ./deduce
import ./rules { Side }

test "the example needs only routine deductions" {
  expect deduce.solve(puzzle(), :routine).pencil.thread() == thread()
}

test "the example does what its caption says" {
  var visits = List<(u8?, Side)>()
  for step, side in rules.sides(puzzle(), thread()) {
    visits.push((puzzle().squares[thread()[step]].sock(), side))
  }

  visits.dedup()
  expect visits[1..] == [(1, :above), (2, :beneath), (0, :above), (1, :beneath)]
  expect rules.stitched_on_top(puzzle(), thread(), 1) == 6
}

test "the caption follows the thread, and explains the 6" {
  words = caption.replace("\n", " ")
  expect words.contains("6 squares that B demands, counting the hole")
  expect words.ends_with(
    "beneath in C, above in A, then beneath in B, across the hole to the knot."
  )
}
