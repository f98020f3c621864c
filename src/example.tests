import ./deduce
import ./figure
import ./rules { Side }

test "the example needs only routine deductions" {
  expect deduce.solve(puzzle(), :routine).pencil.thread() == thread()
}

test "the example does what its caption says" {
  var visits = List<(u8?, Side)>()
  for step, side in rules.sides(puzzle(), thread()) {
    visits.push((puzzle().squares[thread()[step]].sock(), side))
  }

  visits.dedup()
  expect visits[1..] == [(1, :above), (2, :beneath), (0, :above), (1, :beneath)]
  expect rules.stitched_on_top(puzzle(), thread(), 1) == 6

  // It gives each visit's side and then its sock, in the thread's order.
  words = caption.words().map(word => word.trim_chars(ascii_set(",.")))
  var told = List<Text>()
  for index, word in words {
    if Side.from_name(word) is not none { told.push(word) }
    if word == "in" { told.push(words[index + 1]) }
  }

  drawn = visits[1..].map(((sock, side)) => {
    "{side.name} {figure.letter(sock else panic("only the needle has no sock"))}"
  })

  expect told.join(" ") == drawn.join(" ")
}

test "the caption follows the thread, and explains the 6" {
  words = caption.replace("\n", " ")
  expect words.contains("6 squares that B demands, counting the hole")
  expect words.ends_with(
    "beneath in C, above in A, then beneath in B, across the hole to the knot."
  )
}
