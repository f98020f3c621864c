import ./example

test "the findings report what the thread did" {
  (puzzle, thread) = (example.puzzle(), example.thread())
  expect finding(puzzle, thread, 0) == "Specimen A was left once, for B. On top: 8 of 8."
  expect finding(puzzle, thread, 1)
    == "Specimen B was left once, for C. On top: 6 of 10, as demanded."
  expect finding(puzzle, thread, 2) == "Specimen C was left once, for A. On top: 0 of 8."
  expect reaction(puzzle, thread, 1, 0) == "Was first and last. Is now unbearable."
  expect reaction(puzzle, thread, 0, 0) != reaction(puzzle, thread, 2, 0)
}
