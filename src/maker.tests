import ./search

// Tests aren't optimized, so these seeds are ones that find a puzzle soon.
table quick_seed(grade: Grade) -> Int {
  :routine   => 5
  :awkward   => 9
  :troubling => 7
  :grave     => 10
}

test "a puzzle has one solution, and needs its grade's deductions but no harder" {
  grade = each(Grade.all)
  var rng = random.new(quick_seed(grade))
  made = make(grade, 5, edit rng)
  expect search.solutions(made.board, 9) == [made.thread]
  expect made.steps.all(step => grade.allows(step.technique))
  expect made.steps.count(step => step.technique.grade == grade) >= 3
  for other in Grade.all {
    expect deduce.solve(made.board, other).pencil.is_finished() == (Int(other) >= Int(grade))
  }

  // Some socks make demands, and some don't.
  expect 2 <= made.board.demands.size < 5
}

test "a board that needs a guess isn't certified" {
  var rng = random.new(quick_seed(:awkward))
  made = make(:awkward, 5, edit rng)
  undemanding = Board { ..made.board, demands: [] }
  expect search.solutions(undemanding, 2).size == 2
  expect puzzle.certify(made.pile, undemanding) is none
}
