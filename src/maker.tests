import ./deduce { Step }
import ./diagrams { board_of }
import ./grades { Technique }
import ./pencil { Pencil }
import ./search

// Tests aren't optimized, so these seeds are ones that find a puzzle soon.
table quick_seed(grade: Grade) -> Int {
  :routine   => 5
  :awkward   => 9
  :troubling => 7
  :grave     => 10
}

test "a puzzle has one solution, and needs its grade's deductions but no harder" {
  grade = each(Grade.all)
  var rng = random.new(quick_seed(grade))
  made = make(grade, 5, edit rng)
  expect search.solutions(made.board, 9) == [made.thread]
  expect made.steps.all(step => grade.allows(step.technique))
  expect made.steps.count(step => step.technique.grade == grade) >= 3
  for other in Grade.all {
    expect deduce.solve(made.board, other).pencil.is_finished() == (Int(other) >= Int(grade))
  }

  // Some socks make demands, and some don't.
  expect 2 <= made.board.demands.size < 5
}

test "a board that needs a guess isn't certified" {
  var rng = random.new(quick_seed(:awkward))
  made = make(:awkward, 5, edit rng)
  undemanding = Board { ..made.board, demands: [] }
  expect search.solutions(undemanding, 2).size == 2
  expect puzzle.certify(made.pile, undemanding) is none
}

// This is trial 168 of seed 58, at grade awkward with 8 socks.
test "a demand is dropped even if it only becomes idle once a later one has gone" {
  rows = """
    ...aa....... ...aa....... ...aaaaabbbb ...aaAAaBbbb .cccddddDdbb .cccDdddddbb
    ..ccdd*ee... ffCceeeEegg. ffcceeeeEgg. fffFhhHhGgg. ffffhhhhggg. ......hh....
    """
  demands = [(4, 9), (7, 5), (3, 11), (2, 9), (5, 11)].map(((sock, on_top)) => Demand {
    sock: u8(sock),
    on_top,
  })

  kept = without_idle_demands(board_of(rows, (3, 6), demands), :awkward)
  expect kept.demands.size == 2
  expect earns_grade(deduce.solve(kept, :awkward), :awkward)
}

test "steps with no progress on the thread between them are one impasse" {
  taken: List<(Technique, Int)> = [
    (:exits, 9),
    (:loops, 8),
    (:sides, 7),
    (:tally, 7),
    (:tally, 7),
    (:sums, 7),
    (:exits, 5),
    (:tally, 5),
    (:forks, 5),
  ]
  steps = taken.map(((technique, open_links)) => Step {
    technique,
    subject: :pass(0),
    spot: 0,
    open_links,
  })

  working = Working { pencil: Pencil(board_of("*a", (1, 0))), steps }
  expect Grade.all.map(grade => impasses(working, grade)) == [1, 2, 0, 2]
}
