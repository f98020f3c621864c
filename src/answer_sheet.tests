import ./deduce
import ./printed
import ./trial { Plan }

// Reads the USES column off the finished sheet, where it's two cells after each deduction's name.
fn printed_uses(prepared: Trial) -> List<Int> {
  cells = printed.lines(svg(prepared))
  Technique.all.map(technique => {
    at = cells.find(technique.name.upper_ascii()) else panic("every deduction has a row")
    cells[at + 2].to_int() else panic("its uses are a number")
  })
}

test "USES has the known counts for one trial" {
  prepared = trial.prepare(Plan { seed: 1, number: 4, grade: :awkward, sock_count: 6 })
  expect printed_uses(prepared) == [76, 2, 15, 4, 0, 0, 0]
}

test "USES says how often the solver used each deduction" {
  set_time_limit(120s)
  var used = Set<Technique>()
  for plan in [
    Plan { seed: 7, number: 1, grade: :routine, sock_count: 5 },
    Plan { seed: 1, number: 7, grade: :troubling, sock_count: 7 },
    Plan { seed: 1, number: 11, grade: :grave, sock_count: 9 },
    Plan { seed: 16, number: 12, grade: :grave, sock_count: 6 },
  ] {
    prepared = trial.prepare(plan)
    var uses = List.filled(Technique.all.size, 0)
    for step in deduce.solve(prepared.puzzle.board, :grave).steps {
      uses[Int(step.technique)] += 1
      used.add(step.technique)
    }

    expect printed_uses(prepared) == uses
  }

  expect used.size == Technique.all.size  // No row was checked only at 0.
}
