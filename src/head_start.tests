import ./trial { Plan }

test "a head start is as long as was wanted, unless that would lower the grade" {
  set_time_limit(120s)
  (plan, most) = each(
    (Plan { seed: 7, number: 1, grade: :routine, sock_count: 5 }, 8),
    (Plan { seed: 106, number: 1, grade: :awkward, sock_count: 5 }, 8),
    (Plan { seed: 1, number: 6, grade: :awkward, sock_count: 6 }, 5),
    (Plan { seed: 3, number: 1, grade: :troubling, sock_count: 5 }, 0),
  )
  made = trial.prepare(plan).puzzle
  for wanted in 1..=8 {
    start = for_puzzle(made, wanted)
    expect start.wanted == wanted and start.steps() == min(wanted, most)
    expect made.thread.starts_with(start.thread)
  }
}
