// Making one puzzle never replaces or removes another's sheets.
import server/scenarios { CommandResult, run_command, write_file }
import ./first_trial { first_line }
import ./machine { saved, saved_paths }
import ./main { with_tool }

test "a second grade is saved beside the first" with scenarios {
  set_time_limit(120s)
  with_tool(() => {
    expect run_command("out --seed 7 --trials 2 --grade routine").exit_code == 0
    expect run_command("out --seed 7 --trials 2 --grade awkward") == CommandResult {
      stdout: "study-7-trial-001: awkward, 6 socks\nstudy-7-trial-002: awkward, 6 socks\n",
    }

    expect saved_paths() == [
      "out/study-7-trial-001-awkward-6-answer.svg",
      "out/study-7-trial-001-awkward-6.svg",
      "out/study-7-trial-001-routine-5-answer.svg",
      "out/study-7-trial-001-routine-5.svg",
      "out/study-7-trial-002-awkward-6-answer.svg",
      "out/study-7-trial-002-awkward-6.svg",
      "out/study-7-trial-002-routine-5-answer.svg",
      "out/study-7-trial-002-routine-5.svg",
    ]
  })
}

test "puzzles that differ in any one option keep their own sheets, in either order" with scenarios {
  set_time_limit(120s)
  var runs = [
    "--seed 7 --first 1 --trials 1 --grade routine --socks 5",
    each(
      "--seed 1 --first 1 --trials 1 --grade routine --socks 5",
      "--seed 7 --first 2 --trials 1 --grade routine --socks 5",
      "--seed 7 --first 1 --trials 1 --grade awkward --socks 5",
      "--seed 7 --first 1 --trials 1 --grade routine --socks 6",
    ),
  ]
  if each(false, true) { runs.reverse() }
  with_tool(() => {
    expect run_command("out {runs[0]}").exit_code == 0
    earlier = saved_paths().map(path => (path, saved(path)))
    expect run_command("out {runs[1]}").exit_code == 0
    expect saved_paths().size == 4
    for (path, sheet) in earlier { expect saved(path) == sheet }
  })
}

test "two runs at once, at different grades, each save their own sheets" with scenarios {
  set_time_limit(120s)
  with_tool(() => {
    scenarios.check_concurrent(
      "out --seed 7 --trials 1",
      "out --seed 7 --trials 1 --grade awkward --socks 5",
    )
  })
}

test "whatever has a name with no grade or number of socks is left alone" with scenarios {
  inside = each("", "/keep")
  paths = ["out/study-7-trial-001.svg{inside}", "out/study-7-trial-001-answer.svg{inside}"]
  with_tool(() => {
    for path in paths { write_file(path, "old") }
    expect run_command("out --seed 7 --trials 1") == CommandResult { stdout: first_line }
    for path in paths { expect saved(path) == "old" }
  })
}

test "a full folder under a sheet's name stops that puzzle, and no other" with scenarios {
  (options, name) = each(
    ("--trials 1", "study-7-trial-001-routine-5.svg"),
    ("--trials 1 --grade awkward --socks 5", "study-7-trial-001-awkward-5-answer.svg"),
  )
  with_tool(() => {
    write_file("out/{name}/keep", "x")
    result = run_command("out --seed 7 {options}")
    expect result.exit_code == 1 and result.stdout == "" and result.stderr.contains(name)
    expect run_command("out --seed 7 --trials 1 --socks 6")
      == CommandResult { stdout: "study-7-trial-001: routine, 6 socks\n" }
  })
}
