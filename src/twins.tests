// A saved trial is followed by a warning for each puzzle sheet that differs from it only in grade.
import server/scenarios { CommandResult, main_host, run_command, write_file }
import ./first_trial { first_line }
import ./links { link_refusal }
import ./machine { entries, replace_with_link, saved }
import ./main { with_tool }

fn twin_warning(file: Str) -> Text {
  "socks: warning: out/{file} and the trial just saved may be nearly the same puzzle; "
    + "another seed avoids this\n"
}

test "one trial at a second grade warns of the first" with scenarios {
  set_time_limit(120s)
  command = "out --seed 63 --first 2 --trials 1 --socks 5 --grade"
  with_tool(() => {
    expect run_command("{command} routine")
      == CommandResult { stdout: "study-63-trial-002: routine, 5 socks\n" }
    routine = entries()
    expect run_command("{command} awkward") == CommandResult {
      stdout: "study-63-trial-002: awkward, 5 socks\n",
      stderr: twin_warning("study-63-trial-002-routine-5.svg"),
    }

    expect entries("routine") == routine and entries("awkward").size == 2
  })
}

test "a stitched puzzle is warned of too, by a run with hints" with scenarios {
  set_time_limit(120s)
  command = "out --seed 3 --first 2 --trials 1 --socks 5"
  with_tool(() => {
    expect run_command("{command} --grade troubling --stitched 1")
      == CommandResult { stdout: "study-3-trial-002: troubling, 5 socks, 0 steps stitched\n" }
    expect saved("out/study-3-trial-002-troubling-5.svg")
      .contains(">No steps are stitched, as even")
    expect run_command("{command} --grade grave --stitched 8 --hints") == CommandResult {
      stdout: "study-3-trial-002: grave, 5 socks, 1 step stitched, 20 hints on 2 pages\n",
      stderr: twin_warning("study-3-trial-002-troubling-5.svg"),
    }
  })
}

test "each other grade's puzzle gets its own warning, whatever it holds" with scenarios {
  twins = ["study-7-trial-001-awkward-5.svg", "study-7-trial-001-grave-5.svg"]
  with_tool(() => {
    for file in twins { write_file("out/{file}", "x") }
    expect run_command("out --seed 7 --trials 1")
      == CommandResult { stdout: first_line, stderr: twins.map(twin_warning).join("") }
  })
}

type EntryKind = file | folder | link

test "among names that nearly match, just the puzzles at other grades are warned of"
    with scenarios {
  set_time_limit(120s)
  grade = each(Grade.routine, :awkward)
  kind = each(EntryKind.all)
  twins = Grade.all
    .filter(other => other != grade and each(false, true))
    .map(other => "study-7-trial-001-{other.name}-5.svg")
  var files = copy twins
  for other in Grade.all {
    for start in ["study-77-trial-001", "study-7-trial-002", "study-7-trial-1"] {
      files.push("{start}-{other.name}-5.svg")
    }

    for ending in ["6.svg", "5-answer.svg", "5-hints-1.svg", "5.svg.bak"] {
      if other != grade { files.push("study-7-trial-001-{other.name}-{ending}") }
    }
  }

  with_tool(() => {
    write_file("out/study-7-trial-001-mild-5.svg", "x")
    for file in files {
      match kind {
        :file => write_file("out/{file}", "x")
        :folder => write_file("out/{file}/keep", "x")
        :link => replace_with_link("out/{file}", "nothing")
      }
    }

    earlier = entries()
    expect run_command("out --seed 7 --trials 1 --socks 5 --grade {grade.name}") == CommandResult {
      stdout: "study-7-trial-001: {grade.name}, 5 socks\n",
      stderr: twins.map(twin_warning).join(""),
    }

    later = entries()
    expect earlier.all(entry => later.has(entry)) and later.size == earlier.size + 2
  })
}

test "only a trial that has been saved is warned of" with scenarios {
  link = "out/study-7-trial-002-routine-5.svg"
  with_tool(() => {
    for number in 1..=3 { write_file("out/study-7-trial-00{number}-grave-5.svg", "x") }
    replace_with_link(link, "nothing")
    expect run_command("out --seed 7 --trials 3") == CommandResult {
      exit_code: 1,
      stdout: first_line,
      stderr: twin_warning("study-7-trial-001-grave-5.svg") + link_refusal(link),
    }
  })
}

test "a name that can't be looked up costs only its own warning" with scenarios {
  (hidden, seen) = ("study-7-trial-001-awkward-5.svg", "study-7-trial-001-grave-5.svg")
  with_tool(() => {
    for file in [hidden, seen] { write_file("out/{file}", "x") }
    main_host().edit_disk(disk => { disk.denied = ["out/{hidden}"] })
    expect run_command("out --seed 7 --trials 1")
      == CommandResult { stdout: first_line, stderr: twin_warning(seen) }
  })
}

test "of two grades that are saved at once, at least one warns of the other" with scenarios {
  set_time_limit(120s)
  with_tool(() => {
    runs = ["routine", "awkward"].map(
      grade => scenarios.start_command("out --seed 7 --trials 1 --socks 5 --grade {grade}")
    )
    for run in runs { expect run.wait_for_exit(10m) == 0 }
    expect runs[0].stderr() == twin_warning("study-7-trial-001-awkward-5.svg")
      or runs[1].stderr() == twin_warning("study-7-trial-001-routine-5.svg")
  })
}
