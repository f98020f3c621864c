// These tests run the real main on a simulated machine.
import file_details
import server/scenarios { CommandResult, main_host, run_command, write_file }
import ./first_trial {
  answer_file, first_hinted_line, first_line, first_sheets, hints_file, second_hinted_line,
  sheet_file,
}
import ./machine { saved, saved_paths }
import ./saving { Sheets }

// Runs the real main on a simulated machine. Other modules' tests use this too.
pub fn with_tool(files: [(Str, [u8])] = [], scene: fn()) {
  scenarios.run(main, autostart: false, files: files, scene)
}

test "a study is saved as numbered sheets, and each says how to make it again" with scenarios {
  with_tool(() => {
    expect run_command("out --seed 7 --trials 2")
      == CommandResult { stdout: "{first_line}study-7-trial-002: routine, 5 socks\n" }

    sheet = saved("out/study-7-trial-002-routine-5.svg")
    expect sheet.contains(">TRIAL 002<") and sheet.contains(">GRADE 1 OF 4: ROUTINE<")
    expect sheet.count(">Specimen ") >= 5

    options = "--seed 7 --first 2 --trials 1 --grade routine --socks 5"
    expect sheet.contains("To replicate: {options}<")
    expect run_command("again {options}").exit_code == 0
    expect saved("again/study-7-trial-002-routine-5.svg") == sheet

    answer = saved("out/study-7-trial-002-routine-5-answer.svg")
    expect answer.contains(">TRIAL 002<") and answer.contains("The hardest deduction was SIDES")
    expect saved("again/study-7-trial-002-routine-5-answer.svg") == answer
  })
}

test "a bad command line exits with 2" with scenarios {
  arguments = each(
    "",
    "out --socks 4",
    "out --socks 10",
    "out --grade mild",
    "out --trials 0",
    "out --seed -1",
    "out --first 999 --trials 2",
  )
  with_tool(() => {
    result = run_command(arguments)
    expect result.exit_code == 2 and result.stdout == "" and result.stderr != ""
  })
}

test "a folder that can't be made exits with 1" with scenarios {
  with_tool(files: [("taken", "a file")], () => {
    result = run_command("taken --seed 7")
    expect result.exit_code == 1 and result.stderr.starts_with("socks: \"taken\"")
  })
}

test "two runs at once, at different grades, each save their own sheets" with scenarios {
  set_time_limit(120s)
  with_tool(() => {
    scenarios.check_concurrent(
      "out --seed 7 --trials 1",
      "out --seed 7 --trials 1 --grade awkward --socks 5",
    )
  })
}

test "a second grade is saved beside the first" with scenarios {
  set_time_limit(120s)
  with_tool(() => {
    expect run_command("out --seed 7 --trials 2 --grade routine").exit_code == 0
    expect run_command("out --seed 7 --trials 2 --grade awkward") == CommandResult {
      stdout: "study-7-trial-001: awkward, 6 socks\nstudy-7-trial-002: awkward, 6 socks\n",
    }

    expect saved_paths() == [
      "out/study-7-trial-001-awkward-6-answer.svg",
      "out/study-7-trial-001-awkward-6.svg",
      "out/study-7-trial-001-routine-5-answer.svg",
      "out/study-7-trial-001-routine-5.svg",
      "out/study-7-trial-002-awkward-6-answer.svg",
      "out/study-7-trial-002-awkward-6.svg",
      "out/study-7-trial-002-routine-5-answer.svg",
      "out/study-7-trial-002-routine-5.svg",
    ]
  })
}

test "puzzles that differ in any one option keep their own sheets, in either order" with scenarios {
  set_time_limit(120s)
  var runs = [
    "--seed 7 --first 1 --trials 1 --grade routine --socks 5",
    each(
      "--seed 1 --first 1 --trials 1 --grade routine --socks 5",
      "--seed 7 --first 2 --trials 1 --grade routine --socks 5",
      "--seed 7 --first 1 --trials 1 --grade awkward --socks 5",
      "--seed 7 --first 1 --trials 1 --grade routine --socks 6",
    ),
  ]
  if each(false, true) { runs.reverse() }
  with_tool(() => {
    expect run_command("out {runs[0]}").exit_code == 0
    earlier = saved_paths().map(path => (path, saved(path)))
    expect run_command("out {runs[1]}").exit_code == 0
    expect saved_paths().size == 4
    for (path, sheet) in earlier { expect saved(path) == sheet }
  })
}

test "whatever has a name with no grade or number of socks is left alone" with scenarios {
  inside = each("", "/keep")
  paths = ["out/study-7-trial-001.svg{inside}", "out/study-7-trial-001-answer.svg{inside}"]
  with_tool(() => {
    for path in paths { write_file(path, "old") }
    expect run_command("out --seed 7 --trials 1") == CommandResult { stdout: first_line }
    for path in paths { expect saved(path) == "old" }
  })
}

test "a full folder under a sheet's name stops that puzzle, and no other" with scenarios {
  (options, name) = each(
    ("--trials 1", "study-7-trial-001-routine-5.svg"),
    ("--trials 1 --grade awkward --socks 5", "study-7-trial-001-awkward-5-answer.svg"),
  )
  with_tool(() => {
    write_file("out/{name}/keep", "x")
    result = run_command("out --seed 7 {options}")
    expect result.exit_code == 1 and result.stdout == "" and result.stderr.contains(name)
    expect run_command("out --seed 7 --trials 1 --socks 6")
      == CommandResult { stdout: "study-7-trial-001: routine, 6 socks\n" }
  })
}

test "--hints adds pages that say how to make them again, and changes neither sheet"
    with scenarios {
  set_time_limit(120s)
  with_tool(() => {
    expect run_command("out --seed 7 --trials 2 --hints")
      == CommandResult { stdout: first_hinted_line + second_hinted_line }

    expect saved_paths().size == 6
    expect Sheets { puzzle: saved(sheet_file), answer: saved(answer_file) } == first_sheets()

    options = "--seed 7 --first 1 --trials 1 --grade routine --socks 5 --hints"
    expect saved(hints_file(1)).contains("To replicate: {options}<")
    expect run_command("again {options}").exit_code == 0
    expect saved(hints_file(1).replace("out/", "again/")) == saved(hints_file(1))
  })
}

test "--stitched takes only 1 to 8" with scenarios {
  count = each("0", "9", "-1", "1.5", "many", "")
  with_tool(() => {
    result = run_command("out --seed 1 --trials 1 --stitched {count}")
    expect result.exit_code == 2 and result.stdout == "" and result.stderr.contains("--stitched")
    expect saved_paths().is_empty()
  })
}

test "a stitched sheet says how many steps it has, and how to make it again" with scenarios {
  set_time_limit(120s)
  (options, line, caption) = each(
    (
      "--seed 1 --first 2 --trials 1 --grade routine --socks 5 --stitched 1",
      "study-1-trial-002: routine, 5 socks, 1 step stitched",
      "The first step is stitched for you.",
    ),
    (
      "--seed 106 --first 1 --trials 1 --grade awkward --socks 5 --stitched 8",
      "study-106-trial-001: awkward, 5 socks, 8 steps stitched",
      "The first 8 steps are stitched for you.",
    ),
    (
      "--seed 1 --first 6 --trials 1 --grade awkward --socks 6 --stitched 8",
      "study-1-trial-006: awkward, 6 socks, 5 steps stitched",
      "The first 5 steps are stitched for you.",
    ),
    (
      "--seed 3 --first 1 --trials 1 --grade troubling --socks 5 --stitched 4",
      "study-3-trial-001: troubling, 5 socks, 0 steps stitched",
      "No steps are stitched, as even one would lower the grade.",
    ),
  )
  with_tool(() => {
    expect run_command("out {options}") == CommandResult { stdout: "{line}\n" }
    sheet = saved(saved_paths()[1])
    expect sheet.contains(">{caption}<") and sheet.contains("To replicate: {options}<")
  })
}

test "stitched and plain sheets replace each other, and nothing else changes" with scenarios {
  set_time_limit(120s)
  plain = "out --seed 7 --trials 1 --hints"
  with_tool(() => {
    expect run_command(plain).exit_code == 0
    earlier = saved_paths().map(path => (path, saved(path)))
    expect run_command("{plain} --stitched 4") == CommandResult {
      stdout: "study-7-trial-001: routine, 5 socks, 4 steps stitched, 3 hints on 1 page\n",
    }

    expect saved_paths().size == 3
    for (path, svg) in earlier { expect (saved(path) == svg) == (path != sheet_file) }

    expect run_command(plain).exit_code == 0
    expect saved_paths().map(path => (path, saved(path))) == earlier
  })
}

test "a folder whose path ends in /. is saved in, and made if it's missing" with scenarios {
  (spelling, folder) = each(("out/.", "out"), ("new/./.", "new"))
  with_tool(() => {
    write_file("out/keep", "x")
    expect run_command("{spelling} --seed 7 --trials 1") == CommandResult { stdout: first_line }
    name = "{folder}/study-7-trial-001-routine-5"
    expect Sheets { puzzle: saved("{name}.svg"), answer: saved("{name}-answer.svg") }
      == first_sheets()
    expect saved("out/keep") == "x"
  })
}

test "./. is the working folder" with scenarios {
  with_tool(() => {
    expect run_command("./. --seed 7 --trials 2 --hints")
      == CommandResult { stdout: first_hinted_line + second_hinted_line }
    for number in 1..=2 {
      for ending in ["", "-answer", "-hints-1"] {
        expect saved("study-7-trial-00{number}-routine-5{ending}.svg").contains("TRIAL 00{number}")
      }
    }
  })
}

test "a sheet that can't be saved is named, even if its folder's path ends in /." with scenarios {
  with_tool(() => {
    write_file("{sheet_file}/keep", "x")
    result = run_command("out/. --seed 7 --trials 1")
    expect result.exit_code == 1 and result.stdout == ""
    expect result.stderr.contains("study-7-trial-001-routine-5.svg")
  })
}

test "however a folder's path is spelled, the sheets go in that folder" with scenarios {
  set_time_limit(120s)
  (start, folder) = each(("out", "out"), ("/here/out", "out"), ("./link", "out"), ("new", "new"))

  // Each of these leads back to where it began. A missing folder has no sub/.
  detours: List<Text> = if folder == "out" { ["/", "/.", "/sub/.."] } else { ["/", "/."] }
  spelling = start + each(detours) + each([""] + detours)
  with_tool(() => {
    write_file("out/sub/keep", "x")
    main_host().run_function(() => file_details.make_symlink("out", "link"))
    expect run_command("{spelling} --seed 7 --trials 1") == CommandResult { stdout: first_line }
    expect main_host()
        .edit_disk(disk => disk.files.keys())
        .filter(path => path.ends_with(".svg"))
        .sorted()
      == [answer_file, sheet_file].map(path => path.replace("out/", "{folder}/"))
  })
}
