// These tests run the real main on a simulated machine. Seed 7 finds its first two puzzles soon.
import server/scenarios { CommandResult, main_host, read_file, run_command, write_file }

fn with_tool(scene: fn()) {
  scenarios.run(main, autostart: false, files: [("taken", "a file")], scene)
}

fn saved(path: Str) -> Text { read_file(path) else panic("it wasn't saved") }

fn saved_paths() -> List<Text> {
  var paths = List<Text>()
  main_host().edit_disk(disk => { paths = disk.files.keys() })
  paths.filter(path => path.starts_with("out/")).sorted()
}

test "a study is saved as numbered sheets, and each says how to make it again" with scenarios {
  with_tool(() => {
    expect run_command("out --seed 7 --trials 2") == CommandResult {
      stdout: "study-7-trial-001: routine, 5 socks\nstudy-7-trial-002: routine, 5 socks\n",
    }

    sheet = saved("out/study-7-trial-002-routine-5.svg")
    expect sheet.contains(">TRIAL 002<") and sheet.contains(">GRADE 1 OF 4: ROUTINE<")
    expect sheet.count(">Specimen ") >= 5

    options = "--seed 7 --first 2 --trials 1 --grade routine --socks 5"
    expect sheet.contains("To replicate: {options}<")
    expect run_command("again {options}").exit_code == 0
    expect saved("again/study-7-trial-002-routine-5.svg") == sheet

    answer = saved("out/study-7-trial-002-routine-5-answer.svg")
    expect answer.contains(">TRIAL 002<") and answer.contains("The hardest deduction was SIDES")
    expect saved("again/study-7-trial-002-routine-5-answer.svg") == answer
  })
}

test "a bad command line exits with 2" with scenarios {
  arguments = each(
    "",
    "out --socks 4",
    "out --socks 10",
    "out --grade mild",
    "out --trials 0",
    "out --seed -1",
    "out --first 999 --trials 2",
  )
  with_tool(() => {
    result = run_command(arguments)
    expect result.exit_code == 2 and result.stdout == "" and result.stderr != ""
  })
}

test "a folder that can't be made exits with 1" with scenarios {
  with_tool(() => {
    result = run_command("taken --seed 7")
    expect result.exit_code == 1 and result.stderr.starts_with("socks: \"taken\"")
  })
}

const sheet_file = "out/study-7-trial-001-routine-5.svg"
const answer_file = "out/study-7-trial-001-routine-5-answer.svg"

// Some other puzzle has been left under this trial's names.
fn with_old_trial(scene: fn()) {
  scenarios.run(main, autostart: false, files: [(sheet_file, "old"), (answer_file, "old")], scene)
}

test "a puzzle isn't replaced if its answer can't be" with scenarios {
  with_old_trial(() => {
    main_host().edit_disk(disk => { disk.denied = [answer_file] })
    expect run_command("out --seed 7 --trials 1").exit_code == 1
    expect saved(sheet_file) == "old"
  })
}

test "wherever the disk fails, no puzzle is left beside another's answer" with scenarios {
  set_time_limit(120s)
  passing = each(0..16)
  with_old_trial(() => {
    main_host().edit_disk(disk => { disk.failing_changes = [passing] })
    result = run_command("out --seed 7 --trials 1")
    is_sheet_new = saved(sheet_file) != "old"
    if read_file(answer_file) is some(answer) { expect (answer != "old") == is_sheet_new }
    if result.exit_code == 0 { expect is_sheet_new and saved(answer_file) != "old" }
  })
}

test "two runs at once, at different grades, each save their own sheets" with scenarios {
  set_time_limit(120s)
  with_tool(() => {
    scenarios.check_concurrent(
      "out --seed 7 --trials 1",
      "out --seed 7 --trials 1 --grade awkward --socks 5",
    )
  })
}

test "a second grade is saved beside the first" with scenarios {
  set_time_limit(120s)
  with_tool(() => {
    expect run_command("out --seed 7 --trials 2 --grade routine").exit_code == 0
    expect run_command("out --seed 7 --trials 2 --grade awkward") == CommandResult {
      stdout: "study-7-trial-001: awkward, 6 socks\nstudy-7-trial-002: awkward, 6 socks\n",
    }

    expect saved_paths() == [
      "out/study-7-trial-001-awkward-6-answer.svg",
      "out/study-7-trial-001-awkward-6.svg",
      "out/study-7-trial-001-routine-5-answer.svg",
      "out/study-7-trial-001-routine-5.svg",
      "out/study-7-trial-002-awkward-6-answer.svg",
      "out/study-7-trial-002-awkward-6.svg",
      "out/study-7-trial-002-routine-5-answer.svg",
      "out/study-7-trial-002-routine-5.svg",
    ]
  })
}

test "puzzles that differ in any one option keep their own sheets, in either order" with scenarios {
  set_time_limit(120s)
  var runs = [
    "--seed 7 --first 1 --trials 1 --grade routine --socks 5",
    each(
      "--seed 1 --first 1 --trials 1 --grade routine --socks 5",
      "--seed 7 --first 2 --trials 1 --grade routine --socks 5",
      "--seed 7 --first 1 --trials 1 --grade awkward --socks 5",
      "--seed 7 --first 1 --trials 1 --grade routine --socks 6",
    ),
  ]
  if each(false, true) { runs.reverse() }
  with_tool(() => {
    expect run_command("out {runs[0]}").exit_code == 0
    earlier = saved_paths().map(path => (path, saved(path)))
    expect run_command("out {runs[1]}").exit_code == 0
    expect saved_paths().size == 4
    for (path, sheet) in earlier { expect saved(path) == sheet }
  })
}

test "whatever has a name with no grade or number of socks is left alone" with scenarios {
  inside = each("", "/keep")
  paths = ["out/study-7-trial-001.svg{inside}", "out/study-7-trial-001-answer.svg{inside}"]
  with_tool(() => {
    for path in paths { write_file(path, "old") }
    expect run_command("out --seed 7 --trials 1")
      == CommandResult { stdout: "study-7-trial-001: routine, 5 socks\n" }
    for path in paths { expect saved(path) == "old" }
  })
}

test "a full folder under a sheet's name stops that puzzle, and no other" with scenarios {
  (options, name) = each(
    ("--trials 1", "study-7-trial-001-routine-5.svg"),
    ("--trials 1 --grade awkward --socks 5", "study-7-trial-001-awkward-5-answer.svg"),
  )
  with_tool(() => {
    write_file("out/{name}/keep", "x")
    result = run_command("out --seed 7 {options}")
    expect result.exit_code == 1 and result.stdout == "" and result.stderr.contains(name)
    expect run_command("out --seed 7 --trials 1 --socks 6")
      == CommandResult { stdout: "study-7-trial-001: routine, 6 socks\n" }
  })
}

test "a rerun with no room to write leaves both sheets" with scenarios {
  with_tool(() => {
    expect run_command("out --seed 7 --trials 1").exit_code == 0
    (sheet, answer) = (saved(sheet_file), saved(answer_file))
    main_host().edit_disk(disk => { disk.free_bytes = 0 })
    expect run_command("out --seed 7 --trials 1").exit_code == 1
    expect saved_paths() == [answer_file, sheet_file]
    expect saved(sheet_file) == sheet and saved(answer_file) == answer
  })
}
