// Reading the command line, and finding the folder that it names.
import file_details
import server/scenarios { CommandResult, main_host, run_command, write_file }
import ./first_trial {
  answer_file, first_hinted_line, first_line, first_sheets, second_hinted_line, sheet_file,
}
import ./machine { saved, saved_paths }
import ./saving { Sheets }

// Runs the real main on a simulated machine. Other modules' tests use this too.
pub fn with_tool(files: [(Str, [u8])] = [], scene: fn()) {
  scenarios.run(main, autostart: false, files: files, scene)
}

// ---- The command line ----

test "a study is saved as numbered sheets, and each says how to make it again" with scenarios {
  with_tool(() => {
    expect run_command("out --seed 7 --trials 2")
      == CommandResult { stdout: "{first_line}study-7-trial-002: routine, 5 socks\n" }

    sheet = saved("out/study-7-trial-002-routine-5.svg")
    expect sheet.contains(">TRIAL 002<") and sheet.contains(">GRADE 1 OF 4: ROUTINE<")
    expect sheet.count(">Specimen ") >= 5

    options = "--seed 7 --first 2 --trials 1 --grade routine --socks 5"
    expect sheet.contains("To replicate: {options}<")
    expect run_command("again {options}").exit_code == 0
    expect saved("again/study-7-trial-002-routine-5.svg") == sheet

    answer = saved("out/study-7-trial-002-routine-5-answer.svg")
    expect answer.contains(">TRIAL 002<") and answer.contains("The hardest deduction was SIDES")
    expect saved("again/study-7-trial-002-routine-5-answer.svg") == answer
  })
}

test "the largest seed and the last trial's number are accepted" with scenarios {
  set_time_limit(120s)
  with_tool(() => {
    expect run_command("out --seed 18446744073709551615 --first 999 --trials 1 --grade routine")
      == CommandResult { stdout: "study-18446744073709551615-trial-999: routine, 5 socks\n" }
    expect saved_paths().size == 2
  })
}

test "a bad command line exits with 2" with scenarios {
  arguments = each(
    "",
    "out --socks 4",
    "out --socks 10",
    "out --grade mild",
    "out --trials 0",
    "out --seed -1",
    "out --first 999 --trials 2",
  )
  with_tool(() => {
    result = run_command(arguments)
    expect result.exit_code == 2 and result.stdout == "" and result.stderr != ""
  })
}

test "a number that's out of range is named, and nothing is saved" with scenarios {
  (options, named) = each(("--first 999 --trials 2", "999"), ("--socks 4", "--socks"))
  with_tool(() => {
    result = run_command("out {options}")
    expect result.exit_code == 2 and result.stdout == "" and result.stderr.contains(named)
    expect saved_paths().is_empty()
  })
}

test "--stitched takes only 1 to 8" with scenarios {
  count = each("0", "9", "-1", "1.5", "many", "")
  with_tool(() => {
    result = run_command("out --seed 1 --trials 1 --stitched {count}")
    expect result.exit_code == 2 and result.stdout == "" and result.stderr.contains("--stitched")
    expect saved_paths().is_empty()
  })
}

// ---- The folder ----

test "a missing folder is made, along with those above it" with scenarios {
  set_time_limit(120s)
  with_tool(() => {
    expect run_command("a/b/c --seed 0 --first 3 --trials 2") == CommandResult {
      stdout: "study-0-trial-003: routine, 5 socks\nstudy-0-trial-004: awkward, 6 socks\n",
    }

    expect saved("a/b/c/study-0-trial-003-routine-5.svg").contains(">TRIAL 003<")
    expect saved("a/b/c/study-0-trial-004-awkward-6.svg").contains(">TRIAL 004<")
  })
}

test "a folder that can't be made exits with 1" with scenarios {
  with_tool(files: [("taken", "a file")], () => {
    result = run_command("taken --seed 7")
    expect result.exit_code == 1
      and result.stdout == ""
      and result.stderr.starts_with("socks: \"taken\"")
  })
}

test "a folder whose path ends in /. is saved in, and made if it's missing" with scenarios {
  (spelling, folder) = each(("out/.", "out"), ("new/./.", "new"))
  with_tool(() => {
    write_file("out/keep", "x")
    expect run_command("{spelling} --seed 7 --trials 1") == CommandResult { stdout: first_line }
    name = "{folder}/study-7-trial-001-routine-5"
    expect Sheets { puzzle: saved("{name}.svg"), answer: saved("{name}-answer.svg") }
      == first_sheets()
    expect saved("out/keep") == "x"
  })
}

test "./. is the working folder" with scenarios {
  with_tool(() => {
    expect run_command("./. --seed 7 --trials 2 --hints")
      == CommandResult { stdout: first_hinted_line + second_hinted_line }
    for number in 1..=2 {
      for ending in ["", "-answer", "-hints-1"] {
        expect saved("study-7-trial-00{number}-routine-5{ending}.svg").contains("TRIAL 00{number}")
      }
    }
  })
}

test "however a folder's path is spelled, the sheets go in that folder" with scenarios {
  set_time_limit(120s)
  (start, folder) = each(("out", "out"), ("/here/out", "out"), ("./link", "out"), ("new", "new"))

  // Each of these leads back to where it began. A missing folder has no sub/.
  detours: List<Text> = if folder == "out" { ["/", "/.", "/sub/.."] } else { ["/", "/."] }
  spelling = start + each(detours) + each([""] + detours)
  with_tool(() => {
    write_file("out/sub/keep", "x")
    main_host().run_function(() => file_details.make_symlink("out", "link"))
    expect run_command("{spelling} --seed 7 --trials 1") == CommandResult { stdout: first_line }
    expect main_host()
        .edit_disk(disk => disk.files.keys())
        .filter(path => path.ends_with(".svg"))
        .sorted()
      == [answer_file, sheet_file].map(path => path.replace("out/", "{folder}/"))
  })
}

test "a sheet that can't be saved is named, even if its folder's path ends in /." with scenarios {
  with_tool(() => {
    write_file("{sheet_file}/keep", "x")
    result = run_command("out/. --seed 7 --trials 1")
    expect result.exit_code == 1 and result.stdout == ""
    expect result.stderr.contains("study-7-trial-001-routine-5.svg")
  })
}
