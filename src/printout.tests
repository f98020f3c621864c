// What --hints and --stitched add to a trial's sheets and its line.
import server/scenarios { CommandResult, run_command }
import ./first_trial {
  answer_file, first_hinted_line, first_sheets, hints_file, second_hinted_line, sheet_file,
}
import ./machine { saved, saved_paths }
import ./main { with_tool }
import ./saving { Sheets }

test "--hints adds pages that say how to make them again, and changes neither sheet"
    with scenarios {
  set_time_limit(120s)
  with_tool(() => {
    expect run_command("out --seed 7 --trials 2 --hints")
      == CommandResult { stdout: first_hinted_line + second_hinted_line }

    expect saved_paths().size == 6
    expect Sheets { puzzle: saved(sheet_file), answer: saved(answer_file) } == first_sheets()

    options = "--seed 7 --first 1 --trials 1 --grade routine --socks 5 --hints"
    expect saved(hints_file(1)).contains("To replicate: {options}<")
    expect run_command("again {options}").exit_code == 0
    expect saved(hints_file(1).replace("out/", "again/")) == saved(hints_file(1))
  })
}

test "a stitched sheet says how many steps it has, and how to make it again" with scenarios {
  set_time_limit(120s)
  (options, line, caption) = each(
    (
      "--seed 1 --first 2 --trials 1 --grade routine --socks 5 --stitched 1",
      "study-1-trial-002: routine, 5 socks, 1 step stitched",
      "The first step is stitched for you.",
    ),
    (
      "--seed 106 --first 1 --trials 1 --grade awkward --socks 5 --stitched 8",
      "study-106-trial-001: awkward, 5 socks, 8 steps stitched",
      "The first 8 steps are stitched for you.",
    ),
    (
      "--seed 1 --first 6 --trials 1 --grade awkward --socks 6 --stitched 8",
      "study-1-trial-006: awkward, 6 socks, 5 steps stitched",
      "The first 5 steps are stitched for you.",
    ),
    (
      "--seed 3 --first 1 --trials 1 --grade troubling --socks 5 --stitched 4",
      "study-3-trial-001: troubling, 5 socks, 0 steps stitched",
      "No steps are stitched, as even one would lower the grade.",
    ),
  )
  with_tool(() => {
    expect run_command("out {options}") == CommandResult { stdout: "{line}\n" }
    sheet = saved(saved_paths()[1])
    expect sheet.contains(">{caption}<") and sheet.contains("To replicate: {options}<")
  })
}

test "stitched and plain sheets replace each other, and nothing else changes" with scenarios {
  set_time_limit(120s)
  plain = "out --seed 7 --trials 1 --hints"
  with_tool(() => {
    expect run_command(plain).exit_code == 0
    earlier = saved_paths().map(path => (path, saved(path)))
    expect run_command("{plain} --stitched 4") == CommandResult {
      stdout: "study-7-trial-001: routine, 5 socks, 4 steps stitched, 3 hints on 1 page\n",
    }

    expect saved_paths().size == 3
    for (path, svg) in earlier { expect (saved(path) == svg) == (path != sheet_file) }

    expect run_command(plain).exit_code == 0
    expect saved_paths().map(path => (path, saved(path))) == earlier
  })
}
