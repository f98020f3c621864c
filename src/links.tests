// A link under one of a trial's names stops that trial, and is left as it was.
import server/scenarios { CommandResult, main_host, run_command, write_file }
import ./failing_disk { attempt_save, holdings, short_sheets }
import ./first_trial { answer_file, first_hinted_line, hints_file, sheet_file }
import ./machine { entries, replace_with_link, saved, saved_paths }
import ./main { with_tool }

const two_hinted_trials = "out --seed 7 --trials 2 --hints"

pub fn link_refusal(path: Str) -> Text {
  "socks: {path} is a symbolic link; remove it, or use another folder\n"
}

// Moves a file from out/ to keep/, and leaves a link to it.
fn move_and_link(path: Str) {
  kept = path.replace("out/", "keep/")
  write_file(kept, saved(path))
  replace_with_link(path, "../{kept}")
}

test "a rerun over linked sheets stops at the first trial, and leaves every link" with scenarios {
  with_tool(() => {
    expect run_command(two_hinted_trials).exit_code == 0
    for path in saved_paths() { move_and_link(path) }
    links = entries()
    result = run_command(two_hinted_trials)
    expect entries() == links and links.size == 6
    expect result == CommandResult { exit_code: 1, stderr: link_refusal(sheet_file) }
  })
}

test "a rerun with no room to write leaves a linked answer and hint page" with scenarios {
  with_tool(() => {
    expect run_command("out --seed 7 --trials 1 --hints").exit_code == 0
    for path in [answer_file, hints_file(1)] { move_and_link(path) }
    earlier = entries()
    main_host().edit_disk(disk => { disk.free_bytes = 0 })
    result = run_command("out --seed 7 --trials 1 --hints")
    expect entries() == earlier
    expect result == CommandResult { exit_code: 1, stderr: link_refusal(answer_file) }
  })
}

test "a link to nothing stops its own trial, and the one before it is saved" with scenarios {
  link = "out/study-7-trial-002-routine-5-answer.svg"
  with_tool(() => {
    expect run_command(two_hinted_trials).exit_code == 0
    replace_with_link(link, "nothing")
    second = entries("trial-002")
    expect run_command(two_hinted_trials)
      == CommandResult { exit_code: 1, stdout: first_hinted_line, stderr: link_refusal(link) }
    expect entries("trial-002") == second and entries().size == 6
  })
}

test "a link under a name that the run doesn't save to is left, and stops nothing" with scenarios {
  (link, options) = each(
    (hints_file(1), ""),
    (hints_file(2), "--hints"),
    ("out/study-7-trial-003-routine-5.svg", "--hints"),
  )
  with_tool(() => {
    expect run_command(two_hinted_trials).exit_code == 0
    replace_with_link(link, "nothing")
    earlier = entries(link.trim_prefix("out/"))
    result = run_command("out --seed 7 --trials 2 {options}")
    expect result.exit_code == 0 and result.stderr == ""
    expect entries(link.trim_prefix("out/")) == earlier and earlier.size == 1
  })
}

test "whatever else a trial's names hold, and wherever the disk fails, a link leaves all as it was" {
  set_time_limit(120s)
  paths: List<Text> = [sheet_file, answer_file, hints_file(1), hints_file(2)]

  // Each name has a holding of its own, or else is a link to one. At least one is a link.
  earlier = paths.map(_ => each(holdings))
  link_bits = each(1..16)
  is_link = List.filled_by(4, at => (link_bits >> at) & 1 == 1)
  for passing in 0..=20 {
    attempt = attempt_save(short_sheets, earlier, :failed_call(passing), is_link)
    expect attempt.failure is not none and attempt.is_unchanged

    // The last fault comes too late, so every step has had one.
    if passing == 20 {
      expect attempt.failure.map(message => "socks: {message}\n")
        == link_refusal(paths[is_link.find(true) else panic("none")])
    }
  }
}
