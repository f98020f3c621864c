// What a save keeps and replaces, even if the disk fails or another run is saving too.
import server/scenarios { CommandResult, main_host, read_file, run_command, write_file }
import ./failing_disk { Holding, Mishap, attempt_save, holdings, short_sheets }
import ./first_trial { answer_file, first_hinted_line, first_sheets, hints_file, sheet_file }
import ./machine { saved, saved_paths }
import ./main { with_tool }

// Some other puzzle has been left under this trial's names.
fn with_old_trial(scene: fn()) {
  with_tool(files: [(sheet_file, "old"), (answer_file, "old")], scene)
}

// Saves a trial over what its names hold, and checks what's left. Returns whether it was saved.
fn check_saving(sheets: Sheets, earlier: [Holding], mishap: Mishap) -> Bool {
  attempt = attempt_save(sheets, earlier, mishap)
  (left, is_saved) = (attempt.left, attempt.failure is none)
  for at, holding in left {
    if is_saved or earlier[at] is :own { expect holding is :own }
    if earlier[at] is :other_copy { expect holding is :own | :other_copy }
  }

  // A wrong pair remains only if it was there already, and the run stopped before it could be
  // parted.
  if left.has(:own) and left.has(:other) {
    for at, holding in left { expect holding is :nothing or holding == earlier[at] }
    expect mishap is not :no_room
  }

  is_saved
}

// Checks a save with a failed call, and with a power cut, at each of its steps.
fn check_saving_at_every_step(sheets: Sheets, earlier: [Holding]) {
  for passing in 0..=100 {
    for mishap in [Mishap.failed_call(passing), :power_cut(passing)] {
      // The last mishap comes too late, so every step has had one.
      expect check_saving(sheets, earlier, mishap) or passing < 100
    }
  }
}

// ---- A sheet that's right survives a failure ----

test "a rerun with no room to write leaves both sheets" with scenarios {
  with_tool(() => {
    expect run_command("out --seed 7 --trials 1").exit_code == 0
    (sheet, answer) = (saved(sheet_file), saved(answer_file))
    main_host().edit_disk(disk => { disk.free_bytes = 0 })
    expect run_command("out --seed 7 --trials 1").exit_code == 1
    expect saved_paths() == [answer_file, sheet_file]
    expect saved(sheet_file) == sheet and saved(answer_file) == answer
  })
}

test "a run with no room to write leaves the puzzle, however that was stitched" with scenarios {
  set_time_limit(120s)
  (first, second) =
    each(("", "--stitched 4"), ("--stitched 1", ""), ("--stitched 8", "--stitched 2"))
  with_tool(() => {
    expect run_command("out --seed 7 --trials 1 {first}").exit_code == 0
    (sheet, answer) = (saved(sheet_file), saved(answer_file))
    main_host().edit_disk(disk => { disk.free_bytes = 0 })
    expect run_command("out --seed 7 --trials 1 {second}").exit_code == 1
    expect saved(sheet_file) == sheet and saved(answer_file) == answer
  })
}

test "wherever a save fails, the trial's own sheets survive, and aren't paired with others" {
  set_time_limit(120s)
  sheets = first_sheets()
  earlier = [each(holdings), each(holdings)]

  // Removing a wrong puzzle from beside the right answer makes just enough room for the right one.
  expect check_saving(sheets, earlier, :no_room) == (earlier == [:other, :own])
  check_saving_at_every_step(sheets, earlier)
}

test "wherever a save fails, right hint pages survive, and wrong ones aren't newly paired" {
  set_time_limit(120s)
  earlier = List.filled_by(4, _ => each(holdings))
  _ = check_saving(short_sheets, earlier, :no_room)
  check_saving_at_every_step(short_sheets, earlier)
}

test "wherever a save fails, another copy of the puzzle is left, unless the new one is" {
  check_saving_at_every_step(Sheets { ..short_sheets, hint_pages: [] }, [:other_copy, :own])
}

// ---- A puzzle is never put beside another's answer ----

test "a puzzle isn't replaced if its answer can't be" with scenarios {
  with_old_trial(() => {
    main_host().edit_disk(disk => { disk.denied = [answer_file] })
    expect run_command("out --seed 7 --trials 1").exit_code == 1
    expect saved(sheet_file) == "old"
  })
}

test "wherever the disk fails, no puzzle is left beside another's answer" with scenarios {
  set_time_limit(120s)
  passing = each(0..16)
  with_old_trial(() => {
    main_host().edit_disk(disk => { disk.failing_changes = [passing] })
    result = run_command("out --seed 7 --trials 1")
    is_sheet_new = saved(sheet_file) != "old"
    if read_file(answer_file) is some(answer) { expect (answer != "old") == is_sheet_new }
    if result.exit_code == 0 { expect is_sheet_new and saved(answer_file) != "old" }
  })
}

// ---- A run replaces just the hint pages that it makes ----

const fourth_trial = "out --seed 1 --first 4 --trials 1"

test "another puzzle's hints are replaced, but only by a run with --hints" with scenarios {
  set_time_limit(120s)
  path = "out/study-1-trial-004-awkward-6-hints-1.svg"
  with_tool(() => {
    write_file(path, "another puzzle's hints")
    expect run_command(fourth_trial)
      == CommandResult { stdout: "study-1-trial-004: awkward, 6 socks\n" }
    expect saved(path) == "another puzzle's hints" and saved_paths().size == 3

    expect run_command("{fourth_trial} --hints")
      == CommandResult { stdout: "study-1-trial-004: awkward, 6 socks, 21 hints on 2 pages\n" }
    expect saved(path).contains(">HINTS, PAGE 1 OF 2<") and saved_paths().size == 4
  })
}

test "twelve hints take one page, and what's numbered past it is left alone" with scenarios {
  set_time_limit(120s)
  past = "out/study-106-trial-008-awkward-5-hints-2.svg{each("", "/keep")}"
  with_tool(() => {
    write_file(past, "x")
    expect run_command("out --seed 106 --first 8 --trials 1 --grade awkward --socks 5 --hints")
      == CommandResult { stdout: "study-106-trial-008: awkward, 5 socks, 12 hints on 1 page\n" }
    expect saved(past) == "x"
  })
}

test "a full folder under a hint page's name stops the trial before it saves" with scenarios {
  set_time_limit(120s)
  name = "study-1-trial-004-awkward-6-hints-2.svg"
  with_tool(() => {
    write_file("out/{name}/keep", "x")
    result = run_command("{fourth_trial} --hints")
    expect result.exit_code == 1 and result.stdout == "" and result.stderr.contains(name)
    expect saved_paths() == ["out/{name}/keep"]
  })
}

test "a hint page that can't be replaced ends the study, and the trial before it is saved"
    with scenarios {
  name = "study-7-trial-002-routine-5-hints-1.svg"
  with_tool(() => {
    write_file("out/{name}/keep", "x")
    result = run_command("out --seed 7 --trials 3 --hints")
    expect result.exit_code == 1
      and result.stdout == first_hinted_line
      and result.stderr.contains(name)
    expect saved_paths() == [answer_file, hints_file(1), sheet_file, "out/{name}/keep"]
  })
}

// ---- Runs of one trial take turns ----

test "two runs of one command take turns, even if one of them fails" with scenarios {
  set_time_limit(120s)
  prepared = first_sheets()
  room = prepared.puzzle.size + prepared.answer.size
  with_tool(() => {
    // There's room for two sheets, and not for a third, so whichever run is second fails.
    main_host().edit_disk(disk => { disk.free_bytes = room })
    scenarios.check_concurrent("out --seed 7 --trials 1", "out --seed 7 --trials 1")
  })
}

test "a run with --hints takes turns with another of the same trial" with scenarios {
  set_time_limit(120s)
  other = each("", " --hints")
  with_old_trial(() => {
    write_file(hints_file(1), "old")
    scenarios.check_concurrent("out --seed 7 --trials 1 --hints", "out --seed 7 --trials 1{other}")
  })
}

test "a run with --stitched takes turns with another of the same trial" with scenarios {
  set_time_limit(120s)
  other = each("", " --stitched 2")
  with_old_trial(() => {
    scenarios.check_concurrent(
      "out --seed 7 --trials 1 --stitched 4",
      "out --seed 7 --trials 1{other}",
    )
  })
}
