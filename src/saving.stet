// Saves a trial's sheets. Wherever a save stops, a sheet that was right is still there, and none
// has been put beside another puzzle's.
import io
import ./file_names
import ./links { refuse_link, was_no_link }
import ./trial { Plan }

// The SVG of all that's saved for one trial.
pub data Sheets { puzzle: Text, answer: Text, hint_pages: List<Text> = [] }

// If any of the trial's names is a symbolic link, this fails before it changes anything. Anything
// wrong under them may be another puzzle's, so it goes before it could be left beside a right
// sheet.
//
// `copies` makes the puzzle's sheet plain and with each head start, since any of those is right
// too. It's a function because that takes many runs of the solver, and few saves need it.
pub fn save_trial(folder: io.Folder, plan: Plan, sheets: Sheets, copies: fn() -> List<Text>) {
  puzzle_file = file_names.puzzle(plan)
  var companions: List<(Text, Str)> = [(file_names.answer(plan), sheets.answer)]
  for at, svg in sheets.hint_pages { companions.push((file_names.hint_page(plan, at + 1), svg)) }

  _lock = folder.lock()  // Another run may be saving under the same names.
  refuse_link(folder, puzzle_file)
  for at, (file, _) in companions {
    invariant every earlier in 0..at { was_no_link(companions[earlier].0) }

    refuse_link(folder, file)
  }

  unsaved = companions.filter(((file, svg)) => not file_holds(folder, file, svg))
  for (file, _) in unsaved { folder.remove(file) }

  // With no companion left beside it, a wrong puzzle can stay until it's saved over.
  is_any_kept = unsaved.size < companions.size
  if is_any_kept and not holds_puzzle(folder, puzzle_file, sheets.puzzle, copies) {
    folder.remove(puzzle_file)
  }

  folder.save(puzzle_file, sheets.puzzle)
  for (file, svg) in unsaved { folder.save(file, svg) }
}

// Whether the file holds this sheet, or another copy of its puzzle.
fn holds_puzzle(folder: io.Folder, file: Str, sheet: Str, copies: fn() -> List<Text>) -> Bool {
  file_holds(folder, file, sheet) or copies().any(svg => file_holds(folder, file, svg))
}

// Fails if it can't tell, since a file that can't be read may still be a good sheet.
fn file_holds(folder: io.Folder, file: Str, svg: Str) -> Bool {
  found = folder.stat(file) else return false
  found.kind is :file and found.size == svg.size and folder.read(file) == svg.bytes
}
