// One Needle, Several Socks: a maker of printable thread puzzles.
import cli
import io
import system
import ./answer_sheet
import ./file_names
import ./grades { Grade }
import ./head_start { StepCount }
import ./hint_sheet
import ./hints
import ./pile { SockCount }
import ./puzzle_sheet
import ./trial { Plan, TrialNumber }
import ./twins

// Saves a study of thread puzzles in FOLDER, as an SVG sheet and an answer sheet for each trial.
data Options {
  folder: cli.File,
  seed: u64?,                // the same seed gives the same study; by default, a random one
  trials: TrialNumber = 12,  // how many trials to make
  first: TrialNumber = 1,    // the first trial's number; morale falls as it rises
  grade: Grade?,             // by default, harder every three trials
  socks: SockCount?,         // socks on each sheet; by default, more at harder grades
  hints: Bool,               // also save pages of hints for each trial
  stitched: StepCount?,      // draw the answer's first N steps, or fewer if N would lower the grade
} where first + trials - 1 <= 999, "trials are numbered up to 999"

Options is cli.Cli { folder as "FOLDER", grade as "--grade" }

fn plan_for(options: Options, seed: u64, number: TrialNumber) -> Plan {
  grade = options.grade else trial.usual_grade(number)
  Plan { seed, number, grade, sock_count: options.socks else trial.usual_sock_count(grade) }
}

fn save_study(options: Options) {
  // A short seed is easy to copy from a printed sheet.
  seed = options.seed else u64(Random.below(1_000_000))
  io.make_folders(options.folder.path())
  for number in options.first..options.first + options.trials {
    plan = plan_for(options, seed, number)
    prepared = trial.prepare(plan)
    start = options.stitched.map(wanted => head_start.for_puzzle(prepared.puzzle, wanted))
    var sheets = Sheets {
      puzzle: puzzle_sheet.svg(prepared, start),
      answer: answer_sheet.svg(prepared),
    }

    var summary = "{plan.grade.name}, {plan.sock_count} socks"
    if start is some(given) { summary.add(", {given.steps().with_noun("step")} stitched") }
    if options.hints {
      all = hints.for_board(prepared.puzzle.board, plan.grade)
      sheets.hint_pages = hint_sheet.pages(prepared, all)
      summary.add(", {all.size.with_noun("hint")} on {sheets.hint_pages.size.with_noun("page")}")
    }

    // It's opened only now, since it may have been moved while the trial was being made.
    folder = io.Folder.open_to_edit(options.folder.path())
    save_trial(folder, plan, sheets, () => puzzle_sheet.every_copy(prepared))
    Console.print("{file_names.trial_name(plan)}: {summary}")
    twins.warn(folder, plan)
  }
}

// Nothing is removed or saved over until a look at its name has found that it's no symbolic link.
claim before io.Folder.remove(_, file) inside save_trial { was_no_link(file) }
claim before io.Folder.save(_, file) inside save_trial { was_no_link(file) }

claim never uses files except [
  files.read,
  io.make_folders,
  io.Folder.open_to_edit,
  io.Folder.lock,
  io.Folder.remove,
  io.Folder.save,
]

spec fn was_no_link(file: Str) -> Bool {
  any io.Folder.stat(_, name) returned found { name == file and found?.kind != :link }
}

// The SVG of all that's saved for one trial.
data Sheets { puzzle: Text, answer: Text, hint_pages: List<Text> = [] }

// If any of the trial's names is a symbolic link, this fails before it changes anything.
// Wherever this stops, a sheet that was right is still there. Anything else under these names may
// be another puzzle's, so it goes before it could be left beside one of this trial's sheets.
// Any of the puzzle's `copies` is right too, so it stays until the new one takes its place.
fn save_trial(folder: io.Folder, plan: Plan, sheets: Sheets, copies: fn() -> List<Text>) {
  puzzle_file = file_names.puzzle(plan)
  var companions: List<(Text, Str)> = [(file_names.answer(plan), sheets.answer)]
  for at, svg in sheets.hint_pages { companions.push((file_names.hint_page(plan, at + 1), svg)) }

  _lock = folder.lock()  // Another run may be saving under the same names.
  refuse_link(folder, puzzle_file)
  for at, (file, _) in companions {
    invariant every earlier in 0..at { was_no_link(companions[earlier].0) }

    refuse_link(folder, file)
  }

  unsaved = companions.filter(((file, svg)) => not file_holds(folder, file, svg))
  for (file, _) in unsaved { folder.remove(file) }
  is_any_kept = unsaved.size < companions.size
  if is_any_kept
      and not file_holds(folder, puzzle_file, sheets.puzzle)
      and not copies().any(svg => file_holds(folder, puzzle_file, svg)) {
    folder.remove(puzzle_file)
  }

  folder.save(puzzle_file, sheets.puzzle)
  for (file, svg) in unsaved { folder.save(file, svg) }
}

data LinkInTheWay { path: Text }

LinkInTheWay is Shown {
  fn text(self) -> LogLine {
    "{system.unquoted_line(@path)} is a symbolic link; remove it, or use another folder"
  }
}

fn refuse_link(folder: io.Folder, file: Str) {
  claim if succeeds { was_no_link(file) }

  if folder.stat(file)?.kind == :link { fail LinkInTheWay { path: folder.name_of(file) } }
}

// Fails if it can't tell, since a file that can't be read may still be a good sheet.
fn file_holds(folder: io.Folder, file: Str, svg: Str) -> Bool {
  found = folder.stat(file) else return false
  found.kind is :file and found.size == svg.size and folder.read(file) == svg.bytes
}

fn main() -> u8 {
  options = cli.read<Options>("socks") catch e { return cli.report(e) }
  save_study(options) catch e { return io.report(1, "socks: {e}") }
  0
}
