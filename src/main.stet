// One Needle, Several Socks: a maker of printable thread puzzles.
import cli
import io
import ./grades { Grade }
import ./head_start { StepCount }
import ./links { was_no_link }
import ./pile { SockCount }
import ./printout
import ./puzzle_sheet
import ./saving { save_trial }
import ./trial { Plan, TrialNumber }
import ./twins

// These claims are about the whole program, so they have to be in main's file. It changes files
// only by the calls that are listed, and removes or saves only inside save_trial, once a look at
// the name has found that it's no symbolic link.
claim before io.Folder.remove(_, file) inside save_trial { was_no_link(file) }
claim before io.Folder.save(_, file) inside save_trial { was_no_link(file) }

claim never uses files except [
  files.read,
  io.make_folders,
  io.Folder.open_to_edit,
  io.Folder.lock,
  io.Folder.remove,
  io.Folder.save,
]

// Saves a study of thread puzzles in FOLDER, as an SVG sheet and an answer sheet for each trial.
data Options {
  folder: cli.File,
  seed: u64?,                // the same seed gives the same study; by default, a random one
  trials: TrialNumber = 12,  // how many trials to make
  first: TrialNumber = 1,    // the first trial's number; morale falls as it rises
  grade: Grade?,             // by default, harder every three trials
  socks: SockCount?,         // socks on each sheet; by default, more at harder grades
  hints: Bool,               // also save pages of hints for each trial
  stitched: StepCount?,      // draw the answer's first N steps, or fewer if N would lower the grade
} where first + trials - 1 <= 999, "trials are numbered up to 999"

Options is cli.Cli { folder as "FOLDER", grade as "--grade" }

fn plan_for(options: Options, seed: u64, number: TrialNumber) -> Plan {
  grade = options.grade else trial.usual_grade(number)
  Plan { seed, number, grade, sock_count: options.socks else trial.usual_sock_count(grade) }
}

fn save_study(options: Options) {
  // A short seed is easy to copy from a printed sheet.
  seed = options.seed else u64(Random.below(1_000_000))
  io.make_folders(options.folder.path())
  for number in options.first..options.first + options.trials {
    plan = plan_for(options, seed, number)
    prepared = trial.prepare(plan)
    made = printout.for_trial(prepared, options.stitched, options.hints)

    // It's opened only now, since it may have been moved while the trial was being made.
    folder = io.Folder.open_to_edit(options.folder.path())
    save_trial(folder, plan, made.sheets, () => puzzle_sheet.every_copy(prepared))
    Console.print(made.line)
    twins.warn(folder, plan)
  }
}

fn main() -> u8 {
  options = cli.read<Options>("socks") catch e { return cli.report(e) }
  save_study(options) catch e { return io.report(1, "socks: {e}") }
  0
}
