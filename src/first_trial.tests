// The trial that most tests of the command make. Seed 7 finds its first two puzzles soon.
import ./answer_sheet
import ./puzzle_sheet
import ./saving { Sheets }
import ./trial { Plan }

pub const first_plan = Plan { seed: 7, number: 1, grade: :routine, sock_count: 5 }

// Its files in out/. These are spelled out, so that the tests don't take file_names on trust.
pub const sheet_file = "out/study-7-trial-001-routine-5.svg"
pub const answer_file = "out/study-7-trial-001-routine-5-answer.svg"
pub fn hints_file(number: Int) -> Text { "out/study-7-trial-001-routine-5-hints-{number}.svg" }

// What's printed for it, and for the trial after it.
pub const first_line = "study-7-trial-001: routine, 5 socks\n"
pub const first_hinted_line = "study-7-trial-001: routine, 5 socks, 3 hints on 1 page\n"
pub const second_hinted_line = "study-7-trial-002: routine, 5 socks, 8 hints on 1 page\n"

pub fn first_sheets() -> Sheets {
  prepared = trial.prepare(first_plan)
  Sheets { puzzle: puzzle_sheet.svg(prepared), answer: answer_sheet.svg(prepared) }
}
