// All that a run makes of one trial: its sheets, and the line that reports them.
import ./answer_sheet
import ./file_names
import ./head_start { HeadStart, StepCount }
import ./hint_sheet
import ./hints
import ./puzzle_sheet
import ./saving { Sheets }
import ./trial { Plan, Trial }

pub data Printout { sheets: Sheets, line: Text }

pub fn for_trial(trial: Trial, stitched: StepCount?, has_hints: Bool) -> Printout {
  start = stitched.map(wanted => head_start.for_puzzle(trial.puzzle, wanted))
  given = if has_hints { hints.for_board(trial.puzzle.board, trial.plan.grade) } else { none }
  sheets = Sheets {
    puzzle: puzzle_sheet.svg(trial, start),
    answer: answer_sheet.svg(trial),
    hint_pages: if given is some(all) { hint_sheet.pages(trial, all) } else { [] },
  }

  Printout { sheets, line: line_for(trial.plan, start, given?.size, sheets.hint_pages.size) }
}

// The line mentions steps and hints only if they were asked for.
fn line_for(plan: Plan, start: HeadStart?, hint_count: Int?, page_count: Int) -> Text {
  var line = "{file_names.trial_name(plan)}: {plan.grade.name}, {plan.sock_count} socks"
  if start is some(given) { line.add(", {given.steps().with_noun("step")} stitched") }
  if hint_count is some(count) {
    line.add(", {count.with_noun("hint")} on {page_count.with_noun("page")}")
  }

  line
}
