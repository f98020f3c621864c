// The sheet that shows the thread, and accounts for the grade.
import markup
import ./figure
import ./findings
import ./grades { Technique }
import ./lettering { Column, Face }
import ./page { margin }
import ./puzzle { Puzzle }
import ./stationery { Note, right }
import ./stitches
import ./trial { Trial }

const method_top = 1905

pub fn svg(trial: Trial) -> Text {
  (board, thread) = (trial.puzzle.board, trial.puzzle.thread)
  notes = List.filled_by(trial.cases.size, id => Note {
    text: findings.finding(board, thread, u8(id)),
    aside: findings.reaction(board, thread, u8(id), trial.plan.number),
  })

  page.document("One Needle, Several Socks: {trial.plan.title()}, answer", Html.join([
    stationery.header(trial.plan, "ANSWER SHEET", "Not to be shown to the specimens."),
    stationery.specimens(trial, stitches.drawing(board, thread)),
    stationery.margin_notes(notes),
    key(),
    stationery.rule(method_top),
    method(trial.puzzle),
    stationery.footer(trial.plan.options()),
  ]))
}

fn key() -> Html {
  caption =
    "Solid: above the wool. Dashed: beneath it. At each small ring, the needle changes socks."
  sample: Html = "<g transform='{page.placed(margin + 46, 1824, 100)}'>{stitches.sample()}</g>\n"
  "{sample}{Face.body.line(margin + 130, 1863, caption)}"
}

// test/methods.py solves the puzzles by these words, so they have to say all that the solver does.
pub table explanation(technique: Technique) -> Text {
  :exits  => "A square has two ends of thread, a hole four, the needle and the knot one. "
    + "With just enough exits, use them all; with enough thread, close the rest."
  :loops  => "No step may close a loop, or join the needle's thread to the knot's with squares left."
  :sides  => "Sides spread from the needle or any known square, along thread and across holes. "
    + "No step may join two squares whose known sides it would contradict."
  :tally  => "Count a sock's holes first, as one each. A square or run of squares that would "
    + "overshoot its demand is beneath. One that the demand cannot do without is above."
  :rivals => "Thread and holes can show that two squares are on the same side, or opposite "
    + "sides, before either is known. No step may contradict that."
  :sums   => "Squares whose sides depend on each other turn over together. "
    + "If only one way up lets the sock's total come out, that is the way."
  :forks  => "If a square cannot avoid the exits that would put it on one side, it is on that side, "
    + "whichever of them the thread takes. The side need not be known: it may be only the same as "
    + "another square's, or the opposite. RIVALS and SUMS can then use that."
}

// Where the table's columns begin, from the margin.
const tab_stops = [0, 220, 360, 480]

fn row(face: Face, y: Int, cells: [Text]) -> Html {
  Html.join(List.filled_by(cells.size, at => face.line(margin + tab_stops[at], y, cells[at])))
}

// Lists every technique, with how often one way of solving this puzzle used it.
fn method(puzzle: Puzzle) -> Html {
  var column = Column { x: margin, y: method_top + 50, width: right - margin }
  column.parts.push(row(:heading, column.y, ["DEDUCTION", "GRADE", "USES", "METHOD"]))
  column.y += Face.heading.leading
  for technique in Technique.all {
    uses = puzzle.steps.count(step => step.technique == technique)
    cells = [technique.name.upper_ascii(), "{technique.grade.number()}", "{uses}"]
    column.parts.push(row(:note, column.y, cells))
    column.add(:note, explanation(technique), indent: tab_stops[3])
    column.y += 11
  }

  column.y += 20
  column.add(:heading, "CONCLUSION")
  column.add(:remark, conclusion(puzzle))
  column.html()
}

fn conclusion(puzzle: Puzzle) -> Text {
  level = puzzle.steps.map(step => Int(step.technique)).max()
  hardest = puzzle.steps.first_where(step => Int(step.technique) == level)
    else panic("a puzzle takes some steps")
  sock = puzzle.board.squares[hardest.spot].sock()
  place = if sock is some(id) { "Specimen {figure.letter(id)}" } else { "the needle" }
  "The hardest deduction was {hardest.technique.name.upper_ascii()}, first made at {place}. "
    + "All specimens are mended. None is satisfied. Further research is needed."
}
