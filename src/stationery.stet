// The parts that a trial's sheets have in common.
import markup
import ./figure
import ./grades { Grade }
import ./lettering { Column, Face }
import ./page { Frame, margin }
import ./pile { Bounds }
import ./trial { Plan, Trial }

pub const right = page.width - margin
pub const graph_frame = Frame { left: margin, top: 320, right: 1500, bottom: 1800 }
pub const notes_frame = Frame { left: 1535, top: 320, right, bottom: 1800 }
pub const footer_top = 2640

pub fn header(plan: Plan, subtitle: Str, remark: Str) -> Html {
  grade = "GRADE {plan.grade.number()} OF {Grade.all.size}: {plan.grade.title}"
  Html.join([
    Face.title.line(margin, 165, "ONE NEEDLE, SEVERAL SOCKS"),
    Face.title.line_ending_at(right, 165, plan.title()),
    rule(192),
    Face.heading.line(margin, 238, subtitle),
    Face.heading.line_ending_at(right, 238, grade),
    Face.body.line(margin, 288, remark),
  ])
}

// `options` are those that make the sheet again.
pub fn footer(options: Str) -> Html {
  replication = "To replicate: {options}"
  "{rule(footer_top)}{Face.small.line(margin, footer_top + 32, replication)}"
}

pub fn rule(y: Int) -> Html { "<path class='rule' d='M{margin} {y}H{right}'/>\n" }

// The trial's socks on graph paper, with anything else that's to be drawn over them.
pub fn specimens(trial: Trial, overlay: Html) -> Html {
  socks = figure.puzzle(trial.puzzle.pile, trial.puzzle.board, trial.cases.map(case => case.knit))
  page.graph(graph_frame, trial.puzzle.pile.bounds(), "{socks}{overlay}")
}

// A pile that's within its limits gets squares of at least 10 mm, and stays inside the frame.
pub proof fn has_room_for_a_pencil(bounds: Bounds) {
  require bounds.fits_page()

  spec size = page.square_size(bounds, graph_frame)
  claim size >= 100
  claim size * bounds.columns() < graph_frame.width()
    and size * bounds.rows() < graph_frame.height()
}

// A note on one specimen. Its aside is left out if the margin is too full.
pub data Note { text: Text, aside: Text }

const note_gap = 14

pub fn margin_notes(notes: [Note]) -> Html {
  face = Face.note
  width = notes_frame.width()
  texts = with_asides_that_fit(notes)
  spare = min((notes_frame.height() - height_of(texts)) / notes.size, 2 * face.leading)
  var column = Column { x: notes_frame.left, y: notes_frame.top + face.size, width }
  for text in texts {
    column.add_entry(face, text)
    column.y += note_gap + spare
  }

  column.html()
}

fn with_asides_that_fit(notes: [Note]) -> List<Text> {
  // However full the margin is, every note keeps all of its text, which has any demand in it.
  claim result.size == notes.size
  claim every at, note in notes { result[at].starts_with(note.text) }

  var texts = notes.map(note => note.text)
  for at, note in notes {
    texts[at] = "{note.text} {note.aside}"
    if height_of(texts) > notes_frame.height() { texts[at] = note.text }
  }

  texts
}

pub fn height_of(texts: [Text]) -> Int {
  texts.sum(
    text => Face.note.wrapped(text, notes_frame.width()).size * Face.note.leading + note_gap
  )
}
