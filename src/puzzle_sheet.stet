// The sheet that the solver is handed.
import markup
import ./example
import ./figure
import ./grades { Grade }
import ./head_start { HeadStart }
import ./lettering { Column, Face }
import ./morale
import ./page { Frame, margin }
import ./stationery { Note, right }
import ./stitches
import ./trial { Trial }

const log_baseline = 1855  // The headings of the log and the morale chart share it.
const instructions_top = 1990

pub fn svg(trial: Trial, start: HeadStart? = none) -> Text {
  notes = trial.cases.map(case => Note {
    text: if case.demand is some(demand) { "{case.conduct} {demand}" } else { case.conduct },
    aside: case.history,
  })

  option = if start is some(given) { " --stitched {given.wanted}" } else { "" }
  page.document("One Needle, Several Socks: {trial.plan.title()}", Html.join([
    stationery.header(
      trial.plan,
      "DEPARTMENT OF APPLIED DARNING",
      "Operator: ________________________   Began: __________   Recovered: __________",
    ),
    specimens(trial, start),
    stationery.margin_notes(notes),
    log(trial.log_entry),
    morale_chart(trial.plan.number),
    stationery.rule(instructions_top),
    procedure(trial.plan.grade),
    worked_example(),
    stationery.footer("{trial.plan.options()}{option}"),
  ]))
}

// The trial's sheet as any run would make it: plain, and with each head start.
pub fn every_copy(trial: Trial) -> List<Text> {
  var copies: List<Text> = [svg(trial)]
  for wanted in 1..=head_start.max_steps {
    copies.push(svg(trial, head_start.for_puzzle(trial.puzzle, wanted)))
  }

  copies
}

// The socks, with any head start drawn on them and a caption for it.
fn specimens(trial: Trial, start: HeadStart?) -> Html {
  given = start else return stationery.specimens(trial, "")
  thread: Html = if given.steps() > 0 {
    stitches.drawing(trial.puzzle.board, given.thread)
  } else {
    ""
  }

  frame = stationery.graph_frame
  caption =
    Face.note.line_ending_at(frame.right, frame.bottom + 30, stitched_caption(given.steps()))
  "{stationery.specimens(trial, thread)}{caption}"
}

table stitched_caption(steps: Int) -> Text {
  0    => "No steps are stitched, as even one would lower the grade."
  1    => "The first step is stitched for you."
  else => "The first {steps} steps are stitched for you."
}

fn log(entry: Str) -> Html {
  var column = Column { x: margin, y: log_baseline, width: stationery.graph_frame.width() }
  column.add(:heading, "EXPERIMENTER'S LOG")
  column.add(:remark, entry)
  column.html()
}

// The chart's axes are its frame's left and bottom edges. Its points are set in from them, so that
// no dot touches an axis.
const chart_frame = Frame { left: stationery.notes_frame.left, top: 1870, right, bottom: 1965 }
const first_trial_x = chart_frame.left + 14
const trial_spacing = 34
const no_morale_y = chart_frame.bottom - 8
const full_morale_height = 80
const dot_radius = 6

// Plots morale up to this trial. It stays on the floor once the study's twelve trials are over.
fn morale_chart(number: Int) -> Html {
  points = List.filled_by(min(number, morale.readings.size + 1), at => {
    height = full_morale_height * morale.percent(at + 1) / 100
    (first_trial_x + trial_spacing * at, no_morale_y - height)
  })

  axes = "M{chart_frame.left} {chart_frame.top}V{chart_frame.bottom}H{chart_frame.right}"
  line = points.map(((x, y)) => "{x} {y}").join("L")
  dots: List<Html> =
    points.map(((x, y)) => "<circle class='ink' cx='{x}' cy='{y}' r='{dot_radius}'/>")
  label = Face.heading.line(chart_frame.left, log_baseline, "MORALE: {morale.percent(number)}%")
  "{label}<path class='rule' d='{axes}M{line}'/>{dots}\n"
}

type Instruction = start | finish | switch | cross | count

table wording(instruction: Instruction) -> Text {
  :start  => "Pencil one thread from the needle's square through every square of every sock. "
    + "Step up, down, left or right. Keep off the bare paper."
  :finish => "End at the knot."
  :switch => "Enter the first sock ABOVE the wool (solid). Each time you pass into a different "
    + "sock, switch between above and BENEATH (dashed)."
  :cross  => "Cross your own thread at every hole: straight through, once above and once beneath, "
    + "in either order. No square but a hole is used twice."
  :count  => "A numbered sock demands exactly that many of its squares stitched above. "
    + "A hole counts once."
}

table symbol(instruction: Instruction) -> Html {
  :start  => figure.needle((0, 20))
  :finish => figure.knot((0, 0))
  :switch => stitches.sample()
  :cross  => figure.hole((0, 30))
  :count  => figure.demand_badge((0, 20), 6)
}

table warning(grade: Grade) -> Str {
  :routine   => "Watch for corners, loops and sides."
  :awkward   => "Expect to count toward the demands."
  :troubling => "Expect to compare two squares' sides before you know either."
  :grave     => "Expect delicate sums, or squares whose exits agree on a side."
}

fn procedure(grade: Grade) -> Html {
  var column = Column { x: margin, y: instructions_top + 50, width: 1020 }
  column.add(:heading, "PROCEDURE")
  for instruction in Instruction.all {
    column.y += 10
    at = page.placed(margin + 34, column.y - 8, 66)
    column.parts.push("<g transform='{at}'>{symbol(instruction)}</g>\n")
    column.add(:note, wording(instruction), indent: 90)
    column.y += 8
  }

  column.y += 12
  column.add(:note, "There is one solution. Guessing is never necessary.")
  column.add(:note, warning(grade))
  column.html()
}

fn worked_example() -> Html {
  (left, top, side) = (1190, instructions_top + 68, 385)
  socks = example.socks()
  unsolved = figure.puzzle(socks, example.puzzle(), [])
  solved: Html = "{unsolved}{stitches.drawing(example.puzzle(), example.thread())}"
  var caption = Column { x: left, y: top + side + 42, width: right - left }
  caption.add(:note, example.caption)
  Html.join([
    Face.heading.line(left, instructions_top + 50, "WORKED EXAMPLE"),
    page.graph(
      Frame { left, top, right: left + side, bottom: top + side },
      socks.bounds(),
      unsolved,
    ),
    page.graph(
      Frame { left: right - side, top, right, bottom: top + side },
      socks.bounds(),
      solved,
    ),
    caption.html(),
  ])
}
