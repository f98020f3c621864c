// The pages of hints. Everything that's safe to see is left of the fold.
import markup
import ./answer_sheet
import ./figure
import ./grades { Technique }
import ./hint_words
import ./hints { Hint }
import ./lettering { Column, Face }
import ./page { Frame, Placement, margin }
import ./pile { Bounds }
import ./progress
import ./stationery { right }
import ./stitches
import ./trial { Trial }

const hints_per_page = 12

const top = 320
const bottom = 2625
const picture_frame = Frame { left: margin + 40, top: 405, right: 1050, bottom: 1375 }
const nudges_left = 1085
const fold = 1245
const reasons_left = 1265

pub fn pages(trial: Trial, all: [Hint]) -> List<Text> {
  count = all.size.ceil_div(hints_per_page)
  List.filled_by(count, at => {
    earlier = all[..at * hints_per_page]
    own = all[earlier.size..].first_items(hints_per_page)
    svg(trial, earlier, own, "HINTS, PAGE {at + 1} OF {count}")
  })
}

fn svg(trial: Trial, earlier: [Hint], own: [Hint], subtitle: Str) -> Text {
  (puzzle, pencil) = (trial.puzzle, own[0].before)
  pile = puzzle.pile.bounds()
  drawing = progress.drawing(puzzle.pile, puzzle.board, pencil, earlier)
  var entries = List<Entry>()
  for at, hint in own {
    entries.push(Entry {
      label: "{earlier.size + at + 1}. {hint.technique.name.upper_ascii()}",
      square: hint_words.square_name(hint.spot, pile),
      words: hint_words.explanation(hint, puzzle.board, pile),
    })
  }

  page.document("One Needle, Several Socks: {trial.plan.title()}, hints", Html.join([
    progress.style,
    stationery.header(trial.plan, subtitle, "Fold the right edge back. Asking will be recorded."),
    Face.heading.line(margin, top + 30, "THE WORK BEFORE HINT {earlier.size + 1}"),
    picture(pile, drawing),
    legend(not progress.tied_exits(pencil, earlier).is_empty(), own.map(hint => hint.technique))
      .html(),
    "<path class='rule' stroke-dasharray='14 12' d='M{fold} {top}V{bottom}'/>\n",
    Face.heading.line(nudges_left, top + 30, "NUDGE"),
    Face.heading.line(reasons_left, top + 30, "WHAT FOLLOWS, AND WHY"),
    rows(entries),
    stationery.footer("{trial.plan.options()} --hints"),
  ]))
}

// Centers a drawing of the pile in its frame, and numbers its rows and columns.
fn picture(pile: Bounds, drawing: Html) -> Html {
  // This finds the pile's own corner, and the figure's origin follows from that. Centering the
  // figure would round some pictures the other way, and a seed's pages must never change.
  from_corner = Bounds { left: 0, top: 0, right: pile.columns(), bottom: pile.rows() }
  Placement { x: left, y: upper, size } = page.centered(from_corner, picture_frame)
  origin = Placement { x: left - pile.left * size, y: upper - pile.top * size, size }

  var labels = List<Html>()
  for column in 1..=pile.columns() {
    label = "c{column}"
    x = left + column * size - (size + Face.small.width_of(label.size)) / 2
    labels.push(Face.small.line(x, upper - 14, label))
  }

  for row in 1..=pile.rows() {
    labels.push(Face.small.line_ending_at(left - 10, upper + row * size - size / 2 + 7, "r{row}"))
  }

  "{page.on_paper(origin, figure.window_on(pile), [:coarse], drawing)}{labels}"
}

// A figure's smallest type is a demand's, which page.stet sets at 36 hundredths of a square. For
// any pile within its limits, that's no smaller than the footer's, and the picture stays in its
// frame.
pub proof fn picture_is_legible(pile: Bounds) {
  require pile.fits_page()

  spec size = page.square_size(pile, picture_frame)
  claim 36 * size >= Face.small.size * figure.square
  claim size * pile.columns() < picture_frame.width()
    and size * pile.rows() < picture_frame.height()
}

type Symbol = above | beneath | unknown | ring | cross | known_above | known_beneath | tie

table meaning(symbol: Symbol) -> Str {
  :above         => "Thread known to be above the wool."
  :beneath       => "Thread known to be beneath it."
  :unknown       => "Thread whose side isn't known yet."
  :ring          => "The thread changes socks. The needle's square has no side."
  :cross         => "A hint ruled out this step. What EXITS closes is unmarked."
  :known_above   => "No thread yet, but known to be above."
  :known_beneath => "No thread yet, but known to be beneath."
  :tie           => "FORKS put these two on the same side, or on opposite sides."
}

table sample(symbol: Symbol) -> Html {
  :above         => progress.line(:above, "M-50 0H50")
  :beneath       => progress.line(:beneath, "M-50 0H50")
  :unknown       => progress.line(none, "M-50 0H50")
  :ring          => stitches.eyelet((0, 0))
  :cross         => progress.cross((0, 0))
  :known_above   => progress.side_mark((0, 0), :above)
  :known_beneath => progress.side_mark((0, 0), :beneath)
  :tie           => Html.join([progress.tie((-24, 0), false), progress.tie((24, 0), true)])
}

// The picture's key, and the methods for EXITS and the deductions that are named.
fn legend(has_ties: Bool, named: [Technique]) -> Column {
  indent = 105
  var column = Column {
    x: margin,
    y: picture_frame.bottom + 45,
    width: picture_frame.right - margin,
  }

  column.add(:heading, "KEY")
  for symbol in Symbol.all {
    if symbol is :tie and not has_ties { continue }
    column.parts.push(
      "<g transform='{page.placed(margin + 43, column.y - 7, 72)}'>{sample(symbol)}</g>\n"
    )
    column.add(:small, meaning(symbol), indent)
    column.y += 8
  }

  column.add(:small, "r4c3 is row 4, column 3. A group's squares turn over together.")
  column.y += 28
  column.add(:heading, "METHODS")
  for technique in Technique.all {
    if technique is not :exits and not named.has(technique) { continue }
    column.parts.push(Face.small.line(margin, column.y, technique.name.upper_ascii()))
    column.add(:small, answer_sheet.explanation(technique), indent)
    column.y += 10
  }

  column
}

// A hint as it's printed. Its label and its square are the nudge.
data Entry { label: Text, square: Text, words: Text }

const rows_top = top + 48
const row_padding = 18

// A nudge takes two lines.
fn row_height(entry: Entry, face: Face) -> Int {
  max(face.wrapped(entry.words, right - reasons_left).size, 2) * face.leading + row_padding
}

fn rows(entries: [Entry]) -> Html {
  room = bottom - rows_top
  face = [Face.note, :small].first_where(
    each => entries.sum(entry => row_height(entry, each)) <= room
  ) else panic("twelve of the longest hint fit in small type")
  spare =
    min((room - entries.sum(entry => row_height(entry, face))) / entries.size, 2 * face.leading)
  var parts = List<Html>(), y = rows_top
  for entry in entries {
    baseline = y + (row_padding + spare) / 2 + face.size
    var column = Column { x: reasons_left, y: baseline, width: right - reasons_left }
    column.add(face, entry.words)
    parts.append([
      "<path class='coarse' d='M{nudges_left} {y}H{right}'/>\n",
      Face.small.line(nudges_left, baseline, entry.label),
      Face.small.line(nudges_left, baseline + face.leading, entry.square),
      column.html(),
    ])
    y += row_height(entry, face) + spare
  }

  Html.join(parts)
}
