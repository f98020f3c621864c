// What the thread did to each sock, for the answer sheet.
import ./board { Board, SockId }
import ./figure { letter }
import ./grid { Spot }
import ./rules

// Returns the rival that the thread goes to each time that it leaves this sock.
fn left_for(board: Board, thread: [Spot], sock: SockId) -> List<SockId> {
  var rivals = List<SockId>()
  for at in 1..thread.size {
    if board.squares[thread[at - 1]].sock() != sock { continue }
    if board.squares[thread[at]].sock() is some(next) and next != sock { rivals.push(next) }
  }

  rivals
}

pub fn finding(board: Board, thread: [Spot], sock: SockId) -> Text {
  rivals = left_for(board, thread, sock)
  first = rivals.first() else panic("a sock with a hole is left at least once")
  how_often = match rivals.size {
    1 => "once, for"
    2 => "twice, first for"
    else => "{rivals.size} times, first for"
  }

  on_top = rules.stitched_on_top(board, thread, sock)
  total = board.squares.count(square => square.sock() == sock)
  as_demanded = if board.demand_of(sock) is none { "" } else { ", as demanded" }
  "Specimen {letter(sock)} was left {how_often} {letter(first)}. "
    + "On top: {on_top} of {total}{as_demanded}."
}

const reactions: List<Text> = [
  "Has asked for a recount.",
  "Says that it knew.",
  "Declined to comment, twice.",
  "Is taking it well, it says.",
  "Has kept a list.",
  "Calls the result a start.",
  "Would do it again.",
  "Has turned to face the wall.",
  "Disputes the method.",
  "Is seeing a safety pin.",
  "Misses the hole.",
]

// Each trial begins this much further along the list, so that its answer sheet doesn't read like
// the last one's. It shares no factor with the list's size, so each reaction takes a turn at the
// start.
const reactions_skipped_per_trial = 4

pub fn reaction(board: Board, thread: [Spot], sock: SockId, trial_number: Size) -> Text {
  was_first = board.squares[thread[1]].sock() == sock
  has_knot = board.squares[board.knot].sock() == sock
  if was_first and has_knot { return "Was first and last. Is now unbearable." }
  if was_first { return "Was, in fact, here first." }
  if has_knot { return "Has the knot, and is telling everyone." }
  reactions[(reactions_skipped_per_trial * trial_number + Int(sock)) % reactions.size]
}
