// Goes through the solver's steps again, and keeps a hint for each one that isn't EXITS.
import ./board { Board }
import ./course { Course }
import ./deduce { Step }
import ./grades { Grade, Technique }
import ./grid { Spot }
import ./layout
import ./pencil { LinkId, PassId, Pencil, blank_fits, marks_are_true }
import ./rules { Side }
import ./solution
import ./tracing {
  Tracing, course_is_valid, demands_are_met, place_has_pass, uses_what_the_thread_does,
}

part proofs/hints

// What a hint says follows.
pub type Outcome =
  | no_step(LinkId)
  | side(PassId, Side)
  | tie(PassId, PassId, Bool)  // Whether two passes, whose sides aren't known, are opposite.

// A pass that can't avoid all of these exits, which would each leave it on the same side.
pub data Fork { pass: PassId, exits: List<LinkId> }

pub data Hint {
  technique: Technique,
  spot: Spot,      // The square to look at.
  before: Pencil,  // All the earlier hints, and all that EXITS then gives.
  outcome: Outcome,
  fork: Fork? = none,
}

pub fn for_board(board: Board, grade: Grade) -> List<Hint> {
  // No hint leads a solver astray, however many solutions the board has.
  claim every thread: List<Spot> {
    if solution.solves(board, thread) and board.needle != board.knot {
      every hint in result { hint.is_true_of(board, thread) }
    }
  }

  var pencil = Pencil(board), found = List<Hint>()
  spec blank = pencil
  var before = copy pencil
  deduce.take_steps(edit pencil, board, grade, (step, after) => {
    invariant every course: Course {
      if blank.fits(course) and course.meets(board.demands) {
        before.fits(course) and every hint in found { hint.fits(course) }
      }
    }

    if step.technique is not :exits { found.push(hint_for(step, before, after)) }
    before = after
  })

  proof are_true_of_solutions(board, blank, found)
  found
}

fn hint_for(step: Step, before: Pencil, after: Pencil) -> Hint {
  claim every course: Course {
    if before.fits(course)
        and after.fits(course)
        and (if step.subject is :link(id) { after.has_ruled_out(id) }) {
      result.fits(course)
    }
  }

  (technique, spot) = (step.technique, step.spot)
  match step.subject {
    :link(id) => Hint { technique, spot, before, outcome: :no_step(id) }
    :pass(id) if technique is :forks => {
      fork = Fork { pass: id, exits: agreeing_exits(id, before, after) }
      neighbor = before.links[fork.exits[0]].far_end(id)
      Hint { technique, spot, before, outcome: fork_outcome(id, neighbor, before, after), fork }
    }
    :pass(id) => {
      side = after.side(id) else panic("counting settles a side")
      Hint { technique, spot, before, outcome: :side(id, side) }
    }
  }
}

// The exits whose far ends a fork has just tied to its pass, in a way that thread there would too.
fn agreeing_exits(pass: PassId, before: Pencil, after: Pencil) -> List<LinkId> {
  before.exits(pass, :open).filter(id => {
    link = before.links[id]
    not before.sides.are_tied(link.from, link.to)
      and after.sides.are_opposite(link.from, link.to) == link.is_seam
  })
}

// If the fork's own side was no news, the news is its neighbor's. A pencil counts the needle's side
// as known from the start, so that's never the one that's given.
fn fork_outcome(pass: PassId, neighbor: PassId, before: Pencil, after: Pencil) -> Outcome {
  settled = if before.side(pass) is none { pass } else { neighbor }
  if after.side(settled) is some(side) { return :side(settled, side) }
  opposite = after.sides.are_opposite(pass, neighbor) else panic("a fork ties two passes")
  :tie(pass, neighbor, opposite)
}
