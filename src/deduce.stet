// Solves a board as a person would, one sure step at a time. Nothing here pencils in a guess or
// rubs anything out.
import ./board { Board }
import ./counting
import ./course { Course }
import ./grades { Grade, Technique }
import ./grid { Spot }
import ./pencil { Link, LinkId, Pass, PassId, Pencil, is_true_of_solutions }
import ./solution
import ./ties { Standing }

part proofs/deduce

// What a deduction was about: the link that it ruled out, or else the pass where it was made.
pub type Subject = link(LinkId) | pass(PassId)

// One deduction: where it was made, and how many links were still undecided after it.
pub data Step { technique: Technique, subject: Subject, spot: Spot, open_links: Int }

pub data Working { pencil: Pencil, steps: List<Step> }

// Solves the board as far as the grade allows, and keeps the steps.
pub fn solve(board: Board, grade: Grade) -> Working {
  // It never guesses: however many solutions a board has, each mark is true of them all.
  claim every thread: List<Spot> {
    if solution.solves(board, thread) and board.needle != board.knot {
      result.pencil.is_true_of(thread)
    }
  }

  claim every step in result.steps { grade.allows(step.technique) }

  var pencil = Pencil(board), steps = List<Step>()
  spec blank = pencil
  take_steps(edit pencil, board, grade, (step, _) => steps.push(step))
  proof is_true_of_solutions(board, blank, pencil)
  Working { pencil, steps }
}

// Whether the grade's deductions finish a board on which the start of a solution is already drawn.
pub fn finishes_from(board: Board, start: [Spot], grade: Grade) -> Bool {
  var pencil = Pencil(board)
  for at in 1..start.size { pencil.draw(pencil.link_between(start[at - 1], start[at])) }
  take_steps(edit pencil, board, grade, (_, _) => {})
  pencil.is_finished()
}

// Takes the easiest step that there is, until the board is solved or the grade allows no more. So
// a harder technique is used only where all the easier ones are stuck. `note` is given each step,
// and the pencil just after it. Grades, head starts and hints all come from this one loop.
pub fn take_steps(edit pencil: Pencil, board: Board, grade: Grade, note: fn(Step, Pencil)) {
  while not pencil.is_finished() {
    // No step loses a solution.
    invariant every course: Course {
      if (old pencil).fits(course) and course.meets(board.demands) { pencil.fits(course) }
    }

    step = easiest_step(edit pencil, board, grade) else break
    note(step, pencil)
  }
}

fn easiest_step(edit pencil: Pencil, board: Board, grade: Grade) -> Step? {
  claim if result is some(step) { grade.allows(step.technique) }
  claim if result is some(step) and step.subject is :link(id) { pencil.has_ruled_out(id) }
  claim every course: Course {
    if (old pencil).fits(course) and course.meets(board.demands) { pencil.fits(course) }
  }

  for technique in Technique.all {
    if not grade.allows(technique) { continue }
    subject = apply(technique, edit pencil, board) else continue
    pass = match subject {
      :link(id) => pencil.links[id].from
      :pass(id) => id
    }

    return Step {
      technique,
      subject,
      spot: pencil.passes[pass].spot,
      open_links: pencil.open_links,
    }
  }

  none
}

// Makes one deduction of this kind, and returns its subject, or none if there's none to make.
fn apply(technique: Technique, edit pencil: Pencil, board: Board) -> Subject? {
  claim if result is some(:link(id)) { pencil.has_ruled_out(id) }
  claim every course: Course {
    if (old pencil).fits(course) and course.meets(board.demands) { pencil.fits(course) }
  }

  match technique {
    :exits => settle_exits(edit pencil)
    :loops => rule_out_first(edit pencil, (seen, link) => seen.would_close_loop(link))
    :sides => rule_out_first(edit pencil, (seen, link) => {
      seen.would_clash(link) and seen.side(link.from) is not none
    })
    :tally => :pass(try counting.tally(edit pencil, board.demands))
    :rivals => rule_out_first(edit pencil, (seen, link) => seen.would_clash(link))
    :sums => :pass(try counting.sums(edit pencil, board.demands))
    :forks => settle_fork(edit pencil)
  }
}

// A square that has all its thread takes no more, and one with just enough exits uses them all.
fn settle_exits(edit pencil: Pencil) -> Subject? {
  claim result is not some(:link(_))
  claim pencil.is_as_true_as(old pencil)

  loop {
    changed = try pencil.next_changed()
    pass = copy pencil.passes[changed]
    if pass.open == 0 or (pass.needed != 0 and pass.needed != pass.open) { continue }

    for slot in pass.links {
      invariant every course: Course {
        if (old pencil).fits(course) {
          every each in pass.links {
            if pencil.offers(each) { pencil.owes(course, each) == (pass.needed != 0) }
          }
        }
      }

      id = slot else continue
      if pencil.links[id].mark is not :open { continue }
      if pass.needed == 0 { pencil.rule_out(id) } else { pencil.draw(id) }
    }

    return :pass(changed)
  }
}

fn rule_out_first(edit pencil: Pencil, is_impossible: fn(Pencil, Link) -> Bool) -> Subject? {
  id = try pencil.links.find_where(link => link.mark is :open and is_impossible(pencil, link))
  pencil.rule_out(id)
  :link(id)
}

// Where a square has a choice of exits, but can't avoid all those that put it on one side, it's on
// that side.
fn settle_fork(edit pencil: Pencil) -> Subject? {
  claim result is not some(:link(_))
  claim pencil.is_as_true_as(old pencil)

  for id in 0..pencil.passes.size {
    pass = copy pencil.passes[id]
    if pass.open == 0 { continue }

    outcomes = standings_by_exit(pencil, id, pass)
    unavoidable = outcomes.first_where(outcome => {
      not pencil.sides.are_tied(id, outcome.leader)
        and outcomes.count(other => other == outcome) > pass.open - pass.needed
    }) else continue

    pencil.tie_sides(id, unavoidable.leader, unavoidable.is_flipped)
    return :pass(id)
  }

  none
}

// Returns where each of its undecided exits would leave this pass standing.
fn standings_by_exit(pencil: Pencil, id: PassId, pass: Pass) -> List<Standing> {
  claim every course: Course, outcome: Standing {
    if pencil.fits(course) and pencil.passes.get(id) == pass and not is_true(course, id, outcome) {
      result.count(other => other == outcome) <= pass.open - pass.needed
    }
  }

  var outcomes = List<Standing>()
  for tried, slot in pass.links {
    invariant every course: Course, outcome: Standing {
      if pencil.fits(course)
          and pencil.passes.get(id) == pass
          and not is_true(course, id, outcome) {
        outcomes.count(other => other == outcome) <= spare_exits(pencil, course, pass, tried)
      }
    }

    outcomes.push(standing_by_exit(pencil, id, slot) else continue)
  }

  outcomes
}

fn standing_by_exit(pencil: Pencil, id: PassId, slot: LinkId?) -> Standing? {
  claim if result is not none { pencil.offers(slot) }
  claim every course: Course {
    if pencil.fits(course)
        and pencil.owes(course, slot)
        and slot is some(link)
        and course.lists(id, link) {
      result is some(standing) and is_true(course, id, standing)
    }
  }

  link = pencil.links[try slot]
  if link.mark is not :open { return none }
  far = pencil.sides.standing(link.far_end(id))
  Standing { leader: far.leader, is_flipped: far.is_flipped != link.is_seam }
}
