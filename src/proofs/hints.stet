// What it means for a hint to be true, and why each one is.
part of hints

// The work that's known before the hint is true of this thread, and so is what the hint says
// follows.
pub spec fn Hint.is_true_of(self, board: Board, thread: [Spot]) -> Bool {
  @before.is_true_of(thread)
    and (if @outcome is :no_step(id) { not takes_link(thread, @before, id) })
    and any is_above: List<Bool> {
      are_sides_of(board, thread, is_above) and @sides_fit(is_above)
    }
}

spec fn takes_link(thread: [Spot], pencil: Pencil, id: LinkId) -> Bool {
  link = pencil.links.get(id) else return true
  (some(from), some(to)) =
    (pencil.passes.get(link.from), pencil.passes.get(link.to)) else return true
  solution.steps_between(thread, from.spot, to.spot)
}

// Whether each pass is above is just as this thread has it.
spec fn are_sides_of(board: Board, thread: [Spot], is_above: [Bool]) -> Bool {
  is_above.size == thread.size and every at in 0..thread.size {
    pass = layout.pass_of(board, thread[at], not solution.goes_across(thread, at))
    is_above.get(pass) == (solution.side_at(board, thread, at) is :above)
  }
}

spec fn Hint.sides_fit(self, is_above: [Bool]) -> Bool {
  is_above.get(@before.needle) == false and @before.sides.hold_for(is_above) and match @outcome {
    :no_step(_) => true
    :side(pass, side) => is_above.get(pass) == (side is :above)
    :tie(a, b, opposite) => (is_above.get(a) != is_above.get(b)) == opposite
  }
}

spec fn Hint.fits(self, course: Course) -> Bool {
  @before.fits(course)
    and @sides_fit(course.is_above)
    and if @outcome is :no_step(id) { id < @before.links.size and not course.uses(id) }
}

proof fn fits_tracing(hint: Hint, tracing: Tracing) {
  require tracing.is_valid(), hint.fits(tracing.course())
  claim hint.is_true_of(tracing.board, tracing.thread)

  (board, thread, is_above) = (tracing.board, tracing.thread, tracing.course().is_above)

  // The marks come first, and then the sides.
  marks_are_true(hint.before, tracing)
  if hint.outcome is :no_step(id) { uses_what_the_thread_does(tracing, id) }
  course_is_valid(tracing)
  prove are_sides_of(board, thread, is_above) by {
    prove every at in 0..thread.size {
      is_above.get(tracing.pass_at(at)) == (solution.side_at(board, thread, at) is :above)
    } by {
      place_has_pass(tracing, at)
    }
  }
}

// A hint that fits every course that the blank pencil fitted is true of every solution.
proof fn are_true_of_solutions(board: Board, blank: Pencil, found: [Hint]) {
  require blank.is_blank(board)
  require every course: Course {
    if blank.fits(course) and course.meets(board.demands) {
      every hint in found { hint.fits(course) }
    }
  }

  claim every thread: List<Spot> {
    if solution.solves(board, thread) and board.needle != board.knot {
      every hint in found { hint.is_true_of(board, thread) }
    }
  } by {
    tracing = Tracing { board, passes: blank.passes, links: blank.links, thread }
    blank_fits(blank, tracing)
    demands_are_met(tracing)
    prove every hint in found { hint.is_true_of(board, thread) } by { fits_tracing(hint, tracing) }
  }
}
