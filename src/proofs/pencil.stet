// Why a pencil still fits a course after each mark that's true of it.
part of pencil

spec fn Pencil.is_open(self, id: Int) -> Bool { 0 <= id < @links.size and @links[id].mark is :open }

pub spec fn Pencil.offers(self, slot: LinkId?) -> Bool { slot is some(id) and @is_open(id) }

pub spec fn Pencil.owes(self, course: Course, slot: LinkId?) -> Bool {
  slot is some(id) and @is_open(id) and course.uses(id)
}

spec fn Pencil.has_layout_of(self, course: Course) -> Bool {
  @passes.size == course.passes.size
    and @links.size == course.links.size
    and (every id, pass in @passes {
      blank = course.passes[id]
      pass.spot == blank.spot
        and pass.sock == blank.sock
        and pass.is_hole == blank.is_hole
        and pass.links == blank.links
    })
    and every id, link in @links {
      blank = course.links[id]
      link.from == blank.from and link.to == blank.to and link.is_seam == blank.is_seam
    }
}

spec fn Pencil.marks_fit(self, course: Course) -> Bool {
  every id, link in @links {
    link.mark is :open or (link.mark is :thread) == course.uses(id)
  }
}

spec fn Pencil.counts_fit(self, course: Course, pass: Pass) -> Bool {
  slots = pass.links
  pass.open
      == Int(@offers(slots[0]))
        + Int(@offers(slots[1]))
        + Int(@offers(slots[2]))
        + Int(@offers(slots[3]))
    and pass.needed
      == Int(@owes(course, slots[0]))
        + Int(@owes(course, slots[1]))
        + Int(@owes(course, slots[2]))
        + Int(@owes(course, slots[3]))
}

spec fn Pencil.sides_fit(self, course: Course) -> Bool {
  course.is_above.get(@needle) == false
    and @sides.hold_for(course.is_above)
    and @stretches.hold_for(course.is_above)
    and @stretches.are_level()
}

// No piece of thread reaches across two steps that are still to be drawn.
spec fn Pencil.pieces_fit(self, course: Course) -> Bool {
  @pieces.are_level()
    and @links_to_draw <= course.steps.count(id => @is_open(id))
    and every first in 0..course.steps.size {
      every second in 0..course.steps.size {
        if @is_open(course.steps[first]) and @is_open(course.steps[second]) {
          @pieces.hold_for(course.between(first, second))
        }
      }
    }
}

// `after` has one more link decided, and has taken `used` from what both its ends need.
spec fn is_marked(before: Pencil, after: Pencil, id: LinkId, mark: Mark, used: Int) -> Bool {
  before.is_open(id)
    and mark is not :open
    and after.links == before.links.with_item_at(id, Link { ..before.links[id], mark })
    and after.passes.size == before.passes.size
    and every at, pass in before.passes {
      ends = Int(at == before.links[id].from) + Int(at == before.links[id].to)
      now = after.passes[at]
      now.spot == pass.spot
        and now.sock == pass.sock
        and now.is_hole == pass.is_hole
        and now.links == pass.links
        and now.open == pass.open - ends
        and now.needed == pass.needed - if used == 1 { ends } else { 0 }
    }
}

proof fn marking_fits(before: Pencil, after: Pencil, course: Course, id: LinkId, mark: Mark) {
  require before.fits(course), (mark is :thread) == course.uses(id)
  require is_marked(before, after, id, mark, Int(mark is :thread))
  claim after.has_layout_of(course) and after.marks_fit(course)
  claim every pass in after.passes { after.counts_fit(course, pass) }

  prove every at in 0..after.passes.size { after.counts_fit(course, after.passes[at]) } by {
    prove before.counts_fit(course, before.passes[at])
    prove course.lists(at, id) == (at == before.links[id].from or at == before.links[id].to)
  }
}

proof fn ruling_out_fits(before: Pencil, after: Pencil, id: LinkId) {
  require is_marked(before, after, id, :ruled_out, 0)
  require after.sides == before.sides,
    after.stretches == before.stretches,
    after.pieces == before.pieces
  require after.needle == before.needle, after.links_to_draw == before.links_to_draw
  claim every course: Course {
    if before.fits(course) and not course.uses(id) { after.fits(course) }
  } by {
    marking_fits(before, after, course, id, :ruled_out)
  }
}

// Some other step is still to be drawn. Cutting the course at both would part this link's ends, and
// no piece of thread reaches across such a cut.
proof fn loop_is_unused(pencil: Pencil, course: Course, id: LinkId) {
  require pencil.fits(course), pencil.is_open(id), course.uses(id), pencil.links_to_draw > 1
  claim any sides: List<Bool> {
    pencil.pieces.hold_for(sides)
      and sides.get(pencil.links[id].from) != sides.get(pencil.links[id].to)
  }

  at = course.step_of(id)

  // The course takes this link just once.
  prove every other in 0..course.steps.size { other == at or course.steps[other] != id }

  // This link is only one of the steps that are still open.
  count_differs_at(
    course.steps,
    at,
    each => pencil.is_open(each),
    each => pencil.is_open(each) and each != id,
  )
  other = course.steps.find_where(each => pencil.is_open(each) and each != id) else 0
  prove pencil.pieces.hold_for(course.between(at, other))
}

// Nothing is tied but the needle to the knot, and each hole's passes as opposites.
spec fn Pencil.has_first_ties(self, board: Board) -> Bool {
  @links_to_draw == @passes.size - 1
    and @stretches.are_level()
    and @pieces.are_level()
    and (every sides: List<Bool> {
      if sides.size == @passes.size { @stretches.hold_for(sides) }
    })
    and (every sides: List<Bool> {
      if sides.size == @passes.size and layout.crosses_holes(board, sides) {
        @sides.hold_for(sides)
      }
    })
    and if board.squares[board.needle] is not :paper and board.squares[board.knot] is not :paper {
      needle = layout.pass_of(board, board.needle, false)
      @needle == needle and every sides: List<Bool> {
        if sides.size == @passes.size
            and sides.get(needle) == sides.get(layout.pass_of(board, board.knot, false)) {
          @pieces.hold_for(sides)
        }
      }
    }
}

pub proof fn blank_fits(blank: Pencil, tracing: Tracing) {
  require tracing.is_valid(), blank.has_first_ties(tracing.board)
  require tracing.passes == blank.passes, tracing.links == blank.links
  claim blank.fits(tracing.course())

  (board, thread, traced) = (tracing.board, tracing.thread, tracing.course())
  course_is_valid(tracing)
  holes_are_crossed(tracing)
  place_has_pass(tracing, 0)
  place_has_pass(tracing, thread.size - 1)
  solution.only_holes_repeat(board, thread, 0, 0)
  solution.only_holes_repeat(board, thread, thread.size - 1, 0)
  prove tracing.pass_at(0) == layout.pass_of(board, board.needle, false)
  prove tracing.pass_at(thread.size - 1) == layout.pass_of(board, board.knot, false)
  prove every id in 0..blank.links.size { blank.is_open(id) }
  prove blank.has_layout_of(traced) and blank.marks_fit(traced)
  prove every id in 0..blank.passes.size { blank.counts_fit(traced, blank.passes[id]) } by {
    needs_are_met(tracing, id)
    prove layout.is_pass_of(board, id, blank.passes[id])
  }

  prove blank.sides_fit(traced)
  prove every at in 0..traced.steps.size { blank.is_open(traced.steps[at]) } by {
    prove traced.is_step(at)
  }

  prove blank.pieces_fit(traced)
}

pub proof fn marks_are_true(worked: Pencil, tracing: Tracing) {
  require tracing.is_valid(), worked.fits(tracing.course())
  claim worked.is_true_of(tracing.thread)

  prove every id in 0..worked.links.size {
    worked.mark_is_true(tracing.thread, worked.links[id])
  } by {
    uses_what_the_thread_does(tracing, id)
  }
}

// What's true of every course that the blank pencil fitted is true of every solution.
pub proof fn is_true_of_solutions(board: Board, blank: Pencil, worked: Pencil) {
  require blank.is_blank(board)
  require every course: Course {
    if blank.fits(course) and course.meets(board.demands) { worked.fits(course) }
  }

  claim every thread: List<Spot> {
    if solution.solves(board, thread) and board.needle != board.knot { worked.is_true_of(thread) }
  } by {
    tracing = Tracing { board, passes: blank.passes, links: blank.links, thread }
    blank_fits(blank, tracing)
    demands_are_met(tracing)
    marks_are_true(worked, tracing)
  }
}
