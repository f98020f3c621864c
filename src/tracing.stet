// Turns a solution into a course on its board's layout. It's only for proofs, and is what lets a
// claim about courses speak of threads.
import ./board { Board, SockId }
import ./course { Course }
import ./grid { Direction, Spot }
import ./layout { pass_of }
import ./pencil { Link, Pass }
import ./solution

// A board's blank layout, and one of its solutions.
pub spec data Tracing { board: Board, passes: [Pass], links: [Link], thread: [Spot] }

pub spec fn Tracing.is_valid(self) -> Bool {
  layout.is_laid_out(@board, @passes, @links, layout.all_turns)
    and solution.solves(@board, @thread)
    and @board.needle != @board.knot
}

pub spec fn Tracing.course(self) -> Course {
  Course {
    passes: @passes,
    links: @links,
    place: range_list(0, @passes.size).map(id => @place_of(id)),
    is_above: range_list(0, @passes.size).map(id => @is_above(id)),
    steps: range_list(0, @thread.size - 1).map(at => @link_at(at, at + 1)),
  }
}

pub spec fn Tracing.pass_at(self, at: Int) -> Int {
  spot = @thread.get(at) else return -1
  pass_of(@board, spot, not solution.goes_across(@thread, at))
}

pub spec fn Tracing.place_of(self, id: Int) -> Int {
  pass = @passes.get(id) else return -1
  first = solution.first_visit(@thread, pass.spot)
  if @pass_at(first) == id { first } else { solution.second_visit(@thread, pass.spot) }
}

spec fn Tracing.is_above(self, id: Int) -> Bool {
  solution.side_at(@board, @thread, @place_of(id)) is :above
}

// The link that leads from one place on the thread to the one after it, or before.
spec fn Tracing.link_at(self, at: Int, next: Int) -> Int {
  pass = @passes.get(@pass_at(at)) else return -1
  to = @thread.get(next) else return -1
  direction = grid.heading(pass.spot, to)
  if pass.links[Int(direction)] is some(link) { link } else { -1 }
}

// Each place on the thread has a pass of its own, and each pass has a place.
pub proof fn place_has_pass(tracing: Tracing, at: Int) {
  require tracing.is_valid(), 0 <= at < tracing.thread.size

  spec id = tracing.pass_at(at)
  claim 0 <= id < tracing.passes.size and tracing.passes[id].spot == tracing.thread[at]
  claim tracing.place_of(id) == at

  (board, thread) = (tracing.board, tracing.thread)
  first = solution.first_visit(thread, thread[at])
  second = solution.second_visit(thread, thread[at])
  solution.only_holes_repeat(board, thread, at, at)
  prove solution.visits(thread, thread[at]) == board.squares[thread[at]].passes()
  if board.squares[thread[at]] is :hole(_) {
    solution.passes_are_square(board, thread, first, second)
  }
}

pub proof fn pass_has_place(tracing: Tracing, id: Int) {
  require tracing.is_valid(), 0 <= id < tracing.passes.size

  spec at = tracing.place_of(id)
  claim 0 <= at < tracing.thread.size and tracing.thread[at] == tracing.passes[id].spot
  claim tracing.pass_at(at) == id

  (board, thread, spot) = (tracing.board, tracing.thread, tracing.passes[id].spot)
  if board.squares[spot] is :hole(_) {
    solution.passes_are_square(
      board,
      thread,
      solution.first_visit(thread, spot),
      solution.second_visit(thread, spot),
    )
  }
}

// A step leaves a square by the pass that runs its way.
proof fn step_has_axis(tracing: Tracing, at: Int, next: Int) {
  require tracing.is_valid(), 0 <= at < tracing.thread.size, 0 <= next < tracing.thread.size
  require (at - next).abs() == 1

  spec direction = grid.heading(tracing.thread[at], tracing.thread[next])
  claim tracing.board.next(tracing.thread[at], direction) == tracing.thread[next]
  claim tracing.pass_at(at)
    == pass_of(tracing.board, tracing.thread[at], layout.is_vertical(direction))
  claim layout.is_vertical(direction)
    == layout.is_vertical(grid.heading(tracing.thread[next], tracing.thread[at]))
}

proof fn step_has_link(tracing: Tracing, at: Int) {
  require tracing.is_valid(), 0 <= at < tracing.thread.size - 1

  spec link = tracing.link_at(at, at + 1)
  claim 0 <= link < tracing.links.size
  claim layout.joins(tracing.links[link], tracing.pass_at(at), tracing.pass_at(at + 1))
  claim tracing.course().is_step(at)

  place_has_pass(tracing, at)
  place_has_pass(tracing, at + 1)
  step_has_axis(tracing, at, at + 1)
  step_has_axis(tracing, at + 1, at)
  direction = grid.heading(tracing.thread[at], tracing.thread[at + 1])
  prove layout.is_linked(
    tracing.board,
    tracing.passes,
    tracing.links,
    layout.all_turns,
    tracing.pass_at(at),
    direction,
  )
  prove layout.joins(tracing.links[link], tracing.pass_at(at), tracing.pass_at(at + 1))
  prove layout.is_blank(tracing.passes, tracing.links[link])
  prove layout.is_pass_of(tracing.board, tracing.pass_at(at), tracing.passes[tracing.pass_at(at)])
  prove layout.is_pass_of(
    tracing.board,
    tracing.pass_at(at + 1),
    tracing.passes[tracing.pass_at(at + 1)],
  )
}

pub proof fn course_is_valid(tracing: Tracing) {
  require tracing.is_valid()
  claim tracing.course().is_valid()
  claim tracing.passes.size == tracing.thread.size

  prove every at in 0..tracing.thread.size - 1 { tracing.course().is_step(at) } by {
    step_has_link(tracing, at)
  }

  counts_match(tracing, _ => true)
}

// As many places pass a test as their passes do.
proof fn counts_match(tracing: Tracing, is_counted: fn(Int) -> Bool) {
  require tracing.is_valid()
  claim range_list(0, tracing.passes.size).count(is_counted)
    == range_list(0, tracing.thread.size).count(at => is_counted(tracing.pass_at(at)))

  prove every at in 0..tracing.thread.size {
    0 <= tracing.pass_at(at) < tracing.passes.size and tracing.place_of(tracing.pass_at(at)) == at
  } by {
    place_has_pass(tracing, at)
  }

  prove every id in 0..tracing.passes.size {
    0 <= tracing.place_of(id) < tracing.thread.size and tracing.pass_at(tracing.place_of(id)) == id
  }

  count_fits(
    tracing.passes.size,
    is_counted,
    tracing.thread.size,
    at => is_counted(tracing.pass_at(at)),
    id => tracing.place_of(id),
  )
  count_fits(
    tracing.thread.size,
    at => is_counted(tracing.pass_at(at)),
    tracing.passes.size,
    is_counted,
    at => tracing.pass_at(at),
  )
}

proof fn count_splits(size: Int, is_counted: fn(Int) -> Bool, is_first: fn(Int) -> Bool) {
  claim range_list(0, size).count(is_counted)
    == range_list(0, size).count(i => is_counted(i) and is_first(i))
      + range_list(0, size).count(i => is_counted(i) and not is_first(i))

  if size > 0 { count_splits(size - 1, is_counted, is_first) }
}

// If each number that passes one test has a different partner that passes another, there are at
// least as many of those.
pub proof fn count_fits(
  size: Int,
  is_counted: fn(Int) -> Bool,
  room: Int,
  is_partner: fn(Int) -> Bool,
  partner: fn(Int) -> Int,
) {
  require every i in 0..size {
    if is_counted(i) { 0 <= partner(i) < room and is_partner(partner(i)) }
  }

  require every j in 0..size {
    every i in 0..j {
      if is_counted(i) and is_counted(j) { partner(i) != partner(j) }
    }
  }

  claim range_list(0, size).count(is_counted) <= range_list(0, room).count(is_partner)

  counted = range_list(0, size).filter(is_counted)
  partners = range_list(0, room).filter(is_partner)
  prove every j in 0..counted.size {
    every i in 0..j { counted[i] < counted[j] }
  }

  prove every i in counted { partners.has(partner(i)) } by {
    prove range_list(0, room)[partner(i)] == partner(i)
  }

  pigeonhole(counted, partner, partners)
}

// A pass needs just the links to the places before and after its own.
pub proof fn needs_are_met(tracing: Tracing, id: Int) {
  require tracing.is_valid(), 0 <= id < tracing.passes.size

  claim tracing.passes[id].needed == tracing.course().exits_taken(tracing.passes[id])

  (board, thread) = (tracing.board, tracing.thread)
  (at, last) = (tracing.place_of(id), thread.size - 1)
  pass_has_place(tracing, id)
  course_is_valid(tracing)
  solution.only_holes_repeat(board, thread, at, last)
  prove layout.is_pass_of(board, id, tracing.passes[id])
  prove tracing.course().place[id] == at
  if at > 0 { step_has_link(tracing, at - 1) }
  traced = tracing.course()
  prove if at > 0 { traced.lists(id, traced.steps[at - 1]) }
  prove if at < last { traced.lists(id, traced.steps[at]) }
  course.steps_at(traced, id)
}

pub proof fn holes_are_crossed(tracing: Tracing) {
  require tracing.is_valid()
  claim layout.crosses_holes(tracing.board, tracing.course().is_above)

  prove every spot: Spot {
    if tracing.board.squares[spot] is :hole(_) {
      tracing.course().is_above.get(pass_of(tracing.board, spot, false))
        != tracing.course().is_above.get(pass_of(tracing.board, spot, true))
    }
  } by {
    pass_has_place(tracing, pass_of(tracing.board, spot, false))
    pass_has_place(tracing, pass_of(tracing.board, spot, true))
  }
}

// The other pass of the same hole.
spec fn Tracing.twin(self, id: Int) -> Int {
  pass = @passes.get(id) else return id
  pass_of(@board, pass.spot, id == pass_of(@board, pass.spot, false))
}

proof fn twin_is_opposite(tracing: Tracing, id: Int) {
  require tracing.is_valid(), 0 <= id < tracing.passes.size, tracing.passes[id].is_hole

  spec twin = tracing.twin(id)
  claim 0 <= twin < tracing.passes.size and tracing.twin(twin) == id
  claim tracing.passes[twin].is_hole and tracing.passes[twin].sock == tracing.passes[id].sock
  claim tracing.is_above(twin) != tracing.is_above(id)

  spot = tracing.passes[id].spot
  prove layout.is_pass_of(tracing.board, id, tracing.passes[id])
  prove 0 <= twin < tracing.passes.size and tracing.passes[twin].spot == spot
}

proof fn holes_count_once(tracing: Tracing, sock: SockId) {
  require tracing.is_valid()

  spec traced = tracing.course()
  spec size = tracing.passes.size
  claim traced.hole_passes(sock, size)
    == 2 * range_list(0, size).count(id => traced.is_in(id, sock, true) and tracing.is_above(id))

  prove every id in 0..size {
    if traced.is_in(id, sock, true) {
      twin = tracing.twin(id)
      traced.is_in(twin, sock, true)
        and tracing.twin(twin) == id
        and tracing.is_above(twin) != tracing.is_above(id)
    }
  } by {
    twin_is_opposite(tracing, id)
  }

  count_splits(size, id => traced.is_in(id, sock, true), id => tracing.is_above(id))
  count_fits(
    size,
    id => traced.is_in(id, sock, true) and tracing.is_above(id),
    size,
    id => traced.is_in(id, sock, true) and not tracing.is_above(id),
    id => tracing.twin(id),
  )
  count_fits(
    size,
    id => traced.is_in(id, sock, true) and not tracing.is_above(id),
    size,
    id => traced.is_in(id, sock, true) and tracing.is_above(id),
    id => tracing.twin(id),
  )
}

spec fn Tracing.is_on_top(self, sock: SockId, id: Int) -> Bool {
  0 <= id < @passes.size and @passes[id].sock == sock and @is_above(id)
}

proof fn counts_agree(tracing: Tracing, sock: SockId) {
  require tracing.is_valid()

  spec traced = tracing.course()
  spec size = tracing.passes.size
  claim solution.on_top(tracing.board, tracing.thread, sock, tracing.thread.size)
    == traced.plain_on_top(sock, size) + traced.hole_passes(sock, size) / 2

  holes_count_once(tracing, sock)
  counts_match(tracing, id => tracing.is_on_top(sock, id))
  prove every at in 0..tracing.thread.size {
    tracing.is_on_top(sock, tracing.pass_at(at))
      == solution.is_on_top(tracing.board, tracing.thread, sock, at)
  } by {
    place_has_pass(tracing, at)
    prove layout.is_pass_of(tracing.board, tracing.pass_at(at), tracing.passes[tracing.pass_at(at)])
  }

  prove solution.on_top(tracing.board, tracing.thread, sock, tracing.thread.size)
    == range_list(0, size).count(id => tracing.is_on_top(sock, id))
  prove range_list(0, size).count(id => tracing.is_on_top(sock, id))
    == traced.plain_on_top(sock, size)
      + range_list(0, size).count(id => traced.is_in(id, sock, true) and tracing.is_above(id))
}

pub proof fn demands_are_met(tracing: Tracing) {
  require tracing.is_valid()
  claim tracing.course().meets(tracing.board.demands)

  prove every demand in tracing.board.demands { tracing.course().meets([demand]) } by {
    counts_agree(tracing, demand.sock)
  }
}

// The course uses a link just when the thread steps between that link's squares.
pub proof fn uses_what_the_thread_does(tracing: Tracing, id: Int) {
  require tracing.is_valid(), 0 <= id < tracing.links.size

  spec link = tracing.links[id]
  claim tracing.course().uses(id) == solution.steps_between(
    tracing.thread,
    tracing.passes[link.from].spot,
    tracing.passes[link.to].spot,
  )

  (from, to) = (tracing.passes[link.from].spot, tracing.passes[link.to].spot)
  prove every at in 0..tracing.thread.size - 1 {
    (tracing.course().steps[at] == id) == solution.is_step_between(tracing.thread, at, from, to)
  } by {
    step_has_link(tracing, at)
    place_has_pass(tracing, at)
    place_has_pass(tracing, at + 1)
    step_has_axis(tracing, at, at + 1)
    layout.link_is_found(tracing.board, tracing.passes, tracing.links, id, link.from)
    layout.link_is_found(tracing.board, tracing.passes, tracing.links, id, link.to)
  }
}
