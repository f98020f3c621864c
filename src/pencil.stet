// What a person has worked out so far: where the thread goes, where it can't, and what follows
// about its sides.
import ./board { Board, SockId }
import ./course { Course }
import ./grid { Direction, Spot }
import ./layout
import ./rules { Side }
import ./solution
import ./ties { Ties }
import ./tracing {
  Tracing, course_is_valid, demands_are_met, holes_are_crossed, needs_are_met, place_has_pass,
  uses_what_the_thread_does,
}

part proofs/pencil

pub type PassId = Size
pub type LinkId = Size

// One trip of the thread through a square. A hole has two, one across and one down.
pub data Pass {
  spot: Spot,
  sock: SockId?,
  is_hole: Bool,
  needed: Int,    // How many more of its links the thread has to use.
  open: Int = 0,  // How many of its links are undecided.
  links: [LinkId?; 4] = [none; 4],
}

pub type Mark = open | thread | ruled_out

// A place where the thread could step between two squares. It's a seam if their socks differ.
pub data Link { from: PassId, to: PassId, is_seam: Bool, mark: Mark = :open }

pub type Pencil {
  pub readonly passes: List<Pass>,
  pub readonly links: List<Link> = [],
  pub readonly open_links: Int = 0,
  // Passes whose sides depend on each other, by way of thread or of holes.
  pub readonly sides: Ties,
  // Passes on one stretch: a run of thread that stays inside one sock.
  pub readonly stretches: Ties,
  // Passes on one piece of thread. The needle and the knot start out tied, so that reaching the
  // knot too soon counts as closing a loop.
  pieces: Ties,
  links_to_draw: Int,
  pub readonly needle: PassId,
  // Passes whose links have changed since `next_changed` last returned them.
  changed: List<PassId>,
}

// The thread takes every step that's been drawn, and none that's been ruled out.
pub spec fn Pencil.is_true_of(self, thread: [Spot]) -> Bool {
  every link in @links { @mark_is_true(thread, link) }
}

spec fn Pencil.mark_is_true(self, thread: [Spot], link: Link) -> Bool {
  link.from < @passes.size
    and link.to < @passes.size
    and (link.mark is :open
      or (link.mark is :thread)
        == solution.steps_between(thread, @passes[link.from].spot, @passes[link.to].spot))
}

pub spec fn Pencil.has_ruled_out(self, id: LinkId) -> Bool {
  id < @links.size and @links[id].mark is :ruled_out
}

pub spec fn Pencil.is_blank(self, board: Board) -> Bool {
  layout.is_laid_out(board, @passes, @links, layout.all_turns) and @has_first_ties(board)
}

// Everything that's been marked or worked out is true of this course.
pub spec fn Pencil.fits(self, course: Course) -> Bool {
  course.is_valid()
    and @has_layout_of(course)
    and @marks_fit(course)
    and (every pass in @passes { @counts_fit(course, pass) })
    and @sides_fit(course)
    and @pieces_fit(course)
}

pub spec fn Pencil.is_as_true_as(self, earlier: Pencil) -> Bool {
  every course: Course {
    if earlier.fits(course) { @fits(course) }
  }
}

pub fn Pencil.new(board: Board) -> Pencil {
  claim result.is_blank(board)

  // Each square's pass for a thread that goes across, and down. They differ only at a hole.
  var across: [PassId; grid.area] = [0; grid.area], down: [PassId; grid.area] = [0; grid.area]
  var passes = List<Pass>()
  for spot in 0..grid.area {
    invariant layout.are_passes_of(board, passes, spot)
    invariant every pass in passes {
      every slot in 0..4 { pass.links[slot] is none }
    }

    invariant every each: Spot {
      if each < spot and board.squares[each] is not :paper {
        across[each] == layout.pass_of(board, each, false)
          and down[each] == layout.pass_of(board, each, true)
      }
    }

    square = board.squares[spot]
    needed = if spot == board.needle or spot == board.knot { 1 } else { 2 }
    across[spot] = passes.size
    for _ in 0..square.passes() {
      down[spot] = passes.size
      passes.push(Pass { spot, sock: square.sock(), is_hole: square is :hole(_), needed })
    }
  }

  count = passes.size
  var pencil = Pencil {
    passes,
    sides: Ties(count),
    stretches: Ties(count),
    pieces: Ties(count),
    links_to_draw: count - 1,
    needle: across[board.needle],
    changed: List.filled_by(count, pass => pass),
  }

  pencil.pieces.tie(across[board.needle], across[board.knot])
  for spot in 0..grid.area {
    invariant layout.is_laid_out(board, pencil.passes, pencil.links, 2 * spot)
    invariant pencil.has_first_ties(board)

    proof layout.skips_turn(board, pencil.passes, pencil.links, spot, :right)

    if board.squares[spot] is :paper { continue }
    if board.squares[spot] is :hole(_) {
      pencil.sides.tie(across[spot], down[spot], opposite: true)
    }

    if board.next(spot, :right) is some(next) {
      pencil.add_link(across[spot], :right, across[next])
    }

    proof layout.skips_turn(board, pencil.passes, pencil.links, spot, :down)
    if board.next(spot, :down) is some(next) { pencil.add_link(down[spot], :down, down[next]) }
  }

  pencil
}

fn Pencil.add_link(edit self, from: PassId, direction: Direction, to: PassId) {
  claim identical(self, Pencil {
    ..old self,
    passes: @passes,
    links: @links,
    open_links: @open_links,
  })

  claim every board: Board, spot: Spot, next: Spot {
    if layout.is_turn(board, old @passes, old @links, spot, direction, next)
        and from == layout.pass_of(board, spot, layout.is_vertical(direction))
        and to == layout.pass_of(board, next, layout.is_vertical(direction)) {
      layout.is_laid_out(board, @passes, @links, layout.turn_of(spot, direction) + 1)
    }
  } by {
    layout.takes_turn(board, old @passes, old @links, spot, direction, next, @passes, @links)
  }

  @passes[from].links[Int(direction)] = @links.size
  @passes[to].links[Int(grid.opposite(direction))] = @links.size
  @passes[from].open += 1
  @passes[to].open += 1
  @open_links += 1
  @links.push(Link { from, to, is_seam: @passes[from].sock != @passes[to].sock })
}

pub fn Pencil.draw(edit self, id: LinkId) {
  claim @links == (old @links).with_item_at(id, Link { ..(old @links)[id], mark: :thread })
  claim every course: Course {
    if (old self).fits(course) and course.uses(id) { @fits(course) }
  } by {
    marking_fits(old self, self, course, id, :thread)
    prove course.is_step(course.step_of(id))
  }

  link = @links[id]
  @decide(id, :thread)
  @passes[link.from].needed -= 1
  @passes[link.to].needed -= 1
  @links_to_draw -= 1
  @pieces.tie(link.from, link.to)
  @sides.tie(link.from, link.to, opposite: link.is_seam)
  if not link.is_seam { @stretches.tie(link.from, link.to) }
}

pub fn Pencil.set_side(edit self, pass: PassId, side: Side) {
  claim every course: Course {
    if (old self).fits(course) and course.is_above.get(pass) == (side is :above) { @fits(course) }
  }

  @sides.tie(pass, @needle, opposite: side is :above)
}

pub fn Pencil.tie_sides(edit self, a: PassId, b: PassId, opposite: Bool) {
  claim every course: Course {
    if (old self).fits(course) and (course.is_above.get(a) != course.is_above.get(b)) == opposite {
      @fits(course)
    }
  }

  @sides.tie(a, b, opposite)
}

pub fn Pencil.rule_out(edit self, id: LinkId) {
  claim @links == (old @links).with_item_at(id, Link { ..(old @links)[id], mark: :ruled_out })
  claim every course: Course {
    if (old self).fits(course) and not course.uses(id) { @fits(course) }
  }

  @decide(id, :ruled_out)
  proof ruling_out_fits(old self, self, id)
}

fn Pencil.decide(edit self, id: LinkId, mark: Mark) {
  require @links[id].mark is :open
  claim is_marked(old self, self, id, mark, 0) or mark is :open
  claim identical(self, Pencil {
    ..old self,
    passes: @passes,
    links: @links,
    open_links: @open_links,
    changed: @changed,
  })

  @links[id].mark = mark
  @open_links -= 1
  for pass in [@links[id].from, @links[id].to] {
    @passes[pass].open -= 1
    @changed.push(pass)
  }
}

pub fn Pencil.next_changed(edit self) -> PassId? {
  claim every course: Course {
    if (old self).fits(course) { @fits(course) }
  }

  @changed.pop()
}

// A pass's links that have this mark.
pub fn Pencil.exits(self, pass: PassId, mark: Mark) -> List<LinkId> {
  @passes[pass].links.filter_map(slot => slot).filter(id => @links[id].mark == mark)
}

pub fn Pencil.link_between(self, a: Spot, b: Spot) -> LinkId {
  @links.find_where(link => {
    ends = (@passes[link.from].spot, @passes[link.to].spot)
    ends == (a, b) or ends == (b, a)
  }) else panic("the squares are neighbors in the pile")
}

pub fn Pencil.is_finished(self) -> Bool { @open_links == 0 }

pub fn Pencil.would_close_loop(self, link: Link) -> Bool {
  claim every course: Course, id: LinkId {
    if result and @fits(course) and @is_open(id) and @links[id] == link { not course.uses(id) }
  } by {
    // This says why a link within one piece can only be the last to be drawn.
    if course.uses(id) { loop_is_unused(self, course, id) }
  }

  @links_to_draw > 1 and @pieces.are_tied(link.from, link.to)
}

pub fn Pencil.is_on_needle_or_knot_thread(self, pass: PassId) -> Bool {
  @pieces.are_tied(pass, @needle)
}

// Whether the sides at this link's ends are tied in a way that drawing it would contradict.
pub fn Pencil.would_clash(self, link: Link) -> Bool {
  claim every course: Course, id: LinkId {
    if result and @fits(course) and @links.get(id) == link { not course.uses(id) }
  }

  @sides.are_opposite(link.from, link.to) == not link.is_seam
}

pub fn Pencil.side(self, pass: PassId) -> Side? {
  claim every course: Course {
    if @fits(course) and result is some(side) { course.is_above.get(pass) == (side is :above) }
  }

  if try @sides.are_opposite(pass, @needle) { :above } else { :beneath }
}

// Follows the pencilled thread from the needle, as far as it goes. On a board with no solution,
// the marks can contradict each other and lead into a loop, so this counts its passes.
pub fn Pencil.thread(self) -> List<Spot> {
  var thread = List<Spot>(), pass = @needle, came_by: LinkId? = none
  for _ in 0..@passes.size {
    thread.push(@passes[pass].spot)
    onward = @passes[pass].links.first_where(slot => {
      slot is some(id) and slot != came_by and @links[id].mark is :thread
    })

    some(some(id)) = onward else return thread
    came_by = id
    pass = @links[id].far_end(pass)
  }

  thread
}

pub fn Link.far_end(self, pass: PassId) -> PassId {
  if pass == @from { @to } else { @from }
}
