// A slow, plain model of the seven techniques. It takes a pencil's layout of passes and links, and
// none of its bookkeeping, and lists everything that a technique could conclude.
import ./board { Board, Demand }
import ./grades { Technique }
import ./pencil { Link, LinkId, Mark, Pass, PassId, Pencil }

pub type Conclusion =
  | marks(List<LinkId>, Mark)
  | tie(PassId, PassId, Bool)  // Whether the two are on opposite sides.

// Passes in groups, each of which has a number. Flipped passes are opposite to the rest of theirs.
data Grouping { group: List<Int>, is_flipped: List<Bool> }

fn Grouping.new(count: Size) -> Grouping {
  Grouping { group: List.filled_by(count, id => id), is_flipped: List.filled(count, false) }
}

fn Grouping.are_opposite(self, a: PassId, b: PassId) -> Bool? {
  if @group[a] == @group[b] { @is_flipped[a] != @is_flipped[b] } else { none }
}

fn Grouping.join(edit self, a: PassId, b: PassId, opposite: Bool = false) {
  (kept, absorbed) = (@group[a], @group[b])
  if kept == absorbed { return }
  turns_over = (@is_flipped[a] != @is_flipped[b]) != opposite
  for id in 0..@group.size {
    if @group[id] != absorbed { continue }
    @group[id] = kept
    @is_flipped[id] = @is_flipped[id] != turns_over
  }
}

pub type Reasoner {
  passes: List<Pass>,
  links: List<Link>,
  demands: List<Demand>,
  needle: PassId,
  knot: PassId,
  pieces: Grouping,
  runs: Grouping,
  sides: Grouping,
}

pub fn Reasoner.new(board: Board) -> Reasoner {
  blank = Pencil(board)
  count = blank.passes.size
  var sides = Grouping(count)
  for id in 1..count {
    if blank.passes[id].spot == blank.passes[id - 1].spot { sides.join(id - 1, id, opposite: true) }
  }

  Reasoner {
    passes: blank.passes,
    links: blank.links,
    demands: board.demands,
    needle: blank.passes.find_where(pass => pass.spot == board.needle) else panic("it has one"),
    knot: blank.passes.find_where(pass => pass.spot == board.knot) else panic("it has one"),
    pieces: Grouping(count),
    runs: Grouping(count),
    sides,
  }
}

pub fn Reasoner.after(self, conclusion: Conclusion) -> Reasoner {
  var next = copy self
  match conclusion {
    :tie(a, b, opposite) => next.sides.join(a, b, opposite)
    :marks(ids, mark) => for id in ids {
      next.links[id].mark = mark
      if mark is not :thread { continue }
      link = @links[id]
      next.pieces.join(link.from, link.to)
      next.sides.join(link.from, link.to, opposite: @switches(link))
      if not @switches(link) { next.runs.join(link.from, link.to) }
    }
  }

  next
}

// Whether the pencil has the same marks, and knows just as much about sides.
pub fn Reasoner.knows_the_same_as(self, pencil: Pencil) -> Bool {
  @links == pencil.links and every id in 0..@passes.size {
    standing = pencil.sides.standing(id)
    @sides.are_opposite(id, standing.leader) == standing.is_flipped
      and pencil.sides.are_tied(id, @sides.group[id])
  }
}

// Whether the two know just as much about sides.
pub fn Reasoner.has_the_sides_of(self, other: Reasoner) -> Bool {
  every id in 0..@passes.size {
    [@sides.group[id], other.sides.group[id]].all(leader => {
      @sides.are_opposite(id, leader) == other.sides.are_opposite(id, leader)
    })
  }
}

pub fn Reasoner.conclusions(self, technique: Technique) -> List<Conclusion> {
  match technique {
    :exits => @ids().filter_map(id => @count_exits(id))
    :loops => @rule_out(link => @closes_loop(link))
    :sides => @rule_out(link => @clashes(link) and @is_above(link.from) is not none)
    :tally => @demands.flat_map(demand => @tally(demand))
    :rivals => @rule_out(link => @clashes(link))
    :sums => @demands.flat_map(demand => @sums(demand))
    :forks => @ids().flat_map(id => @forks(id))
  }
}

fn Reasoner.ids(self) -> List<PassId> { List.filled_by(@passes.size, id => id) }

fn Reasoner.switches(self, link: Link) -> Bool { @passes[link.from].sock != @passes[link.to].sock }

fn Reasoner.is_above(self, id: PassId) -> Bool? { @sides.are_opposite(id, @needle) }

fn Reasoner.exits(self, id: PassId, mark: Mark) -> List<LinkId> {
  @passes[id].links.filter_map(slot => slot).filter(link => @links[link].mark == mark)
}

fn Reasoner.ends_wanted(self, id: PassId) -> Int {
  (if id == @needle or id == @knot { 1 } else { 2 }) - @exits(id, :thread).size
}

fn Reasoner.count_exits(self, id: PassId) -> Conclusion? {
  open = @exits(id, :open)
  if open.is_empty() { return none }
  if @ends_wanted(id) == 0 { return :marks(open, :ruled_out) }
  if @ends_wanted(id) == open.size { :marks(open, :thread) } else { none }
}

fn Reasoner.rule_out(self, is_impossible: fn(Link) -> Bool) -> List<Conclusion> {
  var found = List<Conclusion>()
  for id, link in @links {
    if link.mark is :open and is_impossible(link) { found.push(:marks([id], :ruled_out)) }
  }

  found
}

fn Reasoner.closes_loop(self, link: Link) -> Bool {
  (from, to) = (@pieces.group[link.from], @pieces.group[link.to])
  ends = [@pieces.group[@needle], @pieces.group[@knot]]
  are_squares_left = not @pieces.group.all(piece => ends.has(piece))
  are_squares_left and (from == to or (ends.has(from) and ends.has(to)))
}

fn Reasoner.clashes(self, link: Link) -> Bool {
  @sides.are_opposite(link.from, link.to) is some(opposite) and opposite != @switches(link)
}

// Returns how many more squares a sock wants on top, and its squares whose sides aren't known.
fn Reasoner.outstanding(self, demand: Demand) -> (Int, List<PassId>) {
  own = @ids().filter(id => @passes[id].sock == demand.sock)
  holes = Set.of(own.filter(id => @passes[id].is_hole).map(id => @passes[id].spot))
  plain = own.filter(id => not @passes[id].is_hole)
  wanted = demand.on_top - holes.size - plain.count(id => @is_above(id) == true)
  (wanted, plain.filter(id => @is_above(id) is none))
}

fn Reasoner.tally(self, demand: Demand) -> List<Conclusion> {
  (wanted, unknown) = @outstanding(demand)
  unknown.filter_map(id => {
    length = unknown.count(other => @runs.group[other] == @runs.group[id])
    if length > wanted { return Conclusion.tie(id, @needle, false) }
    if unknown.size - length < wanted { Conclusion.tie(id, @needle, true) } else { none }
  })
}

fn Reasoner.sums(self, demand: Demand) -> List<Conclusion> {
  (wanted, unknown) = @outstanding(demand)
  unknown.filter_map(id => {
    alike = unknown.count(other => @sides.are_opposite(id, other) == false)
    opposite = unknown.count(other => @sides.are_opposite(id, other) == true)
    others = unknown.filter(other => @sides.are_opposite(id, other) is none)
    can_be_above = @can_total(others, wanted - alike)
    if can_be_above == @can_total(others, wanted - opposite) { return none }
    Conclusion.tie(id, @needle, can_be_above)
  })
}

// Tries the first square both ways up, with all that turns over with it.
fn Reasoner.can_total(self, unknown: [PassId], total: Int) -> Bool {
  first = unknown.first() else return total == 0
  others = unknown.filter(other => @sides.are_opposite(first, other) is none)
  0 <= total <= unknown.size and [false, true].any(way => {
    @can_total(others, total - unknown.count(other => @sides.are_opposite(first, other) == way))
  })
}

fn Reasoner.forks(self, id: PassId) -> List<Conclusion> {
  exits = @exits(id, :open).map(link => @links[link])
  exits.filter_map(exit => {
    beyond = exit.far_end(id)
    ways_round = exits.count(other => {
      @sides.are_opposite(beyond, other.far_end(id)) != (@switches(exit) != @switches(other))
    })

    if ways_round >= @ends_wanted(id) or @sides.are_opposite(id, beyond) is not none { return none }
    Conclusion.tie(id, beyond, @switches(exit))
  })
}
