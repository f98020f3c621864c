// Puts a hint into words: what follows, and then why.
import ./board { Board }
import ./counting { Group, Shortfall }
import ./figure { letter }
import ./grid { Direction, Spot }
import ./hints { Fork, Hint }
import ./pencil { Link, PassId, Pencil }
import ./pile { Bounds }
import ./rules { Side }
import ./ties { Ties }

// Rows and columns are counted from 1, at the top left of the pile.
pub fn square_name(spot: Spot, pile: Bounds) -> Text {
  "r{grid.row(spot) - pile.top + 1}c{grid.column(spot) - pile.left + 1}"
}

// What's known just before a hint, which is all that its reason may draw on.
data Scene { board: read Board, pile: Bounds, pencil: read Pencil }

pub fn explanation(hint: Hint, board: Board, pile: Bounds) -> Text {
  scene = Scene { board, pile, pencil: hint.before }
  "{scene.what_follows(hint)} {scene.reason(hint)}"
}

fn Scene.what_follows(self, hint: Hint) -> Text {
  match hint.outcome {
    :no_step(id) => {
      link = @pencil.links[id]
      "No thread joins {@name(link.from)} and {@name(link.to)}."
    }
    :side(pass, side) => "{@name(pass)} is {side.name}."
    :tie(pass, neighbor, opposite) => "{@name(pass)} is on {relation(opposite)} {@name(neighbor)}."
  }
}

fn Scene.reason(self, hint: Hint) -> Text {
  match (hint.technique, hint.outcome, hint.fork) {
    (:loops, :no_step(id), _) => @loop_reason(@pencil.links[id])
    (:sides, :no_step(id), _) => @sides_reason(@pencil.links[id])
    (:rivals, :no_step(id), _) => rivals_reason(@pencil.links[id])
    (:tally, :side(pass, side), _) => @tally_reason(pass, side)
    (:sums, :side(pass, side), _) => @sums_reason(pass, side)
    (:forks, _, some(fork)) => @fork_reason(fork)
    else => panic("a deduction has its own kind of outcome")
  }
}

// A hole's two passes are on different sides, so its name says which is meant.
fn Scene.name(self, id: PassId) -> Text {
  pass = @pencil.passes[id]
  square = square_name(pass.spot, @pile)
  if not pass.is_hole { return square }
  if pass.links[Int(Direction.right)] is none { "{square} down" } else { "{square} across" }
}

fn relation(opposite: Bool) -> Str {
  if opposite { "the opposite side to" } else { "the same side as" }
}

// A pencil counts the needle as beneath, but its square has no side to speak of.
fn Scene.known_side(self, pass: PassId) -> Side {
  require pass != @pencil.needle

  @pencil.side(pass) else panic("the deduction rests on this side")
}

// The needle's thread and the knot's have one loose end each, so neither can close a loop.
fn Scene.loop_reason(self, link: Link) -> Text {
  if @pencil.is_on_needle_or_knot_thread(link.from) {
    "The thread from the needle would reach the knot too soon, with squares left."
  } else {
    "They are the two ends of one piece of thread, so that would close a loop."
  }
}

fn Scene.sides_reason(self, link: Link) -> Text {
  if link.from == @pencil.needle or link.to == @pencil.needle {
    wool = link.far_end(@pencil.needle)
    return "{@name(wool)} is {@known_side(wool).name}, but the thread from the needle must enter "
      + "its first sock above."
  }

  (from, to) = (@known_side(link.from), @known_side(link.to))
  known = if from == to {
    "Both are {from.name}"
  } else {
    "{@name(link.from)} is {from.name} and {@name(link.to)} is {to.name}"
  }

  "{known}, but {side_rule(link)}."
}

fn rivals_reason(link: Link) -> Text {
  known = if link.is_seam { "the same" } else { "opposite" }
  "Neither side is settled yet, but they are known to be {known}, while {side_rule(link)}."
}

fn side_rule(link: Link) -> Str {
  if link.is_seam {
    "a step into another sock switches sides"
  } else {
    "a step within one sock keeps its side"
  }
}

// Returns what this pass's sock still wants, and a sentence that says so.
fn Scene.need(self, pass: PassId, grouped_by: Ties) -> (Shortfall, Text) {
  demand = @board.demands.first_where(each => each.sock == @pencil.passes[pass].sock)
    else panic("counting needs a demand")
  left = counting.shortfall(@pencil, demand, grouped_by)
  (left, "Counting its holes, Specimen {letter(demand.sock)} needs {left.wanted} more on top.")
}

fn group_of(pass: PassId, left: Shortfall) -> Group {
  left.groups.first_where(group => group.first == pass) else panic("counting settles a first pass")
}

fn Scene.tally_reason(self, pass: PassId, side: Side) -> Text {
  (left, need) = @need(pass, @pencil.stretches)
  length = group_of(pass, left).if_above
  run = if length == 1 { "This square" } else { "This square's run" }
  others = left.groups.sum(group => group.if_above) - length
  match side {
    :beneath => "{need} {run} would add {length}, which is too many."
    :above => "{need} {run} adds {length}, and without it the rest could add only {others}."
  }
}

fn Scene.sums_reason(self, pass: PassId, side: Side) -> Text {
  (left, need) = @need(pass, @pencil.sides)
  own = group_of(pass, left)
  others = left.groups.filter(group => group.first != pass)
  (right, wrong) = match side {
    :above => (own.if_above, own.if_beneath)
    :beneath => (own.if_beneath, own.if_above)
  }

  choice = "{need} This square's group gives {right} that way up, or {wrong} turned over"
  if wrong > left.wanted { return "{choice}, which is too many." }
  if others.is_empty() { return "{choice}, and no other squares are left to count." }
  "{choice}, and the rest can't add up to {left.wanted - wrong}: {@yields(others)}."
}

// Says what each group can put on top. Lone squares are all alike, so they're only counted.
fn Scene.yields(self, groups: [Group]) -> Text {
  large = groups.filter(group => group.if_above + group.if_beneath > 1)
  var parts = List<Text>()
  for at, group in large {
    gives = if at == 0 { " group gives" } else { "" }
    otherwise = if group.if_beneath == group.if_above { "" } else { " or {group.if_beneath}" }
    parts.push("{@name(group.first)}'s{gives} {group.if_above}{otherwise}")
  }

  lone = groups.size - large.size
  if lone > 0 {
    parts.push("{lone.with_noun("lone square")} can give up to {lone}")
  }

  parts.join("; ")
}

fn Scene.fork_reason(self, fork: Fork) -> Text {
  pass = @pencil.passes[fork.pass]
  exits = fork.exits.map(id => @pencil.links[id])
  neighbors = exits.map(link => link.far_end(fork.pass))
  choice =
    "must take {pass.needed} of its {pass.open} open exits, so it takes at least one of those to "
      + "{listed(neighbors.map(neighbor => @described(neighbor)))}."
  if fork.pass == @pencil.needle {
    return "The needle, at {@name(fork.pass)}, {choice} They agree: those squares share a side, "
      + "and the thread enters its first sock above."
  }

  agreed = if @pencil.side(neighbors[0]) is some(side) {
    if exits[0].is_seam { "{side.other().name}" } else { "{side.name}" }
  } else {
    "on {relation(exits[0].is_seam)} {@name(neighbors[0])}"
  }

  "{@described(fork.pass)} {choice} They agree: each would put it {agreed}."
}

// A pass's name, with its side if that's known.
fn Scene.described(self, pass: PassId) -> Text {
  if pass == @pencil.needle { return "{@name(pass)} (the needle)" }
  if @pencil.side(pass) is some(side) { "{@name(pass)} ({side.name})" } else { @name(pass) }
}

fn listed(items: [Text]) -> Text {
  require items.size >= 2

  "{items[..items.size - 1].join(", ")} and {items[items.size - 1]}"
}
