// Groups of items that are tied together, each to the same side as its leader or to the other. It's
// a union-find that also tracks parity.

type Entry { parent: Size, is_flipped: Bool = false, members: Int = 1 }

pub type Ties { entries: List<Entry> }

// Where an item stands: its group's leader, and whether it's on the other side from that leader.
pub data Standing { leader: Size, is_flipped: Bool }

// Every tie is true of these sides, which has one for each item.
pub spec fn Ties.hold_for(self, sides: [Bool]) -> Bool {
  sides.size == @entries.size and every item, entry in @entries {
    entry.parent < sides.size and (sides[item] != sides[entry.parent]) == entry.is_flipped
  }
}

// No two items have been tied as opposites.
pub spec fn Ties.are_level(self) -> Bool {
  every entry in @entries { not entry.is_flipped }
}

pub fn Ties.new(count: Size) -> Ties {
  claim result.are_level()
  claim every sides: List<Bool> {
    if sides.size == count { result.hold_for(sides) }
  }

  Ties { entries: List.filled_by(count, item => Entry { parent: item }) }
}

pub fn Ties.standing(self, item: Size) -> Standing {
  claim if @are_level() { not result.is_flipped }
  claim every sides: List<Bool> {
    if @hold_for(sides) {
      item < sides.size
        and result.leader < sides.size
        and (sides[item] != sides[result.leader]) == result.is_flipped
    }
  }

  var leader = item, is_flipped = false
  while @entries[leader].parent != leader {
    invariant item == leader or item < @entries.size

    is_flipped = is_flipped != @entries[leader].is_flipped
    leader = @entries[leader].parent
  }

  Standing { leader, is_flipped }
}

// Returns whether two items are on opposite sides, or none if nothing ties them.
pub fn Ties.are_opposite(self, a: Size, b: Size) -> Bool? {
  claim if @are_level() { result != true }
  claim every sides: List<Bool> {
    if @hold_for(sides) and result is some(opposite) {
      a < sides.size and b < sides.size and (sides[a] != sides[b]) == opposite
    }
  }

  first = @standing(a)
  second = @standing(b)
  if first.leader == second.leader { first.is_flipped != second.is_flipped } else { none }
}

pub fn Ties.are_tied(self, a: Size, b: Size) -> Bool { @are_opposite(a, b) is not none }

// Ties two items, unless they're tied already.
pub fn Ties.tie(edit self, a: Size, b: Size, opposite: Bool = false) {
  claim if (old self).are_level() and not opposite { @are_level() }
  claim every sides: List<Bool> {
    if (old self).hold_for(sides) and (sides.get(a) != sides.get(b)) == opposite {
      @hold_for(sides)
    }
  }

  var large = @standing(a), small = @standing(b)
  if large.leader == small.leader { return }
  if @entries[large.leader].members < @entries[small.leader].members {
    swap(edit large, edit small)
  }

  @entries[large.leader].members += @entries[small.leader].members
  @entries[small.leader].parent = large.leader
  @entries[small.leader].is_flipped = opposite != (large.is_flipped != small.is_flipped)
}

test "the opposite of an opposite is the same side" {
  var ties = Ties(5)
  ties.tie(0, 1, opposite: true)
  ties.tie(2, 3, opposite: true)
  expect ties.are_opposite(0, 3) is none

  ties.tie(1, 3)
  expect ties.are_opposite(0, 2) == false and ties.are_opposite(0, 3) == true
  expect not ties.are_tied(0, 4)
}
