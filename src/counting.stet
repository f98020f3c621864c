// The deductions that come from a sock's demand. Each settles one pass's side, and returns it.
import ./board { Demand }
import ./course { Course }
import ./pencil { PassId, Pencil }
import ./ties { Ties }

part proofs/counting

// Squares of one sock whose sides aren't known, but will all be settled together. The counts are
// how many of them go on top if `first` is above, and if it's beneath.
pub data Group { first: PassId, if_above: Int = 0, if_beneath: Int = 0 }

// How many more squares a sock wants on top, and the groups that they have to come from.
pub data Shortfall { wanted: Int, groups: List<Group> }

pub fn shortfall(pencil: Pencil, demand: Demand, grouped_by: Ties) -> Shortfall {
  claim every group in result.groups { group.is_counted(pencil, grouped_by) }
  claim every course: Course {
    if pencil.fits(course) and course.meets([demand]) and grouped_by.hold_for(course.is_above) {
      result.wanted == total_on_top(result.groups, course.is_above)
    }
  }

  var wanted = demand.on_top, hole_passes = 0, groups = List<Group>()
  for id, pass in pencil.passes {
    invariant every group in groups { group.is_counted(pencil, grouped_by) }
    invariant every course: Course {
      if pencil.fits(course) and grouped_by.hold_for(course.is_above) {
        hole_passes == course.hole_passes(demand.sock, id)
          and demand.on_top - wanted + total_on_top(groups, course.is_above)
            == course.plain_on_top(demand.sock, id)
      }
    }

    if pass.sock != demand.sock { continue }
    if pass.is_hole {
      hole_passes += 1
    } else if pencil.side(id) is some(side) {
      if side is :above { wanted -= 1 }
    } else if edit groups.first_where(each => grouped_by.are_tied(each.first, id)) is some(group) {
      if grouped_by.are_opposite(group.first, id) == true {
        group.if_beneath += 1
      } else {
        group.if_above += 1
      }
    } else {
      groups.push(Group { first: id, if_above: 1 })
    }
  }

  // Whichever way a hole is crossed, one of its two passes is on top.
  Shortfall { wanted: wanted - hole_passes / 2, groups }
}

// A stretch that would overshoot the demand is beneath, and one that it can't do without is above.
pub fn tally(edit pencil: Pencil, demands: [Demand]) -> PassId? {
  claim every course: Course {
    if (old pencil).fits(course) and course.meets(demands) { pencil.fits(course) }
  }

  for demand in demands {
    left = shortfall(pencil, demand, pencil.stretches)
    spare = left.groups.sum(stretch => stretch.if_above) - left.wanted
    stretch = left.groups.first_where(each => each.if_above > min(left.wanted, spare)) else continue
    proof share_is_bounded(left.groups, stretch)
    pencil.set_side(stretch.first, if stretch.if_above > left.wanted { :beneath } else { :above })
    return stretch.first
  }

  none
}

// A group lies one way if no choice of sides for the others would otherwise add up to the demand.
pub fn sums(edit pencil: Pencil, demands: [Demand]) -> PassId? {
  claim every course: Course {
    if (old pencil).fits(course) and course.meets(demands) { pencil.fits(course) }
  }

  for demand in demands {
    left = shortfall(pencil, demand, pencil.sides)
    for at, group in left.groups {
      others = totals_without(left.groups, at)
      can_be_above = others.has(left.wanted - group.if_above)
      if can_be_above == others.has(left.wanted - group.if_beneath) { continue }

      pencil.set_side(group.first, if can_be_above { :above } else { :beneath })
      return group.first
    }
  }

  none
}

// A set of small totals, with one bit for each. A sock has far fewer than 64 squares.
type Totals { bits: u64 }

fn Totals.has(self, total: Int) -> Bool {
  claim result == @includes(total)

  0 <= total < 64 and ((@bits >> total) & 1) == 1
}

// Returns every total that the groups can put on top, leaving out the one at `skipped`.
fn totals_without(groups: [Group], skipped: Int) -> Totals {
  claim every is_above: List<Bool> {
    if 0 <= skipped < groups.size {
      result.includes(total_on_top(groups, is_above) - groups[skipped].on_top(is_above))
    }
  }

  var bits: u64 = 1
  for at, group in groups {
    invariant every is_above: List<Bool> {
      left_out = if 0 <= skipped < at { groups[skipped].on_top(is_above) } else { 0 }
      Totals { bits }.includes(total_on_top(groups[..at], is_above) - left_out)
    }

    if at == skipped { continue }
    proof shifts_totals(bits, group.if_above, group.if_beneath)
    bits = (bits << group.if_above) | (bits << group.if_beneath)
  }

  Totals { bits }
}

test "a group adds one of its two counts to each total" {
  groups = [
    Group { first: 0, if_above: 2 },
    Group { first: 1, if_above: 4, if_beneath: 1 },
    Group { first: 2, if_above: 9 },
  ]
  total = each(-1..20)
  expect totals_without(groups, 2).has(total) == [1, 3, 4, 6].has(total)
}
