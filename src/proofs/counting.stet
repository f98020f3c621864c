// Why the groups' true sides add up to what a sock still wants.
part of counting

spec fn Group.is_counted(self, pencil: Pencil, grouped_by: Ties) -> Bool {
  @first < pencil.passes.size
    and @if_above >= 0
    and @if_beneath >= 0
    and if grouped_by.are_level() { @if_beneath == 0 }
}

spec fn Group.on_top(self, is_above: [Bool]) -> Int {
  if is_above.get(@first) == true { @if_above } else { @if_beneath }
}

spec fn total_on_top(groups: [Group], is_above: [Bool]) -> Int {
  groups.sum(group => group.on_top(is_above))
}

// A stretch's share of the total is no more than the total, and the same goes for what it leaves
// out.
proof fn share_is_bounded(stretches: [Group], stretch: Group) {
  require stretches.has(stretch)
  claim every is_above: List<Bool> {
    if every each in stretches { each.if_above >= 0 and each.if_beneath == 0 } {
      total = total_on_top(stretches, is_above)
      stretch.on_top(is_above) <= total
        and stretch.if_above - stretch.on_top(is_above)
          <= stretches.sum(each => each.if_above) - total
    }
  }
}

spec fn Totals.includes(self, total: Int) -> Bool {
  0 <= total < 64 and ((@bits >> total) & 1) == 1
}

proof fn shifts_totals(bits: u64, a: Int, b: Int) {
  claim every total: Int {
    if 0 <= a < 64
        and 0 <= b < 64
        and (bits << a) < (1 << 64)
        and (bits << b) < (1 << 64)
        and Totals { bits }.includes(total) {
      shifted = Totals { bits: (bits <<% a) | (bits <<% b) }
      shifted.includes(total + a) and shifted.includes(total + b)
    }
  }
}
