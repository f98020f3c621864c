// What the proofs about the deductions need besides the claims.
part of deduce

spec fn is_true(course: Course, pass: PassId, standing: Standing) -> Bool {
  (course.is_above.get(pass) != course.is_above.get(standing.leader)) == standing.is_flipped
}

// How many of a pass's first `count` exits are undecided, but not on the course.
spec fn spare_exits(pencil: Pencil, course: Course, pass: Pass, count: Int) -> Int {
  if not (0 < count <= 4) { return 0 }
  slot = pass.links[count - 1]
  spare_exits(pencil, course, pass, count - 1)
    + Int(pencil.offers(slot))
    - Int(pencil.owes(course, slot))
}
