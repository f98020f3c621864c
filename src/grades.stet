// The ladder of deductions, and the grade that each one earns a puzzle.

pub table Grade | title: Str {
  routine       | "ROUTINE"
  awkward       | "AWKWARD"
  troubling     | "TROUBLING"
  grave         | "GRAVE"
}

// Easiest first.
pub table Technique | grade: Grade {
  exits             | :routine
  loops             | :routine
  sides             | :routine
  tally             | :awkward
  rivals            | :troubling
  sums              | :grave
  forks             | :grave
}

// From 1 to 4, as it's printed.
pub fn Grade.number(self) -> Int { Int(self) + 1 }

pub fn Grade.allows(self, technique: Technique) -> Bool { Int(technique.grade) <= Int(self) }

// The solver tries the techniques in order, so no grade may come after a harder one.
claim every a: Technique, b: Technique { Int(a) > Int(b) or Int(a.grade) <= Int(b.grade) }
