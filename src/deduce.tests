import ./diagrams { board_of, thread_of }
import ./reasoner { Reasoner }
import ./rules
import ./search
import ./small_boards { solvable_board }

test "a hole and its corners need only their exits counted" {
  puzzle = board_of(".bc *Ac .a.", (1, 2))
  working = solve(puzzle, :grave)
  expect working.pencil.thread() == thread_of(puzzle, "rruldd")
  expect working.steps.all(step => step.technique is :exits)
}

test "it stops where it would have to guess" {
  expect not solve(board_of("*aa aaa aaa", (2, 2)), :grave).pencil.is_finished()
}

test "steps that are already drawn can settle what it would have to guess" {
  puzzle = board_of("*aa aaa aaa", (2, 2))
  expect not finishes_from(puzzle, thread_of(puzzle, ""), :grave)
  expect finishes_from(puzzle, thread_of(puzzle, each("rr", "dd", "rrdlldrr")), :routine)
}

test "no start of a solution makes a board harder, and an empty one changes nothing" (seed: Int) {
  (puzzle, grade) = (solvable_board(seed, 6), each(Grade.all))
  pencil = solve(puzzle, grade).pencil
  expect finishes_from(puzzle, [puzzle.needle], grade) == pencil.is_finished()
  if not pencil.is_finished() { return }

  thread = pencil.thread()
  for size in 1..=thread.size { expect finishes_from(puzzle, thread[..size], grade) }
}

// Checks every mark and every known side against a true solution.
fn agrees(pencil: Pencil, puzzle: Board, thread: [Spot]) -> Bool {
  sides = rules.sides(puzzle, thread)
  marks_agree = pencil.links.all(link => {
    ends = [pencil.passes[link.from].spot, pencil.passes[link.to].spot]
    is_used = any at in 1..thread.size { ends.has(thread[at - 1]) and ends.has(thread[at]) }
    link.mark is :open or is_used == (link.mark is :thread)
  })

  marks_agree and every id in 0..pencil.passes.size {
    pencil.side(id) is none or any at in 0..thread.size {
      thread[at] == pencil.passes[id].spot and pencil.side(id) == sides[at]
    }
  }
}

test "whatever is deduced holds in every solution" (seed: Int) {
  puzzle = solvable_board(seed, each(4, 6))
  pencil = solve(puzzle, :grave).pencil
  threads = search.solutions(puzzle, Int.max_value())
  expect threads.all(thread => agrees(pencil, puzzle, thread))
  if pencil.is_finished() { expect threads == [pencil.thread()] }
}

fn hardest_grade(working: Working) -> Grade {
  hardest = working.steps.max_by(step => Int(step.technique)) else return :routine
  hardest.technique.grade
}

// Most small boards need nothing hard, so this goes through enough of them to meet each technique.
test "every technique is sound, and a board's grade is the lowest that solves it" {
  set_time_limit(120s)
  var uses = [0; 7]
  for seed in 0..500 {
    puzzle = solvable_board(seed, 6)
    working = solve(puzzle, :grave)
    for step in working.steps { uses[Int(step.technique)] += 1 }
    if hardest_grade(working) is :routine { continue }

    threads = search.solutions(puzzle, Int.max_value())
    expect threads.all(thread => agrees(working.pencil, puzzle, thread))
    for grade in Grade.all {
      is_enough = working.pencil.is_finished() and Int(grade) >= Int(hardest_grade(working))
      expect solve(puzzle, grade).pencil.is_finished() == is_enough
    }
  }

  expect uses.all(count => count >= 10)
}

test "a board with no solution doesn't trap the solver in a loop" {
  knot = (each(3..7), each(0..3))
  puzzle = board_of("aa*bbbb aaaBbbb aaaccbb ...ccc. ...ccc.", knot)
  if knot == (3, 1) { return }
  pencil = solve(puzzle, :grave).pencil
  expect pencil.thread().size <= pencil.passes.size
}

// Solves a board beside the model. Before each step, every technique has to make just one of the
// model's conclusions, or nothing if the model has none. Returns the techniques that were taken.
fn solve_beside_model(puzzle: Board) -> List<Technique> {
  var pencil = Pencil(puzzle), model = Reasoner(puzzle), taken = List<Technique>()
  loop {
    var outcomes = List<(Technique, Pencil, Reasoner)>()
    for technique in Technique.all {
      var tried = copy pencil
      conclusions = model.conclusions(technique)
      expect (apply(technique, edit tried, puzzle) is none) == conclusions.is_empty()
      if conclusions.is_empty() { continue }

      made = conclusions.first_where(each => model.after(each).knows_the_same_as(tried))
        else panic("{technique} concluded something that the model didn't")
      outcomes.push((technique, tried, model.after(made)))
    }

    (easiest, next_pencil, next_model) = outcomes.first() else return taken
    taken.push(easiest)
    (pencil, model) = (next_pencil, next_model)
  }
}

// A sound change could still shift the grades, by giving one technique some of another's work.
test "each technique does all that it's said to, and no more, and the easiest is taken first" {
  set_time_limit(120s)
  var taken = List<Technique>()
  for seed in 0..600 {
    puzzle = solvable_board(seed, 6 + seed % 3)
    techniques = solve_beside_model(puzzle)
    expect solve(puzzle, :grave).steps.map(step => step.technique) == techniques
    taken.append(techniques)
  }

  for technique in Technique.all { expect taken.count(each => each == technique) >= 20 }
}
