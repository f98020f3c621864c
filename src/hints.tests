import ./reasoner { Conclusion, Reasoner }
import ./small_boards { solvable_board }

fn after_exits(take start: Reasoner) -> Reasoner {
  var model = start
  loop {
    model = model.after(model.conclusions(:exits).first() else return model)
  }
}

// To the model, being above is being opposite the needle.
fn conclusion_of(hint: Hint) -> Conclusion {
  match hint.outcome {
    :no_step(id) => :marks([id], :ruled_out)
    :side(pass, side) => :tie(pass, hint.before.needle, side is :above)
    :tie(pass, neighbor, opposite) => :tie(pass, neighbor, opposite)
  }
}

// The fork can't avoid its exits, and thread along any one of them would give just what it says.
fn check_fork(fork: Fork, before: Pencil, model: Reasoner, told: Reasoner) {
  open = before.exits(fork.pass, :open)
  expect fork.exits.size >= 2 and fork.exits.all(id => open.has(id))
  expect open.size - fork.exits.size < before.passes[fork.pass].needed
  for id in fork.exits {
    link = before.links[id]
    expect model.after(:tie(link.from, link.to, link.is_seam)).has_the_sides_of(told)
  }
}

// Does the model's EXITS, and otherwise only what the hints say.
fn follow_hints(board: Board) -> List<Hint> {
  hints = for_board(board, :grave)
  var model = after_exits(Reasoner(board))
  for hint in hints {
    expect model.knows_the_same_as(hint.before)
    told = model.after(conclusion_of(hint))
    allowed = model.conclusions(hint.technique)
    expect allowed.any(each => {
      if hint.outcome is :no_step(_) { return each == conclusion_of(hint) }
      model.after(each).has_the_sides_of(told)
    })

    if hint.outcome is :side(pass, _) { expect hint.before.side(pass) is none }
    expect (hint.fork is not none) == (hint.technique is :forks)
    if hint.fork is some(fork) { check_fork(fork, hint.before, model, told) }
    model = after_exits(told)
  }

  working = deduce.solve(board, :grave)
  expect model.knows_the_same_as(working.pencil)
  expect hints.map(hint => (hint.technique, hint.spot))
    == working.steps
      .filter(step => step.technique is not :exits)
      .map(step => (step.technique, step.spot))
  hints
}

test "each hint follows by its deduction, and with EXITS they get as far as the solver" {
  set_time_limit(120s)
  var given = List<Technique>()
  for seed in 0..600 {
    given.append(follow_hints(solvable_board(seed, 6 + seed % 3)).map(hint => hint.technique))
  }

  for technique in Technique.all[1..] { expect given.count(each => each == technique) >= 20 }
}
