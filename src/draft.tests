test "a covered pile is solved by its thread, and every sock has a hole" {
  var rng = random.new(each(0..4))
  loop {
    draft = cover(pile.pack(5, edit rng), edit rng) else continue
    expect rules.is_solution(draft.board, draft.thread())
    expect every sock in 0..5 { draft.board.holes_in(u8(sock)) > 0 }
    return
  }
}

test "an altered draft is one thread, which goes through holes twice and other squares once" (
  seed: Int,
) {
  var rng = random.new(seed), draft = Draft(pile.pack(5, edit rng))
  for _ in 0..1000 { draft = draft.altered(edit rng) else continue }

  thread = draft.thread()
  expect thread.first() == draft.board.needle and thread.last() == draft.board.knot
  expect thread.all(
    spot => thread.count(other => other == spot) == draft.board.squares[spot].passes()
  )
}
