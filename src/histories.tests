import ./board { Demand }
import ./diagrams { board_of }
import ./stationery

expect conduct(2, :argyle, conducts[0], 0) == "Specimen C, argyle, claims to have been here first."

expect conduct(2, :spotted, "regards # as a phase.", 0)
  == "Specimen C, spotted, regards A as a phase."

test "a sock's rival is one that it touches" {
  row = board_of("*abc", (3, 0))
  expect neighbors(row, 0) == [1] and neighbors(row, 1).sorted() == [0, 2]
}

test "the socks are all odd, and only those with a demand state one" (seed: Int) {
  var rng = random.new(seed)
  notes = cases(board_of("*abcdefghi", (9, 0), [Demand { sock: 3, on_top: 1 }]), 9, edit rng)
  expect Set.of(notes.map(note => note.knit)).size == 9
  expect Set.of(notes.map(note => note.history)).size == 9
  for id, note in notes {
    expect note.demand == if id == 3 { "Demands 1 on top." } else { none }
    expect not note.conduct.contains("#")
  }
}

test "no two socks have the same complaint" (seed: Int) {
  var rng = random.new(seed)
  notes = cases(board_of("*abcdefghi", (9, 0)), 9, edit rng)
  for complaint in conducts {
    versions = List.filled_by(9, rival => complaint.replace("#", figure.letter(u8(rival))))
    expect notes.count(note => versions.any(version => note.conduct.ends_with(version))) <= 1
  }
}

// Each is drawn without replacement, which is only enough if no list has an entry twice.
expect Set.of(conducts).size == conducts.size and Set.of(histories).size == histories.size
expect Set.of(Knit.all.map(knit => "{knit.title}")).size == Knit.all.size
expect Set.of(Knit.all.map(knit => "{knit.outline}")).size == Knit.all.size

test "nine of the longest note would still fit the margin" {
  note = conduct(2, each(Knit.all), conducts[each(0..conducts.size)], 0) + " Demands 14 on top."
  expect stationery.height_of(List.filled(9, note)) <= stationery.notes_frame.height()
}
