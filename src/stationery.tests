import ./printed

test "a crowded margin leaves out histories, but keeps every demand and stays in its frame" {
  notes = List.filled_by(9, id => Note {
    text: "Specimen {figure.letter(u8(id))}, herringbone, pretends to be asleep when the needle "
      + "returns. Demands {id + 5} on top.",
    aside: "Worn with sandals. Does not recall it.",
  })

  margin_words = printed.words(margin_notes(notes).xml())
  for note in notes { expect margin_words.contains(note.text) }
  expect 0 < margin_words.count("Worn with sandals.") < 9
  expect height_of(with_asides_that_fit(notes)) <= notes_frame.height()
}

test "a margin with room prints every note whole, and in order" {
  notes = [
    Note { text: "Specimen A, argyle, waited up. Demands 7 on top.", aside: "Boiled in error." },
    Note { text: "Specimen B, wavy, has named the thread.", aside: "Formerly a puppet." },
  ]
  expect printed.words(margin_notes(notes).xml())
    == notes.map(note => "{note.text} {note.aside}").join(" ")
}

test "nine of the longest finding would fit the margin" {
  finding = "Specimen A was left 14 times, first for B. On top: 14 of 14, as demanded."
  expect height_of(List.filled(9, finding)) <= notes_frame.height()
}
