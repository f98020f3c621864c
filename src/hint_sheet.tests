import ./printed
import ./trial { Plan }

test "a page has twelve hints, and the last has the rest" {
  prepared = trial.prepare(Plan { seed: 1, number: 4, grade: :awkward, sock_count: 6 })
  all = hints.for_board(prepared.puzzle.board, :awkward)
  expect [1, 12, 13, 21].map(count => pages(prepared, all[..count]).size) == [1, 1, 2, 2]

  texts = pages(prepared, all).map(svg => printed.words(svg))
  pile = prepared.puzzle.pile.bounds()
  for at, hint in all {
    entry =
      " {at + 1}. {hint.technique.name.upper_ascii()} {hint_words.square_name(hint.spot, pile)} "
        + hint_words.explanation(hint, prepared.puzzle.board, pile)
    expect texts.map(text => text.contains(entry)) == [at < 12, at >= 12]
  }

  for at, text in texts {
    expect text.contains("TRIAL 004 HINTS, PAGE {at + 1} OF 2 GRADE 2 OF 4: AWKWARD")
    expect text.contains("--seed 1 --first 4 --trials 1 --grade awkward --socks 6 --hints")
  }
}

test "a page explains EXITS and the deductions that it names, and no others" {
  text = printed.words(legend(false, [:tally, :loops, :tally]).html().xml())
  for technique in Technique.all {
    method = "{technique.name.upper_ascii()} {answer_sheet.explanation(technique)}"
    expect text.contains(method) == (technique is :exits | :loops | :tally)
  }
}

test "the whole key and every method fit above the footer" {
  expect legend(true, Technique.all).y <= bottom
}

// A sock has at most 13 squares that aren't holes, so SUMS lists at most six other groups.
test "twelve of the longest hint fit on a page, with all their words" {
  sums = "r10c10 is beneath. Counting its holes, Specimen B needs 10 more on top. This square's "
    + "group gives 0 that way up, or 1 turned over, and the rest can't add up to 10: "
    + "r10c10's group gives 2 or 0"
    + "; r10c10's 2 or 0".repeat(4)
  words = each(
    "{sums}; r10c10's 2 or 0.",
    "{sums}; 2 lone squares can give up to 2.",
    "r10c10 is beneath. r10c10 must take 2 of its 4 open exits, so it takes at least one of those "
      + "to r10c10 (beneath), r10c10 (beneath), r10c10 (the needle) and r10c10 (beneath). "
      + "They agree: each would put it beneath.",
  )
  entries = List.filled(12, Entry { label: "99. SUMS", square: "r10c10", words })
  expect rows_top + entries.sum(entry => row_height(entry, :small)) <= bottom
  expect printed.words(rows(entries).xml()).count(words) == 12
}
