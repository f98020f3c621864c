# Reviews

## 2027-01-07, at d172176

One bug, in saving over symbolic links. None in the puzzles, hints or stitched steps.

### Bug: a rerun over linked sheets removes the answer and hints, and then always fails

    tmp/main out --seed 7 --trials 1 --hints
    mkdir keep; mv out/* keep; (cd out; ln -s ../keep/* .)
    tmp/main out --seed 7 --trials 1 --hints

- **Right:** `out` still has the puzzle, its answer and its hint page, as links or as files. NOTES.md's
  rule 10 says that running the same command again never costs a sheet or a hint page, even if it
  fails. It also says that what's right survives, and anything else under those names is replaced.
- **Seen:** it exits with 1, saying that access to the puzzle is denied. The answer and the hint page
  are gone from `out`, and only the puzzle's link is left. Running it again fails the same way, though
  NOTES.md says that this makes both sheets. The files in `keep` aren't harmed.
- A link under the puzzle's name also fails the run when it's alone there, whether it dangles or leads
  to another puzzle. With a right answer sheet beside it, the link is replaced and the run succeeds.

### For the owner to decide

- **`--stitched N` often draws fewer than N steps, or none.** The ticket asks for the first N on each
  sheet. This is NOTES.md's open question, and the sheet and the printed line do give the true number.
  `--seed 3 --trials 3 --grade troubling --socks 5 --stitched 1` gives a newcomer no thread on any
  sheet. `--seed 1 --stitched 8` falls short on trials 6, 8, 9 and 12. With N from 1 to 8:

  | Grade | Sheets | Fewer than N | Of those, none |
  |-|-|-|-|
  | routine | 149 | 0 | 0 |
  | awkward | 149 | 9 | 0 |
  | troubling | 144 | 64 | 23 |
  | grave | 144 | 28 | 5 |

- **Hints ignore stitched steps,** as the ticket asks, so a newcomer may spend hints on nothing. With
  `--seed 106 --trials 1 --grade awkward --socks 5 --stitched 8 --hints`, hints 4, 8, 9, 10 and 13 rule
  out steps from squares whose thread is already drawn.
- **Stale hint pages stay without a warning,** as NOTES.md says: all of them without `--hints`, and
  those past the last with it. That could mislead only if another version made them.

### What I tried, and found right

- 600 new trials with hints: seeds 3000 to 3029, at every grade and number of socks, numbered from 1
  to 999. 586 were also made with `--stitched`. All pass the checks of test/sheets.py, test/hints.py and
  test/stitched.py, and 200 of their sheets pass test/drawings.py's checks of holes and outlines. Half
  took under a second, and the slowest 27 s.
- The 23 given cases. 999 routine trials in one run, with hints and eight steps, which took 7 minutes.
- In Chromium: each kind of page, thread that stops in a hole (above, beneath, and under itself), and
  the caption for no steps. A puzzle and a hint page each print as one US Letter page. I used no paper.
- Options at and past their limits, and folder names with spaces, a newline or bytes that aren't UTF-8.
- Saving over files that were cut short, a hard link, a pipe and a folder; through a linked folder;
  with no room to write; five runs at once; and 150 reruns with a kill timed for around the save.
