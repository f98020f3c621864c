# Reviews

## 2027-01-07, at d172176

One bug, in saving over symbolic links. None in the puzzles, hints or stitched steps.

### Bug: a rerun over linked sheets removes the answer and hints, and then always fails

    tmp/main out --seed 7 --trials 1 --hints
    mkdir keep; mv out/* keep; (cd out; ln -s ../keep/* .)
    tmp/main out --seed 7 --trials 1 --hints

- **Right:** `out` still has the puzzle, its answer and its hint page, as links or as files. NOTES.md's
  rule 10 says that running the same command again never costs a sheet or a hint page, even if it
  fails. It also says that what's right survives, and anything else under those names is replaced.
- **Seen:** it exits with 1, saying that access to the puzzle is denied. The answer and the hint page
  are gone from `out`, and only the puzzle's link is left. Running it again fails the same way, though
  NOTES.md says that this makes both sheets. The files in `keep` aren't harmed.
- A link under the puzzle's name also fails the run when it's alone there, whether it dangles or leads
  to another puzzle. With a right answer sheet beside it, the link is replaced and the run succeeds.

### For the owner to decide

- **`--stitched N` often draws fewer than N steps, or none.** The ticket asks for the first N on each
  sheet. This is NOTES.md's open question, and the sheet and the printed line do give the true number.
  `--seed 3 --trials 3 --grade troubling --socks 5 --stitched 1` gives a newcomer no thread on any
  sheet. `--seed 1 --stitched 8` falls short on trials 6, 8, 9 and 12. With N from 1 to 8:

  | Grade | Sheets | Fewer than N | Of those, none |
  |-|-|-|-|
  | routine | 149 | 0 | 0 |
  | awkward | 149 | 9 | 0 |
  | troubling | 144 | 64 | 23 |
  | grave | 144 | 28 | 5 |

- **Hints ignore stitched steps,** as the ticket asks, so a newcomer may spend hints on nothing. With
  `--seed 106 --trials 1 --grade awkward --socks 5 --stitched 8 --hints`, hints 4, 8, 9, 10 and 13 rule
  out steps from squares whose thread is already drawn.
- **Stale hint pages stay without a warning,** as NOTES.md says: all of them without `--hints`, and
  those past the last with it. That could mislead only if another version made them.

### What I tried, and found right

- 600 new trials with hints: seeds 3000 to 3029, at every grade and number of socks, numbered from 1
  to 999. 586 were also made with `--stitched`. All pass the checks of test/sheets.py, test/hints.py and
  test/stitched.py, and 200 of their sheets pass test/drawings.py's checks of holes and outlines. Half
  took under a second, and the slowest 27 s.
- The 23 given cases. 999 routine trials in one run, with hints and eight steps, which took 7 minutes.
- In Chromium: each kind of page, thread that stops in a hole (above, beneath, and under itself), and
  the caption for no steps. A puzzle and a hint page each print as one US Letter page. I used no paper.
- Options at and past their limits, and folder names with spaces, a newline or bytes that aren't UTF-8.
- Saving over files that were cut short, a hard link, a pipe and a folder; through a linked folder;
  with no room to write; five runs at once; and 150 reruns with a kill timed for around the save.

## 2027-01-07, a second look, at 59fc261

One small new bug, in the folder's name. None in the puzzles, hints or stitched steps. The bug above,
with linked sheets, is still there.

### Bug: nothing can be saved in a folder whose path ends in `/.`

    mkdir out
    tmp/main out/. --seed 7 --trials 1

- **Right:** it saves the two sheets in `out`, and exits with 0. `out/.` is an ordinary name for that
  folder, and `out/`, `out/./`, `.` and `out/sub/..` all work. README.md gives exit 1 for a run that
  can't save, and this folder can be written to.
- **Seen:** it exits with 1 and saves nothing. The message doesn't name the folder:
  `socks: "(an invalid path, such as one with a name that's empty, . or .., or contains a slash)": the
  path or the operation is invalid`. The same goes for `./.`, `../.` and `"$PWD/."`, which is what a
  script gives when it joins its working folder to `.`. Sheets that are already there aren't harmed.

### For the owner to decide

- **One seed at two grades can give nearly the same puzzle,** if `--socks` is the same. So one answer
  sheet can spoil the other puzzle. Try `--seed 63 --first 2 --trials 1 --socks 5` with
  `--grade routine`, and then `--grade awkward`. The pile, the needle and the knot are the same, and
  58 of the awkward answer's 60 steps are in the routine one. The holes and demands differ. Of 180
  such pairs with five socks, 53 had the same pile, and half of those shared about 80% of their steps
  or more. No rule forbids it, and the default grades and sizes don't meet it.
- **A trial can take well over README.md's "half a minute",** with nothing printed meanwhile.
  `--seed 13205681847329793266 --first 939 --trials 1 --grade grave --socks 9` took 105 s. It was one
  of 2,064, and the next slowest took 32 s. NOTES.md says that there's no bound.

### What I tried, and found right

- 2,064 new trials with hints and stitched steps, over half of them grave, with seeds from the whole
  64-bit range. None panicked or repeated another. Read back from the SVG, all pass the scripts' checks
  of methods, grades, margins, layout, hints and stitched thread. I didn't run test/sheets.py's search.
- The ticket's "byte for byte as today", against a build of cb03a9c, from before `--stitched`. Three
  studies with hints gave the same 140 files and the same printed lines.
- 1,941 runs of the built program, each with an I/O error or a kill at one system call. They began from
  all 27 mixes of a right, missing or foreign puzzle, answer and hint page. None lost a right sheet, left
  part of one, newly paired two puzzles' pages, or exited with 0 without saving.
- Plain, stitched and hinted runs at once in one folder, 40 times. A folder moved away during a run,
  which exits with 1. A full or closed standard output, which saves every sheet and then exits with 101.
- About 45 ways to write the folder, with dots, links and odd names. Repeated and misspelled options.
- In Chromium, a puzzle, an answer and a hint page each print as one page, on A4 and on US Letter.
