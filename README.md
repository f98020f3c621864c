# One Needle, Several Socks

A maker of printable thread puzzles, written up as laboratory trials. Odd socks lie packed on graph
paper with one needle between them. You pencil one thread from the needle through every square to
the knot, switching between above and beneath the wool at each new sock, and crossing yourself at
every hole, once above and once beneath. Some socks demand an exact number of squares on top. Each
sheet has the full rules and a worked example.

## Running it

    stet build
    tmp/main study --seed 1
    tmp/main study --seed 2 --trials 1 --grade grave --socks 7 --hints

The first run saves twelve trials in the folder `study`, as `study-1-trial-001-routine-5.svg`,
`study-1-trial-001-routine-5-answer.svg` and so on. Each name has the seed, the trial's number, its
grade and its number of socks. The trials get harder as the experimenter's morale declines. Print
the sheets from a browser, on A4 or US Letter.

A trial usually takes a second or two to make, but **there's no limit, and a rare one takes minutes.**
Its line appears only once it's saved, so a run that's silent for that long hasn't hung.

| Option | Meaning | By default |
|-|-|-|
| `--seed N` | the same seed and options give the same sheets | random |
| `--trials N` | how many trials to make | 12 |
| `--first N` | the first trial's number; they go up to 999 | 1 |
| `--grade NAME` | one of the grades below | harder every three trials |
| `--socks N` | socks on a sheet, 5 to 9 | 5, 6, 7 or 9, by grade |
| `--hints` | also save hint pages | no hints |
| `--stitched N` | draw the answer's first N steps on the puzzle, 1 to 8 | no thread |

It exits with 2 for a bad command line, and with 1 if it can't save.

**Sheets can't be symbolic links.** If any name that a trial would be saved under is a link, wherever
it leads, the run stops there with exit 1, before it changes any of that trial's files. The message
names the link: remove it, or use another folder. Earlier trials stay saved. Links under other names
don't matter, and the folder itself may be one.

**One seed at two grades can give nearly the same puzzle,** if the trial's number and the socks are
the same too. One's answer then gives the other away, so use another seed for each grade. When a trial
is saved, a line on standard error names each such puzzle sheet in the folder. That goes by the names
alone, so it doesn't tell how alike the two are, or know of sheets that you keep elsewhere.

## A start for a newcomer

With `--stitched 4`, each puzzle sheet has the answer's first four steps drawn from the needle, as
they are on the answer sheet. It's the same puzzle under the same name, so it replaces a plain copy,
and a plain run replaces it. Answer sheets and hint pages don't change.

**You may get fewer steps than you ask for.** The first steps can hold all that's hard about a
puzzle, so a sheet gets only as many as leave its grade true, which may be none. The sheet and the
printed line say how many are drawn. Routine puzzles have no lower grade to fall to. About half of
the others take all eight.

## Hints

With `--hints`, each trial also gets `study-1-trial-004-awkward-6-hints-1.svg`, `…-hints-2.svg` and
so on. They have a hint for each of the solver's steps other than EXITS, twelve to a page. Fold a
page back along its dashed line, and you see only nudges: a deduction, and a square to look at, such
as `r4c3` for row 4 and column 3. Behind the fold is what follows, and why. Each page has a picture
of the work before its first hint, so you can find your page, or your mistake. The puzzle and its
answer sheet are the same with or without hints.

## Grades

A puzzle's grade is the lowest whose deductions solve it. The answer sheet explains each deduction,
and counts its uses.

| Grade | Adds |
|-|-|
| 1 `routine` | counting a square's **exits**, avoiding **loops**, and respecting known **sides** |
| 2 `awkward` | a **tally** of squares toward a sock's demand |
| 3 `troubling` | **rivals**: squares known to be on the same side, or opposite sides, but not which |
| 4 `grave` | **sums** that can meet a demand in only one way, and **forks** whose exits agree on a side, even if that's only the same as another square's, or the opposite |

## How sure it is

**Proved.** The proofs are about the puzzle as the program holds it, and the rules as
src/solution.stet states them. Reading your options, and all that's drawn or worded on a page, are
only tested. Nothing proves that a run finishes.
- **No other thread solves a puzzle.** A search is run on every puzzle, and has to find just its
  answer. That search is proved to miss no solution.
- **You never have to guess.** The proved part is that the program's solver finishes every puzzle, and
  never draws or rules out a step wrongly. That it uses only the printed deductions, with no trial and
  error, is only tested.
- **A puzzle's grade is the lowest at which that solver finishes it.** Which deductions the solver
  makes at each grade is only tested.
- **No hint leads you astray.** The step that a hint rules out, or the side that it gives, is true of
  the answer. So is the work that's known before it. That its reason is right, and that there are
  enough hints to finish the puzzle, are only tested.
- **Stitched steps are the start of the answer,** on the same sides. You get as many as keep the
  puzzle's grade, up to the number that you asked for, and that may be none. Working out the grade of
  a partly stitched puzzle is only tested.
- The code that judges a thread accepts just those that obey the rules.
- Every sock is left for another sock between the two passes of one of its holes.
- A puzzle has the number of socks that was asked for. At least two have a demand, and at least one
  has none.
- A puzzle earns its grade: the solver turns to that grade's deductions at least three times. If it has
  more than two demands, it needs every one of them for that. Counting the times is only tested.
- The size chosen for squares lets the pile fit its frame. It's at least 10 mm on a puzzle or an
  answer sheet, and at least 6.2 mm on a hint page.
- A crowded margin cuts nothing from a note but its closing aside, such as a sock's history. That
  the notes then fit is only tested.
- A run removes or saves over a name only after it has looked, and found no symbolic link there. That
  doesn't cover a link that another program makes in the moment after the look. That a link stops the
  whole trial is only tested.
- Morale never rises, and reaches 0% at trial 13.
- No puzzle can be made without passing the checks below.

**Checked on every puzzle,** where a failure would stop the program before the sheet is saved
- The answer obeys the rules, and the search finds it and no other.
- The puzzle has the grade that was asked for, and every sock has a hole.
- The board is the pile that's drawn, no socks overlap, and the pile is within 12 columns and 13 rows.
- Every demand is the one that its sock will show.

**Only tested**
- That each technique does all that it's said to, and no more. At every step on 600 small boards, the
  solver is compared with a plain model (src/reasoner.tests).
- The sheets. test/sheets.py reads 16 trials back from the built program's SVG, and checks that:
  - its own search, by the printed rules, finds the answer sheet's thread and no other
  - the printed methods finish the puzzle, and need just the printed grade and the deduction that the
    conclusion names (test/methods.py)
  - each demand in the margin is the number on its sock, each finding is true of the drawn thread,
    each rival is a sock that touches, and no pattern, complaint or history is shared (test/margins.py)
  - a plain puzzle shows no thread, the ink is black, and text stays on the page and doesn't overlap

  The scripts hold a copy of the printed rules and methods, and fail if the sheet's words change.
  That their code means what those words say is for a reader to judge.
- That the counts under USES are the solver's, on trials that between them use every deduction
  (src/answer_sheet.tests).
- The hints. On 600 small boards, the plain model follows them, and checks that each comes from the
  deduction that it names (src/hints.tests). test/hints.py reads 10 trials' pages back from the SVG,
  and checks that:
  - EXITS and the printed hints finish the puzzle, and the hints agree with USES
  - each hint follows by its printed method, and all that its reason says is so (test/reasons.py)
  - each picture shows just what's known before the page's first hint
  - the ink is black, and no type overlaps, crosses the fold or is smaller than the footer's

  Twelve of the longest hint fit on a page, as do all the methods (src/hint_sheet.tests).
- The stitched sheets. test/stitched.py reads 13 trials back from the SVG, and checks that:
  - the thread is the start of the answer sheet's, with its rings, and stops in the middle of a square
  - the caption and the printed line have the number of steps that are drawn, and no text overlaps
  - from those steps, the printed methods need just the printed grade, and any more of the steps
    that were asked for would lower it
  - the notes are a plain run's, as are the answer sheet and hint pages, byte for byte
- The ink. test/drawings.py measures the figures of 9 trials, and checks that:
  - nothing but thread comes within a twentieth of a square of a hole, even on a heel, toe or cuff
  - a sock's outline is unbroken, but for the rings where the thread crosses it
  - none of the 12 patterns has a ring in it, or is close in shape to a hole or the knot
- Saving (src/main.tests). One puzzle doesn't replace another. A full or failing disk, a power cut
  and two runs at once neither cost a sheet that was right, nor put a puzzle beside another's answer.
  The same goes for hint pages, and for a plain or stitched sheet that the other is replacing.
  A link under any of a trial's names leaves all of its files as they were. The sheets go in the
  right folder, even if its path is spelled with dots or goes through a link.
- That the warning names just the puzzle sheets that differ only in grade (src/main.tests).
- That a seed's sheets never change. test/replication.py holds digests of 8 trials' files.
- That a puzzle is always found: the maker tries new piles until one works.

How hard each grade feels to a person hasn't been tested.

## The code

`pile` packs the socks, and `draft` runs a thread through them. `maker` alters that thread until
`deduce` can recover it at the right grade, and `puzzle` certifies the result against `rules` and
`search`. `trial` adds the notes, and `puzzle_sheet` and `answer_sheet` lay out the pages.
`head_start` chooses the steps that are stitched for a newcomer.
`hints` retraces the solver's steps, `hint_words` explains each, `progress` draws the work so far,
and `hint_sheet` lays out their pages.

Four modules are only for proofs. `solution` states the rules, `layout` describes a blank pencil,
`course` is a solution in a pencil's terms, and `tracing` turns a thread into a course. The
lemmas for other modules are in src/proofs/.
