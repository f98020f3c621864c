# One Needle, Several Socks

This program makes printable thread puzzles, written up as laboratory trials. Odd socks lie packed on
graph paper with one needle between them. You pencil one thread from the needle through every square
to the knot, switching between above and beneath the wool at each new sock, and crossing yourself at
every hole, once above and once beneath. Some socks demand an exact number of squares on top. Each
puzzle has one solution, and its sheet has the full rules and a worked example.

## Making puzzles

Build the program with `stet build`, and then give it a folder to save in:

    $ tmp/main study --seed 1 --trials 4
    study-1-trial-001: routine, 5 socks
    study-1-trial-002: routine, 5 socks
    study-1-trial-003: routine, 5 socks
    study-1-trial-004: awkward, 6 socks

The folder `study` now has a puzzle and an answer sheet for each trial, such as
`study-1-trial-001-routine-5.svg` and `study-1-trial-001-routine-5-answer.svg`. A name has the seed,
the trial's number, its grade and its number of socks. The trials get harder as the experimenter's
morale declines. Print the sheets from a browser, on A4 or US Letter.

| Option | Meaning | By default |
|-|-|-|
| `--seed N` | the same seed and options give the same sheets | random |
| `--trials N` | how many trials to make | 12 |
| `--first N` | the first trial's number; they go up to 999 | 1 |
| `--grade NAME` | one of the grades below | harder every three trials |
| `--socks N` | socks on a sheet, 5 to 9 | 5, 6, 7 or 9, by grade |
| `--hints` | also save hint pages | no hints |
| `--stitched N` | draw the answer's first N steps on the puzzle, 1 to 8 | no thread |

The program exits with 2 for a bad command line, and with 1 if it can't save.

### Grades

A puzzle's grade is the lowest whose deductions solve it. The answer sheet explains each deduction,
and counts its uses.

| Grade | Adds |
|-|-|
| 1 `routine` | counting a square's **exits**, avoiding **loops**, and respecting known **sides** |
| 2 `awkward` | a **tally** of squares toward a sock's demand |
| 3 `troubling` | **rivals**: squares known to be on the same side, or opposite sides, but not which |
| 4 `grave` | **sums** that can meet a demand in only one way, and **forks** whose exits agree on a side, even if that's only the same as another square's, or the opposite |

### Help for whoever solves them

With `--hints`, each trial also gets pages such as `study-1-trial-004-awkward-6-hints-1.svg`. They have
a hint for each of the solver's steps other than EXITS, twelve to a page. Fold a page back along its
dashed line, and you see only nudges: a deduction, and a square such as `r4c3`, for row 4 and column 3.
Behind the fold is what follows, and why. Each page has a picture of the work before its first hint.
The puzzle and its answer sheet are the same with or without hints.

With `--stitched 4`, each puzzle has the answer's first four steps drawn from the needle. It's the
same puzzle under the same name, so it replaces a plain copy, and a plain run replaces it. Answer
sheets and hint pages take no account of those steps.

## Limits

- **There's no time limit.** A trial usually takes a second or two, but a rare one takes minutes. Its
  line appears only once it's saved, so a run that's silent for that long hasn't hung.
- **You may get fewer stitched steps than you ask for.** The first steps can hold all that's hard
  about a puzzle, so a sheet gets only as many as leave its grade true, which may be none. The sheet
  and the printed line say how many are drawn. Routine puzzles have no lower grade to fall to, and
  about half of the others take all eight.
- **One seed at two grades can give nearly the same puzzle,** if the trial's number and the socks are
  the same too. One's answer then gives the other away, so use another seed for each grade. When a
  trial is saved, a line on standard error names each such twin's puzzle sheet in the folder. That goes
  by the names alone, so it doesn't tell how alike they are, or know of sheets that you keep elsewhere.
- **Sheets can't be symbolic links.** If any name that a trial would be saved under is a link, wherever
  it leads, the run stops with exit 1 before it changes that trial's files. Earlier trials stay saved.
  The message names the link, so remove it or use another folder. Links under other names don't matter,
  and the folder itself may be one.

## What's proved

The proofs are about the puzzle as the program holds it, and the rules as src/solution.stet states
them. `stet prove` checks them.

- **A puzzle has exactly one solution.** That's checked on every puzzle, by a search that's proved to
  find only solutions and to miss none. A puzzle that failed would stop the program before it was saved.
- **The program's solver finishes it at its grade, and at no lower one.** That's checked on every
  puzzle too. The solver is proved never to draw or rule out a step wrongly.
- **A puzzle earns its grade,** since by the program's count the solver turns to that grade's deductions
  at least three times. If it has more than two demands, it needs every one of them for that.
- **No hint leads you astray.** The step that it rules out, or the side that it gives, is true of the
  answer. So is the work that's known before it.
- **Stitched steps are the start of the answer,** on the same sides. You get as many as the solver finds
  to keep the grade, up to the number that you asked for.
- A puzzle has the number of socks that was asked for. At least two have a demand, and at least one
  has none.
- Every sock is checked to have a hole. It's proved that the thread visits a rival between the two
  passes of one of them.
- Every pile is checked to match its puzzle, and to be within 12 columns and 13 rows. The size chosen
  for squares then lets it fit its frame, and is at least 10 mm, or 6.2 mm on a hint page.
- A crowded margin cuts nothing from a note but its closing aside, such as a sock's history.
- A run removes or saves over a name only after it has looked, and found no symbolic link there. That
  doesn't cover a link that another program makes in the moment after the look.
- Morale never rises, and reaches 0% at trial 13.

## What's only tested

`stet test --scripts` runs the tests.

- **The solver uses just the printed deductions, with no guessing,** so a grade means what it says,
  with or without stitched steps. A plain model follows the solver on 600 small boards.
- **The pages show the right things, and fit.** Scripts read sample trials back from the SVG, solve
  them with their own search and by the printed methods, and check the notes and the ink. Whether their
  code means what the printed words say is for a reader to judge.
- **Each hint's reason is right,** and there are enough hints to finish the puzzle.
- **Saving is safe.** A failing disk, a power cut or two runs at once neither cost a sheet that was
  right, nor put a puzzle beside another's answer. A link stops its whole trial.
- The options are read rightly, twins are warned of, and a seed's sheets never change.

Nothing proves that a run finishes, since the maker tries new piles until one works. How hard each
grade feels to a person hasn't been tested.

## The code

- **The command.** `main` reads the options, and `printout` makes a trial's sheets and its line.
  `saving` saves them under the names from `file_names`, `links` refuses links, and `twins` warns.
- **The puzzle.** `pile` packs the socks, and `draft` runs a thread through them. `maker` alters that
  thread until the solver, `deduce`, can recover it at the right grade. `puzzle` certifies the result
  against `rules` and `search`, and `trial` adds the notes. `head_start` chooses the stitched steps,
  and `hints` retraces the solver's.
- **The pages.** `puzzle_sheet`, `answer_sheet` and `hint_sheet` lay them out, using `page` and
  `stationery`. `figure` draws the socks, `stitches` a thread and `progress` the work so far.
  `hint_words` explains each hint.
- **The proofs.** `solution` states the rules, `layout` describes a blank pencil, `course` is a solution
  in a pencil's terms, and `tracing` turns a thread into a course. Other lemmas are in src/proofs/.
- **The tests.** A module's tests are beside it, and a .tests file with no module holds shared helpers.
  The scripts in test/ run the built program.

NOTES.md has the rules that must always hold.
