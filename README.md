# One Needle, Several Socks

A maker of printable thread puzzles, written up as laboratory trials. Odd socks lie packed on graph
paper with one needle between them. You pencil one thread from the needle through every square to
the knot, switching between above and beneath the wool at each new sock, and crossing yourself at
every hole, once above and once beneath. Some socks demand an exact number of squares on top. Each
sheet has the full rules and a worked example.

## Running it

    stet build
    tmp/main study --seed 1
    tmp/main study --seed 2 --trials 1 --grade grave --socks 7

The first run saves twelve trials in the folder `study`, as `study-1-trial-001.svg`,
`study-1-trial-001-answer.svg` and so on. They get harder as the experimenter's morale declines. A
trial usually takes a second or two to make, and now and then half a minute. Print the sheets from
a browser, on A4 or US Letter.

| Option | Meaning | By default |
|-|-|-|
| `--seed N` | the same seed and options give the same sheets | random |
| `--trials N` | how many trials to make | 12 |
| `--first N` | the first trial's number; they go up to 999 | 1 |
| `--grade NAME` | one of the grades below | harder every three trials |
| `--socks N` | socks on a sheet, 5 to 9 | 5, 6, 7 or 9, by grade |

It exits with 2 for a bad command line, and with 1 if it can't save.

## Grades

A puzzle's grade is the lowest whose deductions solve it. The answer sheet explains each deduction,
and counts its uses.

| Grade | Adds |
|-|-|
| 1 `routine` | counting a square's **exits**, avoiding **loops**, and respecting known **sides** |
| 2 `awkward` | a **tally** of squares toward a sock's demand |
| 3 `troubling` | **rivals**: squares known to be on the same side, or opposite sides, but not which |
| 4 `grave` | **sums** that can meet a demand in only one way, and **forks** whose exits agree on a side, even if that's only the same as another square's, or the opposite |

## How sure it is

**Proved**
- In the rules that judge a thread (src/rules.stet), the side switches exactly when the sock changes,
  and any thread that they accept leaves the sock between a hole's two passes.
- A puzzle's grade is the lowest at which the program's solver finishes it.
- No puzzle can be made without passing the checks below.

**Checked on every puzzle,** where a failure would stop the program before the sheet is saved
- The answer obeys the rules, and an exhaustive search finds it and no other.
- The puzzle has the grade that was asked for, and every sock has a hole.

**Only tested**
- That the rules in the code are the ones on the sheet, that the search misses nothing, and that the
  solver's deductions are sound. The search is compared with one that prunes nothing, and the
  deductions with all the solutions of small random boards.
- The drawings. test/sheets.py reads the puzzles back from the built program's SVG, solves them with a
  search of its own, and compares the thread on the answer sheet. It also checks that the ink is black,
  that squares are at least 10 mm, and that text stays on the page and doesn't overlap.
- That a puzzle is always found: the maker tries new piles until one works.

How hard each grade feels to a person hasn't been tested.

## The code

`pile` packs the socks, and `draft` runs a thread through them. `maker` alters that thread until
`deduce` can recover it at the right grade, and `puzzle` certifies the result against `rules` and
`search`. `trial` adds the notes, and `puzzle_sheet` and `answer_sheet` lay out the pages.
