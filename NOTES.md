# Notes

## Rules that must always hold
1. The answer sheet shows a thread that obeys every rule printed on the puzzle.
2. No other thread solves the puzzle.
3. I never have to guess, which is to pencil something in and follow it until it fails. The
   deductions that the answer sheet prints are enough.
4. The grade names the hardest deduction that I need: no easier ones will do, and I need no harder.
   That holds with whatever steps are stitched for me.
5. Every sock has a hole, and is left half mended while the needle attends to a rival.
6. The sheet shows the puzzle that was checked, and doesn't give its answer away. Its only thread is
   the first steps that I ask for with `--stitched`, which are the answer's, on the right sides. The
   sheet and the printed line tell me truly how many steps are drawn.
7. Everything is black on white and fits the page, with squares big enough for a pencil. A hint
   page's picture needs no room for a pencil, but none of that page's type is smaller than its footer's.
8. Every hint, and its reason, is true, and follows by the deduction that it names from the puzzle,
   EXITS and the hints before it. EXITS and the hints together finish the puzzle.
9. A hint page's picture shows nothing that isn't yet known before its first hint.
10. Wherever a run fails, a file that already holds just what it would save survives. So running the
    same command again never costs me a sheet or a hint page. A puzzle's plain and stitched sheets
    replace each other in one step, so a failed run leaves one or the other.
11. A saved puzzle is never beside another puzzle's answer, even if a run fails or two run at once.
    Nor does a run with `--hints` newly pair a trial's sheets with another puzzle's hint pages.
12. Making one puzzle never replaces or removes the sheets of one with another seed, number, grade or
    number of socks.
13. A run never changes or removes a symbolic link under a sheet's or a hint page's name, and never
    writes through one.
14. The same seed and options always give the same sheets, byte for byte. A sheet's footer has those
    options, so one that's already printed makes its sheet again.

## Other rules that a user would notice

### The puzzle
- The thread goes through every square of every sock. The socks make one pile with a ragged edge and
  no gaps inside it, and the graph paper around it is out of play.
- The needle has a bare square of its own between the socks. The thread enters its first sock above
  the wool.
- A hole counts once toward a demand, since one of its two passes is on top.
- The three times that earn a puzzle its grade are counted with the solver taking the easiest step
  first, so a person may find a shorter way. For routine, only SIDES counts. Stitched steps have to
  leave a puzzle needing its grade's deductions, but not three times.
- A routine puzzle's demands may be just a check.

### The sheets
- No two socks on a sheet share a pattern, a complaint or a history. A rival that a note names is a
  sock that it touches. A crowded margin leaves out some histories, but never a demand.
- A hole has clear white between it and a sock's hatching, ribs and outline, on both sheets. The
  hatching and ribs give way to it, and the outline stays unbroken.
- No pattern looks like a hole, the knot, or the small ring where the needle changes socks.
- The worked example's caption follows its thread in order, and explains its demand.
- Morale depends only on the trial's number.
- A stitched sheet's footer has the N that was asked for, even if fewer steps are drawn. If none is,
  the sheet says why, and the printed line has `0 steps stitched`.

### Hints
- The hints are in the solver's order.
- A nudge has just the hint's number, its deduction and one square. The picture, its key and the
  methods are on the nudges' side of the fold, so they can be read while the right parts are hidden.
- No hint gives the needle's square a side. If a fork's own square is the needle's, or its side is
  known already, the hint gives a neighbor's.
- A hint that gave a side at a hole would say "across" or "down", but none has to, since EXITS
  threads every hole before the first hint.
- What a hint says that a sock still needs comes after its holes and its squares known to be above.
- A hint page's picture crosses only the steps that hints ruled out, and not those that EXITS closed.
  It leaves out the socks' patterns. If an earlier FORKS only tied two sides together, it marks that
  on one of the fork's exits, until thread or known sides show it. The white around that mark, or
  around a cross, may break a sock's outline there.

### Saving
- A run replaces anything that's wrong under a name that it saves to, other than a link. If a file
  can't be read to tell whether it's right, the run fails.
- A rerun always writes the puzzle again, so it fails if there's no room, even when both sheets are right.
- Wrong hint pages are removed before the sheets are saved, and new ones are saved last. So a page
  that can't be removed stops the whole trial. A run that stops partway may leave one sheet without
  the other, or sheets without their hints. Running it again makes them all.
- A run without `--hints` never touches hint pages, and one with it leaves alone those that are
  numbered past the trial's last.
- If several of a trial's names are links, the message names only the first: the puzzle's, then the
  answer's, then the hint pages'. Links are looked for once the trial has been made, just before it's saved.
- The warning about another grade follows its trial's line, easiest grade first. A link or a folder
  under that name counts as a sheet. A name that can't be looked up gets no warning, and stops nothing.
