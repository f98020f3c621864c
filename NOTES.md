# Notes

## Open questions about the spec
None.

## Settled by the owner
- **Which squares are "every square"?** Every square of every sock. The socks make one pile
  with a ragged edge and no gaps inside it, and the graph paper around it is out of play.
- **Where is the needle, and which side does the thread start on?** The needle has a bare square of
  its own between the socks. The thread enters its first sock above the wool.
- **Does a hole count toward a demand?** Yes, once, since one of its two passes is on top.
- **What is "guessing"?** Pencilling something in and following it until it fails. No puzzle needs that.
- **What earns a grade?** The solver, taking the easiest step first, turns to that grade's deductions
  at least three times. For routine, that means sides. A person may find a shorter way.
- **Must a routine puzzle need its demands?** No, they may be just a check.
- **How long may a puzzle take to make?** There's no bound.
- **Should a run replace another puzzle's files?** No. Their names have the seed, the trial's number,
  the grade and the number of socks. Files under the older, shorter names are left alone.
- **What if `--stitched N` would make a puzzle easier than its grade?** The grade stays true. The
  sheet gets the most steps, up to N, that keep it, even none.

## Rules that must always hold
1. The answer sheet shows a thread that obeys every rule printed on the puzzle.
2. No other thread solves the puzzle.
3. I never have to guess: the deductions that the answer sheet prints are enough.
4. The grade names the hardest deduction that I need: no easier ones will do, and I need no harder.
   That holds with whatever steps are stitched for me.
5. Every sock has a hole, and is left half mended while the needle attends to a rival.
6. The sheet shows the puzzle that was checked, and doesn't give its answer away, but for the first
   steps that I ask for with `--stitched`.
7. Everything is black on white and fits the page, with squares big enough for a pencil. A hint
   page's picture needs no room for a pencil, but none of that page's type is smaller than its footer's.
8. A saved puzzle is never beside another puzzle's answer, even if a run fails or two run at once.
   Nor does a run with `--hints` newly pair a trial's sheets with another puzzle's hint pages.
9. Making one puzzle never replaces or removes the sheets of one with another seed, number, grade or
   number of socks.
10. Running the same command again never costs me a sheet or a hint page that it made before, or a
    link to one, even if it fails.
11. Every hint, and its reason, is true, and follows by the deduction that it names from the puzzle,
    EXITS and the hints before it.
12. EXITS and the hints together finish the puzzle.
13. A hint page's picture shows nothing that isn't yet known before its first hint.
14. The thread on a puzzle sheet is the start of its answer, on the right sides.
15. The sheet and the printed line tell me truly how many steps are drawn.
16. A run never changes or removes a symbolic link under a sheet's name, and never writes through one.
17. The same seed and options always give the same sheets, byte for byte, so a footer that's already
    printed makes its sheet again.

## Other rules that a user would notice
- Every sheet has at least two socks with a demand, and at least one without. Beyond two, a demand
  is dropped if the puzzle still earns its grade without it.
- No two socks on a sheet share a pattern, a complaint or a history. A rival that a note names is a
  sock that it touches. A crowded margin leaves out some histories, but never a demand.
- A hole has clear white between it and a sock's hatching, ribs and outline, on both sheets. The
  hatching and ribs give way to it, and the outline stays unbroken.
- No pattern looks like a hole, the knot, or the small ring where the needle changes socks.
- The worked example's caption follows its thread in order, and explains its demand.
- Morale depends only on the trial's number. It reaches 0% at trial 13, and stays there.
- A sheet's footer has the options that make it again.
- A file that already holds just what a run would save survives, wherever the run fails. Anything
  else under a name that it saves to is replaced, unless it's a symbolic link. If a file can't be read
  to tell which, the run fails.
- If several of a trial's names are links, the message names only the first: the puzzle's, then the
  answer's, then the hint pages'. Links are looked for once the trial has been made, just before it's saved.
- The warning about another grade follows its trial's line, easiest grade first. A link or a folder
  under that name counts as a sheet. A name that can't be looked up gets no warning, and stops nothing.
- A rerun always writes the puzzle again, so it fails if there's no room, even when both sheets are right.
- A run that stops partway may leave one of a trial's sheets without the other. Running it again makes both.
- A stitched sheet's footer has the N that was asked for, even if fewer steps are drawn. If none is,
  the sheet says why, and the printed line has `0 steps stitched`.
- Stitched steps have to leave a puzzle needing its grade's deductions, but not three times.
- The answer sheet's USES and conclusion, and the hint pages, take no account of stitched steps.
- A puzzle's plain and stitched sheets replace each other in one step, so a run that fails leaves
  one or the other.
- `--hints` changes neither the puzzle nor the answer sheet. A run without it never touches hint
  pages, and one with it leaves alone those that are numbered past the trial's last.
- Wrong hint pages are removed before the sheets are saved, and new ones are saved last. So a page
  that can't be removed stops the whole trial, and a failed run may leave sheets without their hints.
- There's one hint for each of the solver's steps other than EXITS, in its order, twelve to a page.
- A nudge has just the hint's number, its deduction and one square. The picture, its key and the
  methods are on the nudges' side of the fold, so they can be read while the right parts are hidden.
- No hint gives the needle's square a side. One that gave a side at a hole would say "across" or
  "down", but none has to, since EXITS threads every hole before the first hint.
- What a hint says that a sock still needs comes after its holes and its squares known to be above.
- If a fork's own square is the needle's, or its side is known already, the hint gives a neighbor's.
- A hint page's picture crosses only the steps that hints ruled out, and not those that EXITS closed.
  It leaves out the socks' patterns. If an earlier FORKS only tied two sides together, it marks that
  on one of the fork's exits, until thread or known sides show it. The white around that mark, or
  around a cross, may break a sock's outline there.
