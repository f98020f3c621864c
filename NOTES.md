# Notes

## Open questions about the spec
None.

## Settled by the owner
- **Which squares are "every square"?** Every square of every sock. The socks make one pile
  with a ragged edge and no gaps inside it, and the graph paper around it is out of play.
- **Where is the needle, and which side does the thread start on?** The needle has a bare square of
  its own between the socks. The thread enters its first sock above the wool.
- **Does a hole count toward a demand?** Yes, once, since one of its two passes is on top.
- **What is "guessing"?** Pencilling something in and following it until it fails. No puzzle needs that.
- **What earns a grade?** The solver, taking the easiest step first, turns to that grade's deductions
  at least three times. For routine, that means sides. A person may find a shorter way.
- **Must a routine puzzle need its demands?** No, they may be just a check.
- **How long may a puzzle take to make?** There's no bound.
- **Should a run replace another puzzle's files?** No. Their names have the seed, the trial's number,
  the grade and the number of socks. Files under the older, shorter names are left alone.

## Rules that must always hold
1. The answer sheet shows a thread that obeys every rule printed on the puzzle.
2. No other thread solves the puzzle.
3. I never have to guess: the deductions that the answer sheet prints are enough.
4. The grade names the hardest deduction that I need: no easier ones will do, and I need no harder.
5. Every sock has a hole, and is left half mended while the needle attends to a rival.
6. The sheet shows the puzzle that was checked, and doesn't give its answer away.
7. Everything is black on white and fits the page, with squares big enough for a pencil.
8. A saved puzzle is never beside another puzzle's answer, even if a run fails or two run at once.
9. Making one puzzle never replaces or removes the sheets of one with another seed, number, grade or
   number of socks.
10. Running the same command again never costs me a sheet that it made before, even if it fails.

## Other rules that a user would notice
- Every sheet has at least two socks with a demand, and at least one without. Beyond two, a demand
  is dropped if the puzzle still earns its grade without it.
- No two socks on a sheet share a pattern, a complaint or a history. A rival that a note names is a
  sock that it touches. A crowded margin leaves out some histories, but never a demand.
- A hole has clear white between it and a sock's hatching, ribs and outline, on both sheets. The
  hatching and ribs give way to it, and the outline stays unbroken.
- No pattern looks like a hole, the knot, or the small ring where the needle changes socks.
- The worked example's caption follows its thread in order, and explains its demand.
- Morale depends only on the trial's number. It reaches 0% at trial 13, and stays there.
- A sheet's footer has the options that make it again.
- A file that already holds just what a run would save survives, wherever the run fails. Anything
  else under a trial's two names is replaced. If a file can't be read to tell which, the run fails.
- A rerun always writes the puzzle again, so it fails if there's no room, even when both sheets are right.
- A run that stops partway may leave one of a trial's sheets without the other. Running it again makes both.
