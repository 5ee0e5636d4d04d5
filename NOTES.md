# Notes

## Open questions about the spec
None.

## Rules that must always hold
1. Exactly one arrangement and one tenor fit the remarks of my case.
2. Everything that the tenor says is false, and everything that the altos say is true.
3. The remarks and earlier deductions that a hint names are enough to force its conclusion.
4. A hint never depends on the hidden answer or on my pencil marks. A check isn't a hint, so it may
   look at both.
5. I can finish a case with the kinds of reasoning in its grade, and not with easier ones alone.
6. My accusation succeeds exactly when I have every singer's place right, and the tenor too.
7. No name tile is ever in two places, and no two tiles share a place.
8. A check counts exactly the tiles and marks that rule out the answer.
9. Going back leaves a board that I really had, with no slip, and one undo reverses it.
10. Checking, showing a slip and going back never open, count or reword a hint, and never solve a
    case.
11. At most one singer is pencilled in as the tenor, and nobody is marked as both tenor and alto.
12. Pencilling in a tenor never accuses anyone, moves a tile or changes which hint I get.
13. A hint looks the same whatever the hidden answer is.
14. Only `y` confirms a question that asks for `y`.
15. Apart from Ctrl-C, no key quits or replaces an unsolved case that has my work in it, until I've
    answered `y`.
16. In a hard case, the tenor is about as likely to make a denial as an alto is.

## Other rules
- An accusation needs all nine tiles. A wrong one is counted, and is answered with the first remark
  that it doesn't fit, and play goes on. Once a case is solved, its board can't change.
- A tile that's put on a taken spot trades places with the one there.
- `T` and a letter pencils that singer in as the tenor, or rubs the mark out, as one move. Marking
  another singer moves the mark. A singer's tenor and alto marks replace each other, and rubbing one
  out doesn't bring the other back.
- The marked singer has a ♪ in the list, and their ✗ is green and their ✓ is red. Once a case is
  solved, the list shows none of that, and `T` does nothing.
- `?` shows the first deduction that hasn't been read and that the tiles don't already agree with.
  When all have been, it returns to the first that a tile still has to follow. Tiles only choose
  which hint is shown, and are never part of its argument.
- With no hint on the screen, `[` or `]` reopens the one that was shown last.
- `#`, one or two digits and Enter open the hint with that number, and no other. `07` is 7. A number
  that has no hint gets "No such hint", and costs nothing. Any other key only goes back, and that
  includes a third digit, Backspace, and Enter before a digit.
- Each deduction that's opened counts as one hint, however often it's read. Once a case is
  solved, its hints can still be read, and they no longer count. So "No more hints" suggests `[`
  only then, and until then suggests `t`.
- A slip is a tile on a spot that isn't its singer's, a singer crossed out at their own spot, the
  tenor marked as an alto, or an alto marked as the tenor. `!` says how many there are, in place of
  any hint, or "Nothing to check" if the board is empty. Once a case is solved, `!` does nothing.
- `s` and `r` work only while the panel reports slips or shows one. Any other key clears a check's
  result and does its usual job, even PgDn or a key with Ctrl.
- `s` shows the slip that would take the most presses of `u` to disappear, and ties go
  alphabetically by singer. So a wrong tile or tenor mark that moves, and is still wrong, is a new
  slip.
- With a slip comes the number of the first hint whose conclusion alone contradicts it. For a tile,
  that rules its spot out for its singer, or puts another singer exactly there. For a cross-out, it
  puts the singer exactly there, and for an alto mark, it names the tenor. For a tenor mark, it
  leaves that singer out of those who may be the tenor.
- `r` restores the first board with no slip that presses of `u` would reach. That's one more move,
  so the moves that it passes over can still be undone.
- A check counts once, unless the board is empty or is just as it was at the last check that
  counted. `s` and `r` are free. The solved screen gives the count, unless it's 0.
- The kinds of reasoning that a case lists are those that its hints use, even inside a supposition.
  Another route may avoid some of them, but not all that belong to its grade.
- The tenor's remarks are drawn from the same forms as the altos'. Nobody talks about the same pair
  twice, and no two remarks put the same pair in the same relation.
- Over a thousand hard cases, the shares of tenors and of altos who make a denial are within eight
  points, and a singer with two is the tenor at most one time in five. A hard case typically starts
  within half a second, and each of cases 1 to 1000 within five.
- At a question that asks for `y`, every other key goes back and does nothing else. That includes
  `Y`, Enter and Ctrl-Z, but Ctrl-C quits at once.
- Text that the terminal marks as pasted isn't taken as keys. It's ignored, and a question stays up.
- Nothing is saved. An unsolved case has work in it if the board has tiles or marks, or `u` could
  bring some back. Opened hints alone aren't work. If there's work, `q` asks first, and the menu of
  `n` warns and then asks once more, naming the grade. Going back returns to the case, not the menu.
- A grade and a case number always make the same case in one version of the program.
