# Notes

## Open questions about the spec
None.

## Rules that must always hold
1. Exactly one arrangement and one tenor fit the remarks of my case, with everything that the tenor
   says false and everything that the altos say true.
2. I can finish a case with the kinds of reasoning in its grade, and not with easier ones alone.
3. In a hard case, the tenor is about as likely to make a denial as an alto is. Over a thousand
   cases, the shares of tenors and of altos who make one are within eight points, and a singer with
   two is the tenor at most one time in five.
4. The remarks and earlier deductions that a hint names are enough to force its conclusion.
5. Which hint I get, what it says and how it looks never depend on the hidden answer or on my pencil
   marks. A check isn't a hint, so it may look at both.
6. No name tile is ever in two places, and no two tiles share a place.
7. At most one singer is pencilled in as the tenor, and nobody is marked as both tenor and alto.
   Pencilling in a tenor never accuses anyone or moves a tile.
8. A check counts exactly the tiles and marks that rule out the answer.
9. Going back leaves a board that I really had, with no slip, and one undo reverses it.
10. Checking, showing a slip and going back never open, count or reword a hint, and never solve a
    case.
11. My accusation succeeds exactly when I have every singer's place right, and the tenor too.
12. Ctrl-C quits at once. No other key quits or replaces an unsolved case that has my work in it,
    until I've answered `y`. At any question that asks for `y`, every other key goes back and does
    nothing else, even `Y`, Enter and Ctrl-Z.

## Other rules
### Cases
- The kinds of reasoning that a case lists are those that its hints use, even inside a supposition.
  Another route may avoid some of them, but not all that belong to its grade.
- A hard case typically starts within half a second, and each of cases 1 to 1000 within five.

### Marks
- Giving, moving or rubbing out the tenor's mark is one move. Rubbing out a singer's tenor or alto
  mark doesn't bring back the mark that it replaced.
- Once a case is solved, the list has no ♪ and its signs have their usual colors. `T` and `!` then
  do nothing.

### Hints
- `?` shows the first deduction that hasn't been read and that the tiles don't already agree with.
  When all have been, it returns to the first that a tile still has to follow. Tiles only choose
  which hint is shown, and are never part of its argument.
- With no hint on the screen, `[` or `]` reopens the one that was shown last.
- `#` takes one or two digits, and `07` is 7. A number that has no hint gets "No such hint". Any
  other key only goes back, and that includes a third digit, Backspace, and Enter before a digit.
- "No more hints" suggests `t` until the case is solved, and `[` only once looking back is free.

### Checks
- A check's result takes the place of any hint. On an empty board, it's "Nothing to check".
- `s` and `r` work only while the panel reports slips or shows one. Any other key clears a check's
  result and does its usual job, even PgDn or a key with Ctrl.
- `s` shows the slip that would take the most presses of `u` to disappear, and ties go
  alphabetically by singer. So a wrong tile or tenor mark that moves, and is still wrong, is a new
  slip.
- With a slip comes the number of the first hint whose conclusion alone contradicts it. For a tile,
  that rules its spot out for its singer, or puts another singer exactly there. For a cross-out, it
  puts the singer exactly there, and for an alto mark, it names the tenor. For a tenor mark, it
  leaves that singer out of those who may be the tenor.
- The solved screen leaves out the count of checks if it's 0.

### Questions
- Opened hints alone aren't work, so `q` and `n` don't ask about them.
- If there's work to lose, the menu of `n` warns, and then asks once more, naming the grade. Going
  back from there returns to the case, not the menu.
- Text that the terminal marks as pasted isn't taken as keys. It's ignored, and a question stays up.
