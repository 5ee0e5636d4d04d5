# Notes

## Open questions about the spec
- **Mirror images.** "Beside", "behind" and "below" are all unchanged when the risers are flipped
  left to right, so by themselves they could never leave exactly one arrangement. Here, some
  "beside" remarks also give the side: "Ada stood just left of Bea".
- **A wrong accusation.** The spec doesn't say whether it ends the case. Here it doesn't.
- **May the form of a remark point to the tenor?** In hard cases it does. Denials, such as "I wasn't
  beside Fay", are 43% of the tenor's remarks and 15% of the altos'. So whoever denies the most is
  the tenor in one hard case in three, where chance would give one in nine. Easy and medium cases
  lean far less. The generator could even this out by discarding some cases, but hard ones would
  take longer to make, and their numbers would make different cases.
- **May tiles choose which hint comes next?** The spec rules out only pencil marks and the answer.
  Here `?` passes over what the tiles already show, so a skipped number can confirm a guess. And
  since `u` takes back a mark as it does a tile, a mark can decide which tiles are left to do the
  choosing. The alternative is to give every hint in order, including those that aren't needed.

## Rules that must always hold
1. Exactly one arrangement and one tenor fit the remarks of my case.
2. Everything that the tenor says is false, and everything that the altos say is true.
3. The remarks and earlier deductions that a hint names are enough to force its conclusion.
4. A hint never depends on the hidden answer or on my pencil marks.
5. I can finish a case with the kinds of reasoning in its grade, and not with easier ones alone.
6. My accusation succeeds exactly when I have every singer's place right, and the tenor too.
7. No name tile is ever in two places, and no two tiles share a place.

## Other rules
- An accusation needs all nine tiles. A wrong one is counted, and is answered with the first remark
  that it doesn't fit. Once a case is solved, its board can't change.
- A tile that's put on a taken spot trades places with the one there.
- `?` shows the first deduction that hasn't been read and that the tiles don't already agree with.
  When all have been, it returns to the first that a tile still has to follow. Tiles only choose
  which hint is shown, and are never part of its argument.
- With no hint on the screen, `[` or `]` reopens the one that was shown last.
- Each deduction that's opened counts as one hint, however often it's read. Once a case is
  solved, its hints can still be read, and they no longer count.
- The kinds of reasoning that a case lists are those that its hints use, even inside a supposition.
  Another route may avoid some of them, but not all that belong to its grade.
- The tenor's remarks are drawn from the same forms as the altos', though not as often each. Nobody
  talks about the same pair twice, and no two remarks put the same pair in the same relation.
- Nothing is saved. `q` asks first if an unsolved board has tiles or marks, and Ctrl-C doesn't.
- A grade and a case number always make the same case in one version of the program.
