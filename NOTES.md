# Notes

## Open questions about the spec
- **Mirror images.** "Beside", "behind" and "below" are all unchanged when the risers are flipped
  left to right, so by themselves they could never leave exactly one arrangement. Here, some
  "beside" remarks also give the side: "Ada stood just left of Bea".
- **A wrong accusation.** The spec doesn't say whether it ends the case. Here it doesn't.

## Rules that must always hold
1. Exactly one arrangement and one tenor fit the remarks of my case.
2. Everything that the tenor says is false, and everything that the altos say is true.
3. The remarks and earlier deductions that a hint names are enough to force its conclusion.
4. A hint never depends on the hidden answer or on my pencil marks.
5. I can finish a case with the kinds of reasoning in its grade, and not with easier ones alone.
6. My accusation succeeds exactly when I have every singer's place right, and the tenor too.
7. No name tile is ever in two places, and no two tiles share a place.
