# Reviews

## 2027-01-06, at 574bd4a
One small bug, in two questions. I found no wrong case, hint or check.

### Bug: "Any other key goes back" isn't true when quitting or accusing
Both start on easy case 1.

| Keys | The panel then says | Next key | What the program did |
|-|-|-|-|
| `4a7bTgq` | "Quit, and lose this case? Press y to quit. Any other key goes back." | `q` | It quit, and the tiles and the mark were lost |
| `4a7b2c6d1e8f3g9h5ita` | "Accuse Ada? Press y to point your baton. Any other key goes back." | Enter | It accused Ada. After `tgy`, the score had "1 wrong accusation" |

Each should go back, as the panel promises, or else the panel should name the key. Neither result
can be undone, and a doubled `q` is an easy slip. The tests expect both keys, so they look
deliberate, but the help, README.md and NOTES.md mention neither. Enter does go back from the
question about quitting.

### For the owner to decide
- **Denials give the tenor away in hard cases.** NOTES.md names the skew. In hard cases 1 to 300,
  74% of tenors made a denial ("wasn't", "no lower than"), and 27% of altos did. A singer with two
  was the tenor 56 times in 114, where chance is 1 in 9. Easy cases 1 to 300 had no such skew.
- **Ctrl-C loses a case without asking,** as NOTES.md says, and nothing is saved.
- **A tenor mark on an alto counts as a slip.** This is the open question in NOTES.md. So `Ta!` tests
  a suspect for one check, and `r` treats a mere suspicion as a mistake to go back past.
- **The safeguard on hints has a gap.** The ticket asks that any use of the answer in showing a hint
  be caught. In a scratch copy, I read the true spot from the later deductions, and made only its
  star bold while Ada is pencilled in as the tenor. It compiled, and all 134 tests passed, since the
  test of whole screens uses just two boards. The committed program has no such leak.

### What I tried
All of this was in the built program, on a terminal, with a solver and a model written apart from it.
- Cases 1 to 200 of each grade, read from the screen. Each has one answer. Each of their 12,925
  hints is forced by what it names, and has the right stars and highlighted remarks.
- 150 random moves in each of 150 of those cases: tiles, cross-outs, `v`, `T`, `u`, `!`, `s` and `r`.
  The board, the signs and their colors, the slips and the final score all matched the model.
- Making 36,000 cases with random numbers. None panicked, and the slowest took 1.9 s.
- Most of the ticket's key sequences, case numbers of 0, -1 and the 64-bit limits, bad options, no
  terminal, no color, a paste, letters that aren't ASCII, and Ctrl keys during a question.
- Scrolling the longest hint, and shrinking the terminal during a question. `T` and a letter keeps a
  hint up, but scrolls it back to its top.
- `!`, `s`, `r` and `q` after 20,000 moves, which each took 5 ms or less.

### What's called proved
In a scratch copy, every claim was still proved with three slips planted: solving a case zeroed its
count of hints, `?` always opened #1, and `v` emptied the board. The compiler also let the choice of
hint learn the tenor by checking a spare game, though that broke proofs. Tests failed on all four.
README.md now says which parts are only tested.

## 2027-01-06, a second review, at 175f2cc
I found no new bug. The code hasn't changed, so the bug and the questions above still stand.

### For the owner to decide
Both start on easy case 1, and both follow NOTES.md.
- **"Look back" costs hints.** After `4a7b2c6d1e8f3g9h5i???`, two hints have been opened, and the panel
  says "No more hints. Your tiles agree with every deduction. Press [ to look back over them." That
  sounds free. But after `[` all the way to #1, and `tgy`, the score is "You took 16 hints".
- **A stray `n` can lose a case.** The menu's `1` to `3` also move to a spot, and `n` is beside `b` and
  `h` on the keyboard. So `4a7bn2c`, typed for `4a7b2c`, starts a medium case, and `u` can't bring the
  old one back. The menu does warn first. The old case's number is no longer shown, so a fresh case
  can't even be started again.

### What I tried
I looked where the first review didn't, in the built program, on a terminal, with a separate model.
- The grades of cases 1001 to 2000 of each grade. A model of the table in README.md finishes every
  easy and medium one, and gets stuck a grade down on every medium and hard one. No two cases are
  the same, and the tenor favors no name or spot.
- The reasons in their 65,037 hints, such as "A1 and B1 can't both be true", and every line of every
  supposition. Each holds, given what its hint cites. No supposition has more than four steps, and
  each hint's kind is in its case's list. The most hints in a case was 40, so two digits reach them.
- 150 random actions in each of 150 cases, before and after solving: `?`, `[`, `]`, `#`, Esc, right
  and wrong tiles, cancelled questions, and 944 wrong accusations. The order of hints, the remark in
  each verdict and the score all matched the model.
- Sixty of the longest hints, at 80 by 24. PgDn shows every word.
- SIGTERM, SIGHUP, SIGINT and SIGQUIT, which each restore the terminal, and closing the terminal,
  which ends the program. Stopping and continuing it, and sizes from 1 by 1 to 1000 by 1000.
- Esc with a quick second key, other terminals' codes for keys, bytes that aren't UTF-8, and keys
  typed straight after quitting. Backspace lifts a tile, unless the terminal sends it as Ctrl-H.
- Starting a case from `n` again by its number, which gives the same case.
