# The Tenor Among the Altos

This is a deduction puzzle that you play in a terminal. Nine singers stood on three stepped rows,
and one of them is a tenor posing as an alto. Each singer makes two remarks about who stood where.
The tenor's are both false, and all the others are true. Your job is to put everyone back where they
stood, and then accuse the tenor. The game makes fresh cases in three grades, and each case has just
one answer.

## A first case
You need a terminal of at least 80 by 24. In a smaller one, the game waits and takes no keys.

    stet build
    tmp/main --case 1

Type `2c` to put Cal on spot 2, and `3g` to put Gus on spot 3. Then type `#7` and press Enter, to
see the hint that explains why Cal is there. The screen now looks like this:

     The Tenor Among the Altos                                          easy case 1
    ────────────────────────────────────────────────────────────────────────────────
     Ada?  A1   Ivy stood directly behind Fay.  A2   Fay wasn't beside Gus.
     Bea?  B1   I stood somewhere below Dot.    B2   I stood beside Fay.
     Cal?  C1   Dot stood directly behind Hal.  C2 ✓ I stood just left of Gus.
     Dot?  D1   Ivy stood somewhere below Gus.  D2   Eve stood beside Cal.
     Eve?  E1   Ada stood just left of Ivy.     E2   Fay stood beside Hal.
     Fay?  F1   Bea stood just left of me.      F2   Cal stood directly behind Ivy.
     Gus?  G1   I stood just left of Dot.       G2   Ivy stood beside Bea.
     Hal?  H1   Bea wasn't directly behind Gus. H2   Eve stood directly behind Ada.
     Ivy?  I1   Hal wasn't directly behind Bea. I2   Gus stood directly behind Dot.
    ────────────────────────────────────────────────────────────────────────────────
      ┌───────────── back ──────────────┐    Hint #7: direct reading
      │ 1          2* Cal    [3  Gus   ]│    Cal is at 2.
      │ ABcDEFgHI  abcdefghi [abcdefghi]│    C2 is true: Cal stood just left of
     ┌┴──────────── middle ─────────────┴┐   Gus.
     │  4          5          6          │   It builds on:
     │  ABcDEFgHI  ABcDEFgHI  ABcDEFgHI  │   #1 Gus or Ivy is the tenor.
    ┌┴───────────── front ───────────────┴┐  #6 Cal is at 2 or 3.
    │   7          8          9           │
    │   ABcDEFgHI  ABcDEFgHI  ABcDEFgHI   │
    └─────────────────────────────────────┘
      Ada Bea     Dot Eve Fay     Hal Ivy
     ? next hint  [ ] earlier, later  PgUp PgDn scroll  ! check  Esc close

The remarks are at the top, and the risers are below them, with the tiles that are still waiting.
The brackets are your cursor, and a hint stars the spots that it leaves for its singer. The letters
under a spot are the singers' initials. One goes small when a tile rules it out, and turns into a
dot when you cross it out.

To finish this case, type `4a7b6d1e8f9h5i` to place the other seven, and `tgy` to accuse Gus.

With no options, `tmp/main` starts a fresh easy case, and `tmp/main --grade hard --case 5` chooses
both the grade and the case. In one version of the game, those always make the same case, so you can
pass them on to a friend. Nothing is saved when you quit.

## How to play
**Read the remarks.** *Beside* means next to each other in a row, and *just left of* adds the side,
as the screen shows it. *Directly behind* means in the same column, one row back. *Somewhere below*
means on any lower row, in any column, and the front row is the lowest.

**Place tiles and make notes.** A tile that you put on a taken spot trades places with the one
there. Once both singers in a remark are placed, a ✓ or ✗ says whether it's true of your tiles. You
can cross singers out of spots, and mark them as altos. You can also pencil one in as the tenor, in
place of any alto mark, and they get a ♪. They should be lying, so their ✗ is green and their ✓ is
red.

**Ask for help if you're stuck.** A hint gives one deduction, with the remarks and earlier hints
that force it. A check counts your *slips*. A slip is a tile on the wrong spot, a singer crossed out
at their own spot, the tenor marked as an alto, or an alto marked as the tenor.

**Accuse the tenor** when all nine tiles are placed. If the tenor or any tile is wrong, you're told
the first remark that doesn't fit, and you play on. If you're right, you see how many hints, wrong
accusations and checks it took. Showing a slip and going back are free, and so is reading the hints
of a solved case.

| Key | What it does |
|-|-|
| arrows, `1` to `9` | Moves to a spot |
| `a` to `i` | Puts that singer's tile there, or takes it off if it's there already |
| `x`, Backspace or Delete | Takes the tile off that spot |
| `A` to `I` | Crosses that singer out there, or rubs the mark out |
| `-` or `\|`, then a letter | Crosses a singer out of the row or the column, or rubs those marks out |
| `v`, then a letter | Marks a singer as an alto, or rubs the mark out |
| `T`, then a letter | Pencils a singer in as the tenor, or rubs the mark out |
| `u` | Undoes your last move |
| `t`, then a letter and `y` | Accuses a singer |
| `?` | Shows the next hint, which Esc closes |
| `[` and `]` | Turns to the hint before or after |
| `#`, a number and Enter | Opens the hint with that number |
| PgUp and PgDn | Scrolls a long hint |
| `!` | Checks your work, and says how many slips it has |
| `s`, after a check | Shows the oldest slip, and the number of the first hint that contradicts it |
| `r`, after a check | Goes back to your last board without a slip. One `u` reverses that |
| `k` or F1 | Shows the help |
| `n`, then `1`, `2` or `3` | Starts a new easy, medium or hard case |
| `q` | Quits |

An unsolved case has your *work* in it if the board has tiles or marks, or if `u` could bring some
back. Then `q` and `n` ask before they lose it. Only `y` confirms, and any other key goes back.
Ctrl-C quits at once.

## Grades
A case has the easiest grade whose kinds of reasoning can finish it. Remarks are only weighed
together when they have singers in common.

| Grade | Kind | The reasoning |
|-|-|-|
| easy | elimination | A singer has one spot left, or a spot has one singer left |
| | direct reading | A remark that's known to be true, or false, limits where a singer is |
| | testing a remark | A remark can't be true, or can't be false |
| | clash | Two remarks can't both be true, so one of their speakers is the tenor |
| medium | agreement | If one remark were false, another wouldn't fit, so its speaker is an alto |
| | combination | Two remarks say more together than apart |
| | blocking | The two singers in a remark need a spot, so a third can't have it |
| | crowding | Two or three singers have only that many spots between them |
| | triple clash | Three remarks can't all be true |
| hard | supposition | A guess at the tenor or a spot leads to a contradiction within four steps |

A *denial* is a remark with "wasn't" or "no lower than". A hard case has four or five, and the tenor
is as likely to make one as an alto is. Other, smaller leanings in the wording remain. For example,
a hard case's tenor says "wasn't directly behind" more often, and "no lower than" less often.

## What's proved, and what's only tested
In short, each case is checked before you see it, and most rules of play are proved. The grades, the
English and the screen are only tested. No proof rules out a crash or a hang.

### Checked on every case
A search that's proved never to miss a lineup checks these. If one failed, the program would crash
at the start, or keep the old case after `n`.
- Exactly one arrangement and one tenor fit the remarks, and the hints spell out both.
- Each hint's conclusion is true, and is forced by the remarks and earlier deductions that it names.
- Where a hint takes a remark as true or false and goes on from there, the deductions that it cites
  settle which it is. Inside a supposition, the guess and the lines above count too.
- Each line of a supposition follows from its own remarks, those deductions, the guess and the lines
  above. The last line is a contradiction, and the hint concludes no more than that allows.

### Proved
**Cases**
- Each singer makes two remarks. Nobody talks about a pair twice, and no two remarks put a pair in
  the same relation.
- A hard case has the tenor and the denials that were picked before any remark was drawn.
- A case lists the kind of reasoning in every line of its hints.

**The board**
- No two tiles share a spot, and a tile that's put on a taken spot trades places with the one there.
- Nobody is marked as both the tenor and an alto. Either mark replaces that singer's other one, and
  leaves the cross-outs and everyone else's alto marks alone.
- In an unsolved case, `T` and a letter gives or takes away the tenor's mark. It accuses nobody,
  moves no tile, and changes neither the hint on the screen nor the next one.

**Hints**
- Two players with the same deductions, hints and tiles get the same hint from the same key,
  whatever their pencil marks. Marks can still change which tiles `u` and `r` leave, and whether
  choosing a grade starts a new case at once.
- A hint's words don't depend on the board.
- Only `?`, `[`, `]` and Enter after `#` open a hint. While you play, each that you open counts once.
- `?` has a hint for you until every tile is right and you've opened one that names the tenor.
- A hint's number opens that hint and counts no other. A number with no hint costs nothing.

**Checks**
- A check counts exactly the slips on the board. It adds one to the score, unless the board is empty
  or is as it was at the last check that did.
- `s` picks a slip that no other would outlast under `u`, and a hint that contradicts it.
- `r` goes back as many moves as it offered, to the latest board without a slip that `u` would
  reach. You really had that board, one `u` reverses going back, and the earlier moves are kept.
- Checking, showing a slip and going back never open or count a hint, change the case or solve it.

**Ending a case**
- An accusation needs all nine tiles. A wrong one is counted, and gets the first remark that it
  doesn't fit.
- The `y` that confirms an accusation solves the case exactly when the tenor and every tile are
  right, and no other key solves it. After that, the board and the score can't change.
- `q` asks first exactly when an unsolved case has your work in it. No key of the game's quits or
  replaces such a case until you've answered `y`, and choosing a grade only asks.
- If a question asks for `y`, any other key goes back and changes nothing else.

The compiler also enforces that a tile has one spot at most, and the tenor's mark one singer. A case
doesn't keep its answer, and only making a case, checking a board and going back can call the
function that works it out. Code that words or draws a hint can't do any of those, but code that
chooses a hint could still learn the answer by running a check.

### Only tested
- **Making a case.** Tests show that it succeeds promptly and passes the checks above, that the
  tenor and the altos use the same forms of remark, and that a hard case's tenor and denials are
  picked evenly. A hard case typically takes a tenth of a second. slow/denials.stet, which is run by
  hand, times 2,000 of them and counts their denials.
- **The grades.** A plain model of the table above has to agree with the solver on each kind up to
  medium. On sample cases, it makes each hint by the kind in its title, and gets stuck a grade down.
- **The English.** A test reads sample cases back from the screen, with every kind of reasoning, and
  checks each sentence. That includes reasons such as "A1 and B1 can't both be true".
- **That a hint's look gives nothing away.** Each hint's screen has to match one that's drawn
  without the later deductions. That's tried with each singer as the tenor, on all 180 boards with
  one tile or mark in a case of each grade, and on a sample of fuller boards.
- **The rest of the keys.** Tests cover how your keys reach the game, including Ctrl-C and keys with
  a modifier or no name. They also cover which singer a letter means, that keys place tiles and make
  marks, typing a hint's digits, and that `y` does quit when you're asked.
- **The rest of hints and checks.** Tests cover the order of hints, that `?` moves on, and that
  solving a case keeps their count. They also show that `s` points to the first hint that will do,
  that slips of one age go alphabetically, and that a check never panics.
- **The screen.** Everything that's drawn, colored or worded is only tested, including the score and
  the warning in the menu of `n`.

## The code
All of it is in src/.
- choir and facts have the rules, and checker is the proved search.
- knowledge, reasoning and solver work through a case as a person would. casebook and argument have
  the checker go over their work, and generator draws remarks until they make a case of the right
  grade.
- board and game have the player's side, and slips compares a board with the answer.
- app says what each key does, and its parts app_rules and app_proofs say what's proved of that.
- view lays out testimony, risers and panel, and styles has what the first two share. wording has
  the English.
- The tests in screen/ play the game through the view, with a file for each subject.
- The tests' own helpers are model (the rules), notepad (the kinds of reasoning) and reader (the
  English). They're kept apart from the code that they check.
