# The Tenor Among the Altos

A deduction puzzle for the terminal. Nine singers stood on three stepped rows, and one is a tenor
posing as an alto. Each makes two remarks. The tenor's are both false, and the rest are true. Put
everyone back where they stood, and then accuse the tenor.

     Ada?  A1   Ivy stood directly behind Fay.  A2   Fay wasn't beside Gus.
     Bea?  B1   I stood somewhere below Dot.    B2   I stood beside Fay.
     Cal?  C1   Dot stood directly behind Hal.  C2 ✓ I stood just left of Gus.
     …
      ┌───────────── back ──────────────┐    Hint #7: direct reading
      │ 1          2* Cal    [3  Gus   ]│    Cal is at 2.
      │ ABcDEFgHI  abcdefghi [abcdefghi]│    C2 is true: Cal stood just left of
     ┌┴──────────── middle ─────────────┴┐   Gus.
     │  4          5          6          │   It builds on:
     │  ABcDEFgHI  ABcDEFgHI  ABcDEFgHI  │   #1 Gus or Ivy is the tenor.
    ┌┴───────────── front ───────────────┴┐  #6 Cal is at 2 or 3.

## Running it
It needs a terminal of at least 80 by 24. In a smaller one, the game waits and takes no keys.

    stet build
    tmp/main                          # a fresh easy case
    tmp/main --grade hard --case 5    # the same case each time

| Key | What it does |
|-|-|
| arrows, `1` to `9` | Moves to a spot |
| `a` to `i` | Puts that singer's tile there, or takes it off, as `x` does |
| `A` to `I` | Crosses that singer out there, or rubs the mark out |
| `-` or `\|`, then a letter | Crosses a singer out of the row or the column |
| `v`, then a letter | Marks a singer as an alto |
| `T`, then a letter | Pencils a singer in as the tenor, or rubs the mark out |
| `t`, then a letter and `y` | Accuses a singer |
| `?` | Shows the next hint. `[` and `]` turn back and forward, PgDn scrolls and Esc closes it |
| `#`, a number and Enter | Opens the hint with that number |
| `!` | Checks your work, and says how many slips it has |
| `s`, after a check | Shows the oldest slip, and the number of the first hint that contradicts it |
| `r`, after a check | Goes back to your last board without a slip. One `u` reverses that |
| `u`, `n`, `k`, `q` | Undo, new case, help, quit |

If an unsolved case has your work in it, `q` and `n` ask before they lose it. Only `y` confirms, and
any other key goes back. Ctrl-C quits at once.

*Beside* is next to each other in a row, and *just left of* adds the side, as the screen shows it.
*Directly behind* is the same column, one row back. *Somewhere below* is any lower row, in any
column. A ✓ or ✗ says whether a remark is true of your tiles as they stand. The singer whom you
pencil in as the tenor gets a ♪. They should be lying, so their ✗ is green and their ✓ is red.

A *slip* is a tile on the wrong spot, a singer crossed out at their own spot, the tenor marked as an
alto, or an alto marked as the tenor. The solved screen says how many times you checked. `s` and `r`
are free.

## Grades
A case has the easiest grade whose kinds of reasoning can finish it. Remarks are only weighed
together when they have singers in common.

| Grade | Kind | The reasoning |
|-|-|-|
| easy | elimination | A singer has one spot left, or a spot has one singer left |
| | direct reading | A remark that's known to be true, or false, limits where a singer is |
| | testing a remark | A remark can't be true, or can't be false |
| | clash | Two remarks can't both be true, so one of their speakers is the tenor |
| medium | agreement | If one remark were false, another wouldn't fit, so its speaker is an alto |
| | combination | Two remarks say more together than apart |
| | blocking | The two singers in a remark need a spot, so a third can't have it |
| | crowding | Two or three singers have only that many spots between them |
| | triple clash | Three remarks can't all be true |
| hard | supposition | A guess at the tenor or a spot leads to a contradiction within four steps |

A *denial* is a remark with "wasn't" or "no lower than". A hard case has four or five, and the tenor
is as likely to make one as an alto is. Other, smaller leanings in the wording remain. For example,
a hard case's tenor says "wasn't directly behind" more often, and "no lower than" less often.

## What's proved, checked and tested
**Checked on every case before it's shown,** by a search that's proved never to miss a lineup. If
one of these failed, the case wouldn't be shown: the program would crash at the start, or keep the
old case after `n`. That none fails is only tested.
- Exactly one arrangement and one tenor fit the remarks, with the tenor's all false and the altos'
  all true.
- The remarks that each hint names, and the earlier deductions that it cites, force its conclusion.
  That conclusion is true of the answer.
- Where a hint takes a remark as true or false and goes on from there, the deductions that it cites
  settle which it is. Inside a supposition, the guess and the lines above count too.
- Each line of a supposition follows from its own remarks, those deductions, the guess and the lines
  above. The last line is a contradiction, and the hint concludes no more than that allows.
- The hints name every singer's spot and the tenor.

These checks are about the deductions as data. Their English is only tested, and so are reasons such
as "A1 and B1 can't both be true".

**Proved:**
- The key that confirms an accusation solves the case exactly when the tenor and all nine tiles are
  right, and no other key solves it. After that, the board and the score can't change.
- An accusation needs all nine tiles. A wrong one is counted, and its verdict has the first remark
  that it doesn't fit.
- Two players who have the same deductions, hints and tiles get the same hint from the same key,
  whatever their pencil marks. The panel's words for it don't depend on the board, and only `?`,
  `[`, `]` and Enter after `#` open a hint. (Marks can change which tiles `u` and `r` leave, and
  whether choosing a grade starts a new case at once.)
- Nobody is marked as both the tenor and an alto. Either mark replaces that singer's other one, and
  leaves the cross-outs and everyone else's alto marks as they were.
- In an unsolved case, `T` and a letter gives that singer the tenor's mark or takes it away. It
  accuses nobody, moves no tile, and changes neither the hint on the screen nor the next one.
- `q` asks first exactly when an unsolved case has work on the board, or work that `u` could bring
  back.
- No key quits or replaces such a case until you've answered `y`, and choosing a grade only asks. If
  a question asks for `y`, any other key goes back and changes nothing else. That the screen
  passes your keys on is only tested, and so are Ctrl-C, other keys with a modifier, and unusual
  ones such as the keypad's 5 with Num Lock off.
- A hard case has the tenor and the denials that were picked before any remark was drawn. That
  they're picked evenly is only tested.
- Entering a hint's number opens that hint and counts no other. A number with no hint costs nothing.
- A check counts exactly the tiles and marks that rule out the answer, on the board as it stands. It
  adds one to the score, unless the board is empty or is as it was at the last check that did.
- `s` picks a slip that no other would outlast under `u`, and points to a hint whose conclusion
  contradicts it. That no earlier hint does is only tested.
- `r` goes back as many moves as it offered, to the latest board without a slip that `u` would
  reach. You really had that board, one `u` reverses going back, and the earlier moves are kept.
- Checking, showing a slip and going back never open or count a hint, change the case or solve it.
- `?` always has a hint for you, until every tile is right and you've opened one that names the
  tenor. That it moves on to a new one is only tested.
- While you play, each hint that you open counts once. That solving the case keeps that count is
  only tested.
- No two tiles share a spot, and a tile that's put on a taken spot trades places with the one there.
- Each singer makes two remarks. Nobody talks about a pair twice, and no two remarks put a pair in
  the same relation.
- The kinds of reasoning that a case lists include that of every line of its hints.

The rules for alto marks and for trading places are proved of the board. That your keys make those
moves is only tested. No proof rules out a crash or a hang, or covers what's drawn on the screen.

**Enforced by the compiler:**
- A tile has room for only one spot, and the tenor's mark for only one singer.
- A case doesn't keep its answer. One function works it out from the deductions, and only making a
  case, checking a board and going back can call it. Code that words or draws a hint can't do any of
  those. Code that chooses a hint could still learn the answer by running a check.

**Only tested:**
- The grades. A plain model of the table above has to agree with the solver on what each kind up to
  medium shows, and on which remarks those kinds can finish. On sample cases, it makes each hint by
  the kind in its title, and gets stuck a grade down.
- The English. On sample cases that have every kind of reasoning, a test reads the remarks and hints
  back from the screen, and checks each sentence.
- That nothing pieces the answer together some other way to show a hint. On sample cases that have
  each singer as the tenor, every hint's screen has to match, in text and style, one that's drawn
  without the later deductions. On a case of each grade, that's tried on all 180 boards that have
  one tile or mark. Boards with more are only sampled.
- The rest of the keys and the screen: which singer a letter means, typing a hint's digits, the
  order of hints, that `y` then quits, the warning in the menu of `n`, and how the tiles,
  marks, ticks, stars, slips and score are drawn, colored and worded.
- That slips of the same age go alphabetically, and that a check never panics. On random play,
  checks have to agree with a model that presses `u` and looks.
- That the tenor and the altos use the same forms of remark.
- That making a case succeeds promptly. A hard one typically takes a tenth of a second.
  slow/denials.stet, which is run by hand, times 2,000 hard cases and counts their denials.

## The code
All of it is in src/.
- choir and facts have the rules, and checker is the proved search.
- knowledge, reasoning and solver work through a case as a person would. casebook and argument have
  the checker go over their work, and generator draws remarks until they make a case of the right
  grade.
- board and game have the player's side, and slips compares a board with the answer. app has the
  keys, and wording has the English.
- view lays out testimony, risers and panel, and styles has what the first two share.
- The tests in screen/ play the game through the view, with a file for each subject.
- The tests' own helpers are model (the rules), notepad (the kinds of reasoning) and reader (the
  English). They're kept apart from the code that they check.
