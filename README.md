# The Tenor Among the Altos

A deduction puzzle for the terminal. Nine singers stood on three stepped rows, and one is a tenor
posing as an alto. Each makes two remarks. The tenor's are both false, and the rest are true. Put
everyone back where they stood, and then accuse the tenor.

     Ada?  A1   Ivy stood directly behind Fay.  A2   Fay wasn't beside Gus.
     Bea?  B1   I stood somewhere below Dot.    B2   I stood beside Fay.
     Cal?  C1   Dot stood directly behind Hal.  C2 ✓ I stood just left of Gus.
     …
      ┌───────────── back ──────────────┐    Hint #7: direct reading
      │ 1          2* Cal    [3  Gus   ]│    Cal is at 2.
      │ ABcDEFgHI  abcdefghi [abcdefghi]│    C2 is true: Cal stood just left of
     ┌┴──────────── middle ─────────────┴┐   Gus.
     │  4          5          6          │   It builds on:
     │  ABcDEFgHI  ABcDEFgHI  ABcDEFgHI  │   #1 Gus or Ivy is the tenor.
    ┌┴───────────── front ───────────────┴┐  #6 Cal is at 2 or 3.

## Running it
It needs a terminal of at least 80 by 24.

    stet build
    tmp/main                          # a fresh easy case
    tmp/main --grade hard --case 5    # the same case each time

| Key | What it does |
|-|-|
| arrows, `1` to `9` | Moves to a spot |
| `a` to `i` | Puts that singer's tile there, or takes it off, as `x` does |
| `A` to `I` | Crosses that singer out there, or rubs the mark out |
| `-` or `\|`, then a letter | Crosses a singer out of the row or the column |
| `v`, then a letter | Marks a singer as an alto |
| `t`, then a letter and `y` | Accuses a singer |
| `?` | Shows the next hint. `[` and `]` turn back and forward, PgDn scrolls and Esc closes it |
| `u`, `n`, `k`, `q` | Undo, new case, help, quit |

*Beside* is next to each other in a row, and *just left of* adds the side, as the screen shows it.
*Directly behind* is the same column, one row back. *Somewhere below* is any lower row, in any
column. A ✓ or ✗ says whether a remark is true of your tiles as they stand.

## Grades
A case has the easiest grade whose kinds of reasoning can finish it. Remarks are only weighed
together when they have singers in common.

| Grade | Kind | The reasoning |
|-|-|-|
| easy | elimination | A singer has one spot left, or a spot has one singer left |
| | direct reading | A remark that's known to be true, or false, limits where a singer is |
| | testing a remark | A remark can't be true, or can't be false |
| | clash | Two remarks can't both be true, so one of their speakers is the tenor |
| medium | agreement | If one remark were false, another wouldn't fit, so its speaker is an alto |
| | combination | Two remarks say more together than apart |
| | blocking | The two singers in a remark need a spot, so a third can't have it |
| | crowding | Two or three singers have only that many spots between them |
| | triple clash | Three remarks can't all be true |
| hard | supposition | A guess at the tenor or a spot leads to a contradiction within four steps |

## What's proved, checked and tested
**Checked on every case before it's shown,** by a search that's proved never to miss a lineup:
- Exactly one arrangement and one tenor fit the remarks, with the tenor's all false and the altos'
  all true.
- The remarks and earlier deductions that each hint cites force its conclusion, and that conclusion
  is true of the answer.

**Proved:**
- An accusation succeeds exactly when the tenor and all nine tiles are right, and a case counts as
  solved only while they are.
- The choice of the next hint depends only on the case's deductions, the hints that you've read and
  your tiles. Pencil marks and the answer have no say.
- No two tiles share a spot.

The solver that writes the hints is given only the remarks, and a case doesn't keep its answer.

**Only tested:** that a case has the right grade, that the hints reach the whole answer, that each
line inside a supposition follows, that making a case succeeds promptly (a hard one typically takes
a tenth of a second), that the English says what was checked, and the keys and the screen.

## The code
All of it is in src/.
- choir and facts have the rules, and checker is the proved search.
- knowledge, reasoning and solver work through a case as a person would. casebook has the checker
  go over their work, and generator draws remarks until they make a case of the right grade.
- board and game have the player's side, app has the keys, and wording has the English.
- view lays out testimony, risers and panel.
