// Checking the board, showing a slip and going back.
import ../reader
import ../styles
import ./player { arrangement, page_down, panel_after, player_after, screen_after }

test "a check says how many slips there are, and not which" {
  expect panel_after("!").starts_with("Nothing to check.")
  expect panel_after("!2c5Ava!").starts_with("No slips.")
  expect panel_after("4-c!").starts_with("No slips.")
  expect panel_after(each("Tg!", "vgTg!", "TaTg!")).starts_with("No slips.")
  expect panel_after("vgTa!").starts_with("2 slips.")
  expect panel_after("2C1e9A!").starts_with("1 slip.")
  expect panel_after("1e5cvg2C!").starts_with("3 slips.")
  expect not panel_after("1e5cvg2C!").contains(each(reader.names))
}

test "a check takes the place of a hint, which can be reopened" {
  expect screen_after("2C??????!") == screen_after("2C!")
  expect screen_after("2C??????!]") == screen_after("2C??????")
}

test "the next key clears a check, and does its usual job" {
  before = each("", "2c5Ava", "2C")
  check = each("!", "!s")
  key = each("1e", "u", "?", "n", "va", "k ", "\x1b", "\x1b[A", page_down, "\x07", "\x1b[Z")
  expect screen_after("{before}{check}{key}") == screen_after("{before}{key}")
}

test "a solved case isn't checked, even if it has a wrong mark" {
  solved = "2C{arrangement}tgy{each("", "?")}"
  expect screen_after("{solved}!") == screen_after(solved)
}

test "the solved screen says how many checks counted" {
  keys = "2C!!s#7\r!r{arrangement}!"
  expect panel_after(keys).starts_with("No slips.") and screen_after(keys).contains(" Gus? ")
  expect panel_after("{keys}tgy").ends_with(
    "You took 1 hint, and made 0 wrong accusations. You checked your work 2 times. "
      + "Press n for a new case."
  )
  expect screen_after("{keys}tgy!r#2\r\x1b") == screen_after("{keys}tgy")
  expect panel_after("2C!{arrangement}tgy!").contains("You checked your work 1 time.")
  expect not panel_after("!{arrangement}tgy!").contains("checked")
}

test "s and r do nothing unless the panel reports slips" {
  before = each("", "!", "2c5Ava!", "2d", "2d!3", "2d?", "2d!?", "2d!\x1b", "2d!{page_down}")
  expect screen_after("{before}{each("s", "r")}") == screen_after("{before}z")
  expect screen_after("2d!s3r") == screen_after("2d3")
  expect screen_after("2c5Ava!r!1e") == screen_after("2c5Ava1e")
}

// Each row has the keys, what the oldest slip was, and the first hint that contradicts it.
const oldest_slips = [
  ("2C1e9A!", "You crossed Cal out at 2.", 7),
  ("1e5cvg!", "You put Cal's tile at 5.", 6),
  ("1e5cvg!sx!", "You marked Gus as an alto.", 16),
  ("2c1e2e!", "You put Cal's tile at 1.", 6),  // Eve and Cal traded places, so they tie.
  ("2d!", "You put Dot's tile at 2.", 7),      // This hint puts Cal there.
  ("vg5c!", "You marked Gus as an alto.", 16),
  ("5cvg6c!", "You marked Gus as an alto.", 16),   // A tile that moves is a new slip.
  ("2CvgCC!", "You marked Gus as an alto.", 16),   // So is a mark that's made again.
  ("vg2C!ru!", "You marked Gus as an alto.", 16),  // Undo gives each slip its age back.
  ("Ta5c!", "You marked Ada as the tenor.", 1),
  ("Ti!", "You marked Ivy as the tenor.", 16),  // The first hint still suspects her.
  ("Ta5cTb!", "You put Cal's tile at 5.", 6),   // A tenor mark that moves is a new slip.
]

test "s says what the oldest slip was, and which hint contradicts it" {
  (keys, deed, number) = each(oldest_slips)
  expect panel_after(keys).contains("Press s to show")
  expect panel_after("{keys}s")
    .starts_with("{deed} The first hint that contradicts this is #{number}.")
  expect screen_after("{keys}ss") == screen_after("{keys}s")
}

// Returns the column, the row and the text of all that's drawn as a slip.
fn slips_drawn_after(keys: Str) -> List<(Int, Int, Text)> {
  var drawn = List<(Int, Int, Text)>()
  for row, runs in player_after(keys).frame.runs() {
    var column = 0
    for run in runs {
      if run.style == styles.slip_style { drawn.push((column, row, run.text)) }
      column += run.text.char_count()
    }
  }

  drawn
}

test "only the slip that's shown stands out, and the cursor stays put" {
  expect slips_drawn_after("5cvg2C!s") == [(17, 16, " Cal ")]
  expect slips_drawn_after("2CA1C5cvg!s") == [(17, 14, "·")]
  expect slips_drawn_after("vgva2C5c!s") == [(1, 8, "Gus")]
  expect slips_drawn_after("Tivg5c!s") == [(1, 10, "Ivy♪")]
  expect slips_drawn_after("5cvg2C{each("!", "!s1")}").is_empty()
  expect screen_after("5c6!s").contains("│  4          5! Cal    [6        ] │")
  expect screen_after("2C3!s").contains("│ 1          2!        [3        ]│")
}

test "a check says how far back the last board without a slip is" {
  expect panel_after("2C1e9A!").contains("Press r to go back 3 moves,")
  expect panel_after("4-c!1-c!").starts_with("1 slip.")
  expect panel_after("4-c!1-c!").contains("Press r to go back 1 move,")

  // Cal's tile has been lifted, but every board since it was placed has had some slip.
  expect panel_after("1e5cvg!x!").contains("Press r to go back 3 moves,")
  expect screen_after("1e5cvg!x!r") == screen_after("1e5")
}

test "r is still offered once a slip is shown" {
  (keys, count, moves, left) = each(
    ("2C1e9A!", "1 slip.", "3 moves", "9"),
    ("1e5cvg!", "2 slips.", "2 moves", "1e5"),
    ("1e5cvg!sx!", "1 slip.", "3 moves", "1e5"),
    ("2c1e2e!", "2 slips.", "1 move", "2c1e2"),
    ("TgTa1e!", "1 slip.", "2 moves", "Tg1"),
  )

  expect panel_after(keys).starts_with(count)
  expect panel_after("{keys}{each("", "s")}").contains("Press r to go back {moves},")
  expect screen_after("{keys}sr") == screen_after(left)
}

test "going back is one move, and the earlier moves can still be undone" {
  expect screen_after("2C1e9A!r") == screen_after("9")
  expect screen_after("2C1e9A!ru") == screen_after("2C1e9A")
  expect screen_after("2C1e9A!ruu") == screen_after("2C1e9")
  expect screen_after("2C1e9A!r1e5c!r") == screen_after("1e5")
}
