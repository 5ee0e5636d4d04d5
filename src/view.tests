// The screen as a whole, at any size. Each subject that it shows has its tests in screen/.
import ./screen/player { Player, arrangement, page_down, panel_after, player_after, screen_after }

test "the remarks, tiles and pencil marks are all on the screen" {
  lines = screen_after("1a2b5cD6ED-Fvg").lines().map(line => "{line}")
  expect lines[0]
    == " The Tenor Among the Altos                                          easy case 1"
  expect lines[2] == " Ada?  A1   Ivy stood directly behind Fay.  A2   Fay wasn't beside Gus."
  expect lines[8] == " Gus   G1   I stood just left of Dot.       G2   Ivy stood beside Bea."
  expect lines[13].starts_with("  │ 1  Ada     2  Bea     3         │")
  expect lines[16].starts_with(" │  4          5  Cal    [6        ] │")
  expect lines[17].starts_with(" │  abcDE·GHI  abc·e·ghi [abc···GHI] │")
  expect lines[22] == "              Dot Eve Fay Gus Hal Ivy"
}

const readme: Str = embed "../README.md"

test "the first case in README.md plays as it's shown there" {
  picture = screen_after("2c3g#7\r").lines().map(line => "    {line}")
  expect readme.lines().join("\n").contains(picture.join("\n"))
  expect panel_after("2c3g#7\r4a7b6d1e8f9h5itgy").starts_with("♪ Solved! Gus is the tenor.")
}

test "the line of keys shows the check, and is whole" {
  expect screen_after("").lines()[23]
    == " a-i place  A-I cross  v alto  t accuse  ? hint  ! check  n new  k help  q quit"
  expect screen_after("?").lines()[23].ends_with("! check  Esc close")
}

test "the help and the menu of grades fit on the screen" {
  expect screen_after("k").contains("Press any key to go back.")
  expect not screen_after(each("", "k", "n", "?")).contains("…")
  expect screen_after(each("ka", "k{page_down}")) == screen_after("")
  expect panel_after("an").starts_with("Leave this case for a new one? 1 easy")
  expect panel_after("n").ends_with("3 hard Adds supposition. Any other key goes back.")
}

test "F1 opens the help, and the key that closes it does nothing else" {
  f1 = "\x1bOP"
  expect screen_after(f1) == screen_after("k")
  expect screen_after("{f1}a") == screen_after("")
}

test "a screen of any size can be drawn" {
  var player = Player(size: (each(0, 1, 80, 300), each(0, 1, 24, 90)))
  player.type_in("a")
  expect player.screen().lines().size <= 90
}

test "a small terminal is told what size it needs" {
  expect Player(size: each((79, 24), (80, 23))).screen().contains("at least 80 by 24")
}

test "a case can't be lost to a question that a small terminal hides" {
  var player = player_after("1a")
  before = player.screen()
  player.resize((60, 20))
  player.type_in(each("qq", "qy", "n1", "n1y"))
  player.resize((80, 24))
  expect not player.has_quit() and player.screen() == before
}

const all_keys = "abcdefghiABCDEFGHI123456789xu-|vTtyk?[]!sr#0\x1b\r\x7f"

const sizes = [(80, 24), (120, 40), (79, 24), (80, 23), (200, 10), (40, 60)]

test "a key counts exactly when the game is on the screen" (steps: List<(u8, u8)>) {
  var resized = Player(), steady = Player()
  keys = "{all_keys}nq".char_list()
  for (size, choice) in steps.first_items(30) {
    key = "{keys[choice % keys.size]}"
    resized.resize(sizes[size % sizes.size])
    if not resized.screen().starts_with("Please make the terminal") { steady.type_in(key) }
    resized.type_in(key)

    resized.resize((80, 24))
    expect resized.screen() == steady.screen() and resized.has_quit() == steady.has_quit()
    if resized.has_quit() { return }
  }
}

test "whatever is typed, the case can still be finished" (choices: List<u8>) {
  var keys = ""
  for choice in choices { keys.push(all_keys[choice % all_keys.size]) }

  // A space cancels any question, and the tiles are lifted before they're placed.
  screen = screen_after("{keys} 1x2x3x4x5x6x7x8x9x{arrangement}tgy")
  expect screen.contains("Solved! Gus is the tenor.")
}

// Draws the line of keys that goes with a hint, for `with_hint` in screen/hint_secrecy.tests.
pub fn draw_hint_keys() { ui.styled_text(key_line(hint_keys), wraps: false) }
