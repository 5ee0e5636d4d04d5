import random
import ./choir { Remark }
import ./model
import ./nine
import ./reader
import ./samples { letter_of }
import ./screen/player {
  Player, arrangement, page_down, panel_after, player_after, screen_after, testimony_end,
  testimony_top, tiles_on,
}

test "the remarks, tiles and pencil marks are all on the screen" {
  lines = screen_after("1a2b5cD6ED-Fvg").lines().map(line => "{line}")
  expect lines[0]
    == " The Tenor Among the Altos                                          easy case 1"
  expect lines[2] == " Ada?  A1   Ivy stood directly behind Fay.  A2   Fay wasn't beside Gus."
  expect lines[8] == " Gus   G1   I stood just left of Dot.       G2   Ivy stood beside Bea."
  expect lines[13].starts_with("  │ 1  Ada     2  Bea     3         │")
  expect lines[16].starts_with(" │  4          5  Cal    [6        ] │")
  expect lines[17].starts_with(" │  abcDE·GHI  abc·e·ghi [abc···GHI] │")
  expect lines[22] == "              Dot Eve Fay Gus Hal Ivy"
}

test "a remark is marked true or false of the tiles" {
  expect screen_after("1i4f").contains("A1 ✓ Ivy stood directly behind Fay.")
  expect screen_after("1i5f").contains("A1 ✗ Ivy stood directly behind Fay.")
}

test "a small terminal is told what size it needs" {
  expect Player(size: each((79, 24), (80, 23))).screen().contains("at least 80 by 24")
}

test "a case can't be lost to a question that a small terminal hides" {
  var player = player_after("1a")
  before = player.screen()
  player.resize((60, 20))
  player.type_in(each("qq", "qy", "n1", "n1y"))
  player.resize((80, 24))
  expect not player.has_quit() and player.screen() == before
}

test "a screen of any size can be drawn" {
  var player = Player(size: (each(0, 1, 80, 300), each(0, 1, 24, 90)))
  player.type_in("a")
  expect player.screen().lines().size <= 90
}

test "the help and the menu of grades fit on the screen" {
  expect screen_after("k").contains("Press any key to go back.")
  expect not screen_after(each("", "k", "n", "?")).contains("…")
  expect screen_after(each("ka", "k{page_down}")) == screen_after("")
  expect panel_after("an").starts_with("Leave this case for a new one? 1 easy")
  expect panel_after("n").ends_with("3 hard Adds supposition. Any other key goes back.")
}

const all_keys = "abcdefghiABCDEFGHI123456789xu-|vTtyk?[]!sr#0\x1b\r\x7f"

test "whatever is typed, the case can still be finished" (choices: List<u8>) {
  var keys = ""
  for choice in choices { keys.push(all_keys[choice % all_keys.size]) }

  // A space cancels any question, and the tiles are lifted before they're placed.
  screen = screen_after("{keys} 1x2x3x4x5x6x7x8x9x{arrangement}tgy")
  expect screen.contains("Solved! Gus is the tenor.")
}

const sizes = [(80, 24), (120, 40), (79, 24), (80, 23), (200, 10), (40, 60)]

test "a key counts exactly when the game is on the screen" (steps: List<(u8, u8)>) {
  var resized = Player(), steady = Player()
  keys = "{all_keys}nq".char_list()
  for (size, choice) in steps.first_items(30) {
    key = "{keys[choice % keys.size]}"
    resized.resize(sizes[size % sizes.size])
    if not resized.screen().starts_with("Please make the terminal") { steady.type_in(key) }
    resized.type_in(key)

    resized.resize((80, 24))
    expect resized.screen() == steady.screen() and resized.has_quit() == steady.has_quit()
    if resized.has_quit() { return }
  }
}

test "each tile is drawn in one place, and each remark is marked as true or false of the tiles" {
  var rng = random.new(each(0..4)), player = Player()
  var spots = [-1; 9]  // A waiting tile has -1.
  for _ in 0..60 {
    (singer, spot) = (rng.below(9), rng.below(9))
    player.type_in("{spot + 1}{letter_of(singer)}")
    if spots[singer] == spot {
      spots[singer] = -1
    } else {
      if spots.find(spot) is some(other) { spots[other] = spots[singer] }
      spots[singer] = spot
    }

    screen = player.screen()
    (on_spots, waiting) = tiles_on(screen)
    for at, name in on_spots {
      expect name == if spots.find(at) is some(there) { reader.names[there] } else { "" }
    }

    unplaced = nine.matching(other => spots[other] < 0).list()
    expect waiting == unplaced.map(other => reader.names[other]).join(" ")

    for id, Remark { speaker, statement } in player.state.game.case.remarks {
      is_settled = spots[statement.subject] >= 0 and spots[statement.object] >= 0
      mark = if not is_settled { " " } else if model.is_true(statement, spots) { "✓" } else { "✗" }
      expect screen.contains("{letter_of(speaker).upper_ascii()}{id % 2 + 1} {mark} ")
    }
  }
}

test "the line of keys shows the check, and is whole" {
  expect screen_after("").lines()[23]
    == " a-i place  A-I cross  v alto  t accuse  ? hint  ! check  n new  k help  q quit"
  expect screen_after("?").lines()[23].ends_with("! check  Esc close")
}

// Returns the names in the list of remarks, each with any sign that follows it.
fn names_after(keys: Str) -> Text {
  screen_after(keys)
    .lines()[testimony_top..testimony_end]
    .map(line => "{line.trim().cut(' ').0}")
    .join(" ")
}

const unmarked = "Ada? Bea? Cal? Dot? Eve? Fay? Gus? Hal? Ivy?"

test names_after {
  "Tg"         => "Ada? Bea? Cal? Dot? Eve? Fay? Gus♪ Hal? Ivy?"
  "TgTg"       => unmarked
  "TgTgT5"     => unmarked
  "vaTiTg"     => "Ada Bea? Cal? Dot? Eve? Fay? Gus♪ Hal? Ivy?"
  "vaTiTgu"    => "Ada Bea? Cal? Dot? Eve? Fay? Gus? Hal? Ivy♪"
  "vaTiTguu"   => "Ada Bea? Cal? Dot? Eve? Fay? Gus? Hal? Ivy?"
  "vgTg"       => "Ada? Bea? Cal? Dot? Eve? Fay? Gus♪ Hal? Ivy?"
  "vgTgTg"     => unmarked
  "vgTgTgu"    => "Ada? Bea? Cal? Dot? Eve? Fay? Gus♪ Hal? Ivy?"
  "vgTgTguvg"  => "Ada? Bea? Cal? Dot? Eve? Fay? Gus Hal? Ivy?"
  "vgTgTguvgu" => "Ada? Bea? Cal? Dot? Eve? Fay? Gus♪ Hal? Ivy?"
  "Tgva"       => "Ada Bea? Cal? Dot? Eve? Fay? Gus♪ Hal? Ivy?"
}

test "T and a letter in either case marks that singer, and changes nothing else on the screen" {
  (singer, before) = (each(0..9), "2C4-d9h?")
  (name, letter) = (reader.names[singer], each(letter_of(singer).upper_ascii(), letter_of(singer)))
  expect screen_after("{before}T{letter}") == screen_after(before).replace("{name}?", "{name}♪")
}

test "T asks whom to mark, and any other key goes back" {
  expect panel_after("T").starts_with("Pencil whom in as the tenor?")
  expect screen_after("TgTgT5T\x1bg") == screen_after("5g")
  expect screen_after("k")
    .contains("v or T, letter   mark a singer as an alto (v), or as the tenor (T)")
}

test "the tenor's mark accuses nobody, and is out of sight once the case is solved" {
  marked = "{arrangement}TgTi"
  expect panel_after(marked) == panel_after("")
  expect panel_after("{marked}t").starts_with("Who is the tenor?")
  expect panel_after("{marked}tgy").contains("You took 0 hints, and made 0 wrong accusations.")
  expect names_after("{marked}tgy") == "Ada Bea Cal Dot Eve Fay Gus! Hal Ivy"
  expect screen_after("{marked}tgy{each("T", "Ta", "Tau")}") == screen_after("{marked}tgy")
}

// Returns each remark that has a ✓ or a ✗, with that sign and its color.
fn signs_after(keys: Str) -> List<Text> {
  var signs = List<Text>(), label = ""
  for run in player_after(keys).frame.runs()[testimony_top..testimony_end].join([]) {
    if run.style.dim { label = run.text }
    if run.text is "✓" | "✗" { signs.push("{label} {run.text} {run.style.color}") }
  }

  signs
}

test signs_after {
  "3g6d2c"     => ["C2 ✓ green", "G1 ✗ red", "I2 ✓ green"]
  "3g6d2cTg"   => ["C2 ✓ green", "G1 ✗ green", "I2 ✓ green"]
  "3g6d2cTgTc" => ["C2 ✓ red", "G1 ✗ red", "I2 ✓ green"]
  "3g6d2cTgvg" => ["C2 ✓ green", "G1 ✗ red", "I2 ✓ green"]
}

test "with the right tiles, every sign is green just when the real tenor is pencilled in" {
  letter = letter_of(each(0..9))
  signs = signs_after("{arrangement}T{letter}")
  expect signs.size == 18
  expect signs.count(sign => sign.ends_with("red")) == if letter == "g" { 0 } else { 4 }
}

test "a solved case has its usual colors, whoever was pencilled in" {
  solved = "{arrangement}Tg{each("", "Ti")}tgy"
  expect signs_after(solved).has(each("G1 ✗ red", "I1 ✓ green"))
  expect player_after(solved).frame.runs() == player_after("{arrangement}tgy").frame.runs()
}

// Draws the line of keys that goes with a hint, for `with_hint` in screen/hint_secrecy.tests.
pub fn draw_hint_keys() { ui.styled_text(key_line(hint_keys), wraps: false) }
