// Pencil marks, and how the tenor's mark colors the signs.
import ../nine
import ../reader
import ../samples { letter_of }
import ./player {
  arrangement, panel_after, player_after, screen_after, spot_column, spot_row, testimony_end,
  testimony_top,
}

// Returns the spots, as the screen numbers them, where Ada's letter has turned into a dot.
fn ada_crossed_out_after(keys: Str) -> List<Int> {
  lines = screen_after(keys).lines().map(line => line.char_list())
  is_dot = nine.matching(spot => lines[spot_row(spot) + 1][spot_column(spot)] == '·')
  is_dot.list().map(spot => spot + 1)
}

test ada_crossed_out_after {
  "2A|a"     => [2, 5, 8]
  "2A|a|a"   => []
  "2A|a|au"  => [2, 5, 8]
  "2A|a|auu" => [2]
}

// Returns the names in the list of remarks, each with any sign that follows it.
fn names_after(keys: Str) -> Text {
  screen_after(keys)
    .lines()[testimony_top..testimony_end]
    .map(line => "{line.trim().cut(' ').0}")
    .join(" ")
}

const unmarked = "Ada? Bea? Cal? Dot? Eve? Fay? Gus? Hal? Ivy?"

test names_after {
  "Tg"         => "Ada? Bea? Cal? Dot? Eve? Fay? Gus♪ Hal? Ivy?"
  "TgTg"       => unmarked
  "TgTgT5"     => unmarked
  "vaTiTg"     => "Ada Bea? Cal? Dot? Eve? Fay? Gus♪ Hal? Ivy?"
  "vaTiTgu"    => "Ada Bea? Cal? Dot? Eve? Fay? Gus? Hal? Ivy♪"
  "vaTiTguu"   => "Ada Bea? Cal? Dot? Eve? Fay? Gus? Hal? Ivy?"
  "vgTg"       => "Ada? Bea? Cal? Dot? Eve? Fay? Gus♪ Hal? Ivy?"
  "vgTgTg"     => unmarked
  "vgTgTgu"    => "Ada? Bea? Cal? Dot? Eve? Fay? Gus♪ Hal? Ivy?"
  "vgTgTguvg"  => "Ada? Bea? Cal? Dot? Eve? Fay? Gus Hal? Ivy?"
  "vgTgTguvgu" => "Ada? Bea? Cal? Dot? Eve? Fay? Gus♪ Hal? Ivy?"
  "Tgva"       => "Ada Bea? Cal? Dot? Eve? Fay? Gus♪ Hal? Ivy?"
}

test "T and a letter in either case marks that singer, and changes nothing else on the screen" {
  (singer, before) = (each(0..9), "2C4-d9h?")
  (name, letter) = (reader.names[singer], each(letter_of(singer).upper_ascii(), letter_of(singer)))
  expect screen_after("{before}T{letter}") == screen_after(before).replace("{name}?", "{name}♪")
}

test "T asks whom to mark, and any other key goes back" {
  expect panel_after("T").starts_with("Pencil whom in as the tenor?")
  expect screen_after("TgTgT5T\x1bg") == screen_after("5g")
  expect screen_after("k")
    .contains("v or T, letter   mark a singer as an alto (v), or as the tenor (T)")
}

test "the tenor's mark accuses nobody, and is out of sight once the case is solved" {
  marked = "{arrangement}TgTi"
  expect panel_after(marked) == panel_after("")
  expect panel_after("{marked}t").starts_with("Who is the tenor?")
  expect panel_after("{marked}tgy").contains("You took 0 hints, and made 0 wrong accusations.")
  expect names_after("{marked}tgy") == "Ada Bea Cal Dot Eve Fay Gus! Hal Ivy"
  expect screen_after("{marked}tgy{each("T", "Ta", "Tau")}") == screen_after("{marked}tgy")
}

// Returns each remark that has a ✓ or a ✗, with that sign and its color.
fn signs_after(keys: Str) -> List<Text> {
  var signs = List<Text>(), label = ""
  for run in player_after(keys).frame.runs()[testimony_top..testimony_end].join([]) {
    if run.style.dim { label = run.text }
    if run.text is "✓" | "✗" { signs.push("{label} {run.text} {run.style.color}") }
  }

  signs
}

test signs_after {
  "3g6d2c"     => ["C2 ✓ green", "G1 ✗ red", "I2 ✓ green"]
  "3g6d2cTg"   => ["C2 ✓ green", "G1 ✗ green", "I2 ✓ green"]
  "3g6d2cTgTc" => ["C2 ✓ red", "G1 ✗ red", "I2 ✓ green"]
  "3g6d2cTgvg" => ["C2 ✓ green", "G1 ✗ red", "I2 ✓ green"]
}

test "with the right tiles, every sign is green just when the real tenor is pencilled in" {
  letter = letter_of(each(0..9))
  signs = signs_after("{arrangement}T{letter}")
  expect signs.size == 18
  expect signs.count(sign => sign.ends_with("red")) == if letter == "g" { 0 } else { 4 }
}

test "a solved case has its usual colors, whoever was pencilled in" {
  solved = "{arrangement}Tg{each("", "Ti")}tgy"
  expect signs_after(solved).has(each("G1 ✗ red", "I1 ✓ green"))
  expect player_after(solved).frame.runs() == player_after("{arrangement}tgy").frame.runs()
}
