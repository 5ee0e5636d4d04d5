// Opening hints, turning through them and counting them.
import ../app { App }
import ../samples { letter_of }
import ./player { Player, arrangement, page_down, page_up, panel_after, player_after, screen_after }

test "a hint names its remarks and earlier deductions, and stars its spots" {
  expect panel_after("?") == "Hint #1: clash Gus or Ivy is the tenor. G1 and I2 can't both be true."
  expect panel_after("???????")
    == "Hint #7: direct reading Cal is at 2. C2 is true: Cal stood just left of Gus. "
      + "It builds on: #1 Gus or Ivy is the tenor. #6 Cal is at 2 or 3."
  expect screen_after("??????").contains("│ 1          2*         3*        │")
}

test "a hint is drawn together with the tiles, their signs and the letters that they rule out" {
  player = player_after("2c3g#7\r")
  expect player.panel().starts_with("Hint #7: direct reading Cal is at 2.")
  expect player.screen().contains("│ 1          2* Cal    [3  Gus   ]│")
  expect player.screen().contains("│ ABcDEFgHI  abcdefghi [abcdefghi]│")
  expect player.screen().contains("C2 ✓")
}

test "a hint stays up during play, and can be closed, reopened and paged through" {
  expect panel_after("??1aB") == panel_after("??")
  expect panel_after("??\x1b") == panel_after("") and panel_after("[") == panel_after("")
  expect panel_after("??\x1b\x1b1]") == panel_after("??")
  expect panel_after("???[[[[") == panel_after("?") and panel_after("?]]") == panel_after("???")
}

test "the hint that's reopened is the one that was closed" {
  expect panel_after("???[[\x1b1{each("[", "]")}") == panel_after("?")
}

test "every line of a long hint can be scrolled into view" {
  var player = Player(App.new(:hard, 5)), scrolled = 0
  for at, deduction in copy player.state.game.case.deductions {
    player.type_in("?")
    first_page = player.screen()
    expect first_page.contains("Hint #{at + 1}:")
    player.type_in(page_down)
    if player.screen() != first_page { scrolled += 1 }
    seen = first_page + player.screen()
    for cited in deduction.earlier { expect seen.contains("#{cited + 1} ") }
  }

  expect scrolled > 0
}

test "PgDn scrolls to the end of a long hint, and PgUp scrolls back" {
  var player = Player(App.new(:hard, 5))
  player.type_in("#14\r")
  first_page = player.screen()
  expect first_page.contains("Hint #14: supposition") and first_page.contains("Dot is at 3.")
  expect not first_page.contains("#6 Dot is at 3 or 6.")
  player.type_in(page_down)
  expect player.screen().contains("#6 Dot is at 3 or 6.")
  player.type_in(page_up)
  expect player.screen() == first_page
}

test "a hint is opened by its number, and the other hint keys go on from there" {
  expect panel_after("#7\r").starts_with("Hint #7: direct reading Cal is at 2.")
  expect screen_after(each("#7\r", "#07\r", "?#7\r", "2C!#7\rC5")) == screen_after("???????")
  expect panel_after("#7\r]").starts_with("Hint #8:")
  expect panel_after("#7\r[").starts_with("Hint #6:")
  expect panel_after("#7\r]?").starts_with("Hint #1:")
  expect panel_after("#1\r?").starts_with("Hint #2:")
}

test "the digits are shown as they're typed" {
  digits = each("", "0", "1", "07", "16")
  expect panel_after("#{digits}").starts_with("Open hint #{digits} Type")
}

test "each number opens its own hint and counts once, or has none and costs nothing" {
  start = Player()
  for number in 0..100 {
    var player = copy start
    player.type_in("#{number}\r#{number.zero_pad(2)}\r")
    exists = 1 <= number <= 16
    expect player.panel().starts_with(if exists { "Hint #{number}:" } else { "No such hint." })
    expect player.state.game.hints_taken == if exists { 1 } else { 0 }
  }
}

test "there's no hint after the last, and looking for one costs nothing" {
  expect panel_after("#16\r").starts_with("Hint #16:")
  expect screen_after("#16\r]") == screen_after("#16\r")
  expect panel_after("#16\r]#17\r") == "No such hint. This case has hints #1 to #16."
  expect screen_after("#16\r]#17\r]") == screen_after("#16\r")
  expect panel_after("#16\r]#17\r]{arrangement}tGy").contains("You took 1 hint,")
}

test "with every tile right, only the hints about the tenor are left" {
  expect panel_after("{arrangement}??").starts_with("Hint #16: testing a remark Gus is the tenor.")
  expect panel_after("{arrangement}???").starts_with("No more hints.")
}

test "the end of the hints offers a look back only once that's free" {
  keys = "{arrangement}???"
  expect panel_after(keys)
    == "No more hints. Your tiles agree with every deduction. Press t to accuse. "
      + "Hints are free to read once the case is solved."
  expect panel_after("{keys}tgy").contains("You took 2 hints,")
  expect panel_after("{keys}tgy?")
    == "No more hints. Your tiles agree with every deduction. Press [ to look back over them."

  looked_back = "{keys}tgy?{"[".repeat(16)}"
  expect panel_after(looked_back).starts_with("Hint #1:")
  expect panel_after("{looked_back}\x1b").contains("You took 2 hints,")
}

test "the keys that are offered when the hints run out cost nothing" (
  number: Int,
  is_solved: Bool,
) {
  var player = Player(App.new(:easy, number))
  case = copy player.state.game.case
  (answer, count) = (case.work_out_answer(), case.deductions.size)
  for singer, spot in answer.spots { player.type_in("{spot + 1}{letter_of(singer)}") }
  if is_solved { player.type_in("t{letter_of(answer.tenor)}y") }
  player.type_in("?".repeat(count))
  words = player.panel()
  offers = words.split_text("Press ").map(part => "{part.first_bytes(1)}")
  expect words.starts_with("No more hints.") and offers.size > 1

  taken = player.state.game.hints_taken
  for key in offers[1..] { player.type_in("{key.repeat(count)} ") }
  expect player.state.game.hints_taken == taken
}

test "only the hints that were opened count, and none does once the case is solved" {
  keys = "#7\r]?#17\r#0\r#3\x1b"
  expect screen_after(keys) == screen_after("")
  expect panel_after("{keys}{arrangement}tgy#2\r").starts_with("Hint #2:")
  expect panel_after("{keys}{arrangement}tgy#2\r\x1b").contains("You took 3 hints,")
}

test "looking over the hints of a solved case doesn't add to those that it took" {
  expect panel_after("?{arrangement}tgy?[[").starts_with("Hint #14:")
  expect panel_after("?{arrangement}tgy?[[\x1b").contains("You took 1 hint, and made 0 wrong")
}
