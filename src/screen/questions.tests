// Questions, and the keys that answer them or go back. No stray key may lose a case.
import extra/tui
import ../app { App }
import ../reader
import ../reasoning { Grade }
import ./player {
  Player, arrangement, page_down, panel_after, player_after, screen_after, tiles_on,
}

test "q and the menu warn of work that u could bring back, unless the case is solved" {
  expect panel_after("2C!rq").starts_with("Quit, and lose this case?")
  expect panel_after("2C!rq\x1bn").starts_with("Leave this case for a new one?")
  expect panel_after("{each("2C!ruu", "{arrangement}tgy")}n").starts_with("A new case")
}

test "a second q or a capital Y goes back, and only y quits" {
  var player = Player()
  for keys in ["4a7bTgqq", "qY"] {
    player.type_in(keys)
    expect player.screen() == screen_after("4a7bTg") and not player.has_quit()
  }

  player.type_in("qy")
  expect player.has_quit()
}

test "Enter goes back from an accusation, and only y makes it" {
  expect screen_after("{arrangement}t{each("a", "g")}\r") == screen_after(arrangement)
  expect panel_after("{arrangement}ta\rtg\rtgy")
    .contains("You took 0 hints, and made 0 wrong accusations.")
}

test "a stray n doesn't lose the case" { expect screen_after("4a7bn2c") == screen_after("4a7b") }

test "if the menu warns, choosing a grade asks once more, and names it" {
  (digit, grade) = each((1, "easy"), (2, "medium"), (3, "hard"))
  expect panel_after("{each("4a7b?", "2C!r", "Tg", "va")}n{digit}")
    == "Lose this case, and start a new {grade} one? Press y to start it. Any other key goes back."
}

test "if the menu doesn't warn, a grade starts its case at once" {
  keys = each("?", "2C!rn1\x1buu", "{arrangement}tgy")
  expect screen_after("{keys}n2").contains("medium case")
}

test "going back from a new case keeps the board, the undos, the score and the hint" {
  back = each("n2c", "n22", "n2\r")
  expect screen_after("4a7b?{back}") == screen_after("4a7b?")
  expect screen_after("4a7b?{back}u") == screen_after("4a7?")
  expect panel_after("{arrangement}tay!?{back}tgy")
    .contains("You took 1 hint, and made 1 wrong accusation. You checked your work 1 time.")
}

test "y starts a case of the grade that was named, with nothing in it to lose" {
  (digit, grade) = each((1, Grade.easy), (2, :medium), (3, :hard))
  var player = player_after("4a7b?n2cun22n2\rn{digit}y")
  expect player.screen().contains("{grade} case {player.state.number}") and player.state.number != 1
  expect tiles_on(player.screen()).1 == reader.names.join(" ")
  player.type_in("q")
  expect player.has_quit()
}

test "Ctrl-G or Shift-Tab backs out of the menu, so a digit then only moves the cursor" {
  expect screen_after("an{each("\x07", "\x1b[Z")}1") == screen_after("a1")
}

test "Ctrl-Z only goes back from a question that asks for y, and doesn't suspend the game" {
  expect screen_after("a{each("q", "tg")}\x1a1b") == screen_after("a1b")
}

test "the keypad's 5 goes back from a question, even with Num Lock off" {
  expect screen_after("4a7b?{each("q", "n2", "ta")}\x1b[E") == screen_after("4a7b?")
}

// Each row has the keys that open a question or the help, and the characters that answer it.
const questions = [
  ("-", "abcdefghiABCDEFGHI"),
  ("|", "abcdefghiABCDEFGHI"),
  ("v", "abcdefghiABCDEFGHI"),
  ("T", "abcdefghiABCDEFGHI"),
  ("t", "abcdefghiABCDEFGHI"),
  ("tg", "y"),
  ("#", "0123456789"),
  ("#1", "0123456789\r"),
  ("#12", "\r"),
  ("n", "123"),
  ("n1", "y"),
  ("q", "y"),
  ("k", ""),
]

test "any key that doesn't answer a question goes back" (key: tui.Key, mods: tui.Mods) {
  start = App.new(:easy, 1)
  for (opening, answers) in questions {
    is_answer = match key {
      :char(letter) => answers.chars.has(letter)
      :enter => answers.has('\r')
      else => false
    }

    if is_answer and mods is :plain { continue }

    // Each question has its own player, since one that Ctrl-Z suspends takes no more keys.
    var player = Player(start)
    player.type_in("a?")
    before = player.screen()
    player.type_in(opening)
    expect player.screen() != before and player.screen().contains("Press y") == (answers == "y")
    player.send(:key(key, mods))
    expect player.screen() == before
    expect player.has_quit() == (key == :char('c') and mods is :ctrl)
  }
}

// A terminal can send anything for a key that the library has no name for.
test "a key with no name only goes back from a question, or clears a check" (sent: List<u8>) {
  start = App.new(:easy, 1)
  for opening in questions.map(question => question.0) + ["", "!", "!s"] {
    var player = Player(start)
    player.type_in(if opening.starts_with("!") { "a" } else { "a?" })
    before = player.screen()
    player.type_in(opening)
    player.send(:unknown(sent))
    expect player.screen() == before and not player.has_quit()
  }
}

const named_keys: List<tui.Key> = [
  :enter,
  :tab,
  :backspace,
  :escape,
  :up,
  :down,
  :left,
  :right,
  :home,
  :end,
  :page_up,
  :page_down,
  :insert,
  :delete,
  :function(1),
]

// Returns each key on the keyboard, both alone and with each of the usual modifiers.
fn keystrokes() -> List<tui.Event> {
  keys = named_keys + List.filled_by(95, at => tui.Key.char(Char(u8(' ' + at))))
  [tui.Mods.plain, :shift, :alt, :ctrl].flat_map(mods => keys.map(key => tui.Event.key(key, mods)))
}

test "if a question asks for y, every other key but Ctrl-C leaves things as if it wasn't asked" {
  set_time_limit(120s)
  (opening, _) = each(questions.filter(((_, answers)) => answers == "y"))
  start = player_after("{arrangement}?{opening}")

  // The key after it shows that the game is still listening.
  expected = screen_after("{arrangement}?u")
  for stroke in keystrokes() {
    if stroke is :key(:char('y'), :plain) { continue }
    var player = copy start
    player.send(stroke)
    player.type_in("u")
    expect player.has_quit() == (stroke is :key(:char('c'), :ctrl))
    if not player.has_quit() { expect player.screen() == expected }
  }
}

// The claims on App.press can't see a key that the view keeps from it, as it does with a modifier.
test "wherever it's pressed, no key but Ctrl-C or a y that's asked for loses a case's work" {
  set_time_limit(120s)
  (opening, answers) = each(questions[..] + [("", ""), ("?", ""), ("!", "")])
  start = player_after("4a7b{opening}")
  for stroke in keystrokes() {
    if answers == "y" and stroke is :key(:char('y'), :plain) { continue }
    var player = copy start
    player.send(stroke)
    expect player.has_quit() == (stroke is :key(:char('c'), :ctrl))
    game = player.state.game
    expect game.case.remarks == start.state.game.case.remarks and game.is_under_way()
  }
}
