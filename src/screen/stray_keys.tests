// A key that doesn't answer a question goes back from it, and never loses a case.
import extra/tui { Event, Key, Mods }
import ./player { arrangement, page_down, page_up, player_after, screen_after }

test "Ctrl-G or Shift-Tab backs out of the menu, so a digit then only moves the cursor" {
  expect screen_after("an{each("\x07", "\x1b[Z")}1") == screen_after("a1")
}

test "Ctrl-Z only goes back from a question that asks for y, and doesn't suspend the game" {
  expect screen_after("a{each("q", "tg")}\x1a1b") == screen_after("a1b")
}

test "the keypad's 5 goes back from a question, even with Num Lock off" {
  expect screen_after("4a7b?{each("q", "n2", "ta")}\x1b[E") == screen_after("4a7b?")
}

test "pasted text neither answers a question nor places a tile" {
  var player = player_after("4aq")
  player.type_in("\x1b[200~y\x1b[201~")
  expect player.panel().starts_with("Quit, and lose this case?") and not player.has_quit()
  player.type_in(" \x1b[200~7b\x1b[201~")
  expect player.screen() == screen_after("4a")
}

test "paging or a key with Ctrl leaves a hint, a verdict or other news in the panel" {
  keys = each("?", "#17\r", "tgy", "{arrangement}tay", "{arrangement}???")
  expect screen_after("{keys}{each(page_up, page_down, "\x07", "\x1b[E")}") == screen_after(keys)
}

// Each row has the keys that open a question or the help, and the characters that answer it.
const questions = [
  ("-", "abcdefghiABCDEFGHI"),
  ("|", "abcdefghiABCDEFGHI"),
  ("v", "abcdefghiABCDEFGHI"),
  ("T", "abcdefghiABCDEFGHI"),
  ("t", "abcdefghiABCDEFGHI"),
  ("tg", "y"),
  ("#", "0123456789"),
  ("#1", "0123456789\r"),
  ("#12", "\r"),
  ("n", "123"),
  ("n1", "y"),
  ("q", "y"),
  ("k", ""),
]

const named_keys: List<Key> = [
  :enter,
  :tab,
  :backspace,
  :escape,
  :up,
  :down,
  :left,
  :right,
  :home,
  :end,
  :page_up,
  :page_down,
  :insert,
  :delete,
  :function(1),
]

// Returns each key on the keyboard, both alone and with each of the usual modifiers.
fn keyboard() -> List<Event> {
  keys = named_keys + List.filled_by(95, at => Key.char(Char(u8(' ' + at))))
  [Mods.plain, :shift, :alt, :ctrl].flat_map(mods => keys.map(key => Event.key(key, mods)))
}

fn is_among(answers: Str, stroke: Event) -> Bool {
  match stroke {
    :key(:char(letter), :plain) => answers.chars.has(letter)
    :key(:enter, :plain) => answers.has('\r')
    else => false
  }
}

const ctrl_c = Event.key(:char('c'), :ctrl)

// After typing `work`, asks each question and tries each stroke that doesn't answer it.
fn expect_each_goes_back(work: Str, strokes: [Event]) {
  (start, undone) = (player_after(work), screen_after("{work}u"))
  for (opening, answers) in questions {
    var asked = copy start
    asked.type_in(opening)
    expect asked.screen() != start.screen()
    expect asked.screen().contains("Press y") == (answers == "y")

    for stroke in strokes {
      if is_among(answers, stroke) { continue }
      var player = copy asked
      player.send(stroke)
      expect player.screen() == start.screen() and player.has_quit() == (stroke == ctrl_c)

      // The game is still listening. At other questions, Ctrl-Z suspends it.
      if answers == "y" and stroke != ctrl_c {
        player.type_in("u")
        expect player.screen() == undone and not player.has_quit()
      }
    }
  }
}

test "each key on the keyboard goes back from a question that it doesn't answer" {
  set_time_limit(120s)
  expect_each_goes_back("{arrangement}?", keyboard())
}

// A terminal can send anything for a key that the library has no name for.
test "a key with any modifiers, or with no name, goes back from a question too" (
  key: Key,
  mods: Mods,
  sent: List<u8>,
) {
  expect_each_goes_back("a?", [:key(key, mods), :unknown(sent)])
}

test "during play, a key with no name only clears a check" (sent: List<u8>) {
  for (work, check) in [("a?", ""), ("a", "!"), ("a", "!s")] {
    var player = player_after("{work}{check}")
    player.send(:unknown(sent))
    expect player.screen() == screen_after(work) and not player.has_quit()
  }
}

// Unlike those above, this also tries the keys that do answer a question, and the keys of play.
test "wherever it's pressed, no key but Ctrl-C or a y that's asked for loses a case's work" {
  set_time_limit(120s)
  (opening, answers) = each(questions[..] + [("", ""), ("?", ""), ("!", "")])
  start = player_after("4a7b{opening}")
  for stroke in keyboard() {
    if answers == "y" and is_among(answers, stroke) { continue }
    var player = copy start
    player.send(stroke)
    game = player.state.game
    expect player.has_quit() == (stroke == ctrl_c)
    expect game.case.remarks == start.state.game.case.remarks and game.has_work_to_lose()
  }
}
