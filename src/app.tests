fn App.type_in(edit self, keys: Str) {
  for key in keys.chars { @press(:char(key)) }
}

fn after_typing(keys: Str) -> App {
  var state = App.new(:easy, 1)
  state.type_in(keys)
  state
}

test "the cursor stops at the edges, and a digit jumps to a spot" {
  var state = after_typing("1")
  for (key, spot) in [(Key.up, 0), (:left, 0), (:right, 1), (:right, 2), (:right, 2), (:down, 5)] {
    state.press(key)
    expect state.cursor == spot
  }

  state.type_in("90")
  for (key, spot) in [(Key.down, 8), (:left, 7), (:up, 4)] {
    state.press(key)
    expect state.cursor == spot
  }
}

test "a letter places a tile, and the same letter, x or undo takes it off" {
  expect after_typing("3i").game.board.tiles.spots[8] == 2
  expect after_typing(each("3ii", "3ix", "3iu", "3j", "3é")).game.board == Board {}
}

test "pencil marks go on a spot, a row, a column or a singer" {
  pencil = after_typing("6A-b|Cvd").game.board.pencil
  expect pencil.excluded[..3] == [nine.only(5), nine.of([3, 4, 5]), nine.of([2, 5, 8])]
  expect pencil.altos == nine.only(3)
}

test "a key that doesn't answer a question only cancels it" {
  state = after_typing(each("v1", "-x", "|q"))
  expect state.mode == :playing and state.game.board == Board {}
  expect state.cursor == 4 and not state.has_quit
}

test "q asks first if there's work to lose" {
  expect after_typing("q").has_quit and after_typing("aqy").has_quit
  expect not after_typing("aq").has_quit and not after_typing("aqn").has_quit
}

test "a new case has the chosen grade and a clean board, and its number makes it again" {
  state = after_typing("a!?n2")
  expect state.game.case.grade() == :medium and state.game.board == Board {}
  expect state.game.hints_read.is_empty() and state.message == :briefing
  expect state.game.checks_made == 0
  expect state.game.case.remarks == App.new(:medium, state.number).game.case.remarks
  expect after_typing("n2n2").number != state.number
  expect after_typing(each("an4", "an0", "ana")).game.board == after_typing("a").game.board
}

fn checks_after(keys: Str) -> Int { after_typing(keys).game.checks_made }

test checks_after {
  "!"        => 0
  "2Cu!"     => 0
  "2c!"      => 1
  "2C!!"     => 1
  "2C!ssr"   => 1
  "2C!1eu!"  => 1  // The board is as it was.
  "2C!r!u!"  => 1  // The check of the empty board didn't count, so it isn't the last.
  "2C!1e!"   => 2
  "2C!1e!u!" => 3  // Only the last check is remembered.
  "2C!n12C!" => 1
}
