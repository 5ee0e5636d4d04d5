import ./choir { Lineup }
import ./model
import ./samples { letter_of }

fn App.type_in(edit self, keys: Str) {
  for key in keys.chars { @press(:char(key)) }
}

fn after_typing(keys: Str) -> App {
  var state = App.new(:easy, 1)
  state.type_in(keys)
  state
}

test "the cursor stops at the edges, and a digit jumps to a spot" {
  var state = after_typing("1")
  for (key, spot) in [(Key.up, 0), (:left, 0), (:right, 1), (:right, 2), (:right, 2), (:down, 5)] {
    state.press(key)
    expect state.cursor == spot
  }

  state.type_in("90")
  for (key, spot) in [(Key.down, 8), (:left, 7), (:up, 4)] {
    state.press(key)
    expect state.cursor == spot
  }
}

test "a letter places a tile, and the same letter, x or undo takes it off" {
  expect after_typing("3i").game.board.tiles.spots[8] == 2
  expect after_typing(each("3ii", "3ix", "3iu", "3j", "3é")).game.board == Board {}
}

test "pencil marks go on a spot, a row, a column or a singer" {
  pencil = after_typing("6A-b|Cvd").game.board.pencil
  expect pencil.excluded[..3] == [nine.only(5), nine.of([3, 4, 5]), nine.of([2, 5, 8])]
  expect pencil.altos == nine.only(3)
}

test "a key that doesn't answer a question only cancels it" {
  state = after_typing(each("v1", "-x", "|q"))
  expect state.mode == :playing and state.game.board == Board {}
  expect state.cursor == 4 and not state.has_quit
}

test "q asks first if there's work to lose" {
  expect after_typing("q").has_quit and after_typing("aqy").has_quit
  expect not after_typing("aq").has_quit and not after_typing("aqn").has_quit
}

test "q asks about a tenor mark, and about work that only u could bring back" {
  (work, undos) = each(("Tg", "u"), ("2C!r", "uu"), ("ax", "uu"), ("TgTg", "uu"))
  var state = after_typing("{work}q")
  expect state.mode == :confirming_quit and not state.has_quit
  state.press(:escape)
  state.type_in("{undos}q")
  expect state.has_quit
}

test "a new case has the chosen grade and a clean board, and its number makes it again" {
  state = after_typing("a!?n2y")
  expect state.game.case.grade() == :medium and state.game.board == Board {}
  expect state.game.hints_read.is_empty() and state.message == :briefing
  expect state.game.checks_made == 0
  expect state.game.case.remarks == App.new(:medium, state.number).game.case.remarks
  expect after_typing("n2n2").number != state.number
  expect after_typing(each("an4", "an0", "ana")).game.board == after_typing("a").game.board
}

fn checks_after(keys: Str) -> Int { after_typing(keys).game.checks_made }

test checks_after {
  "!"         => 0
  "2Cu!"      => 0
  "2c!"       => 1
  "Tg!"       => 1
  "2C!!"      => 1
  "2C!ssr"    => 1
  "2C!1eu!"   => 1  // The board is as it was.
  "2C!r!u!"   => 1  // The check of the empty board didn't count, so it isn't the last.
  "2C!1e!"    => 2
  "2C!1e!u!"  => 3  // Only the last check is remembered.
  "2C!n1y2C!" => 1
}

// Returns the board, and then the board after each press of u, until u does nothing.
fn boards_by_undoing(take state: App) -> List<Board> {
  var boards: List<Board> = [state.game.board]
  loop {
    state.type_in("u")
    if state.game.board == boards.last() { return boards }
    boards.push(state.game.board)
  }
}

// Returns what a check should find, given the boards that undoing reaches.
fn expected_report(state: App, boards: [Board], answer: Lineup) -> Report {
  if boards[0] == Board {} { return :nothing_to_check }
  slips_after = boards.map(board => model.slips_on(board, answer))
  var lasting = copy slips_after[0]
  if lasting.is_empty() { return :no_slips }

  for later in slips_after {
    if lasting.any(slip => later.has(slip)) {
      lasting.retain(slip => later.has(slip))
    } else {
      break
    }
  }

  :slips(Findings {
    count: slips_after[0].size,
    moves_back: slips_after.find_where(left => left.is_empty())
      else panic("a slip can't be undone"),
    oldest: lasting[0],
    hint: state.game.case.deductions.find_where(deduction => {
      model.contradicts(deduction.step.fact, lasting[0])
    }) else panic("no hint contradicts it"),
  })
}

// Returns the keys for a move. Tiles are often right, so that slips come and go.
fn random_move(edit rng: Rng, answer: Lineup) -> Text {
  singer = rng.below(9)
  (spot, letter) = (rng.between(1, 9), letter_of(singer))
  moves = [
    "{answer.spots[singer] + 1}{letter}",
    "{answer.spots[singer] + 1}{letter}",
    "{spot}{letter}",
    "{spot}{letter.upper_ascii()}",
    "{spot}-{letter}",
    "{spot}|{letter}",
    "v{letter}",
    "T{letter}",
    "{spot}x",
    "u",
    "?",
  ]

  moves[rng.below(moves.size)]
}

test "checking, showing and going back agree with a player who presses u and looks" {
  set_time_limit(120s)
  seed = each(0..4)
  var rng = random.new(seed), state = App.new(each(Grade.all), seed)
  [answer] = model.lineups(state.game.case.remarks, [], 2) else panic("it hasn't just one answer")
  var counted = List<Board>(), returns = 0
  for _ in 0..80 {
    for _ in 0..rng.below(4) { state.type_in(random_move(edit rng, answer)) }
    (boards, hints) = (boards_by_undoing(state), copy state.game.hints_read)
    report = expected_report(state, boards, answer)
    if report is not :nothing_to_check and counted.last() != boards[0] { counted.push(boards[0]) }

    state.type_in("!")
    expect state.message == :checked(report)
    if report is :slips(findings) {
      state.type_in("s")
      expect state.shown_slip() == findings.oldest and boards_by_undoing(state) == boards
      if rng.chance(0.2) {
        state.type_in("r")
        expect boards_by_undoing(state) == [boards[findings.moves_back]] + boards
        returns += 1
      }
    }

    expect state.game.checks_made == counted.size and state.game.hints_read == hints
  }

  expect returns > 0
}
