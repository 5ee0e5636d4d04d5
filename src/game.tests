import ./board { Pencil }

import ./samples { plain_remarks }

// Singer n stands at spot n, and singer 8 is the tenor.
fn plain_game() -> Game {
  Game.new(Case.solved(plain_remarks, :easy) else panic("it wasn't solved"))
}

fn Game.place(edit self, singer: Singer, spot: choir.Spot) {
  @change_board((edit changed) => changed.tiles.place(singer, spot))
}

fn arranged_game() -> Game {
  var game = plain_game()
  for singer in 0..9 { game.place(singer, singer) }
  game
}

fn Game.take_hint(edit self) -> Size? {
  at = try @next_hint()
  @read_hint(at)
  at
}

test "an accusation has to wait for all the tiles" {
  var game = plain_game()
  expect game.accuse(8) == :unfinished and game.wrong_accusations == 0
}

test "the wrong singer or the wrong arrangement is refuted by a remark, and play goes on" {
  var game = arranged_game()
  expect game.accuse(7) == :refuted_by(7)
  game.place(0, 1)
  expect game.accuse(8) == :refuted_by(0)
  expect game.wrong_accusations == 2 and not game.is_solved()
  game.undo()
  expect game.accuse(8) == :solved and game.unmasked == 8
}

test "a solved board stays as it is" {
  var game = arranged_game()
  _ = game.accuse(8)
  game.place(0, 1)
  game.undo()
  expect game.board == arranged_game().board
}

test "undo takes back each change, and skips a move that changed nothing" {
  var game = plain_game()
  game.place(0, 1)
  game.change_board((edit changed) => changed.pencil.toggle_alto(2))
  game.place(0, 1)
  game.undo()
  expect game.board.pencil == Pencil.new() and game.board.tiles.spots[0] == 1
  game.undo()
  game.undo()
  expect game.board == Board {}
}

test "hints come in order, whatever is penciled in" (pencil: Pencil) {
  var game = plain_game()
  game.change_board((edit changed) => changed.pencil = pencil)
  for at in 0..game.case.deductions.size { expect game.take_hint() == at }

  // The first is about the tenor, so the second is the first that the tiles don't agree with.
  expect game.take_hint() == 1
}

test "hints pass over what the tiles agree with, and come back to it if a tile moves" {
  var game = arranged_game()
  while game.take_hint() is some(at) {
    expect game.case.deductions[at].step.fact is :tenor_among(_)
  }

  expect game.hints_read.size == 2

  game.place(0, 8)
  at = game.take_hint() else panic("there's no hint")
  expect game.case.deductions[at].step.fact is :stands(0 | 8, _)
}
