// Placing tiles, and the signs that say whether a remark is true of them.
import random
import ../choir { Remark }
import ../model
import ../nine
import ../reader
import ../samples { letter_of }
import ./player { Player, screen_after, tiles_on }

test "Backspace or Delete sends a tile back to wait" {
  (backspace, delete) = ("\x7f", "\x1b[3~")
  expect screen_after("3i{backspace}") == screen_after("3")
  expect tiles_on(screen_after("3i{backspace}u")).0[2] == "Ivy"
  expect screen_after("3i{backspace}u{delete}") == screen_after("3")
}

test "a remark is marked true or false of the tiles" {
  expect screen_after("1i4f").contains("A1 ✓ Ivy stood directly behind Fay.")
  expect screen_after("1i5f").contains("A1 ✗ Ivy stood directly behind Fay.")
}

test "each tile is drawn in one place, and each remark is marked as true or false of the tiles" {
  var rng = random.new(each(0..4)), player = Player()
  var spots = [-1; 9]  // A waiting tile has -1.
  for _ in 0..60 {
    (singer, spot) = (rng.below(9), rng.below(9))
    player.type_in("{spot + 1}{letter_of(singer)}")
    if spots[singer] == spot {
      spots[singer] = -1
    } else {
      if spots.find(spot) is some(other) { spots[other] = spots[singer] }
      spots[singer] = spot
    }

    screen = player.screen()
    (on_spots, waiting) = tiles_on(screen)
    for at, name in on_spots {
      expect name == if spots.find(at) is some(there) { reader.names[there] } else { "" }
    }

    unplaced = nine.matching(other => spots[other] < 0).list()
    expect waiting == unplaced.map(other => reader.names[other]).join(" ")

    for id, Remark { speaker, statement } in player.state.game.case.remarks {
      is_settled = spots[statement.subject] >= 0 and spots[statement.object] >= 0
      mark = if not is_settled { " " } else if model.is_true(statement, spots) { "✓" } else { "✗" }
      expect screen.contains("{letter_of(speaker).upper_ascii()}{id % 2 + 1} {mark} ")
    }
  }
}
