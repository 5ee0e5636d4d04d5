// The questions before quitting, accusing and starting a new case.
import ../reader
import ../reasoning { Grade }
import ./player { Player, arrangement, panel_after, player_after, screen_after, tiles_on }

test "q and the menu warn of work that u could bring back, unless the case is solved" {
  expect panel_after("2C!rq").starts_with("Quit, and lose this case?")
  expect panel_after("2C!rq\x1bn").starts_with("Leave this case for a new one?")
  expect panel_after("{each("2C!ruu", "{arrangement}tgy")}n").starts_with("A new case")
}

test "a second q or a capital Y goes back, and only y quits" {
  var player = Player()
  for keys in ["4a7bTgqq", "qY"] {
    player.type_in(keys)
    expect player.screen() == screen_after("4a7bTg") and not player.has_quit()
  }

  player.type_in("qy")
  expect player.has_quit()
}

test "Enter goes back from an accusation, and only y makes it" {
  expect screen_after("{arrangement}t{each("a", "g")}\r") == screen_after(arrangement)
  expect panel_after("{arrangement}ta\rtg\rtgy")
    .contains("You took 0 hints, and made 0 wrong accusations.")
}

test "a stray n doesn't lose the case" { expect screen_after("4a7bn2c") == screen_after("4a7b") }

test "if the menu warns, choosing a grade asks once more, and names it" {
  (digit, grade) = each((1, "easy"), (2, "medium"), (3, "hard"))
  expect panel_after("{each("4a7b?", "2C!r", "Tg", "va")}n{digit}")
    == "Lose this case, and start a new {grade} one? Press y to start it. Any other key goes back."
}

test "if the menu doesn't warn, a grade starts its case at once" {
  keys = each("?", "2C!rn1\x1buu", "{arrangement}tgy")
  expect screen_after("{keys}n2").contains("medium case")
}

test "going back from a new case keeps the board, the undos, the score and the hint" {
  back = each("n2c", "n22", "n2\r")
  expect screen_after("4a7b?{back}") == screen_after("4a7b?")
  expect screen_after("4a7b?{back}u") == screen_after("4a7?")
  expect panel_after("{arrangement}tay!?{back}tgy")
    .contains("You took 1 hint, and made 1 wrong accusation. You checked your work 1 time.")
}

test "y starts a case of the grade that was named, with nothing in it to lose" {
  (digit, grade) = each((1, Grade.easy), (2, :medium), (3, :hard))
  var player = player_after("4a7b?n2cun22n2\rn{digit}y")
  expect player.screen().contains("{grade} case {player.state.number}") and player.state.number != 1
  expect tiles_on(player.screen()).1 == reader.names.join(" ")
  player.type_in("q")
  expect player.has_quit()
}
