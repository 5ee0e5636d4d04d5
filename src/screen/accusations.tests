// Accusing a singer, and the end of a case.
import ../app { App }
import ../reader
import ../samples { letter_of }
import ./player { Player, arrangement, panel_after, screen_after }

test "an accusation needs every tile, and then a confirmation" {
  expect panel_after("tgy").starts_with("Not yet.")
  expect panel_after("{arrangement}tg").starts_with("Accuse Gus?")
  expect panel_after("{arrangement}tg\x1b") == panel_after("")
}

test "a wrong accusation is answered with a remark, until the next key" {
  expect panel_after("{arrangement}tay")
    .starts_with("Your case against Ada falls flat. The tenor always lies, but A1 is true")
  expect panel_after("{arrangement}9ftgy").contains("Ada would be an alto, but A1 is false")
  expect panel_after("{arrangement}tay1") == panel_after("")
}

test "each singer can be accused, and only the tenor is unmasked" {
  singer = each(0..9)
  (name, keys) = (reader.names[singer], "{arrangement}t{letter_of(singer)}")
  expect panel_after(keys).starts_with("Accuse {name}?")
  verdict = if name == "Gus" { "♪ Solved! Gus " } else { "Your case against {name} falls flat." }
  expect panel_after("{keys}y").starts_with(verdict)
}

test "accusing the tenor fails if any two tiles have traded places" {
  (spot, letter) = (each(1..=9), letter_of(each(0..9)))
  if arrangement.contains("{spot}{letter}") { return }
  expect panel_after("{arrangement}{spot}{letter}tgy").starts_with("Your case against Gus falls")
}

test "the right accusation ends the case" {
  keys = "{arrangement}taytgy"
  expect panel_after(keys).starts_with("♪ Solved! Gus is the tenor.")
  expect panel_after(keys)
    .ends_with("You took 0 hints, and made 1 wrong accusation. Press n for a new case.")
  expect screen_after(keys).contains(" Gus!  G1 ✗")
  expect screen_after("{keys}autay") == screen_after(keys)
}

test "hard case 5 has Cal as its tenor" {
  var player = Player(App.new(:hard, 5))
  expect player.state.game.case.deductions.size == 23
  expect player.screen().contains("A1   Dot wasn't directly behind Cal.")
  player.type_in("1i2h3d4b5g6f7e8c9atcy")
  expect player.panel().starts_with("♪ Solved! Cal is the tenor.")
}
