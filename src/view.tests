// A Session runs the view with no terminal.

fn render(edit session: ui.Session, edit state: App) -> Text {
  session.render((edit provider) => with ui.View = edit provider { show(edit state) }).text()
}

// Returns the text on the screen after these keys are typed.
fn screen_after(keys: Str, size: (Int, Int) = (80, 24)) -> Text {
  var state = App.new(:easy, 1), session = ui.Session.new(size)
  session.send_keys(keys, uses_alt: false)
  render(edit session, edit state)
}

test "the remarks, tiles and pencil marks are all on the screen" {
  lines = screen_after("1a2b5cD6ED-Fvg").lines().map(line => "{line}")
  expect lines[0]
    == " The Tenor Among the Altos                                          easy case 1"
  expect lines[2] == " Ada?  A1   Ivy stood directly behind Fay.  A2   Fay wasn't beside Gus."
  expect lines[8] == " Gus   G1   I stood just left of Dot.       G2   Ivy stood beside Bea."
  expect lines[13].starts_with("  │ 1  Ada     2  Bea     3         │")
  expect lines[16].starts_with(" │  4          5  Cal    [6        ] │")
  expect lines[17].starts_with(" │  abcDE·GHI  abc·e·ghi [abc···GHI] │")
  expect lines[22] == "              Dot Eve Fay Gus Hal Ivy"
}

test "a remark is marked true or false of the tiles" {
  expect screen_after("1i4f").contains("A1 ✓ Ivy stood directly behind Fay.")
  expect screen_after("1i5f").contains("A1 ✗ Ivy stood directly behind Fay.")
}

test "a small terminal is told what size it needs" {
  expect screen_after("", (79, 24)).contains("at least 80 by 24")
  expect screen_after("", (80, 23)).contains("at least 80 by 24")
}

test "a screen of any size can be drawn" {
  expect screen_after("a", (each(0, 1, 80, 300), each(0, 1, 24, 90))).lines().size <= 90
}

// The arrangement for easy case 1, whose tenor is Gus.
const arrangement = "1e2c3g4a5i6d7b8f9h"

// Returns the panel's words, without its line breaks.
fn panel_after(keys: Str) -> Text {
  var words = List<Text>()
  for line in screen_after(keys).lines()[12..23] {
    var text = ""
    for column, letter in line.char_list() {
      if column >= risers.width { text.push_char(letter) }
    }

    for word in text.words() { words.push(word) }
  }

  words.join(" ")
}

test "an accusation needs every tile, and then a confirmation" {
  expect panel_after("tgy").starts_with("Not yet.")
  expect panel_after("{arrangement}tg").starts_with("Accuse Gus?")
  expect panel_after("{arrangement}tg\x1b") == panel_after("")
}

test "a wrong accusation is answered with a remark, until the next key" {
  expect panel_after("{arrangement}tay")
    .starts_with("Your case against Ada falls flat. The tenor always lies, but A1 is true")
  expect panel_after("{arrangement}ftgy").contains("Ada would be an alto, but A1 is false")
  expect panel_after("{arrangement}tay1") == panel_after("")
}

test "the right accusation ends the case" {
  keys = "{arrangement}taytg\r"
  expect panel_after(keys).starts_with("♪ Solved! Gus is the tenor.")
  expect panel_after(keys).ends_with("You took 0 hints, and made 1 wrong accusation.")
  expect screen_after(keys).contains(" Gus!  G1 ✗")
  expect screen_after("{keys}autay") == screen_after(keys)
}
