// Plays the game through its view, with no terminal, for the tests of the screen.
import extra/term_ui as ui
import extra/tui { Event, Frame }
import ../app { App }
import ../choir { Spot }
import ../nine
import ../risers
import ../view

// The keys that place every tile of easy case 1, whose tenor is Gus.
pub const arrangement = "4a7b2c6d1e8f3g9h5i"

pub const page_up = "\x1b[5~"
pub const page_down = "\x1b[6~"

// A game and the screen that it's showing.
pub type Player { pub readonly state: App, pub readonly frame: Frame, session: ui.Session }

pub fn Player.new(take state: App = App.new(:easy, 1), size: (Int, Int) = (80, 24)) -> Player {
  var session = ui.Session.new(size)
  frame = run_view(edit session, edit state)
  Player { state, frame, session }
}

// A session only queues what it's sent. This has the game act on that, and returns the new screen.
fn run_view(edit session: ui.Session, edit state: App) -> Frame {
  session.render((edit provider) => with ui.View = edit provider { view.show(edit state) })
}

// As in main, Esc and a quick second key are two keys.
pub fn Player.type_in(edit self, keys: Str) {
  @session.send_keys(keys, uses_alt: false)
  @frame = run_view(edit @session, edit @state)
}

pub fn Player.send(edit self, event: Event) {
  @session.send_event(event)
  @frame = run_view(edit @session, edit @state)
}

pub fn Player.resize(edit self, size: (Int, Int)) {
  @session.resize(size)
  @frame = run_view(edit @session, edit @state)
}

pub fn Player.has_quit(self) -> Bool { @session.has_quit() }
pub fn Player.screen(self) -> Text { @frame.text() }

// The title and a line come first, then a row of remarks for each singer, and then another line.
// The risers and the panel go from there down to the line of keys, which is the last row.
pub const testimony_top = 2
pub const testimony_end = testimony_top + 9
pub const panel_top = testimony_end + 1

// Where a spot's number is drawn. Its tile is to the right of that, and its pencil marks are below.
pub fn spot_column(spot: Spot) -> Int { 4 + 11 * (spot % 3) }
pub fn spot_row(spot: Spot) -> Int { panel_top + 1 + 3 * (spot / 3) }

// Returns the panel's words on these lines of the screen, without its line breaks.
pub fn panel_words(lines: [Str]) -> Text {
  var words = List<Text>()
  for line in lines {
    var text = ""
    for column, letter in line.char_list() {
      if column >= risers.width { text.push_char(letter) }
    }

    for word in text.words() { words.push(word) }
  }

  words.join(" ")
}

pub fn Player.panel(self) -> Text { panel_words(@screen().lines()[panel_top..@frame.rows - 1]) }

// Returns the spots that have a hint's star.
pub fn starred(screen: Str) -> nine.Nine { nine.matching(spot => screen.contains("{spot + 1}*")) }

// Returns the name on each spot, and then the names that are waiting below the risers.
pub fn tiles_on(screen: Str) -> (List<Text>, Text) {
  lines = screen.lines()
  on_spots = List.filled_by(9, spot => {
    left = spot_column(spot) + 3
    letters = lines[spot_row(spot)].char_list()[left..left + 3]
    "{letters.map(letter => "{letter}").join("").trim()}"
  })

  (on_spots, lines[22].first_bytes(risers.width).words().map(word => "{word}").join(" "))
}

// These start afresh on easy case 1, at 80 by 24.

pub fn player_after(keys: Str) -> Player {
  var player = Player()
  player.type_in(keys)
  player
}

pub fn screen_after(keys: Str) -> Text { player_after(keys).screen() }
pub fn panel_after(keys: Str) -> Text { player_after(keys).panel() }
