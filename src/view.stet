// Lays out the screen, and passes keys to the app.
import extra/term_ui as ui
import extra/tui { Event, Run, Style }
import ./app { App }
import ./casebook
import ./panel
import ./risers
import ./testimony

const min_columns = 80
const min_rows = 24

const board_keys: List<(Text, Text)> = [
  ("a-i", "place"),
  ("A-I", "cross"),
  ("v", "alto"),
  ("t", "accuse"),
  ("?", "hint"),
  ("!", "check"),
  ("n", "new"),
  ("k", "help"),
  ("q", "quit"),
]

const hint_keys: List<(Text, Text)> = [
  ("?", "next hint"),
  ("[ ]", "earlier, later"),
  ("PgUp PgDn", "scroll"),
  ("!", "check"),
  ("Esc", "close"),
]

const help_text = """
  The rules
    Nine singers stood on the risers. One is a tenor, whose every remark is
    false. The other eight tell the truth. Just one answer fits the remarks.

    beside           next to each other in the same row
    just left of     beside, and on the left as you see them on the screen
    directly behind  in the same column, exactly one row further back
    somewhere below  on any lower row, in any column. The front row is lowest

    A ✓ or ✗ says whether a remark is true of the tiles as you have them.

  The keys
    arrows, 1 to 9   move to a spot
    a to i           put that singer's tile there, or take it off (so does x)
    A to I           cross that singer out there, or rub the mark out
    - or |, letter   cross a singer out of this row, or this column
    v or T, letter   mark a singer as an alto (v), or as the tenor (T)
    t, letter        accuse a singer of being the tenor
    ?                show the next hint. [ and ] turn back and forward
    #, number, Enter open the hint with that number
    !                check your work. Then s shows a slip, and r goes back
    u, n, q          undo, start a new case, or quit

  Press any key to go back.
  """

pub fn show(edit state: App) {
  // Only pressing a key can work out the answer.
  claim never uses casebook.lineup_reached except [App.press]

  ui.with_size((columns, rows) => {
    // The game takes no keys while it's hidden, since one could answer a question that isn't shown.
    if columns < min_columns or rows < min_rows {
      ui.text(
        "Please make the terminal at least {min_columns} by {min_rows}, or press Ctrl-C to quit."
      )
      return
    }

    pass_keys(edit state)
    if state.mode is :reading_help {
      ui.column(padding: (1, 0), help_screen)
    } else {
      ui.column(width: :fixed(min_columns), height: :fill, () => case_screen(state))
    }
  })
}

fn pass_keys(edit state: App) {
  ui.intercept_keys(event => pass_key(edit state, event))

  // A key that has no name, such as the keypad's 5 with Num Lock off, can't be intercepted.
  ui.on_event(event => event is :unknown(_) and pass_key(edit state, event))
}

// Returns whether the event stops here.
fn pass_key(edit state: App, event: Event) -> Bool {
  is_kept = state.mode.keeps_from_screen(event)
  state.receive(event)
  if state.has_quit { ui.quit() }
  is_kept
}

fn case_screen(state: App) {
  // Drawing never works out the answer, even by checking a copy of the game, so the answer can't
  // change how a hint looks.
  claim never uses casebook.lineup_reached

  ui.row(padding: (1, 0), () => {
    ui.label("The Tenor Among the Altos", style: Style { color: :magenta, bold: true })
    ui.spacer()
    ui.label("{state.game.case.grade()} case {state.number}")
  })

  ui.separator()
  ui.canvas(height: :fixed(testimony.height), (edit frame) => testimony.draw(edit frame, state))
  ui.separator()
  ui.row(height: :fill, gap: 2, () => {
    ui.canvas(width: :fixed(risers.width), (edit frame) => risers.draw(edit frame, state))

    // It's named after what it shows, so that each new message starts at its top.
    ui.scroll("{state.mode} {state.message}", takes_focus: false, () => {
      for paragraph in panel.paragraphs(state) { ui.text(paragraph.text, style: paragraph.style) }
    })
  })

  ui.styled_text(
    key_line(if state.message is :hint(_) { hint_keys } else { board_keys }),
    wraps: false,
  )
}

fn help_screen() {
  for line in help_text.lines() {
    is_heading = not line.starts_with(" ")
    ui.label(line, style: if is_heading { Style { color: :cyan, bold: true } } else { Style {} })
  }
}

fn key_line(keys: [(Text, Text)]) -> List<Run> {
  keys.flat_map(((key, action)) => [
    Run { text: " {key} ", style: Style { color: :cyan, bold: true } },
    Run { text: "{action} ", style: Style { dim: true } },
  ])
}
