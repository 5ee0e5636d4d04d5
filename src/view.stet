// Lays out the screen, and passes keys to the app.
import extra/term_ui as ui
import extra/tui { Run, Style }
import ./app { App }
import ./panel
import ./risers
import ./testimony

const min_columns = 80
const min_rows = 24

const board_keys: List<(Text, Text)> = [
  ("a-i", "place"),
  ("A-I", "cross out"),
  ("v", "alto"),
  ("t", "accuse"),
  ("?", "hint"),
  ("q", "quit"),
]

const hint_keys: List<(Text, Text)> = [
  ("?", "next hint"),
  ("[ ]", "earlier, later"),
  ("PgUp PgDn", "scroll"),
  ("Esc", "close"),
]

pub fn show(edit state: App) {
  ui.intercept_keys(event => {
    :key(key, :plain) = event else return false

    // These are left for the panel, which scrolls.
    if key is :page_up | :page_down { return false }
    state.press(key)
    if state.has_quit { ui.quit() }
    true
  })

  ui.with_size((columns, rows) => {
    if columns < min_columns or rows < min_rows {
      ui.text(
        "Please make the terminal at least {min_columns} by {min_rows}, or press Ctrl-C to quit."
      )
    } else {
      ui.column(width: :fixed(min_columns), height: :fill, () => case_screen(state))
    }
  })
}

fn case_screen(state: App) {
  ui.row(padding: (1, 0), () => {
    ui.label("The Tenor Among the Altos", style: Style { color: :magenta, bold: true })
    ui.spacer()
    ui.label("{state.game.case.grade()} case {state.number}")
  })

  ui.separator()
  ui.canvas(height: :fixed(testimony.height), (edit frame) => testimony.draw(edit frame, state))
  ui.separator()
  ui.row(height: :fill, gap: 2, () => {
    ui.canvas(width: :fixed(risers.width), (edit frame) => risers.draw(edit frame, state))

    // It's named after what it shows, so that each new message starts at its top.
    ui.scroll("{state.mode} {state.message}", takes_focus: false, () => {
      for paragraph in panel.paragraphs(state) { ui.text(paragraph.text, style: paragraph.style) }
    })
  })

  ui.styled_text(
    key_line(if state.message is :hint(_) { hint_keys } else { board_keys }),
    wraps: false,
  )
}

fn key_line(keys: [(Text, Text)]) -> List<Run> {
  keys.flat_map(((key, action)) => [
    Run { text: " {key} ", style: Style { color: :cyan, bold: true } },
    Run { text: "{action} ", style: Style { dim: true } },
  ])
}
