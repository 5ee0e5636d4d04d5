// What the panel beside the risers says.
import extra/tui { Run, Style }
import ./app { App, Command }
import ./wording

// Returns the panel's paragraphs.
pub fn paragraphs(state: App) -> List<Run> {
  match state.mode {
    :playing => briefing(state)
    :choosing(command) => question(prompt(command), "Press a letter from a to i.")
    :confirming_quit => question("Quit, and lose this case?", "Press y to quit.")
  }
}

fn heading(text: Str) -> Run { Run { text, style: Style { color: :cyan, bold: true } } }
fn plain(text: Str) -> Run { Run { text } }
fn aside(text: Str) -> Run { Run { text, style: Style { dim: true } } }

fn briefing(state: App) -> List<Run> {
  kinds = state.game.case.kinds().map(kind => "{kind.title}")
  [
    heading("One of these altos is a tenor."),
    plain(
      "All that the tenor says is false, and the rest tell the truth. Put everyone where they stood, then accuse."
    ),
    plain(""),
    aside("This case takes {wording.series(kinds, "and")}."),
  ]
}

table prompt(command: Command) -> Str {
  :cross_out_row    => "Cross whom out of this row?"
  :cross_out_column => "Cross whom out of this column?"
  :mark_alto        => "Mark whom as an alto?"
}

fn question(title: Str, how: Str) -> List<Run> {
  [heading(title), plain(how), aside("Any other key goes back.")]
}
