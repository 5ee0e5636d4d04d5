// Draws the remarks, with a row for each singer.
import extra/tui { Frame, Style }
import ./app { App }
import ./choir { Singer }
import ./reasoning { RemarkId }
import ./styles { slip_style }
import ./wording

pub const height = 9

const first_column = 7
const remark_width = 37

const cited_style = Style { color: :yellow, bold: true, reverse: true }
const tenor_mark_style = Style { color: :magenta, bold: true }

pub fn draw(edit frame: Frame, state: App) {
  for singer in 0..9 {
    draw_name(edit frame, state, singer)
    var left = first_column
    for id, remark in state.game.case.remarks {
      if remark.speaker != singer { continue }
      draw_remark(edit frame, left, state, id)
      left += remark_width
    }
  }
}

// A singer has a question mark until the player marks them as an alto or as the tenor.
fn draw_name(edit frame: Frame, state: App, singer: Singer) {
  name = wording.name(singer)
  if state.game.unmasked == singer {
    frame.put(1, singer, "{name}!", Style { color: :red, bold: true })
  } else if state.shown_slip() == :alto_mark(singer) {
    frame.put(1, singer, name, slip_style)
  } else if state.game.is_solved() or state.game.board.pencil.altos.has(singer) {
    frame.put(1, singer, name, Style { color: :green })
  } else if state.game.board.pencil.tenor == singer {
    is_slip = state.shown_slip() == :tenor_mark(singer)
    frame.put(1, singer, "{name}♪", if is_slip { slip_style } else { tenor_mark_style })
  } else {
    frame.put(1, singer, "{name}?", Style { bold: true })
  }
}

fn draw_remark(edit frame: Frame, left: Int, state: App, id: RemarkId) {
  remarks = state.game.case.remarks
  row = remarks[id].speaker
  is_cited = state.shown_hint() is some(hint) and hint.remarks.has(id)
  label_style = if is_cited { cited_style } else { Style { dim: true } }
  frame.put(left, row, wording.remark_label(remarks, id), label_style)
  frame.put(left + 5, row, wording.quote(remarks[id]), Style { color: label_style.color })

  // The sign says whether the remark is true of the player's tiles, and nothing about the answer.
  // It's green if that suits the speaker, who should be lying if they're pencilled in as the tenor.
  if state.game.board.tiles.truth_of(remarks[id].statement) is some(is_true) {
    should_lie = state.game.board.pencil.tenor == remarks[id].speaker and not state.game.is_solved()
    color: tui.Color = if is_true != should_lie { :green } else { :red }
    frame.put(left + 3, row, if is_true { "✓" } else { "✗" }, Style { color, bold: true })
  }
}
