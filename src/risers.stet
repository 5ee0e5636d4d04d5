// Draws the three steps, with the tiles and pencil marks on them and the waiting tiles below.
import extra/tui { Frame, Style }
import ./app { App }
import ./choir { Spot }
import ./styles { slip_style }
import ./wording

pub const width = 39
const height = 11

// Each step is wider than the one behind it, but their spots line up in columns.
const outline = [
  "  ┌───────────── back ──────────────┐",
  "  │                                 │",
  "  │                                 │",
  " ┌┴──────────── middle ─────────────┴┐",
  " │                                   │",
  " │                                   │",
  "┌┴───────────── front ───────────────┴┐",
  "│                                     │",
  "│                                     │",
  "└─────────────────────────────────────┘",
]

const faint = Style { dim: true }
const wood = Style { color: :yellow, dim: true }
const cursor_style = Style { color: :cyan, bold: true }
const tile_style = Style { bold: true, reverse: true }

pub fn draw(edit frame: Frame, state: App) {
  for row, line in outline { frame.put(0, row, line, wood) }
  for spot in 0..9 { draw_spot(edit frame, state, spot) }

  for singer, spot in state.game.board.tiles.spots {
    if spot is none {
      frame.put(2 + 4 * singer, height - 1, wording.name(singer), tile_style)
    }
  }
}

// A spot is two rows of 11 cells: its number and tile, and then its pencil marks.
fn draw_spot(edit frame: Frame, state: App, spot: Spot) {
  (left, top) = (3 + 11 * (spot % 3), 1 + 3 * (spot / 3))
  has_cursor = spot == state.cursor
  frame.put(left + 1, top, wording.spot_label(spot), if has_cursor { cursor_style } else { faint })
  if has_cursor {
    for row in top..=top + 1 {
      frame.put(left, row, "[", cursor_style)
      frame.put(left + 10, row, "]", cursor_style)
    }
  }

  if state.game.board.tiles.singer_at(spot) is some(singer) {
    color: tui.Color = if state.game.unmasked == singer { :red } else { :usual }
    is_slip = state.shown_slip() == :tile(singer, spot)
    style = if is_slip { slip_style } else { Style { ..tile_style, color } }
    frame.put(left + 3, top, " {wording.name(singer)} ", style)
  }

  // A hint stars the spots that it leaves for its singer.
  if state.shown_hint()?.step.fact is some(:stands(_, spots)) and spots.has(spot) {
    frame.put(left + 2, top, "*", Style { color: :yellow, bold: true })
  }

  // This picks out a slip even on a terminal that has no color.
  if state.shown_slip() is some(:tile(_, slipped) | :cross_out(_, slipped)) and slipped == spot {
    frame.put(left + 2, top, "!", Style { color: :red, bold: true })
  }

  draw_pencil_marks(edit frame, left + 1, top + 1, state, spot)
}

// A letter fades when a tile rules it out, and turns into a dot when the player crosses it out.
fn draw_pencil_marks(edit frame: Frame, left: Int, row: Int, state: App, spot: Spot) {
  marked = state.game.board
  is_taken = marked.tiles.singer_at(spot) is not none
  for singer in 0..9 {
    letter = wording.initial(singer)
    if marked.pencil.excluded[singer].has(spot) {
      is_slip = state.shown_slip() == :cross_out(singer, spot)
      frame.put(left + singer, row, "·", if is_slip { slip_style } else { faint })
    } else if is_taken or marked.tiles.spots[singer] is not none {
      frame.put(left + singer, row, letter.lower_ascii(), faint)
    } else {
      frame.put(left + singer, row, letter, Style {})
    }
  }
}
