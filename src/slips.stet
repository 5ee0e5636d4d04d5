// Finds the player's slips, which are the tiles and pencil marks that rule out the answer.
import ./board { Board }
import ./choir { Lineup, Singer, Spot }
import ./facts { Fact }
import ./nine

// One thing that the player can put on the board.
pub type Entry = tile(Singer, Spot) | cross_out(Singer, Spot) | alto_mark(Singer)

pub fn Entry.is_on(self, board: Board) -> Bool {
  match self {
    :tile(singer, spot) => board.tiles.spots[singer] == spot
    :cross_out(singer, spot) => board.pencil.excluded[singer].has(spot)
    :alto_mark(singer) => board.pencil.altos.has(singer)
  }
}

// Returns whether the fact alone shows that this entry is wrong.
pub fn Entry.is_contradicted_by(self, fact: Fact) -> Bool {
  match self {
    :tile(singer, spot) => fact is :stands(subject, spots)
      and if subject == singer { not spots.has(spot) } else { spots == nine.only(spot) }
    :cross_out(singer, spot) => fact == :stands(singer, nine.only(spot))
    :alto_mark(singer) => fact == :tenor_among(nine.only(singer))
  }
}

// Returns the slips on the board, alphabetically by singer.
pub fn find(board: Board, answer: Lineup) -> List<Entry> {
  var found = List<Entry>()
  for singer in 0..9 {
    own_spot = answer.spots[singer]
    if board.tiles.spots[singer] is some(spot) and spot != own_spot {
      found.push(:tile(singer, spot))
    }

    if board.pencil.excluded[singer].has(own_spot) { found.push(:cross_out(singer, own_spot)) }
    if singer == answer.tenor and board.pencil.altos.has(singer) { found.push(:alto_mark(singer)) }
  }

  found
}
