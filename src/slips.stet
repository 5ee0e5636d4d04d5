// Finds the player's slips, which are the tiles and pencil marks that rule out the answer.
import ./board { Board }
import ./choir { Lineup, Singer, Spot, fits }
import ./facts { Fact, holds }
import ./nine

// One thing that the player can put on the board.
pub type Entry =
  | tile(Singer, Spot)
  | cross_out(Singer, Spot)
  | alto_mark(Singer)
  | tenor_mark(Singer)

// The rules, which the claims refer to. The code doesn't use these definitions.

pub spec fn has_entry(board: Board, entry: Entry) -> Bool {
  match entry {
    :tile(singer, spot) => board.tiles.spots[singer] == spot
    :cross_out(singer, spot) => board.pencil.excluded[singer].has(spot)
    :alto_mark(singer) => board.pencil.altos.has(singer)
    :tenor_mark(singer) => board.pencil.tenor == singer
  }
}

pub spec fn singer_of(entry: Entry) -> Singer {
  match entry {
    :tile(singer, _) | :cross_out(singer, _) | :alto_mark(singer) | :tenor_mark(singer) => singer
  }
}

// A player who believed this entry could never arrive at the lineup.
pub spec fn rules_out(entry: Entry, lineup: Lineup) -> Bool {
  match entry {
    :tile(singer, spot) => lineup.spots[singer] != spot
    :cross_out(singer, spot) => lineup.spots[singer] == spot
    :alto_mark(singer) => lineup.tenor == singer
    :tenor_mark(singer) => lineup.tenor != singer
  }
}

pub spec fn is_slip(board: Board, answer: Lineup, entry: Entry) -> Bool {
  has_entry(board, entry) and rules_out(entry, answer)
}

// Counts the wrong tiles, the singers crossed out at their own spots, an alto mark on the tenor,
// and a tenor mark on an alto.
pub spec fn slip_count(board: Board, answer: Lineup) -> Int {
  range_list(0, 9).sum(singer => slips_about(board, answer, singer))
}

spec fn slips_about(board: Board, answer: Lineup, singer: Int) -> Int {
  if singer < 0 or singer > 8 { return 0 }
  (tile, own_spot) = (board.tiles.spots[singer], answer.spots[singer])
  (if tile is not none and tile != own_spot { 1 } else { 0 })
    + (if board.pencil.excluded[singer].has(own_spot) { 1 } else { 0 })
    + (if singer == answer.tenor and board.pencil.altos.has(singer) { 1 } else { 0 })
    + (if singer != answer.tenor and board.pencil.tenor == singer { 1 } else { 0 })
}

// The same rules, as code.

pub fn Entry.is_on(self, board: Board) -> Bool {
  claim result == has_entry(board, self)

  match self {
    :tile(singer, spot) => board.tiles.spots[singer] == spot
    :cross_out(singer, spot) => board.pencil.excluded[singer].has(spot)
    :alto_mark(singer) => board.pencil.altos.has(singer)
    :tenor_mark(singer) => board.pencil.tenor == singer
  }
}

// Returns whether the fact alone shows that this entry is wrong.
pub fn Entry.is_contradicted_by(self, fact: Fact) -> Bool {
  // Any lineup that the fact allows, with nobody sharing a spot, is one that the entry rules out.
  claim every lineup: Lineup {
    if result and holds(fact, lineup) and fits(lineup, []) { rules_out(self, lineup) }
  }

  match self {
    :tile(singer, spot) => fact is :stands(subject, spots)
      and if subject == singer { not spots.has(spot) } else { spots == nine.only(spot) }
    :cross_out(singer, spot) => fact == :stands(singer, nine.only(spot))
    :alto_mark(singer) => fact == :tenor_among(nine.only(singer))
    :tenor_mark(singer) => fact is :tenor_among(suspects) and not suspects.has(singer)
  }
}

// Returns the slips on the board, alphabetically by singer.
pub fn find(board: Board, answer: Lineup) -> List<Entry> {
  claim result.size == slip_count(board, answer)
  claim every entry: Entry { result.has(entry) == is_slip(board, answer, entry) }

  var found = List<Entry>()
  for singer in 0..9 {
    invariant every entry: Entry {
      found.has(entry) == (singer_of(entry) < singer and is_slip(board, answer, entry))
    }

    own_spot = answer.spots[singer]
    if board.tiles.spots[singer] is some(spot) and spot != own_spot {
      found.push(:tile(singer, spot))
    }

    if board.pencil.excluded[singer].has(own_spot) { found.push(:cross_out(singer, own_spot)) }
    if singer == answer.tenor and board.pencil.altos.has(singer) { found.push(:alto_mark(singer)) }
    if singer != answer.tenor and board.pencil.tenor == singer { found.push(:tenor_mark(singer)) }
  }

  found
}
