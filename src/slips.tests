import ./nine

// Singer n stands at spot 8 - n.
const answer = Lineup { spots: [8, 7, 6, 5, 4, 3, 2, 1, 0], tenor: 3 }

test "a board that has every right tile and every right mark has no slip" {
  var board = Board {}
  for singer in 0..9 {
    board.tiles.place(singer, 8 - singer)
    board.pencil.toggle_spots(singer, nine.everything.without(8 - singer))
    if singer != 3 { board.pencil.toggle_alto(singer) }
    expect find(board, answer).is_empty()
  }
}

test "one singer can have a slip of each kind, and a row that's crossed out is one slip" {
  var board = Board {}
  board.pencil.toggle_spots(8, choir.back_row)
  board.pencil.toggle_alto(3)
  board.pencil.toggle_spots(3, nine.everything)
  board.tiles.place(3, 0)
  expect find(board, answer) == [:tile(3, 0), :cross_out(3, 5), :alto_mark(3), :cross_out(8, 0)]
}
