import ./samples { stands, tenor_among }

// Singer n stands at spot 8 - n.
const answer = Lineup { spots: [8, 7, 6, 5, 4, 3, 2, 1, 0], tenor: 3 }

test "a board that has every right tile and every right mark has no slip" {
  var board = Board {}
  for singer in 0..9 {
    board.tiles.place(singer, 8 - singer)
    board.pencil.toggle_spots(singer, nine.everything.without(8 - singer))
    if singer == 3 { board.pencil.toggle_tenor(singer) } else { board.pencil.toggle_alto(singer) }
    expect find(board, answer).is_empty()
  }
}

test "one singer can have a slip of each kind, and a row that's crossed out is one slip" {
  var board = Board {}
  board.pencil.toggle_spots(8, choir.back_row)
  board.pencil.toggle_alto(3)
  board.pencil.toggle_spots(3, nine.everything)
  board.tiles.place(3, 0)
  expect find(board, answer) == [:tile(3, 0), :cross_out(3, 5), :alto_mark(3), :cross_out(8, 0)]
}

test "a tile is contradicted by ruling its spot out, or by putting another singer exactly there" {
  tile = Entry.tile(0, 4)
  expect tile.is_contradicted_by(each(stands(0, [3]), stands(0, [0, 1, 2]), stands(1, [4])))
  expect not tile.is_contradicted_by(
    each(stands(0, [4]), stands(0, [3, 4]), stands(1, [3, 4]), stands(1, [3]), tenor_among([4]))
  )
}

test "a mark is contradicted only by naming that very spot, or that very singer" {
  fact =
    each(stands(0, [4]), stands(0, [3, 4]), stands(1, [4]), tenor_among([0]), tenor_among([0, 1]))
  expect Entry.cross_out(0, 4).is_contradicted_by(fact) == (fact == stands(0, [4]))
  expect Entry.alto_mark(0).is_contradicted_by(fact) == (fact == tenor_among([0]))
}

test "a tenor mark on an alto is a slip, which any list of suspects without them contradicts" {
  var board = Board {}
  board.pencil.toggle_alto(3)
  board.pencil.toggle_tenor(0)
  expect find(board, answer) == [:tenor_mark(0), :alto_mark(3)]

  mark = Entry.tenor_mark(0)
  expect mark.is_contradicted_by(each(tenor_among([3]), tenor_among([1, 3])))
  expect not mark.is_contradicted_by(each(tenor_among([0]), tenor_among([0, 3]), stands(0, [4])))
}
