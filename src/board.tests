import ./samples { stands, tenor_among }

test "a tile moves, trades places with another, or sends it back to wait" {
  var tiles = Tiles.new()
  tiles.place(0, 4)
  tiles.place(0, 5)
  expect tiles.singer_at(4) is none and tiles.singer_at(5) == 0
  tiles.place(1, 2)
  tiles.place(1, 5)
  expect tiles.singer_at(2) == 0 and tiles.singer_at(5) == 1
  tiles.place(2, 5)
  expect tiles.spots[1] is none and tiles.singer_at(5) == 2
  tiles.lift(5)
  tiles.lift(5)
  expect tiles.spots[2] is none and tiles.spots[0] == 2
}

test "the tiles make a lineup only once they're all placed" {
  var tiles = Tiles.new()
  for singer in 0..9 {
    expect tiles.lineup(3) is none
    tiles.place(singer, 8 - singer)
  }

  expect tiles.lineup(3) == Lineup { spots: [8, 7, 6, 5, 4, 3, 2, 1, 0], tenor: 3 }
}

test "a statement is true or false of the tiles once both of its singers are placed" {
  statement = Statement { subject: 0, relation: :behind, object: 1 }
  var tiles = Tiles.new()
  tiles.place(0, 1)
  expect tiles.truth_of(statement) is none
  tiles.place(1, 4)
  expect tiles.truth_of(statement) == true and tiles.truth_of(statement.opposite()) == false
}

test "tiles can agree with a fact about a spot, but never with one about the tenor" {
  var tiles = Tiles.new()
  tiles.place(0, 1)
  expect tiles.agree_with(stands(0, [1, 2]))
  expect not [stands(0, [2]), stands(1, [1, 2]), tenor_among([0])].any(
    fact => tiles.agree_with(fact)
  )
}

test "a row is crossed out whole before it's restored" {
  var pencil = Pencil {}
  pencil.toggle_spots(3, nine.only(1))
  pencil.toggle_spots(3, choir.back_row)
  expect pencil.excluded[3] == choir.back_row
  pencil.toggle_spots(3, choir.back_row)
  pencil.toggle_alto(2)
  expect pencil == Pencil { altos: nine.only(2) }
  pencil.toggle_alto(2)
  expect pencil == Pencil {}
}
