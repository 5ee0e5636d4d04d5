// Singer n stands at spot n.
const in_order = Lineup { spots: [0, 1, 2, 3, 4, 5, 6, 7, 8], tenor: 8 }

// Lists the pairs of spots that are in this relation, as in "01" for 0 and 1.
fn pairs_in(relation: Relation) -> Text {
  var pairs = List<Text>()
  for subject in 0..9 {
    for object in 0..9 {
      if in_order.agrees_with(Statement { subject, relation, object }) {
        pairs.push("{subject}{object}")
      }
    }
  }

  pairs.join(" ")
}

test pairs_in {
  :beside    => "01 10 12 21 34 43 45 54 67 76 78 87"
  :just_left => "01 12 34 45 67 78"
  :behind    => "03 14 25 36 47 58"
  :below     => "30 31 32 40 41 42 50 51 52 60 61 62 63 64 65 70 71 72 73 74 75 80 81 82 83 84 85"
}

test "a statement and its opposite never agree" (lineup: Lineup, statement: Statement) {
  expect lineup.agrees_with(statement) != lineup.agrees_with(statement.opposite())
}

test "the tenor has to lie, and the altos mustn't" {
  truth = Statement { subject: 0, relation: :behind, object: 3 }
  lie = truth.opposite()
  expect in_order.is_solution([Remark { speaker: 0, statement: truth }])
  expect in_order.is_solution([Remark { speaker: 8, statement: lie }])
  expect not in_order.is_solution([Remark { speaker: 0, statement: lie }])
  expect not in_order.is_solution([Remark { speaker: 8, statement: truth }])
}

test "two singers can't share a spot" {
  expect not Lineup { spots: [0, 1, 2, 3, 4, 5, 6, 7, 0], tenor: 8 }.is_solution([])
}
