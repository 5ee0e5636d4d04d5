import random
import ./choir { Relation }
import ./model
import ./samples { remark }

test "a remark forces nothing until its speaker is cleared" {
  remarks = [remark(0, 1, :behind, 2)]
  not_in_front = Fact.stands(1, nine.of([0, 1, 2, 3, 4, 5]))
  cleared = Fact.tenor_among(nine.only(0).complement())
  expect not is_forced(remarks, [], not_in_front)
  expect is_forced(remarks, [cleared], not_in_front)
  expect not is_forced(remarks, [cleared], :stands(1, choir.back_row))
}

test "two remarks that clash leave two suspects" {
  remarks = [remark(0, 2, :behind, 3), remark(1, 2, :beside, 3)]
  expect is_forced(remarks, [], :tenor_among(nine.of([0, 1])))
  expect not is_forced(remarks, [], :tenor_among(nine.only(0)))
}

test "a spot that's taken is closed to the others" {
  expect is_forced([], [:stands(0, nine.only(4))], :stands(1, nine.only(4).complement()))
}

// The proof covers what the checker accepts. This also shows that it doesn't refuse too much.
test "the checker agrees with the model" (seed: u32) {
  var rng = random.new(seed), remarks = List<Remark>()
  for _ in 0..rng.between(1, 6) {
    // Remarks about a few singers often clash.
    relation = Relation.all[rng.below(4)]
    statement = Statement { subject: rng.below(4), relation, object: rng.below(4) }
    is_denial = rng.chance(0.3)
    remarks.push(Remark { speaker: rng.below(9), statement: Statement { ..statement, is_denial } })
  }

  given = [Fact.tenor_among(nine.of([rng.below(9), rng.below(9)]))]
  singer = rng.below(4)
  for spot in 0..9 {
    there = Fact.stands(singer, nine.only(spot))
    is_impossible = model.lineups(remarks, [given[0], there], 1).is_empty()
    expect is_forced(remarks, given, there.opposite()) == is_impossible
  }
}
