import random { Rng }
import ./choir { Relation }
import ./model
import ./notepad { Notepad }
import ./samples { denial, remark, stands, tenor_among }

fn concludes(move: Move, remarks: [Remark], known: [Fact]) -> Fact? {
  move.conclusion(remarks, Knowledge.new(known))
}

test "a singer takes the last spot that's left to them, once" {
  known = [stands(0, [3, 4]), stands(1, [4])]
  expect concludes(:last_spot(0), [], known) == stands(0, [3])
  expect concludes(:last_spot(0), [], known[..1]) is none
  expect concludes(:last_spot(1), [], known) is none
}

test "a spot goes to the last singer who can stand there" {
  var known = List<Fact>()
  for singer in 1..9 {
    expect concludes(:last_singer(0, 8), [], known) is none
    known.push(:stands(singer, nine.only(8).complement()))
  }

  expect concludes(:last_singer(0, 8), [], known) == stands(0, [8])
}

test "a remark is followed only once its speaker's voice is known" {
  remarks = [remark(0, 1, :behind, 2)]
  move = Move.follow([0], 1)
  expect concludes(move, remarks, [stands(2, [4])]) is none
  expect concludes(move, remarks, [stands(2, [4]), tenor_among([7, 8])]) == stands(1, [1])
  expect concludes(move, remarks, [stands(2, [4]), tenor_among([0])])
    == stands(1, [0, 2, 3, 5, 6, 7, 8])
}

test "a remark that can't be true gives the tenor away, and one that can't be false clears them" {
  remarks = [remark(0, 1, :below, 2), denial(3, 1, :below, 2)]
  known = [stands(1, [0, 1]), tenor_among([0, 3, 5])]
  expect concludes(:clash([0]), remarks, known) == tenor_among([0])
  expect concludes(:vouch([1]), remarks, known) == tenor_among([0, 5])
  expect concludes(:vouch([0]), remarks, known) is none
  expect concludes(:clash([1]), remarks, known) is none
}

test "two singers can't both be directly behind a third" {
  remarks = [remark(0, 2, :behind, 4), remark(1, 3, :behind, 4), remark(1, 3, :beside, 4)]
  expect concludes(:clash([0, 1]), remarks, []) == tenor_among([0, 1])
  expect concludes(:clash([1, 2]), remarks, []) == tenor_among([1])
  expect concludes(:clash([0, 2]), remarks, []) is none
}

test "a singer whom another backs up is an alto, since two can't lie" {
  remarks = [remark(0, 2, :beside, 3), remark(1, 2, :just_left, 3)]
  expect concludes(:vouch([0, 1]), remarks, []) == :tenor_among(nine.only(0).complement())
  expect concludes(:vouch([1, 0]), remarks, []) is none
}

test "a singer whose remarks can't both be false is an alto" {
  remarks = [denial(0, 2, :beside, 3), denial(0, 2, :behind, 3)]
  expect concludes(:vouch([0, 1]), remarks, [tenor_among([0, 4])]) == tenor_among([4])
}

test "two remarks together say more than either does alone" {
  remarks = [remark(0, 2, :beside, 3), remark(1, 2, :beside, 4)]
  known = [tenor_among([8])]
  expect concludes(:follow([0], 2), remarks, known) is none
  expect concludes(:follow([0, 1], 2), remarks, known) == stands(2, [1, 4, 7])
}

test "two singers who are side by side in a row block its center" {
  remarks = [remark(0, 2, :beside, 3)]
  known = [stands(2, [3, 4, 5]), stands(4, [3, 4]), tenor_among([8])]
  expect concludes(:block(0, 4), remarks, known) == stands(4, [3])
  expect concludes(:block(0, 4), remarks, known[..2]) is none
}

test "two singers with two spots between them crowd the others out" {
  known = [stands(0, [3, 5]), stands(1, [3, 5]), stands(2, [3, 4, 5])]
  expect concludes(:crowd(nine.of([0, 1]), 2), [], known) == stands(2, [4])
  expect concludes(:crowd(nine.of([0, 2]), 3), [], known) is none
  expect concludes(:crowd(nine.of([0, 1, 2]), 2), [], known) is none
}

test "three remarks can clash when no two of them do" {
  remarks = [remark(0, 3, :below, 4), remark(1, 4, :below, 5), remark(2, 5, :beside, 3)]
  expect Kind.clash.moves(remarks).all(move => concludes(move, remarks, []) is none)
  expect Kind.triple_clash.moves(remarks) == [:clash([0, 1, 2])]
  expect concludes(:clash([0, 1, 2]), remarks, []) == tenor_among([0, 1, 2])
}

test "a supposition is ruled out only if its moves reach a contradiction" {
  remarks = [remark(0, 2, :behind, 3), remark(1, 3, :behind, 4)]
  known = [tenor_among([8]), stands(2, [0, 3])]
  moves = [Move.follow([0], 3), :follow([1], 4)]
  expect concludes(:suppose(stands(2, [3]), moves), remarks, known) == stands(2, [0])
  expect concludes(:suppose(stands(2, [0]), moves), remarks, known) is none
  expect concludes(:suppose(stands(2, [3]), [moves[0]]), remarks, known) is none
  expect Move.suppose(stands(2, [3]), [moves[1], moves[0], moves[1]]).remarks() == [0, 1]
}

test "a kind lists only its own moves" (remarks: [Remark; 6]) {
  for kind in Kind.all { expect kind.moves(remarks).all(move => move.kind() == kind) }
}

// Returns remarks that fit a random lineup, and some true facts about it.
fn draw_position(edit rng: Rng) -> (List<Remark>, List<Fact>) {
  var spots: [Int; 9] = [0, 1, 2, 3, 4, 5, 6, 7, 8], remarks = List<Remark>()
  rng.shuffle(edit spots)
  (tenor, wanted) = (rng.below(9), rng.between(3, 18))
  while remarks.size < wanted {
    (speaker, subject, object) = (rng.below(9), rng.below(9), rng.below(9))
    relation = Relation.all[rng.below(4)]
    statement = Statement { subject, relation, object, is_denial: rng.chance(0.05) }
    if subject != object and model.is_true(statement, spots) == (speaker != tenor) {
      remarks.push(Remark { speaker, statement })
    }
  }

  (spot_doubt, tenor_doubt) = (rng.float(), rng.float())
  var known: List<Fact> = [
    Fact.tenor_among(nine.matching(other => other == tenor or rng.chance(tenor_doubt))),
  ]

  // Half the time, singers are confined to their own rows, so that groups of three crowd together.
  confinement = if rng.chance(0.5) { 0.7 } else { 0.0 }
  for singer, spot in spots {
    is_confined = rng.chance(confinement)
    known.push(:stands(singer, nine.matching(other => {
      if is_confined { other / 3 == spot / 3 } else { other == spot or rng.chance(spot_doubt) }
    })))
  }

  (remarks, known)
}

// A kind that lost some of its moves would make cases seem harder than they are, and one that
// gained some would make them seem easier.
test "each kind shows just what the plain model of it shows" {
  set_time_limit(2m)
  kind = each(notepad.plain_kinds(:medium))
  var rng = random.new(0), fruitful = 0
  for _ in 0..300 {
    (remarks, known) = draw_position(edit rng)
    knowledge = Knowledge.new(known)
    found = kind.moves(remarks).filter_map(move => move.conclusion(remarks, knowledge))
    if not found.is_empty() { fruitful += 1 }

    // A fact that places a singer closes that spot at once, which the model leaves to elimination.
    expect Notepad(known + found).exhausting([:elimination], [])
      == Notepad(known).after(kind, remarks).exhausting([:elimination], [])
  }

  expect fruitful >= 20
}

// A position seldom needs any one move, so this looks for each of them in the lists.
test "the kinds list a move for every remark, singer and group that's weighed together" {
  var rng = random.new(each(0..20))
  (remarks, _) = draw_position(edit rng)
  listed = Set.of(Kind.all.flat_map(kind => kind.moves(remarks)))
  for size in 1..=3 {
    for ids in notepad.selections(List.filled_by(remarks.size, id => RemarkId(id)), size) {
      group = ids.map(id => remarks[id])
      expect listed.has(:clash(ids)) == notepad.are_weighed_together(group)
      if size == 3 or not notepad.are_weighed_together(group) { continue }

      expect listed.has(:vouch(ids)) and listed.has(:vouch(ids.reversed()))
      for singer in 0..9 {
        is_mentioned = notepad.mentioned(group.map(said => said.statement)).has(singer)
        expect listed.has(:follow(ids, singer)) == is_mentioned
        if ids is [id] { expect listed.has(:block(id, singer)) != is_mentioned }
      }
    }

    for group in notepad.selections(nine.everything.list(), size) {
      for singer in 0..9 {
        expect listed.has(:crowd(nine.of(group), singer)) == (size > 1 and not group.has(singer))
      }
    }
  }
}
