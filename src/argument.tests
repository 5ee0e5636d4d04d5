import ./samples { remark, stands, tenor_among }

// Cal is directly behind Dot, and Dot is directly behind Eve.
const said: List<Remark> = [remark(0, 2, :behind, 3), remark(1, 3, :behind, 4)]

fn deduction(step: Step, trail: List<Step> = []) -> Deduction {
  Deduction { step, remarks: step.move.remarks(), earlier: [], trail }
}

test "a remark is called true or false only if the cited facts say so" {
  move = each(Move.follow([0], 2), :follow([1, 0], 2), :block(0, 4))
  fact = Fact.stands(2, nine.everything)  // This follows however the remarks are read.
  as_true = deduction(Step { move, fact, tenor: none })
  as_false = deduction(Step { move, fact, tenor: 0 })
  (cleared, in_doubt, caught) = ([tenor_among([7, 8])], [tenor_among([0, 8])], [tenor_among([0])])
  expect checks_out(said, cleared, as_true) and not checks_out(said, cleared, as_false)
  expect checks_out(said, caught, as_false) and not checks_out(said, caught, as_true)
  expect not checks_out(said, in_doubt, as_true) and not checks_out(said, in_doubt, as_false)
}

test "the remarks in a hint's own words have to force it, whatever else it lists" {
  id = each(0, 1)
  step = Step { move: :follow([id], 2), fact: stands(2, [0, 1, 2, 3, 4, 5]), tenor: 8 }
  listing_both = Deduction { ..deduction(step), remarks: [0, 1] }
  expect checks_out(said, [tenor_among([8])], listing_both) == (id == 0)
}

const dot_in_front = Step { move: :follow([0], 3), fact: stands(3, [6]), tenor: 8 }
const no_room_for_eve = Step { move: :follow([1], 4), fact: stands(4, []), tenor: 8 }

// Supposes that Cal is at spot 3, and concludes that she's at one of the `left` spots.
fn accepts(take trail: List<Step>, left: List<choir.Spot> = [0]) -> Bool {
  move = Move.suppose(stands(2, [3]), trail.map(line => line.move))
  step = Step { move, fact: stands(2, left), tenor: 8 }
  checks_out(said, [tenor_among([8]), stands(2, [0, 3])], deduction(step, trail))
}

test "a supposition needs each of its lines, in order, and a contradiction at the end" {
  expect accepts([dot_in_front, no_room_for_eve])
  expect not accepts([]) and not accepts([dot_in_front]) and not accepts([no_room_for_eve])
  expect not accepts([no_room_for_eve, dot_in_front, no_room_for_eve])
}

test "a line has to name the right remark, and read it the right way round" {
  expect not accepts([dot_in_front, Step { ..no_room_for_eve, move: :follow([each(0, 2)], 4) }])
  expect not accepts([Step { ..dot_in_front, tenor: 0 }, no_room_for_eve])
}

test "a supposition rules out only its guess" {
  expect not accepts([dot_in_front, no_room_for_eve], left: [1])
}
