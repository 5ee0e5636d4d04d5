import ./model
import ./samples { plain_remarks, remark, stands, tenor_among }

fn plain_deductions() -> List<Deduction> {
  explain(plain_remarks, solve(plain_remarks, :easy) else panic("it wasn't solved"))
}

test "a clash starts the case off, and the deductions reach the whole answer" {
  deductions = plain_deductions()
  expect deductions[0].step == Step { move: :clash([7, 8]), fact: tenor_among([7, 8]), tenor: none }
  expect deductions[0].earlier.is_empty()

  reached = deductions.map(deduction => deduction.step.fact)
  expect reached.has(tenor_among([8]))
  for singer in 0..9 { expect reached.has(stands(singer, [singer])) }
}

test "the model finds no way around any deduction, given only what it cites" {
  deductions = plain_deductions()
  for Deduction { step, remarks, earlier, .. } in deductions {
    cited = remarks.map(id => plain_remarks[id])
    expect model.lineups(cited, facts_at(deductions, earlier) + [step.fact.opposite()], 1) == []
  }
}

test "remarks that leave the answer open aren't solved" {
  expect solve(plain_remarks[..8], :hard) is none
  expect solve([], :hard) is none
}

test "the solver finds a supposition that fails" {
  remarks = [remark(0, 2, :behind, 3), remark(1, 3, :behind, 4)]
  known = Knowledge.new([tenor_among([8]), stands(2, [0, 3])])
  (move, fact) = shortest_supposition(remarks, known) else panic("it found none")
  expect move is :suppose(guess, trail) and guess == stands(2, [3]) and trail.size == 2
  expect fact == stands(2, [0])
}

test "paring keeps what's needed, and prefers later items" {
  expect pared_down([1, 2, 3, 4], items => items.has(2) and items.sum() >= 5) == [2, 4]
}
