import ./samples { plain_remarks, remark }

const plain_answer = Lineup { spots: [0, 1, 2, 3, 4, 5, 6, 7, 8], tenor: 8 }

fn plain_case() -> Case {
  Case.solved(plain_remarks, :hard) else panic("it wasn't solved")
}

test "a case is graded by the reasoning that it takes, and not by what was allowed" {
  expect plain_case().grade() == :easy
  expect plain_case().kinds() == [:elimination, :direct, :testing, :clash]
  expect plain_case().work_out_answer() == plain_answer
}

test "remarks with several answers, or with none, make no case" {
  expect Case.solved(plain_remarks[..8], :hard) is none
  expect Case.solved(plain_remarks + [remark(0, 0, :below, 8)], :hard) is none
}

test "the check of the answer refuses one that isn't the only one" {
  expect is_only_answer(plain_remarks, plain_answer)
  expect not is_only_answer(plain_remarks[..8], plain_answer)
  expect not is_only_answer(plain_remarks, Lineup { ..plain_answer, tenor: 7 })
}

test "the check of a hint refuses one that cites too little, or cites itself" {
  var deductions = plain_case().deductions
  expect checks_out(plain_remarks, deductions, 0) and checks_out(plain_remarks, deductions, 1)
  _ = deductions[0].remarks.pop()
  expect not checks_out(plain_remarks, deductions, 0)
  deductions[1].earlier = []
  expect not checks_out(plain_remarks, deductions, 1)
  deductions[1].earlier = [1]
  expect not checks_out(plain_remarks, deductions, 1)
}

test "the check of the hints refuses those that leave out the tenor or a singer's spot" {
  deductions = plain_case().deductions
  expect is_spelled_out(deductions, plain_answer)
  singer = each(0..9)
  missing = each(Fact.tenor_among(nine.only(8)), :stands(singer, nine.only(singer)))
  expect not is_spelled_out(deductions.filter(other => other.step.fact != missing), plain_answer)
}
