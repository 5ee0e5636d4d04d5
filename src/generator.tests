import ./checker
import ./knowledge { Knowledge }
import ./model
import ./notepad { Notepad, plain_kinds }
import ./reasoning { Kind }
import ./solver { Deduction, facts_at }

// Making a case is the slow part, so each one is tried against all of these.
fn expect_fair(grade: Grade, number: Int) {
  made = generate(grade, number)
  expect made.grade() == grade
  expect_one_answer(made)
  expect_hints_forced(made)
  expect_grade_by_model(made, grade)
  expect_stuck_in_reverse_order(made, grade)
}

fn expect_one_answer(made: Case) {
  answers = model.lineups(made.remarks, [], 2)
  expect answers.size == 1
  for id, Remark { speaker, statement } in made.remarks {
    expect speaker == id / 2 and statement.subject != statement.object
    expect model.is_true(statement, answers[0].spots.map(spot => Int(spot)))
      == (speaker != answers[0].tenor)
  }

  expect made.remarks.size == 18
  reached = Knowledge.new(made.deductions.map(deduction => deduction.step.fact))
  expect reached.tenor() == answers[0].tenor
  for singer, spot in answers[0].spots { expect reached.place_of(singer) == spot }
}

fn expect_hints_forced(made: Case) {
  for Deduction { step, remarks, earlier, trail } in made.deductions {
    var known = facts_at(made.deductions, earlier)
    cited = remarks.map(id => made.remarks[id])
    expect model.lineups(cited, known + [step.fact.opposite()], 1) == []

    // Each line of a supposition follows too, and the last is a contradiction.
    :suppose(guess, _) = step.move else continue
    known.push(guess)
    for link in trail {
      expect checker.is_forced(link.move.remarks().map(id => made.remarks[id]), known, link.fact)
      known.push(link.fact)
    }

    expect 1 <= trail.size <= 4 and trail[trail.size - 1].fact.choices() == 0
  }
}

// The model can make each hint by the kind of reasoning in its title, and gets stuck a grade down.
fn expect_grade_by_model(made: Case, grade: Grade) {
  for Deduction { step, remarks, earlier, trail } in made.deductions {
    var known = Notepad(facts_at(made.deductions, earlier))
    cited = remarks.map(id => made.remarks[id])
    if step.move is :suppose(guess, _) {
      expect grade == :hard and trail.size <= 4
      known.write(guess)
      for link in trail {
        expect plain_kinds(grade).any(kind => known.after(kind, cited).shows(link.fact))
        known.write(link.fact)
      }
    } else {
      expect plain_kinds(grade).has(step.move.kind())
      expect known.after(step.move.kind(), cited).shows(step.fact)
    }
  }

  easier = Grade.all.get(Int(grade) - 1) else return
  expect not Notepad().exhausting(plain_kinds(easier), made.remarks).is_finished()
}

// The order of the solver's own moves isn't what makes it get stuck a grade down. The model can't
// show that, since it makes none of them.
fn expect_stuck_in_reverse_order(made: Case, grade: Grade) {
  easier = Kind.all.filter(kind => Int(kind.grade) < Int(grade))
  moves = easier.flat_map(kind => kind.moves(made.remarks)).reversed()
  var known = Knowledge.new()
  while not reasoning.replay(made.remarks, moves, edit known).is_empty() {}
  expect not known.is_complete()
}

test "a case has one answer, forced hints and the right grade" {
  set_time_limit(5m)
  expect_fair(each(Grade.all), each(0..10))
}

// Most draws make no case, so this also tries the remarks that the generator throws away.
test "the solver finishes just the remarks that the model does, at each grade below hard" {
  set_time_limit(2m)
  grade = each(Grade.easy, :medium)
  var rng = random.new(0), finished = 0
  for _ in 0..150 {
    remarks = draw_remarks(edit rng, :open, draw_lineup(edit rng, :open))
    is_finished = Notepad().exhausting(plain_kinds(grade), remarks).is_finished()
    expect (solver.solve(remarks, grade) is not none) == is_finished
    if is_finished { finished += 1 }
  }

  expect 10 <= finished <= 140
}

test "nobody talks about a pair twice, and no pair is put in the same relation twice" {
  var rng = random.new(0)
  for _ in 0..300 {
    var topics = Set<(List<Singer>, Singer)>(), relations = Set<(List<Singer>, Relation)>()
    for Remark { speaker, statement } in draw_remarks(
      edit rng,
      :open,
      draw_lineup(edit rng, :open),
    ) {
      pair = [statement.subject, statement.object].sorted()
      topics.add((pair, speaker))
      relations.add((pair, statement.relation))
    }

    expect topics.size == 18 and relations.size == 18
  }
}

test "the tenor and the altos use the same forms, both of themselves and of others" {
  var rng = random.new(0)
  var by_tenor = Set<(Relation, Bool, Bool)>(), by_altos = Set<(Relation, Bool, Bool)>()
  for _ in 0..500 {
    lineup = draw_lineup(edit rng, :open)
    for Remark { speaker, statement } in draw_remarks(edit rng, :open, lineup) {
      form = (statement.relation, statement.is_denial, statement.singers().has(speaker))
      if speaker == lineup.tenor { by_tenor.add(form) } else { by_altos.add(form) }
    }
  }

  expect by_tenor == by_altos and by_tenor.size == 2 * Form.all.size
}

// This is a small sample. slow/denials.stet holds thousands of cases to closer bounds.
test "in hard cases, the tenor makes some of the denials, and no more than a fifth" {
  set_time_limit(5m)
  var by_anyone = 0, by_tenor = 0
  for number in 1..=30 {
    made = generate(:hard, number)
    denials = made.remarks.filter(remark => remark.statement.is_denial)
    by_anyone += denials.size
    by_tenor += denials.count(remark => remark.speaker == made.work_out_answer().tenor)
  }

  expect 0 < 5 * by_tenor <= by_anyone
}

// A case is proved to follow its casting, so this covers many cases without having to make them.
test "in each thousand hard cases, a tenor is cast with about as many denials as an alto" {
  first = 1 + 10_000 * each(0..100)
  var tenors = [0; 3], altos = [0; 3]  // how many have no denial, one and two
  for number in first..first + 1000 {
    :fixed(tenor, denials) = cast_hard_case(number) else panic("a hard case has a fixed casting")
    expect 4 <= Set.of(denials).size <= 5
    for singer in 0..9 {
      count = denials.count(id => id / 2 == singer)
      if singer == tenor { tenors[count] += 1 } else { altos[count] += 1 }
    }
  }

  (tenor_share, alto_share) = (F64(tenors[1..].sum()) / 1000.0, F64(altos[1..].sum()) / 8000.0)
  expect tenor_share > 0.25 and (tenor_share - alto_share).abs() <= 0.08
  expect 5 * tenors[2] <= tenors[2] + altos[2]
}

test "a case lists a kind of reasoning that it uses only inside a supposition" {
  set_time_limit(2m)
  made = generate(:hard, 101)
  expect not made.deductions.any(deduction => deduction.step.move.kind() is :testing)
  expect made.deductions.any(deduction => deduction.trail.any(line => line.move.kind() is :testing))
  expect made.kinds().has(:testing)
}

test "a number always makes the same case, and another number makes another" {
  expect generate(:easy, 7).remarks == generate(:easy, 7).remarks
  expect generate(:easy, 7).remarks != generate(:easy, 8).remarks
}

// Returns a hash of the remarks in a grade's first cases.
fn fingerprint(grade: Grade, count: Int) -> Int {
  var hash = 0
  for number in 1..=count {
    for Remark { statement, .. } in generate(grade, number).remarks {
      for byte in "{statement}".bytes { hash = (31 * hash + byte) % 1_000_000_007 }
    }
  }

  hash
}

// Players pass these cases on by their numbers, so they mustn't change by accident.
test fingerprint {
  :easy, 50   => 558_890_464
  :medium, 50 => 57_222_840
  :hard, 8    => 186_956_982
}
