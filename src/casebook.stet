// A finished case. Only `Case.solved` makes one, and it has the checker go over the solver's work.
import ./argument { is_well_argued }
import ./checker { forces, is_forced }
import ./choir { Lineup, Remark, fits }
import ./facts { Fact, holds }
import ./knowledge { Knowledge }
import ./nine
import ./reasoning { Grade, Kind }
import ./solver { Deduction }

pub type Case {
  pub readonly remarks: List<Remark>,
  pub readonly deductions: List<Deduction>,  // the hints, in order
  // Only claims can read this. The running program doesn't keep the answer.
  pub readonly answer: ProofOnly<Lineup>,
}
  // Exactly one arrangement and one tenor fit the remarks.
  claim fits(@answer, @remarks)
  claim every lineup: Lineup {
    if fits(lineup, @remarks) { lineup == @answer }
  }
  // What each hint names is enough to force its conclusion, and each line of its argument.
  claim every at in 0..@deductions.size { is_justified(@remarks, @deductions, at) }
  // No hint leads the player away from the answer.
  claim every deduction in @deductions { holds(deduction.step.fact, @answer) }
  // The hints go all the way, so a player who follows them can finish.
  claim spells_out(@deductions, @answer)
  // So the answer can be worked out again from them, when a check needs it.
  claim lineup_reached(@deductions) == @answer

// The deduction cites only real remarks and earlier deductions, and they force its conclusion.
spec fn is_justified(remarks: [Remark], deductions: [Deduction], at: Int) -> Bool {
  require 0 <= at < deductions.size

  deduction = deductions[at]
  (every id in deduction.remarks { id < remarks.size })
    and (every earlier in deduction.earlier { earlier < at })
    and forces(
      deduction.remarks.map(id => remarks[id]),
      deduction.earlier.map(earlier => deductions[earlier].step.fact),
      deduction.step.fact,
    )
    and is_well_argued(
      remarks,
      deduction.earlier.map(earlier => deductions[earlier].step.fact),
      deduction,
    )
}

// Some deduction names the tenor outright, and some deduction names each singer's spot.
spec fn spells_out(deductions: [Deduction], answer: Lineup) -> Bool {
  (any deduction in deductions { deduction.step.fact == :tenor_among(nine.only(answer.tenor)) })
    and every singer in 0..9 {
      any deduction in deductions {
        deduction.step.fact == :stands(singer, nine.only(answer.spots[singer]))
      }
    }
}

// Returns the case that these remarks make, if the reasoning that this grade allows can finish it.
pub fn Case.solved(remarks: [Remark], limit: Grade) -> Case? {
  claim if result is some(made) { made.remarks == remarks }

  deductions = solver.explain(remarks, try solver.solve(remarks, limit))
  answer = lineup_reached(deductions)

  // The solver can reach the end of remarks that contradict each other without noticing.
  if not answer.is_solution(remarks) { return none }

  if not is_only_answer(remarks, answer) { panic("the solver overlooked a second answer") }
  if not is_spelled_out(deductions, answer) { panic("the hints stop short of the answer") }
  for at, deduction in deductions {
    if not checks_out(remarks, deductions, at) { panic("a hint doesn't follow from what it cites") }
    if not deduction.step.fact.is_true_of(answer) { panic("a hint contradicts the answer") }
  }

  Case { remarks, deductions, answer: proof_only(answer) }
}

// This is for checking the player's work. The `never uses` claims in app and view keep it from code
// that words or draws a hint. Code that chooses a hint can't call it either, but could still learn
// the answer by running a check.
pub fn Case.work_out_answer(self) -> Lineup {
  claim result == @answer

  lineup_reached(@deductions)
}

fn lineup_reached(deductions: [Deduction]) -> Lineup {
  known = Knowledge.new(deductions.map(deduction => deduction.step.fact))
  tenor = known.tenor() else panic("the deductions find the tenor")
  var lineup = Lineup { spots: [0; 9], tenor }
  for singer in 0..9 {
    lineup.spots[singer] = known.place_of(singer) else panic("the deductions place everyone")
  }

  lineup
}

fn is_only_answer(remarks: [Remark], answer: Lineup) -> Bool {
  claim if result {
    every lineup: Lineup {
      if fits(lineup, remarks) { lineup == answer }
    }
  }

  for singer in 0..9 {
    if not is_forced(remarks, [], :stands(singer, nine.only(answer.spots[singer]))) { return false }
  }

  is_forced(remarks, [], :tenor_among(nine.only(answer.tenor)))
}

fn is_spelled_out(deductions: [Deduction], answer: Lineup) -> Bool {
  claim result == spells_out(deductions, answer)

  for singer in 0..9 {
    if not concludes(deductions, :stands(singer, nine.only(answer.spots[singer]))) { return false }
  }

  concludes(deductions, :tenor_among(nine.only(answer.tenor)))
}

fn concludes(deductions: [Deduction], fact: Fact) -> Bool {
  deductions.any(deduction => deduction.step.fact == fact)
}

fn checks_out(remarks: [Remark], deductions: [Deduction], at: Size) -> Bool {
  require at < deductions.size
  claim if result { is_justified(remarks, deductions, at) }

  deduction = deductions[at]
  if not deduction.remarks.all(id => id < remarks.size) { return false }
  if not deduction.earlier.all(earlier => earlier < at) { return false }

  cited = deduction.earlier.map(earlier => deductions[earlier].step.fact)
  is_forced(deduction.remarks.map(id => remarks[id]), cited, deduction.step.fact)
    and argument.checks_out(remarks, cited, deduction)
}

// Returns the kinds of reasoning that the case takes, from the simplest to the hardest.
pub fn Case.kinds(self) -> List<Kind> {
  // No line of a hint calls for reasoning that the player wasn't told of.
  claim every deduction in @deductions {
    result.has(deduction.step.move.kind())
      and every line in deduction.trail { result.has(line.move.kind()) }
  }

  Kind.all.filter(kind => @deductions.any(deduction => {
    deduction.step.move.kind() == kind or deduction.trail.any(line => line.move.kind() == kind)
  }))
}

// A case has the grade of its hardest kind of reasoning.
pub fn Case.grade(self) -> Grade {
  hardest = @kinds().last() else panic("a case takes at least one deduction")
  hardest.grade
}
