// Checks the argument that a hint shows, a line at a time. A conclusion can be forced by what the
// hint cites, and still be argued for wrongly.
import ./checker { forces, is_forced }
import ./choir { Lineup, Remark, fits }
import ./facts { Fact, holds }
import ./nine
import ./reasoning { Move, RemarkId, Step }
import ./solver { Deduction }

// Someone who knows only the cited facts can agree with each line.
pub spec fn is_well_argued(remarks: [Remark], cited: [Fact], deduction: Deduction) -> Bool {
  if deduction.step.move is :suppose(guess, _) {
    refutes(remarks, cited + [guess], deduction.trail)
      and forces([], cited + [guess.opposite()], deduction.step.fact)
  } else {
    follows(remarks, cited, deduction.step)
  }
}

// Each line follows from its own remarks and the lines above it, and the last is a contradiction.
spec fn refutes(remarks: [Remark], supposed: [Fact], trail: [Step]) -> Bool {
  (every at in 0..trail.size {
    follows(remarks, supposed + trail[..at].map(line => line.fact), trail[at])
  })
    and trail.last() is some(end)
    and every lineup: Lineup { not holds(end.fact, lineup) }
}

spec fn follows(remarks: [Remark], known: [Fact], line: Step) -> Bool {
  (every id in named_remarks(line.move) { id < remarks.size })
    and forces(named_remarks(line.move).map(id => remarks[id]), known, line.fact)
    and has_right_voices(remarks, known, line)
}

// A step reads a remark as false if its `tenor` is the speaker, and otherwise as true. What's known
// has to bear that out.
spec fn has_right_voices(remarks: [Remark], known: [Fact], step: Step) -> Bool {
  if step.move is :follow(_, _) | :block(_, _) {
    every id in named_remarks(step.move) {
      id < remarks.size and every lineup: Lineup {
        if fits(lineup, []) and (every fact in known { holds(fact, lineup) }) {
          (remarks[id].speaker == lineup.tenor) == (remarks[id].speaker == step.tenor)
        }
      }
    }
  }
}

// Returns the remarks that a move's own line names.
fn named_remarks(move: Move) -> List<RemarkId> {
  match move {
    :follow(ids, _) | :clash(ids) | :vouch(ids) => ids
    :block(id, _) => [id]
    :last_spot(_) | :last_singer(_, _) | :crowd(_, _) | :suppose(_, _) => []
  }
}

pub fn checks_out(remarks: [Remark], cited: [Fact], deduction: Deduction) -> Bool {
  claim if result { is_well_argued(remarks, cited, deduction) }

  :suppose(guess, _) =
    deduction.step.move else return line_checks_out(remarks, cited, deduction.step)
  trail_checks_out(remarks, cited + [guess], deduction.trail)
    and is_forced([], cited + [guess.opposite()], deduction.step.fact)
}

fn trail_checks_out(remarks: [Remark], supposed: [Fact], trail: [Step]) -> Bool {
  claim if result { refutes(remarks, supposed, trail) }

  for at, line in trail {
    known = supposed + trail[..at].map(above => above.fact)
    if not line_checks_out(remarks, known, line) { return false }
  }

  trail.last() is some(end) and end.fact.choices() == 0
}

fn line_checks_out(remarks: [Remark], known: [Fact], line: Step) -> Bool {
  claim if result { follows(remarks, known, line) }

  named = named_remarks(line.move)
  named.all(id => id < remarks.size)
    and is_forced(named.map(id => remarks[id]), known, line.fact)
    and voices_check_out(remarks, known, line)
}

fn voices_check_out(remarks: [Remark], known: [Fact], step: Step) -> Bool {
  claim if result { has_right_voices(remarks, known, step) }

  if step.move is not :follow(_, _) | :block(_, _) { return true }
  for id in named_remarks(step.move) {
    remark = remarks.get(id) else return false
    speaker = nine.only(remark.speaker)
    suspects = if remark.speaker == step.tenor { speaker } else { speaker.complement() }
    if not is_forced([], known, :tenor_among(suspects)) { return false }
  }

  true
}
