// Works through a case as a person would, always with the simplest reasoning that gets anywhere.
// It's given the remarks and nothing else.
import ./choir { Remark, Singer }
import ./facts { Fact }
import ./knowledge { Knowledge }
import ./reasoning { Grade, Kind, Move }

// A move and what it showed. `tenor` is who was known to be lying when it was made.
pub data Step { move: Move, fact: Fact, tenor: Singer? }

pub data Deduction {
  step: Step,
  earlier: List<Size>,  // the positions of the deductions that it builds on
}

// Returns moves that place every singer and find the tenor, or none if the reasoning that this
// grade allows isn't enough.
pub fn solve(remarks: [Remark], limit: Grade) -> List<Move>? {
  kinds = Kind.all.filter(kind => Int(kind.grade) <= Int(limit))
  repertoire = kinds.map(kind => kind.moves(remarks))
  var known = Knowledge.new(), moves = List<Move>()
  while not known.is_complete() {
    (move, fact) = try simplest_move(remarks, repertoire, known)
    known.learn(fact)
    moves.push(move)
  }

  moves
}

// `repertoire` has a list of moves for each kind. From the first kind that shows something new,
// this picks the move that leaves the fewest options.
fn simplest_move(remarks: [Remark], repertoire: [List<Move>], known: Knowledge) -> (Move, Fact)? {
  for moves in repertoire {
    found = moves.filter_map(move => (move, try move.conclusion(remarks, known)))
    if found.min_by(((_, fact)) => fact.choices()) is some(best) { return best }
  }

  none
}

// Makes the moves in order, passing over any that show nothing.
fn replay(remarks: [Remark], moves: [Move], edit known: Knowledge) -> List<Step> {
  var steps = List<Step>()
  for move in moves {
    fact = move.conclusion(remarks, known) else continue
    steps.push(Step { move, fact, tenor: known.tenor() })
    known.learn(fact)
  }

  steps
}

// Drops each item in turn, and leaves it out if the rest are still enough.
fn pared_down<T: Copy>(items: [T], is_enough: fn([T]) -> Bool) -> List<T> {
  var kept = copy items, at = 0
  while at < kept.size {
    fewer = kept[..at] + kept[at + 1..]
    if is_enough(fewer) { kept = fewer } else { at += 1 }
  }

  kept
}

// Turns the moves from `solve` into deductions for a person to follow. It leaves out the moves that
// led nowhere, and has each deduction cite only the earlier ones that it needs.
pub fn explain(remarks: [Remark], moves: [Move]) -> List<Deduction> {
  needed = pared_down(moves, fewer => {
    var known = Knowledge.new()
    _ = replay(remarks, fewer, edit known)
    known.is_complete()
  })

  var known = Knowledge.new(), deductions = List<Deduction>()
  for step in replay(remarks, needed, edit known) {
    // The oldest are dropped first, so where two would do, the more recent one is cited.
    earlier = pared_down(List.filled_by(deductions.size, at => Size(at)), cited => {
      step.move.conclusion(remarks, Knowledge.new(facts_at(deductions, cited))) == step.fact
    })

    deductions.push(Deduction { step, earlier })
  }

  deductions
}

// Returns the conclusions of the deductions at these positions.
pub fn facts_at(deductions: [Deduction], positions: [Size]) -> List<Fact> {
  positions.map(at => deductions[at].step.fact)
}
