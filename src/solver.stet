// Works through a case as a person would, always with the simplest reasoning that gets anywhere.
// It's given the remarks and nothing else.
import ./choir { Remark }
import ./facts { Fact }
import ./knowledge { Knowledge }
import ./nine
import ./reasoning { Grade, Kind, Move, RemarkId, Step, refutation, replay }

// A supposition has to fail within this many steps, so that a person can follow it.
const longest_trail = 4

// How far the solver follows a supposition. Most of these steps turn out not to be needed.
const look_ahead = 12

pub data Deduction {
  step: Step,
  remarks: List<RemarkId>,  // the remarks that it uses
  earlier: List<Size>,      // the positions of the deductions that it builds on
  trail: List<Step>,        // how its supposition fails, if it makes one
}

// Returns moves that place every singer and find the tenor, or none if the reasoning that this
// grade allows isn't enough, or runs into a contradiction.
pub fn solve(remarks: [Remark], limit: Grade) -> List<Move>? {
  kinds = Kind.all.filter(kind => Int(kind.grade) <= Int(limit))
  repertoire = kinds.map(kind => kind.moves(remarks))
  var known = Knowledge.new(), moves = List<Move>()
  while not known.is_complete() {
    var next = simplest_move(remarks, repertoire, known)
    if next is none and kinds.has(:supposition) { next = shortest_supposition(remarks, known) }
    (move, fact) = try next
    if fact.choices() == 0 { return none }
    known.learn(fact)
    moves.push(move)
  }

  moves
}

// `repertoire` has a list of moves for each kind. From the first kind that shows something new,
// this picks the move that leaves the fewest options.
fn simplest_move(remarks: [Remark], repertoire: [List<Move>], known: Knowledge) -> (Move, Fact)? {
  for moves in repertoire {
    found = moves.filter_map(move => (move, try move.conclusion(remarks, known)))
    if found.min_by(((_, fact)) => fact.choices()) is some(best) { return best }
  }

  none
}

// Tries each suspect as the tenor, and each singer who has two spots left in one of them.
fn shortest_supposition(remarks: [Remark], known: Knowledge) -> (Move, Fact)? {
  var guesses = List<Fact>()
  if known.tenor() is none {
    for suspect in known.suspects() { guesses.push(:tenor_among(nine.only(suspect))) }
  }

  for singer in 0..9 {
    if known.spots(singer).size() != 2 { continue }
    for spot in known.spots(singer) { guesses.push(:stands(singer, nine.only(spot))) }
  }

  repertoire = [Kind.elimination, :direct, :testing].map(kind => kind.moves(remarks))
  refuted = guesses.filter_map(guess => (guess, try refute(remarks, repertoire, known, guess)))
  (guess, trail) = try refuted.min_by(((_, moves)) => moves.size)
  move = Move.suppose(guess, trail)
  (move, try move.conclusion(remarks, known))
}

// Returns a short trail of moves that leads from the guess to a contradiction.
fn refute(
  remarks: [Remark],
  repertoire: [List<Move>],
  known: Knowledge,
  guess: Fact,
) -> List<Move>? {
  var supposed = known, moves = List<Move>()
  supposed.learn(guess)
  for _ in 0..look_ahead {
    (move, fact) = try simplest_move(remarks, repertoire, supposed)
    supposed.learn(fact)
    moves.push(move)
    if fact.choices() == 0 {
      trail = pared_down(moves, fewer => refutation(remarks, known, guess, fewer) is not none)
      return if trail.size <= longest_trail { trail } else { none }
    }
  }

  none
}

// Drops each item in turn, and leaves it out if the rest are still enough.
fn pared_down<T: Copy>(items: [T], is_enough: fn([T]) -> Bool) -> List<T> {
  var kept = copy items, at = 0
  while at < kept.size {
    fewer = kept[..at] + kept[at + 1..]
    if is_enough(fewer) { kept = fewer } else { at += 1 }
  }

  kept
}

// Turns the moves from `solve` into deductions for a person to follow. It leaves out the moves that
// led nowhere, and has each deduction cite only the earlier ones that it needs.
pub fn explain(remarks: [Remark], moves: [Move]) -> List<Deduction> {
  needed = pared_down(moves, fewer => {
    var known = Knowledge.new()
    _ = replay(remarks, fewer, edit known)
    known.is_complete()
  })

  var known = Knowledge.new(), deductions = List<Deduction>()
  for step in replay(remarks, needed, edit known) {
    // The oldest are dropped first, so where two would do, the more recent one is cited.
    earlier = pared_down(List.filled_by(deductions.size, at => Size(at)), cited => {
      step.move.conclusion(remarks, Knowledge.new(facts_at(deductions, cited))) == step.fact
    })

    // The trail is worked out from what's cited alone, so that the reader can check each line.
    var trail = List<Step>()
    if step.move is :suppose(guess, links) {
      trail = refutation(remarks, Knowledge.new(facts_at(deductions, earlier)), guess, links)
        else panic("the cited deductions were found to be enough")
    }

    deductions.push(Deduction { step, remarks: step.move.remarks(), earlier, trail })
  }

  deductions
}

// Returns the conclusions of the deductions at these positions.
pub fn facts_at(deductions: [Deduction], positions: [Size]) -> List<Fact> {
  positions.map(at => deductions[at].step.fact)
}
