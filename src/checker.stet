// Decides whether a conclusion is forced, by searching every lineup for one that escapes it.
//
// This knows nothing about how a person would reason. It's proved never to miss a lineup, so the
// code that proposes cases and deductions needn't be trusted.
import ./choir { Lineup, Remark, Singer, Statement, fits, is_true }
import ./facts { Fact, Options, allows, holds }
import ./nine { Nine }

// The conclusion holds in every lineup that fits these remarks and facts.
pub spec fn forces(remarks: [Remark], given: [Fact], conclusion: Fact) -> Bool {
  every lineup: Lineup {
    if fits(lineup, remarks) and (every fact in given { holds(fact, lineup) }) {
      holds(conclusion, lineup)
    }
  }
}

pub fn is_forced(remarks: [Remark], given: [Fact], conclusion: Fact) -> Bool {
  claim if result { forces(remarks, given, conclusion) }

  var options = Options {}.given(conclusion.opposite())
  for done, fact in given {
    invariant every lineup: Lineup {
      if not holds(conclusion, lineup) and (every known in given[..done] { holds(known, lineup) }) {
        allows(options, lineup)
      }
    }

    options = options.given(fact)
  }

  for tenor in 0..9 {
    invariant every lineup: Lineup {
      not (lineup.tenor < tenor and fits(lineup, remarks) and allows(options, lineup))
    }

    if options.suspects.has(tenor) and has_lineup(remarks, tenor, options, nine.everything) {
      return false
    }
  }

  true
}

// Returns whether the unplaced singers can be placed so that the remarks fit.
fn has_lineup(remarks: [Remark], tenor: Singer, options: Options, unplaced: Nine) -> Bool {
  claim every lineup: Lineup {
    if lineup.tenor == tenor and fits(lineup, remarks) and allows(options, lineup) { result }
  }

  for remark in remarks {
    if not is_possible(remark.statement, remark.speaker != tenor, options) { return false }
  }

  singer = next_to_place(remarks, options, unplaced) else return true
  for spot in 0..9 {
    invariant every lineup: Lineup {
      if lineup.tenor == tenor and fits(lineup, remarks) and allows(options, lineup) {
        lineup.spots[singer] >= spot
      }
    }

    if not options.spots[singer].has(spot) { continue }
    if has_lineup(remarks, tenor, options.placing(singer, spot), unplaced.without(singer)) {
      return true
    }
  }

  false
}

// Returns whether the options leave a way for the statement to have this truth value.
fn is_possible(statement: Statement, truth: Bool, options: Options) -> Bool {
  claim every lineup: Lineup {
    if allows(options, lineup) and is_true(statement, lineup) == truth { result }
  }

  wanted = if truth { statement } else { statement.opposite() }
  for spot in 0..9 {
    if options.spots[statement.subject].has(spot)
        and not wanted.object_spots(spot).intersection(options.spots[statement.object]).is_empty() {
      return true
    }
  }

  false
}

// The order only affects speed. Dead ends show up soonest among the singers who have no choice,
// and then among those whom the remarks mention.
fn next_to_place(remarks: [Remark], options: Options, unplaced: Nine) -> Singer? {
  var mentioned = nine.nothing
  for remark in remarks { mentioned = mentioned.union(remark.statement.singers()) }

  unplaced.list().min_by(singer => {
    choices = options.spots[singer].size()
    (choices > 1, not mentioned.has(singer), choices)
  })
}
