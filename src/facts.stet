// What a deduction can conclude, and what's still possible after some of them.
import ./choir { Lineup, Singer, Spot }
import ./nine { Nine }

pub type Fact =
  | stands(Singer, Nine)  // The singer is at one of these spots.
  | tenor_among(Nine)     // The tenor is one of these singers.

pub spec fn holds(fact: Fact, lineup: Lineup) -> Bool {
  match fact {
    :stands(singer, spots) => spots.has(lineup.spots[singer])
    :tenor_among(singers) => singers.has(lineup.tenor)
  }
}

pub fn Fact.is_true_of(self, lineup: Lineup) -> Bool {
  claim result == holds(self, lineup)

  match self {
    :stands(singer, spots) => spots.has(lineup.spots[singer])
    :tenor_among(singers) => singers.has(lineup.tenor)
  }
}

pub fn Fact.opposite(self) -> Fact {
  claim every lineup: Lineup { holds(result, lineup) != holds(self, lineup) }

  match self {
    :stands(singer, spots) => :stands(singer, spots.complement())
    :tenor_among(singers) => :tenor_among(singers.complement())
  }
}

// Returns how many spots or suspects the fact leaves. If it leaves none, it's a contradiction.
pub fn Fact.choices(self) -> Int {
  match self {
    :stands(_, set) | :tenor_among(set) => set.size()
  }
}

// Each singer's remaining spots, and who might still be the tenor.
pub data Options { spots: [Nine; 9] = [nine.everything; 9], suspects: Nine = nine.everything }

pub spec fn allows(options: Options, lineup: Lineup) -> Bool {
  options.suspects.has(lineup.tenor)
    and every singer in 0..9 { options.spots[singer].has(lineup.spots[singer]) }
}

// Returns what's left of these options once the fact is known.
pub fn Options.given(self, fact: Fact) -> Options {
  claim every lineup: Lineup {
    if allows(self, lineup) and holds(fact, lineup) { allows(result, lineup) }
  }

  var left = self
  match fact {
    :stands(singer, spots) => left.spots[singer] = @spots[singer].intersection(spots)
    :tenor_among(singers) => left.suspects = @suspects.intersection(singers)
  }

  left
}

// Returns what's left once the singer takes this spot, which is then closed to the others.
pub fn Options.placing(self, singer: Singer, spot: Spot) -> Options {
  claim result.suspects == @suspects
  claim result.spots[singer].has(spot) == @spots[singer].has(spot)
  claim every other in 0..9 {
    if other != singer { result.spots[other] == @spots[other].without(spot) }
  }

  var left = self
  for other in 0..9 { left.spots[other] = @spots[other].without(spot) }
  left.spots[singer] = @spots[singer].intersection(nine.only(spot))
  left
}
