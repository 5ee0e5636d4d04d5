// What a solver knows after some deductions.
import ./choir { Singer, Spot, Statement }
import ./facts { Fact, Options }
import ./nine { Nine }

// `stated` has what the deductions say outright. `open` also closes each placed singer's spot to
// the others, which is too obvious to deserve a hint.
pub type Knowledge { stated: Options = Options {}, open: Options = Options {} }

pub fn Knowledge.new(known: [Fact] = []) -> Knowledge {
  var knowledge = Knowledge {}
  for fact in known { knowledge.learn(fact) }
  knowledge
}

pub fn Knowledge.learn(edit self, fact: Fact) {
  @stated = @stated.given(fact)
  @open = @open.given(fact)
  if fact is :stands(singer, _) and @place_of(singer) is some(spot) {
    @open = @open.placing(singer, spot)
  }
}

pub fn Knowledge.spots(self, singer: Singer) -> Nine { @open.spots[singer] }
pub fn Knowledge.suspects(self) -> Nine { @open.suspects }
pub fn Knowledge.tenor(self) -> Singer? { @open.suspects.sole() }

// Returns the singer's spot, once a deduction has said what it is.
pub fn Knowledge.place_of(self, singer: Singer) -> Spot? { @stated.spots[singer].sole() }

pub fn Knowledge.is_complete(self) -> Bool {
  @tenor() is not none and nine.everything.all(singer => @place_of(singer) is not none)
}

// Returns whether the singer tells the truth, or none if that's still in doubt.
pub fn Knowledge.is_truthful(self, singer: Singer) -> Bool? {
  if not @suspects().has(singer) { true } else if @tenor() == singer { false } else { none }
}

// Returns whether the statements could all be true, looking only at the singers whom they mention.
pub fn Knowledge.has_room_for(self, statements: [Statement]) -> Bool { has_room(@open, statements) }

// Returns the singer's spots that leave room for the statements.
pub fn Knowledge.spots_if(self, singer: Singer, statements: [Statement]) -> Nine {
  nine.matching(spot => {
    @spots(singer).has(spot) and has_room(@open.placing(singer, spot), statements)
  })
}

fn has_room(options: Options, statements: [Statement]) -> Bool {
  [first, ..] = statements else return true
  for subject in copy options.spots[first.subject] {
    objects = options.spots[first.object].intersection(first.object_spots(subject))
    for object in objects.without(subject) {
      if statements.size == 1 { return true }
      left = options.placing(first.subject, subject).placing(first.object, object)
      if has_room(left, statements[1..]) { return true }
    }
  }

  false
}
