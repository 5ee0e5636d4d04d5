// The player's name tiles and pencil marks.
import ./choir { Lineup, Singer, Spot, Statement }
import ./facts { Fact }
import ./nine { Nine }

// Each singer has one tile, which is on a spot or still waiting.
pub type Tiles { pub readonly spots: [Spot?; 9] = [none; 9] }
  // No two tiles share a spot.
  claim every a in 0..9 {
    every b in 0..9 {
      if a != b and @spots[a] is not none { @spots[a] != @spots[b] }
    }
  }

pub fn Tiles.new() -> Tiles { Tiles {} }

pub fn Tiles.singer_at(self, spot: Spot) -> Singer? { try @spots.find(spot) }

// A tile that was on the spot trades places with this one.
pub fn Tiles.place(edit self, singer: Singer, spot: Spot) {
  claim @spots[singer] == spot
  claim every other in 0..9 {
    if other != singer {
      @spots[other] == (old @spots)[if (old @spots)[other] == spot { singer } else { other }]
    }
  }

  if @singer_at(spot) is some(other) { @spots[other] = @spots[singer] }
  @spots[singer] = spot
}

pub fn Tiles.lift(edit self, spot: Spot) {
  if @singer_at(spot) is some(singer) { @spots[singer] = none }
}

// Returns the lineup that the tiles make with this tenor, once they're all placed.
pub fn Tiles.lineup(self, tenor: Singer) -> Lineup? {
  claim (result is none) == any singer in 0..9 { @spots[singer] is none }
  claim if result is some(lineup) {
    lineup.tenor == tenor and every singer in 0..9 { @spots[singer] == lineup.spots[singer] }
  }

  var spots: [Spot; 9] = [0; 9]
  for singer in 0..9 { spots[singer] = try @spots[singer] }
  Lineup { spots, tenor }
}

// Returns whether the statement is true of the tiles, once both of its singers are placed.
pub fn Tiles.truth_of(self, statement: Statement) -> Bool? {
  statement.object_spots(try @spots[statement.subject]).has(try @spots[statement.object])
}

// Returns whether a tile already stands where the fact says that it must.
pub fn Tiles.agree_with(self, fact: Fact) -> Bool {
  fact is :stands(singer, allowed) and @spots[singer] is some(spot) and allowed.has(spot)
}

// The player's own notes. No hint or accusation looks at them.
pub type Pencil {
  pub readonly excluded: [Nine; 9] = [nine.nothing; 9],  // each singer's spots that are crossed out
  pub readonly altos: Nine = nine.nothing,
  pub readonly tenor: Singer? = none,
}
  // Nobody is marked as both the tenor and an alto.
  claim if @tenor is some(singer) { not @altos.has(singer) }

pub fn Pencil.new() -> Pencil { Pencil {} }

// Crosses out these spots, or restores them if they're all crossed out already.
pub fn Pencil.toggle_spots(edit self, singer: Singer, spots: Nine) {
  @excluded[singer] = toggled(@excluded[singer], spots)
}

pub fn Pencil.toggle_alto(edit self, singer: Singer) {
  // This singer's alto mark comes or goes, and replaces their tenor mark. Other marks stay.
  claim every other in 0..9 {
    (@altos.has(other) != (old @altos).has(other)) == (other == singer)
  }

  claim every other in 0..9 {
    (@tenor == other) == (old @tenor == other and other != singer)
  }

  claim @excluded == old @excluded

  if @tenor == singer { @tenor = none }
  @altos = toggled(@altos, nine.only(singer))
}

// Moves the tenor's mark to this singer, or rubs it out if they have it already.
pub fn Pencil.toggle_tenor(edit self, singer: Singer) {
  claim every other in 0..9 {
    (@tenor == other) == (other == singer and old @tenor != singer)
  }

  // It replaces this singer's alto mark. Other marks stay.
  claim every other in 0..9 {
    @altos.has(other) == ((old @altos).has(other) and other != singer)
  }

  claim @excluded == old @excluded

  @altos = @altos.without(singer)
  @tenor = if @tenor == singer { none } else { singer }
}

fn toggled(marks: Nine, members: Nine) -> Nine {
  if members.is_within(marks) { marks.difference(members) } else { marks.union(members) }
}

pub data Board { tiles: Tiles = Tiles.new(), pencil: Pencil = Pencil.new() }
