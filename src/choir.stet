// The singers, the risers, and what a remark means.
//
// The spots are numbered in reading order as the screen shows them, and each row is a step higher
// than the one in front of it:
//
//     0 1 2   back
//     3 4 5   middle
//     6 7 8   front
import ./nine { Nine }

pub type Singer = nine.Index
pub type Spot = nine.Index

// How one singer, the subject, stands in relation to another, the object.
pub type Relation =
  | beside     // next to each other in a row
  | just_left  // beside, with the subject on the left
  | behind     // in the same column, with the subject one row higher
  | below      // in any column, with the subject on any lower row

// Says that the relation holds, or that it doesn't.
pub data Statement { subject: Singer, relation: Relation, object: Singer, is_denial: Bool = false }

pub data Remark { speaker: Singer, statement: Statement }

// One way that the choir might have been: each singer's spot, and who the tenor is.
pub data Lineup { spots: [Spot; 9], tenor: Singer }

// The rules of the puzzle, which the claims refer to. The code doesn't use these definitions.

pub spec fn are_related(relation: Relation, subject: Spot, object: Spot) -> Bool {
  (rows_in_front, columns_to_left) = (subject / 3 - object / 3, object % 3 - subject % 3)
  match relation {
    :beside => rows_in_front == 0 and (columns_to_left == 1 or columns_to_left == -1)
    :just_left => rows_in_front == 0 and columns_to_left == 1
    :behind => rows_in_front == -1 and columns_to_left == 0
    :below => rows_in_front > 0
  }
}

pub spec fn is_true(statement: Statement, lineup: Lineup) -> Bool {
  (subject, object) = (lineup.spots[statement.subject], lineup.spots[statement.object])
  are_related(statement.relation, subject, object) != statement.is_denial
}

// Nobody shares a spot, the tenor's remarks are all false, and the altos' are all true.
pub spec fn fits(lineup: Lineup, remarks: [Remark]) -> Bool {
  (every a in 0..9 {
    every b in 0..a { lineup.spots[a] != lineup.spots[b] }
  })
    and every remark in remarks {
      is_true(remark.statement, lineup) == (remark.speaker != lineup.tenor)
    }
}

// The same rules, as code.

// Returns where the object can stand when the subject is at this spot.
fn related_spots(relation: Relation, subject: Spot) -> Nine {
  on_left = if subject is 0 | 3 | 6 { nine.nothing } else { nine.only(subject - 1) }
  on_right = if subject is 2 | 5 | 8 { nine.nothing } else { nine.only(subject + 1) }
  match relation {
    :beside => on_left.union(on_right)
    :just_left => on_right
    :behind => if subject < 6 { nine.only(subject + 3) } else { nine.nothing }
    :below => if subject < 3 { nine.nothing } else if subject < 6 { back_row } else { upper_rows }
  }
}

pub const back_row = nine.of([0, 1, 2])
const upper_rows = nine.of([0, 1, 2, 3, 4, 5])

// Returns the object's spots that make this true, when the subject is at the given spot.
pub fn Statement.object_spots(self, subject: Spot) -> Nine {
  claim every object in 0..9 {
    result.has(object) == (are_related(@relation, subject, object) != @is_denial)
  }

  related = related_spots(@relation, subject)
  if @is_denial { related.complement() } else { related }
}

pub fn Statement.opposite(self) -> Statement { Statement { ..self, is_denial: not @is_denial } }

// Returns what the remark tells you, once you know whether its speaker is truthful.
pub fn Remark.meaning(self, is_truthful: Bool) -> Statement {
  if is_truthful { @statement } else { @statement.opposite() }
}

// Returns the singers whom this is about.
pub fn Statement.singers(self) -> Nine { nine.only(@subject).union(nine.only(@object)) }

pub fn Lineup.agrees_with(self, statement: Statement) -> Bool {
  claim result == is_true(statement, self)

  statement.object_spots(@spots[statement.subject]).has(@spots[statement.object])
}

// Returns whether the remark is true if an alto made it, and false if the tenor did.
pub fn Lineup.explains(self, remark: Remark) -> Bool {
  @agrees_with(remark.statement) == (remark.speaker != @tenor)
}

pub fn Lineup.is_solution(self, remarks: [Remark]) -> Bool {
  claim result == fits(self, remarks)

  for a in 0..9 {
    for b in 0..a {
      if @spots[a] == @spots[b] { return false }
    }
  }

  remarks.all(remark => @explains(remark))
}
