// Short ways for tests to write remarks, facts and keys.
import ./choir { Relation, Remark, Singer, Spot, Statement }
import ./facts { Fact }
import ./nine

pub fn remark(speaker: Singer, subject: Singer, relation: Relation, object: Singer) -> Remark {
  Remark { speaker, statement: Statement { subject, relation, object } }
}

pub fn denial(speaker: Singer, subject: Singer, relation: Relation, object: Singer) -> Remark {
  Remark { speaker, statement: Statement { subject, relation, object, is_denial: true } }
}

pub fn stands(singer: Singer, spots: [Spot]) -> Fact { :stands(singer, nine.of(spots)) }
pub fn tenor_among(singers: [Singer]) -> Fact { :tenor_among(nine.of(singers)) }

// Returns the key for this singer's tile.
pub fn letter_of(singer: Singer) -> Text { "{Char(u8('a' + singer))}" }

// A case that was made by hand. Singer n stands at spot n, and singer 8 is the tenor.
pub const plain_remarks: List<Remark> = [
  remark(0, 0, :behind, 3),
  remark(1, 3, :behind, 6),
  remark(2, 0, :just_left, 1),
  remark(3, 1, :just_left, 2),
  remark(4, 4, :beside, 3),
  remark(5, 5, :behind, 8),
  remark(6, 6, :below, 4),
  remark(7, 7, :beside, 8),
  remark(8, 8, :below, 7),
]
