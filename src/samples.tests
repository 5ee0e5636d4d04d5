// Short ways for tests to write remarks and facts.
import ./choir { Relation, Remark, Singer, Spot, Statement }
import ./facts { Fact }
import ./nine

pub fn remark(speaker: Singer, subject: Singer, relation: Relation, object: Singer) -> Remark {
  Remark { speaker, statement: Statement { subject, relation, object } }
}

pub fn denial(speaker: Singer, subject: Singer, relation: Relation, object: Singer) -> Remark {
  Remark { speaker, statement: Statement { subject, relation, object, is_denial: true } }
}

pub fn stands(singer: Singer, spots: [Spot]) -> Fact { :stands(singer, nine.of(spots)) }
pub fn tenor_among(singers: [Singer]) -> Fact { :tenor_among(nine.of(singers)) }
