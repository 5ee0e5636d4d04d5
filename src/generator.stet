// Makes fresh cases. It draws a lineup and remarks at random until they make a case of the right
// grade.
import random { Rng }
import ./casebook { Case }
import ./choir { Lineup, Relation, Remark, Singer, Statement, fits }
import ./reasoning { Grade, RemarkId }
import ./solver

// Everyone makes the same number, so that being talkative gives nobody away.
const remarks_each = 2

// How often a remark is about its own speaker.
const chance_of_first_person = 0.55

// How many denials a hard case has. With fewer, it can take seconds to find a draw that's hard.
const min_denials = 4
const max_denials = 5

// What a remark can say, and how often it's tried. The tenor draws from the same table.
table Form   | relation: Relation | is_denial: Bool | weight: F64 {
  beside     | :beside            | false           | 7.0
  just_left  | :just_left         | false           | 3.0
  behind     | :behind            | false           | 5.0
  below      | :below             | false           | 4.0
  not_beside | :beside            | true            | 1.0
  not_behind | :behind            | true            | 0.5
  not_below  | :below             | true            | 0.5
}

// Who a hard case's tenor is, and which of its remarks are denials. A draw turns out hard far more
// often if the tenor denies something, so these are settled first and kept for every draw.
data Casting { tenor: Singer, denials: List<RemarkId> }

spec fn has_denials_at(remarks: [Remark], denials: [RemarkId]) -> Bool {
  every id in 0..remarks.size { remarks[id].statement.is_denial == denials.has(id) }
}

// Each singer in turn makes two remarks, each about two different singers, and none repeats
// another.
spec fn is_testimony(remarks: [Remark]) -> Bool {
  remarks.size == 18 and every id in 0..18 {
    is_fresh(remarks[..id], remarks[id]) and remarks[id].speaker == id / 2
  }
}

// The remark is about a pair whom its speaker hasn't talked about, and whom nobody has put in this
// relation.
spec fn is_fresh(earlier: [Remark], remark: Remark) -> Bool {
  said = remark.statement
  said.subject != said.object and every other in earlier {
    pair = (other.statement.subject, other.statement.object)
    if pair == (said.subject, said.object) or pair == (said.object, said.subject) {
      other.speaker != remark.speaker and other.statement.relation != said.relation
    }
  }
}

// The same grade and number always make the same case.
pub fn generate(grade: Grade, number: Int) -> Case uses nothing {
  claim is_testimony(result.remarks)

  // However many draws are thrown away, that can't favor a tenor who makes denials.
  claim if grade is :hard {
    result.answer.tenor == cast_hard_case(number).tenor
      and has_denials_at(result.remarks, cast_hard_case(number).denials)
  }

  casting = if grade is :hard { cast_hard_case(number) } else { none }
  var rng = random.stream(number, Int(grade))
  loop {
    lineup = draw_lineup(edit rng, casting?.tenor)
    remarks = draw_remarks(edit rng, lineup, casting?.denials)
    prove fits(lineup, remarks)
    if is_too_easy(remarks, grade) { continue }
    if Case.solved(remarks, grade) is some(found) { return found }
  }
}

fn is_too_easy(remarks: [Remark], grade: Grade) -> Bool {
  easier = Grade.all.get(Int(grade) - 1) else return false
  solver.solve(remarks, easier) is not none
}

// The denials are dealt out before anyone is the tenor.
fn cast_hard_case(number: Int) -> Casting {
  var rng = random.stream(number, Grade.all.size)  // The grades' draws have the streams below this.
  count = rng.between(min_denials, max_denials)
  denials = rng.sample(List.filled_by(9 * remarks_each, id => RemarkId(id)), count)
  Casting { tenor: rng.below(9), denials }
}

fn draw_lineup(edit rng: Rng, tenor: Singer? = none) -> Lineup {
  claim every a in 0..9 {
    every b in 0..a { result.spots[a] != result.spots[b] }
  }

  claim if tenor is some(singer) { result.tenor == singer }

  var lineup = Lineup { spots: [0, 1, 2, 3, 4, 5, 6, 7, 8], tenor: tenor else rng.below(9) }
  rng.shuffle(edit lineup.spots)
  lineup
}

// Returns each singer's remarks in turn. Unless `denials` says which are denials, any may be.
fn draw_remarks(edit rng: Rng, lineup: Lineup, denials: [RemarkId]? = none) -> List<Remark> {
  claim is_testimony(result)
  claim every remark in result { lineup.explains(remark) }
  claim if denials is some(ids) { has_denials_at(result, ids) }

  var remarks = List<Remark>()
  for speaker in 0..9 {
    for _ in 0..remarks_each {
      is_denial = denials?.has(remarks.size)
      remarks.push(draw_remark(edit rng, lineup, speaker, is_denial, remarks))
    }
  }

  remarks
}

// The remark is this speaker's, is fresh, fits the lineup, and is a denial or not if that's given.
spec fn is_suitable(
  remark: Remark,
  lineup: Lineup,
  speaker: Singer,
  is_denial: Bool?,
  earlier: [Remark],
) -> Bool {
  remark.speaker == speaker
    and is_fresh(earlier, remark)
    and lineup.explains(remark)
    and if is_denial is some(wanted) { remark.statement.is_denial == wanted }
}

fn draw_remark(
  edit rng: Rng,
  lineup: Lineup,
  speaker: Singer,
  is_denial: Bool?,
  earlier: [Remark],
) -> Remark {
  claim is_suitable(result, lineup, speaker, is_denial, earlier)

  loop {
    choice = rng.weighted(Form.all.map(form => form.weight)) else panic("the weights are positive")
    form = Form.all[choice]
    if is_denial is some(wanted) and form.is_denial != wanted { continue }
    is_first_person = rng.chance(chance_of_first_person)

    var suitable = List<Remark>()
    for subject in 0..9 {
      invariant every found in suitable { is_suitable(found, lineup, speaker, is_denial, earlier) }

      for object in 0..9 {
        statement = Statement {
          subject,
          relation: form.relation,
          object,
          is_denial: form.is_denial,
        }

        remark = Remark { speaker, statement }
        if subject != object
            and statement.singers().has(speaker) == is_first_person
            and lineup.explains(remark)
            and not earlier.any(other => is_repetition(other, remark)) {
          suitable.push(remark)
        }
      }
    }

    if rng.choice(suitable) is some(remark) { return remark }
  }
}

// Nobody talks about the same two singers twice, or just echoes or contradicts another's words.
fn is_repetition(a: Remark, b: Remark) -> Bool {
  a.statement.singers() == b.statement.singers()
    and (a.speaker == b.speaker or a.statement.relation == b.statement.relation)
}
