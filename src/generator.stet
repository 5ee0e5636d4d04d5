// Makes fresh cases. It draws a lineup and remarks at random until they make a case of the right
// grade.
import random { Rng }
import ./casebook { Case }
import ./choir { Lineup, Relation, Remark, Singer, Statement }
import ./reasoning { Grade }
import ./solver

// Everyone makes the same number, so that being talkative gives nobody away.
const remarks_each = 2

// How often a remark is about its own speaker.
const chance_of_first_person = 0.55

// What a remark can say, and how often it's tried. The tenor draws from the same table, but the
// draws that turn out hard are more often those in which the tenor denies things (see NOTES.md).
table Form   | relation: Relation | is_denial: Bool | weight: F64 {
  beside     | :beside            | false           | 7.0
  just_left  | :just_left         | false           | 3.0
  behind     | :behind            | false           | 5.0
  below      | :below             | false           | 4.0
  not_beside | :beside            | true            | 1.0
  not_behind | :behind            | true            | 0.5
  not_below  | :below             | true            | 0.5
}

// Each singer in turn makes two remarks, each about two different singers, and none repeats
// another.
spec fn is_testimony(remarks: [Remark]) -> Bool {
  remarks.size == 18 and every id in 0..18 {
    is_fresh(remarks[..id], remarks[id]) and remarks[id].speaker == id / 2
  }
}

// The remark is about a pair whom its speaker hasn't talked about, and whom nobody has put in this
// relation.
spec fn is_fresh(earlier: [Remark], remark: Remark) -> Bool {
  said = remark.statement
  said.subject != said.object and every other in earlier {
    pair = (other.statement.subject, other.statement.object)
    if pair == (said.subject, said.object) or pair == (said.object, said.subject) {
      other.speaker != remark.speaker and other.statement.relation != said.relation
    }
  }
}

// The same grade and number always make the same case.
pub fn generate(grade: Grade, number: Int) -> Case uses nothing {
  claim is_testimony(result.remarks)

  var rng = random.stream(number, Int(grade))
  loop {
    remarks = draw_remarks(edit rng, draw_lineup(edit rng))
    if is_too_easy(remarks, grade) { continue }
    if Case.solved(remarks, grade) is some(found) { return found }
  }
}

fn is_too_easy(remarks: [Remark], grade: Grade) -> Bool {
  easier = Grade.all.get(Int(grade) - 1) else return false
  solver.solve(remarks, easier) is not none
}

fn draw_lineup(edit rng: Rng) -> Lineup {
  var lineup = Lineup { spots: [0, 1, 2, 3, 4, 5, 6, 7, 8], tenor: rng.below(9) }
  rng.shuffle(edit lineup.spots)
  lineup
}

// Returns each singer's remarks in turn.
fn draw_remarks(edit rng: Rng, lineup: Lineup) -> List<Remark> {
  claim is_testimony(result)

  var remarks = List<Remark>()
  for speaker in 0..9 {
    for _ in 0..remarks_each {
      remarks.push(draw_remark(edit rng, lineup, speaker, remarks))
    }
  }

  remarks
}

fn draw_remark(edit rng: Rng, lineup: Lineup, speaker: Singer, earlier: [Remark]) -> Remark {
  claim result.speaker == speaker and is_fresh(earlier, result)

  loop {
    choice = rng.weighted(Form.all.map(form => form.weight)) else panic("the weights are positive")
    form = Form.all[choice]
    is_first_person = rng.chance(chance_of_first_person)

    var suitable = List<Remark>()
    for subject in 0..9 {
      for object in 0..9 {
        statement = Statement {
          subject,
          relation: form.relation,
          object,
          is_denial: form.is_denial,
        }

        remark = Remark { speaker, statement }
        if subject != object
            and statement.singers().has(speaker) == is_first_person
            and lineup.explains(remark)
            and not earlier.any(other => is_repetition(other, remark)) {
          suitable.push(remark)
        }
      }
    }

    if rng.choice(suitable) is some(remark) { return remark }
  }
}

// Nobody talks about the same two singers twice, or just echoes or contradicts another's words.
fn is_repetition(a: Remark, b: Remark) -> Bool {
  a.statement.singers() == b.statement.singers()
    and (a.speaker == b.speaker or a.statement.relation == b.statement.relation)
}
