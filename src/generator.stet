// Makes fresh cases. It draws a lineup and remarks at random until they make a case of the right
// grade. A hard case is *cast* first: its tenor and its denials are settled once, and every draw
// keeps to them.
import random { Rng }
import ./casebook { Case }
import ./choir { Lineup, Relation, Remark, Singer, Statement, fits }
import ./reasoning { Grade, RemarkId }
import ./solver

// Everyone makes the same number, so that being talkative gives nobody away.
const remarks_each = 2

// How often a remark is about its own speaker.
const chance_of_first_person = 0.55

// How many denials a hard case has. With fewer, it can take seconds to find a draw that's hard.
const min_denials = 4
const max_denials = 5

// What a remark can say, and how often it's tried. The tenor draws from the same table.
table Form   | relation: Relation | is_denial: Bool | weight: F64 {
  beside     | :beside            | false           | 7.0
  just_left  | :just_left         | false           | 3.0
  behind     | :behind            | false           | 5.0
  below      | :below             | false           | 4.0
  not_beside | :beside            | true            | 1.0
  not_behind | :behind            | true            | 0.5
  not_below  | :below             | true            | 0.5
}

// What's settled about a case before anything is drawn. A draw turns out hard far more often if the
// tenor denies something, so with an open casting, denials would give a hard case's tenor away.
type Casting =
  | open                           // Anyone may be the tenor, and any remark may be a denial.
  | fixed(Singer, List<RemarkId>)  // the tenor, and the remarks that are denials

// The denials are dealt out before anyone is the tenor.
fn cast_hard_case(number: Int) -> Casting {
  var rng = random.stream(number, Grade.all.size)  // The grades' draws have the streams below this.
  count = rng.between(min_denials, max_denials)
  denials = rng.sample(List.filled_by(9 * remarks_each, id => RemarkId(id)), count)
  :fixed(rng.below(9), denials)
}

fn Casting.pick_tenor(self, edit rng: Rng) -> Singer {
  match self {
    :open => rng.below(9)
    :fixed(tenor, _) => tenor
  }
}

// Returns whether the remark at this position may take this form.
fn Casting.allows(self, id: RemarkId, form: Form) -> Bool {
  match self {
    :open => true
    :fixed(_, denials) => form.is_denial == denials.has(id)
  }
}

spec fn has_denials_at(remarks: [Remark], denials: [RemarkId]) -> Bool {
  every id in 0..remarks.size { remarks[id].statement.is_denial == denials.has(id) }
}

// Each singer in turn makes two remarks, each about two different singers, and none repeats
// another.
spec fn is_testimony(remarks: [Remark]) -> Bool {
  remarks.size == 18 and every id in 0..18 {
    is_fresh(remarks[..id], remarks[id]) and remarks[id].speaker == id / 2
  }
}

// The remark is about a pair whom its speaker hasn't talked about, and whom nobody has put in this
// relation.
spec fn is_fresh(earlier: [Remark], remark: Remark) -> Bool {
  said = remark.statement
  said.subject != said.object and every other in earlier {
    pair = (other.statement.subject, other.statement.object)
    if pair == (said.subject, said.object) or pair == (said.object, said.subject) {
      other.speaker != remark.speaker and other.statement.relation != said.relation
    }
  }
}

// The same grade and number always make the same case.
pub fn generate(grade: Grade, number: Int) -> Case uses nothing {
  claim is_testimony(result.remarks)

  // However many draws are thrown away, that can't favor a tenor who makes denials.
  claim if grade is :hard {
    cast_hard_case(number) is :fixed(tenor, denials)
      and result.answer.tenor == tenor
      and has_denials_at(result.remarks, denials)
  }

  casting = if grade is :hard { cast_hard_case(number) } else { Casting.open }
  var rng = random.stream(number, Int(grade))
  loop {
    lineup = draw_lineup(edit rng, casting)
    remarks = draw_remarks(edit rng, casting, lineup)
    prove fits(lineup, remarks)
    if is_too_easy(remarks, grade) { continue }
    if Case.solved(remarks, grade) is some(found) { return found }
  }
}

fn is_too_easy(remarks: [Remark], grade: Grade) -> Bool {
  easier = Grade.all.get(Int(grade) - 1) else return false
  solver.solve(remarks, easier) is not none
}

fn draw_lineup(edit rng: Rng, casting: Casting) -> Lineup {
  claim every a in 0..9 {
    every b in 0..a { result.spots[a] != result.spots[b] }
  }

  claim if casting is :fixed(tenor, _) { result.tenor == tenor }

  var lineup = Lineup { spots: [0, 1, 2, 3, 4, 5, 6, 7, 8], tenor: casting.pick_tenor(edit rng) }
  rng.shuffle(edit lineup.spots)
  lineup
}

// Returns each singer's remarks in turn.
fn draw_remarks(edit rng: Rng, casting: Casting, lineup: Lineup) -> List<Remark> {
  claim is_testimony(result)
  claim every remark in result { lineup.explains(remark) }
  claim if casting is :fixed(_, denials) { has_denials_at(result, denials) }

  var remarks = List<Remark>()
  for speaker in 0..9 {
    for _ in 0..remarks_each {
      remarks.push(draw_remark(edit rng, casting, lineup, speaker, remarks))
    }
  }

  remarks
}

// The next remark is this speaker's, is fresh, fits the lineup, and keeps to the casting.
spec fn is_suitable(
  remark: Remark,
  casting: Casting,
  lineup: Lineup,
  speaker: Singer,
  earlier: [Remark],
) -> Bool {
  remark.speaker == speaker
    and is_fresh(earlier, remark)
    and lineup.explains(remark)
    and if casting is :fixed(_, denials) { remark.statement.is_denial == denials.has(earlier.size) }
}

fn draw_remark(
  edit rng: Rng,
  casting: Casting,
  lineup: Lineup,
  speaker: Singer,
  earlier: [Remark],
) -> Remark {
  claim is_suitable(result, casting, lineup, speaker, earlier)

  loop {
    choice = rng.weighted(Form.all.map(form => form.weight)) else panic("the weights are positive")
    form = Form.all[choice]
    if not casting.allows(earlier.size, form) { continue }
    is_first_person = rng.chance(chance_of_first_person)

    var suitable = List<Remark>()
    for subject in 0..9 {
      invariant every found in suitable { is_suitable(found, casting, lineup, speaker, earlier) }

      for object in 0..9 {
        statement = Statement {
          subject,
          relation: form.relation,
          object,
          is_denial: form.is_denial,
        }

        remark = Remark { speaker, statement }
        if subject != object
            and statement.singers().has(speaker) == is_first_person
            and lineup.explains(remark)
            and not earlier.any(other => is_repetition(other, remark)) {
          suitable.push(remark)
        }
      }
    }

    if rng.choice(suitable) is some(remark) { return remark }
  }
}

// Nobody talks about the same two singers twice, or just echoes or contradicts another's words.
fn is_repetition(a: Remark, b: Remark) -> Bool {
  a.statement.singers() == b.statement.singers()
    and (a.speaker == b.speaker or a.statement.relation == b.statement.relation)
}
