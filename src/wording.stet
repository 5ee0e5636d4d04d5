// Puts remarks and deductions into English.
import ./choir { Relation, Remark, Singer, Spot, Statement }
import ./facts { Fact }
import ./nine { Nine }
import ./reasoning { RemarkId, Step }
import ./slips { Entry }
import ./solver { Deduction }

// Each singer's initial is also their key.
const names: [Str; 9] = ["Ada", "Bea", "Cal", "Dot", "Eve", "Fay", "Gus", "Hal", "Ivy"]

pub fn name(singer: Singer) -> Str { names[singer] }
pub fn initial(singer: Singer) -> Str { names[singer].first_bytes(1) }

// The player counts spots and hints from 1.
pub fn spot_label(spot: Spot) -> Text { "{spot + 1}" }
pub fn hint_label(at: Size) -> Text { "#{at + 1}" }

// Bea's second remark is B2.
pub fn remark_label(remarks: [Remark], id: RemarkId) -> Text {
  speaker = remarks[id].speaker
  "{initial(speaker)}{remarks[..id].count(earlier => earlier.speaker == speaker) + 1}"
}

// Joins words as in "Ada, Bea or Cal".
pub fn series(words: [Text], conjunction: Str) -> Text {
  if words.size < 2 { return words.join("") }
  "{words[..words.size - 1].join(", ")} {conjunction} {words[words.size - 1]}"
}

fn name_series(singers: Nine, conjunction: Str) -> Text {
  series(singers.list().map(singer => "{name(singer)}"), conjunction)
}

table verb_phrase(relation: Relation, is_denial: Bool) -> Str {
  :beside    | false => "stood beside"
  :beside    | true  => "wasn't beside"
  :just_left | false => "stood just left of"
  :just_left | true  => "wasn't just left of"
  :behind    | false => "stood directly behind"
  :behind    | true  => "wasn't directly behind"
  :below     | false => "stood somewhere below"
  :below     | true  => "stood no lower than"
}

// The speaker, if there is one, is "I" or "me".
fn sentence(statement: Statement, speaker: Singer?) -> Text {
  subject = if statement.subject == speaker { "I" } else { name(statement.subject) }
  object = if statement.object == speaker { "me" } else { name(statement.object) }
  "{subject} {verb_phrase(statement.relation, statement.is_denial)} {object}."
}

pub fn quote(remark: Remark) -> Text { sentence(remark.statement, remark.speaker) }

// Says what the player did.
pub fn deed(entry: Entry) -> Text {
  match entry {
    :tile(singer, spot) => "You put {name(singer)}'s tile at {spot_label(spot)}."
    :cross_out(singer, spot) => "You crossed {name(singer)} out at {spot_label(spot)}."
    :alto_mark(singer) => "You marked {name(singer)} as an alto."
    :tenor_mark(singer) => "You marked {name(singer)} as the tenor."
  }
}

const areas: [(Nine, Str); 6] = [
  (nine.of([0, 1, 2]), "the back row"),
  (nine.of([3, 4, 5]), "the middle row"),
  (nine.of([6, 7, 8]), "the front row"),
  (nine.of([0, 3, 6]), "the left column"),
  (nine.of([1, 4, 7]), "the center column"),
  (nine.of([2, 5, 8]), "the right column"),
]

fn whereabouts(spots: Nine) -> Text {
  if spots.is_empty() { return "has nowhere to stand" }
  for (area, title) in areas {
    if spots == area { return "is in {title}" }
    if spots == area.complement() { return "isn't in {title}" }
  }

  (verb, listed) = if spots.size() <= 5 { ("is", spots) } else { ("isn't", spots.complement()) }
  "{verb} at {series(listed.list().map(spot_label), "or")}"
}

// Returns the fact as a clause, with no full stop.
fn clause(fact: Fact) -> Text {
  match fact {
    :stands(singer, spots) => "{name(singer)} {whereabouts(spots)}"
    :tenor_among(suspects) => match suspects.size() {
      0 => "nobody is the tenor"
      1..=5 => "{name_series(suspects, "or")} is the tenor"
      8 => "{name_series(suspects.complement(), "and")} is an alto"
      else => "{name_series(suspects.complement(), "and")} are altos"
    }
  }
}

// Returns why the step holds, as a clause.
fn grounds(remarks: [Remark], step: Step) -> Text {
  match step.move {
    :last_spot(singer) => "{name(singer)}'s other options are gone"
    :last_singer(_, spot) => "Nobody else can be at {spot_label(spot)}"
    :follow(ids, _) => series(ids.map(id => truth_clause(remarks, id, step.tenor)), "and")
    :clash([id]) => "{remark_label(remarks, id)} can't be true"
    :clash(ids) => {
      "{label_series(remarks, ids)} can't {if ids.size == 2 { "both" } else { "all" }} be true"
    }
    :vouch([id]) => "{remark_label(remarks, id)} can't be false"
    :vouch(ids) => "{label_series(remarks, ids)} can't both be false"
    :block(id, singer) => {
      "{name(singer)} has to leave room for {name_series(remarks[id].statement.singers(), "and")}"
    }
    :crowd(group, _) => "{name_series(group, "and")} have only {group.size()} spots between them"
    :suppose(_, _) => "That is impossible"
  }
}

fn truth_clause(remarks: [Remark], id: RemarkId, tenor: Singer?) -> Text {
  "{remark_label(remarks, id)} is {remarks[id].speaker != tenor}"
}

// Says whether the remark is true, and what it then tells you.
fn reading(remarks: [Remark], id: RemarkId, tenor: Singer?) -> Text {
  meaning = remarks[id].meaning(remarks[id].speaker != tenor)
  "{truth_clause(remarks, id, tenor)}: {sentence(meaning, none)}"
}

fn label_series(remarks: [Remark], ids: [RemarkId]) -> Text {
  series(ids.map(id => remark_label(remarks, id)), "and")
}

// Returns the argument for a deduction, a sentence or two to a line.
fn argument(remarks: [Remark], deduction: Deduction) -> List<Text> {
  step = deduction.step
  match step.move {
    :follow(ids, _) => ids.map(id => reading(remarks, id, step.tenor))
    :block(id, _) => [reading(remarks, id, step.tenor), "{grounds(remarks, step)}."]
    :vouch([doubted, support]) if remarks[doubted].speaker != remarks[support].speaker => {
      (first, second) = (remark_label(remarks, doubted), remark_label(remarks, support))
      ["If {first} were false, {second} would be too. Only one singer lies, so {first} is true."]
    }
    :suppose(guess, _) => {
      var lines: List<Text> = ["Suppose that {clause(guess)}."]
      for link in deduction.trail {
        lines.push("{grounds(remarks, link)}, so {clause(link.fact)}.")
      }

      lines + ["{grounds(remarks, step)}."]
    }
    else => ["{grounds(remarks, step)}."]
  }
}

pub data Hint {
  title: Text,
  earlier: List<Text>,   // the deductions that it builds on, each with its number
  argument: List<Text>,  // This names each remark that it uses.
  conclusion: Text,
}

pub fn hint(remarks: [Remark], deductions: [Deduction], at: Size) -> Hint {
  deduction = deductions[at]
  Hint {
    title: "Hint {hint_label(at)}: {deduction.step.move.kind().title}",
    earlier: deduction.earlier.map(cited => {
      "{hint_label(cited)} {clause(deductions[cited].step.fact)}."
    }),
    argument: argument(remarks, deduction),
    conclusion: "{clause(deduction.step.fact)}.",
  }
}
