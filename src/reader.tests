// Reads the program's English back into logic, as a doubting player would, for the tests of other
// modules. It has its own words, and refuses any sentence that it doesn't know.
import ./checker { is_forced }
import ./choir { Relation, Remark, Singer, Statement }
import ./facts { Fact }
import ./nine { Nine }
import ./notepad { Notepad, mentioned, negated }

pub const names = ["Ada", "Bea", "Cal", "Dot", "Eve", "Fay", "Gus", "Hal", "Ivy"]

fn words_in(text: Str) -> List<Text> {
  text.replace(",", " ").replace("'s ", " ").words().map(word => "{word}")
}

fn singers_in(text: Str) -> List<Singer> {
  words_in(text).filter_map(word => Singer(try names.find(word)))
}

// Returns the position of each remark that the text names by a label, such as B2.
pub fn labels_in(text: Str) -> List<Size> {
  words_in(text).filter_map(word => {
    [letter, digit] = word.bytes else return none
    is_label = letter is 'A'..='I' and digit is '1' | '2'
    if is_label { Size(2 * (letter - 'A') + (digit - '1')) } else { none }
  })
}

table relation_of(verb: Str) -> (Relation, Bool) {
  "stood beside"           => (:beside, false)
  "wasn't beside"          => (:beside, true)
  "stood just left of"     => (:just_left, false)
  "wasn't just left of"    => (:just_left, true)
  "stood directly behind"  => (:behind, false)
  "wasn't directly behind" => (:behind, true)
  "stood somewhere below"  => (:below, false)
  "stood no lower than"    => (:below, true)
  else                     => panic("no such relation: {verb}")
}

// Reads words such as "Ada stood beside me".
pub fn statement(text: Str, speaker: Singer?) -> Statement {
  words = words_in(text)
  (first, last) = (words[0], words[words.size - 1])
  (relation, is_denial) = relation_of(words[1..words.size - 1].join(" "))
  subject = if first == "I" { speaker } else { singers_in(first).first() }
  object = if last == "me" { speaker } else { singers_in(last).first() }
  Statement {
    subject: subject else panic("no subject: {text}"),
    relation,
    object: object else panic("no object: {text}"),
    is_denial,
  }
}

fn spots_in(place: Str) -> Nine {
  match place {
    "in the back row" => nine.matching(spot => spot < 3)
    "in the middle row" => nine.matching(spot => 3 <= spot < 6)
    "in the front row" => nine.matching(spot => spot >= 6)
    "in the left column" => nine.matching(spot => spot % 3 == 0)
    "in the center column" => nine.matching(spot => spot % 3 == 1)
    "in the right column" => nine.matching(spot => spot % 3 == 2)
    else => {
      listed = words_in(place.strip_prefix("at ") else panic("no such place: {place}"))
      nine.matching(spot => listed.has("{spot + 1}"))
    }
  }
}

// Reads words such as "Ada isn't at 1 or 9".
pub fn fact(text: Str) -> Fact {
  singers = singers_in(text)
  if text.ends_with(" is the tenor") { return :tenor_among(nine.of(singers)) }
  if text.ends_with(" is an alto") or text.ends_with(" are altos") {
    return :tenor_among(nine.of(singers).complement())
  }

  [singer] = singers else panic("no such fact: {text}")
  if text.cut_text(" is ").1 is some(place) { return :stands(singer, spots_in(place)) }
  if text.cut_text(" isn't ").1 is some(place) {
    return :stands(singer, spots_in(place).complement())
  }

  expect text == "{names[singer]} has nowhere to stand"
  :stands(singer, nine.nothing)
}

// Expects the reason that a sentence gives to be true, going only by what's known.
fn expect_true(reason: Str, remarks: [Remark], known: Notepad) {
  named = labels_in(reason).map(id => remarks[id])
  said = named.map(remark => remark.statement)
  singers = singers_in(reason)
  if reason.ends_with("'s other options are gone") {
    expect known.spots_of(singers).size <= 1
  } else if reason.strip_prefix("Nobody else can be ") is some(place) {
    expect spots_in(place).sole() is some(spot) and known.singers_at(spot).size == 1
  } else if reason.ends_with(" have only {singers.size} spots between them") {
    expect known.spots_of(singers).size <= singers.size
  } else if reason.ends_with(" be true") and reason.contains(" can't ") {
    expect not known.allows(said)
  } else if reason.ends_with(" be false") and reason.contains(" can't ") {
    expect not known.allows(said.map(negated))
  } else if reason.contains(" were false, ") and reason.ends_with(" would be too") {
    expect not known.allows([negated(said[0]), said[1]])
  } else {
    for verdict in reason.split_text(" and ") { expect_verdict(verdict, remarks, known) }
  }
}

// Reads "A1 is false", which may go on to say what that means, after a colon.
fn expect_verdict(text: Str, remarks: [Remark], known: Notepad) {
  (verdict, gloss) = text.cut_text(": ")
  [id] = labels_in(verdict) else panic("no such reason: {text}")
  meaning = known.meaning(remarks[id]) else panic("the speaker is still in doubt: {text}")
  expect verdict[2..] == if meaning == remarks[id].statement { " is true" } else { " is false" }
  if gloss is some(words) { expect statement(words, none) == meaning }
}

// Expects each sentence of an argument to hold, and the remarks that it names to force its
// conclusion.
pub fn expect_convincing(argument: [Text], conclusion: Fact, remarks: [Remark], cited: [Fact]) {
  named = argument.flat_map(sentence => labels_in(sentence)).map(id => remarks[id])
  expect is_forced(named, cited, conclusion)

  var known = copy cited
  for sentence in argument {
    if sentence.strip_prefix("Suppose that ") is some(guess) {
      known.push(fact(guess))
      expect argument.last() == "That is impossible"
      expect is_forced([], cited + [fact(guess).opposite()], conclusion)
    } else if sentence == "That is impossible" {
      expect known[known.size - 1].choices() == 0
    } else if sentence.starts_with("Only one singer lies, so ") and sentence.ends_with(" is true") {
      speaker = remarks[labels_in(sentence)[0]].speaker
      expect is_forced(named, known, :tenor_among(nine.only(speaker).complement()))
    } else if sentence.cut_text(" has to leave room for ") is (blocked, some(pair)) {
      expect conclusion is :stands(singer, _) and names[singer] == blocked
      expect singers_in(pair) == mentioned(named.map(remark => remark.statement))
    } else {
      (reason, outcome) = sentence.cut_text(", so ")
      expect_true(reason, remarks, Notepad(known))
      if outcome is some(words) {
        expect is_forced(labels_in(reason).map(id => remarks[id]), known, fact(words))
        known.push(fact(words))
      }
    }
  }
}
