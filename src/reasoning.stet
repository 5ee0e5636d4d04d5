// The kinds of reasoning that a person would use, and what each concludes.
import ./choir { Remark, Singer, Spot, Statement }
import ./facts { Fact }
import ./knowledge { Knowledge }
import ./nine { Nine }

pub type Grade = easy | medium | hard

// From the simplest to the hardest.
pub table Kind | grade: Grade | title: Str {
  elimination  | :easy        | "elimination"
  direct       | :easy        | "direct reading"
  testing      | :easy        | "testing a remark"
  clash        | :easy        | "clash"
  agreement    | :medium      | "agreement"
  combination  | :medium      | "combination"
  blocking     | :medium      | "blocking"
  crowding     | :medium      | "crowding"
  triple_clash | :medium      | "triple clash"
  supposition  | :hard        | "supposition"
}

// A position in a case's list of remarks.
pub type RemarkId = Size

// One piece of reasoning.
pub type Move =
  | last_spot(Singer)  // The singer has nowhere else to go.
  | last_singer(Singer, Spot)  // Nobody else can stand there.
  | follow(List<RemarkId>, Singer)  // Remarks known to be true or false limit the singer's spots.
  | clash(List<RemarkId>)  // They can't all be true, so one of the speakers is the tenor.
  | vouch(List<RemarkId>)  // They wouldn't fit if the first one's speaker were the tenor.
  | block(RemarkId, Singer)  // The two in a remark need some spots that this singer could use.
  | crowd(Nine, Singer)  // A group fills all its spots, so this singer stands elsewhere.
  | suppose(Fact, List<Move>)  // If this were so, these moves would end in a contradiction.

// A move and what it showed. `tenor` is who was known to be lying when it was made.
pub data Step { move: Move, fact: Fact, tenor: Singer? }

pub fn Move.kind(self) -> Kind {
  match self {
    :last_spot(_) | :last_singer(_, _) => :elimination
    :follow([_], _) => :direct
    :clash([_]) | :vouch([_]) => :testing
    :clash([_, _]) => :clash
    :vouch(_) => :agreement
    :follow(_, _) => :combination
    :block(_, _) => :blocking
    :crowd(_, _) => :crowding
    :clash(_) => :triple_clash
    :suppose(_, _) => :supposition
  }
}

// Returns the remarks that the move uses, in order.
pub fn Move.remarks(self) -> List<RemarkId> {
  match self {
    :last_spot(_) | :last_singer(_, _) | :crowd(_, _) => []
    :block(id, _) => [id]
    :follow(ids, _) | :clash(ids) | :vouch(ids) => ids.sorted()
    :suppose(_, moves) => Set.of(moves.flat_map(move => move.remarks())).keys().sorted()
  }
}

// Returns what the move shows, or none if it doesn't apply or adds nothing to what's known. The
// fact sums up all that's then known about its singer's spot, or about the tenor.
pub fn Move.conclusion(self, remarks: [Remark], known: Knowledge) -> Fact? {
  match self {
    :last_spot(singer) => {
      is_last = known.spots(singer).size() <= 1 and known.place_of(singer) is none
      if is_last { :stands(singer, known.spots(singer)) } else { none }
    }
    :last_singer(singer, spot) => {
      candidates = nine.matching(other => known.spots(other).has(spot))
      if candidates == nine.only(singer) {
        limit_spots(known, singer, nine.only(spot))
      } else {
        none
      }
    }
    :follow(ids, singer) => {
      var statements = List<Statement>()
      for id in ids {
        statements.push(remarks[id].meaning(try known.is_truthful(remarks[id].speaker)))
      }

      limit_spots(known, singer, known.spots_if(singer, statements))
    }
    :clash(ids) => {
      fact = try limit_suspects(known, nine.of(ids.map(id => remarks[id].speaker)))
      if known.has_room_for(ids.map(id => remarks[id].statement)) { none } else { fact }
    }
    :vouch(ids) => {
      suspect = remarks[ids[0]].speaker
      fact = try limit_suspects(known, nine.only(suspect).complement())
      if_tenor = ids.map(id => remarks[id].meaning(remarks[id].speaker != suspect))
      if known.has_room_for(if_tenor) { none } else { fact }
    }
    :block(id, singer) => {
      statement = remarks[id].meaning(try known.is_truthful(remarks[id].speaker))
      limit_spots(known, singer, known.spots_if(singer, [statement]))
    }
    :crowd(group, singer) => {
      var filled = nine.nothing
      for member in copy group { filled = filled.union(known.spots(member)) }
      is_crowded_out = filled.size() <= group.size() and not group.has(singer)
      if is_crowded_out { limit_spots(known, singer, filled.complement()) } else { none }
    }
    :suppose(guess, moves) => {
      _ = try refutation(remarks, known, guess, moves)
      match guess.opposite() {
        :stands(singer, spots) => limit_spots(known, singer, spots)
        :tenor_among(singers) => limit_suspects(known, singers)
      }
    }
  }
}

// Makes the moves in order, passing over any that show nothing.
pub fn replay(remarks: [Remark], moves: [Move], edit known: Knowledge) -> List<Step> {
  var steps = List<Step>()
  for move in moves {
    fact = move.conclusion(remarks, known) else continue
    steps.push(Step { move, fact, tenor: known.tenor() })
    known.learn(fact)
  }

  steps
}

// Returns the steps that follow from the guess, if they end in a contradiction.
pub fn refutation(remarks: [Remark], known: Knowledge, guess: Fact, moves: [Move]) -> List<Step>? {
  var supposed = known
  supposed.learn(guess)
  steps = replay(remarks, moves, edit supposed)
  end = try steps.find_where(step => step.fact.choices() == 0)
  copy steps[..end + 1]
}

fn limit_spots(known: Knowledge, singer: Singer, spots: Nine) -> Fact? {
  before = known.spots(singer)
  if before.is_within(spots) { none } else { :stands(singer, before.intersection(spots)) }
}

fn limit_suspects(known: Knowledge, singers: Nine) -> Fact? {
  before = known.suspects()
  if before.is_within(singers) { none } else { :tenor_among(before.intersection(singers)) }
}

// Returns every move of this kind that could ever apply to these remarks.
pub fn Kind.moves(self, remarks: [Remark]) -> List<Move> {
  var moves = List<Move>()
  match self {
    :elimination => for singer in 0..9 {
      moves.push(:last_spot(singer))
      for spot in 0..9 { moves.push(:last_singer(singer, spot)) }
    }
    :direct => for id, remark in remarks {
      for singer in remark.statement.singers() { moves.push(:follow([id], singer)) }
    }
    :testing => for id in 0..remarks.size {
      moves.push(:clash([id]))
      moves.push(:vouch([id]))
    }
    :clash => for (a, b) in linked_pairs(remarks) { moves.push(:clash([a, b])) }
    :agreement => for (a, b) in linked_pairs(remarks) {
      moves.push(:vouch([a, b]))
      moves.push(:vouch([b, a]))
    }
    :combination => for (a, b) in linked_pairs(remarks) {
      for singer in remarks[a].statement.singers().union(remarks[b].statement.singers()) {
        moves.push(:follow([a, b], singer))
      }
    }
    :blocking => for id, remark in remarks {
      for singer in remark.statement.singers().complement() { moves.push(:block(id, singer)) }
    }
    :crowding => for group in small_groups() {
      for singer in group.complement() { moves.push(:crowd(group, singer)) }
    }
    :triple_clash => for ids in linked_triples(remarks) { moves.push(:clash(ids)) }
    :supposition => {}  // There are too many to list, so the solver searches for them.
  }

  moves
}

// Two remarks are linked if there's a singer whom both are about.
fn are_linked(a: Remark, b: Remark) -> Bool {
  not a.statement.singers().intersection(b.statement.singers()).is_empty()
}

fn linked_pairs(remarks: [Remark]) -> List<(RemarkId, RemarkId)> {
  var pairs = List<(RemarkId, RemarkId)>()
  for a in 0..remarks.size {
    for b in a + 1..remarks.size {
      if are_linked(remarks[a], remarks[b]) { pairs.push((a, b)) }
    }
  }

  pairs
}

// Returns each three remarks that links hold together.
fn linked_triples(remarks: [Remark]) -> List<List<RemarkId>> {
  var triples = List<List<RemarkId>>()
  for a in 0..remarks.size {
    for b in a + 1..remarks.size {
      for c in b + 1..remarks.size {
        links = [(a, b), (a, c), (b, c)].count(((x, y)) => are_linked(remarks[x], remarks[y]))
        if links >= 2 { triples.push([a, b, c]) }
      }
    }
  }

  triples
}

// Returns each pair of singers, and then each three.
fn small_groups() -> List<Nine> {
  var groups = List<Nine>()
  for a in 0..9 {
    for b in 0..a {
      groups.push(nine.of([a, b]))
      for c in 0..b { groups.push(nine.of([a, b, c])) }
    }
  }

  groups.sorted_by(group => group.size())
}
