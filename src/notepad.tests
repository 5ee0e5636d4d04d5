// The kinds of reasoning in README.md's table, done slowly and plainly on a grid of Bools. It's for
// the tests of other modules, and shares the program's types but none of its logic.
import ./choir { Remark, Singer, Spot, Statement }
import ./facts { Fact }
import ./model
import ./reasoning { Grade, Kind }

pub data Notepad {
  can_stand: [[Bool; 9]; 9] = [[true; 9]; 9],  // by singer, and then by spot
  is_suspect: [Bool; 9] = [true; 9],
}

const everyone: List<Singer> = [0, 1, 2, 3, 4, 5, 6, 7, 8]

// The kinds that each grade allows, apart from supposition.
pub fn plain_kinds(grade: Grade) -> List<Kind> {
  easy: List<Kind> = [:elimination, :direct, :testing, :clash]
  medium: List<Kind> = [:agreement, :combination, :blocking, :crowding, :triple_clash]
  if grade is :easy { easy } else { easy + medium }
}

pub fn Notepad.new(known: [Fact] = []) -> Notepad {
  var notepad = Notepad {}
  for fact in known { notepad.write(fact) }
  notepad
}

pub fn Notepad.write(edit self, fact: Fact) {
  match fact {
    :stands(singer, spots) => for spot in 0..9 {
      if not spots.has(spot) {
        @can_stand[singer][spot] = false
      } else if spots.size() == 1 {
        @close_to_others([singer], spot)
      }
    }
    :tenor_among(singers) => @keep_suspects(singers.list())
  }
}

fn Notepad.close_to_others(edit self, group: [Singer], spot: Spot) {
  for other in 0..9 {
    if not group.has(other) { @can_stand[other][spot] = false }
  }
}

fn Notepad.keep_suspects(edit self, singers: [Singer]) {
  for singer in 0..9 {
    if not singers.has(singer) { @is_suspect[singer] = false }
  }
}

// Returns the spots that are open to any of these singers.
pub fn Notepad.spots_of(self, group: [Singer]) -> List<Spot> {
  everyone.filter(spot => group.any(singer => @can_stand[singer][spot]))
}

pub fn Notepad.singers_at(self, spot: Spot) -> List<Singer> {
  everyone.filter(singer => @can_stand[singer][spot])
}

pub fn Notepad.suspects(self) -> List<Singer> { everyone.filter(singer => @is_suspect[singer]) }

// Returns whether everything that the fact rules out is crossed out already.
pub fn Notepad.shows(self, fact: Fact) -> Bool {
  match fact {
    :stands(singer, spots) => @spots_of([singer]).all(spot => spots.has(spot))
    :tenor_among(singers) => @suspects().all(singer => singers.has(singer))
  }
}

pub fn Notepad.is_finished(self) -> Bool {
  @suspects().size == 1 and everyone.all(singer => @spots_of([singer]).size == 1)
}

pub fn negated(statement: Statement) -> Statement {
  Statement { ..statement, is_denial: not statement.is_denial }
}

// Returns what the remark tells you, once its speaker's voice is known.
pub fn Notepad.meaning(self, remark: Remark) -> Statement? {
  if not @is_suspect[remark.speaker] { return remark.statement }
  if @suspects().size == 1 { negated(remark.statement) } else { none }
}

pub fn mentioned(statements: [Statement]) -> List<Singer> {
  everyone.filter(singer => statements.any(said => said.subject == singer or said.object == singer))
}

// Returns whether the singers in the statements can stand so that all of them are true.
pub fn Notepad.allows(self, statements: [Statement]) -> Bool {
  var spots = [-1; 9]
  @can_place(mentioned(statements), statements, edit spots)
}

// Returns whether they can do so with this singer at this spot.
fn Notepad.allows_at(self, singer: Singer, spot: Spot, statements: [Statement]) -> Bool {
  var spots = [-1; 9]
  spots[singer] = spot
  @can_place(mentioned(statements).filter(other => other != singer), statements, edit spots)
}

// `spots` has -1 for a singer who isn't placed.
fn Notepad.can_place(
  self,
  waiting: [Singer],
  statements: [Statement],
  edit spots: [Int; 9],
) -> Bool {
  for said in statements {
    is_settled = spots[said.subject] >= 0 and spots[said.object] >= 0
    if is_settled and not model.is_true(said, spots) { return false }
  }

  [singer, ..] = waiting else return true
  for spot in 0..9 {
    if not @can_stand[singer][spot] or spots.has(spot) { continue }
    spots[singer] = spot
    if @can_place(waiting[1..], statements, edit spots) { return true }
    spots[singer] = -1
  }

  false
}

// Returns each way to pick this many of the items.
pub fn selections<T: Copy>(items: [T], size: Int) -> List<List<T>> {
  if size == 0 { return [[]] }
  var found = List<List<T>>()
  for last, item in items {
    for others in selections(items[..last], size - 1) { found.push(others + [item]) }
  }

  found
}

// Remarks are weighed together if one of them has a singer in common with each of the others.
pub fn are_weighed_together(group: [Remark]) -> Bool {
  group.any(hub => group.all(other => mentioned([hub.statement, other.statement]).size < 4))
}

fn weighed_together(remarks: [Remark], size: Int) -> List<List<Remark>> {
  selections(remarks, size).filter(group => are_weighed_together(group))
}

// Returns the notepad with all that a single use of this kind can rule out.
pub fn Notepad.after(self, kind: Kind, remarks: [Remark]) -> Notepad {
  var next = self
  match kind {
    :elimination => {
      next.crowd_out(self, 1)
      for spot in 0..9 {
        if @singers_at(spot) is [singer] {
          for other in 0..9 { next.can_stand[singer][other] = other == spot }
        }
      }
    }
    :direct => next.follow(self, weighed_together(remarks, 1), of_bystanders: false)
    :testing => {
      next.find_clashes(self, weighed_together(remarks, 1))
      next.clear_speakers(self, weighed_together(remarks, 1))
    }
    :clash => next.find_clashes(self, weighed_together(remarks, 2))
    :agreement => next.clear_speakers(self, weighed_together(remarks, 2))
    :combination => next.follow(self, weighed_together(remarks, 2), of_bystanders: false)
    :blocking => next.follow(self, weighed_together(remarks, 1), of_bystanders: true)
    :crowding => for size in 2..=3 { next.crowd_out(self, size) }
    :triple_clash => next.find_clashes(self, weighed_together(remarks, 3))
    :supposition => panic("a supposition is checked a line at a time")
  }

  next
}

// Crosses out the spots that leave no room for a group of remarks, either for the singers in them
// or for everyone else.
fn Notepad.follow(edit self, known: Notepad, groups: [List<Remark>], of_bystanders: Bool) {
  for group in groups {
    statements = group.filter_map(remark => known.meaning(remark))
    if statements.size < group.size { continue }
    for singer in 0..9 {
      if mentioned(statements).has(singer) == of_bystanders { continue }
      for spot in known.spots_of([singer]) {
        if not known.allows_at(singer, spot, statements) { @can_stand[singer][spot] = false }
      }
    }
  }
}

fn Notepad.find_clashes(edit self, known: Notepad, groups: [List<Remark>]) {
  for group in groups {
    if not known.allows(group.map(remark => remark.statement)) {
      @keep_suspects(group.map(remark => remark.speaker))
    }
  }
}

// Clears a speaker if a group of remarks wouldn't fit with them as the tenor.
fn Notepad.clear_speakers(edit self, known: Notepad, groups: [List<Remark>]) {
  for group in groups {
    for Remark { speaker, .. } in group {
      if_tenor = group.map(remark => {
        if remark.speaker == speaker { negated(remark.statement) } else { remark.statement }
      })

      if not known.allows(if_tenor) { @is_suspect[speaker] = false }
    }
  }
}

fn Notepad.crowd_out(edit self, known: Notepad, size: Int) {
  for group in selections(everyone, size) {
    spots = known.spots_of(group)
    if spots.size > size { continue }
    for spot in spots { @close_to_others(group, spot) }
  }
}

// Returns the notepad once these kinds of reasoning have nothing more to show.
pub fn Notepad.exhausting(self, kinds: [Kind], remarks: [Remark]) -> Notepad {
  for kind in kinds {
    next = @after(kind, remarks)
    if next != self { return next.exhausting(kinds, remarks) }
  }

  self
}
