// One case in play: the board, the hints that have been read, and the accusation.
import ./board { Board, Tiles }
import ./casebook { Case }
import ./choir { Lineup, Remark, Singer, is_true }
import ./nine
import ./reasoning { RemarkId }
import ./slips { Entry, has_entry, is_slip, slip_count }
import ./solver { Deduction }

pub type Game {
  pub readonly case: Case,
  pub readonly board: Board = Board {},
  pub readonly history: List<Board> = [],    // the boards that undo returns to, the latest last
  pub readonly hints_read: List<Size> = [],  // positions among the deductions, the latest last
  pub readonly hints_taken: Size = 0,        // how many were read before the case was solved
  pub readonly wrong_accusations: Size = 0,
  pub readonly checks_made: Size = 0,
  pub readonly last_checked: Board = Board {},  // the board at the last check that counted
  pub readonly unmasked: Singer? = none,        // the tenor, once the case is solved
}
  // A case that's shown as solved has the right tenor and every tile in its place.
  claim if @unmasked is some(tenor) { is_answer(@case, @board.tiles, tenor) }
  // Undo can go all the way back to an empty board.
  claim if @history.is_empty() { @board == Board {} } else { @history[0] == Board {} }
  // A hint counts once, however often it's read.
  claim every at in @hints_read { @hints_read.count(other => other == at) == 1 }
  claim if @unmasked is none { @hints_taken == @hints_read.size }

pub type Verdict =
  | solved
  | unfinished            // Some tiles aren't placed.
  | refuted_by(RemarkId)  // The accusation would make an alto lie, or the tenor tell the truth.

// What a check of the board finds.
pub type Report = nothing_to_check | no_slips | slips(Findings)

pub data Findings {
  count: Size,
  moves_back: Size,  // how many undos it takes to reach a board with no slip
  oldest: Entry,     // the slip that it takes the most undos to be rid of
  hint: Size,        // the position of the first deduction that contradicts that slip
}

pub spec fn is_answer(case: Case, tiles: Tiles, accused: Singer) -> Bool {
  accused == case.answer.tenor
    and every singer in 0..9 { tiles.spots[singer] == case.answer.spots[singer] }
}

// In this lineup, the remark is a lie by an alto or the truth from the tenor.
spec fn is_objection(remark: Remark, lineup: Lineup) -> Bool {
  is_true(remark.statement, lineup) == (remark.speaker == lineup.tenor)
}

// An accusation needs all nine tiles, and succeeds exactly when it's right. A wrong one is answered
// with the first remark that it doesn't fit.
pub spec fn is_fair_verdict(case: Case, tiles: Tiles, accused: Singer, verdict: Verdict) -> Bool {
  (verdict is :solved) == is_answer(case, tiles, accused)
    and (verdict is :unfinished) == (any singer in 0..9 { tiles.spots[singer] is none })
    and if verdict is :refuted_by(id) {
      tiles.lineup(accused) is some(lineup)
        and id < case.remarks.size
        and is_objection(case.remarks[id], lineup)
        and every earlier in 0..id { not is_objection(case.remarks[earlier], lineup) }
    }
}

// A check has nothing to check only on an empty board, and otherwise finds slips if there are any.
pub spec fn is_fair_report(game: Game, report: Report) -> Bool {
  match report {
    :nothing_to_check => game.board == Board {}
    :no_slips => game.board != Board {} and slip_count(game.board, game.case.answer) == 0
    :slips(findings) => are_fair_findings(game, findings)
  }
}

// Every slip is counted, and the way back is to the latest board without one. The slip that's
// picked is the oldest, and its hint is the first that contradicts it.
pub spec fn are_fair_findings(game: Game, findings: Findings) -> Bool {
  (answer, deductions) = (game.case.answer, game.case.deductions)
  sound = game.history.size - findings.moves_back
  findings.count == slip_count(game.board, answer)
    and findings.count > 0
    and 0 <= sound < game.history.size
    and slip_count(game.history[sound], answer) == 0
    and (every later in sound + 1..game.history.size {
      slip_count(game.history[later], answer) > 0
    })
    and is_slip(game.board, answer, findings.oldest)
    and is_oldest(game, findings.oldest)
    and findings.hint < deductions.size
    and every at in 0..=findings.hint {
      findings.oldest.is_contradicted_by(deductions[at].step.fact) == (at == findings.hint)
    }
}

// No slip would outlast this one, however many times the player pressed undo.
spec fn is_oldest(game: Game, slip: Entry) -> Bool {
  every other: Entry {
    every start in 0..game.history.size {
      if is_slip(game.board, game.case.answer, other) and has_lasted(game, other, start) {
        has_lasted(game, slip, start)
      }
    }
  }
}

// The entry is on every board in the history from this position on.
spec fn has_lasted(game: Game, entry: Entry, start: Size) -> Bool {
  every at in start..game.history.size { has_entry(game.history[at], entry) }
}

// Every tile is right, and the hint that names the tenor has been read.
pub spec fn has_whole_answer(game: Game) -> Bool {
  tenor = game.case.answer.tenor
  is_answer(game.case, game.board.tiles, tenor) and any at in 0..game.case.deductions.size {
    game.hints_read.has(at) and game.case.deductions[at].step.fact == :tenor_among(nine.only(tenor))
  }
}

pub fn Game.new(take case: Case) -> Game { Game { case } }

pub fn Game.is_solved(self) -> Bool { @unmasked is not none }

// Returns whether leaving now would lose any of the player's work, even if only undo can reach it.
pub fn Game.has_work_to_lose(self) -> Bool {
  not @is_solved() and (@board != Board {} or @history.any(earlier => earlier != Board {}))
}

// Changes the board in a way that can be undone. A solved case stays as it is.
pub fn Game.change_board(edit self, change: fn(edit Board)) {
  var changed = @board
  change(edit changed)
  if not @is_solved() and changed != @board { @history.push(replace(edit @board, changed)) }
}

pub fn Game.undo(edit self) {
  if not @is_solved() and @history.pop() is some(earlier) { @board = earlier }
}

// A check counts, unless there's nothing to check or it repeats the last that counted.
pub fn Game.check(edit self) -> Report {
  claim is_fair_report(self, result)

  if @board != Board {} and @board != @last_checked {
    @checks_made += 1
    @last_checked = @board
  }

  @report()
}

fn Game.report(self) -> Report {
  claim is_fair_report(self, result)

  if @board == Board {} { return :nothing_to_check }
  found = slips.find(@board, @case.work_out_answer())

  // Of those that tie, this takes the first, which is the first alphabetically.
  oldest = found.min_by(slip => @last_board_without(slip)) else return :no_slips
  hint = @case.deductions.find_where(deduction => oldest.is_contradicted_by(deduction.step.fact))
    else panic("the hints spell out the answer")

  :slips(Findings {
    count: found.size,
    moves_back: @history.size - @last_sound_board(),
    oldest,
    hint,
  })
}

// Returns the position in the history of the latest board that didn't have this entry.
fn Game.last_board_without(self, entry: Entry) -> Size {
  claim result < @history.size and not has_entry(@history[result], entry)
  claim has_lasted(self, entry, result + 1)

  @history.find_last_where(earlier => not entry.is_on(earlier))
    else panic("play starts from an empty board")
}

// Returns the position in the history of the latest board that had no slip.
fn Game.last_sound_board(self) -> Size {
  claim result < @history.size and slip_count(@history[result], @case.answer) == 0
  claim every later in result + 1..@history.size { slip_count(@history[later], @case.answer) > 0 }

  answer = @case.work_out_answer()
  @history.find_last_where(earlier => slips.find(earlier, answer).is_empty())
    else panic("play starts from an empty board")
}

// Restores the latest board that had no slip, as one more move.
pub fn Game.go_back(edit self) {
  proved require slip_count(@board, @case.answer) > 0

  sound = @history[@last_sound_board()]
  @change_board((edit board) => board = sound)
}

// Judges the accusation by the remarks alone. Since just one lineup fits them, that's enough.
fn judge(case: Case, tiles: Tiles, accused: Singer) -> Verdict {
  claim (result is :solved) == is_answer(case, tiles, accused)

  lineup = tiles.lineup(accused) else return :unfinished
  objection = case.remarks.find_where(remark => not lineup.explains(remark))
  if objection is some(id) { :refuted_by(id) } else { :solved }
}

pub fn Game.accuse(edit self, accused: Singer) -> Verdict {
  claim is_fair_verdict(@case, @board.tiles, accused, result)
  claim @unmasked == if result is :solved { accused } else { old @unmasked }
  claim @board == old @board and identical(@case, old @case)
  claim @wrong_accusations == old @wrong_accusations + if result is :refuted_by(_) { 1 } else { 0 }

  verdict = judge(@case, @board.tiles, accused)
  match verdict {
    :solved => @unmasked = accused
    :unfinished => {}
    :refuted_by(_) => @wrong_accusations += 1
  }

  verdict
}

// Returns the first deduction that the player hasn't read and the tiles don't already agree with.
// When there's none, it goes back to the first that the tiles still have to catch up with.
pub fn Game.next_hint(self) -> Size? {
  claim if result is none { has_whole_answer(self) }

  choose_hint(@case.deductions, @hints_read, @board.tiles)
}

fn choose_hint(deductions: [Deduction], hints_read: [Size], tiles: Tiles) -> Size? {
  for at, deduction in deductions {
    if not hints_read.has(at) and not tiles.agree_with(deduction.step.fact) { return at }
  }

  deductions.find_where(deduction => {
    deduction.step.fact is :stands(_, _) and not tiles.agree_with(deduction.step.fact)
  })
}

// The pencil marks have no say in which hint comes next.
pub proof fn next_hint_ignores_pencil(a: Game, b: Game) {
  require a.case.deductions == b.case.deductions
  require a.hints_read == b.hints_read, a.board.tiles == b.board.tiles

  claim a.next_hint() == b.next_hint()
}

pub fn Game.read_hint(edit self, at: Size) {
  require at < @case.deductions.size
  claim every other: Size {
    @hints_read.has(other) == (other == at or (old @hints_read).has(other))
  }

  @hints_read.retain(other => other != at)
  @hints_read.push(at)
  if @unmasked is none { @hints_taken = @hints_read.size }
}
