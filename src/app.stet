// What each key does. This module knows nothing about how the screen is drawn.
part app_proofs

import random { Rng }
import extra/tui { Event, Key }
import ./board { Board }
import ./casebook
import ./choir { Singer, Spot }
import ./game {
  Findings, Game, Report, Verdict, are_fair_findings, has_whole_answer, is_answer, is_fair_report,
  is_fair_verdict,
}
import ./generator
import ./nine
import ./reasoning { Grade }
import ./slips { Entry, slip_count }
import ./solver { Deduction }

// A fresh case's number is short enough to pass on to a friend.
const last_fresh_number = 999_999

const max_hint_digits = 2

// A command that's waiting for a singer's letter.
pub type Command = cross_out_row | cross_out_column | mark_alto | mark_tenor | accuse

// What the next key answers, and what the panel beside the risers shows until then.
pub type Mode =
  | playing
  | choosing(Command)
  | confirming_accusation(Singer)
  | typing_hint_number(Text)  // the digits so far
  | choosing_grade
  | confirming_new_case(Grade)
  | reading_help
  | confirming_quit

// What the panel shows when there's no question.
pub type Message =
  | briefing
  | hint(Size)
  | out_of_hints
  | no_such_hint
  | verdict(Singer, Verdict)
  | checked(Report)
  | oldest_slip(Findings)

pub type App {
  pub readonly game: Game,
  pub readonly number: Int,  // With the grade, this is enough to make the case again.
  pub readonly cursor: Spot = 4,
  pub readonly mode: Mode = :playing,
  pub readonly message: Message = :briefing,
  pub readonly has_quit: Bool = false,
  numbers: Rng,  // picks the number of each fresh case
}
  // The hint on the screen is on record as the latest that was read.
  claim if @message is :hint(at) { @game.hints_read.last() == at }
  // A check on the screen is true of the board as it stands.
  claim if @message is :checked(report) { is_fair_report(@game, report) }
  claim if @message is :oldest_slip(findings) { are_fair_findings(@game, findings) }
  // No check stays up behind a question, or once the case is solved.
  claim if @message is :checked(_) | :oldest_slip(_) { @mode is :playing and not @game.is_solved() }
  // Nobody is accused once the case is solved.
  claim if @game.is_solved() { @mode is not :choosing(:accuse) | :confirming_accusation(_) }

// Starts on the case that has this number, or else on a fresh one.
pub fn App.new(grade: Grade, chosen: Int?, take numbers: Rng = random.new(0)) -> App {
  number = chosen else numbers.between(1, last_fresh_number)
  App { game: Game.new(generator.generate(grade, number)), number, numbers }
}

pub fn Mode.asks_for_y(self) -> Bool {
  self is :confirming_accusation(_) | :confirming_new_case(_) | :confirming_quit
}

// Returns whether the game keeps this event to itself. If it doesn't, the screen goes on to quit at
// Ctrl-C, suspend at Ctrl-Z or scroll the panel at PgUp and PgDn.
pub fn Mode.keeps_from_screen(self, event: Event) -> Bool {
  match event {
    :key(:char('c'), :ctrl) => false
    :key(:page_up | :page_down, :plain) => self is not :playing
    :key(_, :plain) => true
    :key(_, _) => @asks_for_y()
    else => false
  }
}

// The case is unsolved, and has work on the board or work that u could bring back. This is the
// rule that `Game.has_work_to_lose` is held to, so it mustn't call that.
spec fn has_work_to_lose(game: Game) -> Bool {
  not game.is_solved()
    and (game.board != Board {} or any earlier in game.history { earlier != Board {} })
}

spec fn chooses_grade(mode: Mode, key: Key?) -> Bool {
  mode is :choosing_grade and key is :char('1' | '2' | '3')
}

spec fn starts_new_case(state: App, key: Key?) -> Bool {
  (chooses_grade(state.mode, key) and not has_work_to_lose(state.game))
    or (state.mode is :confirming_new_case(_) and key is :char('y'))
}

spec fn asks_for_hint(mode: Mode, key: Key?) -> Bool {
  (mode is :playing and key is :char('?' | '[' | ']'))
    or (mode is :typing_hint_number(_) and key is :enter)
}

spec fn undoes_move(state: App, key: Key?) -> Bool {
  state.mode is :playing
    and key is :char('u')
    and not state.game.is_solved()
    and not state.game.history.is_empty()
}

pub fn App.receive(edit self, event: Event) {
  match event {
    :key(key, :plain) => @press(key)
    :key(_, _) | :unknown(_) => @press(none)
    else => {}  // A paste isn't a key, so it can't answer a question or close one.
  }
}

// `key` is none for one that has a modifier or no name. No such key has a job in the game, so it
// can only go back from a question or clear a check.
pub fn App.press(edit self, key: Key?) {
  // The answer is worked out only to make a case, to check the board and to go back.
  claim never uses casebook.lineup_reached except [generator.generate, Game.check, Game.go_back]

  // No key quits or replaces a case that has the player's work in it, until they've answered y.
  claim if has_work_to_lose(old @game) and not ((old @mode).asks_for_y() and key is :char('y')) {
    identical(@game.case, old @game.case) and @number == old @number and @has_quit == old @has_quit
  }

  // If a question asks for y, any other key goes back and does nothing else.
  claim if (old @mode).asks_for_y() and key is not :char('y') {
    identical(self, App { ..old self, mode: :playing })
  }

  // If there's work to lose, choosing a grade only asks about it.
  claim if chooses_grade(old @mode, key) and has_work_to_lose(old @game) {
    (@mode is :confirming_new_case(grade) and named_grade(key) == grade)
      and identical(@game, old @game)
      and @message == old @message
  }

  // Only choosing a grade, with a y if that's asked for, replaces the case. It then starts afresh.
  claim if starts_new_case(old self, key) {
    @game.board == Board {}
      and @game.hints_read.is_empty()
      and @game.wrong_accusations == 0
      and @game.checks_made == 0
      and @game.last_checked == Board {}
      and @game.unmasked is none
      and @message is :briefing
  } else {
    identical(@game.case, old @game.case)
  }

  // Only the hint keys use up a hint or bring one up, so a pencil mark, !, s or r never does.
  claim if not asks_for_hint(old @mode, key) and not starts_new_case(old self, key) {
    @game.hints_read == old @game.hints_read
      and if @message is :hint(_) { @message == old @message }
  }

  // Asking for a hint brings one up, unless the player has the whole answer already.
  claim if old @mode is :playing and key is :char('?') {
    @message is :hint(_) or has_whole_answer(@game)
  }

  // ! checks an unsolved case, and that counts unless the board is empty or was the last to count.
  // No other key counts as a check.
  claim if old @mode is :playing and key is :char('!') and not (old @game).is_solved() {
    is_counted = @game.board != Board {} and @game.board != old @game.last_checked
    @message is :checked(_)
      and @game.checks_made - old @game.checks_made == (if is_counted { 1 } else { 0 })
      and @game.last_checked == if is_counted { @game.board } else { old @game.last_checked }
  } else if not starts_new_case(old self, key) {
    @game.checks_made == old @game.checks_made and @game.last_checked == old @game.last_checked
  }

  // Checking and showing a slip leave the board, the undos and the cursor as they were.
  claim if key is :char('!' | 's') {
    @game.board == old @game.board and @game.history == old @game.history and @cursor == old @cursor
  }

  // s shows the slip that the check found. r goes back as many moves as it offered, to a board with
  // no slip. At other times, r leaves the board alone.
  claim if old @message is :checked(:slips(findings)) | :oldest_slip(findings) {
    (if key is :char('s') { @message == :oldest_slip(findings) })
      and if key is :char('r') {
        @game.board == (old @game.history)[old @game.history.size - findings.moves_back]
          and @game.board != old @game.board
          and slip_count(@game.board, @game.case.answer) == 0
      }
  } else if key is :char('r') {
    @game.board == old @game.board
  }

  // Any change to the board is one move, and u takes back the latest. So the history has only
  // boards that the player really had, and one u reverses going back.
  claim if starts_new_case(old self, key) {
    @game.history.is_empty()
  } else if undoes_move(old self, key) {
    old @game.history == @game.history + [@game.board]
  } else if @game.board == old @game.board {
    @game.history == old @game.history
  } else {
    @game.history == old @game.history + [old @game.board]
  }

  // A hint's number opens that hint and no other. Any other number costs nothing.
  claim if old @mode is :typing_hint_number(digits) and key is :enter {
    if digits.to_int() is some(number) and 1 <= number <= @game.case.deductions.size {
      (@message is :hint(at) and at == number - 1) and every other: Size {
        @game.hints_read.has(other) == (other == number - 1 or (old @game.hints_read).has(other))
      }
    } else {
      @game.hints_read == old @game.hints_read
    }
  }

  // A confirmed accusation gets a fair verdict, and counts once if it's wrong. No other key counts.
  claim if old @mode is :confirming_accusation(accused) and key is :char('y') {
    @message is :verdict(named, verdict)
      and named == accused
      and is_fair_verdict(@game.case, @game.board.tiles, accused, verdict)
      and @game.board == old @game.board
      and @game.wrong_accusations - old @game.wrong_accusations
        == if verdict is :refuted_by(_) { 1 } else { 0 }
  } else if not starts_new_case(old self, key) {
    @game.wrong_accusations == old @game.wrong_accusations
  }

  // A confirmed accusation solves the case exactly when it's right, and no other key solves it.
  claim if old @mode is :confirming_accusation(accused) and key is :char('y') {
    @game.unmasked
      == if is_answer(old @game.case, old @game.board.tiles, accused) {
        accused
      } else {
        old @game.unmasked
      }
  } else if not starts_new_case(old self, key) {
    @game.unmasked == old @game.unmasked
  }

  // A solved case keeps its board and its score, until a new case takes its place.
  claim if (old @game).is_solved() and not starts_new_case(old self, key) {
    @game.board == old @game.board
      and @game.hints_taken == old @game.hints_taken
      and @game.checks_made == old @game.checks_made
      and @game.wrong_accusations == old @game.wrong_accusations
  }

  // A question takes one key, and any key that doesn't answer it cancels it.
  match replace(edit @mode, :playing) {
    :playing => @play(key)
    :choosing(command) => if named_singer(key) is some(singer) { @carry_out(command, singer) }
    :confirming_accusation(singer) => if key is :char('y') { @accuse(singer) }
    :typing_hint_number(digits) => @type_hint_number(digits, key)
    :choosing_grade => if named_grade(key) is some(grade) {
      if @game.has_work_to_lose() {
        @mode = :confirming_new_case(grade)
      } else {
        @start_case(grade)
      }
    }
    :confirming_new_case(grade) => if key is :char('y') { @start_case(grade) }
    :reading_help => {}
    :confirming_quit => if key is :char('y') { @has_quit = true }
  }
}

fn App.play(edit self, key: Key?) {
  proved require @mode is :playing
  claim if (old @game).is_solved() { @game.hints_taken == old @game.hints_taken }

  findings = @shown_findings()
  if clears_message(@message, key) { @message = :briefing }

  cursor = @cursor
  match key {
    :up => if cursor >= 3 { @cursor -= 3 }
    :down => if cursor < 6 { @cursor += 3 }
    :left => if cursor % 3 > 0 { @cursor -= 1 }
    :right => if cursor % 3 < 2 { @cursor += 1 }
    :char(digit) if digit is '1'..='9' => @cursor = Int(digit) - Int(Char('1'))
    :char('x') | :backspace | :delete =>
      @game.change_board((edit board) => board.tiles.lift(cursor))
    :char('-') => @mode = :choosing(:cross_out_row)
    :char('|') => @mode = :choosing(:cross_out_column)
    :char('v') => @mode = :choosing(:mark_alto)
    :char('T') => if not @game.is_solved() { @mode = :choosing(:mark_tenor) }
    :char('t') => if not @game.is_solved() { @mode = :choosing(:accuse) }
    :char('?') => if @game.next_hint() is some(at) {
      @show_hint(at)
    } else {
      @message = :out_of_hints
    }
    :char('[') => @turn_hint(-1)
    :char(']') => @turn_hint(1)
    :char('#') => @mode = :typing_hint_number("")
    :char('!') => if not @game.is_solved() { @message = :checked(@game.check()) }
    :char('s') => if findings is some(shown) { @message = :oldest_slip(shown) }
    :char('r') => if findings is not none { @game.go_back() }
    :char('n') => @mode = :choosing_grade
    :char('k') | :function(1) => @mode = :reading_help
    :char('u') => @game.undo()
    :char('q') => if @game.has_work_to_lose() { @mode = :confirming_quit } else { @has_quit = true }
    else => if named_singer(key) is some(singer) {
      @game.change_board((edit board) => {
        if key is :char('A'..='Z') {
          board.pencil.toggle_spots(singer, nine.only(cursor))
        } else if board.tiles.spots[singer] == cursor {
          board.tiles.lift(cursor)
        } else {
          board.tiles.place(singer, cursor)
        }
      })
    }
  }
}

// A hint stays up while the player acts on it, and a check is gone at the next key. Other messages
// are about the board as it was, so only paging, or a key with a modifier or no name, leaves them.
table clears_message(message: Message, key: Key?) -> Bool {
  :hint(_)                       | :escape                        => true
  :hint(_)                       | _                              => false
  :checked(_) or :oldest_slip(_) | _                              => true
  _                              | :page_up or :page_down or none => false
  _                              | _                              => true
}

fn App.carry_out(edit self, command: Command, singer: Singer) {
  proved require command is not :accuse or not @game.is_solved()
  proved require not @is_showing_check()

  row = nine.matching(spot => spot / 3 == @cursor / 3)
  column = nine.matching(spot => spot % 3 == @cursor % 3)
  match command {
    :cross_out_row => @game.change_board((edit board) => board.pencil.toggle_spots(singer, row))
    :cross_out_column =>
      @game.change_board((edit board) => board.pencil.toggle_spots(singer, column))
    :mark_alto => @game.change_board((edit board) => board.pencil.toggle_alto(singer))
    :mark_tenor => @game.change_board((edit board) => board.pencil.toggle_tenor(singer))
    :accuse => @mode = :confirming_accusation(singer)
  }
}

fn App.start_case(edit self, grade: Grade) { self = App.new(grade, none, @numbers) }

fn App.accuse(edit self, singer: Singer) {
  proved require @mode is :playing

  @message = :verdict(singer, @game.accuse(singer))
}

fn App.show_hint(edit self, at: Size) {
  @game.read_hint(at)
  @message = :hint(at)
}

// Turns to the deduction before or after the one that's shown, or reopens the last that was read.
fn App.turn_hint(edit self, step: Int) {
  wanted = if @message is :hint(at) { at + step } else { @game.hints_read.last() else return }
  if 0 <= wanted < @game.case.deductions.size { @show_hint(wanted) }
}

fn App.type_hint_number(edit self, digits: Str, key: Key?) {
  proved require not @is_showing_check()

  if key is :char(digit) and digit is '0'..='9' and digits.size < max_hint_digits {
    @mode = :typing_hint_number("{digits}{digit}")
  } else if key is :enter and digits.to_int() is some(number) {
    if 1 <= number <= @game.case.deductions.size {
      @show_hint(number - 1)
    } else {
      @message = :no_such_hint
    }
  }
}

pub fn App.shown_hint(self) -> read Deduction? {
  if @message is :hint(at) { @game.case.deductions[at] } else { none }
}

pub fn App.shown_slip(self) -> Entry? {
  if @message is :oldest_slip(findings) { findings.oldest } else { none }
}

pub fn App.is_showing_check(self) -> Bool { @message is :checked(_) | :oldest_slip(_) }

// Returns what the check on the screen found, if it reports any slips.
fn App.shown_findings(self) -> Findings? {
  if @message is :checked(:slips(findings)) | :oldest_slip(findings) { findings } else { none }
}

fn named_grade(key: Key?) -> Grade? {
  :char(digit) = key else return none
  try Grade.all.get(Int(digit) - Int(Char('1')))
}

// Returns the singer who has this initial, in either case.
fn named_singer(key: Key?) -> Singer? {
  :char(letter) = key else return none
  Singer.of(Int(letter.lower_ascii()) - Int(Char('a')))
}
