// What each key does. This module knows nothing about how the screen is drawn.
part app_rules, app_proofs

import random { Rng }
import extra/tui { Event, Key }
import ./board { Board }
import ./casebook
import ./choir { Singer, Spot }
import ./game {
  Findings, Game, Report, Verdict, are_fair_findings, has_whole_answer, is_answer, is_fair_report,
  is_fair_verdict,
}
import ./generator
import ./nine
import ./reasoning { Grade }
import ./slips { Entry, slip_count }
import ./solver { Deduction }

// A fresh case's number is short enough to pass on to a friend.
const last_fresh_number = 999_999

const max_hint_digits = 2

// A command that's waiting for a singer's letter.
pub type Command = cross_out_row | cross_out_column | mark_alto | mark_tenor | accuse

// What the next key answers, and what the panel beside the risers shows until then.
pub type Mode =
  | playing
  | choosing(Command)
  | confirming_accusation(Singer)
  | typing_hint_number(Text)  // the digits so far
  | choosing_grade
  | confirming_new_case(Grade)
  | reading_help
  | confirming_quit

// What the panel shows when there's no question.
pub type Message =
  | briefing
  | hint(Size)
  | out_of_hints
  | no_such_hint
  | verdict(Singer, Verdict)
  | checked(Report)
  | oldest_slip(Findings)

pub type App {
  pub readonly game: Game,
  pub readonly number: Int,  // With the grade, this is enough to make the case again.
  pub readonly cursor: Spot = 4,
  pub readonly mode: Mode = :playing,
  pub readonly message: Message = :briefing,
  pub readonly has_quit: Bool = false,
  numbers: Rng,  // picks the number of each fresh case
}
  // The hint on the screen is on record as the latest that was read.
  claim if @message is :hint(at) { @game.hints_read.last() == at }
  // A check on the screen is true of the board as it stands.
  claim if @message is :checked(report) { is_fair_report(@game, report) }
  claim if @message is :oldest_slip(findings) { are_fair_findings(@game, findings) }
  // No check stays up behind a question, or once the case is solved.
  claim if @message is :checked(_) | :oldest_slip(_) { @mode is :playing and not @game.is_solved() }
  // Nobody is accused once the case is solved.
  claim if @game.is_solved() { @mode is not :choosing(:accuse) | :confirming_accusation(_) }

// Starts on the case that has this number, or else on a fresh one.
pub fn App.new(grade: Grade, chosen: Int?, take numbers: Rng = random.new(0)) -> App {
  number = chosen else numbers.between(1, last_fresh_number)
  App { game: Game.new(generator.generate(grade, number)), number, numbers }
}

pub fn Mode.asks_for_y(self) -> Bool {
  self is :confirming_accusation(_) | :confirming_new_case(_) | :confirming_quit
}

// Returns whether the game keeps this event to itself. If it doesn't, the screen goes on to quit at
// Ctrl-C, suspend at Ctrl-Z or scroll the panel at PgUp and PgDn.
pub fn Mode.keeps_from_screen(self, event: Event) -> Bool {
  match event {
    :key(:char('c'), :ctrl) => false
    :key(:page_up | :page_down, :plain) => self is not :playing
    :key(_, :plain) => true
    :key(_, _) => @asks_for_y()
    else => false
  }
}

pub fn App.receive(edit self, event: Event) {
  match event {
    :key(key, :plain) => @press(key)
    :key(_, _) | :unknown(_) => @press(none)
    else => {}  // A paste isn't a key, so it can't answer a question or close one.
  }
}

// `key` is none for one that has a modifier or no name. No such key has a job in the game, so it
// can only go back from a question or clear a check.
pub fn App.press(edit self, key: Key?) {
  // The answer is worked out only to make a case, to check the board and to go back.
  claim never uses casebook.lineup_reached except [generator.generate, Game.check, Game.go_back]

  // These rules are in app_rules.stet.
  claim keeps_work_until_y(old self, key, self)
  claim if starts_new_case(old self, key) {
    is_fresh_start(self)
  } else {
    identical(@game.case, old @game.case)
      and follows_question_rules(old self, key, self)
      and follows_undo_rules(old self, key, self)
      and follows_hint_rules(old self, key, self)
      and follows_check_rules(old self, key, self)
      and follows_accusation_rules(old self, key, self)
  }

  // A question takes one key, and any key that doesn't answer it cancels it.
  match replace(edit @mode, :playing) {
    :playing => @play(key)
    :choosing(command) => if named_singer(key) is some(singer) { @carry_out(command, singer) }
    :confirming_accusation(singer) => if key is :char('y') { @accuse(singer) }
    :typing_hint_number(digits) => @type_hint_number(digits, key)
    :choosing_grade => if named_grade(key) is some(grade) {
      if @game.has_work_to_lose() {
        @mode = :confirming_new_case(grade)
      } else {
        @start_case(grade)
      }
    }
    :confirming_new_case(grade) => if key is :char('y') { @start_case(grade) }
    :reading_help => {}
    :confirming_quit => if key is :char('y') { @has_quit = true }
  }
}

fn App.play(edit self, key: Key?) {
  proved require @mode is :playing
  claim if (old @game).is_solved() { @game.hints_taken == old @game.hints_taken }

  findings = @shown_findings()
  if clears_message(@message, key) { @message = :briefing }

  cursor = @cursor
  match key {
    :up => if cursor >= 3 { @cursor -= 3 }
    :down => if cursor < 6 { @cursor += 3 }
    :left => if cursor % 3 > 0 { @cursor -= 1 }
    :right => if cursor % 3 < 2 { @cursor += 1 }
    :char(digit) if digit is '1'..='9' => @cursor = Int(digit) - Int(Char('1'))
    :char('x') | :backspace | :delete =>
      @game.change_board((edit board) => board.tiles.lift(cursor))
    :char('-') => @mode = :choosing(:cross_out_row)
    :char('|') => @mode = :choosing(:cross_out_column)
    :char('v') => @mode = :choosing(:mark_alto)
    :char('T') => if not @game.is_solved() { @mode = :choosing(:mark_tenor) }
    :char('t') => if not @game.is_solved() { @mode = :choosing(:accuse) }
    :char('?') => if @game.next_hint() is some(at) {
      @show_hint(at)
    } else {
      @message = :out_of_hints
    }
    :char('[') => @turn_hint(-1)
    :char(']') => @turn_hint(1)
    :char('#') => @mode = :typing_hint_number("")
    :char('!') => if not @game.is_solved() { @message = :checked(@game.check()) }
    :char('s') => if findings is some(shown) { @message = :oldest_slip(shown) }
    :char('r') => if findings is not none { @game.go_back() }
    :char('n') => @mode = :choosing_grade
    :char('k') | :function(1) => @mode = :reading_help
    :char('u') => @game.undo()
    :char('q') => if @game.has_work_to_lose() { @mode = :confirming_quit } else { @has_quit = true }
    else => if named_singer(key) is some(singer) {
      @game.change_board((edit board) => {
        if key is :char('A'..='Z') {
          board.pencil.toggle_spots(singer, nine.only(cursor))
        } else if board.tiles.spots[singer] == cursor {
          board.tiles.lift(cursor)
        } else {
          board.tiles.place(singer, cursor)
        }
      })
    }
  }
}

// A hint stays up while the player acts on it, and a check is gone at the next key. Other messages
// are about the board as it was, so only paging, or a key with a modifier or no name, leaves them.
table clears_message(message: Message, key: Key?) -> Bool {
  :hint(_)                       | :escape                        => true
  :hint(_)                       | _                              => false
  :checked(_) or :oldest_slip(_) | _                              => true
  _                              | :page_up or :page_down or none => false
  _                              | _                              => true
}

fn App.carry_out(edit self, command: Command, singer: Singer) {
  proved require command is not :accuse or not @game.is_solved()
  proved require not @is_showing_check()

  row = nine.matching(spot => spot / 3 == @cursor / 3)
  column = nine.matching(spot => spot % 3 == @cursor % 3)
  match command {
    :cross_out_row => @game.change_board((edit board) => board.pencil.toggle_spots(singer, row))
    :cross_out_column =>
      @game.change_board((edit board) => board.pencil.toggle_spots(singer, column))
    :mark_alto => @game.change_board((edit board) => board.pencil.toggle_alto(singer))
    :mark_tenor => @game.change_board((edit board) => board.pencil.toggle_tenor(singer))
    :accuse => @mode = :confirming_accusation(singer)
  }
}

fn App.start_case(edit self, grade: Grade) { self = App.new(grade, none, @numbers) }

fn App.accuse(edit self, singer: Singer) {
  proved require @mode is :playing

  @message = :verdict(singer, @game.accuse(singer))
}

fn App.show_hint(edit self, at: Size) {
  @game.read_hint(at)
  @message = :hint(at)
}

// Turns to the deduction before or after the one that's shown, or reopens the last that was read.
fn App.turn_hint(edit self, step: Int) {
  wanted = if @message is :hint(at) { at + step } else { @game.hints_read.last() else return }
  if 0 <= wanted < @game.case.deductions.size { @show_hint(wanted) }
}

fn App.type_hint_number(edit self, digits: Str, key: Key?) {
  proved require not @is_showing_check()

  if key is :char(digit) and digit is '0'..='9' and digits.size < max_hint_digits {
    @mode = :typing_hint_number("{digits}{digit}")
  } else if key is :enter and digits.to_int() is some(number) {
    if 1 <= number <= @game.case.deductions.size {
      @show_hint(number - 1)
    } else {
      @message = :no_such_hint
    }
  }
}

pub fn App.shown_hint(self) -> read Deduction? {
  if @message is :hint(at) { @game.case.deductions[at] } else { none }
}

pub fn App.shown_slip(self) -> Entry? {
  if @message is :oldest_slip(findings) { findings.oldest } else { none }
}

pub fn App.is_showing_check(self) -> Bool { @message is :checked(_) | :oldest_slip(_) }

// Returns what the check on the screen found, if it reports any slips.
fn App.shown_findings(self) -> Findings? {
  if @message is :checked(:slips(findings)) | :oldest_slip(findings) { findings } else { none }
}

fn named_grade(key: Key?) -> Grade? {
  :char(digit) = key else return none
  try Grade.all.get(Int(digit) - Int(Char('1')))
}

// Returns the singer who has this initial, in either case.
fn named_singer(key: Key?) -> Singer? {
  :char(letter) = key else return none
  Singer.of(Int(letter.lower_ascii()) - Int(Char('a')))
}
