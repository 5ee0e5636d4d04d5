// What `App.press` is proved to do, by subject. Each rule compares the app before a key with the
// app after it. The code doesn't use these definitions.
part of app

// ## Losing a case

// The case is unsolved, and has work on the board or work that u could bring back. This is the
// rule that `Game.has_work_to_lose` is held to, so it mustn't call that.
spec fn has_work_to_lose(game: Game) -> Bool {
  not game.is_solved()
    and (game.board != Board {} or any earlier in game.history { earlier != Board {} })
}

// No key quits or replaces a case that has the player's work in it, until they've answered y.
spec fn keeps_work_until_y(before: App, key: Key?, after: App) -> Bool {
  if has_work_to_lose(before.game) and not (before.mode.asks_for_y() and key is :char('y')) {
    identical(after.game.case, before.game.case)
      and after.number == before.number
      and after.has_quit == before.has_quit
  }
}

spec fn chooses_grade(mode: Mode, key: Key?) -> Bool {
  mode is :choosing_grade and key is :char('1' | '2' | '3')
}

// Only choosing a grade, with a y if that's asked for, replaces the case.
spec fn starts_new_case(state: App, key: Key?) -> Bool {
  (chooses_grade(state.mode, key) and not has_work_to_lose(state.game))
    or (state.mode is :confirming_new_case(_) and key is :char('y'))
}

spec fn is_fresh_start(state: App) -> Bool {
  state.game.board == Board {}
    and state.game.history.is_empty()
    and state.game.hints_read.is_empty()
    and state.game.wrong_accusations == 0
    and state.game.checks_made == 0
    and state.game.last_checked == Board {}
    and state.game.unmasked is none
    and state.message is :briefing
}

// The rest of the rules are for every key that doesn't start a new case.

// ## Questions

spec fn follows_question_rules(before: App, key: Key?, after: App) -> Bool {
  only_y_confirms(before, key, after) and grade_only_asks(before, key, after)
}

// If a question asks for y, any other key goes back and does nothing else.
spec fn only_y_confirms(before: App, key: Key?, after: App) -> Bool {
  if before.mode.asks_for_y() and key is not :char('y') {
    identical(after, App { ..before, mode: :playing })
  }
}

// If there's work to lose, choosing a grade only asks about it.
spec fn grade_only_asks(before: App, key: Key?, after: App) -> Bool {
  if chooses_grade(before.mode, key) and has_work_to_lose(before.game) {
    (after.mode is :confirming_new_case(grade) and named_grade(key) == grade)
      and identical(after.game, before.game)
      and after.message == before.message
  }
}

// ## Undo

// Any change to the board is one move, and u takes back the latest. So the history has only boards
// that the player really had, and one u reverses going back.
spec fn follows_undo_rules(before: App, key: Key?, after: App) -> Bool {
  (was, now) = (before.game, after.game)
  if undoes_move(before, key) {
    was.history == now.history + [now.board]
  } else if now.board == was.board {
    now.history == was.history
  } else {
    now.history == was.history + [was.board]
  }
}

spec fn undoes_move(state: App, key: Key?) -> Bool {
  state.mode is :playing
    and key is :char('u')
    and not state.game.is_solved()
    and not state.game.history.is_empty()
}

// ## Hints

spec fn follows_hint_rules(before: App, key: Key?, after: App) -> Bool {
  only_hint_keys_open_hints(before, key, after)
    and asking_brings_a_hint(before, key, after)
    and number_opens_its_hint(before, key, after)
}

// Only the hint keys use up a hint or bring one up, so a pencil mark, !, s or r never does.
spec fn only_hint_keys_open_hints(before: App, key: Key?, after: App) -> Bool {
  if not asks_for_hint(before.mode, key) {
    after.game.hints_read == before.game.hints_read
      and if after.message is :hint(_) { after.message == before.message }
  }
}

spec fn asks_for_hint(mode: Mode, key: Key?) -> Bool {
  (mode is :playing and key is :char('?' | '[' | ']'))
    or (mode is :typing_hint_number(_) and key is :enter)
}

// Asking for a hint brings one up, unless the player has the whole answer already.
spec fn asking_brings_a_hint(before: App, key: Key?, after: App) -> Bool {
  if before.mode is :playing and key is :char('?') {
    after.message is :hint(_) or has_whole_answer(after.game)
  }
}

// A hint's number opens that hint and no other. Any other number costs nothing.
spec fn number_opens_its_hint(before: App, key: Key?, after: App) -> Bool {
  (was, now) = (before.game, after.game)
  if before.mode is :typing_hint_number(digits) and key is :enter {
    if digits.to_int() is some(number) and 1 <= number <= now.case.deductions.size {
      (after.message is :hint(at) and at == number - 1) and every other: Size {
        now.hints_read.has(other) == (other == number - 1 or was.hints_read.has(other))
      }
    } else {
      now.hints_read == was.hints_read
    }
  }
}

// ## Checks

spec fn follows_check_rules(before: App, key: Key?, after: App) -> Bool {
  counts_checks(before, key, after)
    and checking_moves_nothing(before, key, after)
    and acts_on_findings(before, key, after)
}

// ! checks an unsolved case, and that counts unless the board is empty or was the last to count. No
// other key counts as a check.
spec fn counts_checks(before: App, key: Key?, after: App) -> Bool {
  (was, now) = (before.game, after.game)
  if before.mode is :playing and key is :char('!') and not was.is_solved() {
    is_counted = now.board != Board {} and now.board != was.last_checked
    after.message is :checked(_)
      and now.checks_made - was.checks_made == (if is_counted { 1 } else { 0 })
      and now.last_checked == if is_counted { now.board } else { was.last_checked }
  } else {
    now.checks_made == was.checks_made and now.last_checked == was.last_checked
  }
}

// Checking and showing a slip leave the board, the undos and the cursor as they were.
spec fn checking_moves_nothing(before: App, key: Key?, after: App) -> Bool {
  if key is :char('!' | 's') {
    after.game.board == before.game.board
      and after.game.history == before.game.history
      and after.cursor == before.cursor
  }
}

// s shows the slip that the check found. r goes back as many moves as it offered, to a board with
// no slip. At other times, r leaves the board alone.
spec fn acts_on_findings(before: App, key: Key?, after: App) -> Bool {
  (was, now) = (before.game, after.game)
  if before.message is :checked(:slips(findings)) | :oldest_slip(findings) {
    (if key is :char('s') { after.message == :oldest_slip(findings) })
      and if key is :char('r') {
        now.board == was.history[was.history.size - findings.moves_back]
          and now.board != was.board
          and slip_count(now.board, now.case.answer) == 0
      }
  } else if key is :char('r') {
    now.board == was.board
  }
}

// ## Accusations

spec fn follows_accusation_rules(before: App, key: Key?, after: App) -> Bool {
  gives_fair_verdict(before, key, after)
    and solves_only_if_right(before, key, after)
    and keeps_solved_case(before.game, after.game)
}

// A confirmed accusation gets a fair verdict, and counts once if it's wrong. No other key counts.
spec fn gives_fair_verdict(before: App, key: Key?, after: App) -> Bool {
  (was, now) = (before.game, after.game)
  if before.mode is :confirming_accusation(accused) and key is :char('y') {
    after.message is :verdict(named, verdict)
      and named == accused
      and is_fair_verdict(now.case, now.board.tiles, accused, verdict)
      and now.board == was.board
      and now.wrong_accusations - was.wrong_accusations
        == if verdict is :refuted_by(_) { 1 } else { 0 }
  } else {
    now.wrong_accusations == was.wrong_accusations
  }
}

// A confirmed accusation solves the case exactly when it's right, and no other key solves it.
spec fn solves_only_if_right(before: App, key: Key?, after: App) -> Bool {
  (was, now) = (before.game, after.game)
  if before.mode is :confirming_accusation(accused) and key is :char('y') {
    now.unmasked
      == if is_answer(was.case, was.board.tiles, accused) { accused } else { was.unmasked }
  } else {
    now.unmasked == was.unmasked
  }
}

// A solved case keeps its board and its score.
spec fn keeps_solved_case(was: Game, now: Game) -> Bool {
  if was.is_solved() {
    now.board == was.board
      and now.hints_taken == was.hints_taken
      and now.checks_made == was.checks_made
      and now.wrong_accusations == was.wrong_accusations
  }
}
