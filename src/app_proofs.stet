// Proofs that take more than the claims on one press: about two players, or a particular key's
// outcome. The program never calls these.
part of app

// The two have the same message, though their checks may have found different things.
spec fn have_like_messages(a: App, b: App) -> Bool {
  a.message == b.message or (a.is_showing_check() and b.is_showing_check())
}

// The two have the same deductions, hints and tiles, and are at the same point in play. Their
// pencil marks, and the moves that they could undo, may differ in any way.
spec fn are_alike_but_for_pencil(a: App, b: App) -> Bool {
  a.game.case.deductions == b.game.case.deductions
    and a.game.hints_read == b.game.hints_read
    and a.game.board.tiles == b.game.board.tiles
    and a.game.is_solved() == b.game.is_solved()
    and a.cursor == b.cursor
    and a.mode == b.mode
    and have_like_messages(a, b)
}

// Whatever key two such players both press, they're shown the same hint, or neither is shown one.
pub fn same_key_shows_same_hint(edit a: App, edit b: App, key: Key?) -> ProofOnly<Bool> {
  proved require are_alike_but_for_pencil(a, b)

  // If just one of them had work to lose, choosing a grade would start a new case for the other.
  proved require if chooses_grade(a.mode, key) {
    has_work_to_lose(a.game) == has_work_to_lose(b.game)
  }

  claim result

  follows_check = a.mode is :playing and a.is_showing_check()
  a.press(key)
  b.press(key)

  // The messages may differ if both are verdicts, or if s has a slip to show for only one of them.
  spec are_verdicts = a.message is :verdict(_, _) and b.message is :verdict(_, _)
  spec shows_slip = follows_check and key is :char('s')
  spec has_no_hint = a.message is not :hint(_) and b.message is not :hint(_)
  spec see_same_hint = have_like_messages(a, b) or are_verdicts or (shows_slip and has_no_hint)

  // What the next key acts on stays alike too, except that u and r may go back to different tiles,
  // and q may ask just one of them.
  spec goes_back = key is :char('u') or (follows_check and key is :char('r'))
  spec stay_alike = a.game.hints_read == b.game.hints_read
    and a.cursor == b.cursor
    and (a.game.board.tiles == b.game.board.tiles or goes_back)
    and (a.mode == b.mode or key is :char('q'))

  proof_only(see_same_hint and stay_alike)
}

// T and the key after it accuse nobody, move no tile, and leave both the hint on the screen and the
// next one as they were. If that key names a singer, they get the mark or lose it.
pub fn pencilling_tenor_is_only_a_note(edit state: App, key: Key?) -> ProofOnly<Bool> {
  proved require state.mode is :playing and not state.game.is_solved()
  claim result

  spec before = state
  state.press(:char('T'))
  state.press(key)

  spec (was, now) = (before.game, state.game)
  proof_only(
    state.mode is :playing
      and not now.is_solved()
      and now.wrong_accusations == was.wrong_accusations
      and now.board.tiles == was.board.tiles
      and now.hints_read == was.hints_read
      and now.next_hint() == was.next_hint()
      and (if before.message is :hint(_) { state.message == before.message })
      and if named_singer(key) is some(singer) {
        (now.board.pencil.tenor == singer) != (was.board.pencil.tenor == singer)
      } else {
        now.board == was.board
      },
  )
}

// q quits at once, unless an unsolved case has work on the board or work that u could bring back.
pub fn q_asks_before_losing_work(edit state: App) -> ProofOnly<Bool> {
  proved require state.mode is :playing and not state.has_quit
  claim result

  spec game = state.game
  state.press(:char('q'))

  proof_only(
    if has_work_to_lose(game) {
      state.mode is :confirming_quit and not state.has_quit
    } else {
      state.has_quit
    },
  )
}
