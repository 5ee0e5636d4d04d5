// What the panel beside the risers says.
import extra/tui { Run, Style }
import ./app { App, Command }
import ./choir { Singer }
import ./game { Findings, Game }
import ./reasoning { Grade, Kind, RemarkId }
import ./wording

// The columns that the risers and a scrollbar leave.
const width = 37

// Returns the panel's paragraphs.
pub fn paragraphs(state: App) -> List<Run> {
  match state.mode {
    :playing | :reading_help => match state.message {
      :briefing | :verdict(_, :solved) => overview(state.game)
      :hint(at) => hint_page(wording.hint(state.game.case.remarks, state.game.case.deductions, at))
      :out_of_hints => end_of_hints(state.game)
      :no_such_hint => [
        heading("No such hint."),
        plain("This case has hints #1 to #{state.game.case.deductions.size}."),
      ]
      :verdict(_, :unfinished) => [
        heading("Not yet."),
        plain("Place all nine singers before you accuse one."),
      ]
      :verdict(accused, :refuted_by(id)) => objection(state.game, accused, id)
      :checked(:nothing_to_check) => [
        heading("Nothing to check."),
        plain("Place a tile or make a mark first."),
      ]
      :checked(:no_slips) => [heading("No slips."), plain("Your tiles and marks fit the answer.")]
      :checked(:slips(findings)) => slip_count_page(findings)
      :oldest_slip(findings) => oldest_slip_page(findings)
    }
    :choosing(command) => question(prompt(command), "Press a letter from a to i.")
    :confirming_accusation(singer) =>
      question("Accuse {wording.name(singer)}?", "Press y to point your baton.")
    :typing_hint_number(digits) =>
      question("Open hint #{digits}", "Type its number, and press Enter.")
    :choosing_grade => grade_menu(state.game)
    :confirming_new_case(grade) =>
      question("Lose this case, and start a new {grade} one?", "Press y to start it.")
    :confirming_quit => question("Quit, and lose this case?", "Press y to quit.")
  }
}

// Nothing on the board, in pencil or otherwise, changes the words of a hint.
pub proof fn hint_page_ignores_board(a: App, b: App) {
  require identical(a.game.case, b.game.case), a.mode is :playing, b.mode is :playing
  require a.message is :hint(_), a.message == b.message

  claim paragraphs(a) == paragraphs(b)
}

fn heading(text: Str) -> Run { Run { text, style: Style { color: :cyan, bold: true } } }
fn plain(text: Str) -> Run { Run { text } }
fn warning(text: Str) -> Run { Run { text, style: Style { color: :red, bold: true } } }
fn aside(text: Str) -> Run { Run { text, style: Style { dim: true } } }

fn overview(game: Game) -> List<Run> {
  if game.unmasked is some(tenor) { finale(game, tenor) } else { briefing(game) }
}

fn briefing(game: Game) -> List<Run> {
  kinds = game.case.kinds().map(kind => "{kind.title}")
  [
    heading("One of these altos is a tenor."),
    plain(
      "All that the tenor says is false, and the rest tell the truth. Put everyone where they stood, then accuse."
    ),
    plain(""),
    aside("This case takes {wording.series(kinds, "and")}."),
  ]
}

// The conclusion comes first, so that a long argument can't push it out of sight.
fn hint_page(hint: wording.Hint) -> List<Run> {
  conclusion = Run { text: hint.conclusion, style: Style { color: :yellow, bold: true } }
  var page = [heading(hint.title), conclusion] + hint.argument.map(plain)
  if hint.earlier.is_empty() { return page }

  page.push(plain("It builds on:"))
  page + packed(hint.earlier).map(aside)
}

// Until the case is solved, looking back would count each hint that the player had skipped.
fn end_of_hints(game: Game) -> List<Run> {
  advice = if game.is_solved() {
    "Press [ to look back over them."
  } else {
    "Press t to accuse. Hints are free to read once the case is solved."
  }

  [heading("No more hints."), plain("Your tiles agree with every deduction. {advice}")]
}

// Puts as many whole sentences on each line as fit.
fn packed(sentences: [Text]) -> List<Text> {
  var lines = List<Text>()
  for sentence in sentences {
    if lines.last() is some(line) and line.size + 2 + sentence.size <= width {
      lines[lines.size - 1].add("  {sentence}")
    } else {
      lines.push(sentence)
    }
  }

  lines
}

fn finale(game: Game, tenor: Singer) -> List<Run> {
  hints = game.hints_taken.with_noun("hint", "hints")
  misses = game.wrong_accusations.with_noun("wrong accusation", "wrong accusations")
  var score = "You took {hints}, and made {misses}."
  if game.checks_made > 0 {
    score.add("\nYou checked your work {game.checks_made.with_noun("time", "times")}.")
  }

  [
    Run {
      text: "♪ Solved! {wording.name(tenor)} is the tenor. ♪",
      style: Style { color: :green, bold: true },
    },
    plain(
      "{wording.name(tenor)} protests, a little too low, and is shown across the hall to the tenors."
    ),
    plain(""),
    plain(score),
    plain(""),
    aside("Press n for a new case."),
  ]
}

fn objection(game: Game, accused: Singer, id: RemarkId) -> List<Run> {
  (speaker, label) = (game.case.remarks[id].speaker, wording.remark_label(game.case.remarks, id))
  reason = if speaker == accused {
    "The tenor always lies, but {label} is true of your tiles."
  } else {
    "{wording.name(speaker)} would be an alto, but {label} is false of your tiles."
  }

  [
    warning("Your case against {wording.name(accused)} falls flat."),
    plain(reason),
    plain(""),
    aside("You may move the tiles and try again."),
  ]
}

fn slip_count_page(findings: Findings) -> List<Run> {
  [
    warning("{findings.count.with_noun("slip", "slips")}."),
    plain("Press s to show {if findings.count == 1 { "it" } else { "the oldest" }}."),
    offer_to_go_back(findings),
  ]
}

fn oldest_slip_page(findings: Findings) -> List<Run> {
  label = wording.hint_label(findings.hint)
  [
    warning(wording.deed(findings.oldest)),
    plain("The first hint that contradicts this is {label}. To read it, type {label} and Enter."),
    plain(""),
    offer_to_go_back(findings),
  ]
}

fn offer_to_go_back(findings: Findings) -> Run {
  moves = findings.moves_back.with_noun("move", "moves")
  plain("Press r to go back {moves}, to your last board without a slip.")
}

fn grade_menu(game: Game) -> List<Run> {
  title = if game.has_work_to_lose() { "Leave this case for a new one?" } else { "A new case" }
  var menu: List<Run> = [heading(title)]
  for at, grade in Grade.all {
    kinds = Kind.all.filter(kind => kind.grade == grade).map(kind => "{kind.title}")
    menu.push(Run { text: "{at + 1}  {grade}", style: Style { bold: true } })
    menu.push(aside("{if at == 0 { "Takes" } else { "Adds" }} {wording.series(kinds, "or")}."))
  }

  menu + [plain("Any other key goes back.")]
}

table prompt(command: Command) -> Str {
  :cross_out_row    => "Cross whom out of this row?"
  :cross_out_column => "Cross whom out of this column?"
  :mark_alto        => "Mark whom as an alto?"
  :mark_tenor       => "Pencil whom in as the tenor?"
  :accuse           => "Who is the tenor?"
}

fn question(title: Str, how: Str) -> List<Run> {
  [heading(title), plain(how), aside("Any other key goes back.")]
}
