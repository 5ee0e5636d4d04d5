// A hint depends on neither the player's pencil marks nor the hidden answer.
import random
import extra/term_ui as ui
import extra/tui { Style }
import ../app { App }
import ../choir { Remark }
import ../facts
import ../nine
import ../reader
import ../reasoning { Grade }
import ../samples { letter_of }
import ../slips { Entry }
import ../solver { Deduction }
import ../view
import ../wording
import ./player {
  Player, panel_after, panel_top, player_after, spot_column, spot_row, starred, testimony_end,
  testimony_top,
}

test "wrong pencil marks change no hint" {
  expect panel_after("2C3Gvg-e???????") == panel_after("???????")
}

test "a hint stays up while the tenor is pencilled in, and the next one follows" {
  expect panel_after("Ta?").starts_with("Hint #1: clash Gus or Ivy is the tenor.")
  expect panel_after("Ta?Tg") == panel_after("?")
  expect panel_after("Ta?Tg?").starts_with("Hint #2:")
}

// Returns all that the screen says about a hint: its words, its stars and the remarks it picks out.
fn hint_on(player: Player) -> (Text, nine.Nine, List<Size>) {
  runs = player.frame.runs()[testimony_top..testimony_end].join([])
  picked_out = runs.filter(run => run.style.reverse).flat_map(run => reader.labels_in(run.text))
  (player.panel(), starred(player.screen()), picked_out)
}

test "pencil marks, however many and whenever they're made, change nothing in a hint" {
  var rng = random.new(each(0..4)), clean = Player(), marked = Player()
  for _ in 0..60 {
    // A mark that's made twice is rubbed out, so each singer's marks come and go.
    for _ in 0..rng.below(6) {
      (spot, letter) = (rng.between(1, 9), letter_of(rng.below(9)))
      command = ["v", "T", "-", "|"].get(rng.below(5))
      mark = if command is some(key) { "{key}{letter}" } else { letter.upper_ascii() }
      marked.type_in("{spot}{mark}")
    }

    tile = "{rng.between(1, 9)}{letter_of(rng.below(9))}"
    keys = ["?", "?", "[", "]", "{tile}?"][rng.below(5)]
    clean.type_in(keys)
    marked.type_in(keys)
    shown = hint_on(marked)
    expect shown == hint_on(clean)
    if clean.state.shown_hint() is some(hint) { expect shown.2 == hint.remarks }
  }

  expect marked.state.game.board.pencil != clean.state.game.board.pencil
}

// Draws the last of these deductions as a hint, over a screen that has none. It's given no later
// deduction, so it can't know any more of the answer than the hint has told.
fn with_hint(take screen: tui.Frame, remarks: [Remark], deductions: [Deduction]) -> tui.Frame {
  deduction = deductions[deductions.size - 1]
  bright = Style { color: :yellow, bold: true }
  if deduction.step.fact is :stands(_, spots) {
    for spot in spots.list() {
      screen.put(spot_column(spot) + 1, spot_row(spot), "*", bright)
    }
  }

  for id in deduction.remarks {
    (left, row) = (7 + 37 * (id % 2), testimony_top + id / 2)
    screen.put(left, row, wording.remark_label(remarks, id), Style { ..bright, reverse: true })
    screen.put(left + 5, row, wording.quote(remarks[id]), Style { color: :yellow })
  }

  hint = wording.hint(remarks, deductions, deductions.size - 1)
  var footnotes = List<Text>()
  for note in hint.earlier {
    is_room = footnotes.last() is some(line) and line.size + 2 + note.size <= 37
    if is_room { footnotes[footnotes.size - 1].add("  {note}") } else { footnotes.push(note) }
  }

  var page = ui.Session.new((39, screen.rows - 1 - panel_top))
  screen.put_frame(41, panel_top, page.render((edit provider) => with ui.View = edit provider {
    ui.scroll("hint", takes_focus: false, () => {
      ui.text(hint.title, style: Style { color: :cyan, bold: true })
      ui.text(hint.conclusion, style: bright)
      for line in hint.argument { ui.text(line) }
      if not footnotes.is_empty() { ui.text("It builds on:") }
      for line in footnotes { ui.text(line, style: Style { dim: true }) }
    })
  }))

  var footer = ui.Session.new((80, 1))
  screen.put_frame(
    0,
    screen.rows - 1,
    footer.render((edit provider) => with ui.View = edit provider { view.draw_hint_keys() }),
  )

  screen
}

// Types the keys, which mustn't leave anything in the panel, and then opens each hint in turn.
fn expect_hints_tell_no_more(state: App, keys: Str, rows: Int = 24) {
  case = state.game.case
  var player = Player(state, (80, rows))
  player.type_in(keys)
  bare = copy player.frame
  for at in 0..case.deductions.size {
    player.type_in("#{at + 1}\r")
    expect player.frame.runs() == with_hint(bare, case.remarks, case.deductions[..=at]).runs()
  }
}

test "a hint looks just as it would to someone who had no answer, whoever the tenor is" {
  set_time_limit(120s)
  (rows, easy_cases) = (each(24, 50), List.filled_by(30, number => (Grade.easy, number)))
  var tenors = Set<Int>()
  for (grade, number) in easy_cases + [(:medium, 1), (:medium, 173), (:hard, 5)] {
    state = App.new(grade, number)
    tenors.add(state.game.case.work_out_answer().tenor)

    // Every other case is checked first, which does work out the answer.
    expect_hints_tell_no_more(state, if number % 2 == 0 { "" } else { "1a5b9cDTevf!sz" }, rows)
  }

  expect tenors.size == 9
}

fn keys_for(entry: Entry) -> Text {
  match entry {
    :tile(singer, spot) => "{spot + 1}{letter_of(singer)}"
    :cross_out(singer, spot) => "{spot + 1}{letter_of(singer).upper_ascii()}"
    :alto_mark(singer) => "v{letter_of(singer)}"
    :tenor_mark(singer) => "T{letter_of(singer)}"
  }
}

test "no one tile or mark makes a hint give more of the answer away" {
  set_time_limit(5m)
  (state, singer) = (App.new(each(Grade.all), 1), each(0..9))
  var entries: List<Entry> = [:tenor_mark(singer), :alto_mark(singer)]
  for spot in 0..9 { entries += [:tile(singer, spot), :cross_out(singer, spot)] }
  for entry in entries { expect_hints_tell_no_more(state, keys_for(entry)) }

  // Some hint has several stars, so there's something to give away.
  facts = state.game.case.deductions.map(deduction => deduction.step.fact)
  expect facts.any(fact => fact is :stands(_, _) and fact.choices() > 1)
}

test "no mix of tiles and marks gives the answer away" (number: Int, entries: List<Entry>) {
  expect_hints_tell_no_more(App.new(:easy, number), entries.map(keys_for).join(""))
}

test "a hint's stars look alike while Ada is pencilled in as the tenor" {
  frame = player_after("Ta#6\r").frame
  expect frame.text().contains("Cal is at 2 or 3.") and starred(frame.text()) == nine.of([1, 2])
  stars = frame.runs().join([]).filter(run => run.text.contains("*"))
  expect stars.size == 2 and stars[0] == stars[1]
}
