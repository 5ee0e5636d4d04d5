// Plays whole cases in the built program, PROGRAM, on a terminal of its own. It knows nothing but
// what the screen says.
import exec
import net
import settings
import tasks
import extra/tui

const names = ["Ada", "Bea", "Cal", "Dot", "Eve", "Fay", "Gus", "Hal", "Ivy"]

// Where a hint's conclusion is drawn.
const conclusion_row = 13
const conclusion_column = 41

// Plays the program's output on `screen`, which is a terminal emulator, until that shows `text`.
fn wait_for(terminal: net.Conn, edit screen: tui.Pane, text: Str) {
  while screen.is_updating() or not screen.frame(0).text().contains(text) {
    output = tasks.limit_waits(30s, () => terminal.next()) catch _ { none }
    _ = screen.push(output else panic("it didn't show {text}, but {screen.frame(0).text()}"))
  }
}

fn conclusion(screen: tui.Pane) -> Text {
  var text = ""
  for column, letter in screen.frame(0).text().lines()[conclusion_row].char_list() {
    if column >= conclusion_column { text.push_char(letter) }
  }

  text
}

fn play_case(terminal: net.Conn, edit screen: tui.Pane) {
  var placed = 0, tenor: Text? = none, hints = 0
  while placed < 9 or tenor is none {
    hints += 1
    terminal.add(if hints == 1 { "?" } else { "]" })
    wait_for(terminal, edit screen, "Hint #{hints}:")
    said = conclusion(screen)
    for name in names {
      key = name.first_bytes(1).lower_ascii()
      if said.starts_with("{name} is the tenor.") { tenor = key }
      for spot in 1..=9 {
        if said.starts_with("{name} is at {spot}.") {
          terminal.add("{spot}{key}".bytes)
          placed += 1
        }
      }
    }
  }

  letter = tenor else panic("no hint named the tenor")
  terminal.add("T{letter}".bytes)
  wait_for(terminal, edit screen, "♪ ")
  terminal.add("t{letter}y".bytes)
  wait_for(terminal, edit screen, "Solved!")
}

// Crosses Ada out everywhere, which has to make one slip, and goes back to before it from 5,000
// moves later.
fn mend_slip(terminal: net.Conn, edit screen: tui.Pane) {
  terminal.add("1-a4-a7-a".bytes)
  for _ in 0..50 {
    terminal.add("{"bx".repeat(50)}!".bytes)
    wait_for(terminal, edit screen, "1 slip.")
    terminal.add("s".bytes)
    wait_for(terminal, edit screen, "You crossed Ada out at")
  }

  // Which of the three rows had the slip depends on the case.
  wait_for(terminal, edit screen, "go back 5,00")
  terminal.add("rq".bytes)
  wait_for(terminal, edit screen, "Quit, and lose this case?")
  terminal.add("qn2".bytes)
  wait_for(terminal, edit screen, "Lose this case, and start a new medium")
  terminal.add(" #2\r".bytes)
  wait_for(terminal, edit screen, "Hint #2:")
}

fn main() {
  program = settings.program("PROGRAM") else panic("PROGRAM isn't set")
  options = exec.Start {
    input: :terminal,
    output: :terminal,
    rows: 24,
    columns: 80,
    input_permit: exec.any_input(),
  }

  :started(child) = exec.start(program, options) else panic("it didn't start")
  terminal = Exec.stream(child, :input) else panic("it has no terminal")
  var screen = tui.Pane.new(80, 24, 0)
  wait_for(terminal, edit screen, "easy case")
  mend_slip(terminal, edit screen)
  play_case(terminal, edit screen)
  wait_for(terminal, edit screen, "You checked your work 1 time.")

  // A failure prints the screen, which has the fresh case's number.
  for _ in 0..20 {
    for (key, grade) in [(2, "medium"), (3, "hard"), (1, "easy")] {
      terminal.add("n{key}".bytes)
      wait_for(terminal, edit screen, "{grade} case")
      play_case(terminal, edit screen)
    }
  }

  // Read to the end, since it can't end while the terminal's buffer is full.
  terminal.add("q".bytes)
  while tasks.limit_waits(10s, () => terminal.next()) is not none {}
  if not exec.wait_for_end(child) is :exited(0) { panic("it didn't end cleanly") }
}
