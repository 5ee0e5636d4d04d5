// tenor [--grade GRADE] [--case N]
//
// The Tenor Among the Altos, a deduction puzzle that fills the terminal.
import cli
import io
import random
import screen_io { ScreenIo }
import terminal
import extra/term_ui as ui
import ./app { App }
import ./reasoning { Grade }
import ./view

// Place nine singers on the risers from their remarks, and find the tenor, who always lies.
data Options {
  grade: Grade = :easy,  // how hard the first case is
  number: Int?,          // play case N of that grade, in place of a fresh one
}

Options is cli.Cli { grade as "-g --grade", number as "-c --case N" }

// How long the program has to finish after a signal such as SIGTERM.
const time_to_stop = 5s

// Takes over the terminal, runs the view until it ends, and then puts the terminal back.
fn run_on_screen(edit app: App) -> ui.Ending {
  (ending, received) = terminal.full_screen(time_to_stop, screen => with ScreenIo = screen.io() {
    // There's no use for Alt, so Esc and a quick second key are two keys.
    ui.run(
      edit app,
      ui.Options { uses_alt: false, uses_mouse: false },
      (edit draft, edit provider) => with ui.View = edit provider { view.show(edit draft) },
    )
  })

  // If a signal stopped the program, it exits by that signal once main has returned.
  if received is some(signal) { Signals.exit_with_signal(signal) }
  ending
}

fn main() -> u8 {
  options = cli.read<Options>("tenor") catch e { return cli.report(e) }
  var app = App.new(options.grade, options.number, random.new(Random.bytes(8).load_le64(0)))
  ending = run_on_screen(edit app) catch e {
    return io.report(1, "tenor: can't use the terminal: {e}")
  }

  match ending {
    :quit => 0
    :interrupted => 130  // as a shell reports Ctrl-C
  }
}
