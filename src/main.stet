// left-on-the-train FOLDER
//
// Shows a lost property office's queue on the terminal until the clerk quits.
import cli
import io
import screen_io { ScreenIo }
import system
import terminal
import extra/term_ui as ui
import ./app { App }
import ./office { Office }
import ./view

// The claims in office.stet cover all that the program writes, since there's no way round them.
claim never uses files except [files.read, io.lock, office.save, office.write_papers]
claim never uses office.save except [Office.decide, Office.refresh]
claim never uses office.write_papers except [Office.decide, Office.refresh]

// Matches passengers' claims to found items. FOLDER holds items.csv, claims.csv and workings.csv.
data Options { folder: cli.File }

Options is cli.Cli { folder as "FOLDER" }

// How long the program has to finish after a signal such as SIGTERM.
const time_to_stop = 5s

// Takes over the terminal, runs the view until it ends, and then puts the terminal back.
fn run_on_screen(edit state: App) -> ui.Ending {
  (ending, received) = terminal.full_screen(time_to_stop, screen => with ScreenIo = screen.io() {
    ui.run_without_undo((edit provider) => with ui.View = edit provider { view.show(edit state) })
  })

  // If a signal stopped the program, it exits by that signal once main has returned.
  if received is some(signal) { Signals.exit_with_signal(signal) }
  ending
}

fn main() -> u8 {
  options = cli.read<Options>("left-on-the-train") catch e { return cli.report(e) }
  opened = Office.open(options.folder.path()) catch trouble {
    return io.report(1, "left-on-the-train: {system.unquoted_line(trouble.message)}")
  }

  var state = App(opened)
  ending = run_on_screen(edit state) catch e {
    return io.report(1, "left-on-the-train: can't use the terminal: {e}")
  }

  match ending {
    :quit => 0
    :interrupted => 130  // as a shell reports Ctrl-C
  }
}
