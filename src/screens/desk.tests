// Types keys at the view and reads its screen, for the tests beside this file. A Session runs the
// view with no terminal.
import extra/term_ui as ui
import ../app { App }
import ../office { Office }
import ../samples { sample_disk }
import ../view

with Fs, Disk, FileInfo, FileControl = sample_disk()

pub const down = "\x1b[B"

pub fn sample_app() -> App { App(Office.open("office")) }

// Returns the text on the screen after these keys are typed.
pub fn screen_after(edit state: App, keys: Str, size: (Int, Int) = (80, 24)) -> Text {
  var session = ui.Session.new(size)
  session.send_keys(keys, uses_alt: false)
  session.render((edit provider) => with ui.View = edit provider { view.show(edit state) }).text()
}

// The lines that have this text, from the top, whatever the widths of their columns.
pub fn rows_with(screen: Str, text: Str) -> List<Text> {
  screen.lines().map(line => line.words().list().join(" ")).filter(row => row.contains(text))
}

pub fn has_row(screen: Str, row: Str) -> Bool { rows_with(screen, row).has(row) }

// The ids in the list's rows, from the top.
pub fn listed_claims(screen: Str) -> List<Text> {
  screen.lines()
    .filter_map(line => line.words().first().map(word => "{word}"))
    .filter(word => word.starts_with("C") and word[1..].to_int() is not none)
}

pub fn keys_offered(screen: Str) -> Str {
  (screen.lines().last() else "").cut_text("/ find").0.trim()
}

// The screen gives the reason, no dialog opens, and nothing is written.
pub fn expect_refusal(edit state: App, keys: Str, reason: Str) {
  changes = Fs.changes_tried
  expect screen_after(edit state, keys).contains(reason)
  expect state.dialog is :closed and Fs.changes_tried == changes
}
