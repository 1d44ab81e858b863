// A Session runs the view with no terminal.
import ./matching { Matcher }
import ./samples { sample_claims, sample_items, sample_workings }

const down = "\x1b[B"

fn sample_app() -> App {
  App(Matcher(sample_items(), sample_claims(), sample_workings()))
}

// Returns the text on the screen after these keys are typed.
fn screen_after(edit state: App, keys: Str) -> Text {
  var session = ui.Session.new((80, 24))
  session.send_keys(keys, uses_alt: false)
  session.render((edit provider) => with ui.View = edit provider { show(edit state) }).text()
}

test "the selected pair is shown with its route and its shared details" {
  var state = sample_app()
  screen = screen_after(edit state, "{down}{down}")
  expect screen.contains("Claim C1") and screen.contains("Item I2")
  expect screen.contains("Set 158702 then ran 2F11 to Farley Sands.")
  expect screen.contains("duck (1 of 5)")
}

test "Enter shows the pair in full, and Esc closes it" {
  var state = sample_app()
  expect screen_after(edit state, "{down}{down}\r").contains("Claim C1, from jo@example.org")
  expect not screen_after(edit state, "\x1b").contains("jo@example.org")
}

test "an empty queue says so" {
  var state = App(Matcher([], [], sample_workings()))
  expect screen_after(edit state, "\r{down}").contains("No pairs are waiting")
}
