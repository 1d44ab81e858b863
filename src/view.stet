// What the screen shows, and what each key does.
import extra/term_ui as ui
import ./app { App }
import ./times

// This runs again after every key, so it changes the state only inside a handler.
pub fn show(edit state: App) {
  ui.panel("Found items", () => {
    state.selected = ui.list("items", state.items.size, state.selected, at => {
      item = state.items[at]
      ui.label("{item.id}  {times.day_and_clock(item.found)}  {item.description.summary()}")
    })
  })

  if ui.is_pressed(:char('q'), help: "quit") { ui.quit() }
  ui.key_help()
}
