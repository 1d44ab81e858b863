// What the screen shows, and what each key does.
import extra/term_ui as ui
import ./app { App }
import ./cards
import ./explain
import ./matching { Offer }

const pair_columns = [
  ui.TableColumn { title: "Score", width: :fixed(5), align: :right },
  ui.TableColumn { title: "Claim", width: :weighted(2) },
  ui.TableColumn { title: "Item", width: :weighted(3) },
  ui.TableColumn { title: "Route", width: :fixed(14) },
]

// This runs again after every key, so it changes the state only inside a handler.
pub fn show(edit state: App) {
  ui.label(" Left on the Train")
  if state.current() is some(offer) {
    pair_list(edit state)
    pair_panels(state, offer)
    if ui.is_pressed(:enter, help: "more") { state.dialog = :details }
    if state.dialog is :details { details_dialog(edit state, offer) }
  } else {
    ui.column(height: :fill, padding: (2, 1), () => ui.text("No pairs are waiting."))
  }

  if ui.is_pressed(:char('q'), help: "quit") { ui.quit() }
  ui.key_help()
}

fn pair_list(edit state: App) {
  state.selected = ui.table_list(
    "pairs",
    pair_columns,
    state.offers.size,
    state.selected,
    (row, column) => ui.label(
      cell_text(state, state.offers[row], column),
      align: pair_columns[column].align,
    ),
  )
}

fn cell_text(state: App, offer: Offer, column: Size) -> Text {
  lost = state.matcher.claims[offer.lost]
  item = state.matcher.items[offer.item]
  match column {
    0 => "{offer.score()}"
    1 => "{lost.id} {lost.passenger}"
    2 => "{item.id} {item.description.summary()}"
    else => explain.route_in_brief(offer.route)
  }
}

// The panels have fixed heights, so that the list doesn't jump as the selection moves.
fn pair_panels(state: App, offer: Offer) {
  lost = state.matcher.claims[offer.lost]
  item = state.matcher.items[offer.item]
  ui.row(height: :fixed(8), () => {
    ui.panel("Claim {lost.id}", width: :fill, () => cards.claim_card(lost))
    ui.panel("Item {item.id}", width: :fill, () => cards.item_card(item))
  })

  ui.panel("Why", height: :fixed(7), () => cards.reasons_card(state.matcher, offer))
}

fn details_dialog(edit state: App, offer: Offer) {
  ui.dialog("details", "The pair in full", width: :percent(90), () => {
    cards.all_cards(state.matcher, offer)
    if ui.is_pressed(:escape, help: "close") or ui.is_pressed(:enter) { state.dialog = :closed }
  })
}
