// The dialogs. A decision that sends a message is shown in one first.
import extra/term_ui as ui
import ./app { App }
import ./cards { warning_style }
import ./ledger { Ledger }
import ./lists { Claim, Item }
import ./matching { Offer }
import ./promises { Promise }
import ./reports { name_of }
import ./screening { Preview }
import ./steps { Listed }

const width = ui.Length.percent(90)

pub fn show(edit state: App) {
  match state.dialog {
    :closed => {}
    :finding => finding(edit state)
    :details => details(edit state, selected_offer(state))
    :confirming(preview) => confirming(edit state, selected_offer(state), preview)
    :asking(preview) => asking(edit state, selected_offer(state), preview)
    :withdrawing(preview) => withdrawing(edit state, selected_promise(state), preview)
    :arriving(preview) => arriving(edit state, selected_promise(state), preview)
    :changing_station(listed, preview) => changing_station(edit state, listed, preview)
    :at_counter(listed, left_out) => at_counter(edit state, listed, left_out)
  }
}

fn selected_offer(state: App) -> Offer {
  state.current() else panic("the selection can't change while a dialog is open")
}

fn selected_promise(state: App) -> Promise {
  state.current_promise() else panic("the selection can't change while a dialog is open")
}

fn finding(edit state: App) {
  ui.dialog("find", "Find", () => {
    if ui.text_input("query", edit state.typed, placeholder: "An id or a passenger's name") {
      state.find(state.typed)
    }

    if ui.is_pressed(:escape, help: "go back") { state.dialog = :closed }
  })
}

fn details(edit state: App, offer: Offer) {
  ui.dialog("details", "The pair in full", width, () => {
    cards.all_cards(state.office.queue, offer)
    if ui.is_pressed(:escape, help: "close") or ui.is_pressed(:enter) { state.dialog = :closed }
  })
}

fn confirming(edit state: App, offer: Offer, preview: Preview) {
  pair = state.office.queue.matcher.pair_of(offer)
  ui.dialog("confirm", "Promise {name_of(pair)}?", width, () => {
    matcher = state.office.queue.matcher
    travel_line(matcher.items[offer.item], matcher.claims[offer.lost], state.office.queue.decided)
    cards.rivals_line(state.office.queue, offer)
    message_preview(preview)
    if is_agreed(edit state, "promise it") { _ = state.decide(:confirm(pair)) }
  })
}

// Says what the slip that's about to be made will ask for.
fn travel_line(item: Item, lost: Claim, decided: Ledger) {
  cards.heading(match decided.travel_to(lost, item) {
    :needed => "Forward it from {decided.kept_at(item)} to {lost.send_to}."
    :not_needed => "Keep it at {lost.send_to} for collection."
    :uncertain => "If it's still at {lost.send_to}, record its arrival afterwards."
  })
}

fn asking(edit state: App, offer: Offer, preview: Preview) {
  pair = state.office.queue.matcher.pair_of(offer)
  ui.dialog("ask", "Hold {name_of(pair)}", width, () => {
    cards.heading("Ask {state.office.queue.matcher.claims[offer.lost].passenger} a question:")
    if ui.text_input("question", edit state.typed, placeholder: "Type it, then press Enter.") {
      state.hold(pair)
    }

    below_the_box(edit state, preview)
  })
}

fn arriving(edit state: App, promise: Promise, preview: Preview) {
  ui.dialog("arrive", "Arrival of {name_of(promise.pair)}", width, () => {
    cards.heading("Which station has it? Press Enter if it's {promise.send_to}.")
    if ui.text_input("station", edit state.typed, placeholder: promise.send_to) {
      state.arrive(promise)
    }

    below_the_box(edit state, preview)
  })
}

fn below_the_box(edit state: App, preview: Preview) {
  if state.notice is :failed(reason) { ui.text(reason, style: warning_style) }
  left_out_warning(preview.left_out)
  if ui.is_pressed(:escape, help: "go back") { (state.dialog, state.notice) = (:closed, :nothing) }
}

fn withdrawing(edit state: App, promise: Promise, preview: Preview) {
  ui.dialog("withdraw", "Withdraw {name_of(promise.pair)}?", width, () => {
    cards.heading("Cancel slip {promise.number}, and let the item be offered again.")
    message_preview(preview)
    if is_agreed(edit state, "withdraw it") { _ = state.decide(:withdraw(promise.pair)) }
  })
}

fn changing_station(edit state: App, listed: Listed, preview: Preview) {
  pair = listed.promise.pair
  ui.dialog("station", "Change the station of {name_of(pair)}?", width, () => {
    travel_line(listed.item, listed.lost, state.office.queue.decided)
    message_preview(preview)
    if is_agreed(edit state, "change it") { _ = state.decide(:change_station(pair)) }
  })
}

// The cards take the message's place, so that every marked detail fits on a small screen.
fn at_counter(edit state: App, listed: Listed, left_out: [Text]) {
  pair = listed.promise.pair
  ui.dialog("counter", "Hand over {name_of(pair)}?", width, () => {
    cards.doubts(state.office.queue.matcher, listed.promise, listed.lost)
    cards.both_cards(listed.lost, listed.item, state.office.queue.decided)
    left_out_warning(left_out)
    if is_agreed(edit state, "hand it over") { _ = state.decide(:hand_over(pair)) }
    if ui.is_pressed(:char('x'), help: "not theirs") { _ = state.decide(:turn_away(pair)) }
  })
}

fn message_preview(preview: Preview) {
  left_out_warning(preview.left_out)
  ui.separator()
  for line in preview.message { ui.text(line) }
}

fn left_out_warning(left_out: [Text]) {
  for line in left_out {
    ui.text("Left out, as it has a marked detail: {line}", style: warning_style)
  }
}

// It takes a key that does nothing else, so that one that's held down can't send anything.
fn is_agreed(edit state: App, action: Str) -> Bool {
  if ui.is_pressed(:char('y'), help: action) { return true }
  if ui.is_pressed(:char('n'), help: "go back") or ui.is_pressed(:escape) { state.dialog = :closed }
  false
}
