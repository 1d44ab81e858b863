// What the screen shows, and what each key does.
import extra/term_ui as ui
import extra/tui { Style }
import ./app { App, Notice, Tab }
import ./cards
import ./dialogs
import ./explain
import ./matching { Matcher, Offer }
import ./promises { Promise }
import ./queue { Queue }
import ./steps { Step }

// The panels have fixed heights, so that the list doesn't jump as the selection moves. On a short
// screen they're left out before the list is.
const fewest_list_rows = 4
const card_rows = 8
const reason_rows = 7
const slip_rows = 10

const pair_columns = [
  ui.TableColumn { title: "Score", width: :fixed(5), align: :right },
  ui.TableColumn { title: "Claim", width: :weighted(2) },
  ui.TableColumn { title: "Item", width: :weighted(3) },
  ui.TableColumn { title: "Route", width: :fixed(14) },
]

const promise_columns = [
  ui.TableColumn { title: "Slip", width: :fixed(5), align: :right },
  ui.TableColumn { title: "Claim", width: :weighted(3) },
  ui.TableColumn { title: "Item", width: :weighted(1) },
  ui.TableColumn { title: "Forwarding", width: :weighted(3) },
  ui.TableColumn { title: "Stage", width: :fixed(10) },
]

const unmatched_columns = [
  ui.TableColumn { title: "Claim", width: :weighted(2) },
  ui.TableColumn { title: "Kind", width: :weighted(1) },
  ui.TableColumn { title: "Reason", width: :weighted(3) },
]

const step_keys: [(Char, Step, Str)] = [
  ('a', :arrival, "arrival"),
  ('g', :counter, "give"),
  ('s', :change_of_station, "station"),
]

// This runs again after every key, so it changes the state only inside a handler.
pub fn show(edit state: App) {
  // This sees the keys that a widget takes, and those that do nothing.
  ui.intercept_keys(event => {
    if event is not :key(:char('u'), :plain) { state.note_other_key() }
    false
  })

  tab_bar(edit state)
  if not state.query.is_empty() {
    ui.label(" Only for \"{state.query}\". Esc shows everything.", style: Style { color: :yellow })
    if ui.is_pressed(:escape) { state.find("") }
  }

  ui.with_size((_, rows) => list_and_panels(edit state, rows))
  notice_line(if state.dialog is :closed { state.notice } else { :nothing })
  pair_keys(edit state)
  promise_keys(edit state)
  if ui.is_pressed(:char('/'), help: "find") { state.begin_finding() }
  if ui.is_pressed(:char('l'), help: "reload") { state.reload() }
  if ui.is_pressed(:char('q'), help: "quit") { ui.quit() }
  ui.key_help()
  dialogs.show(edit state)
}

fn tab_bar(edit state: App) {
  var chosen: Size = Int(state.tab)
  ui.with_size(height: :fixed(1), (columns, _) => {
    titles = tab_titles(state, columns)
    ui.tabs("tabs", titles.map(title => title[..]), edit chosen, takes_focus: false)
  })

  for position, digit in "12345".char_list() {
    if ui.is_pressed(:char(digit)) { chosen = position }
  }

  if chosen != Int(state.tab) { state.switch_to(Tab.all[chosen]) }
}

// In a busy office the keys' numbers give way, so that the counts aren't cut off.
fn tab_titles(state: App, columns: Size) -> List<Text> {
  plain = Tab.all.map(tab => "{tab.title} ({state.open_count(tab)})")
  numbered = Tab.all.map(tab => "{Int(tab) + 1} {plain[Int(tab)]}")
  if " {numbered.join("   ")} ".size <= columns { numbered } else { plain }
}

fn list_and_panels(edit state: App, rows: Size) {
  if state.row_count(state.tab) == 0 {
    ui.column(height: :fill, padding: (2, 1), () => ui.text(state.tab.when_empty))
  } else {
    state.selected = list(state)
  }

  room = rows - fewest_list_rows
  if state.current() is some(offer) { pair_panels(state.office.queue, offer, room) }
  if state.current_promise() is some(promise) and room >= slip_rows {
    ui.panel("Slip", height: :fixed(slip_rows), () => {
      cards.promise_card(state.office.queue.matcher, promise)
    })
  }

  if state.current_unmatched() is some(lost) and room >= card_rows {
    ui.panel("Claim {lost.id}", height: :fixed(card_rows), () => cards.claim_card(lost))
  }
}

// Draws the tab's rows, and returns the one that's selected.
fn list(state: App) -> Size {
  (name, columns): (Str, [ui.TableColumn]) = match state.tab {
    :waiting | :held | :rejected => ("pairs", pair_columns)
    :promised => ("promises", promise_columns)
    :unmatched => ("unmatched", unmatched_columns)
  }

  ui.table_list(name, columns, state.row_count(state.tab), state.selected, (row, column) => {
    ui.label(cell_text(state, row, column), align: columns[column].align)
  })
}

fn cell_text(state: App, row: Size, column: Size) -> Text {
  matcher = state.office.queue.matcher
  match state.tab {
    :waiting | :held | :rejected => pair_cell_text(matcher, state.offers_in(state.tab)[row], column)
    :promised => promise_cell_text(state.rows.promised[row], column)
    :unmatched => unmatched_cell_text(matcher, state.rows.unmatched[row], column)
  }
}

fn pair_cell_text(matcher: Matcher, offer: Offer, column: Size) -> Text {
  lost = matcher.claims[offer.lost]
  item = matcher.items[offer.item]
  match column {
    0 => "{offer.score()}"
    1 => "{lost.id} {lost.passenger}"
    2 => "{item.id} {item.description.summary()}"
    else => explain.route_in_brief(offer.route)
  }
}

fn promise_cell_text(promise: Promise, column: Size) -> Text {
  match column {
    0 => "{promise.number}"
    1 => "{promise.pair.claim_id} {promise.contact}"
    2 => promise.pair.item_id
    3 => "{promise.send_from} → {promise.send_to}"
    else => promise.stage().title
  }
}

fn unmatched_cell_text(matcher: Matcher, position: Size, column: Size) -> Text {
  lost = matcher.claims[position]
  match column {
    0 => "{lost.id} {lost.passenger}"
    1 => lost.description.kind
    else => explain.why_unmatched(matcher, position)
  }
}

fn pair_panels(queue: Queue, offer: Offer, room: Int) {
  lost = queue.matcher.claims[offer.lost]
  item = queue.matcher.items[offer.item]
  why_rows = if queue.question_about(offer) is none { reason_rows } else { reason_rows + 1 }
  if room >= card_rows + why_rows {
    ui.row(height: :fixed(card_rows), () => {
      ui.panel("Claim {lost.id}", width: :fill, () => cards.claim_card(lost))
      ui.panel("Item {item.id}", width: :fill, () => cards.item_card(item, queue.decided))
    })
  }

  if room >= why_rows {
    ui.panel("Why", height: :fixed(why_rows), () => cards.reasons_card(queue, offer))
  }
}

fn pair_keys(edit state: App) {
  if state.tab is :waiting | :held and state.current() is some(offer) {
    if ui.is_pressed(:char('c'), help: "confirm") { state.begin_confirming(offer) }
    if ui.is_pressed(:char('h'), help: "hold") { state.begin_asking(offer) }
    if ui.is_pressed(:char('r'), help: "reject") { state.reject(offer) }
  }

  // The bottom line lists keys in the order that they're handled. It has "put back" among the
  // chosen pair's keys, and "undo" after them.
  reversal = state.reversal()
  is_undo = reversal is some(:undo(_))
  if is_undo { details_key(edit state) }
  if reversal is some(offered) and ui.is_pressed(:char('u'), help: offered.help()) {
    state.reverse(offered)
  }

  if not is_undo { details_key(edit state) }
}

fn details_key(edit state: App) {
  if state.current() is not none and ui.is_pressed(:enter, help: "more") { state.dialog = :details }
}

// A key that doesn't suit the promise has no help, so it isn't offered. It still says why not.
fn promise_keys(edit state: App) {
  promise = state.current_promise() else return
  for (key, step, name) in step_keys {
    help = if state.can_take(step, promise.pair) { name } else { "" }
    if ui.is_pressed(:char(key), help: help) { state.begin_step(step, promise.pair) }
  }

  withdrawal = if promise.is_collected() { "" } else { "withdraw" }
  if ui.is_pressed(:char('w'), help: withdrawal) { state.begin_withdrawing(promise) }
}

fn notice_line(notice: Notice) {
  match notice {
    :nothing => ui.label("")
    :done(text) => ui.text(text, style: Style { color: :green })
    :failed(text) => ui.text(text, style: Style { color: :red, bold: true })
  }
}
