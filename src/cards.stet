// Draws the parts of one pair: the claim, the item, and why they're offered together.
import extra/term_ui as ui
import extra/tui { Run, Style }
import ./explain
import ./ledger { Ledger }
import ./lists { Claim, Description, Item }
import ./matching { Matcher, Offer }
import ./promises { Promise }
import ./queue { Queue }
import ./wording

const rivals_to_name = 3
pub const warning_style = Style { color: :red }
const proof_style = Style { color: :magenta }

pub fn claim_card(lost: Claim) {
  description_lines(lost.description)
  ui.text(explain.journey(lost))
  ui.text("{lost.passenger}, to collect at {lost.send_to}")
}

pub fn item_card(item: Item, decided: Ledger) {
  description_lines(item.description)
  ui.text(explain.finding(item))
  ui.text("Kept at {decided.kept_at(item)}")
}

fn description_lines(description: Description) {
  ui.text(description.summary(), style: Style { bold: true })
  if not description.proof.is_empty() {
    ui.text("Proof: {description.proof.join("; ")}", style: proof_style)
  }
}

pub fn reasons_card(queue: Queue, offer: Offer) {
  matcher = queue.matcher
  if queue.question_about(offer) is some(question) { heading("Asked: {question}") }
  for step in explain.route_steps(matcher, offer) { ui.text(step) }
  ui.styled_text([
    Run { text: "They share " },
    Run { text: explain.shared_details(matcher, offer), style: Style { color: :green } },
    Run { text: "." },
  ])
  rivals_line(queue, offer)
}

pub fn rivals_line(queue: Queue, offer: Offer) {
  rivals = queue.rivals(offer)
  if rivals.is_empty() { return }
  names = rivals.first_items(rivals_to_name).map(rival => {
    standing = if queue.held.has(rival) { "held" } else { "{rival.score()}" }
    "{queue.matcher.claims[rival.lost].id} ({standing})"
  })

  rest = if names.size < rivals.size { " and {rivals.size - names.size} more" } else { "" }
  ui.text("The item is also offered to {names.join(", ")}{rest}.", style: Style { color: :yellow })
}

// Shows everything in one column, for when the panels are too small for it.
pub fn all_cards(queue: Queue, offer: Offer) {
  both_cards(queue.matcher.claims[offer.lost], queue.matcher.items[offer.item], queue.decided)
  ui.separator()
  reasons_card(queue, offer)
}

pub fn both_cards(lost: Claim, item: Item, decided: Ledger) {
  heading("Claim {lost.id}, from {lost.contact}")
  claim_card(lost)
  ui.separator()
  heading("Item {item.id}")
  item_card(item, decided)
}

// A promise's slip, and any reason to doubt it that has turned up in the lists since.
pub fn promise_card(matcher: Matcher, promise: Promise) {
  item = matcher.items.first_where(each => each.id == promise.pair.item_id)
  lost = matcher.claims.first_where(each => each.id == promise.pair.claim_id)
  (some(listed_item), some(listed_claim)) = (item, lost) else {
    ui.text("The {if item is none { "item" } else { "claim" }} is no longer on the lists.")
    return
  }

  doubts(matcher, promise, listed_claim)
  ui.text(wording.forwarding_slip(promise, listed_item, listed_claim).trim_end())
}

pub fn doubts(matcher: Matcher, promise: Promise, lost: Claim) {
  if matcher.offer_for(promise.pair) is none {
    ui.text("The lists now say that it was found before the journey began.", style: warning_style)
  }

  if not promise.is_bound_for(lost.send_to) {
    ui.text("The passenger has since chosen {lost.send_to}.", style: warning_style)
  }
}

pub fn heading(text: Str) { ui.text(text, style: Style { color: :cyan, bold: true }) }
