// Checks a clerk's question before it goes to a claimant.
import ./decisions { Refused }
import ./ledger { Ledger, Pair }
import ./marks
import ./matching { Matcher, Offer }
import ./screening { screened }
import ./wording

// The clerk can reword a question, so one that gives something away is refused and not left out.
pub fn message_asking(
  question: Text,
  offer: Offer,
  matcher: Matcher,
  decided: Ledger,
) -> List<Text> {
  if question.is_blank() { fail Refused { reason: "Type a question first." } }
  giveaway = hint_about_offers(question, offer, matcher, decided)
    else marks.first_in(question, matcher.marked_details())
  if giveaway is some(words) {
    fail Refused { reason: "\"{words}\" is marked as proof of ownership. Ask without it." }
  }

  message = screened(wording.inquiry(matcher.claims[offer.lost], question), matcher)
  if not message.has(question) {
    fail Refused { reason: "The message would give a marked detail away. Ask another way." }
  }

  message
}

// The claimant may be asked about their other offers next, so those items' marks count too. A pair
// that's been set aside is still an offer, even if it's no longer plausible.
fn hint_about_offers(question: Text, offer: Offer, matcher: Matcher, decided: Ledger) -> Text? {
  (item, lost) = (matcher.items[offer.item], matcher.claims[offer.lost])
  plausible = matcher.offers_to(offer.lost).map(other => matcher.items[other.item])
  set_aside = matcher.items.filter(other => decided.set_aside.has(Pair {
    item_id: other.id,
    claim_id: lost.id,
  }))

  marked = marks.marked_details(plausible + set_aside + [item], [lost])
  marks.hint_in(question, marked, [item.description.summary(), lost.description.summary()])
}
