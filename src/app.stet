// The state of the interface, and what the clerk can do to it.
import ./book { Decision, Preview, Refused }
import ./ledger { Pair, Promise }
import ./matching { Offer }
import ./office { Office, Trouble }
import ./papers
import ./sheet

pub table Tab | title: Str | when_empty: Str {
  waiting     | "Queue"    | "No pairs are waiting."
  held        | "Held"     | "No pairs are held for a question."
  rejected    | "Rejected" | "No pairs have been rejected."
  promised    | "Promised" | "Nothing has been promised."
}

// A dialog is about the selected pair. It holds its message, which is slow to screen.
pub type Dialog = closed | details | confirming(Preview) | asking(Preview) | withdrawing(Preview)

pub type Notice = nothing | done(Text) | failed(Text)

pub data App {
  office: Office,
  tab: Tab = :waiting,
  selected: Size = 0,
  dialog: Dialog = :closed,
  notice: Notice = :nothing,
  // What has been typed in the dialog that asks a question.
  question: Text = "",
  // Rejecting takes just one key, so it can be undone without leaving the queue.
  last_rejected: Pair? = none,
}

pub fn App.offers_in(self, tab: Tab) -> [Offer] {
  match tab {
    :waiting => @office.queue.waiting
    :held => @office.queue.held
    :rejected => @office.queue.rejected
    // A promise isn't an offer, since it stands even if its item or claim leaves the lists.
    :promised => []
  }
}

pub fn App.row_count(self, tab: Tab) -> Size {
  if tab is :promised { @office.queue.promised.size } else { @offers_in(tab).size }
}

pub fn App.current(self) -> Offer? { @offers_in(@tab).get(@selected) }

pub fn App.current_promise(self) -> Promise? {
  if @tab is :promised { @office.queue.promised.get(@selected) } else { none }
}

pub fn App.switch_to(edit self, tab: Tab) { (@tab, @selected, @notice) = (tab, 0, :nothing) }

pub fn App.begin_confirming(edit self, offer: Offer) {
  matcher = @office.queue.matcher
  lines = papers.good_news(matcher.items[offer.item], matcher.claims[offer.lost])
  @dialog = :confirming(book.preview(lines, matcher))
}

pub fn App.confirm(edit self, pair: Pair) {
  if not @decide(:confirm(pair), "Promised {name_of(pair)}.") { return }
  promise = @office.queue.decided.promises.get(pair.item_id) else panic("it was just made")
  @notice = :done("Promised {name_of(pair)}. See outbox/{office.slip_name(promise.number)}.")
}

pub fn App.begin_asking(edit self, offer: Offer) {
  (@dialog, @question, @notice) = (@asking(offer), "", :nothing)
}

fn App.asking(self, offer: Offer) -> Dialog {
  matcher = @office.queue.matcher
  :asking(book.preview(papers.inquiry(matcher.claims[offer.lost], ""), matcher))
}

// A question that's refused stays on the screen to be reworded, as long as its pair does.
pub fn App.hold(edit self, pair: Pair) {
  if @decide(:hold(pair, sheet.one_line(@question)), "Asked about {name_of(pair)}.") { return }
  if @current() is some(offer) and @office.queue.matcher.pair_of(offer) == pair {
    @dialog = @asking(offer)
  }
}

pub fn App.reject(edit self, pair: Pair) {
  if @decide(:reject(pair), "Rejected {name_of(pair)}.") { @last_rejected = pair }
}

pub fn App.put_back(edit self, pair: Pair) {
  _ = @decide(:put_back(pair), "Put {name_of(pair)} back.")
}

pub fn App.begin_withdrawing(edit self, promise: Promise) {
  @dialog = :withdrawing(book.preview(papers.apology(promise), @office.queue.matcher))
}

pub fn App.withdraw(edit self, pair: Pair) {
  _ = @decide(:withdraw(pair), "Withdrew {name_of(pair)}. The cancellation is in the outbox.")
}

pub fn App.reload(edit self) {
  @notice = :done("Reloaded.")
  @office.refresh() catch trouble { @notice = :failed(trouble.message) }
  @keep_selection_in_range()
}

// Returns whether it was done.
fn App.decide(edit self, decision: Decision, report: Text) -> Bool {
  (@notice, @dialog, @last_rejected) = (:done(report), :closed, none)
  @office.decide(decision) catch e {
    @notice = match e {
      Refused(refused) => :failed(refused.reason)
      Trouble(trouble) => :failed(trouble.message)
    }
  }

  @keep_selection_in_range()
  @notice is :done(_)
}

fn App.keep_selection_in_range(edit self) {
  @selected = min(@selected, max(@row_count(@tab) - 1, 0))
}

pub fn name_of(pair: Pair) -> Text { "item {pair.item_id} for claim {pair.claim_id}" }
