// The state of the interface, and what the clerk can do to it.
part undo

import ./decisions { Decision, Refused }
import ./ledger { Pair }
import ./lists { Claim }
import ./matching { Offer }
import ./office { Office, Trouble, Unfinished }
import ./promises { Promise, Stage }
import ./reports { report_of }
import ./rows { Rows }
import ./screening { Preview }
import ./sheet
import ./steps { Listed, Step }
import ./wording

pub table Tab | title: Str  | when_empty: Str {
  waiting     | "Queue"     | "No pairs are waiting."
  held        | "Held"      | "No pairs are held for a question."
  rejected    | "Rejected"  | "No pairs have been rejected."
  promised    | "Promised"  | "Nothing has been promised."
  unmatched   | "Unmatched" | "No claims are unmatched."
}

// All but `finding` are about the selected row. They hold their message, which is slow to screen.
pub type Dialog =
  | closed
  | finding
  | details
  | confirming(Preview)
  | asking(Preview)
  | withdrawing(Preview)
  | arriving(Preview)
  | changing_station(Listed, Preview)
  | at_counter(Listed, left_out: List<Text>)

pub type Notice = nothing | done(Text) | failed(Text)

pub data App {
  office: Office,
  // What the clerk is looking for, and the rows that it finds.
  query: Text = "",
  rows: Rows,
  tab: Tab = :waiting,
  selected: Size = 0,
  dialog: Dialog = :closed,
  notice: Notice = :nothing,
  // What has been typed in a dialog: a question, a station, or something to find.
  typed: Text = "",
  // Rejecting takes just one key, so it can be undone without leaving the tab.
  last_rejected: Rejection? = none,
}

pub fn App.new(take opened: Office) -> App { App { rows: Rows(opened.queue, ""), office: opened } }

pub fn App.offers_in(self, tab: Tab) -> [Offer] {
  match tab {
    :waiting => @rows.waiting
    :held => @rows.held
    :rejected => @rows.rejected
    // A promise isn't an offer, since it stands even if its item or claim leaves the lists.
    :promised => []
    :unmatched => []
  }
}

pub fn App.row_count(self, tab: Tab) -> Size {
  match tab {
    :waiting | :held | :rejected => @offers_in(tab).size
    :promised => @rows.promised.size
    :unmatched => @rows.unmatched.size
  }
}

// The number in the tab's title. What's been collected is listed, but needs no more work.
pub fn App.open_count(self, tab: Tab) -> Size {
  if tab is :promised {
    @rows.promised.count(made => not made.is_collected())
  } else {
    @row_count(tab)
  }
}

pub fn App.current(self) -> Offer? { @offers_in(@tab).get(@selected) }

pub fn App.current_promise(self) -> Promise? {
  if @tab is :promised { @rows.promised.get(@selected) } else { none }
}

pub fn App.current_unmatched(self) -> Claim? {
  if @tab is not :unmatched { return none }
  @office.queue.matcher.claims[try @rows.unmatched.get(@selected)]
}

// What a row is about, by ids, which stay the same when the rows move.
type Subject = pair(Pair) | lone_claim(Text)

fn App.subject_at(self, row: Size) -> Subject? {
  matcher = @office.queue.matcher
  match @tab {
    :waiting | :held | :rejected => :pair(matcher.pair_of(try @offers_in(@tab).get(row)))
    :promised => :pair((try @rows.promised.get(row)).pair)
    :unmatched => :lone_claim(matcher.claims[try @rows.unmatched.get(row)].id)
  }
}

pub fn App.switch_to(edit self, tab: Tab) { (@tab, @selected, @notice) = (tab, 0, :nothing) }

pub fn App.begin_finding(edit self) { (@dialog, @typed) = (:finding, "") }

pub fn App.find(edit self, query: Str) {
  (@query, @selected, @dialog, @notice) = (sheet.one_line(query), 0, :closed, :nothing)
  @update_rows(none)
}

pub fn App.begin_confirming(edit self, offer: Offer) {
  matcher = @office.queue.matcher
  (item, lost) = (matcher.items[offer.item], matcher.claims[offer.lost])
  lines = wording.good_news(@office.queue.decided.travel_to(lost, item), lost)
  @dialog = :confirming(Preview(lines, matcher))
}

pub fn App.begin_asking(edit self, offer: Offer) {
  (@dialog, @typed, @notice) = (@asking(offer), "", :nothing)
}

fn App.asking(self, offer: Offer) -> Dialog {
  matcher = @office.queue.matcher
  :asking(Preview(wording.inquiry(matcher.claims[offer.lost], ""), matcher))
}

// A question that's refused stays on the screen to be reworded, as long as its pair does.
pub fn App.hold(edit self, pair: Pair) {
  // Enter can't send a second copy of a question that has been saved.
  claim if office.save returned _ { @dialog is :closed }

  if @decide(:hold(pair, sheet.one_line(@typed))) { return }
  if @current() is some(offer) and @office.queue.matcher.pair_of(offer) == pair {
    @dialog = @asking(offer)
  }
}

pub fn App.begin_withdrawing(edit self, promise: Promise) {
  if promise.is_collected() {
    @notice = :failed(Stage.collected.in_words)
    return
  }

  @dialog = :withdrawing(Preview(wording.apology(promise), @office.queue.matcher))
}

fn App.listed_for(self, step: Step, pair: Pair) -> Listed {
  steps.listed_for(step, pair, @office.queue.decided, @office.queue.matcher)
}

pub fn App.can_take(self, step: Step, pair: Pair) -> Bool {
  _ = @listed_for(step, pair) catch _ { return false }
  true
}

// Opens the step's dialog, or says why it can't be taken.
pub fn App.begin_step(edit self, step: Step, pair: Pair) {
  listed = @listed_for(step, pair) catch refused {
    @notice = :failed(refused.reason)
    return
  }

  match step {
    :arrival => (@dialog, @typed, @notice) = (@arriving(listed.promise), "", :nothing)
    :counter => @dialog = @at_counter(listed)
    :change_of_station => @dialog = @changing_station(listed)
  }
}

fn App.arriving(self, promise: Promise) -> Dialog {
  :arriving(Preview(wording.news_of_arrival(promise), @office.queue.matcher))
}

// Either message may be sent from here.
fn App.at_counter(self, listed: Listed) -> Dialog {
  var left_out = List<Text>()
  for lines in [wording.receipt(listed.promise), wording.apology(listed.promise)] {
    for line in Preview(lines, @office.queue.matcher).left_out { left_out.push_unique(line) }
  }

  :at_counter(listed, left_out)
}

fn App.changing_station(self, listed: Listed) -> Dialog {
  lines = wording.news_of_change(listed.promise, listed.lost.send_to)
  :changing_station(listed, Preview(lines, @office.queue.matcher))
}

// A name that's refused stays on the screen to be put right, as long as its promise is as it was.
pub fn App.arrive(edit self, promise: Promise) {
  // Enter can't record a second arrival once one has been saved.
  claim if office.save returned _ { @dialog is :closed }

  (pair, typed) = (promise.pair, sheet.one_line(@typed))
  station = if typed.is_empty() { promise.send_to } else { typed }
  if @decide(:arrive(pair, station)) { return }
  if @current_promise() == promise and @can_take(:arrival, pair) { @dialog = @arriving(promise) }
}

pub fn App.reload(edit self) {
  followed = @subject_at(@selected)
  @notice = :done("Reloaded.")
  @office.refresh() catch trouble { @notice = :failed(trouble.message) }
  @update_rows(followed)
}

// Like `submit`, for any decision but an undo. The last rejection can't be undone after it.
pub fn App.decide(edit self, decision: Decision) -> Bool {
  @last_rejected = none
  @submit(decision)
}

// Returns whether it was saved, or may have been. It can be, even if the notice reports a failure.
fn App.submit(edit self, decision: Decision) -> Bool {
  claim (@notice is :done(_)) == Office.decide(_, decision) returned _
  claim if office.save returned _ { result }
  claim @dialog is :closed

  @dialog = :closed
  var is_saved = true
  {
    @office.decide(decision)
    @notice = :done(report_of(decision, @office.queue.decided))
  } catch e {
    (@notice, is_saved) = match e {
      Refused(refused) => (:failed(refused.reason), false)
      Trouble(trouble) => (:failed(trouble.message), false)
      Unfinished(unfinished) => (:failed(unfinished.message), true)
    }
  }

  @update_rows(:pair(decision.pair()))
  is_saved
}

// Other clerks and edits to the lists move rows about. The selection follows its subject, so that
// the next key isn't applied to another.
fn App.update_rows(edit self, followed: Subject?) {
  @rows = Rows(@office.queue, @query)
  @selected = min(@selected, max(@row_count(@tab) - 1, 0))
  for row in 0..@row_count(@tab) {
    if @subject_at(row) == followed { @selected = row }
  }
}
