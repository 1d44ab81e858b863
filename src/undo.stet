// Rejecting a pair, and the two things that `u` can mean: undo that, or put the chosen pair back.
part of app

// The clerk's last rejection, which is remembered until their next decision.
pub data Rejection {
  pair: Pair,
  // The question that the pair was held for, if it was held.
  question: Text?,
  // No key but `u` has been pressed since.
  is_fresh: Bool = true,
}

pub type Reversal = undo(Rejection) | put_back(Pair)

pub fn Reversal.help(self) -> Str {
  match self {
    :undo(_) => "undo"
    :put_back(_) => "put back"
  }
}

pub fn App.reject(edit self, offer: Offer) {
  pair = @office.queue.matcher.pair_of(offer)
  rejection = Rejection { pair, question: @office.queue.question_about(offer) }
  if @decide(:reject(pair)) { @last_rejected = rejection }
}

pub fn App.note_other_key(edit self) {
  if edit @last_rejected is some(rejection) { rejection.is_fresh = false }
}

// What `u` would do now. On the Held tab it could mean either, so there it undoes only the key
// before it.
pub fn App.reversal(self) -> Reversal? {
  if @last_rejected is some(rejection)
      and (@tab is :waiting or (@tab is :held and rejection.is_fresh))
      and @is_rejected(rejection.pair) {
    return :undo(rejection)
  }

  if @tab is not :held | :rejected { return none }
  :put_back(@office.queue.matcher.pair_of(try @current()))
}

// Another clerk may have put the pair back, and then there's nothing to undo.
fn App.is_rejected(self, pair: Pair) -> Bool {
  @office.queue.decided.set_aside.get(pair) is some(:rejected)
}

pub fn App.reverse(edit self, reversal: Reversal) {
  match reversal {
    :undo(rejection) => @undo(rejection)
    :put_back(pair) => _ = @decide(:put_back(pair))
  }
}

fn App.undo(edit self, rejection: Rejection) {
  claim before Office.decide(_, decision) {
    if rejection.question is some(question) {
      decision == :hold_again(rejection.pair, question)
    } else {
      decision == :put_back(rejection.pair)
    }
  }

  pair = rejection.pair
  _ = @submit(match rejection.question {
    some(question) => :hold_again(pair, question)
    none => :put_back(pair)
  })

  // One that's refused stays on offer, so that pressing `u` again can't put some other pair back.
  if not @is_rejected(pair) { @last_rejected = none }
}
