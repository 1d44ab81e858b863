// The state of the interface, and what the clerk can do to it. There are no ports here.
import ./matching { Matcher, Offer }

pub type Dialog = closed | details

pub data App { matcher: Matcher, offers: List<Offer>, selected: Size = 0, dialog: Dialog = :closed }

pub fn App.new(take matcher: Matcher) -> App { App { offers: matcher.offers(), matcher } }

pub fn App.current(self) -> Offer? { @offers.get(@selected) }
