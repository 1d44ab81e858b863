// What a clerk may type, for the tests that generate a clerk's work.

pub table Stroke | keys: Str                   | is_errand: Bool {
  next           | "\x1b[B"                    | false
  last           | "\x1b[F"                    | false
  next_tab       | "\x1b[C"                    | false
  queue          | "1"                         | false
  promised       | "4"                         | false
  unmatched      | "5"                         | false
  open_confirm   | "c"                         | false
  confirm        | "cy"                        | false
  open_counter   | "4g"                        | false
  reject         | "r"                         | false
  put_back       | "u"                         | false
  open_question  | "h"                         | false
  ask            | "hWhich coach?\r"           | false
  give_away      | "hTwo JARS of marmalade?\r" | false
  find           | "/i2\r"                     | false
  enter          | "\r"                        | false
  escape         | "\x1b"                      | false
  promise        | "1cy"                       | true
  arrive         | "4a\r"                      | true
  stray          | "4aDunmere\r"               | true
  misspell       | "4aElvar\r"                 | true
  hand_over      | "4gy"                       | true
  turn_away      | "4gx"                       | true
  withdraw       | "4wy"                       | true
  reconsider     | "3u"                        | true
  reload         | "l"                         | true
}

// An errand does the same from any tab, so a few of them can take one promise a long way.
pub type Errand = Stroke where it.is_errand

pub type Work = List<Stroke> where it.size <= 10
