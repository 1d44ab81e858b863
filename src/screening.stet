// Puts a message through the check on marked details, against every item and claim on the lists.
import ./marks
import ./matching { Matcher }

pub fn screened(lines: [Text], matcher: Matcher) -> List<Text> {
  marks.screen(lines, matcher.marked_details()).lines().map(line => "{line}")
}

// A message as it would be sent, and the lines that it would have to go without.
pub data Preview { message: List<Text>, left_out: List<Text> }

pub fn Preview.new(lines: [Text], matcher: Matcher) -> Preview {
  message = screened(lines, matcher)
  Preview { left_out: lines.filter(line => not message.has(line)), message }
}
