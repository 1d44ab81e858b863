// Follows README.md's example in the built program, and looks for its promise after a restart.
//
// Keep this to a few keys. Test whole screens with a ui.Session.
import io
import ./clerk { Clerk }

const sample = embed "../sample/"

const forwarding_slip = """
  FORWARDING SLIP 1
  From:  Carne
  To:    Elver
  Item:  I6, rucksack, blue, yellow zips
         Found 5 Jan 10:45 on 2F14
  Claim: C3, Ruth Lindqvist, ruth@example.org

  """

fn check_paper(name: Str, expected: Str) {
  paper = io.read_text("office/outbox/{name}")
  if paper != expected { panic("{name} is {paper}") }
}

fn main() {
  io.make_folders("office")
  for (name, contents) in sample { io.save("office/{name}", contents) }
  var first = Clerk.start()
  first.press("", "duck head")
  first.press("cy", "See outbox/0001-slip.txt.")
  first.press("4", "In transit")
  first.press("a\r", "Item I6 is ready at Elver.")
  first.press("g", "library book on moths")
  first.press("y", "Collected")
  first.quit()
  check_paper("0001-slip.txt", forwarding_slip)
  check_paper("0003-slip.txt", "HANDED OVER\nItem I6 for claim C3, at Elver.\nSigned:\n")

  var second = Clerk.start()
  second.press("4", "Carne → Elver")
  second.press("", "Collected")
  second.quit()
}
