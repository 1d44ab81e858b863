// Confirms one of the sample's pairs in the built program, and looks for it again after a restart.
//
// Keep this to a few keys. Test whole screens with a ui.Session.
import io
import ./clerk { Clerk }

const sample = embed "../sample/"

fn main() {
  io.make_folders("office")
  for (name, contents) in sample { io.save("office/{name}", contents) }
  var first = Clerk.start()
  first.press("", "duck head")
  first.press("cy", "See outbox/0001-slip.txt.")
  first.quit()
  slip = io.read_text("office/outbox/0001-slip.txt")
  if not slip.contains("To:    Elver") { panic("the slip is {slip}") }

  var second = Clerk.start()
  second.press("", "Promised (1)")
  second.quit()
}
