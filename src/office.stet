// The office's folder, which holds the three lists.
import io
import ./lists
import ./matching { Matcher }
import ./sheet
import ./workings

// Why the folder can't be used, in words for the clerk.
pub data Trouble { message: Text }

pub fn open(folder: Path) -> Matcher {
  items = lists.parse_items(read(folder, "items.csv")) catch sheet.Problem(problem) {
    fail trouble_in("items.csv", problem)
  }

  claims = lists.parse_claims(read(folder, "claims.csv")) catch sheet.Problem(problem) {
    fail trouble_in("claims.csv", problem)
  }

  day = workings.parse(read(folder, "workings.csv")) catch sheet.Problem(problem) {
    fail trouble_in("workings.csv", problem)
  }

  Matcher(items, claims, day)
}

fn read(folder: Path, name: Str) -> Text {
  io.read_text("{folder}/{name}") catch e { fail Trouble { message: "{e.unquoted()}" } }
}

fn trouble_in(name: Str, problem: sheet.Problem) -> Trouble {
  Trouble { message: "{name}, {problem}" }
}
