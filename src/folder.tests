// Reads and edits the folder "office" as staff do, for other tests.
import io

// The names of the papers, in order. A save that's cut short can leave a hidden file beside them.
pub fn outbox() -> List<Text> {
  names = io.list_names("office/outbox") catch io.Error { reason: :missing, .. } { return [] }
  names.filter(name => not name.starts_with("."))
}

pub fn paper(name: Str) -> Text { io.read_text("office/outbox/{name}") }

pub fn edit_list(name: Str, from: Str, to: Str) {
  io.save("office/{name}", io.read_text("office/{name}").replace(from, to))
}

pub fn add_row(name: Str, row: Str) {
  io.save("office/{name}", "{io.read_text("office/{name}")}{row}\n")
}

pub fn remove_row(name: Str, id: Str) {
  rows = io.read_text("office/{name}")
  io.save("office/{name}", rows.lines().filter(row => not row.starts_with("{id},")).join("\n"))
}
