// Reads the CSV files that staff keep, and says which line is wrong when one can't be used.
import csv
import unicode

pub data Problem { line: Int, message: Text }

pub Problem is Shown {
  fn text(self) -> Text { "line {@line}: {@message}" }
}

// One row, whose cells are found by their column's name and have no space around them.
pub type Row { pub readonly line: Int, cells: Map<Text, Text> }

// Returns the rows that aren't blank. The header has to have every one of `columns`, so that a
// misspelled heading can't pass for a column of empty cells.
pub fn rows(text: Str, columns: [Str]) -> List<Row> {
  read_rows(text, columns) catch csv.ParseError(e) {
    fail Problem { line: e.line, message: "{e.kind.message()}" }
  }
}

fn read_rows(text: Str, columns: [Str]) -> List<Row> {
  var reader = csv.named_reader(text, ','), found = List<Row>()
  reader.rename_columns(name => unicode.name_key(name))
  for column in columns {
    if not reader.names.has(column) {
      fail Problem { line: 1, message: "there's no column named \"{column}\"" }
    }
  }

  while reader.next() {
    if reader.row.all(cell => unicode.trim(cell).is_empty()) { continue }
    var cells = Map<Text, Text>()
    for column in columns {
      cells[column] = unicode.trim(reader.get(column) else panic("the header was checked"))
    }

    found.push(Row { line: reader.line, cells })
  }

  found
}

pub fn Row.problem(self, message: Str) -> Problem { Problem { line: @line, message } }

// The cell as one line of text, which may be empty.
pub fn Row.optional(self, column: Str) -> Text { one_line(@cell(column)) }

pub fn Row.required(self, column: Str) -> Text {
  text = @optional(column)
  if text.is_empty() { fail @problem("\"{column}\" is empty") }
  text
}

// The parts of a cell that semicolons or line breaks separate.
pub fn Row.parts(self, column: Str) -> List<Text> {
  unicode
    .split_where(@cell(column), c => c is ';' | '\n')
    .map(part => one_line(part))
    .filter(part => not part.is_empty())
}

fn Row.cell(self, column: Str) -> Str {
  @cells.get(column) else panic("the column was passed to `rows`")
}

// Replaces each run of spaces and control characters with one space.
pub fn one_line(text: Str) -> Text {
  unicode
    .split_where(text, c => c.is_space() or unicode.category(c) is :control)
    .filter(word => not word.is_empty())
    .join(" ")
}

test "headings can be in any order and case, and blank rows are skipped" {
  found = rows("Kind ,notes,ID\n hat ,x,1\n,,\n\"red;\n wool\nbobble \",y,2\n", ["id", "kind"])
  expect found.map(row => (row.line, row.optional("id"))) == [(2, "1"), (4, "2")]
  expect found[0].required("kind") == "hat"
  expect found[1].parts("kind") == ["red", "wool", "bobble"]
}

test "a missing column, a short row and an empty cell are reported with their lines" {
  expect rows("id,prof\n", ["id", "proof"]) fails Problem { line: 1, .. }
  expect rows("id,kind\n1,hat\n2\n", ["id"]) fails Problem { line: 3, .. }
  expect rows("id,kind\n1,\n", ["kind"])[0].required("kind") fails Problem { line: 2, .. }
}

expect one_line(" a\x1b[2J\tb\r\n") == "a [2J b"
