// Reads the CSV files that the command is given, and says where one is wrong.
import csv

pub data BadLine { line: Int, problem: Text }

// One row, whose cells are found by their column's name.
pub type Row { pub readonly line: Int, names: [Text], cells: [Text] }

// Passes on each row of a file whose header has each of `columns` once, in any order, and maybe
// others. Those may share a name, which `csv.named_reader` would refuse. It stops at the first
// row that has a mistake, unless it `names_last_mistake`.
pub fn each_row(
  text: Str,
  columns: [Str],
  names_last_mistake: Bool = false,
  handle: fn(Row) fails BadLine,
) {
  {
    var reader = csv.reader(text, ',')
    names = if reader.next() { reader.row.map(name => name.trim().lower_ascii()) } else { [] }
    for column in columns {
      count = names.count(name => name == column)
      if count != 1 {
        how_many = if count == 0 { "no" } else { "more than one" }
        fail BadLine { line: 1, problem: "the header has {how_many} column named {column}" }
      }
    }

    var mistake: BadLine? = none
    while reader.next() {
      row = Row { line: reader.line, names, cells: reader.row }
      if row.cells.size != names.size {
        mistake = row.bad("the row doesn't have one cell for each column in the header")
      } else {
        handle(row) catch bad { mistake = bad }
      }

      if mistake is not none and not names_last_mistake { break }
    }

    if mistake is some(bad) { fail bad }
  } catch csv.ParseError(e) {
    fail BadLine { line: e.line, problem: "{e.kind.message()}" }
  }
}

// Fails if the last row under the header has no line ending. This takes bytes, and comes before
// `each_row`, since a cut can leave half a character, an open quote or too few cells.
pub fn check_ending(contents: [u8]) {
  (above, some(last_line)) = contents.cut_last('\n') else return
  if last_line.is_empty() { return }

  // Unless the lines above hold the whole header, this is its end, or `each_row` will refuse it.
  text = contents[..above.size + 1].utf8_lossy()
  var reader = csv.reader(text, ',')
  is_under_header = reader.next() catch _ { false }
  if is_under_header {
    fail BadLine {
      line: text.count("\n") + 1,
      problem: "the last row has no line ending, so the export may be cut short. "
        + "If it's whole, add the ending",
    }
  }
}

pub fn Row.bad(self, problem: Str) -> BadLine { BadLine { line: @line, problem } }

// Cells end up on a terminal and in mail, so none may hold a control character.
pub fn Row.cell(self, column: Str) -> Text {
  at = @names.find_where(name => name == column) else panic("each_row has checked the header")
  cell = @cells[at].trim()
  if cell.chars.any(char => char.is_unsafe_to_print()) {
    fail @bad("the {column} has a control character in it")
  }

  cell
}

pub fn Row.filled_cell(self, column: Str) -> Text {
  cell = @cell(column)
  if cell.is_empty() { fail @bad("the {column} is missing") }
  cell
}
