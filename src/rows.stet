// Reads the CSV files that the command is given, and says where one is wrong.
import csv

pub data BadLine { line: Int, problem: Text }

// One row, whose cells are found by their column's name.
pub type Row { pub readonly line: Int, reader: read csv.Reader }

// Passes on each row of a file whose header has all of `columns`, in any order, and maybe others.
pub fn each_row(text: Str, columns: [Str], handle: fn(Row) fails BadLine) {
  {
    var reader = csv.named_reader(text, ',')
    reader.rename_columns(name => name.trim().lower_ascii())
    for column in columns {
      if not reader.names.any(name => name == column) {
        fail BadLine { line: 1, problem: "the header has no column named {column}" }
      }
    }

    while reader.next() { handle(Row { line: reader.line, reader }) }
  } catch csv.ParseError(e) {
    fail BadLine { line: e.line, problem: "{e.kind.message()}" }
  }
}

pub fn Row.bad(self, problem: Str) -> BadLine { BadLine { line: @line, problem } }

// Cells end up on a terminal and in mail, so none may hold a control character.
pub fn Row.cell(self, column: Str) -> Text {
  cell = (@reader.get(column) else panic("each_row has checked the header")).trim()
  if cell.chars.any(char => char.is_unsafe_to_print()) {
    fail @bad("the {column} has a control character in it")
  }

  cell
}

pub fn Row.filled_cell(self, column: Str) -> Text {
  cell = @cell(column)
  if cell.is_empty() { fail @bad("the {column} is missing") }
  cell
}
