// Reads the cells of a CSV file by their column names, with errors that give the line.
import csv
import printf
import ./clock { WrittenTime }

pub data BadLine { line: Int, message: Text }

pub type Sheet { reader: csv.Reader }

pub fn Sheet.new(text: Str, columns: [Str]) -> Sheet {
  var reader = csv.named_reader(text, ',') catch e { fail unreadable(e) }
  reader.rename_columns(name => name.trim().lower_ascii()) catch e { fail unreadable(e) }
  for column in columns {
    if not reader.names.any(name => name == column) {
      fail BadLine { line: 1, message: "there's no column named {column}" }
    }
  }

  Sheet { reader }
}

fn unreadable(error: csv.ParseError) -> BadLine {
  BadLine { line: error.line, message: "{error.kind.message()}" }
}

// Moves to the next row, or returns false if there is none.
pub fn Sheet.next(edit self) -> Bool {
  @reader.next() catch e { fail unreadable(e) }
}

pub fn Sheet.line(self) -> Int { @reader.line }

pub fn Sheet.error(self, message: Str) -> BadLine { BadLine { line: @line(), message } }

pub fn Sheet.has(self, column: Str) -> Bool { @reader.get(column) is not none }

// Returns a cell that's safe to print. It's empty if the file has no such column.
pub fn Sheet.text(self, column: Str) -> Text {
  printf.replace_control_chars((@reader.get(column) else "").trim())
}

pub fn Sheet.name(self, column: Str) -> Text {
  name = @text(column)
  if name.is_empty() { fail @error("the {column} is blank") }
  name
}

pub fn Sheet.is_yes(self, column: Str) -> Bool {
  match @text(column).lower_ascii() {
    "yes" => true
    "no" | "" => false
    else => fail @error("the {column} should be yes, no or blank")
  }
}

// Returns none for a blank cell.
pub fn Sheet.time(self, column: Str) -> WrittenTime? {
  cell = @text(column)
  if cell.is_empty() { return none }
  time = clock.parse(cell) else fail @error("the {column} \"{cell}\" isn't a time like 07:05:30")
  time
}
