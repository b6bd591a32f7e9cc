// Reads the cells of a CSV file by their column names, with errors that give the line.
import csv
import printf
import ./clock { WrittenTime }

pub data BadLine { line: Int, message: Text }

// The header is kept here, since csv.named_reader would refuse a blank row of another width.
pub type Sheet { reader: csv.Reader, names: List<Text> }

pub fn Sheet.new(text: Str, columns: [Str]) -> Sheet {
  var reader = csv.reader(text, ',')
  has_header = next_filled_row(edit reader)
  line = if has_header { reader.line } else { 1 }
  names: List<Text> = if has_header {
    reader.row.map(name => name.trim().lower_ascii())
  } else {
    []
  }

  named = names.filter(name => not name.is_empty())
  if Set.of(named).size < named.size { fail unreadable(line, :duplicate_column) }
  for column in columns {
    if not names.any(name => name == column) {
      fail BadLine { line, message: "there's no column named {column}" }
    }
  }

  Sheet { reader, names }
}

// Skips rows whose cells are all blank, which spreadsheets write.
fn next_filled_row(edit reader: csv.Reader) -> Bool {
  loop {
    has_row = reader.next() catch e { fail unreadable(e.line, e.kind) }
    if not has_row { return false }
    if not reader.row.all(cell => cell.is_blank()) { return true }
  }
}

fn unreadable(line: Int, kind: csv.ErrorKind) -> BadLine {
  BadLine { line, message: "{kind.message()}" }
}

// Moves to the next row, or returns false if there is none.
pub fn Sheet.next(edit self) -> Bool {
  if not next_filled_row(edit @reader) { return false }
  if @reader.row.size != @names.size { fail unreadable(@line(), :wrong_cell_count) }
  true
}

pub fn Sheet.line(self) -> Int { @reader.line }

pub fn Sheet.error(self, message: Str) -> BadLine { BadLine { line: @line(), message } }

fn Sheet.position(self, column: Str) -> Size? { @names.find_where(name => name == column) }

pub fn Sheet.has(self, column: Str) -> Bool { @position(column) is not none }

// Returns a cell that's safe to print. It's empty if the file has no such column.
pub fn Sheet.text(self, column: Str) -> Text {
  position = @position(column) else return ""
  printf.replace_control_chars(@reader.row[position].trim())
}

pub fn Sheet.name(self, column: Str) -> Text {
  name = @text(column)
  if name.is_empty() { fail @error("the {column} is blank") }
  name
}

pub fn Sheet.is_yes(self, column: Str) -> Bool {
  match @text(column).lower_ascii() {
    "yes" => true
    "no" | "" => false
    else => fail @error("the {column} should be yes, no or blank")
  }
}

// Returns none for a blank cell.
pub fn Sheet.time(self, column: Str) -> WrittenTime? {
  cell = @text(column)
  if cell.is_empty() { return none }
  time = clock.parse(cell) else fail @error("the {column} \"{cell}\" isn't a time like 07:05:30")
  time
}
