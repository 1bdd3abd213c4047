// Reads numbers from the named columns of a CSV file.
import csv

// A mistake in one of the technician's files.
pub data BadLine { line: Int, problem: Text }

pub type Finite = F64 where it.is_finite()

// `header` has the names of the columns as they were written.
pub type Sheet { reader: csv.Reader, pub readonly header: List<Text> }

fn bad_csv(error: csv.ParseError) -> BadLine {
  BadLine { line: error.line, problem: "{error.kind.message()}" }
}

// Reads the header, which has to name each of `columns`, in any order and any case.
pub fn Sheet.new(text: Str, columns: [Str]) -> Sheet {
  var reader = csv.named_reader(text, ',') catch e { fail bad_csv(e) }
  header = copy reader.names
  reader.rename_columns(name => name.trim().lower_ascii()) catch e { fail bad_csv(e) }

  sheet = Sheet { reader, header }
  missing = columns.filter(column => not sheet.has_column(column))
  if not missing.is_empty() {
    fail BadLine { line: sheet.line(), problem: "the header lacks {missing.join(", ")}" }
  }

  sheet
}

// Moves to the next row, or returns false if there's none.
pub fn Sheet.next(edit self) -> Bool {
  @reader.next() catch e { fail bad_csv(e) }
}

pub fn Sheet.line(self) -> Int { @reader.line }

pub fn Sheet.cells(self) -> [Text] { @reader.row }

pub fn Sheet.has_column(self, column: Str) -> Bool { @reader.names.any(name => name == column) }

pub fn Sheet.number(self, column: Str) -> Finite {
  cell = @reader.get(column) else panic("the column was named when the sheet was opened")
  if cell.trim().to_float() is some(number) and Finite.of(number) is some(finite) { return finite }
  fail BadLine { line: @line(), problem: "{column} has to be a number, but is \"{cell}\"" }
}
