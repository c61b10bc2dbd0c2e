// Reads a CSV file a row at a time, and finds a row's values by their columns' names.
import csv
import ../clock
import ../names { BadName, Numbering, has_no_ditto, looks_blank, names_stop, only_adds }
import ../timetable { Stop, Time }
import ./bad_line { BadLine, Problem }

// A file's cells, as the csv library's specification finds them. Row 0 is the header.
pub spec fn sheet_of(text: [u8]) -> List<List<List<u8>>> {
  opaque
  csv.table_of(csv.without_bom(text, true), ',')
}

// No cell of these rows has a line break, so none has swallowed a line of the file.
pub spec fn are_single_lines(rows: [List<List<u8>>]) -> Bool {
  every cells in rows {
    every cell in cells { not cell.has('\n') and not cell.has('\r') }
  }
}

// What a row has in the column with this name. Spaces around either one don't count.
pub spec fn value_at(text: [u8], row: Int, column: [u8]) -> [u8] {
  opaque
  header = sheet_of(text).first() else return []
  cells = sheet_of(text).get(row) else return []
  at = header.find_where(name => name.trim() == column) else return []
  (cells.get(at) else []).trim()
}

// A file that's read a row at a time. `number` is the current row of its sheet.
// It keeps the columns' names itself, as csv.named_reader refuses two whose names are just a space.
pub type Rows {
  reader: csv.Reader,
  names: List<Text>,
  pub readonly text: ProofOnly<List<u8>>,
  pub readonly number: Size,
}
  claim @reader.separator_byte() == ',' and not @reader.is_exact()
  claim @number < sheet_of(@text).size
  claim has_cells(@names, sheet_of(@text)[0].map(name => name.trim()))
  claim if not @reader.has_failed() {
    csv.table_of(@reader.remaining(), ',') == sheet_of(@text)[@number + 1..]
      and (@number == 0 or has_cells(@reader.row, sheet_of(@text)[@number]))
  }

spec fn has_cells(row: [Text], cells: [List<u8>]) -> Bool {
  row.size == cells.size and every at in 0..row.size { row[at] == cells[at] }
}

pub fn Rows.open(text: Str, columns: [Str]) -> Rows {
  require columns.size > 0
  claim if succeeds { result.text == text and result.number == 0 }
  claim if succeeds { are_single_lines(sheet_of(text)[..1]) }

  var reader = csv.reader(text, ',')
  _ = reader.next() catch e { fail not_csv(e) }
  if has_line_break(reader.row) { fail BadLine { line: reader.line, problem: :line_break } }

  names: List<Text> = reader.row.map(name => name.trim())
  named = names.filter(name => not name.is_empty())
  if Set.of(named).size < named.size {
    fail BadLine { line: reader.line, problem: :not_csv(:duplicate_column) }
  }

  for column in columns {
    if not names.has(column) {
      fail BadLine { line: reader.line, problem: :no_column(column) }
    }
  }

  prove names.has(columns[0])
  reader.max_cells = names.size
  Rows { reader, names, text: proof_only(text.bytes), number: 0 }
}

// Returns false if there are no more rows.
pub fn Rows.next(edit self) -> Bool {
  claim @text == old @text
  claim if succeeds {
    @number == old @number + Int(result) and not @reader.has_failed()
  }

  claim if succeeds and result { are_single_lines([sheet_of(@text)[@number]]) }
  claim if succeeds and not result { sheet_of(@text).size == @number + 1 }

  has_row = @reader.next() catch e { fail not_csv(e) }
  if has_row {
    @number += 1
    if has_line_break(@reader.row) { fail @refusal(:line_break) }
    if @reader.row.size != @names.size { fail @refusal(:not_csv(:wrong_cell_count)) }
  }

  has_row
}

// CSV makes one cell of all that's between two stray quotes, such as ditto marks, so rows would be
// lost. Nothing can always tell that from a long note.
fn has_line_break(cells: [Text]) -> Bool { cells.any(cell => cell.has('\n') or cell.has('\r')) }

fn not_csv(error: csv.ParseError) -> BadLine {
  // The only limit on a row's cells is the header's width.
  kind: csv.ErrorKind = if error.kind is :too_many_cells { :wrong_cell_count } else { error.kind }
  BadLine { line: error.line, problem: :not_csv(kind) }
}

pub fn Rows.refusal(self, take problem: Problem) -> BadLine {
  BadLine { line: @reader.line, problem }
}

pub fn Rows.name_refusal(self, column: Str, take reason: BadName) -> BadLine {
  @refusal(match reason {
    :blank => :blank(column)
    :ditto => :ditto(column)
    :lookalike => :lookalike(column)
    :two_spellings(first, second) => :two_spellings(first, second)
  })
}

fn Rows.value(self, column: Str) -> Str {
  proved require @number > 0 and not @reader.has_failed()
  claim result == value_at(@text, @number, column)

  at = @names.find(column) else panic("Rows.open has checked the columns")
  @reader.row[at].trim()
}

// The value in this column, which can't be blank.
pub fn Rows.cell(self, column: Str) -> Text {
  proved require @number > 0 and not @reader.has_failed()
  claim if succeeds { result == value_at(@text, @number, column) }

  text = @value(column)
  if looks_blank(text) { fail @refusal(:blank(column)) }
  text
}

pub fn Rows.stop_cell(self, column: Str, edit stops: Numbering) -> Stop {
  proved require @number > 0 and not @reader.has_failed()
  claim if succeeds {
    names_stop(stops.names, result, value_at(@text, @number, column))
      and has_no_ditto([stops.names[result]])
  }

  claim if succeeds { only_adds(old stops.names, stops.names, result) }

  stops.number_stop(@value(column)) catch e { fail @name_refusal(column, e) }
}

pub fn Rows.time_cell(self, column: Str) -> Time {
  proved require @number > 0 and not @reader.has_failed()
  claim if succeeds { clock.spells(value_at(@text, @number, column), result) }

  clock.parse(@cell(column)) else fail @refusal(:not_a_time(column))
}
