// Decides which reports are excused, and cuts a frame down to the objects that are scored.
import ./assignment { Option }
import ./matching { Matching }

pub data Marks {
  // One for each row.
  is_ignored: List<Bool>,
  // One for each column.
  is_optional: List<Bool>,
}

// What's left of a frame without its ignored references and excused reports.
pub data Scored {
  // The whole frame's rows and columns that are left, in order.
  rows: List<Size>,
  columns: List<Size>,
  // In these, a row or a column is an index in those two lists.
  options: List<List<Option>>,
  matching: Matching,
}

// Whether each object's id is among the marked ones.
pub fn flags<Id: Key + Copy, Value>(objects: [(Id, Value)], marked: [Id]) -> List<Bool> {
  ids = Set.of(marked)
  objects.map(object => ids.has(object.0))
}

pub fn Marks.is_excused(self, assigned: Matching, column: Size) -> Bool {
  if assigned.row_of[column] is some(row) { @is_ignored[row] } else { @is_optional[column] }
}

// The pairs that are left stay as they were assigned. Assigning them again could settle a tie
// another way, and make a phantom of an optional report.
pub fn Marks.leave_out(self, options: [List<Option>], assigned: Matching) -> Scored {
  var rows = List<Size>()
  for row, is_ignored in @is_ignored {
    if not is_ignored { rows.push(row) }
  }

  var columns = List<Size>(), new_columns: List<Size?> = List.filled(assigned.row_of.size, none)
  for column in 0..assigned.row_of.size {
    if @is_excused(assigned, column) { continue }
    new_columns[column] = columns.size
    columns.push(column)
  }

  var matching = Matching.new(rows.size, columns.size)
  for new_row, row in rows {
    column = assigned.column_of[row] else continue
    matching.pair(new_row, new_columns[column] else panic("a match isn't excused"))
  }

  Scored { rows, columns, options: rows.map(row => renumber(options[row], new_columns)), matching }
}

// The options whose columns are left, under their new numbers.
fn renumber(nearby: [Option], new_columns: [Size?]) -> List<Option> {
  var left = List<Option>()
  for option in nearby {
    if new_columns[option.column] is some(column) { left.push(Option { ..option, column }) }
  }

  left
}
