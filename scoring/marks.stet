// The rules for marks: which reports are excused, and how a frame is trimmed to the objects that
// are scored. The public call that applies them is in marked_frame.stet.
import ./frame { Frame }
import ./matching { Matching }
import ./problem { Option }

pub data Marks {
  // One for each row.
  is_ignored: List<Bool>,
  // One for each column.
  is_optional: List<Bool>,
}

// What's left of a frame without its ignored references and excused reports.
pub data Trimmed {
  // The whole frame's rows and columns that are left, in order.
  rows: List<Size>,
  columns: List<Size>,
  // In these, a row or a column is an index in those two lists.
  frame: Frame,
  matching: Matching,
}

// Whether each object's id is among the marked ones.
pub fn flags<Id: Key + Copy, Value>(objects: [(Id, Value)], marked: [Id]) -> List<Bool> {
  claim result.size == objects.size
  claim every index, object in objects { result[index] == marked.has(object.0) }

  ids = Set.of(marked)
  objects.map(object => ids.has(object.0))
}

pub fn Marks.is_excused(self, assigned: Matching, column: Size) -> Bool {
  if assigned.row_of[column] is some(row) { @is_ignored[row] } else { @is_optional[column] }
}

// The pairs that are left stay as they were assigned. Assigning them again could settle a tie
// another way, and make a phantom of an optional report.
pub fn Marks.leave_out(self, frame: Frame, assigned: Matching) -> Trimmed {
  claim if @fits(assigned) { @leaves(result, frame, assigned) }

  var rows = List<Size>()
  for row, is_ignored in @is_ignored {
    invariant is_rising(rows) and every kept in rows { kept < row and not @is_ignored[kept] }
    invariant every done in 0..row { @is_ignored[done] or rows.has(done) }
    invariant rows.size + @is_ignored[..row].count(flag => flag) == row

    if not is_ignored { rows.push(row) }
  }

  var columns = List<Size>(), new_columns: List<Size?> = List.filled(assigned.row_of.size, none)
  for column in 0..assigned.row_of.size {
    invariant is_rising(columns) and new_columns.size == assigned.row_of.size
    invariant every index, kept in columns { kept < column and new_columns[kept] == index }
    invariant every other, number in new_columns {
      if number is some(index) {
        index < columns.size and columns[index] == other and not @excuses(assigned, other)
      } else {
        other >= column or @excuses(assigned, other)
      }
    }

    invariant columns.size + @excuses_among(assigned, column) == column

    if @is_excused(assigned, column) { continue }
    new_columns[column] = columns.size
    columns.push(column)
  }

  var matching = Matching.new(rows.size, columns.size)
  for new_row, row in rows {
    invariant matching.has_shape(rows.size, columns.size)
    invariant every other, partner in matching.column_of {
      if other < new_row and assigned.column_of[rows[other]] is some(column) {
        partner is some(index) and columns[index] == column
      } else {
        partner is none
      }
    }

    column = assigned.column_of[row] else continue
    matching.pair(new_row, new_columns[column] else panic("a match isn't excused"))
  }

  rest = Frame {
    references: rows.map(row => frame.references[row]),
    reports: columns.map(column => frame.reports[column]),
    options: rows.map(row => renumber(frame.options[row], new_columns)),
    ignored: frame.references.size - rows.size,
    excused: frame.reports.size - columns.size,
  }

  Trimmed { rows, columns, frame: rest, matching }
}

// The options whose columns are left, under their new numbers.
fn renumber(nearby: [Option], new_columns: [Size?]) -> List<Option> {
  claim every kept in result {
    any option in nearby {
      new_columns.get(option.column) is some(some(column))
        and column == kept.column
        and identical(option.cost, kept.cost)
    }
  }

  claim every option in nearby {
    if new_columns.get(option.column) is some(some(column)) {
      any kept in result { column == kept.column and identical(option.cost, kept.cost) }
    }
  }

  var left = List<Option>()
  for option in nearby {
    if new_columns[option.column] is some(column) { left.push(Option { ..option, column }) }
  }

  left
}

pub spec fn Marks.fits(self, assigned: Matching) -> Bool {
  assigned.has_shape(@is_ignored.size, @is_optional.size)
}

pub spec fn Marks.excuses(self, assigned: Matching, column: Int) -> Bool {
  if assigned.row_of.get(column) is some(some(row)) {
    @is_ignored.get(row) == true
  } else {
    @is_optional.get(column) == true
  }
}

// How many of the first columns are excused.
pub spec fn Marks.excuses_among(self, assigned: Matching, columns: Int) -> Int {
  range_list(0, columns).count(column => @excuses(assigned, column))
}

// How many of the first columns went to an ignored row.
pub spec fn Marks.taken_among(self, assigned: Matching, columns: Int) -> Int {
  range_list(0, columns)
    .count(column => @excuses(assigned, column) and assigned.row_of.get(column) is some(some(_)))
}

// Whether `trimmed` is the frame without its ignored rows and excused columns.
pub spec fn Marks.leaves(self, trimmed: Trimmed, frame: Frame, assigned: Matching) -> Bool {
  @leaves_rows(trimmed.rows)
    and @leaves_columns(trimmed.columns, assigned)
    and trimmed.has_pairs_of(assigned)
    and trimmed.has_tracks_of(frame)
    and trimmed.has_options_of(frame.options)
}

pub spec fn Marks.leaves_rows(self, rows: [Size]) -> Bool {
  is_rising(rows)
    and rows.size + @is_ignored.count(flag => flag) == @is_ignored.size
    and (every row in rows { row < @is_ignored.size and not @is_ignored[row] })
    and every row, is_ignored in @is_ignored {
      is_ignored or any kept in rows { kept == row }
    }
}

pub spec fn Marks.leaves_columns(self, columns: [Size], assigned: Matching) -> Bool {
  is_rising(columns)
    and columns.size + @excuses_among(assigned, @is_optional.size) == @is_optional.size
    and (every column in columns {
      column < @is_optional.size and not @excuses(assigned, column)
    })
    and every column in 0..@is_optional.size {
      @excuses(assigned, column) or any kept in columns { kept == column }
    }
}

pub spec fn Trimmed.has_pairs_of(self, assigned: Matching) -> Bool {
  @matching.has_shape(@rows.size, @columns.size)
    and (every new_row, row in @rows {
      if @matching.column_of[new_row] is some(index) {
        assigned.has_pair(row, @columns[index])
      } else {
        assigned.column_of.get(row) is some(none)
      }
    })
    and every index, column in @columns {
      (@matching.row_of[index] is none) == (assigned.row_of.get(column) is some(none))
    }
}

pub spec fn Trimmed.has_tracks_of(self, frame: Frame) -> Bool {
  @frame.references.size == @rows.size
    and @frame.reports.size == @columns.size
    and @frame.ignored == frame.references.size - @rows.size
    and @frame.excused == frame.reports.size - @columns.size
    and (every new_row, row in @rows { frame.references.get(row) == @frame.references[new_row] })
    and every index, column in @columns { frame.reports.get(column) == @frame.reports[index] }
}

pub spec fn Trimmed.has_options_of(self, options: [List<Option>]) -> Bool {
  @frame.options.size == @rows.size and every new_row, row in @rows {
    row < options.size
      and (every kept in @frame.options[new_row] {
        any option in options[row] { @renumbers(option, kept) }
      })
      and every option in options[row] {
        if @columns.has(option.column) {
          any kept in @frame.options[new_row] { @renumbers(option, kept) }
        }
      }
  }
}

pub spec fn Trimmed.renumbers(self, option: Option, kept: Option) -> Bool {
  kept.column < @columns.size
    and @columns[kept.column] == option.column
    and identical(option.cost, kept.cost)
}

pub spec fn is_rising(indexes: [Size]) -> Bool {
  every later in 0..indexes.size {
    every earlier in 0..later { indexes[earlier] < indexes[later] }
  }
}
