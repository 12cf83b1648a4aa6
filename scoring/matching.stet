// A one-to-one pairing of rows with columns, both numbered from 0. Throughout the package, rows
// stand for references and columns for reports.

pub type Matching {
  pub readonly column_of: List<Size?>,
  pub readonly row_of: List<Size?>,
  pub readonly size: Size,
}
  // The two lists mirror each other, so nothing can be paired twice.
  claim every row, partner in @column_of {
    if partner is some(column) { column < @row_of.size and @row_of[column] == row }
  }

  claim every column, partner in @row_of {
    if partner is some(row) { row < @column_of.size and @column_of[row] == column }
  }

  claim @size == @column_of.count(partner => partner is not none)
  claim @size == @row_of.count(partner => partner is not none)

pub fn Matching.new(rows: Size, columns: Size) -> Matching {
  claim result.has_shape(rows, columns)
  claim every partner in result.column_of { partner is none }

  Matching { column_of: List.filled(rows, none), row_of: List.filled(columns, none), size: 0 }
}

// Adds unpaired rows and columns until there are at least this many.
pub fn Matching.grow_to(edit self, rows: Size, columns: Size) {
  claim @has_shape(max(rows, old @column_of.size), max(columns, old @row_of.size))
  claim every row: Size {
    every column: Size { @has_pair(row, column) == (old self).has_pair(row, column) }
  }

  @column_of.grow_to(rows, none)
  @row_of.grow_to(columns, none)
}

// Pairs a row with a column. A former partner of either is left unpaired.
pub fn Matching.pair(edit self, row: Size, column: Size) {
  require row < @column_of.size, column < @row_of.size

  claim @has_shape(old @column_of.size, old @row_of.size)
  claim every other, before in old @column_of {
    @column_of[other]
      == if other == row { some(column) } else if before == column { none } else { before }
  }

  if @column_of[row] is some(former) {
    @row_of[former] = none
    @column_of[row] = none
    @size -= 1
  }

  if @row_of[column] is some(former) {
    @column_of[former] = none
    @row_of[column] = none
    @size -= 1
  }

  @column_of[row] = column
  @row_of[column] = row
  @size += 1
}

pub spec fn Matching.has_shape(self, rows: Int, columns: Int) -> Bool {
  @column_of.size == rows and @row_of.size == columns
}

pub spec fn Matching.has_pair(self, row: Int, column: Int) -> Bool {
  0 <= row < @column_of.size and @column_of[row] is some(partner) and partner == column
}

// The rows that have a partner.
pub spec fn paired_rows(partners: [Size?]) -> [Int] {
  claim result.size == partners.count(partner => partner is not none)
  claim every row, partner in partners { partner is none or result.has(row) }

  last = partners.last() else return []
  before = paired_rows(partners[..partners.size - 1])
  if last is none { before } else { before + [partners.size - 1] }
}
