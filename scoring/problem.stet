// States an assignment problem: the pairs that are allowed, their costs, and what an answer has to
// achieve. assignment.stet solves one.
import ./matching { Matching }

// A column that a row may have. The cost has to be finite.
pub data Option { column: Size, cost: F64 }

pub type Goal =
  // Pair as many rows as possible, and among the ways to do that, have the least total cost. No
  // cost may be negative.
  | most_pairs
  // Have the least total cost, with any number of pairs. Only a negative cost is worth pairing.
  | least_cost

// The cost of a pair that's known to be allowed.
pub fn cost_of(row_options: [Option], column: Size) -> F64 {
  row_options.first_where(option => option.column == column)?.cost
    else panic("a row is only paired with one of its options")
}

pub spec fn offers(row_options: [Option], column: Int) -> Bool {
  any option in row_options { option.column == column }
}

// Whether every row that has a column has one of its own options.
pub spec fn is_allowed(matching: Matching, options: [List<Option>]) -> Bool {
  matching.column_of.size == options.size and every row, partner in matching.column_of {
    if partner is some(column) { offers(options[row], column) }
  }
}

// Whether no row that's left out has an option that's free.
pub spec fn is_maximal(matching: Matching, options: [List<Option>]) -> Bool {
  every row, partner in matching.column_of {
    every column, holder in matching.row_of {
      if partner is none and holder is none {
        options.get(row) is some(row_options) and not offers(row_options, column)
      }
    }
  }
}

// Whether no row and no column is in two of these pairs, and each is one of the options.
pub spec fn is_choice(pairs: [(Size, Size)], options: [List<Option>], columns: Int) -> Bool {
  is_one_to_one(pairs) and every pair in pairs {
    pair.0 < options.size and pair.1 < columns and offers(options[pair.0], pair.1)
  }
}

pub spec fn is_one_to_one(pairs: [(Size, Size)]) -> Bool {
  every later in 0..pairs.size {
    every earlier in 0..later {
      pairs[earlier].0 != pairs[later].0 and pairs[earlier].1 != pairs[later].1
    }
  }
}

// Whether no choice among the options has more pairs.
pub spec fn is_largest(matching: Matching, options: [List<Option>]) -> Bool {
  every pairs: List<(Size, Size)> {
    if is_choice(pairs, options, matching.row_of.size) { pairs.size <= matching.size }
  }
}
