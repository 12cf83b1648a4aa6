// Why the carried pairs and the solver's are together as many as a frame can have.
part of frame

// Whether each of the matches is a pairing that's within the limit.
spec fn Frame.only_keeps(self, pairings: Matching, matching: Matching) -> Bool {
  every row, partner in matching.column_of {
    if partner is some(column) { @is_carried(pairings, row, column) }
  }
}

// The pairs whose rows are, or aren't, among those of `carried`.
spec fn pairs_where(is_carried: Bool, pairs: [(Size, Size)], carried: Matching) -> [(Size, Size)] {
  claim result.size <= pairs.size
  claim every pair in result {
    pairs.has(pair) and (carried.column_of.get(pair.0) is some(some(_))) == is_carried
  }

  claim if problem.is_one_to_one(pairs) { problem.is_one_to_one(result) }

  last = pairs.last() else return []
  before = pairs_where(is_carried, pairs[..pairs.size - 1], carried)
  if (carried.column_of.get(last.0) is some(some(_))) == is_carried {
    before + [last]
  } else {
    before
  }
}

proof fn pairs_are_split(pairs: [(Size, Size)], carried: Matching) {
  claim pairs_where(true, pairs, carried).size + pairs_where(false, pairs, carried).size
    == pairs.size
}

// A lemma's list can be of any size, but `is_largest` is only about those that code could hold.
// Unless a lemma says so, its proof takes a long search, which may not succeed in a user's program.
spec fn fits_a_list(pairs: [(Size, Size)]) -> Bool { pairs.size <= 1 << 48 }

proof fn rival_is_no_larger(
  frame: Frame,
  pairings: Matching,
  pairs: List<(Size, Size)>,
  carried: Matching,
  open_options: [List<Option>],
  solved: Matching,
) {
  require fits_a_list(pairs)
  require frame.is_valid(), frame.is_rival(pairings, pairs), frame.only_keeps(pairings, carried)
  require carried.has_shape(frame.references.size, frame.reports.size)
  require solved.has_shape(frame.references.size, frame.reports.size)
  require open_options.size == frame.options.size, is_largest(solved, open_options)
  require every row, nearby in frame.options {
    every option in nearby {
      if carried.column_of[row] is none and carried.row_of.get(option.column) is some(none) {
        offers(open_options[row], option.column)
      }
    }
  }

  claim pairs.size <= carried.size + solved.size

  pairs_are_split(pairs, carried)
  pigeonhole(pairs_where(true, pairs, carried), pair => Int(pair.0), paired_rows(carried.column_of))
  rest = pairs_where(false, pairs, carried)
  prove every pair in rest { carried.row_of[pair.1] is none }
  largest_beats(rest, open_options, solved)
}

proof fn largest_beats(pairs: List<(Size, Size)>, options: [List<Option>], matching: Matching) {
  require fits_a_list(pairs)
  require is_largest(matching, options), is_choice(pairs, options, matching.row_of.size)

  claim pairs.size <= matching.size
}
