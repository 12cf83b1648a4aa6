// Why a settled matching is as large as any, which is König's theorem.
part of search

// The matched row that stands for one pair of a rival choice. That's whoever holds its column, if
// the column is full. Otherwise its row isn't confined, and so holds an open column itself.
spec fn stand_in(pair: (Size, Size), matching: Matching, prices: [Cost]) -> Int {
  if not is_open(pair.1, prices) and matching.row_of.get(pair.1) is some(some(holder)) {
    holder
  } else {
    pair.0
  }
}

proof fn settled_is_largest(options: [List<Option>], matching: Matching, prices: [Cost]) {
  require is_settled(options.size, options, matching, prices)

  claim is_largest(matching, options)

  prove every pairs: List<(Size, Size)> {
    if is_choice(pairs, options, matching.row_of.size) { pairs.size <= matching.size }
  } by {
    no_rival_is_larger(pairs, options, matching, prices)
  }
}

proof fn no_rival_is_larger(
  pairs: [(Size, Size)],
  options: [List<Option>],
  matching: Matching,
  prices: [Cost],
) {
  require is_settled(options.size, options, matching, prices),
    is_choice(pairs, options, matching.row_of.size)

  claim pairs.size <= matching.size

  pigeonhole(pairs, pair => stand_in(pair, matching, prices), paired_rows(matching.column_of))
}
