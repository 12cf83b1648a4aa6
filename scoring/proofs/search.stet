// Why the solver leaves no row out needlessly. This only looks at the whole-number part of each
// cost, so it holds however the amounts round.
//
// That part of a column's price is 0 or -1. Call the column open or full. A row is confined if all
// of its options are full. Between searches, each full column is held, and each row either holds an
// open column or is confined. A search either finds a way to a free column through open ones, or
// shows that there's none, and then all the columns that it could reach become full.
part of search

spec fn is_open(column: Int, prices: [Cost]) -> Bool {
  0 <= column < prices.size and prices[column].left_out == 0
}

spec fn is_confined(row_options: [Option], prices: [Cost]) -> Bool {
  every option in row_options { not is_open(option.column, prices) }
}

spec fn has_sound_prices(matching: Matching, prices: [Cost]) -> Bool {
  prices.size == matching.row_of.size and every column, price in prices {
    price.left_out == 0 or (price.left_out == -1 and matching.row_of[column] is not none)
  }
}

// Whether each of the first rows holds an open column or is confined.
spec fn are_placed(rows: Int, options: [List<Option>], matching: Matching, prices: [Cost]) -> Bool {
  matching.column_of.size == options.size and every row, partner in matching.column_of {
    if row < rows {
      (partner is some(column) and is_open(column, prices)) or is_confined(options[row], prices)
    }
  }
}

// What holds between searches, once this many rows have been added.
spec fn is_settled(rows: Int, options: [List<Option>], matching: Matching, prices: [Cost]) -> Bool {
  has_sound_prices(matching, prices)
    and are_placed(rows, options, matching, prices)
    and every row, partner in matching.column_of { row < rows or partner is none }
}

spec fn Search.wants_most(self) -> Bool { @penalty.left_out == 1 }

// Whether `reached` lists each column that has a route, once.
spec fn Search.is_ready(self, columns: Int) -> Bool {
  @prices.size == columns
    and @routes.size == columns
    and (every column, route in @routes { route is none or @reached.has(column) })
    and (every column in @reached { @is_reached(column) })
    and every later in 0..@reached.size {
      every earlier in 0..later { @reached[earlier] != @reached[later] }
    }
}

spec fn Search.is_reached(self, column: Int) -> Bool {
  0 <= column < @routes.size and @routes[column] is not none
}

spec fn Search.is_final(self, column: Int) -> Bool {
  0 <= column < @routes.size and @routes[column] is some(route) and route.is_final
}

// Whether the best chain so far ends at a free column, and so leaves no row out.
spec fn Search.has_room(self) -> Bool { @best_cost.left_out == 0 }

// Whether the search has found a row to take this one's place, if it has one.
spec fn Search.can_move(self, row: Int, new_row: Int, matching: Matching) -> Bool {
  row == new_row
    or (0 <= row < matching.column_of.size
      and matching.column_of[row] is some(column)
      and @is_final(column))
}

// The column that a move takes, or -1 if there's no such option.
spec fn target(move: Move, options: [List<Option>]) -> Int {
  if move.row < options.size and move.option < options[move.row].size {
    options[move.row][move.option].column
  } else {
    -1
  }
}

spec fn is_free(column: Int, matching: Matching) -> Bool {
  0 <= column < matching.row_of.size and matching.row_of[column] is none
}

// Whether each route and the best chain end with a move that can be made, at the cost that they
// say.
spec fn Search.has_sound_moves(
  self,
  new_row: Int,
  options: [List<Option>],
  matching: Matching,
) -> Bool {
  @routes.size == @prices.size
    and (every column, known in @routes {
      if known is some(route) {
        not is_free(column, matching)
          and route.cost.left_out == -@prices[column].left_out
          and target(route.last_move, options) == column
          and @can_move(route.last_move.row, new_row, matching)
      }
    })
    and 0 <= @best_cost.left_out <= 1
    and if @best_move is some(move) {
      @can_move(move.row, new_row, matching)
        and (not @has_room() or is_free(target(move, options), matching))
    } else {
      not @has_room()
    }
}

// Whether the queue is in order, and has each column whose route isn't final.
spec fn Search.has_sound_queue(self) -> Bool {
  is_heap(@queue.items(), is_cheaper)
    and (every queued in @queue.items() {
      queued.column < @prices.size and queued.cost.left_out == -@prices[queued.column].left_out
    })
    and every column, known in @routes {
      if known is some(route) and not route.is_final {
        any queued in @queue.items() { queued.column == column }
      }
    }
}

// Whether the search has followed each open one of these options, or no longer needs to.
spec fn Search.has_tried(self, row_options: [Option]) -> Bool {
  @has_room() or every option in row_options {
    if is_open(option.column, @prices) { @is_reached(option.column) }
  }
}

spec fn Search.has_tried_all(
  self,
  new_row: Int,
  options: [List<Option>],
  matching: Matching,
) -> Bool {
  every row, row_options in options {
    if @can_move(row, new_row, matching) { @has_tried(row_options) }
  }
}

// Whether the search has run out of open columns without finding room.
spec fn Search.is_stuck(self) -> Bool {
  not @has_room() and every column in 0..@routes.size {
    if @is_reached(column) and is_open(column, @prices) { @is_final(column) }
  }
}

spec fn Search.takes_open_columns_first(self) -> Bool {
  @is_stuck() or every column in 0..@routes.size {
    if @is_final(column) { is_open(column, @prices) }
  }
}

spec fn Search.is_finished(
  self,
  new_row: Int,
  options: [List<Option>],
  matching: Matching,
) -> Bool {
  @has_sound_moves(new_row, options, matching)
    and @has_tried_all(new_row, options, matching)
    and @takes_open_columns_first()
    and (@has_room() or @is_stuck())
}

// Whether the search has only gained routes and a better chain since `before`.
spec fn Search.extends(self, before: Search) -> Bool {
  identical(@prices, before.prices)
    and identical(@penalty, before.penalty)
    and @best_cost.left_out <= before.best_cost.left_out
    and every column in 0..@routes.size {
      @is_final(column) == before.is_final(column)
        and (@is_reached(column) or not before.is_reached(column))
    }
}

spec fn Search.finds_nothing_open(self, before: Search) -> Bool {
  @has_room() == before.has_room() and every column in 0..@routes.size {
    if @is_reached(column) and is_open(column, @prices) { before.is_reached(column) }
  }
}

// The whole-number part of a column's price after this search.
spec fn Search.next_price(self, column: Int) -> Int {
  price = @prices.get(column) else return 0
  if @routes.get(column) is some(some(route)) and route.is_final {
    price.left_out + route.cost.left_out - @best_cost.left_out
  } else {
    price.left_out
  }
}

// Whether this row can move without upsetting the prices. If there's room, the chain stays among
// the open columns, and otherwise among the full ones.
spec fn Search.suits_chain(
  self,
  row: Int,
  new_row: Int,
  options: [List<Option>],
  matching: Matching,
) -> Bool {
  0 <= row <= new_row
    and row < options.size
    and row < matching.column_of.size
    and if @has_room() {
      if matching.column_of[row] is some(column) {
        is_open(column, @prices)
      } else {
        row == new_row
      }
    } else {
      is_confined(options[row], @prices)
    }
}

// What holds partway along the chain, when `next` is the move to make.
spec fn Search.can_finish(
  self,
  next: Move?,
  new_row: Int,
  options: [List<Option>],
  matching: Matching,
) -> Bool {
  move = next else return is_settled(new_row + 1, options, matching, @prices)
  taken = target(move, options)
  @prices.size == matching.row_of.size
    and (every column, price in @prices {
      price.left_out == 0
        or (price.left_out == -1 and (column == taken or matching.row_of[column] is not none))
    })
    and are_placed(if @has_room() { new_row } else { new_row + 1 }, options, matching, @prices)
    and (every row, partner in matching.column_of { row <= new_row or partner is none })
    and (not @has_room()
      or (is_free(taken, matching)
        and is_open(taken, @prices)
        and @suits_chain(new_row, new_row, options, matching)))
    and @suits_chain(move.row, new_row, options, matching)
    and every column, known in @routes {
      if known is some(route) {
        target(route.last_move, options) == column
          and @suits_chain(route.last_move.row, new_row, options, matching)
      }
    }
}

proof fn best_chain_can_be_made(
  finished: Search,
  repriced: Search,
  new_row: Size,
  options: [List<Option>],
  matching: Matching,
) {
  require new_row < options.size, is_allowed(matching, options)
  require identical(repriced, Search { ..finished, prices: repriced.prices })
  require repriced.prices.size == finished.prices.size
  require every column, price in repriced.prices { price.left_out == finished.next_price(column) }

  claim if is_settled(new_row, options, matching, finished.prices)
      and finished.is_finished(new_row, options, matching) {
    repriced.can_finish(repriced.best_move, new_row, options, matching)
  }
}
