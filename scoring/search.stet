// Makes one attempt at an assignment problem, by shortest augmenting paths (Jonker and Volgenant).
// Each row's search only visits the rows that compete with it, so objects that are far apart cost
// nothing. The answer is the best but for rounding, which assignment.stet deals with.
import ./cost { Arithmetic, Cost }
import ./matching { Matching, paired_rows }
import ./problem { Goal, Option, cost_of, is_allowed, is_choice, is_largest, is_maximal, offers }

part proofs/search, proofs/counting

// A matching, and the columns' final prices, which can show how near it is to the best.
pub data Attempt { matching: Matching, prices: List<Cost> }

// A row takes the option that has this index in its list.
data Move { row: Size, option: Size }

// The cheapest way that a search has found to move some row into a column.
data Route { cost: Cost, last_move: Move, is_final: Bool = false }

// A NaN would leave the queue in no order at all.
data Queued { cost: Cost, column: Size }
  where not cost.amount.is_nan() and not cost.remainder.is_nan()

fn is_cheaper(a: Queued, b: Queued) -> Bool { a.cost.is_below(b.cost) }

// Dijkstra's search for the cheapest chain of moves that makes room for one more row.
type Search {
  penalty: Cost,
  arithmetic: Arithmetic,
  // Each column's dual value. Measured against these, no matched row has a cheaper option than the
  // one that it holds, so no step of a search is negative. A free column's price is 0.
  prices: List<Cost>,
  routes: List<Route?>,
  reached: List<Size> = [],
  queue: Heap<Queued> = Heap(),
  // The best chain so far. Its last move takes a free column, or pushes a row out. With no move,
  // the new row is itself left out.
  best_cost: Cost = Cost {},
  best_move: Move? = none,
}

// What it costs to leave a row without a column.
pub fn penalty_for(goal: Goal) -> Cost {
  match goal {
    :most_pairs => Cost { left_out: 1 }
    :least_cost => Cost {}
  }
}

// Adds the rows one at a time, each by the cheapest chain of moves that makes room for it.
pub fn solve_once(
  options: [List<Option>],
  columns: Size,
  goal: Goal,
  arithmetic: Arithmetic,
) -> Attempt {
  claim result.matching.has_shape(options.size, columns)
  claim is_allowed(result.matching, options)
  claim if goal is :most_pairs {
    is_maximal(result.matching, options) and is_largest(result.matching, options)
  }

  var matching = Matching.new(options.size, columns)
  var search = Search {
    penalty: penalty_for(goal),
    arithmetic,
    prices: List.filled(columns, Cost {}),
    routes: List.filled(columns, none),
  }

  for row in 0..options.size {
    // The prices always show why no more of the rows so far could be paired.
    invariant if search.wants_most() { is_settled(row, options, matching, search.prices) }

    // In most frames, most rows have kept their pairings and so have no options.
    if options[row].is_empty() { continue }

    search.run(row, options, matching)
    spec finished = search
    search.update_prices()
    proof best_chain_can_be_made(finished, search, row, options, matching)
    search.make_moves(options, edit matching, proof_only(row))
  }

  prove if goal is :most_pairs { is_largest(matching, options) } by {
    settled_is_largest(options, matching, search.prices)
  }

  Attempt { matching, prices: search.prices }
}

// Finds the best chain for a new row.
fn Search.run(edit self, new_row: Size, options: [List<Option>], matching: Matching) {
  proved require @is_ready(matching.row_of.size),
    new_row < options.size,
    is_allowed(matching, options)
  proved require if @wants_most() { is_settled(new_row, options, matching, @prices) }

  claim @is_ready(matching.row_of.size)
  claim identical(@prices, old @prices) and identical(@penalty, old @penalty)
  claim if @wants_most() { @is_finished(new_row, options, matching) }

  for index, column in @reached {
    invariant @routes.size == old @routes.size
    invariant every other, route in @routes { route is none or @reached[index..].has(other) }

    @routes[column] = none
  }

  @reached.clear()
  @queue.clear()
  @best_cost = @penalty
  @best_move = none
  @try_options(new_row, Cost {}, options, matching, proof_only(new_row))

  loop {
    invariant @is_ready(matching.row_of.size)
    invariant identical(@prices, old @prices) and identical(@penalty, old @penalty)
    invariant if @wants_most() { @has_sound_moves(new_row, options, matching) }
    invariant if @wants_most() { @has_sound_queue() }
    invariant if @wants_most() { @has_tried_all(new_row, options, matching) }
    invariant if @wants_most() { @takes_open_columns_first() }

    queued = @queue.pop(is_cheaper) else return
    if not queued.cost.is_below(@best_cost) { return }
    route = @route_to(queued.column)
    if route.is_final { continue }
    @routes[queued.column] = Route { ..route, is_final: true }

    // The row that holds this column has to go without, or move to another.
    holder = matching.row_of[queued.column] else panic("only held columns are queued")
    held_cost =
      @arithmetic.net_cost(cost_of(options[holder], queued.column), @prices[queued.column])
    so_far = route.cost.minus(held_cost, @arithmetic.precision)
    @try_ending(so_far.plus(@penalty, @arithmetic.precision), route.last_move)

    // The holder is the only row that can now move and hasn't been tried.
    prove if @wants_most() {
      every row, row_options in options {
        if row != holder and @can_move(row, new_row, matching) { @has_tried(row_options) }
      }
    }

    @try_options(holder, so_far, options, matching, proof_only(new_row))
  }
}

// Updates the prices for the matching that the best chain will lead to.
fn Search.update_prices(edit self) {
  proved require @is_ready(@prices.size)

  claim identical(self, Search { ..old self, prices: @prices })
  claim @prices.size == old @prices.size
  claim every column, price in @prices { price.left_out == (old self).next_price(column) }

  for index, column in @reached {
    invariant every other, price in @prices {
      price.left_out
        == if @reached[..index].has(other) {
          (old self).next_price(other)
        } else {
          (old @prices)[other].left_out
        }
    }

    route = @route_to(column)
    if route.is_final {
      change = route.cost.minus(@best_cost, @arithmetic.precision)
      @prices[column] = @prices[column].plus(change, @arithmetic.precision)
    }
  }
}

// Makes the best chain's moves from last to first, since each one frees the column for the one
// before it.
fn Search.make_moves(
  self,
  options: [List<Option>],
  edit matching: Matching,
  new_row: ProofOnly<Size>,
) {
  proved require is_allowed(matching, options),
    @is_ready(matching.row_of.size),
    new_row < options.size
  proved require if @wants_most() { @can_finish(@best_move, new_row, options, matching) }

  claim matching.has_shape(options.size, old matching.row_of.size) and is_allowed(matching, options)
  claim if @wants_most() { is_settled(new_row + 1, options, matching, @prices) }

  var next = @best_move
  while next is some(move) {
    invariant matching.has_shape(options.size, old matching.row_of.size)
      and is_allowed(matching, options)
    invariant if @wants_most() { @can_finish(next, new_row, options, matching) }

    next = matching.column_of[move.row].map(freed => @route_to(freed).last_move)
    matching.pair(move.row, options[move.row][move.option].column)
  }
}

fn Search.try_options(
  edit self,
  row: Size,
  so_far: Cost,
  options: [List<Option>],
  matching: Matching,
  new_row: ProofOnly<Size>,
) {
  proved require @is_ready(matching.row_of.size), row < options.size
  proved require if @wants_most() {
    so_far.left_out == 0
      and has_sound_prices(matching, @prices)
      and @can_move(row, new_row, matching)
      and @has_sound_moves(new_row, options, matching)
      and @has_sound_queue()
  }

  claim @is_ready(matching.row_of.size) and @extends(old self)
  claim if @wants_most() { @has_sound_moves(new_row, options, matching) }
  claim if @wants_most() { @has_sound_queue() }
  claim if @wants_most() { @has_tried(options[row]) }
  claim if @wants_most() and is_confined(options[row], @prices) { @finds_nothing_open(old self) }

  for index, option in options[row] {
    net_cost = @arithmetic.net_cost(option.cost, @prices[option.column])
    cost = so_far.plus(net_cost, @arithmetic.precision)
    if not cost.is_below(@best_cost) { continue }

    move = Move { row, option: index }
    if matching.row_of[option.column] is none {
      @try_ending(cost, move)
    } else {
      @try_route(option.column, Route { cost, last_move: move })
    }
  }
}

fn Search.try_ending(edit self, cost: Cost, last_move: Move) {
  if cost.is_below(@best_cost) {
    @best_cost = cost
    @best_move = last_move
  }
}

fn Search.try_route(edit self, column: Size, route: Route) {
  proved require @is_ready(@prices.size), column < @prices.size, not route.is_final
  proved require if @wants_most() {
    @has_sound_queue() and route.cost.left_out == -@prices[column].left_out
  }

  claim @is_ready(@prices.size) and @routes[column] is not none
  claim identical(self, Search { ..old self, routes: @routes, reached: @reached, queue: @queue })
  claim identical(@routes, old @routes)
    or (not (old self).is_final(column)
      and identical(@routes, (old @routes).with_item_at(column, route)))
  claim if @wants_most() { @has_sound_queue() }

  if @routes[column] is some(known) {
    // Rounding can make a detour look cheaper than a final route. Taking it could form a cycle.
    if known.is_final or not route.cost.is_below(known.cost) { return }
  } else {
    @reached.push(column)
  }

  @routes[column] = route
  @queue.push(Queued { cost: route.cost, column }, is_cheaper)
}

fn Search.route_to(self, column: Size) -> Route {
  @routes[column] else panic("the search has reached this column")
}
