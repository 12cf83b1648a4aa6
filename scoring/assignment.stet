// Solves the assignment problem where only some pairs are allowed, by shortest augmenting paths
// (Jonker and Volgenant). Each row's search only visits the rows that compete with it, so objects
// that are far apart cost nothing. The graph library's solvers take whole-number costs, which would
// round distances.
import ./matching { Matching }

// A column that a row may have. The cost has to be finite.
pub data Option { column: Size, cost: F64 }

pub type Goal =
  // Pair as many rows as possible, and among the ways to do that, have the least total cost. No
  // cost may be negative.
  | most_pairs
  // Have the least total cost, with any number of pairs. Only a negative cost is worth pairing.
  | least_cost

// Large costs are scaled by 2^-64, which is exact, so that sums of the largest floats stay finite.
const headroom = 1.0 / 4_294_967_296.0 / 4_294_967_296.0

// A cost that's this many times the total may have rounded away ten of the total's bits.
const outsized = 1024.0

// Rows that are left out are counted apart from the amount, and outweigh any amount. One large
// penalty in their place would swallow the small differences between costs.
data Cost { left_out: Int = 0, amount: F64 = 0.0 }

fn Cost.plus(self, other: Cost) -> Cost {
  Cost { left_out: @left_out + other.left_out, amount: @amount + other.amount }
}

fn Cost.minus(self, other: Cost) -> Cost {
  Cost { left_out: @left_out - other.left_out, amount: @amount - other.amount }
}

fn Cost.is_below(self, other: Cost) -> Bool {
  @left_out < other.left_out or (@left_out == other.left_out and @amount < other.amount)
}

// A row takes the option that has this index in its list.
data Move { row: Size, option: Size }

// The cheapest way that a search has found to move some row into a column.
data Route { cost: Cost, last_move: Move, is_final: Bool = false }

data Queued { cost: Cost, column: Size }

fn is_cheaper(a: Queued, b: Queued) -> Bool { a.cost.is_below(b.cost) }

// Dijkstra's search for the cheapest chain of moves that makes room for one more row.
type Search {
  // What it costs to leave a row without a column.
  penalty: Cost,
  // Each option's cost is cut down to the ceiling, and then scaled.
  ceiling: F64,
  scale: F64,
  // Each column's dual value. Measured against these, no matched row has a cheaper option than the
  // one that it holds, so no step of a search is negative. A free column's price is 0.
  prices: List<Cost>,
  routes: List<Route?>,
  reached: List<Size> = [],
  queue: Heap<Queued> = Heap(),
  // The best chain so far. Its last move takes a free column, or pushes a row out. With no move,
  // the new row is itself left out.
  best_cost: Cost = Cost {},
  best_move: Move? = none,
}

// `options` has a list for each row, which names no column twice. Ties depend only on the order of
// the rows and their options.
pub fn solve(options: [List<Option>], columns: Size, goal: Goal) -> Matching {
  claim result.has_shape(options.size, columns)
  claim is_allowed(result, options)

  var ceiling = largest_cost(options)
  loop {
    matching = solve_below(ceiling, options, columns, goal)

    // An outsized cost can stay in the prices after its row has been pushed out, and hide the
    // differences between the rest. The best matching has no cost above this total, so it's still
    // the best when the higher costs are cut down to twice that.
    total = cost_in_all(options, matching)
    if total <= 0.0 or total * outsized >= ceiling { return matching }
    ceiling = 2.0 * total
  }
}

// Solves the problem as if no cost were above the ceiling.
fn solve_below(ceiling: F64, options: [List<Option>], columns: Size, goal: Goal) -> Matching {
  claim result.has_shape(options.size, columns)
  claim is_allowed(result, options)

  var matching = Matching.new(options.size, columns)
  var search = Search {
    penalty: match goal {
      :most_pairs => Cost { left_out: 1 }
      :least_cost => Cost {}
    },
    ceiling,
    // Scaling would round the smallest floats to 0.
    scale: if ceiling > 1.0 { headroom } else { 1.0 },
    prices: List.filled(columns, Cost {}),
    routes: List.filled(columns, none),
  }

  for row in 0..options.size {
    invariant matching.has_shape(options.size, columns) and is_allowed(matching, options)

    search.run(row, options, matching)

    // Make the moves from last to first, since each one frees the column for the one before it.
    var next = search.best_move
    while next is some(move) {
      next = matching.column_of[move.row].map(freed => search.route_to(freed).last_move)
      matching.pair(move.row, options[move.row][move.option].column)
    }
  }

  matching
}

// The largest size of any cost, whatever its sign.
fn largest_cost(options: [List<Option>]) -> F64 {
  var largest = 0.0
  for row_options in options {
    for option in row_options { largest = max(largest, option.cost.abs()) }
  }

  largest
}

fn cost_in_all(options: [List<Option>], matching: Matching) -> F64 {
  var total = 0.0
  for row, partner in matching.column_of {
    if partner is some(column) { total += cost_of(options[row], column) }
  }

  total
}

// The cost of a pair that's known to be allowed.
pub fn cost_of(row_options: [Option], column: Size) -> F64 {
  row_options.first_where(option => option.column == column)?.cost
    else panic("a row is only paired with one of its options")
}

// Finds the best chain for a new row, and updates the prices for the matching that it will lead to.
fn Search.run(edit self, new_row: Size, options: [List<Option>], matching: Matching) {
  for column in @reached { @routes[column] = none }
  @reached.clear()
  @queue.clear()
  @best_cost = @penalty
  @best_move = none
  @try_options(new_row, Cost {}, options[new_row], matching)

  while @queue.pop(is_cheaper) is some(queued) and queued.cost.is_below(@best_cost) {
    route = @route_to(queued.column)
    if route.is_final { continue }
    @routes[queued.column] = Route { ..route, is_final: true }

    // The row that holds this column has to go without, or move to another.
    holder = matching.row_of[queued.column] else panic("only held columns are queued")
    held_cost = @net_cost(queued.column, cost_of(options[holder], queued.column))
    so_far = route.cost.minus(held_cost)
    @try_ending(so_far.plus(@penalty), route.last_move)
    @try_options(holder, so_far, options[holder], matching)
  }

  for column in @reached {
    route = @route_to(column)
    if route.is_final {
      @prices[column] = @prices[column].plus(route.cost.minus(@best_cost))
    }
  }
}

fn Search.try_options(
  edit self,
  row: Size,
  so_far: Cost,
  row_options: [Option],
  matching: Matching,
) {
  for index, option in row_options {
    cost = so_far.plus(@net_cost(option.column, option.cost))
    if not cost.is_below(@best_cost) { continue }

    move = Move { row, option: index }
    if matching.row_of[option.column] is none {
      @try_ending(cost, move)
    } else {
      @try_route(option.column, Route { cost, last_move: move })
    }
  }
}

fn Search.try_ending(edit self, cost: Cost, last_move: Move) {
  if cost.is_below(@best_cost) {
    @best_cost = cost
    @best_move = last_move
  }
}

fn Search.try_route(edit self, column: Size, route: Route) {
  if @routes[column] is some(known) {
    // Rounding can make a detour look cheaper than a final route. Taking it could form a cycle.
    if known.is_final or not route.cost.is_below(known.cost) { return }
  } else {
    @reached.push(column)
  }

  @routes[column] = route
  @queue.push(Queued { cost: route.cost, column }, is_cheaper)
}

fn Search.route_to(self, column: Size) -> Route {
  @routes[column] else panic("the search has reached this column")
}

fn Search.net_cost(self, column: Size, cost: F64) -> Cost {
  capped = if cost < @ceiling { cost } else { @ceiling }
  Cost { amount: capped * @scale }.minus(@prices[column])
}

pub spec fn offers(row_options: [Option], column: Int) -> Bool {
  any option in row_options { option.column == column }
}

// Whether every row that has a column has one of its own options.
pub spec fn is_allowed(matching: Matching, options: [List<Option>]) -> Bool {
  matching.column_of.size == options.size and every row, partner in matching.column_of {
    if partner is some(column) { offers(options[row], column) }
  }
}
