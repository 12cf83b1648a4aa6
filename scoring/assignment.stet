// Solves the assignment problem where only some pairs are allowed, by shortest augmenting paths
// (Jonker and Volgenant). Each row's search only visits the rows that compete with it, so objects
// that are far apart cost nothing. The graph library's solvers take whole-number costs, which would
// round distances.
import ./cost { Cost, Precision }
import ./matching { Matching, paired_rows }
import ./problem { Goal, Option, cost_of, is_allowed, is_choice, is_largest, is_maximal, offers }

part proofs/search, proofs/counting

// Large costs are scaled by 2^-64, which is exact, so that sums of the largest floats stay finite.
const headroom = 1.0 / 4_294_967_296.0 / 4_294_967_296.0

// A cost that's this many times the total may have rounded away ten of the total's bits.
const outsized = 1024.0

// The share of a total by which it may be above the least.
const tolerance = 2.5e-13

// The tolerance of a total that's this many times another is still within 1 part in 10^11 of that.
const dwarfing = 32.0

// A row takes the option that has this index in its list.
data Move { row: Size, option: Size }

// The cheapest way that a search has found to move some row into a column.
data Route { cost: Cost, last_move: Move, is_final: Bool = false }

// A NaN would leave the queue in no order at all.
data Queued { cost: Cost, column: Size }
  where not cost.amount.is_nan() and not cost.remainder.is_nan()

fn is_cheaper(a: Queued, b: Queued) -> Bool { a.cost.is_below(b.cost) }

// Dijkstra's search for the cheapest chain of moves that makes room for one more row.
type Search {
  // What it costs to leave a row without a column.
  penalty: Cost,
  // Each option's cost is cut down to the ceiling, and then scaled.
  ceiling: F64,
  scale: F64,
  precision: Precision,
  // Each column's dual value. Measured against these, no matched row has a cheaper option than the
  // one that it holds, so no step of a search is negative. A free column's price is 0.
  prices: List<Cost>,
  routes: List<Route?>,
  reached: List<Size> = [],
  queue: Heap<Queued> = Heap(),
  // The best chain so far. Its last move takes a free column, or pushes a row out. With no move,
  // the new row is itself left out.
  best_cost: Cost = Cost {},
  best_move: Move? = none,
}

// `options` has a list for each row, which names no column twice. Ties depend only on the order of
// the rows and their options.
pub fn solve(options: [List<Option>], columns: Size, goal: Goal) -> Matching {
  claim result.has_shape(options.size, columns)
  claim is_allowed(result, options)
  claim if goal is :most_pairs { is_maximal(result, options) and is_largest(result, options) }

  var ceiling = largest_cost(options), precision = Precision.plain
  loop {
    (matching, search) = solve_below(ceiling, precision, options, columns, goal)
    total = cost_in_all(options, matching)
    if total <= 0.0 { return matching }

    // An outsized cost can stay in the prices after its row has been pushed out, and hide the
    // differences between the rest. The best matching has no cost above this total, so it's still
    // the best when the higher costs are cut down to twice that.
    if total * outsized < ceiling {
      ceiling = 2.0 * total
      continue
    }

    // Each row can still lose a little to rounding, and with many rows that adds up. Doubled
    // precision loses some 10^15 times less, which no problem that fits in memory can make up.
    if precision is :doubled or search.is_near_least(options, matching) { return matching }
    precision = :doubled
  }
}

// Solves for the most pairs, when the caller will drop the flagged rows and their columns. What's
// left has the least total too, however much the dropped pairs cost.
pub fn solve_for_rest(
  take options: List<List<Option>>,
  columns: Size,
  is_dropped: [Bool],
) -> Matching {
  claim result.has_shape(old options.size, columns)
  claim is_allowed(result, old options)
  claim is_maximal(result, old options) and is_largest(result, old options)

  loop {
    // Only the costs change between passes.
    invariant offers_the_same(options, old options)

    matching = solve(options, columns, :most_pairs)

    // A best matching is still one when its own pairs get cheaper, and no other becomes one. So if
    // the dropped pairs may have rounded away the differences between the rest, they're made free.
    dropped = make_free(edit options, matching, is_dropped)
    if dropped == 0.0 { return matching }
    rest = cost_in_all(options, matching)
    if rest == 0.0 or (dropped.is_finite() and dropped <= rest * dwarfing) { return matching }
  }
}

// Sets the cost of each flagged row's pair to 0, and returns what they cost in all.
fn make_free(edit options: List<List<Option>>, matching: Matching, is_flagged: [Bool]) -> F64 {
  claim offers_the_same(options, old options)

  var total = 0.0
  for row, flag in is_flagged {
    if flag and matching.column_of[row] is some(column) {
      total += cost_of(options[row], column)
      options[row] = options[row].map(option => if option.column == column {
        Option { column, cost: 0.0 }
      } else {
        option
      })
    }
  }

  total
}

// Solves the problem as if no cost were above the ceiling. The search has the final prices.
fn solve_below(
  ceiling: F64,
  precision: Precision,
  options: [List<Option>],
  columns: Size,
  goal: Goal,
) -> (Matching, Search) {
  claim result.0.has_shape(options.size, columns)
  claim is_allowed(result.0, options)
  claim if goal is :most_pairs {
    is_maximal(result.0, options) and is_largest(result.0, options)
  }

  var matching = Matching.new(options.size, columns)
  var search = Search {
    penalty: match goal {
      :most_pairs => Cost { left_out: 1 }
      :least_cost => Cost {}
    },
    ceiling,
    // Scaling would round the smallest floats to 0.
    scale: if ceiling > 1.0 { headroom } else { 1.0 },
    precision,
    prices: List.filled(columns, Cost {}),
    routes: List.filled(columns, none),
  }

  for row in 0..options.size {
    // The prices always show why no more of the rows so far could be paired.
    invariant if search.wants_most() { is_settled(row, options, matching, search.prices) }

    // In most frames, most rows have kept their pairings and so have no options.
    if options[row].is_empty() { continue }

    search.run(row, options, matching)
    spec finished = search
    search.update_prices()
    proof best_chain_can_be_made(finished, search, row, options, matching)
    search.make_moves(options, edit matching, proof_only(row))
  }

  prove if goal is :most_pairs { is_largest(matching, options) } by {
    settled_is_largest(options, matching, search.prices)
  }

  (matching, search)
}

// Whether the prices show that the matching's total is within the tolerance of the least. Whatever
// they are, no rival can save more than each row would by taking its best choice at those prices,
// and each column with a positive price would by going unused. Only rounding leaves any to save.
fn Search.is_near_least(self, options: [List<Option>], matching: Matching) -> Bool {
  var total = 0.0, saving = 0.0
  for row, row_options in options {
    var held = @penalty, best = @penalty
    for option in row_options {
      net = @net_cost(option.column, option.cost)
      if net.is_below(best) { best = net }
      if matching.column_of[row] == option.column {
        held = net
        total += option.cost * @scale
      }
    }

    // The net costs are rounded too, which can hide a saving.
    saving += held.amount - best.amount + held.amount.abs() * F64.epsilon()
  }

  for price in @prices {
    if price.left_out == 0 { saving += max(price.amount, 0.0) }
  }

  saving / tolerance <= total
}

// The largest size of any cost, whatever its sign.
fn largest_cost(options: [List<Option>]) -> F64 {
  var largest = 0.0
  for row_options in options {
    for option in row_options {
      // This is quicker than `max`, which has to allow for NaN.
      if option.cost.abs() > largest { largest = option.cost.abs() }
    }
  }

  largest
}

fn cost_in_all(options: [List<Option>], matching: Matching) -> F64 {
  var total = 0.0
  for row, partner in matching.column_of {
    if partner is some(column) { total += cost_of(options[row], column) }
  }

  total
}

// Finds the best chain for a new row.
fn Search.run(edit self, new_row: Size, options: [List<Option>], matching: Matching) {
  proved require @is_ready(matching.row_of.size),
    new_row < options.size,
    is_allowed(matching, options)
  proved require if @wants_most() { is_settled(new_row, options, matching, @prices) }

  claim @is_ready(matching.row_of.size)
  claim identical(@prices, old @prices) and identical(@penalty, old @penalty)
  claim if @wants_most() { @is_finished(new_row, options, matching) }

  for index, column in @reached {
    invariant @routes.size == old @routes.size
    invariant every other, route in @routes { route is none or @reached[index..].has(other) }

    @routes[column] = none
  }

  @reached.clear()
  @queue.clear()
  @best_cost = @penalty
  @best_move = none
  @try_options(new_row, Cost {}, options, matching, proof_only(new_row))

  loop {
    invariant @is_ready(matching.row_of.size)
    invariant identical(@prices, old @prices) and identical(@penalty, old @penalty)
    invariant if @wants_most() { @has_sound_moves(new_row, options, matching) }
    invariant if @wants_most() { @has_sound_queue() }
    invariant if @wants_most() { @has_tried_all(new_row, options, matching) }
    invariant if @wants_most() { @takes_open_columns_first() }

    queued = @queue.pop(is_cheaper) else return
    if not queued.cost.is_below(@best_cost) { return }
    route = @route_to(queued.column)
    if route.is_final { continue }
    @routes[queued.column] = Route { ..route, is_final: true }

    // The row that holds this column has to go without, or move to another.
    holder = matching.row_of[queued.column] else panic("only held columns are queued")
    held_cost = @net_cost(queued.column, cost_of(options[holder], queued.column))
    so_far = route.cost.minus(held_cost, @precision)
    @try_ending(so_far.plus(@penalty, @precision), route.last_move)

    // The holder is the only row that can now move and hasn't been tried.
    prove if @wants_most() {
      every row, row_options in options {
        if row != holder and @can_move(row, new_row, matching) { @has_tried(row_options) }
      }
    }

    @try_options(holder, so_far, options, matching, proof_only(new_row))
  }
}

// Updates the prices for the matching that the best chain will lead to.
fn Search.update_prices(edit self) {
  proved require @is_ready(@prices.size)

  claim identical(self, Search { ..old self, prices: @prices })
  claim @prices.size == old @prices.size
  claim every column, price in @prices { price.left_out == (old self).next_price(column) }

  for index, column in @reached {
    invariant every other, price in @prices {
      price.left_out
        == if @reached[..index].has(other) {
          (old self).next_price(other)
        } else {
          (old @prices)[other].left_out
        }
    }

    route = @route_to(column)
    if route.is_final {
      @prices[column] = @prices[column].plus(route.cost.minus(@best_cost, @precision), @precision)
    }
  }
}

// Makes the best chain's moves from last to first, since each one frees the column for the one
// before it.
fn Search.make_moves(
  self,
  options: [List<Option>],
  edit matching: Matching,
  new_row: ProofOnly<Size>,
) {
  proved require is_allowed(matching, options),
    @is_ready(matching.row_of.size),
    new_row < options.size
  proved require if @wants_most() { @can_finish(@best_move, new_row, options, matching) }

  claim matching.has_shape(options.size, old matching.row_of.size) and is_allowed(matching, options)
  claim if @wants_most() { is_settled(new_row + 1, options, matching, @prices) }

  var next = @best_move
  while next is some(move) {
    invariant matching.has_shape(options.size, old matching.row_of.size)
      and is_allowed(matching, options)
    invariant if @wants_most() { @can_finish(next, new_row, options, matching) }

    next = matching.column_of[move.row].map(freed => @route_to(freed).last_move)
    matching.pair(move.row, options[move.row][move.option].column)
  }
}

fn Search.try_options(
  edit self,
  row: Size,
  so_far: Cost,
  options: [List<Option>],
  matching: Matching,
  new_row: ProofOnly<Size>,
) {
  proved require @is_ready(matching.row_of.size), row < options.size
  proved require if @wants_most() {
    so_far.left_out == 0
      and has_sound_prices(matching, @prices)
      and @can_move(row, new_row, matching)
      and @has_sound_moves(new_row, options, matching)
      and @has_sound_queue()
  }

  claim @is_ready(matching.row_of.size) and @extends(old self)
  claim if @wants_most() { @has_sound_moves(new_row, options, matching) }
  claim if @wants_most() { @has_sound_queue() }
  claim if @wants_most() { @has_tried(options[row]) }
  claim if @wants_most() and is_confined(options[row], @prices) { @finds_nothing_open(old self) }

  for index, option in options[row] {
    cost = so_far.plus(@net_cost(option.column, option.cost), @precision)
    if not cost.is_below(@best_cost) { continue }

    move = Move { row, option: index }
    if matching.row_of[option.column] is none {
      @try_ending(cost, move)
    } else {
      @try_route(option.column, Route { cost, last_move: move })
    }
  }
}

fn Search.try_ending(edit self, cost: Cost, last_move: Move) {
  if cost.is_below(@best_cost) {
    @best_cost = cost
    @best_move = last_move
  }
}

fn Search.try_route(edit self, column: Size, route: Route) {
  proved require @is_ready(@prices.size), column < @prices.size, not route.is_final
  proved require if @wants_most() {
    @has_sound_queue() and route.cost.left_out == -@prices[column].left_out
  }

  claim @is_ready(@prices.size) and @routes[column] is not none
  claim identical(self, Search { ..old self, routes: @routes, reached: @reached, queue: @queue })
  claim identical(@routes, old @routes)
    or (not (old self).is_final(column)
      and identical(@routes, (old @routes).with_item_at(column, route)))
  claim if @wants_most() { @has_sound_queue() }

  if @routes[column] is some(known) {
    // Rounding can make a detour look cheaper than a final route. Taking it could form a cycle.
    if known.is_final or not route.cost.is_below(known.cost) { return }
  } else {
    @reached.push(column)
  }

  @routes[column] = route
  @queue.push(Queued { cost: route.cost, column }, is_cheaper)
}

fn Search.route_to(self, column: Size) -> Route {
  @routes[column] else panic("the search has reached this column")
}

fn Search.net_cost(self, column: Size, cost: F64) -> Cost {
  capped = if cost < @ceiling { cost } else { @ceiling }
  Cost { amount: capped * @scale }.minus(@prices[column], @precision)
}

// Whether the two differ only in their costs.
spec fn offers_the_same(options: [List<Option>], others: [List<Option>]) -> Bool {
  options.size == others.size and every row, row_options in options {
    row_options.size == others[row].size
      and every index, option in row_options { option.column == others[row][index].column }
  }
}
