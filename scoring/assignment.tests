import graph
import random

// A table has a row of costs for each row, with none where a pair isn't allowed.
fn options_of(table_rows: [List<F64?>]) -> List<List<Option>> {
  table_rows.map(costs => {
    var options = List<Option>()
    for column, cell in costs {
      if cell is some(cost) { options.push(Option { column, cost }) }
    }

    options
  })
}

fn random_table(seed: u64, rows: Size, columns: Size, costs: Int) -> List<List<F64?>> {
  var rng = random.new(seed)
  percent_allowed = 10 + rng.below(91)
  List.filled_by(rows, _ => List.filled_by(columns, _ => {
    if rng.below(100) < percent_allowed { some(F64(rng.below(costs))) } else { none }
  }))
}

fn total_cost(costs: [List<F64?>], matching: Matching) -> F64 {
  var total = 0.0
  for row, partner in matching.column_of {
    if partner is some(column) { total += costs[row][column] else panic("not allowed") }
  }

  total
}

// The size and total cost of every possible matching.
fn all_outcomes(costs: [List<F64?>], taken: [Int]) -> List<(Int, F64)> {
  first = costs.first() else return [(0, 0.0)]
  var outcomes = all_outcomes(costs[1..], taken)
  for column, cell in first {
    if cell is some(cost) and not taken.has(column) {
      for (size, total) in all_outcomes(costs[1..], taken + [column]) {
        outcomes.push((size + 1, total + cost))
      }
    }
  }

  outcomes
}

test "the cheapest single pair gives way to a cheaper total" {
  costs: List<List<F64?>> = [[1.0, 2.0], [2.0, 9.0]]
  expect solve(options_of(costs), 2, :most_pairs).column_of == [some(1), some(0)]
}

test "one more pair is worth any cost" {
  costs: List<List<F64?>> = [[0.0, 1e300], [1e300, none]]
  expect solve(options_of(costs), 2, :most_pairs).column_of == [some(1), some(0)]
}

test "a later row pushes out a dearer one, but not an equal one" {
  expect solve(options_of([[2.0], [1.0]]), 1, :most_pairs).column_of == [none, some(0)]
  expect solve(options_of([[1.0], [1.0]]), 1, :most_pairs).column_of == [some(0), none]
}

test "costs whose sums would overflow are still compared" {
  top = F64.max_value()
  costs: List<List<F64?>> = [[top * 0.9, top * 0.95], [top * 0.9, top]]
  expect solve(options_of(costs), 2, :most_pairs).column_of == [some(1), some(0)]
}

test "a huge cost elsewhere doesn't hide a small difference" {
  costs: List<List<F64?>> = [[1e300, 1e300, 1e300], [none, 1e-9, 2e-9], [none, 2e-9, 9e-9]]
  expect solve(options_of(costs), 3, :most_pairs).column_of == [some(0), some(2), some(1)]
}

test "a huge cost that was pushed out doesn't hide a small difference" {
  huge = each(1e18, F64.max_value())
  expect solve(options_of([[huge], [2.0], [1.0]]), 1, :most_pairs).row_of == [some(2)]
}

test "the smallest floats are still compared" {
  expect solve(options_of([[2e-305], [1e-306]]), 1, :most_pairs).row_of == [some(1)]
}

type Side = Int where 0 <= it <= 5

test "it agrees with trying every matching" (seed: u64, rows: Side, columns: Side) {
  costs = random_table(seed, rows, columns, each(3, 100))
  matching = solve(options_of(costs), columns, :most_pairs)
  best = all_outcomes(costs, []).min_by(((size, total)) => (-size, total))
  expect best == (matching.size, total_cost(costs, matching))
}

test "costs of very different sizes give the least total, to within its rounding" (seed: u64) {
  var rng = random.new(seed)
  sizes = [1e-310, 1e-20, 1.0, 1e9, 1e18, 1e300]
  (rows, columns) = each((5, 2), (5, 4), (4, 4), (3, 5))
  costs = random_table(seed, rows, columns, 9)
    .map(row => row.map(cell => cell.map(cost => (cost + 1.0) * sizes[rng.below(sizes.size)])))
  matching = solve(options_of(costs), columns, :most_pairs)
  (most, least) =
    all_outcomes(costs, []).min_by(((size, total)) => (-size, total)) else panic("there's one")
  expect matching.size == most
  expect total_cost(costs, matching) <= least * (1.0 + 1e-11)
}

test "a large cost that was pushed out doesn't hide a near tie" {
  large = 2.0.powi(each(0..60))
  expect solve(options_of([[large], [0.5 + 1e-12], [0.5]]), 1, :most_pairs).row_of == [some(2)]
}

// Where a large cost comes from, in a problem that's made of many copies of one small table.
type LargeCost =
  // Each copy begins with a row that has it for every column.
  | spare_rows
  // One row has it for a column of its own, and would rather have any other.
  | linking_row
  // The same, but the caller will drop that row, so it has no share of the allowance.
  | dropped_row

// The table's costs differ by about what the large cost's rounding would hide. Its columns can all
// be filled, so a best matching gives each copy its own best, which is found by trying them all.
fn expect_least_in_all(seed: u64, copies: Size, large_cost: LargeCost) {
  var rng = random.new(seed)
  unit = [1e-300, 1.0, 1e290][rng.below(3)]
  large =
    unit * F64(copies) * 2.0.powi(rng.below(4) + if large_cost is :spare_rows { 8 } else { 3 })
  step = large * 2.0.powi(-54 - rng.below(3))
  columns = 1 + rng.below(3)
  var costs = List.filled_by(columns + 1 + rng.below(2), _ => {
    List.filled_by(columns, _ => some(unit + F64(rng.below(4)) * step))
  })

  if large_cost is :spare_rows { costs.insert(0, List.filled(columns, some(large))) }
  (_, least) =
    all_outcomes(costs, []).min_by(((size, total)) => (-size, total)) else panic("there's one")

  // The copies take turns, so the linking row finds every column held, and later rows still
  // compete.
  own_column = copies * columns
  var options = List<List<Option>>(), is_dropped = List<Bool>()
  for index, row in options_of(costs) {
    if index == columns and large_cost is not :spare_rows {
      options.push(List.filled_by(own_column + 1, column => {
        Option { column, cost: if column == own_column { large } else { 0.0 } }
      }))

      is_dropped.push(large_cost is :dropped_row)
    }

    for number in 0..copies {
      options.push(row.map(option => Option { ..option, column: number * columns + option.column }))
      is_dropped.push(false)
    }
  }

  matching = solve_for_rest(options, own_column + 1, is_dropped)
  var excess = 0.0
  for number in 0..copies {
    var total = 0.0
    for column in number * columns..(number + 1) * columns {
      total += cost_of(options[matching.row_of[column] else panic("it can be filled")], column)
    }

    excess += total - least
  }

  least_in_all = least * F64(copies) + if large_cost is :linking_row { large } else { 0.0 }
  expect excess <= least_in_all * 1e-11
}

test "many small losses to rounding don't add up to more than the allowance" (seed: u64) {
  expect_least_in_all(seed, 500, each(LargeCost.all))
}

test "the allowance holds for 100,000 copies too" {
  set_time_limit(120s)
  expect_least_in_all(each(0, 2), 100_000, each(LargeCost.all))
}

test "dropped pairs whose total overflows don't hide the near ties of a huge rest" {
  (columns, top) = (20_000, F64.max_value())
  best = top / each(29.0, 30.0, 31.0) / F64(columns)
  near = best + top * 2.0.powi(-55)

  // Each column is wanted first at `near` and last at `best`. The dropped rows come in between, and
  // have columns of their own. The first would rather have any of the others.
  var options = List.filled_by(columns, column => List.filled(1, Option { column, cost: near }))
  options.push(List.filled_by(columns + 1, column => {
    Option { column, cost: if column == columns { top } else { 0.0 } }
  }))

  for column in columns + 1..columns + 100 { options.push([Option { column, cost: top }]) }
  for column in 0..columns { options.push([Option { column, cost: best }]) }

  is_dropped = List.filled_by(options.size, row => columns <= row < columns + 100)
  matching = solve_for_rest(options, columns + 100, is_dropped)
  kept_near = matching.column_of[..columns].count(partner => partner is not none)
  expect F64(kept_near) * (near - best) <= best * F64(columns) * 1e-11
}

test "doubled precision finds the least total beside a cost that hides it from one float" (
  seed: u64,
) {
  (rows, columns) = each((20, 20), (12, 20), (20, 12))
  costs = random_table(seed, rows, columns, 1000)
  exact = solve(options_of(costs), columns, :most_pairs)

  // A first row has a huge cost for every column, and ends up in one that no other row can have.
  huge = 2.0.powi(80)
  with_huge = [List.filled(columns + 1, some(huge))] + costs.map(row => row + [none])
  doubled = Arithmetic.new(huge, :doubled)
  found = search.solve_once(options_of(with_huge), columns + 1, :most_pairs, doubled).matching
  expect found.size == exact.size + 1

  var total = 0.0
  for row, partner in found.column_of[1..] {
    if partner is some(column) { total += costs[row][column] else panic("not allowed") }
  }

  expect total == total_cost(costs, exact)
}

test "costs that merely round aren't solved again, and a dearer matching is noticed" (seed: u64) {
  var rng = random.new(seed)
  (rows, columns) = each((20, 20), (12, 20), (20, 12))
  options = options_of(List.filled_by(rows, _ => List.filled_by(columns, _ => some(rng.float()))))
  plain = Arithmetic.new(1.0, :plain)
  attempt = search.solve_once(options, columns, :most_pairs, plain)
  expect is_near_least(attempt, options, :most_pairs, plain)

  // Two columns that have rows exchange them.
  best = attempt.matching
  held = best.column_of.filter_map(partner => partner)
  var dearer = copy best
  for (from, to) in [(held[0], held[1]), (held[1], held[0])] {
    dearer.pair(best.row_of[from] else panic("it's held"), to)
  }

  expect not is_near_least(Attempt { ..attempt, matching: dearer }, options, :most_pairs, plain)
}

test "with any number of pairs, it agrees with trying every matching" (
  seed: u64,
  rows: Side,
  columns: Side,
) {
  costs = random_table(seed, rows, columns, each(4, 100))
    .map(row => row.map(cell => cell.map(cost => 1.0 - cost)))
  matching = solve(options_of(costs), columns, :least_cost)
  best = all_outcomes(costs, []).min_by(((_, total)) => total)
  expect best?.1 == total_cost(costs, matching)
}

test "it agrees with the graph library on tables too large to try in full" (seed: u64) {
  (rows, columns) = each((25, 25), (15, 30), (30, 15))
  costs = random_table(seed, rows, columns, 1000)
  matching = solve(options_of(costs), columns, :most_pairs)

  // The library has to pair all that it can, so a forbidden pair costs more than all the others.
  forbidden = 1_000_000
  flat = costs.flat_map(row => row.map(cell => u32(cell?.to_int() else forbidden)))
  var expected = 0
  for row, partner in graph.min_cost_assignment(rows, columns, flat) {
    if partner is some(column) { expected += flat[row * columns + column] }
  }

  unpaired = min(rows, columns) - matching.size
  expect total_cost(costs, matching) + F64(unpaired * forbidden) == F64(expected)
}

test "with any number of pairs, it agrees with the graph library on large tables" (seed: u64) {
  (rows, columns) = each((25, 25), (15, 30), (30, 15))
  top = each(3, 1000)
  gains = random_table(seed, rows, columns, top)
  costs = gains.map(row => row.map(cell => cell.map(gain => -gain)))
  matching = solve(options_of(costs), columns, :least_cost)

  // To the library, a forbidden pair is one that gains nothing.
  flat = gains.flat_map(row => row.map(cell => u32(top - (cell?.to_int() else 0))))
  var expected = 0
  for row, partner in graph.min_cost_assignment(rows, columns, flat) {
    if partner is some(column) { expected += top - flat[row * columns + column] }
  }

  expect total_cost(gains, matching) == F64(expected)
}

test "costs that round give the least total to within rounding" (seed: u64) {
  whole = random_table(seed, 20, 20, 8)
  tenths = whole.map(row => row.map(cell => cell.map(cost => cost * 0.1 + 0.7)))
  exact = solve(options_of(whole), 20, :most_pairs)
  rounded = solve(options_of(tenths), 20, :most_pairs)
  expect rounded.size == exact.size
  expect total_cost(whole, rounded) == total_cost(whole, exact)
}

test "costs near the largest float give the least total, as small ones do" (seed: u64) {
  small = random_table(seed, 20, 20, 8)
  huge = small.map(row => row.map(cell => cell.map(cost => (cost + 8.0) * 2.0.powi(1020))))
  exact = solve(options_of(small), 20, :most_pairs)
  scaled = solve(options_of(huge), 20, :most_pairs)
  expect scaled.size == exact.size
  expect total_cost(small, scaled) == total_cost(small, exact)
}
