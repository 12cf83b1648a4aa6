import graph
import random

// A table has a row of costs for each row, with none where a pair isn't allowed.
fn options_of(table_rows: [List<F64?>]) -> List<List<Option>> {
  table_rows.map(costs => {
    var options = List<Option>()
    for column, cell in costs {
      if cell is some(cost) { options.push(Option { column, cost }) }
    }

    options
  })
}

fn random_table(seed: u64, rows: Size, columns: Size, costs: Int) -> List<List<F64?>> {
  var rng = random.new(seed)
  percent_allowed = 10 + rng.below(91)
  List.filled_by(rows, _ => List.filled_by(columns, _ => {
    if rng.below(100) < percent_allowed { some(F64(rng.below(costs))) } else { none }
  }))
}

fn total_cost(costs: [List<F64?>], matching: Matching) -> F64 {
  var total = 0.0
  for row, partner in matching.column_of {
    if partner is some(column) { total += costs[row][column] else panic("not allowed") }
  }

  total
}

// The size and total cost of every possible matching.
fn all_outcomes(costs: [List<F64?>], taken: [Int]) -> List<(Int, F64)> {
  first = costs.first() else return [(0, 0.0)]
  var outcomes = all_outcomes(costs[1..], taken)
  for column, cell in first {
    if cell is some(cost) and not taken.has(column) {
      for (size, total) in all_outcomes(costs[1..], taken + [column]) {
        outcomes.push((size + 1, total + cost))
      }
    }
  }

  outcomes
}

test "the cheapest single pair gives way to a cheaper total" {
  costs: List<List<F64?>> = [[1.0, 2.0], [2.0, 9.0]]
  expect solve(options_of(costs), 2, :most_pairs).column_of == [some(1), some(0)]
}

test "one more pair is worth any cost" {
  costs: List<List<F64?>> = [[0.0, 1e300], [1e300, none]]
  expect solve(options_of(costs), 2, :most_pairs).column_of == [some(1), some(0)]
}

test "a later row pushes out a dearer one, but not an equal one" {
  expect solve(options_of([[2.0], [1.0]]), 1, :most_pairs).column_of == [none, some(0)]
  expect solve(options_of([[1.0], [1.0]]), 1, :most_pairs).column_of == [some(0), none]
}

test "costs whose sums would overflow are still compared" {
  top = F64.max_value()
  costs: List<List<F64?>> = [[top * 0.9, top * 0.95], [top * 0.9, top]]
  expect solve(options_of(costs), 2, :most_pairs).column_of == [some(1), some(0)]
}

test "a huge cost elsewhere doesn't hide a small difference" {
  costs: List<List<F64?>> = [[1e300, 1e300, 1e300], [none, 1e-9, 2e-9], [none, 2e-9, 9e-9]]
  expect solve(options_of(costs), 3, :most_pairs).column_of == [some(0), some(2), some(1)]
}

test "a huge cost that was pushed out doesn't hide a small difference" {
  huge = each(1e18, F64.max_value())
  expect solve(options_of([[huge], [2.0], [1.0]]), 1, :most_pairs).row_of == [some(2)]
}

test "the smallest floats are still compared" {
  expect solve(options_of([[2e-305], [1e-306]]), 1, :most_pairs).row_of == [some(1)]
}

type Side = Int where 0 <= it <= 5

test "it agrees with trying every matching" (seed: u64, rows: Side, columns: Side) {
  costs = random_table(seed, rows, columns, each(3, 100))
  matching = solve(options_of(costs), columns, :most_pairs)
  best = all_outcomes(costs, []).min_by(((size, total)) => (-size, total))
  expect best == (matching.size, total_cost(costs, matching))
}

test "costs of very different sizes give the least total, to within its rounding" (seed: u64) {
  var rng = random.new(seed)
  sizes = [1e-310, 1e-20, 1.0, 1e9, 1e18, 1e300]
  (rows, columns) = each((5, 2), (5, 4), (4, 4), (3, 5))
  costs = random_table(seed, rows, columns, 9)
    .map(row => row.map(cell => cell.map(cost => (cost + 1.0) * sizes[rng.below(sizes.size)])))
  matching = solve(options_of(costs), columns, :most_pairs)
  (most, least) =
    all_outcomes(costs, []).min_by(((size, total)) => (-size, total)) else panic("there's one")
  expect matching.size == most
  expect total_cost(costs, matching) <= least * (1.0 + 1e-11)
}

test "a large cost that was pushed out doesn't hide a near tie" {
  large = 2.0.powi(each(0..60))
  expect solve(options_of([[large], [0.5 + 1e-12], [0.5]]), 1, :most_pairs).row_of == [some(2)]
}

test "with any number of pairs, it agrees with trying every matching" (
  seed: u64,
  rows: Side,
  columns: Side,
) {
  costs = random_table(seed, rows, columns, each(4, 100))
    .map(row => row.map(cell => cell.map(cost => 1.0 - cost)))
  matching = solve(options_of(costs), columns, :least_cost)
  best = all_outcomes(costs, []).min_by(((_, total)) => total)
  expect best?.1 == total_cost(costs, matching)
}

test "it agrees with the graph library on tables too large to try in full" (seed: u64) {
  (rows, columns) = each((25, 25), (15, 30), (30, 15))
  costs = random_table(seed, rows, columns, 1000)
  matching = solve(options_of(costs), columns, :most_pairs)

  // The library has to pair all that it can, so a forbidden pair costs more than all the others.
  forbidden = 1_000_000
  flat = costs.flat_map(row => row.map(cell => u32(cell?.to_int() else forbidden)))
  var expected = 0
  for row, partner in graph.min_cost_assignment(rows, columns, flat) {
    if partner is some(column) { expected += flat[row * columns + column] }
  }

  unpaired = min(rows, columns) - matching.size
  expect total_cost(costs, matching) + F64(unpaired * forbidden) == F64(expected)
}

test "with any number of pairs, it agrees with the graph library on large tables" (seed: u64) {
  (rows, columns) = each((25, 25), (15, 30), (30, 15))
  top = each(3, 1000)
  gains = random_table(seed, rows, columns, top)
  costs = gains.map(row => row.map(cell => cell.map(gain => -gain)))
  matching = solve(options_of(costs), columns, :least_cost)

  // To the library, a forbidden pair is one that gains nothing.
  flat = gains.flat_map(row => row.map(cell => u32(top - (cell?.to_int() else 0))))
  var expected = 0
  for row, partner in graph.min_cost_assignment(rows, columns, flat) {
    if partner is some(column) { expected += top - flat[row * columns + column] }
  }

  expect total_cost(gains, matching) == F64(expected)
}

test "costs that round give the least total to within rounding" (seed: u64) {
  whole = random_table(seed, 20, 20, 8)
  tenths = whole.map(row => row.map(cell => cell.map(cost => cost * 0.1 + 0.7)))
  exact = solve(options_of(whole), 20, :most_pairs)
  rounded = solve(options_of(tenths), 20, :most_pairs)
  expect rounded.size == exact.size
  expect total_cost(whole, rounded) == total_cost(whole, exact)
}

test "costs near the largest float give the least total, as small ones do" (seed: u64) {
  small = random_table(seed, 20, 20, 8)
  huge = small.map(row => row.map(cell => cell.map(cost => (cost + 8.0) * 2.0.powi(1020))))
  exact = solve(options_of(small), 20, :most_pairs)
  scaled = solve(options_of(huge), 20, :most_pairs)
  expect scaled.size == exact.size
  expect total_cost(small, scaled) == total_cost(small, exact)
}
