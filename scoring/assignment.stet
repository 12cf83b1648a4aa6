// Solves an assignment problem, with a total that's within one part in 10^11 of the least. The
// graph library's solvers take whole-number costs, which would round distances.
//
// search.stet finds the best matching but for rounding, and its first answer is nearly always good
// enough. This file has the three reasons to solve again, each of which guards one step toward that
// allowance:
//
// 1. `has_outsized_cost`. A sum rounds in step with the largest cost, so that is brought down to
//    within `outsized` times the total.
// 2. `is_near_least`. Many rows' small losses can still add up, so the prices have to show that the
//    total is within `tolerance` of the least. If they don't, the sums get twice the digits.
// 3. `dwarfs_the_rest`. If the caller drops some pairs, what's left may bear all of that excess, so
//    the dropped ones are brought down to within `dwarfing` times the rest.
//
// So the rest's excess is at most (1 + dwarfing) * tolerance of its total, which is 8.25e-12.
import ./cost { Arithmetic }
import ./matching { Matching }
import ./problem { Goal, Option, cost_of, is_allowed, is_largest, is_maximal }
import ./search { Attempt }

const outsized = 1024.0
const tolerance = 2.5e-13
const dwarfing = 32.0

// `options` has a list for each row, which names no column twice. Ties depend only on the order of
// the rows and their options.
pub fn solve(options: [List<Option>], columns: Size, goal: Goal) -> Matching {
  claim result.has_shape(options.size, columns)
  claim is_allowed(result, options)
  claim if goal is :most_pairs { is_maximal(result, options) and is_largest(result, options) }

  // In most frames every object has kept its pairing, and there's nothing to solve.
  if options.all(nearby => nearby.is_empty()) { return Matching.new(options.size, columns) }

  var arithmetic = Arithmetic.new(largest_cost(options), :plain)
  loop {
    attempt = search.solve_once(options, columns, goal, arithmetic)
    arithmetic = finer_arithmetic(attempt, options, goal, arithmetic) else return attempt.matching
  }
}

// Solves for the most pairs, when the caller will drop the flagged rows and their columns. What's
// left has the least total too, however much the dropped pairs cost.
pub fn solve_for_rest(
  take options: List<List<Option>>,
  columns: Size,
  is_dropped: [Bool],
) -> Matching {
  claim result.has_shape(old options.size, columns)
  claim is_allowed(result, old options)
  claim is_maximal(result, old options) and is_largest(result, old options)

  loop {
    // Only the costs change between passes.
    invariant offers_the_same(options, old options)

    matching = solve(options, columns, :most_pairs)

    // A best matching is still one when its own pairs get cheaper, and no other becomes one. So the
    // dropped pairs can be made free for the next pass.
    dropped = make_free(edit options, matching, is_dropped)
    if not dwarfs_the_rest(dropped, options, matching) { return matching }
  }
}

// The arithmetic to solve again with, or none if this attempt is good enough.
fn finer_arithmetic(
  attempt: Attempt,
  options: [List<Option>],
  goal: Goal,
  used: Arithmetic,
) -> Arithmetic? {
  // A total of 0 can't be beaten, and the negative costs of whole tracks are whole numbers.
  total = cost_in_all(options, attempt.matching)
  if total <= 0.0 { return none }

  // The best matching has no cost above this total, so it's still the best when the higher costs
  // are cut down to twice that.
  if has_outsized_cost(used.ceiling, total) { return Arithmetic.new(2.0 * total, used.precision) }

  // Doubled precision loses some 10^15 times less, so no problem that fits in memory needs more.
  if used.precision is :doubled or is_near_least(attempt, options, goal, used) { return none }
  Arithmetic.new(used.ceiling, :doubled)
}

// Whether the largest cost may have rounded away ten of the total's bits. It can stay in the prices
// after its row has been pushed out, and hide the differences between the rest.
fn has_outsized_cost(ceiling: F64, total: F64) -> Bool { total * outsized < ceiling }

// Whether the prices show that the matching's total is within the tolerance of the least. Whatever
// they are, no rival can save more than each row would by taking its best choice at those prices,
// and each column with a positive price would by going unused. Only rounding leaves any to save.
fn is_near_least(
  attempt: Attempt,
  options: [List<Option>],
  goal: Goal,
  arithmetic: Arithmetic,
) -> Bool {
  penalty = search.penalty_for(goal)
  var total = 0.0, saving = 0.0
  for row, row_options in options {
    var held = penalty, best = penalty
    for option in row_options {
      net = arithmetic.net_cost(option.cost, attempt.prices[option.column])
      if net.is_below(best) { best = net }
      if attempt.matching.column_of[row] == option.column {
        held = net
        total += option.cost * arithmetic.scale
      }
    }

    // The net costs are rounded too, which can hide a saving.
    saving += held.amount - best.amount + held.amount.abs() * F64.epsilon()
  }

  for price in attempt.prices {
    if price.left_out == 0 { saving += max(price.amount, 0.0) }
  }

  saving / tolerance <= total
}

// Whether pairs that cost `dropped` may have rounded away the differences between the rest. They're
// free in `options`.
fn dwarfs_the_rest(dropped: F64, options: [List<Option>], matching: Matching) -> Bool {
  if dropped == 0.0 { return false }
  rest = cost_in_all(options, matching)
  rest != 0.0 and (not dropped.is_finite() or dropped > rest * dwarfing)
}

// Sets the cost of each flagged row's pair to 0, and returns what they cost in all.
fn make_free(edit options: List<List<Option>>, matching: Matching, is_flagged: [Bool]) -> F64 {
  claim offers_the_same(options, old options)

  var total = 0.0
  for row, flag in is_flagged {
    if flag and matching.column_of[row] is some(column) {
      total += cost_of(options[row], column)
      options[row] = options[row].map(option => if option.column == column {
        Option { column, cost: 0.0 }
      } else {
        option
      })
    }
  }

  total
}

// The largest size of any cost, whatever its sign.
fn largest_cost(options: [List<Option>]) -> F64 {
  var largest = 0.0
  for row_options in options {
    for option in row_options {
      // This is quicker than `max`, which has to allow for NaN.
      if option.cost.abs() > largest { largest = option.cost.abs() }
    }
  }

  largest
}

fn cost_in_all(options: [List<Option>], matching: Matching) -> F64 {
  var total = 0.0
  for row, partner in matching.column_of {
    if partner is some(column) { total += cost_of(options[row], column) }
  }

  total
}

// Whether the two differ only in their costs.
spec fn offers_the_same(options: [List<Option>], others: [List<Option>]) -> Bool {
  options.size == others.size and every row, row_options in options {
    row_options.size == others[row].size
      and every index, option in row_options { option.column == others[row][index].column }
  }
}
