// The costs that the solver adds and compares, in one float or in two.

// Large costs are scaled by 2^-64, which is exact, so that sums of the largest floats stay finite.
const headroom = 1.0 / 4_294_967_296.0 / 4_294_967_296.0

// Whether a sum is rounded to one float, or keeps twice the digits in two, which is slower.
pub type Precision = plain | doubled

// How one attempt at a problem reads and adds its costs.
pub type Arithmetic {
  // Each option's cost is cut down to the ceiling, and then scaled.
  pub readonly ceiling: F64,
  pub readonly scale: F64,
  pub readonly precision: Precision,
}

pub fn Arithmetic.new(ceiling: F64, precision: Precision) -> Arithmetic {
  // Scaling would round the smallest floats to 0.
  Arithmetic { ceiling, scale: if ceiling > 1.0 { headroom } else { 1.0 }, precision }
}

// What an option costs, less its column's price.
pub fn Arithmetic.net_cost(self, cost: F64, price: Cost) -> Cost {
  capped = if cost < @ceiling { cost } else { @ceiling }
  Cost { amount: capped * @scale }.minus(price, @precision)
}

// Rows that are left out are counted apart from the amount, and outweigh any amount. One large
// penalty in their place would swallow the small differences between costs.
pub data Cost {
  left_out: Int = 0,
  amount: F64 = 0.0,
  // What was rounded off the amount. It stays 0 in plain precision.
  remainder: F64 = 0.0,
}

pub inline fn Cost.plus(self, other: Cost, precision: Precision) -> Cost {
  (amount, remainder) = @add_amount(other.amount, other.remainder, precision)
  Cost { left_out: @left_out + other.left_out, amount, remainder }
}

pub inline fn Cost.minus(self, other: Cost, precision: Precision) -> Cost {
  (amount, remainder) = @add_amount(-other.amount, -other.remainder, precision)
  Cost { left_out: @left_out - other.left_out, amount, remainder }
}

inline fn Cost.add_amount(self, amount: F64, remainder: F64, precision: Precision) -> (F64, F64) {
  if precision is :plain { return (@amount + amount, 0.0) }

  (sum, rounded_off) = exact_sum(@amount, amount)
  exact_sum(sum, rounded_off + (@remainder + remainder))
}

pub fn Cost.is_below(self, other: Cost) -> Bool {
  if @left_out != other.left_out { return @left_out < other.left_out }
  if @amount != other.amount { return @amount < other.amount }
  @remainder < other.remainder
}

// The float that's nearest to a + b, and exactly what that leaves over (Knuth's TwoSum).
fn exact_sum(a: F64, b: F64) -> (F64, F64) {
  sum = a + b
  from_b = sum - a
  (sum, (a - (sum - from_b)) + (b - from_b))
}
