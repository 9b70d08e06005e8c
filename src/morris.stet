// The mathematics of Morris's counter. With a growth rate of a, a counter that holds c goes up by
// one on each turn with probability (1 + a)^-c, and stands for ((1 + a)^c - 1) / a turns.
import random

// How much more each step of the counter is worth than the one before, in percent. Morris's first
// counter doubled, which is 100. At 0, the counter is exact.
pub type Growth = F64 where it >= 0.0 and it.is_finite(), "must be 0 or more"

// The number of turns that a stored value stands for.
pub fn estimate(growth: Growth, value: Int) -> F64 {
  rate = growth / 100.0
  if rate == 0.0 { return F64(value) }

  (F64(value) * rate.log1p()).expm1() / rate
}

// The standard deviation of an estimate of many turns, as a fraction of them.
pub fn expected_error(growth: Growth) -> F64 { (growth / 100.0 / 2.0).sqrt() }

// The growth rate at which `value` stands for this many turns.
pub fn growth_to_reach(value: Int, turns: Int) -> Growth {
  require 2 <= value < turns

  // These are below and above the answer for any Ints. Each pass halves the range's logarithm.
  var low = 1e-40, high = 1e40
  for _ in 0..64 {
    middle = (low * high).sqrt()
    if estimate(middle, value) < F64(turns) { low = middle } else { high = middle }
  }

  high
}

// How long a counter waits at each value. All the lifetimes of one growth rate share this table, so
// that a draw costs just one logarithm.
pub type Waits { pub readonly growth: Growth, scales: List<F64> }
  claim every value, scale in @scales { identical(scale, scale_at(@growth, value)) }

spec fn scale_at(growth: Growth, value: Size) -> F64 {
  opaque

  -1.0 / (-(-F64(value) * (growth / 100.0).log1p()).exp()).log1p()
}

// Covers the values from 0 to `highest_value`.
pub fn Waits.new(growth: Growth, highest_value: Size) -> Waits {
  claim identical(result.growth, growth)

  log_base = (growth / 100.0).log1p()
  scales = List.filled_by(highest_value + 1, value => {
    chance = (-F64(value) * log_base).exp()
    -1.0 / (-chance).log1p()
  })

  Waits { growth, scales }
}

// A generator's next float, and the generator after it.
pub spec fn next_float(rng: random.Rng) -> (F64, random.Rng) {
  opaque

  var after = rng
  number = after.float()
  (number, after)
}

// The wait that a generator gives at this value, however many turns are left. One that's longer
// than any lifetime is cut short, but is still longer.
pub spec fn wait_at(growth: Growth, value: Size, rng: random.Rng) -> Int {
  opaque

  claim result >= 1

  idle_turns = -(1.0 - next_float(rng).0).ln() * scale_at(growth, value)
  1 + (idle_turns.to_int(0, 1 << 56) else (1 << 56))
}

// Draws the number of turns up to and including the one that raises a counter from `value`. Returns
// none if that's more than `turns_left`.
pub fn Waits.draw(self, value: Size, turns_left: Size, edit rng: random.Rng) -> Int? {
  claim if result is some(wait) { 1 <= wait <= turns_left }

  // The turns that are left only decide whether the wait is used.
  claim match result {
    some(wait) => wait == wait_at(@growth, value, old rng) and identical(rng, next_float(old rng).1)
    none => wait_at(@growth, value, old rng) > turns_left
  }

  if turns_left == 0 { return none }

  // An exponential variable, scaled and rounded down, has exactly the geometric distribution of the
  // number of turns that leave the counter alone.
  idle_turns = -(1.0 - rng.float()).ln() * @scales[value]
  1 + try idle_turns.to_int(0, turns_left - 1)
}
