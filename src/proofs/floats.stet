// Carries inequalities between exact integers over to floats, allowing for rounding.
//
// The prover only converts a number that fits in an Int, so a larger product goes in two halves.

const most_factor = 2_000_000_000_000
const most_half = 4_000_000_000_000_000_000

spec fn is_factor(n: Int) -> Bool { 0 <= n <= most_factor }

proof fn product(a: Int, b: Int, ab: Int) {
  require 0 <= a <= 2_000_000, 0 <= b <= most_factor, 0 <= ab <= most_half, a * b == ab
  claim F64(ab) <= F64(a) * F64(b) * (1.0 + 1e-15) + 1e-20
  claim F64(a) * F64(b) <= F64(ab) * (1.0 + 1e-15) + 1e-20
}

proof fn split(a: Int, b: Int, top: Int, bottom: Int, high: Int, low: Int) {
  require 0 <= a <= most_factor, 0 <= b <= most_factor, a == top * 1_000_000 + bottom
  require 0 <= top <= 2_000_000, 0 <= bottom <= 1_000_000, high == top * b, low == bottom * b
  require 0 <= high <= most_half, 0 <= low <= most_half
  claim F64(high) * 1e6 + F64(low) <= F64(a) * F64(b) * (1.0 + 3e-15) + 1e-13
  claim F64(a) * F64(b) <= (F64(high) * 1e6 + F64(low)) * (1.0 + 3e-15) + 1e-13
}

proof fn add_halves(high: Int, low: Int, high_1: Int, low_1: Int, high_2: Int, low_2: Int) {
  require 0 <= high <= most_half, 0 <= high_1 <= most_half, 0 <= high_2 <= most_half
  require 0 <= low <= most_half, 0 <= low_1 <= most_half, 0 <= low_2 <= most_half
  require high * 1_000_000 + low <= high_1 * 1_000_000 + low_1 + high_2 * 1_000_000 + low_2
  claim F64(high) * 1e6 + F64(low)
    <= ((F64(high_1) * 1e6 + F64(low_1)) + (F64(high_2) * 1e6 + F64(low_2))) * (1.0 + 2e-15) + 1e-13
}

proof fn products(a: Int, b: Int, c: Int, d: Int, e: Int, f: Int) {
  require is_factor(a), is_factor(b), is_factor(c), is_factor(d), is_factor(e), is_factor(f)
  require a * b <= c * d + e * f
  claim F64(a) * F64(b) <= (F64(c) * F64(d) + F64(e) * F64(f)) * (1.0 + 1e-14) + 1e-12

  m = 1_000_000

  split(a, b, a / m, a % m, a / m * b, a % m * b)  // the left side
  split(c, d, c / m, c % m, c / m * d, c % m * d)  // the first term on the right
  split(e, f, e / m, e % m, e / m * f, e % m * f)  // the second
  add_halves(a / m * b, a % m * b, c / m * d, c % m * d, e / m * f, e % m * f)
}

proof fn is_under_roots(n: Int, one: Int, other: Int) {
  require is_factor(n), 1 <= one <= most_factor, 1 <= other <= most_factor, n * n <= one * other
  claim F64(n) <= F64(one).sqrt() * F64(other).sqrt() * (1.0 + 2e-12)

  products(n, n, one, other, 0, 0)
}

proof fn divide(a: F64, b: F64, c: F64, u: F64, v: F64, cos: F64, sin: F64, steps: F64) {
  require 0.0 <= a <= 1e13, 0.0 <= b <= 1e13, 0.0 <= c <= 1e13, 1.0 <= u <= 1e7, 1.0 <= v <= 1e7
  require 0.0 <= cos <= 1e14, 0.0 <= sin <= 1e14, 1.0 <= steps <= 1e6
  require cos <= u * v * (1.0 + 2.1e-12), sin * steps <= u * v * (1.0 + 2.1e-12)
  require a * v * v <= (cos * b + sin * c) * (1.0 + 2e-14) + 2e-12
  claim a / u <= (b / v + c / v / steps) * (1.0 + 3e-12) + 1e-11

  prove a * v * v <= u * v * (b + c / steps) * (1.0 + 2.4e-12) + 3e-12
}

// Think of `uu` and `vv` as two directions' squared lengths, and of `cos` and `sin` as their dot
// and cross products. The sine of the angle between them is at most 1 / steps.
pub proof fn divide_by_lengths(
  a: Int,
  b: Int,
  c: Int,
  uu: Int,
  vv: Int,
  cos: Int,
  sin: Int,
  steps: Int,
) {
  require 0 <= a <= most_factor, 0 <= b <= most_factor, 0 <= c <= most_factor
  require 1 <= uu <= most_factor, 1 <= vv <= most_factor, 1 <= steps <= 1_000_000
  require 0 <= cos, cos * cos <= uu * vv, 0 <= sin, (sin * steps) * (sin * steps) <= uu * vv
  require a * vv <= cos * b + sin * c
  claim F64(a) / F64(uu).sqrt()
    <= (F64(b) / F64(vv).sqrt() + F64(c) / F64(vv).sqrt() / F64(steps)) * (1.0 + 3e-12) + 1e-11

  prove uu * vv <= most_factor * most_factor
  prove cos <= most_factor and sin * steps <= most_factor and sin <= most_factor

  is_under_roots(cos, uu, vv)
  is_under_roots(sin * steps, uu, vv)
  product(steps, sin, sin * steps)
  products(a, vv, cos, b, sin, c)
  divide(F64(a), F64(b), F64(c), F64(uu).sqrt(), F64(vv).sqrt(), F64(cos), F64(sin), F64(steps))
}
