// Mixes whose shapes are known, for the tests and for the scripts in test/.

import halfspaces { Limit, at_least, at_most, exactly }
import ./helpers { along, widened }

// A point is the buckets of (cement, sand, gravel).
pub fn concrete() -> List<Limit> {
  [
    at_least("cement", [1, 0, 0], 1),
    at_least("sand", [0, 1, 0], 1),
    at_least("gravel", [0, -1, 1], 0),
    at_most("workable", [0, -2, 1], 0),
    at_most("budget", [9, 2, 3], 50),
    exactly("total", [1, 1, 1], 12),
  ]
}

// Returns base, base^2 and so on up to base^10, each mod `modulus`.
pub fn powers(base: Int, modulus: Int) -> List<Int> {
  var power = 1, all = List<Int>()
  for _ in 0..10 {
    power = power * base % modulus
    all.push(power)
  }

  all
}

pub fn mix_total(label: Str) -> Limit { exactly(label, List.filled(10, 1), 100) }

pub fn mix_rule(label: Str, costs: [Int]) -> Limit { at_most(label, costs, 11 * costs.sum()) }

// Ten amounts that add up to 100, under this many rules.
pub fn mix(rules: Size) -> List<Limit> {
  List.filled_by(10, j => at_least("some {j}", along(10, j), 0))
    + [mix_total("total")]
    + List.filled_by(rules, at => mix_rule("rule {at + 1}", powers(at + 2, 23)))
}

// Equations that each work out one more axis from a mix's ten.
pub fn nutrients(count: Size) -> List<Limit> {
  List.filled_by(count, at => {
    exactly("nutrient {at + 1}", powers(at + 2, 101) + along(count, at).map(entry => -entry), 0)
  })
}

// Equations of 0 = 0 on a mix's ten axes.
pub fn idle_rows(count: Size) -> List<Limit> {
  List.filled_by(count, at => exactly("idle {at + 1}", List.filled(10, 0), 0))
}
