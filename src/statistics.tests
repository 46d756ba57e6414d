// Helpers for tests that look at many random deals.
import ./deal { Deal }

// The heart, the draws and the nerves, as small numbers.
pub fn secrets_of(deal: Deal) -> List<Int> {
  [Int(deal.heart)]
    + deal.draws.map(draw => draw.map(lean => Int(lean)) else 4)
    + deal.nerves.map(nerve => Int(nerve))
}

// Whether a count is within four standard deviations of what this chance would give.
pub fn is_plausible(count: Int, tries: Int, chance: F64) -> Bool {
  expected = F64(tries) * chance
  (F64(count) - expected).abs() <= 4.0 * (expected * (1.0 - chance)).sqrt()
}

// Whether the first number of a pair tells nothing about the second, by a chi-squared test. The
// numbers go from 0 to 9.
pub fn are_independent(pairs: [(Int, Int)]) -> Bool {
  var firsts = [0; 10], seconds = [0; 10], both = [[0; 10]; 10]
  for (first, second) in pairs {
    firsts[first] += 1
    seconds[second] += 1
    both[first][second] += 1
  }

  var chi_squared = 0.0
  for first in 0..10 {
    for second in 0..10 {
      expected = F64(firsts[first] * seconds[second]) / F64(pairs.size)
      if expected > 0.0 {
        chi_squared += (F64(both[first][second]) - expected).powi(2) / expected
      }
    }
  }

  // Chance alone goes over this limit less than once in 50,000 tries.
  freedom = F64((firsts.count(count => count > 0) - 1) * (seconds.count(count => count > 0) - 1))
  freedom > 0.0 and chi_squared <= freedom + 4.0 * (2.0 * freedom).sqrt() + 14.0
}

test "numbers that go together, or never vary, don't pass for independent" {
  expect are_independent(List.filled_by(1000, at => (at % 10, at / 10 % 10)))
  expect not are_independent(List.filled_by(1000, at => (at % 10, at % 2)))
  expect not are_independent(List.filled_by(1000, at => (at % 10, 0)))
}
