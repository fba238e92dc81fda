type Small = Int where -3 <= it <= 3
type Sample { x: Small, y: Small, z: Small, constant: Small }
type Samples = List<Sample> where it.size <= 5

const small_ranges = [Range { low: -2, high: 4 }; 3]
const wide_ranges = [Range { low: 0, high: 1 << 48 }; 3]

fn sum(x: linear.Factor, y: linear.Factor, z: linear.Factor, constant: Constant) -> Linear {
  pair = linear.combine(x, linear.of_symbol(0), y, linear.of_symbol(1))
  linear.combine(1, pair, z, linear.of_symbol(2)).shifted(constant)
}

fn Sample.built(self) -> Linear { sum(@x, @y, @z, @constant) }

fn Sample.at(self, x: Int, y: Int, z: Int) -> Int { @x * x + @y * y + @z * z + @constant }

test "a bound holds at every point that passes the checks" (checks: Samples, goal: Sample) {
  bound = lowest(checks.map(check => check.built()), goal.built(), small_ranges)
  for x in -2..=4 {
    for y in -2..=4 {
      for z in -2..=4 {
        if checks.all(check => check.at(x, y, z) >= 0) { expect goal.at(x, y, z) >= bound }
      }
    }
  }
}

test "a check gives exactly its bound, through a chain of facts" {
  checks = [sum(1, -1, 0, -2), sum(0, 1, -1, -3)]  // x >= y + 2, and y >= z + 3
  expect lowest(checks, sum(1, 0, 0, 0), wide_ranges) == 5
  expect highest(checks, sum(-1, 0, 1, 0), wide_ranges) == -5
  expect implies(checks, sum(1, 0, -1, -5), wide_ranges)
  expect not implies(checks, sum(1, 0, -1, -6), wide_ranges)
}

test "what's left of a multiple of 4 is a whole step, if it's anything" {
  checks = [sum(1, -4, 0, 0), sum(-1, 4, 0, 0), sum(1, 0, -4, -1)]  // x == 4y, and x > 4z
  expect lowest(checks, sum(1, 0, -4, 0), wide_ranges) == 4
}

test "checks that contradict each other can't be passed" {
  expect lowest([sum(1, 0, 0, -4), sum(-1, 0, 0, 3)], sum(1, 0, 0, 0), wide_ranges) == unreachable
}
