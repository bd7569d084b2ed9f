import random
import vectors { vec4 }

test "a line is fitted through points that aren't on one" {
  var line = LeastSquares<2>.new()
  for (x, y) in [(0.0, 1.0), (1.0, 2.0), (2.0, 6.0)] { line.add([x, 1.0], y) }
  [slope, intercept] = line.solve() else panic("three points determine a line")
  expect slope.is_near(2.5, 1e-14) and intercept.is_near(0.5, 1e-14)
}

test "consistent equations are solved, at any scale" (seed: u32) {
  scale = each(1e-9, 1.0, 1e9)
  var rng = random.new(seed), problem = LeastSquares<3>.new()
  for _ in 0..10 {
    row = [rng.normal() * scale, rng.normal() * scale, rng.normal() * scale]
    problem.add(row, row[0] * 2.0 - row[1] * 3.0 + row[2] * 4.0)
  }

  [a, b, c] = problem.solve() else panic("ten equations determine three unknowns")
  expect a.is_near(2.0, 1e-11) and b.is_near(-3.0, 1e-11) and c.is_near(4.0, 1e-11)
}

test "an unknown that counts for almost nothing isn't solved" {
  var problem = LeastSquares<2>.new()
  problem.add([1.0, 0.0], 1.0)
  problem.add([0.0, 1e-9], 1e-9)
  expect problem.solve() is none
}

test "a nearly free direction is found, even if it hides from every pivot" {
  // Taken in this order, the pivots are 1e-6 and 1e-8, but the least eigenvalue is 1e-14.
  var problem = LeastSquares<2>.new()
  problem.add([1e-3, 1.0], 1.0)
  problem.add([0.0, 1e-4], 1.0)
  expect problem.solve() is none
}

test "equations that leave an unknown free, or overflow, have no solution" {
  var problem = LeastSquares<2>.new()
  expect problem.solve() is none

  for x in [0.1, 0.7, 1.3] { problem.add([x, x / 3.0], 1.0) }
  expect problem.solve() is none

  problem.add([10.0, 0.0], F64.max_value())
  expect problem.solve() is none
}

test "the top eigenvector is for the greatest eigenvalue, and not the largest in size" (seed: u32) {
  var rng = random.new(seed)
  top = vec4(rng.normal(), rng.normal(), rng.normal(), rng.normal()).normalize_or_zero()
  (x, y, z, w) = (top.x, top.y, top.z, top.w)
  basis = [[x, y, z, w], [-y, x, -w, z], [-z, w, x, -y], [-w, -z, y, x]]
  eigenvalues = each([1.0, 0.999, -5.0, 0.0], [3.0, -1.0, -1.0, -1.0], [-1.0, -2.0, -3.0, -4.0])

  var matrix = [[0.0; 4]; 4]
  for k, vector in basis {
    for i in 0..4 {
      for j in 0..4 { matrix[i][j] += eigenvalues[k] * vector[i] * vector[j] }
    }
  }

  [a, b, c, d] = top_eigenvector(matrix)
  found = vec4(a, b, c, d)
  expect min((found - top).length(), (found + top).length()) < 1e-10
}

expect top_eigenvector([[0.0; 4]; 4]) == [1.0, 0.0, 0.0, 0.0]
