// The two pieces of linear algebra that the solver needs, for small dense matrices.

// An eigenvalue below this share of the matrix's trace leaves few digits that aren't rounding
// error.
const least_eigenvalue = 1e-12

// Each of Jacobi's sweeps about doubles the correct digits, so a 4 by 4 matrix needs five or six.
const jacobi_sweeps = 12

// A linear least-squares problem in n unknowns, kept as its normal equations. The unknowns have to
// be in comparable units, since one that counts for almost nothing is taken to be undetermined.
pub type LeastSquares<n> { matrix: [[F64; n]; n], right_side: [F64; n] }

pub fn LeastSquares.new() -> LeastSquares<n> {
  LeastSquares { matrix: [[0.0; n]; n], right_side: [0.0; n] }
}

// Adds the equation that the unknowns, weighted by `coefficients`, add up to `total`.
pub fn LeastSquares.add(edit self, coefficients: [F64; n], total: F64) {
  for i in 0..n {
    for j in 0..n { @matrix[i][j] += coefficients[i] * coefficients[j] }
    @right_side[i] += coefficients[i] * total
  }
}

// Returns none if the equations don't determine every unknown, or if they overflow.
pub fn LeastSquares.solve(self) -> [F64; n]? {
  var trace = 0.0
  for i in 0..n { trace += @matrix[i][i] }

  // Every pivot can be far above the least eigenvalue, depending on how the axes lie. But lowering
  // the diagonal leaves them all positive only if each eigenvalue is above that amount.
  var lowered = copy self
  for i in 0..n { lowered.matrix[i][i] -= least_eigenvalue * trace }
  _ = try lowered.triangular()

  reduced = try @triangular()
  matrix = reduced.matrix
  var unknowns = copy reduced.right_side
  for i in reverse 0..n {
    for j in i + 1..n { unknowns[i] -= matrix[i][j] * unknowns[j] }
    unknowns[i] /= matrix[i][i]
  }

  if unknowns.all(x => x.is_finite()) { unknowns } else { none }
}

// Clears the entries below the diagonal, or returns none if a pivot isn't positive. The matrix is
// symmetric, so with positive pivots that's stable without swapping rows.
//
// Only this file calls it. But if it's private, `stet prove` counts it as unused generic code, and
// assumes that it breaks no rule.
pub fn LeastSquares.triangular(self) -> LeastSquares<n>? {
  var matrix = copy @matrix, right_side = copy @right_side
  for i in 0..n {
    if not (matrix[i][i] > 0.0) { return none }
    for below in i + 1..n {
      factor = matrix[below][i] / matrix[i][i]
      for j in i..n { matrix[below][j] -= factor * matrix[i][j] }
      right_side[below] -= factor * right_side[i]
    }
  }

  LeastSquares { matrix, right_side }
}

// Returns a unit eigenvector for the greatest eigenvalue of a symmetric matrix, by Jacobi's method.
pub fn top_eigenvector(symmetric: [[F64; 4]; 4]) -> [F64; 4] {
  var matrix = copy symmetric, eigenvectors = [[0.0; 4]; 4]
  for i in 0..4 { eigenvectors[i][i] = 1.0 }

  for _ in 0..jacobi_sweeps {
    for p in 0..4 {
      for q in p + 1..4 {
        if matrix[p][q] == 0.0 { continue }

        // Rotating rows and columns p and q by this angle clears the entries where they cross.
        angle = 0.5 * (2.0 * matrix[p][q] / (matrix[p][p] - matrix[q][q])).atan()
        rotate_rows(edit matrix, p, q, angle)
        matrix = transposed(matrix)
        rotate_rows(edit matrix, p, q, angle)
        rotate_rows(edit eigenvectors, p, q, angle)
      }
    }
  }

  var top = 0
  for i in 1..4 {
    if matrix[i][i] > matrix[top][top] { top = i }
  }

  eigenvectors[top]
}

fn rotate_rows(edit matrix: [[F64; 4]; 4], p: Int, q: Int, angle: F64) {
  require 0 <= p < q < 4

  sine = angle.sin()
  cosine = angle.cos()
  for column in 0..4 {
    (upper, lower) = (matrix[p][column], matrix[q][column])
    matrix[p][column] = cosine * upper + sine * lower
    matrix[q][column] = cosine * lower - sine * upper
  }
}

fn transposed(matrix: [[F64; 4]; 4]) -> [[F64; 4]; 4] {
  var flipped = copy matrix
  for i in 0..4 {
    for j in 0..4 { flipped[i][j] = matrix[j][i] }
  }

  flipped
}
