// A slow, plain fit that uses none of the package's code. It tries the plane through every choice
// of rows, by Cramer's rule. A row is its terms and then its outcome.
import random

// The loss is times the denominator, and times 100.
pub data Candidate { numerators: List<Int>, denominator: Int, loss: Int }

// Returns none if no choice of rows fixes a plane.
pub fn best_plane(rows: [List<Int>], width: Size, percent: Int) -> Candidate? {
  var best: Candidate? = none
  for mask in 0..(1 << rows.size) {
    var chosen = List<List<Int>>()
    for at, row in rows {
      if (mask >> at) % 2 == 1 { chosen.push(row) }
    }

    if chosen.size != width { continue }
    candidate = plane_through(chosen, rows, percent) else continue
    if best is some(rival) and rank(rival, candidate) <= rank(candidate, rival) { continue }
    best = candidate
  }

  best
}

// A plane's loss and then its coefficients, over a denominator that it shares with the other.
fn rank(candidate: Candidate, other: Candidate) -> List<Int> {
  ([candidate.loss] + candidate.numerators).map(n => n * other.denominator)
}

fn plane_through(chosen: [List<Int>], rows: [List<Int>], percent: Int) -> Candidate? {
  width = chosen.size
  signed = determinant(chosen.map(row => copy row[..width]))
  if signed == 0 { return none }
  numerators = List.filled_by(width, column => {
    replaced = chosen.map(row => row[..column] + [row[width]] + row[column + 1..width])
    determinant(replaced) * signed.sign()
  })

  var loss = 0
  for row in rows {
    var residual = row[width] * signed.abs()
    for column, numerator in numerators { residual -= row[column] * numerator }
    loss += max(percent * residual, (percent - 100) * residual)
  }

  Candidate { numerators, denominator: signed.abs(), loss }
}

pub fn determinant(matrix: [List<Int>]) -> Int {
  if matrix.is_empty() { return 1 }
  var total = 0
  for column, entry in matrix[0] {
    minor = determinant(matrix[1..].map(row => row[..column] + row[column + 1..]))
    total += if column % 2 == 0 { entry * minor } else { -entry * minor }
  }

  total
}

// Rows of numbers from -spread to spread. A small spread makes many ties.
pub fn random_rows(
  edit rng: random.Rng,
  count: Size,
  length: Size,
  spread: Size,
) -> List<List<Int>> {
  List.filled_by(count, _ => List.filled_by(length, _ => rng.below(2 * spread + 1) - spread))
}
