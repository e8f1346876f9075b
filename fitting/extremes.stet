// Finds the best basis for a percentile near 0 or 1, where nearly every row is on one side.
//
// There a pivot can pass only a few rows, so pivoting would creep along the edge of the data. This
// fits a sample instead, with all of the other rows added up into one. Their loss is just that
// row's so long as they stay on the crowded side, so once they all do, the sample's best plane is
// the data's. Until then, some of the *strays* join the sample, as in Clarkson's algorithm.
import big { Integer }
import ../numbers/fraction { Fraction }
import ../numbers/whole
import ./dataset { Dataset, Row }
import ./plane { Plane }
import ./simplex { Side, Simplex }

// Each round takes a pass over all of the rows, so it isn't worth adding fewer strays than this.
const least_batch = 32

// Moves the basis to where `Simplex.solve` would, and returns its rows.
internal fn solve(edit search: Simplex, percentile: Fraction, crowded: Side) -> List<Size> {
  // Rows can only be added up as they are if they all have the same weight.
  proved require search.dataset.is_unscaled()

  var sample = search.basis.support()
  for _ in 0..search.dataset.rows.size {  // Each round but the last adds a row.
    rest = others_than(sample, search.dataset)
    plane = fit_sample(edit search, percentile, sample, sum_of(rest, search.dataset, crowded))
    strays = rest.filter(at => {
      residual = plane.residual(search.dataset.rows[at])
      simplex.side_of(at, residual, search.basis, search.dataset) != crowded
    })

    if strays.is_empty() { break }
    count = min(strays.size, max(sample.size, least_batch))
    for at in 0..count { sample.push(strays[at * strays.size / count]) }
    sample.sort()  // The nudges go by the order of the rows.
  }

  search.basis.support()
}

fn others_than(sample: [Size], dataset: Dataset) -> List<Size> {
  var is_sampled = List.filled(dataset.rows.size, false), others = List<Size>()
  for at in sample { is_sampled[at] = true }
  for at in 0..dataset.rows.size {
    if not is_sampled[at] { others.push(at) }
  }

  others
}

// The sum is moved a little toward the crowded side, so that its own nudge never decides its side.
fn sum_of(positions: [Size], dataset: Dataset, crowded: Side) -> Row {
  var terms = List.filled(dataset.width, whole.zero()), outcome = Integer.from_int(crowded.sign)
  for at in positions {
    row = dataset.rows[at]
    for column, edit term in terms { term = term.add(row.terms[column]) }
    outcome = outcome.add(row.outcome)
  }

  Row { terms, outcome, multiplier: whole.one() }
}

// Returns the best plane for the sample and the sum of the rest, and moves the basis to the sampled
// rows that pin it. The sample has to hold the basis's rows.
fn fit_sample(edit search: Simplex, percentile: Fraction, sample: [Size], take rest: Row) -> Plane {
  rows = sample.map(at => search.dataset.rows[at]) + [rest]
  start = search.basis.pins.map(pin => Size(sample.partition_point(at => at < pin.row)))
  var small = Simplex(search.dataset.with_rows(rows), start) catch _ {
    panic("the basis's rows fix a plane")
  }

  solution = small.solve(percentile)
  search.move_to(solution.support.filter(at => at < sample.size).map(at => sample[at]))
  solution.plane
}
