// How high the likelihood of a trait with hills can be at ratios where it hasn't been worked out.
//
// Each probe puts a floor under the penalty and under the squares of hill_outline.stet, at all
// ratios. The floors meet the truth at the probes, so a few of those rule out most of the range.
import ./climb { Reading }
import ./hill_equations { HillRound }
import ./hill_outline { HillOutline, field_penalty }
import ./ratios { Ratios, Region }

// A function of the ratios that's a straight line in each.
data Plane { level: F64, slope: Ratios }

fn Plane.at(self, ratios: Ratios) -> F64 { @level + @slope.dot(ratios) }

// A weighted sum of the plots that no block or year affects. It has the weight of each harvest, and
// their totals for each hill and each variety.
data Contrast { harvests: List<F64>, hills: List<F64>, varieties: List<F64> }

// Their covariance, over the variance of noise.
fn Contrast.covariance(self, other: Contrast) -> Plane {
  Plane {
    level: dot(@harvests, other.harvests),
    slope: Ratios { merit: dot(@varieties, other.varieties), spot: dot(@hills, other.hills) },
  }
}

fn dot(a: [F64], b: [F64]) -> F64 {
  var sum = 0.0
  for i, cell in a { sum += cell * b[i] }
  sum
}

pub type HillCeiling {
  pub readonly outline: HillOutline,
  // Each is above exp(-field penalty / field rank). That's concave, and these are its tangents.
  tangents: List<Plane> = [],
  // The contrasts are the errors at some of the probes. Each one's value is that probe's squares.
  contrasts: List<Contrast> = [],
  values: List<F64> = [],
  covariances: List<List<Plane>> = [],  // a lower triangle
}

pub fn HillCeiling.new(take outline: HillOutline) -> HillCeiling { HillCeiling { outline } }

// These raise each tangent and each variance by more than rounding can have lowered them.
const tangent_margin = 1e-9
const variance_margin = 1e-12

// Takes a round in which lane k had this reading. Contrasts are costly, so it's only kept as one if
// the ceiling there would otherwise be more than `allowed` above the truth.
pub fn HillCeiling.add(edit self, round: HillRound, k: Size, reading: Reading, allowed: F64) {
  rank = @outline.field_rank
  size = (-field_penalty(round, k) / rank).exp()
  slope = Ratios {
    merit: size * round.merits.doubt[k] / rank,
    spot: size * round.spots.doubt[k] / rank,
  }

  @tangents.push(Plane { level: size * (1.0 + tangent_margin) - slope.dot(reading.at), slope })
  if not @contrasts.is_empty() and @near(reading.at).at(reading.at) <= reading.height + allowed {
    return
  }

  @contrasts.push(Contrast {
    harvests: round.errors.map(error => error[k]),
    hills: round.hill_pulls.map(pull => pull[k]),
    varieties: round.evidence.map(each => each.pull[k]),
  })

  newest = @contrasts.size - 1
  var row = @contrasts.map(each => each.covariance(@contrasts[newest]))
  row[newest] = Plane { level: 0.0, slope: Ratios { merit: 0.0, spot: 0.0 } }.plus(
    row[newest],
    1.0 + variance_margin,
  )
  @covariances.push(row)
  @values.push(round.field.residual_squares[k])
}

fn Plane.plus(self, other: Plane, times: F64) -> Plane {
  Plane { level: @level + times * other.level, slope: @slope.plus(other.slope, times) }
}

// A ceiling over the whole range, which is tightest in one place.
pub type Cover { ceiling: read HillCeiling, variance: Plane }

// At any ratios, the squares are at least any contrast's value squared, over its variance. This
// takes the blend of the contrasts for which that's greatest at `center`, and scales it to a value
// of 1.
pub fn HillCeiling.near(self, center: Ratios) -> Cover {
  blend = solve(@covariances.map(row => row.map(cell => cell.at(center))), @values)
  value = dot(blend, @values)
  var variance = Plane { level: 0.0, slope: Ratios { merit: 0.0, spot: 0.0 } }
  for i, row in @covariances {
    for j, cell in row {
      variance =
        variance.plus(cell, blend[i] / value * blend[j] / value * if i == j { 1.0 } else { 2.0 })
    }
  }

  Cover { ceiling: self, variance }
}

// Cholesky's method, on a lower triangle. A row that adds nothing to those before it gets a 0.
fn solve(take rows: List<List<F64>>, wanted: [F64]) -> List<F64> {
  var solution = copy wanted
  for i in 0..rows.size {
    for j in 0..i {
      rows[i][j] = (rows[i][j] - dot(rows[i][..j], rows[j])) / rows[j][j]
    }

    pivot = rows[i][i] - dot(rows[i][..i], rows[i])
    rows[i][i] = if pivot > 0.0 { pivot.sqrt() } else { F64.infinity() }
    solution[i] = (solution[i] - dot(solution[..i], rows[i])) / rows[i][i]
  }

  for i, row in reverse rows {
    solution[i] /= row[i]
    for j in 0..i { solution[j] -= row[j] * solution[i] }
  }

  solution
}

pub fn Cover.at(self, ratios: Ratios) -> F64 {
  var lowest = F64.infinity()
  for tangent in @ceiling.tangents { lowest = min(lowest, tangent.at(ratios)) }
  outline = @ceiling.outline
  penalty = outline.known_penalty(ratios) - outline.field_rank * lowest.ln()
  (outline.freedom * @variance.at(ratios).ln() - penalty) / 2.0
}

// No height in the region is above this. The true exp(penalty / freedom) is concave, and a plane
// over a concave function is greatest at a corner.
pub fn Cover.over(self, region: Region) -> F64 {
  var highest = -F64.infinity()
  corners = region.corners()
  for i, corner in corners {
    if i == 0 or corner != corners[i - 1] { highest = max(highest, @at(corner)) }
  }

  highest
}
