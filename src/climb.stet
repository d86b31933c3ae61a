// The search for a peak of a trait's likelihood, when it has both a merit and a spot.
//
// This is Newton's method, within a reach that shrinks if a step goes downhill. Each round tries
// one step. If that's kept, the slopes just beside it give the curvature for the next.
import ./ratios { Gauge, Ratios, Region }

// Distances are as in `Gauge.distance`. A climb has settled once its next step is within this.
const tolerance = 1e-9

// How far beside a step the curvature is measured, and how far from there it's still good enough to
// show that the climb has settled.
const nudge = 1e-6
const near = 1e-3

const max_reach = 8.0

// A ratio this small is taken as 0, and one that's falling fast tries 0 once it's below `small`.
const negligible = 1e-7
const small = 1e-3

// Heights that are closer than this may differ by rounding, so their slopes are compared instead.
const height_noise = 1e-7

// A step that loses less than this is still kept, as one to an exact 0 may have to be.
const harmless_loss = 1e-9

// The log likelihood at some ratios, and its slope in each of them.
pub data Reading { at: Ratios, height: F64, slope: Ratios }

// How the slopes change with merit, and with spot.
data Curvature { merit: Ratios, spot: Ratios }

fn Curvature.times(self, step: Ratios) -> Ratios {
  Ratios { merit: @merit.dot(step), spot: @spot.dot(step) }
}

// What the next reading is for.
type Stage =
  | start
  | more_merit(Reading)
  | more_spot(Reading, Ratios)
  | step(Reading, Curvature)
  | settled(Reading)

pub type Climb {
  gauge: Gauge,
  pub readonly wanted: Ratios,
  pub readonly rounds: Int = 0,
  stage: Stage = :start,
  reach: F64 = 1.0,
}

pub fn Climb.new(gauge: Gauge, start: Ratios) -> Climb { Climb { gauge, wanted: start } }

pub fn Climb.peak(self) -> Reading? {
  if @stage is :settled(peak) { peak } else { none }
}

// Whether the next reading would count as a round.
pub fn Climb.needs_round(self) -> Bool { @stage is :start | :step(_, _) }

// Takes the reading that was wanted.
pub fn Climb.advance(edit self, reading: Reading) {
  claim @rounds == old @rounds + Int((old self).needs_round())

  if @needs_round() { @rounds += 1 }
  match copy @stage {
    :start => @look_around(reading)
    :more_merit(here) => {
      @stage = :more_spot(here, change_in_slope(here, reading, reading.at.merit - here.at.merit))
      @wanted = Ratios { ..here.at, spot: here.at.spot + nudge * @gauge.units(here.at).spot }
    }
    :more_spot(here, merit) => {
      spot = change_in_slope(here, reading, reading.at.spot - here.at.spot)

      // Both nudges measured this. The one in spot is never the smaller, so it has less rounding.
      @take_step(here, Curvature { merit: Ratios { ..merit, spot: spot.merit }, spot })
    }
    :step(here, curvature) => @judge_step(here, curvature, reading)
    :settled(_) => panic("a settled climb wants no reading")
  }
}

fn change_in_slope(from: Reading, to: Reading, step: F64) -> Ratios {
  change = to.slope.minus(from.slope)
  Ratios { merit: change.merit / step, spot: change.spot / step }
}

fn Climb.look_around(edit self, here: Reading) {
  @stage = :more_merit(here)
  @wanted = Ratios { ..here.at, merit: here.at.merit + nudge * @gauge.units(here.at).merit }
}

fn Climb.take_step(edit self, here: Reading, curvature: Curvature) {
  @wanted = @aim(here, curvature)
  @stage = if @has_arrived(here.at, @wanted) { :settled(here) } else { :step(here, curvature) }
}

// A goal only counts if its merit isn't exactly 0, so no step to or from there is too small to
// take.
fn Climb.has_arrived(self, here: Ratios, next: Ratios) -> Bool {
  @gauge.distance(here, next) <= tolerance and (here.merit == 0.0) == (next.merit == 0.0)
}

fn Climb.judge_step(edit self, from: Reading, curvature: Curvature, to: Reading) {
  distance = @gauge.distance(from.at, to.at)
  var rise = to.height - from.height
  if rise.abs() < height_noise {
    rise = rise_along(from.slope.plus(to.slope), from.at, to.at) / 2.0
  }

  @reach = if rise > 0.0 {
    min(max(@reach, 2.0 * distance), max_reach)
  } else {
    min(@reach, distance) / 4.0
  }

  if not rise > -harmless_loss {
    @take_step(from, curvature)
  } else if distance <= near and @has_arrived(to.at, @aim(to, curvature)) {
    @stage = :settled(to)
  } else {
    @look_around(to)
  }
}

fn Climb.aim(self, here: Reading, curvature: Curvature) -> Ratios {
  units = @gauge.units(here.at)
  down = here.at.plus(units, -@reach / (1.0 + @reach))
  var low = Ratios { merit: max(down.merit, 0.0), spot: max(down.spot, 0.0) }
  var high = here.at.plus(units, @reach)
  best = highest_in(Region(low, high), here, curvature)
  if tries_zero(best.merit, here.at.merit, units.merit) { (low.merit, high.merit) = (0.0, 0.0) }
  if tries_zero(best.spot, here.at.spot, units.spot) { (low.spot, high.spot) = (0.0, 0.0) }
  highest_in(Region(low, high), here, curvature)
}

// Where the likelihood is very flat at 0, Newton's steps would only ever go part of the way there.
fn tries_zero(next: F64, now: F64, unit: F64) -> Bool {
  next < negligible * unit or next < min(small * unit, 0.7 * now)
}

// Where the likelihood would be highest, if its curvature were the same throughout the region.
fn highest_in(region: Region, here: Reading, curvature: Curvature) -> Ratios {
  (slope, merit, spot) = (here.slope, curvature.merit, curvature.spot)
  determinant = merit.merit * spot.spot - merit.spot * spot.merit
  top = here.at.plus(
    Ratios {
      merit: merit.spot * slope.spot - spot.spot * slope.merit,
      spot: spot.merit * slope.merit - merit.merit * slope.spot,
    },
    1.0 / determinant,
  )

  if merit.merit < 0.0 and determinant > 0.0 and region.has(top) { return top }

  // Otherwise it's at a corner, or at the top of an edge.
  corners = region.corners()
  var places = copy corners[..]
  for i, corner in corners {
    edge = corners[(i + 1) % corners.size].minus(corner)
    bend = curvature.times(edge).dot(edge)
    along = -slope.plus(curvature.times(corner.minus(here.at))).dot(edge) / bend
    if bend < 0.0 and 0.0 < along < 1.0 { places.push(corner.plus(edge, along)) }
  }

  places.max_by(
    place => rise_along(slope.plus(curvature.times(place.minus(here.at)), 0.5), here.at, place)
  ) else panic("a region has corners")
}

// On the edge where noise is least, the slope across it is steep. Rounding takes each step a little
// way across, which would count for more than a short step along it does.
fn rise_along(slope: Ratios, from: Ratios, to: Ratios) -> F64 {
  step = to.minus(from)
  is_along = (step.merit + step.spot).abs() <= 1e-15 * (from.merit + from.spot)
  if is_along { (slope.spot - slope.merit) * step.spot } else { slope.dot(step) }
}
