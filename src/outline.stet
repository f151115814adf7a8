// Turns a parcel's shadows into bounds on its size.
//
// The inner outline joins the places where a beam was surely blocked. The outer one holds every
// place that the parcel could have reached unseen, given that its parts are at least 30 mm across
// and have no corner sharper than a right angle. Such a corner reaches into an opening by at most
// half of the opening's width, whether that's between two beams or between two readings of one.
import ./beams { Beams }
import ./calipers { Interval, Rectangle, fits_around, fits_within }
import ./hiding { widest_opening }
import ./history { History, Shadow }
import ./hull { Direction, Hull, Point, progress, reach }
import ./rig { Beam, beam_count, position, ticks_per_mm }
import ./size { Bounds, Measurement, Millimeters }
import ./track { Span }

// What one frame saw of one parcel. `span` is all the belt that the parcel could cover.
pub data View { history: read History, blind: Beams, span: Span }

// Adds the belt that a corner could reach at each end, between two working beams.
pub fn with_corners(span: Span) -> Span {
  Span { first: span.first - widest_opening / 2, last: span.last + 1 + widest_opening / 2 }
}

// The belt that a parcel could cover, if its shadows surely cover `group`.
pub fn possible_span(seen: History, group: Span) -> Span {
  // It takes in the parcel's shadows, and the 7 mm that a corner could reach between two beams.
  claim result.first <= group.first - 14 and group.last + 14 < result.last
  claim every shadow in seen.shadows {
    if shadow.sure.overlaps(group) {
      result.first <= shadow.possible.first - 14 and shadow.possible.last + 14 < result.last
    }
  }

  var span = group
  for shadow in seen.shadows {
    if shadow.sure.overlaps(group) { span = span.joined(shadow.possible) }
  }

  with_corners(span)
}

fn View.shadows(self) -> List<Shadow> {
  claim every shadow in @history.shadows {
    if shadow.possible.overlaps(@span) { result.has(shadow) }
  }

  claim every shadow in result {
    shadow.possible.overlaps(@span) and @history.shadows.has(shadow)
  }

  @history.shadows_over(@span)
}

// A fence is the nearest beam that would have seen the parcel cross it. A blind beam never is one.
fn View.fence_from(self, start: Int, step: Int) -> Beam? {
  proved require step == 1 or step == -1
  claim if result is some(fence) { not @blind.has(fence) and (fence - start) * step >= 0 }
  claim every beam: Beam {
    if 0 <= start < beam_count and (beam - start) * step >= 0 and not @blind.has(beam) {
      result is some(fence) and (beam - fence) * step >= 0
    }
  }

  var next = start
  while Beam.of(next) is some(beam) {
    if not @blind.has(beam) { return beam }
    next += step
  }

  none
}

// How far a corner could have poked past a fence between two of its readings.
fn View.overshoot(self, fence: Beam, span: Span) -> Int {
  claim every depth: Int {
    if @could_poke_past(fence, depth, span) { depth <= result }
  }

  @history.widest_gap(fence, span).ceil_div(2)
}

// A reading may have been taken anywhere in its tick, so the first one only counts from its end.
spec fn is_between_dark_readings(point: Point, shadow: Shadow) -> Bool {
  point.y == 4 * shadow.beam + 2 and shadow.sure.first < point.x <= shadow.sure.last
}

fn inner_points(shadows: [Shadow]) -> List<Point> {
  claim every point in result {
    any shadow in shadows { is_between_dark_readings(point, shadow) }
  }

  claim every shadow in shadows {
    if shadow.sure.first < shadow.sure.last {
      result.has(Point { x: shadow.sure.first + 1, y: position(shadow.beam) })
        and result.has(Point { x: shadow.sure.last, y: position(shadow.beam) })
    }
  }

  var points = List<Point>()
  for shadow in shadows {
    if shadow.sure.first < shadow.sure.last {
      points.push(Point { x: shadow.sure.first + 1, y: position(shadow.beam) })
      points.push(Point { x: shadow.sure.last, y: position(shadow.beam) })
    }
  }

  points
}

// Whether no working beam stands between these two.
spec fn View.is_open_between(self, one: Beam, other: Beam) -> Bool {
  every beam: Beam {
    if min(one, other) < beam < max(one, other) { @blind.has(beam) }
  }
}

// Whether a corner this far past a beam could have slipped between two of its readings. Two ticks
// may go unread anywhere.
spec fn View.could_poke_past(self, beam: Beam, depth: Int, span: Span) -> Bool {
  depth <= 1 or any gap in @history.gaps[beam] {
    gap.overlaps(span) and depth <= (gap.last - gap.first + 1).ceil_div(2)
  }
}

// Whether the part that cast a shadow could reach a place without being seen by the beam `other`:
// in the opening between the two beams, or just past `other`.
spec fn View.could_hide(self, place: Point, shadow: Shadow, other: Beam) -> Bool {
  (here, there) = (4 * shadow.beam + 2, 4 * other + 2)
  (front, back) = (shadow.possible.first, shadow.possible.last + 1)
  half = (there - here).abs() / 2
  depth = if there > here { place.y - there } else { there - place.y }
  other != shadow.beam
    and @is_open_between(shadow.beam, other)
    and ((min(here, there) <= place.y <= max(here, there)
        and front - half <= place.x <= back + half)
      or (not @blind.has(other)
        and front <= place.x <= back
        and depth >= 0
        and @could_poke_past(other, depth, shadow.possible)))
}

// Whether there are points on all four diagonals of a place, which puts it inside their hull.
spec fn surround(points: [Point], place: Point) -> Bool {
  (any p in points { p.x <= place.x and p.y <= place.y })
    and (any p in points { p.x <= place.x and p.y >= place.y })
    and (any p in points { p.x >= place.x and p.y <= place.y })
    and (any p in points { p.x >= place.x and p.y >= place.y })
}

pub proof fn surrounded_is_inside(points: [Point], place: Point, toward: Direction) {
  require surround(points, place)
  claim progress(place, toward) <= reach(points, toward)

  prove every p in points {
    if (if toward.x >= 0 { p.x >= place.x } else { p.x <= place.x })
        and (if toward.y >= 0 { p.y >= place.y } else { p.y <= place.y }) {
      progress(place, toward) <= progress(p, toward)
    }
  }
}

// Whether there's a working beam on each side of this one, with no seven blind ones in a row
// between.
spec fn View.is_fenced(self, beam: Beam) -> Bool {
  any left: Beam, right: Beam {
    left < beam < right
      and not @blind.has(left)
      and not @blind.has(right)
      and if @blind.has(beam) { right - left <= 7 } else { beam - left <= 7 and right - beam <= 7 }
  }
}

// Adds the corners of what could hide between a shadow and one of its fences, or just past that.
fn View.add_fringe(self, edit points: List<Point>, shadow: Shadow, fence: Beam, opening: Int) {
  proved require fence != shadow.beam
    and not @blind.has(fence)
    and @is_open_between(shadow.beam, fence)
  proved require opening >= 4 * (fence - shadow.beam).abs()
  claim (old points).is_prefix_of(points)
  claim every place: Point, other: Beam {
    if (other > shadow.beam) == (fence > shadow.beam) and @could_hide(place, shadow, other) {
      surround(points, place)
    }
  }

  (front, back) = (shadow.possible.first, shadow.possible.last + 1)
  for y in [position(shadow.beam), position(fence)] {
    points.push(Point { x: front - opening.ceil_div(2), y })
    points.push(Point { x: back + opening.ceil_div(2), y })
  }

  overshoot = @overshoot(fence, shadow.possible)
  beyond = position(fence) + if fence > shadow.beam { overshoot } else { -overshoot }
  points.push(Point { x: front, y: beyond })
  points.push(Point { x: back, y: beyond })
}

// Returns none if the parcel could extend any distance: out of the frame, or along blind beams.
fn View.outer_points(self, shadows: [Shadow]) -> List<Point>? {
  claim (result is not none) == every shadow in shadows { @is_fenced(shadow.beam) }

  // A blind beam rules nothing out, so the outline goes on to the next one that works.
  claim if result is some(points) {
    every shadow in shadows {
      every place: Point, other: Beam {
        if @could_hide(place, shadow, other) { surround(points, place) }
      }
    }
  }

  var points = List<Point>()
  for at, shadow in shadows {
    invariant every done in shadows[..at] {
      every place: Point, other: Beam {
        if @could_hide(place, done, other) { surround(points, place) }
      }
    }

    left = try @fence_from(shadow.beam - 1, -1)
    right = try @fence_from(shadow.beam + 1, 1)
    (on_left, on_right) = if @blind.has(shadow.beam) {
      (position(right) - position(left), position(right) - position(left))
    } else {
      (position(shadow.beam) - position(left), position(right) - position(shadow.beam))
    }

    if max(on_left, on_right) > widest_opening { return none }
    @add_fringe(edit points, shadow, left, on_left)
    @add_fringe(edit points, shadow, right, on_right)
  }

  points
}

// Whether a side of this many ticks is within the bounds, but for a rounding of 5 nanometers.
spec fn holds(bounds: Bounds, ticks: F64) -> Bool {
  2.0 * F64(bounds.low) - 1e-5 <= ticks
    and (bounds.high is not some(high) or ticks <= 2.0 * F64(high) + 1e-5)
}

fn whole(mm: F64) -> Millimeters { mm.to_int() else panic("a side is finite") }

fn round_down(ticks: F64) -> Millimeters {
  claim if 0.0 <= ticks <= 1e6 { ticks - 2.00001 <= 2.0 * F64(result) <= ticks + 1e-6 }

  whole((ticks / F64(ticks_per_mm)).floor())
}

fn round_up(ticks: F64) -> Millimeters {
  claim if 0.0 <= ticks <= 1e6 { ticks - 1e-6 <= 2.0 * F64(result) <= ticks + 2.00001 }

  whole((ticks / F64(ticks_per_mm)).ceil())
}

// Rounds outward, to whole millimeters.
fn to_bounds(ticks: Interval) -> Bounds {
  claim every side: F64 {
    if ticks.holds(side) and side <= 1e6 and ticks.low >= 0.0 and ticks.high >= 0.0 {
      holds(result, side)
    }
  }

  claim (result.high is none) == (ticks.high == F64.infinity())

  high: Millimeters? = if ticks.high == F64.infinity() { none } else { round_up(ticks.high) }
  Bounds { low: round_down(ticks.low), high }
}

// If no place is sure, any single point serves, since it has no size in any direction.
fn View.inner_outline(self) -> List<Point> {
  claim result == inner_points(@shadows())
    or (inner_points(@shadows()).is_empty() and result.size == 1)

  points = inner_points(@shadows())
  if points.is_empty() { [Point { x: 0, y: 0 }] } else { points }
}

// Whether this could be the smallest rectangle around a shape that's between two outlines.
spec fn fits_between(
  truth: Rectangle,
  along: Direction,
  inner: [Point],
  outer: List<Point>?,
) -> Bool {
  fits_around(truth, along, inner)
    and 0.0 <= truth.along <= 1e6
    and 0.0 <= truth.across <= 1e6
    and (outer is not some(points) or fits_within(truth, along, points))
}

spec fn holds_sides(length: Bounds, width: Bounds, truth: Rectangle) -> Bool {
  holds(length, max(truth.along, truth.across)) and holds(width, min(truth.along, truth.across))
}

// Returns the length and the width of the smallest rectangle around a shape between two outlines.
fn footprint_between(inner: [Point], outer: List<Point>?) -> (Bounds, Bounds) {
  claim every truth: Rectangle, along: Direction {
    if fits_between(truth, along, inner, outer) { holds_sides(result.0, result.1, truth) }
  }

  claim if outer is none { result.0.high is none and result.1.high is none }
  claim if outer is some(points) and calipers.is_within_10_m(points) {
    result.0.high is not none and result.1.high is not none
  }

  inner_hull = Hull.of(inner) else panic("the inner outline has a point")
  outer_hull = if outer is some(points) { Hull.of(points) } else { none }
  sides = calipers.bound_sides(inner_hull, outer_hull)
  prove every truth: Rectangle, along: Direction {
    if fits_between(truth, along, inner, outer) { sides.hold(truth) }
  } by {
    // Each hull reaches just as far as its outline.
    calipers.hull_fits_alike(truth, along, inner, inner_hull.corners)
    if outer is some(points) and outer_hull is some(around) {
      calipers.hull_fits_alike(truth, along, points, around.corners)
    }
  }

  (to_bounds(sides.length), to_bounds(sides.width))
}

fn footprint(top: View) -> (Bounds, Bounds) {
  footprint_between(top.inner_outline(), top.outer_points(top.shadows()))
}

// Whether a parcel whose top is this many micrometers up could have cast these shadows: it's as
// high as every beam that it darkened, and it darkened every working beam that it can't have
// slipped past.
spec fn View.could_have_top(self, micrometers: Int) -> Bool {
  micrometers >= 0
    and (every shadow in @history.shadows {
      if shadow.sure.overlaps(@span) { 2000 * shadow.beam + 1000 <= micrometers }
    })
    and every beam: Beam {
      @blind.has(beam)
        or @could_poke_past(beam, (micrometers - 2000 * beam - 1000).ceil_div(500), @span)
        or any shadow in @history.shadows {
          shadow.beam == beam and shadow.possible.overlaps(@span)
        }
    }
}

spec fn holds_top(bounds: Bounds, micrometers: Int) -> Bool {
  1000 * bounds.low <= micrometers and (bounds.high is not some(high) or micrometers <= 1000 * high)
}

// A parcel lies on the belt, so its height is that of its top, even if it's under every beam.
fn height(side: View) -> Bounds {
  claim every micrometers: Int {
    if side.could_have_top(micrometers) { holds_top(result, micrometers) }
  }

  // There's an upper bound exactly when a working beam passed over every shadow.
  claim (result.high is not none) == any beam: Beam {
    not side.blind.has(beam) and every shadow in side.history.shadows {
      if shadow.possible.overlaps(side.span) { shadow.beam < beam }
    }
  }

  shadows = side.shadows()
  var reached = 0, first_unshaded = 0
  for at, shadow in shadows {
    invariant every done in shadows[..at] { done.beam < first_unshaded }
    invariant first_unshaded == 0 or any done in shadows { first_unshaded == done.beam + 1 }

    if shadow.sure.overlaps(side.span) { reached = max(reached, position(shadow.beam)) }
    first_unshaded = max(first_unshaded, shadow.beam + 1)
  }

  low = reached / ticks_per_mm
  fence = side.fence_from(first_unshaded, 1) else return Bounds { low, high: none }
  Bounds { low, high: (position(fence) + side.overshoot(fence, side.span)).ceil_div(ticks_per_mm) }
}

pub fn measure(top: View, side: View) -> Measurement {
  // The bounds hold any parcel that's between the two outlines, and that fits the side's shadows.
  claim every truth: Rectangle, along: Direction {
    if fits_between(truth, along, top.inner_outline(), top.outer_points(top.shadows())) {
      holds_sides(result.length, result.width, truth)
    }
  }

  claim every micrometers: Int {
    if side.could_have_top(micrometers) { holds_top(result.height, micrometers) }
  }

  // A parcel isn't left without upper bounds for no reason.
  claim if top.outer_points(top.shadows()) is some(points) and calipers.is_within_10_m(points) {
    result.length.high is not none
      and result.width.high is not none
      and result.height == height(side)
  }

  // A shadow with no fence leaves every side without an upper bound.
  claim every shadow in top.history.shadows {
    if shadow.possible.overlaps(top.span) and not top.is_fenced(shadow.beam) {
      result.length.high is none and result.width.high is none and result.height.high is none
    }
  }

  (length, width) = footprint(top)
  seen = height(side)

  // A parcel of unknown length may have its highest part beyond the belt that was looked at.
  high: Millimeters? = if length.high is none { none } else { seen.high }
  Measurement { length, width, height: Bounds { low: seen.low, high } }
}
