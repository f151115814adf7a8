// The text that the operator reads.
import printf
import ./beams { Run }
import ./history { parcel_spacing }
import ./prices { Class, Verdict }
import ./refusal { Refusal }
import ./rig { Beam, Frame, ticks_per_mm }
import ./size { Bounds }
import ./sizer { Scan }
import ./weighing { Obstacle, Weight }

fn bounds_text(bounds: Bounds, unit: Str = "mm") -> Text {
  high = bounds.high else return "at least {bounds.low} {unit}"
  "{bounds.low} to {high} {unit}"
}

table obstacle_text(obstacle: Obstacle) -> Str {
  :may_not_fit       => "it may not fit on the scale"
  :not_alone         => "it may not have been alone on the scale, so leave 650 mm around it"
  :blind_beams       => "blind beams may have hidden something on the scale"
  :read_nothing      => "the scale read nothing"
  :readings_disagree => "the scale's readings disagree, so something else may be on it"
}

fn weight_text(weight: Weight) -> Text {
  match weight {
    :weighed(bounds) => bounds_text(bounds, "g")
    :unweighed(obstacle) => "none: {obstacle_text(obstacle)}"
  }
}

fn run_text(run: Run) -> Text {
  if run.first == run.last { "{run.first}" } else { "{run.first}-{run.last}" }
}

fn beams_text(frame: Frame, runs: [Run]) -> Text {
  is_one = runs is [only] and only.first == only.last
  noun = if is_one { "beam" } else { "beams" }
  list = runs.map(run => run_text(run)).join(", ")
  "{frame.name} {noun} {list}"
}

fn class_name(class: Class) -> Text { printf.replace_control_chars(class.name) }

// Only an assigned class is shown with a price, so that nothing else can be taken for one.
fn verdict_text(classes: [Class], verdict: Verdict) -> Text {
  match verdict {
    :class(row) => "{class_name(classes[row])}, price {classes[row].price}"
    :between(low, high) =>
      "none: the bounds run from {class_name(classes[low])} to {class_name(classes[high])}"
    :may_be_too_large(low) => "none: it may be too large for {class_name(classes[low])}"
    :may_be_too_heavy(low) => "none: it may be too heavy for {class_name(classes[low])}"
    :too_small(row) => "none: too small for {class_name(classes[row])}"
    :may_be_too_small(row) => "none: it may be too small for {class_name(classes[row])}"
    :too_large => "none: too large for every class"
    :too_heavy => "none: too heavy for every class"
  }
}

pub fn parcel(number: Int, scan: Scan, classes: [Class], verdict: Verdict) -> Text {
  var text = "parcel {number}\n"
  text.add("  length  {bounds_text(scan.measurement.length)}\n")
  text.add("  width   {bounds_text(scan.measurement.width)}\n")
  text.add("  height  {bounds_text(scan.measurement.height)}\n")
  if scan.weight is some(weight) { text.add("  weight  {weight_text(weight)}\n") }
  for (frame, blind) in [(Frame.top, scan.blind_top), (Frame.side, scan.blind_side)] {
    if not blind.is_empty() { text.add("  without {beams_text(frame, blind.runs())}\n") }
  }

  text.add("  class   {verdict_text(classes, verdict)}")
  text
}

fn loose_text(frame: Frame, beam: Beam) -> Text {
  "{frame.name} beam {beam} may have a loose contact"
}

// What's no parcel gets a warning in its place, and doesn't use `number`.
pub fn refused(number: Int, reason: Refusal) -> Text {
  why = match reason {
    :no_parcel(beam) => return "warning: {loose_text(:top, beam)}"
    :loose_contact(frame, beam) => loose_text(frame, beam)
    :several_parcels =>
      "it may be more than one parcel, so leave {parcel_spacing / ticks_per_mm} mm between them"
  }

  "parcel {number}\n  class   none: {why}"
}

pub fn unwatched(runs: [Run]) -> Text {
  "warning: a parcel could have passed unseen at {beams_text(:top, runs)}"
}
