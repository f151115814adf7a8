// How many top beams in a row may fail before something could hide under them.
//
// There are two limits. Seven in a row are too many to rule anything out, and 15 are enough to
// explain why a parcel's neck wasn't seen. Both come from the parcels that README.md allows, and
// neither depends on the order in which the beams are pulsed.
import ./beams { Beams, Run }
import ./rig { beam_pitch, ticks_per_mm }

// A parcel's parts are at least this far across, both ways and where they join.
const narrowest_part = 30 * ticks_per_mm

// The distance between two working beams that have six blind ones between them. That's 14 mm, the
// widest opening that's under half of `narrowest_part`, so every part still crosses two working
// beams. A wider one isn't trusted: a part is taken to be able to go on along it for any length.
//
// README.md gives the seven to users, and the claims in outline.stet and scale.stet spell it out.
pub const widest_opening = 7 * beam_pitch

// Whether the opening that these beams leave is too wide, as it is from seven of them on.
pub fn could_hide_a_part(run: Run) -> Bool { (run.size() + 1) * beam_pitch > widest_opening }

// Whether these beams are as wide as a whole part, as they are from 15 of them on.
pub fn could_hide_a_neck(run: Run) -> Bool { run.size() * beam_pitch >= narrowest_part }

// The runs of these beams that could hide a part.
pub fn wide_runs(failing: Beams) -> List<Run> {
  failing.runs().filter(run => could_hide_a_part(run))
}

// Those of these beams whose run is too narrow to hide a part.
pub fn in_narrow_runs(failing: Beams) -> Beams {
  var narrow = Beams()
  for run in failing.runs() {
    if could_hide_a_part(run) { continue }
    for beam in run.first..=run.last { narrow.set(beam, true) }
  }

  narrow
}
