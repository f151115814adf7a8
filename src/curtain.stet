// One frame of beams, and the order in which they're pulsed.
//
// The order only decides how tight the bounds are. Whatever goes unread shows up as a gap in the
// evidence, and widens them.
import ./beams { Beams }
import ./evidence { Evidence }
import ./pulse { Odometer }
import ./rig { Beam, Frame, beam_count }

pub type Curtain {
  frame: Frame,
  pub readonly evidence: Evidence,
  // The beams that are clear and those that are dark, as bits, for finding edges.
  clear: Beams = Beams(),
  dark: Beams = Beams(),
  next_to_sweep: Beam = 0,
}

// Whether the odometer is at or past the latest reading.
pub spec fn Curtain.is_behind(self, odometer: Odometer) -> Bool {
  @evidence.latest <= odometer.ticks - rig.offset(@frame)
}

pub fn Curtain.new(frame: Frame) -> Curtain {
  claim every odometer: Odometer {
    if odometer.ticks >= 0 { result.is_behind(odometer) }
  }

  Curtain { frame, evidence: Evidence(-rig.offset(frame)) }
}

fn Curtain.scan(edit self, beam: Beam, edit odometer: Odometer) {
  proved require @is_behind(odometer)
  claim @is_behind(odometer) and odometer.ticks >= old odometer.ticks
  claim last pulse.fire(frame, pulsed, _) returned reading
    and frame == @frame
    and pulsed == beam
    and @evidence.readings
      == (old @evidence.readings).with_key((beam, reading, odometer.ticks - rig.offset(@frame)))

  reading = pulse.fire(@frame, beam, edit odometer)

  // Both frames name a place on the belt by the tick at which it passed the top frame.
  @evidence.add(beam, reading, odometer.ticks - rig.offset(@frame))
  state = @evidence.state(beam)
  @clear.set(beam, state is :clear)
  @dark.set(beam, state is :dark(_))
}

// The most belt, in ticks, that the other beams are kept waiting while edges are followed.
const longest_follow = 3

// Rescans the beams around each edge of the shadow, and follows any edge that has moved. Returns
// how many it pulsed, which is each beam at most once.
pub fn Curtain.follow_edges(edit self, edit odometer: Odometer) -> Size {
  proved require @is_behind(odometer)
  claim @is_behind(odometer) and odometer.ticks >= old odometer.ticks

  until = odometer.ticks + longest_follow
  var done = Beams(), count = 0
  loop {
    var due = beams.near(@dark, @clear).without(done)
    if due.is_empty() { return count }

    while due.pop() is some(beam) {
      @scan(beam, edit odometer)
      done.set(beam, true)
      count += 1
      if odometer.ticks >= until { return count }
    }
  }
}

// Scans the next beams in rotation, which finds new shadows and beams that have come back.
pub fn Curtain.sweep(edit self, count: Size, edit odometer: Odometer) {
  proved require @is_behind(odometer)
  claim @is_behind(odometer) and odometer.ticks >= old odometer.ticks

  for _ in 0..count {
    beam = @next_to_sweep
    @scan(beam, edit odometer)
    @next_to_sweep = (beam + 1) % beam_count
  }
}

pub fn Curtain.sees_something(self) -> Bool {
  not @dark.is_empty() or not @evidence.history.shadows.is_empty()
}

pub fn Curtain.forget_before(edit self, tick: Int) { @evidence.forget_before(tick) }
