// One frame of beams, and the order in which they're pulsed.
//
// The order only decides how tight the bounds are. Whatever goes unread shows up as a gap in the
// history, and widens them.
import ./beams { Beams }
import ./history { History }
import ./pulse { Odometer }
import ./rig { Beam, Frame, beam_count }
import ./track { Span, Track }

pub type Curtain {
  frame: Frame,
  tracks: [Track; beam_count],
  // The tracks' states again, as bits, for finding edges.
  clear: Beams,
  dark: Beams,
  next_to_sweep: Beam = 0,
  pub history: History,
  pub readonly ever_out: Beams,
}

pub fn Curtain.new(frame: Frame) -> Curtain {
  Curtain {
    frame,
    tracks: [Track(-rig.offset(frame)); beam_count],
    clear: Beams(),
    dark: Beams(),
    history: History(),
    ever_out: Beams(),
  }
}

fn Curtain.scan(edit self, beam: Beam, edit odometer: Odometer) {
  reading = pulse.fire(@frame, beam, edit odometer)

  // Both frames name a place on the belt by the tick at which it passed the top frame.
  if @tracks[beam].record(reading, odometer.ticks - rig.offset(@frame)) is some(stretch) {
    @history.add(beam, stretch)
    is_lapse = stretch.shadow is none and history.is_too_long(stretch.span)
    if is_lapse and stretch.span.first >= 0 { @ever_out.set(beam, true) }
  }

  state = @tracks[beam].state
  @clear.set(beam, state is :clear)
  @dark.set(beam, state is :dark(_))
  if state is :out { @ever_out.set(beam, true) }
}

// Rescans the beams around each edge of the shadow, and follows any edge that has moved. Returns
// how many it pulsed, which is each beam at most once.
pub fn Curtain.follow_edges(edit self, edit odometer: Odometer) -> Size {
  var done = Beams(), count = 0
  loop {
    var due = beams.near(@dark, @clear).without(done)
    if due.is_empty() { return count }

    while due.pop() is some(beam) {
      @scan(beam, edit odometer)
      done.set(beam, true)
      count += 1
    }
  }
}

// Scans the next beams in rotation, which finds new shadows and beams that have come back.
pub fn Curtain.sweep(edit self, count: Size, edit odometer: Odometer) {
  for _ in 0..count {
    beam = @next_to_sweep
    @scan(beam, edit odometer)
    @next_to_sweep = (beam + 1) % beam_count
  }
}

pub fn Curtain.sees_something(self) -> Bool {
  not @dark.is_empty() or not @history.shadows.is_empty()
}

// Whether a beam that went dark before `tick` has yet to come back or be given up as dead.
pub fn Curtain.is_undecided_before(self, tick: Int) -> Bool {
  @tracks.any(each => each.state is :dark(run) and run.first < tick)
}

// The beams that can't account for all of `span`, and so can't show that any of it is empty.
pub fn Curtain.blind_over(self, span: Span) -> Beams {
  var blind = @history.lapsed_over(span)
  for beam, each in @tracks {
    if each.cleared_at <= span.last { blind.set(beam, true) }
  }

  blind
}
