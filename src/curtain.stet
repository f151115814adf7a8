// One frame of beams, and the order in which they're pulsed.
//
// The order only decides how tight the bounds are. Whatever goes unread shows up as a gap in the
// history, and widens them.
import ./beams { Beams }
import ./history { History, Shadow }
import ./pulse { Odometer, Reading }
import ./rig { Beam, Frame, beam_count }
import ./ticks { Ticks }
import ./track { Doubt, Span, Track }

pub type Curtain {
  frame: Frame,
  tracks: [Track; beam_count],
  // The tracks' states again, as bits, for finding edges.
  clear: Beams,
  dark: Beams,
  next_to_sweep: Beam = 0,
  pub readonly history: History,
  // The history is complete from this tick on.
  kept_from: Int,
  // The belt before this tick is done with, and is only kept for the shadows that go on past it.
  needed_from: Int,
  pub readonly ever_out: Beams,
  // The tick of the latest reading, and every reading since power-on.
  latest: Int,
  readings: ProofOnly<Readings> = proof_only(Readings()),
}
  // A dead beam casts no shadow, since each one lies between two clear readings of its beam.
  claim every shadow in @history.shadows { was_seen(shadow, @readings) }
  claim every beam: Beam { is_current(@tracks[beam], beam, @readings, @latest) }
  claim every beam: Beam {
    every gap in @history.gaps[beam] { is_gap(gap, beam, @tracks[beam], @readings) }
  }
  // A beam accounts for all the belt up to its last clear reading.
  claim every beam: Beam {
    every tick in @kept_from..@tracks[beam].cleared_at {
      is_accounted_for(@history, beam, tick, @readings)
    }
  }
  // A shadow is judged by the beams next to it, so none that's still needed may begin on belt
  // that's forgotten. That goes for one that has yet to end too, and for one that has yet to begin.
  claim every shadow in @history.shadows {
    if shadow.possible.last >= @needed_from { @kept_from <= shadow.sure.first }
  }
  claim every beam: Beam {
    if @tracks[beam].state is :dark(run) { @kept_from <= run.first }
  }
  claim @kept_from <= @latest and @kept_from <= @needed_from
  // No darkness is overlooked.
  claim every beam: Beam, tick: Int {
    if tick >= @kept_from and @readings.has((beam, :dark, tick)) {
      is_in_shadow(@history, beam, tick)
        or history.has_lapse(@history.gaps[beam], Span { first: tick, last: tick })
        or is_pending(@tracks[beam], tick, @latest)
    }
  }

type Readings = SpecSet<(Beam, Reading, Int)>

spec fn was_seen(shadow: Shadow, readings: Readings) -> Bool {
  Shadow { beam, possible, sure } = shadow
  possible.first <= sure.first <= sure.last <= possible.last
    and readings.has((beam, :clear, possible.first))
    and readings.has((beam, :dark, sure.first))
    and readings.has((beam, :dark, sure.last))
    and readings.has((beam, :clear, possible.last))
}

spec fn is_current(track: Track, beam: Beam, readings: Readings, latest: Int) -> Bool {
  track.cleared_at <= latest
    and (if track.state is :out {
      latest - track.cleared_at > 40
    } else {
      readings.has((beam, :clear, track.cleared_at))
    })
    and (if track.state is :dark(run) {
      track.cleared_at <= run.first <= run.last <= latest
        and readings.has((beam, :dark, run.first))
        and readings.has((beam, :dark, run.last))
    })
}

// A gap runs between two clear readings, unless it's the long one that began before power-on.
spec fn is_gap(gap: Span, beam: Beam, track: Track, readings: Readings) -> Bool {
  gap.last <= track.cleared_at
    and readings.has((beam, :clear, gap.last))
    and (readings.has((beam, :clear, gap.first)) or gap.last - gap.first > 40)
}

spec fn is_shaded(history: History, beam: Beam, tick: Int) -> Bool {
  any shadow in history.shadows {
    shadow.beam == beam and shadow.possible.first <= tick < shadow.possible.last
  }
}

spec fn is_in_shadow(history: History, beam: Beam, tick: Int) -> Bool {
  any shadow in history.shadows {
    shadow.beam == beam and shadow.sure.first <= tick <= shadow.sure.last
  }
}

// Whether darkness at this tick has yet to be put down to a parcel or to a fault.
spec fn is_pending(track: Track, tick: Int, latest: Int) -> Bool {
  match track.state {
    :clear => false
    :dark(run) => run.first <= tick <= run.last
    :out => track.cleared_at <= tick <= latest
  }
}

spec fn is_accounted_for(history: History, beam: Beam, tick: Int, readings: Readings) -> Bool {
  is_shaded(history, beam, tick)
    or (any gap in history.gaps[beam] { gap.first <= tick < gap.last })
    or (readings.has((beam, :clear, tick)) and readings.has((beam, :clear, tick + 1)))
}

// Whether the beam read clear on both sides of this tick, with at most 20 mm between the readings.
spec fn was_clear_around(beam: Beam, tick: Int, readings: Readings) -> Bool {
  any gap: Span {
    gap.first <= tick < gap.last and is_clear_gap(gap, beam, readings)
  }
}

spec fn is_clear_gap(gap: Span, beam: Beam, readings: Readings) -> Bool {
  gap.last - gap.first <= 40
    and readings.has((beam, :clear, gap.first))
    and readings.has((beam, :clear, gap.last))
}

// Whether the odometer is at or past the latest reading.
pub spec fn Curtain.is_behind(self, odometer: Odometer) -> Bool {
  @latest <= odometer.ticks - rig.offset(@frame)
}

pub fn Curtain.new(frame: Frame) -> Curtain {
  claim every odometer: Odometer {
    if odometer.ticks >= 0 { result.is_behind(odometer) }
  }

  power_on = -rig.offset(frame)
  unread = Track(power_on)
  Curtain {
    frame,
    tracks: [unread; beam_count],
    clear: Beams(),
    dark: Beams(),
    history: History(),
    kept_from: unread.cleared_at,
    needed_from: unread.cleared_at,
    ever_out: Beams(),
    latest: power_on,
  }
}

fn Curtain.scan(edit self, beam: Beam, edit odometer: Odometer) {
  proved require @is_behind(odometer)
  claim @is_behind(odometer) and odometer.ticks >= old odometer.ticks
  claim last pulse.fire(frame, pulsed, _) returned reading
    and frame == @frame
    and pulsed == beam
    and @readings == (old @readings).with_key((beam, reading, odometer.ticks - rig.offset(@frame)))

  reading = pulse.fire(@frame, beam, edit odometer)

  // Both frames name a place on the belt by the tick at which it passed the top frame.
  tick = odometer.ticks - rig.offset(@frame)
  @readings = proof_only(@readings.with_key((beam, reading, tick)))
  @latest = tick
  if @tracks[beam].doubt_ended_by(reading, tick) is some(doubt) { @history.add_doubt(beam, doubt) }
  if @tracks[beam].record(reading, tick) is some(stretch) {
    @history.add(beam, stretch)
    is_lapse = stretch.shadow is none and history.is_too_long(stretch.span)
    if is_lapse and stretch.span.first >= 0 { @ever_out.set(beam, true) }
  }

  state = @tracks[beam].state
  @clear.set(beam, state is :clear)
  @dark.set(beam, state is :dark(_))
  if state is :out { @ever_out.set(beam, true) }
}

// The most belt, in ticks, that the other beams are kept waiting while edges are followed.
const longest_follow = 3

// Rescans the beams around each edge of the shadow, and follows any edge that has moved. Returns
// how many it pulsed, which is each beam at most once.
pub fn Curtain.follow_edges(edit self, edit odometer: Odometer) -> Size {
  proved require @is_behind(odometer)
  claim @is_behind(odometer) and odometer.ticks >= old odometer.ticks

  until = odometer.ticks + longest_follow
  var done = Beams(), count = 0
  loop {
    var due = beams.near(@dark, @clear).without(done)
    if due.is_empty() { return count }

    while due.pop() is some(beam) {
      @scan(beam, edit odometer)
      done.set(beam, true)
      count += 1
      if odometer.ticks >= until { return count }
    }
  }
}

// Scans the next beams in rotation, which finds new shadows and beams that have come back.
pub fn Curtain.sweep(edit self, count: Size, edit odometer: Odometer) {
  proved require @is_behind(odometer)
  claim @is_behind(odometer) and odometer.ticks >= old odometer.ticks

  for _ in 0..count {
    beam = @next_to_sweep
    @scan(beam, edit odometer)
    @next_to_sweep = (beam + 1) % beam_count
  }
}

pub fn Curtain.sees_something(self) -> Bool {
  not @dark.is_empty() or not @history.shadows.is_empty()
}

// Whether a beam that went dark before `tick` has yet to come back or be given up as dead.
pub fn Curtain.is_undecided_before(self, tick: Int) -> Bool {
  @tracks.any(each => each.state is :dark(run) and run.first < tick)
}

pub spec fn Curtain.is_blind(self, beam: Beam, span: Span) -> Bool {
  @tracks[beam].cleared_at <= span.last or history.has_lapse(@history.gaps[beam], span)
}

// The beams that can't account for all of `span`, and so can't show that any of it is empty.
pub fn Curtain.blind_over(self, span: Span) -> Beams {
  require span.first >= @needed_from

  claim every beam: Beam { result.has(beam) == @is_blind(beam, span) }

  // Any other beam really did watch each tick. It either has a shadow there or read clear.
  claim every beam: Beam {
    result.has(beam) or every tick in span.first..=span.last {
      is_shaded(@history, beam, tick) or was_clear_around(beam, tick, @readings)
    }
  }

  // And wherever it read dark, it has a shadow.
  claim every beam: Beam {
    result.has(beam) or every tick in span.first..=span.last {
      if @readings.has((beam, :dark, tick)) { is_in_shadow(@history, beam, tick) }
    }
  }

  prove every beam: Beam, tick: Int {
    if span.first <= tick <= span.last
        and span.last < @tracks[beam].cleared_at
        and not history.has_lapse(@history.gaps[beam], span)
        and not is_shaded(@history, beam, tick) {
      was_clear_around(beam, tick, @readings)
    }
  } by {
    around = @history.gaps[beam].first_where(gap => gap.first <= tick < gap.last)
      else Span { first: tick, last: tick + 1 }
    prove is_clear_gap(around, beam, @readings)
  }

  var blind = @history.lapsed_over(span)
  for beam, each in @tracks {
    if each.cleared_at <= span.last { blind.set(beam, true) }
  }

  blind
}

// Whether this is remembered belt on which a beam kept track, with no unsure reading. A blink is
// the light's doing and not the beam's, so it counts like any belt between two readings.
pub spec fn Curtain.could_read(self, beam: Beam, tick: Int) -> Bool {
  Track { cleared_at, usable_at, trouble, .. } = @tracks[beam]
  doubts = @history.doubts[beam]
  @kept_from <= tick
    and (tick < cleared_at or (usable_at == cleared_at and trouble != :unsure and tick <= @latest))
    and not (any doubt in doubts {
      not doubt.is_blink and doubt.span.first <= tick <= doubt.span.last
    })
    and not any gap in @history.gaps[beam] {
      gap.last - gap.first > 40 and gap.first <= tick <= gap.last and not is_one_blink(gap, doubts)
    }
}

spec fn is_one_blink(gap: Span, doubts: [Doubt]) -> Bool {
  any doubt in doubts {
    doubt.is_blink and doubt.span.first <= gap.first and gap.last <= doubt.span.last
  }
}

pub spec fn Curtain.read_clear(self, beam: Beam, tick: Int) -> Bool {
  @could_read(beam, tick) and not any shadow in @history.shadows {
    shadow.beam == beam and shadow.possible.first <= tick <= shadow.possible.last
  }
}

// Whether one blink took up all of a lapse, which is then the light's doing alone.
fn Curtain.blinked_through(self, beam: Beam, lapse: Span) -> Bool {
  @history.doubts[beam].any(doubt => doubt.is_blink and doubt.span.covers(lapse))
}

pub fn Curtain.usable_ticks(self, beam: Beam) -> Ticks {
  claim every tick: Int { result.has(tick) == @could_read(beam, tick) }

  // A beam that's still clear counts as such until its next reading. A shadow may have only just
  // ended when it's judged, before the beams next to it have been read again.
  last = if @tracks[beam].is_still_clear() { @latest } else { @tracks[beam].cleared_at - 1 }
  var usable = Ticks(Span { first: @kept_from, last })
  for doubt in @history.doubts[beam] {
    if not doubt.is_blink { usable.remove(doubt.span) }
  }

  for gap in @history.gaps[beam] {
    if history.is_too_long(gap) and not @blinked_through(beam, gap) { usable.remove(gap) }
  }

  usable
}

pub fn Curtain.clear_ticks(self, beam: Beam) -> Ticks {
  claim every tick: Int { result.has(tick) == @read_clear(beam, tick) }

  var clear = @usable_ticks(beam)
  for shadow in @history.shadows {
    if shadow.beam == beam { clear.remove(shadow.possible) }
  }

  clear
}

// Drops everything that ended before `tick`, but for what's needed to judge a shadow that goes on
// past it.
pub fn Curtain.forget_before(edit self, tick: Int) {
  var from = min(tick, @latest)
  for each in @tracks {
    if each.state is :dark(run) { from = min(from, run.first) }
  }

  for shadow in @history.shadows {
    if shadow.possible.last >= tick { from = min(from, shadow.sure.first) }
  }

  @history.forget_before(from)
  @kept_from = max(@kept_from, from)
  @needed_from = max(@needed_from, tick)
}
