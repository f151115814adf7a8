// Where each of a frame's beams can be believed, given all that it has read.
//
// A reading is usable if it's clear or dark, and bad if it's unsure or spoiled (see pulse.stet).
// Each beam's readings divide the belt into shadows and gaps, and its doubts lie over those.
//
//   shadow  The belt between two clear readings, with dark ones that the beam kept track through.
//   gap     The belt between two clear readings, with no shadow. Up to 20 mm, it counts as clear.
//   lapse   A gap of more than 20 mm. Part of a parcel could have passed in it.
//   out     A beam that's in a lapse now: it has had no usable reading for more than 20 mm, has
//           been dark for more than 3 m, or has never read clear.
//   doubt   The belt between two usable readings, with bad ones between them.
//   blink   A doubt whose bad readings were all spoiled. That's the room light's doing, and says
//           nothing against the beam.
//
// There are two ways to believe a beam. To measure a parcel, it must not be blind (`blind_over`).
// To judge a shadow of its own or of a neighbor, it has to be usable (`usable_ticks`).
//
//   Where a beam has                     Blind?  Usable?
//   a shadow, or a gap up to 20 mm       no      yes
//   a blink over either                  no      yes
//   any other doubt over either          no      no
//   a lapse that's all one blink         yes     yes
//   any other lapse                      yes     no
//   not read clear since                 yes     only until it reads dark or unsure
//
// track.stet turns readings into these, and history.stet stores them.
import ./beams { Beams }
import ./history { History, Shadow }
import ./pulse { Reading }
import ./rig { Beam, beam_count }
import ./ticks { Ticks }
import ./track { Doubt, Span, State, Track }

pub type Evidence {
  tracks: [Track; beam_count],
  pub readonly history: History,
  // The history is complete from this tick on.
  kept_from: Int,
  // The belt before this tick is done with, and is only kept for the shadows that go on past it.
  needed_from: Int,
  pub readonly ever_out: Beams,
  // The tick of the latest reading, and every reading since power-on.
  pub readonly latest: Int,
  pub readonly readings: ProofOnly<Readings> = proof_only(Readings()),
}
  // A dead beam casts no shadow, since each one lies between two clear readings of its beam.
  claim every shadow in @history.shadows { was_seen(shadow, @readings) }
  claim every beam: Beam { is_current(@tracks[beam], beam, @readings, @latest) }
  claim every beam: Beam {
    every gap in @history.gaps[beam] { is_gap(gap, beam, @tracks[beam], @readings) }
  }
  // A beam accounts for all the belt up to its last clear reading.
  claim every beam: Beam {
    every tick in @kept_from..@tracks[beam].cleared_at {
      is_accounted_for(@history, beam, tick, @readings)
    }
  }
  // A shadow is judged by the beams next to it, so none that's still needed may begin on belt
  // that's forgotten. That goes for one that has yet to end too, and for one that has yet to begin.
  claim every shadow in @history.shadows {
    if shadow.possible.last >= @needed_from { @kept_from <= shadow.sure.first }
  }
  claim every beam: Beam {
    if @tracks[beam].state is :dark(run) { @kept_from <= run.first }
  }
  claim @kept_from <= @latest and @kept_from <= @needed_from
  // No darkness is overlooked.
  claim every beam: Beam, tick: Int {
    if tick >= @kept_from and @readings.has((beam, :dark, tick)) {
      is_in_shadow(@history, beam, tick)
        or history.has_lapse(@history.gaps[beam], Span { first: tick, last: tick })
        or is_pending(@tracks[beam], tick, @latest)
    }
  }

pub type Readings = SpecSet<(Beam, Reading, Int)>

spec fn was_seen(shadow: Shadow, readings: Readings) -> Bool {
  Shadow { beam, possible, sure } = shadow
  possible.first <= sure.first <= sure.last <= possible.last
    and readings.has((beam, :clear, possible.first))
    and readings.has((beam, :dark, sure.first))
    and readings.has((beam, :dark, sure.last))
    and readings.has((beam, :clear, possible.last))
}

spec fn is_current(track: Track, beam: Beam, readings: Readings, latest: Int) -> Bool {
  track.cleared_at <= latest
    and (if track.state is :out {
      latest - track.cleared_at > 40
    } else {
      readings.has((beam, :clear, track.cleared_at))
    })
    and (if track.state is :dark(run) {
      track.cleared_at <= run.first <= run.last <= latest
        and readings.has((beam, :dark, run.first))
        and readings.has((beam, :dark, run.last))
    })
}

// A gap runs between two clear readings, unless it's the long one that began before power-on.
spec fn is_gap(gap: Span, beam: Beam, track: Track, readings: Readings) -> Bool {
  gap.last <= track.cleared_at
    and readings.has((beam, :clear, gap.last))
    and (readings.has((beam, :clear, gap.first)) or gap.last - gap.first > 40)
}

spec fn is_shaded(history: History, beam: Beam, tick: Int) -> Bool {
  any shadow in history.shadows {
    shadow.beam == beam and shadow.possible.first <= tick < shadow.possible.last
  }
}

spec fn is_in_shadow(history: History, beam: Beam, tick: Int) -> Bool {
  any shadow in history.shadows {
    shadow.beam == beam and shadow.sure.first <= tick <= shadow.sure.last
  }
}

// Whether darkness at this tick has yet to be put down to a parcel or to a fault.
spec fn is_pending(track: Track, tick: Int, latest: Int) -> Bool {
  match track.state {
    :clear => false
    :dark(run) => run.first <= tick <= run.last
    :out => track.cleared_at <= tick <= latest
  }
}

spec fn is_accounted_for(history: History, beam: Beam, tick: Int, readings: Readings) -> Bool {
  is_shaded(history, beam, tick)
    or (any gap in history.gaps[beam] { gap.first <= tick < gap.last })
    or (readings.has((beam, :clear, tick)) and readings.has((beam, :clear, tick + 1)))
}

// Whether the beam read clear on both sides of this tick, with at most 20 mm between the readings.
spec fn was_clear_around(beam: Beam, tick: Int, readings: Readings) -> Bool {
  any gap: Span {
    gap.first <= tick < gap.last and is_clear_gap(gap, beam, readings)
  }
}

spec fn is_clear_gap(gap: Span, beam: Beam, readings: Readings) -> Bool {
  gap.last - gap.first <= 40
    and readings.has((beam, :clear, gap.first))
    and readings.has((beam, :clear, gap.last))
}

pub fn Evidence.new(power_on: Int) -> Evidence {
  claim result.latest == power_on

  unread = Track(power_on)
  Evidence {
    tracks: [unread; beam_count],
    history: History(),
    kept_from: unread.cleared_at,
    needed_from: unread.cleared_at,
    ever_out: Beams(),
    latest: power_on,
  }
}

pub fn Evidence.add(edit self, beam: Beam, reading: Reading, tick: Int) {
  proved require tick >= @latest
  claim @latest == tick and @readings == (old @readings).with_key((beam, reading, tick))

  @readings = proof_only(@readings.with_key((beam, reading, tick)))
  @latest = tick
  if @tracks[beam].doubt_ended_by(reading, tick) is some(doubt) { @history.add_doubt(beam, doubt) }
  if @tracks[beam].record(reading, tick) is some(stretch) {
    @history.add(beam, stretch)
    is_lapse = stretch.shadow is none and history.is_too_long(stretch.span)
    if is_lapse and stretch.span.first >= 0 { @ever_out.set(beam, true) }
  }

  if @state(beam) is :out { @ever_out.set(beam, true) }
}

pub fn Evidence.state(self, beam: Beam) -> State { @tracks[beam].state }

// Whether a beam that went dark before `tick` has yet to come back or be given up as dead.
pub fn Evidence.is_undecided_before(self, tick: Int) -> Bool {
  @tracks.any(each => each.state is :dark(run) and run.first < tick)
}

pub spec fn Evidence.is_blind(self, beam: Beam, span: Span) -> Bool {
  @tracks[beam].cleared_at <= span.last or history.has_lapse(@history.gaps[beam], span)
}

// The beams that can't account for all of `span`, and so can't show that any of it is empty.
pub fn Evidence.blind_over(self, span: Span) -> Beams {
  require span.first >= @needed_from

  claim every beam: Beam { result.has(beam) == @is_blind(beam, span) }

  // Any other beam really did watch each tick. It either has a shadow there or read clear.
  claim every beam: Beam {
    result.has(beam) or every tick in span.first..=span.last {
      is_shaded(@history, beam, tick) or was_clear_around(beam, tick, @readings)
    }
  }

  // And wherever it read dark, it has a shadow.
  claim every beam: Beam {
    result.has(beam) or every tick in span.first..=span.last {
      if @readings.has((beam, :dark, tick)) { is_in_shadow(@history, beam, tick) }
    }
  }

  prove every beam: Beam, tick: Int {
    if span.first <= tick <= span.last
        and span.last < @tracks[beam].cleared_at
        and not history.has_lapse(@history.gaps[beam], span)
        and not is_shaded(@history, beam, tick) {
      was_clear_around(beam, tick, @readings)
    }
  } by {
    around = @history.gaps[beam].first_where(gap => gap.first <= tick < gap.last)
      else Span { first: tick, last: tick + 1 }
    prove is_clear_gap(around, beam, @readings)
  }

  var blind = @history.lapsed_over(span)
  for beam, each in @tracks {
    if each.cleared_at <= span.last { blind.set(beam, true) }
  }

  blind
}

// The beams that showed nothing at one place. Each is in one set at most.
pub data Failing {
  dead: Beams,      // It's blind there, and hasn't read clear since.
  lapsed: Beams,    // It's blind there, and has come back.
  in_doubt: Beams,  // It isn't blind, but has a doubt there.
}

pub fn Evidence.failing_at(self, tick: Int) -> Failing {
  place = Span { first: tick, last: tick }
  (blind, lapsed) = (@blind_over(place), @history.lapsed_over(place))
  var in_doubt = Beams()
  for beam in 0..beam_count {
    in_doubt.set(beam, not blind.has(beam) and @history.has_doubt(beam, place))
  }

  Failing { dead: blind.without(lapsed), lapsed, in_doubt }
}

// Whether this is remembered belt on which a beam kept track, with no unsure reading. A blink is
// the light's doing and not the beam's, so it counts like any belt between two readings.
pub spec fn Evidence.could_read(self, beam: Beam, tick: Int) -> Bool {
  Track { cleared_at, usable_at, trouble, .. } = @tracks[beam]
  doubts = @history.doubts[beam]
  @kept_from <= tick
    and (tick < cleared_at or (usable_at == cleared_at and trouble != :unsure and tick <= @latest))
    and not (any doubt in doubts {
      not doubt.is_blink and doubt.span.first <= tick <= doubt.span.last
    })
    and not any gap in @history.gaps[beam] {
      gap.last - gap.first > 40 and gap.first <= tick <= gap.last and not is_one_blink(gap, doubts)
    }
}

spec fn is_one_blink(gap: Span, doubts: [Doubt]) -> Bool {
  any doubt in doubts {
    doubt.is_blink and doubt.span.first <= gap.first and gap.last <= doubt.span.last
  }
}

pub spec fn Evidence.read_clear(self, beam: Beam, tick: Int) -> Bool {
  @could_read(beam, tick) and not any shadow in @history.shadows {
    shadow.beam == beam and shadow.possible.first <= tick <= shadow.possible.last
  }
}

// Whether one blink took up all of a lapse, which is then the light's doing alone.
fn Evidence.blinked_through(self, beam: Beam, lapse: Span) -> Bool {
  @history.doubts[beam].any(doubt => doubt.is_blink and doubt.span.covers(lapse))
}

pub fn Evidence.usable_ticks(self, beam: Beam) -> Ticks {
  claim every tick: Int { result.has(tick) == @could_read(beam, tick) }

  // A beam that's still clear counts as such until its next reading. A shadow may have only just
  // ended when it's judged, before the beams next to it have been read again.
  last = if @tracks[beam].is_still_clear() { @latest } else { @tracks[beam].cleared_at - 1 }
  var usable = Ticks(Span { first: @kept_from, last })
  for doubt in @history.doubts[beam] {
    if not doubt.is_blink { usable.remove(doubt.span) }
  }

  for gap in @history.gaps[beam] {
    if history.is_too_long(gap) and not @blinked_through(beam, gap) { usable.remove(gap) }
  }

  usable
}

pub fn Evidence.clear_ticks(self, beam: Beam) -> Ticks {
  claim every tick: Int { result.has(tick) == @read_clear(beam, tick) }

  var clear = @usable_ticks(beam)
  own = @history.shadows.filter(shadow => shadow.beam == beam)
  for shadow in own { clear.remove(shadow.possible) }
  clear
}

// The blinks of more than 20 mm, in which a whole part could have passed this beam.
pub fn Evidence.long_blinks(self, beam: Beam) -> List<Span> {
  @history.doubts[beam]
    .filter(doubt => doubt.is_blink and history.is_too_long(doubt.span))
    .map(blink => blink.span)
}

// Drops everything that ended before `tick`, but for what's needed to judge a shadow that goes on
// past it.
pub fn Evidence.forget_before(edit self, tick: Int) {
  var from = min(tick, @latest)
  for each in @tracks {
    if each.state is :dark(run) { from = min(from, run.first) }
  }

  for shadow in @history.shadows {
    if shadow.possible.last >= tick { from = min(from, shadow.sure.first) }
  }

  @history.forget_before(from)
  @kept_from = max(@kept_from, from)
  @needed_from = max(@needed_from, tick)
}
