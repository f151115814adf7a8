// What one frame has seen of the belt, for as long as a parcel's measurement may need it.
// The top of evidence.stet explains the terms.
import ./beams { Beams }
import ./rig { Beam, beam_count, ticks_per_mm }
import ./track { Doubt, Span, Stretch, longest_gap }

// Shadows that are closer together than this are measured, or refused, together.
pub const parcel_spacing = 60 * ticks_per_mm

// Gaps of up to this many ticks are taken for granted everywhere, which saves recording most.
const unrecorded_gap = 2

// The beam was clear at both ends of `possible`, and dark at both ends of `sure`.
pub data Shadow { beam: Beam, possible: Span, sure: Span }

pub type History {
  // For each beam, the stretches between clear readings that held no shadow, in order.
  pub readonly gaps: List<List<Span>> = List.filled(beam_count, List<Span>()),
  pub readonly shadows: List<Shadow> = [],
  // For each beam, the stretches between two usable readings that held a bad one, in order.
  pub readonly doubts: List<List<Doubt>> = List.filled(beam_count, List<Doubt>()),
  // The belt that each parcel's shadows surely cover, in order.
  pub readonly groups: List<Span> = [],
}
  claim @gaps.size == beam_count and every gaps in @gaps { is_in_order(gaps) }
  claim @doubts.size == beam_count
  // No two parcels are less than 60 mm apart.
  claim are_apart(@groups)

spec fn are_apart(groups: [Span]) -> Bool {
  every j in 0..groups.size {
    groups[j].first <= groups[j].last
      and every i in 0..j { groups[i].last + 120 <= groups[j].first }
  }
}

spec fn is_in_a_group(span: Span, groups: [Span]) -> Bool {
  any group in groups { group.first <= span.first and span.last <= group.last }
}

spec fn is_in_order(gaps: [Span]) -> Bool {
  every j in 0..gaps.size {
    gaps[j].first <= gaps[j].last and every i in 0..j { gaps[i].last <= gaps[j].first }
  }
}

// Whether more than 20 mm of belt passed unread, somewhere in `span`.
pub spec fn has_lapse(gaps: [Span], span: Span) -> Bool {
  any gap in gaps {
    gap.first <= span.last and span.first <= gap.last and gap.last - gap.first > 40
  }
}

pub fn History.new() -> History { History {} }

// A reading may be taken anywhere in its tick, so both ends count.
fn ticks_in(span: Span) -> Int { span.last - span.first + 1 }

pub fn is_too_long(gap: Span) -> Bool { gap.last - gap.first > longest_gap }

pub fn History.add(edit self, beam: Beam, stretch: Stretch) {
  proved require stretch.span.first <= stretch.span.last
  proved require stretch.shadow is not some(sure) or sure.first <= sure.last
  proved require every gap in @gaps[beam] { gap.last <= stretch.span.first }

  // Nothing is lost but a gap of two ticks at most, and nothing is made up.
  claim if stretch.shadow is some(sure) {
    @shadows == old @shadows + [Shadow { beam, possible: stretch.span, sure }]
  } else {
    @shadows == old @shadows
  }

  claim if stretch.shadow is none and stretch.span.last - stretch.span.first > 1 {
    @gaps[beam] == (old @gaps)[beam] + [stretch.span]
  } else {
    @gaps[beam] == (old @gaps)[beam]
  }

  claim every other: Beam {
    if other != beam { @gaps[other] == (old @gaps)[other] }
  }

  // Each shadow is part of a parcel, and no parcel shrinks.
  claim if stretch.shadow is some(sure) { is_in_a_group(sure, @groups) }
  claim every group in old @groups { is_in_a_group(group, @groups) }

  if stretch.shadow is some(sure) {
    @shadows.push(Shadow { beam, possible: stretch.span, sure })
    @add_to_group(sure)
  } else if ticks_in(stretch.span) > unrecorded_gap {
    @gaps[beam].push(stretch.span)
  }
}

pub fn History.add_doubt(edit self, beam: Beam, doubt: Doubt) { @doubts[beam].push(doubt) }

fn History.add_to_group(edit self, sure: Span) {
  proved require sure.first <= sure.last
  claim is_in_a_group(sure, @groups)
  claim every group in old @groups { is_in_a_group(group, @groups) }

  // A parcel that's 60 mm or more from this shadow isn't joined to it.
  claim every group in old @groups {
    if group.last + 120 <= sure.first or sure.last + 120 <= group.first { @groups.has(group) }
  }

  start = @groups.partition_point(group => sure.first - group.last >= parcel_spacing)
  end = @groups.partition_point(group => group.first - sure.last < parcel_spacing)
  prove start == @groups.size or @groups[start].last + 120 > sure.first
  prove end == @groups.size or @groups[end].first >= sure.last + 120
  prove every i, group in @groups { (i < start) == (group.last + 120 <= sure.first) }
  prove every i, group in @groups { (i >= end) == (sure.last + 120 <= group.first) }

  spec earlier = @groups
  var joined = sure
  for at in start..end {
    invariant joined.first <= sure.first and sure.last <= joined.last
    invariant every i in 0..start { @groups[i].last + 120 <= joined.first }
    invariant every i in end..@groups.size { joined.last + 120 <= @groups[i].first }

    joined = joined.joined(@groups[at])
  }

  @groups.remove_range(start, end)
  @groups.insert(start, joined)
  prove every i in end..earlier.size { @groups[i - end + start + 1] == earlier[i] }
}

// The shadows that a parcel is measured with, if `span` is all the belt that it could cover.
pub fn History.shadows_over(self, span: Span) -> List<Shadow> {
  @shadows.filter(shadow => shadow.possible.overlaps(span))
}

fn History.gaps_over(self, beam: Beam, span: Span) -> [Span] {
  claim every gap in @gaps[beam] {
    if gap.overlaps(span) { result.has(gap) }
  }

  claim every gap in result { gap.overlaps(span) and @gaps[beam].has(gap) }

  start = @gaps[beam].partition_point(gap => gap.last < span.first)
  end = @gaps[beam].partition_point(gap => gap.first <= span.last)
  @gaps[beam][start..end]
}

// The most belt, in ticks, that passed between two clear readings of a beam anywhere in `span`.
pub fn History.widest_gap(self, beam: Beam, span: Span) -> Int {
  claim result >= 2
  claim every gap in @gaps[beam] {
    if gap.overlaps(span) { result > gap.last - gap.first }
  }

  claim result == 2
    or any gap in @gaps[beam] { gap.overlaps(span) and result == gap.last - gap.first + 1 }

  var widest = unrecorded_gap
  for gap in @gaps_over(beam, span) { widest = max(widest, ticks_in(gap)) }
  widest
}

// Whether a beam went unread for all of `span`, and for about 4 mm more.
pub spec fn History.skipped(self, beam: Beam, span: Span) -> Bool {
  any gap in @gaps[beam] {
    gap.first <= span.first
      and span.last <= gap.last
      and gap.last - gap.first >= span.last - span.first + 7
  }
}

// Whether a corner that covers `tip`, this far from a beam, could have crossed that beam between
// two of its clear readings. What a right angle gains there in front, times what it gains behind,
// is the square of the distance, and a blunter one gains more.
pub fn History.could_miss_corner(self, beam: Beam, tip: Span, distance: Int) -> Bool {
  claim if result and distance >= 4 { @skipped(beam, tip) }

  @gaps_over(beam, tip).any(gap => {
    (ahead, behind) = (tip.first - gap.first + 1, gap.last - tip.last + 1)
    ahead > 0 and ahead * behind > distance * distance
  })
}

// Whether a beam kept track through a doubt, as a shadow does through a glint, somewhere in `span`.
pub fn History.has_doubt(self, beam: Beam, span: Span) -> Bool {
  @doubts[beam].any(doubt => doubt.kept_track and doubt.span.overlaps(span))
}

// The beams that lost track of the belt somewhere in `span`, and have come back since.
pub fn History.lapsed_over(self, span: Span) -> Beams {
  claim every beam: Beam { result.has(beam) == has_lapse(@gaps[beam], span) }

  var lapsed = Beams()
  for beam in 0..beam_count {
    lapsed.set(beam, @gaps_over(beam, span).any(gap => is_too_long(gap)))
  }

  lapsed
}

// Drops everything that ended before `tick`.
pub fn History.forget_before(edit self, tick: Int) {
  claim every beam: Beam {
    (every gap in (old @gaps)[beam] {
      if gap.last >= tick { @gaps[beam].has(gap) }
    }) and (every gap in @gaps[beam] { (old @gaps)[beam].has(gap) })
  }

  claim @shadows == (old @shadows).filter(shadow => shadow.possible.last >= tick)

  for edit gaps in @gaps {
    gaps.remove_range(0, gaps.partition_point(gap => gap.last < tick))
  }

  for edit doubts in @doubts { doubts.retain(doubt => doubt.span.last >= tick) }
  @shadows.retain(shadow => shadow.possible.last >= tick)
  @groups.retain(group => group.last >= tick)
}
