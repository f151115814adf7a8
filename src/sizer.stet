// The scanning loop, which runs both frames and measures each parcel once it has passed them. If
// parcels are weighed, each then waits until it has passed the scale too.
import ./beams { Beams, Run }
import ./curtain { Curtain }
import ./hiding { widest_opening }
import ./history { parcel_spacing }
import ./outline { View }
import ./pulse { Odometer }
import ./refusal { Refusal }
import ./rig { Rig, beam_count, ticks_per_mm }
import ./scale { Scale }
import ./size { Bounds, Measurement, any_weight }
import ./track { Span, longest_gap }
import ./weighing { Weight }

// The fewest beams that a frame sweeps in a round, and how often passed parcels are looked for.
const least_sweep = 8
const settle_every = 10 * ticks_per_mm

// At this pace a sweep goes round in 16 mm of belt. A wait for each frame's edges adds 3 mm, and
// `lead` and the rounding to ticks 1 mm, which is still within `longest_gap`.
const sweeps_per_tick = beam_count / (16 * ticks_per_mm)

// How far a parcel could extend beyond the belt that its shadows surely cover.
const margin = longest_gap + 1 + widest_opening / 2

// `blind_top` and `blind_side` are the beams that had to be worked around.
pub data Scan {
  measurement: Measurement,
  blind_top: Beams,
  blind_side: Beams,
  span: Span,              // all the belt that the parcel could cover
  weight: Weight? = none,  // none if the scale isn't in use
}

pub fn Scan.weight_bounds(self) -> Bounds {
  claim result
    == if @weight is some(:weighed(bounds)) { bounds } else { Bounds { low: 0, high: none } }

  @weight?.bounds() else any_weight
}

// What came of one group of shadows. A refused one has no sizes, so none can be printed.
pub type Finding = measured(Scan) | refused(Refusal)

type Sizer {
  odometer: Odometer,
  top: Curtain,
  side: Curtain,
  // How many beams the sweeps are ahead of the belt. It's a tick's worth at most.
  lead: Int = 0,
  scale: Scale?,
  // The findings that have yet to be reported, in the belt's order.
  waiting: Deque<Finding> = Deque(),
}
  claim @top.is_behind(@odometer) and @side.is_behind(@odometer)

fn Sizer.new(weighs: Bool = false) -> Sizer {
  scale: Scale? = if weighs { Scale() } else { none }
  Sizer { odometer: Odometer(Rig.encoder()), top: Curtain(:top), side: Curtain(:side), scale }
}

// The side frame rests until the top one sees something, which leaves it time for a full sweep.
// Each sweep is in proportion to the edges, so that no number of edges can starve it, and then goes
// on until it has caught up with the belt.
fn Sizer.scan_round(edit self) {
  if not @top.sees_something() { return @top.sweep(least_sweep, edit @odometer) }

  start = @odometer.ticks
  near_edges = @top.follow_edges(edit @odometer) + @side.follow_edges(edit @odometer)
  share = max(near_edges / 3, least_sweep)
  var swept = 0, lead = 0
  while swept < share or (lead < 0 and swept < beam_count) {
    // The frames take turns beam by beam, so that neither waits for the other's sweep.
    @top.sweep(1, edit @odometer)
    @side.sweep(1, edit @odometer)
    swept += 1
    lead = @lead + swept - (@odometer.ticks - start) * sweeps_per_tick
  }

  @lead = lead.clamp(0, sweeps_per_tick)
}

// Measures or refuses the first parcel, if both frames have seen all of it and no other shadow can
// join it.
fn Sizer.settle(edit self) -> Finding? {
  // Each frame's own history and blind beams are used, over all the belt that the parcel could
  // cover.
  claim before outline.measure(top, side) {
    top.history == old @top.evidence.history
      and top.blind == (old @top.evidence).blind_over(top.span)
      and side.history == old @side.evidence.history
      and side.blind == (old @side.evidence).blind_over(side.span)
      and top.history.groups.first() is some(first)
      and top.span == outline.possible_span(top.history, first)
      and side.span == top.span
  }

  // The shadows that are measured are the ones in which no fault was found.
  claim before outline.measure(measured, _) {
    last refusal.of(top, side, span, blind) returned none
      and identical(top, old @top.evidence)
      and identical(side, old @side.evidence)
      and span == measured.span
      and blind == measured.blind
  }

  claim if result is some(:measured(scan)) {
    last outline.measure returned measured and scan.measurement == measured
  }

  group = try @top.evidence.history.groups.first()
  side_done = group.last + margin + rig.offset(:side) + longest_gap
  if @odometer.ticks <= max(side_done, group.last + parcel_spacing) { return none }
  if @top.evidence.is_undecided_before(group.last + parcel_spacing) { return none }

  span = outline.possible_span(@top.evidence.history, group)
  (blind_top, blind_side) = (@top.evidence.blind_over(span), @side.evidence.blind_over(span))
  if refusal.of(@top.evidence, @side.evidence, span, blind_top) is some(reason) {
    @forget_before(span.last)
    return :refused(reason)
  }

  measurement = outline.measure(
    View { history: @top.evidence.history, blind: blind_top, span },
    View { history: @side.evidence.history, blind: blind_side, span },
  )
  @forget_before(span.last)
  :measured(Scan { measurement, blind_top, blind_side, span })
}

fn Sizer.forget_before(edit self, tick: Int) {
  if edit @scale is some(scale) { scale.survey(@top.evidence, tick) }
  @top.forget_before(tick)
  @side.forget_before(tick)
}

// Returns the next finding, unless it's of a parcel that can't be weighed yet.
fn Sizer.release(edit self) -> Finding? {
  if @scale is some(scale) and edit @waiting.first() is some(:measured(scan)) {
    is_endless = scan.measurement.length.high is none
    scan.weight = if is_endless {
      Weight.unweighed(:may_not_fit)
    } else {
      try scale.weigh(scan.span)
    }
  }

  @waiting.pop_front()
}

// Scans until the last parcel has been settled, and weighed if `weighs` is set, and passes each
// finding to `report` in turn.
//
// Returns the runs of the top frame's beams that were out at some time, and wide enough for a whole
// parcel to have passed unseen.
pub fn run<E>(weighs: Bool, report: fn(Finding) fails E) -> List<Run> {
  // Time can't add to a length, since the scanner knows the belt only by its encoder.
  claim never uses Clock except [report]

  var sizer = Sizer(weighs), next_settle = 0
  while Rig.expects_parcels() or sizer.top.sees_something() or not sizer.waiting.is_empty() {
    sizer.scan_round()
    now = sizer.odometer.ticks
    if edit sizer.scale is some(scale) { scale.read(now) }
    if now < next_settle { continue }

    next_settle = now + settle_every
    while sizer.settle() is some(finding) { sizer.waiting.push_back(finding) }
    if not sizer.top.sees_something() { sizer.forget_before(now - margin) }
    while sizer.release() is some(finding) { report(finding) }
    if edit sizer.scale is some(scale) { scale.forget_weighed() }
  }

  hiding.wide_runs(sizer.top.evidence.ever_out)
}
