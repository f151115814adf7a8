// Decides whether the shadows on a stretch of belt can be trusted to be one parcel's.
//
// This only looks at the evidence, and asks for no pulse of its own, so it can't move any bounds.
import ./beams { Beams }
import ./empty_belt { could_be_a_break, is_a_break }
import ./evidence { Evidence }
import ./loose_contacts { is_excused, is_suspect }
import ./rig { Beam, Frame }
import ./track { Span }

pub type Refusal =
  | no_parcel(Beam)  // All of the top frame's shadows are suspect.
  | loose_contact(Frame, Beam)
  | several_parcels

// Says why the shadows over `span` mustn't be measured, or returns none if they may be.
pub fn of(top: Evidence, side: Evidence, span: Span, blind_top: Beams) -> Refusal? {
  spec top_shadows = top.history.shadows_over(span)
  spec side_shadows = side.history.shadows_over(span)

  // Nothing is measured with a suspect shadow, and that reason comes first.
  claim if result is none or result == :several_parcels {
    (every shadow in top_shadows {
      not is_suspect(top, shadow) or is_excused(top, shadow, top_shadows)
    }) and every shadow in side_shadows { not is_suspect(side, shadow) }
  }

  // Nor across empty belt, so long as any beam was working.
  claim every tick: Int, beam: Beam {
    if is_a_break(tick, top_shadows) and not blind_top.has(beam) { result is not none }
  }

  // No parcel is turned away without cause.
  claim if result is some(:no_parcel(beam) | :loose_contact(:top, beam)) {
    any shadow in top_shadows { shadow.beam == beam and is_suspect(top, shadow) }
  }

  claim if result is some(:loose_contact(:side, beam)) {
    any shadow in side_shadows { shadow.beam == beam and is_suspect(side, shadow) }
  }

  claim if result == :several_parcels {
    any tick: Int { could_be_a_break(tick, top_shadows, top.history) }
  }

  // What's made of suspect shadows is no parcel, and nothing else loses its number.
  claim if not top_shadows.is_empty() {
    (result is some(:no_parcel(_))) == every shadow in top_shadows { is_suspect(top, shadow) }
  }

  shadows = top.history.shadows_over(span)
  suspects = loose_contacts.unexcused_suspects(top, shadows)
  if suspects.first() is some(lowest) {
    is_all = shadows.all(shadow => suspects.has(shadow))
    return if is_all { :no_parcel(lowest.beam) } else { :loose_contact(:top, lowest.beam) }
  }

  if loose_contacts.suspects(side, side.history.shadows_over(span)).first() is some(lowest) {
    return :loose_contact(:side, lowest.beam)
  }

  if empty_belt.was_seen(top, shadows, blind_top) { :several_parcels } else { none }
}
