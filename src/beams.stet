// A set of one frame's beams, with a bit for each.
import ./rig { Beam, beam_count }

const word_count = beam_count / 64

pub type Beams { words: [u64; word_count] = [0; word_count] }

pub fn Beams.new() -> Beams {
  claim every beam: Beam { not result.has(beam) }

  Beams {}
}

pub fn Beams.is_empty(self) -> Bool { @words.all(word => word == 0) }
pub fn Beams.is_full(self) -> Bool { @words.all(word => ~word == 0) }
pub fn Beams.has(self, beam: Beam) -> Bool { (@words[beam / 64] >> (beam % 64)) & 1 == 1 }

pub fn Beams.set(edit self, beam: Beam, is_member: Bool) {
  claim @has(beam) == is_member
  claim every other: Beam {
    if other != beam { @has(other) == (old self).has(other) }
  }

  bit = u64(1) << (beam % 64)
  edit word = @words[beam / 64]
  word = if is_member { word | bit } else { word & ~bit }
}

// Removes and returns the lowest beam.
pub fn Beams.pop(edit self) -> Beam? {
  for index, edit word in @words {
    if word != 0 {
      bit = word.trailing_zeros()
      word &= word - 1
      return index * 64 + bit
    }
  }

  none
}

// Returns the beams of this set that aren't in `other`.
pub fn Beams.without(self, other: Beams) -> Beams {
  var rest = Beams {}
  for index in 0..word_count { rest.words[index] = @words[index] & ~other.words[index] }
  rest
}

// Adds the beams that are `step` away from a member, on either side.
inline fn Beams.smeared(self, step: Int) -> Beams {
  require 0 < step < 64

  var wider = Beams {}
  for index, word in @words {
    below = if index > 0 { @words[index - 1] >> (64 - step) } else { 0 }
    above = if index + 1 < word_count { @words[index + 1] <<% (64 - step) } else { 0 }
    wider.words[index] = word | (word <<% step) | (word >> step) | below | above
  }

  wider
}

// How far `near` looks. It's the sum of the steps in `spread`.
pub const reach = 7

fn Beams.spread(self) -> Beams { @smeared(1).smeared(2).smeared(4) }

// Returns the beams of either set that are within `reach` of a beam of the other.
pub fn near(one: Beams, other: Beams) -> Beams {
  (near_one, near_other) = (one.spread(), other.spread())
  var both = Beams {}
  for index in 0..word_count {
    both.words[index] =
      (one.words[index] & near_other.words[index]) | (other.words[index] & near_one.words[index])
  }

  both
}

// A run of neighboring beams, with both ends included.
pub data Run { first: Beam, last: Beam }

pub fn Beams.runs(self) -> List<Run> {
  var runs = List<Run>(), left = copy self
  while left.pop() is some(beam) {
    if edit runs.last() is some(run) and run.last + 1 == beam {
      run.last = beam
    } else {
      runs.push(Run { first: beam, last: beam })
    }
  }

  runs
}
