// A set of one frame's beams, with a bit for each.
import ./rig { Beam, beam_count }

const word_count = beam_count / 64

pub type Beams { words: [u64; word_count] = [0; word_count] }

pub fn Beams.new() -> Beams {
  claim every beam: Beam { not result.has(beam) }

  Beams {}
}

pub fn Beams.is_empty(self) -> Bool { @words.all(word => word == 0) }
pub fn Beams.is_full(self) -> Bool { @words.all(word => ~word == 0) }
pub fn Beams.has(self, beam: Beam) -> Bool { (@words[beam / 64] >> (beam % 64)) & 1 == 1 }

pub fn Beams.set(edit self, beam: Beam, is_member: Bool) {
  claim @has(beam) == is_member
  claim every other: Beam {
    if other != beam { @has(other) == (old self).has(other) }
  }

  bit = u64(1) << (beam % 64)
  edit word = @words[beam / 64]
  word = if is_member { word | bit } else { word & ~bit }
}

// Removes and returns the lowest beam.
pub fn Beams.pop(edit self) -> Beam? {
  for index, edit word in @words {
    if word != 0 {
      bit = word.trailing_zeros()
      word &= word - 1
      return index * 64 + bit
    }
  }

  none
}

pub fn Beams.union(self, other: Beams) -> Beams {
  var both = Beams {}
  for index in 0..word_count { both.words[index] = @words[index] | other.words[index] }
  both
}

// Returns the beams of this set that aren't in `other`.
pub fn Beams.without(self, other: Beams) -> Beams {
  var rest = Beams {}
  for index in 0..word_count { rest.words[index] = @words[index] & ~other.words[index] }
  rest
}

// Adds the beams that are `step` away from a member, on either side.
inline fn Beams.smeared(self, step: Int) -> Beams {
  require 0 < step < 64

  var wider = Beams {}
  for index, word in @words {
    below = if index > 0 { @words[index - 1] >> (64 - step) } else { 0 }
    above = if index + 1 < word_count { @words[index + 1] <<% (64 - step) } else { 0 }
    wider.words[index] = word | (word <<% step) | (word >> step) | below | above
  }

  wider
}

// Adds the beams that are up to seven from a member. How far this looks only tunes the scan. What's
// too many beams in a row is decided in hiding.stet.
fn Beams.spread(self) -> Beams { @smeared(1).smeared(2).smeared(4) }

// Returns the beams of either set that are within seven of a beam of the other.
pub fn near(one: Beams, other: Beams) -> Beams {
  (near_one, near_other) = (one.spread(), other.spread())
  var both = Beams {}
  for index in 0..word_count {
    both.words[index] =
      (one.words[index] & near_other.words[index]) | (other.words[index] & near_one.words[index])
  }

  both
}

// A run of neighboring beams, with both ends included.
pub data Run { first: Beam, last: Beam }

pub fn Run.size(self) -> Int { @last - @first + 1 }

// Whether all of a run's beams are members, and the two beside it aren't.
spec fn Beams.has_whole(self, run: Run) -> Bool {
  run.first <= run.last
    and (every beam: Beam {
      if run.first <= beam <= run.last { @has(beam) }
    })
    and (run.first == 0 or not @has(run.first - 1))
    and (run.last == 383 or not @has(run.last + 1))
}

// Returns the first beam from `start` on that's a member, or the first that isn't. Returns
// `beam_count` if there's none.
fn Beams.first_from(self, start: Int, is_member: Bool) -> Int {
  proved require 0 <= start <= beam_count
  claim start <= result <= beam_count and (result == beam_count or @has(result) == is_member)
  claim every beam: Beam {
    if start <= beam < result { @has(beam) != is_member }
  }

  var from = start
  while from < beam_count {
    word = if is_member { @words[from / 64] } else { ~@words[from / 64] }
    rest = word >> (from % 64)
    if rest != 0 { return from + rest.trailing_zeros() }
    from += 64 - from % 64
  }

  beam_count
}

pub fn Beams.runs(self) -> List<Run> {
  claim every run in result { @has_whole(run) }
  claim every beam: Beam {
    if @has(beam) {
      any run in result { run.first <= beam <= run.last }
    }
  }

  var runs = List<Run>(), first = @first_from(0, true)
  while first < beam_count {
    invariant first == beam_count or (@has(first) and (first == 0 or not @has(first - 1)))

    end = @first_from(first, false)
    runs.push(Run { first, last: end - 1 })
    first = @first_from(end, true)
  }

  runs
}
