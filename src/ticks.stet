// A set of places on the belt, which starts as a whole span and has pieces taken out of it.
import ./track { Span }

pub type Ticks { first: Int, members: List<Bool> }

pub fn Ticks.new(span: Span) -> Ticks {
  claim every tick: Int { result.has(tick) == (span.first <= tick <= span.last) }

  Ticks { first: span.first, members: List.filled(max(span.last - span.first + 1, 0), true) }
}

pub fn Ticks.has(self, tick: Int) -> Bool {
  @first <= tick < @first + @members.size and @members[tick - @first]
}

pub fn Ticks.remove(edit self, span: Span) {
  claim every tick: Int {
    @has(tick) == ((old self).has(tick) and not span.first <= tick <= span.last)
  }

  for at in max(span.first - @first, 0)..min(span.last - @first + 1, @members.size) {
    @members[at] = false
  }
}

pub fn Ticks.list(self) -> List<Int> {
  claim every tick: Int { result.has(tick) == @has(tick) }

  var ticks = List<Int>()
  for at, is_member in @members {
    if is_member { ticks.push(@first + at) }
  }

  ticks
}
