// A parcel's size, and what a scan can say about it.

pub type Millimeters = Size
pub type Grams = Size

pub data Dimensions { length: Millimeters, width: Millimeters, height: Millimeters }

pub fn Dimensions.total(self) -> Int { @length + @width + @height }
pub fn Dimensions.longest(self) -> Int { max(@length, max(@width, @height)) }
pub fn Dimensions.shortest(self) -> Int { min(@length, min(@width, @height)) }
pub fn Dimensions.middle(self) -> Int { @total() - @longest() - @shortest() }
pub fn Dimensions.girth(self) -> Int { @longest() + 2 * (@middle() + @shortest()) }
pub fn Dimensions.volume(self) -> i128 { i128(@length) * i128(@width) * i128(@height) }

// The true side or weight is from `low` to `high`. There's no `high` if no value is ruled out.
pub data Bounds { low: Size, high: Size? }

pub const any_weight = Bounds { low: 0, high: none }

pub fn Bounds.has(self, value: Int) -> Bool {
  @low <= value and (@high is not some(high) or value <= high)
}

pub data Measurement { length: Bounds, width: Bounds, height: Bounds }

pub fn Measurement.allows(self, size: Dimensions) -> Bool {
  // The claims about classes rest on this, so it mustn't leave out a size that's within the bounds.
  claim result
    == (@length.low <= size.length <= (@length.high else size.length)
      and @width.low <= size.width <= (@width.high else size.width)
      and @height.low <= size.height <= (@height.high else size.height))

  @length.has(size.length) and @width.has(size.width) and @height.has(size.height)
}

pub fn Measurement.smallest(self) -> Dimensions {
  // A class is refused if this is outside it, so it mustn't be below the bounds.
  claim result.length == @length.low and result.width == @width.low and result.height == @height.low

  Dimensions { length: @length.low, width: @width.low, height: @height.low }
}

pub fn Measurement.largest(self) -> Dimensions? {
  // Nor may this be above them, or be missing if they're all there.
  claim if result is some(size) {
    @length.high == size.length and @width.high == size.width and @height.high == size.height
  } else {
    @length.high is none or @width.high is none or @height.high is none
  }

  Dimensions { length: try @length.high, width: try @width.high, height: try @height.high }
}
