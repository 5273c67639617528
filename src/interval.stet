// A run of line numbers, or of a template's rows.

// It includes `start` but not `end`, and is empty if they're in the wrong order.
pub data Interval { start: Size, end: Size }

pub spec fn Interval.covers(self, number: Int) -> Bool { @start <= number and number < @end }

pub fn Interval.has(self, number: Int) -> Bool {
  claim result == @covers(number)

  @start <= number < @end
}

pub fn Interval.size(self) -> Size { max(@end - @start, 0) }

pub fn Interval.overlap(self, other: Interval) -> Interval {
  claim every number: Size {
    result.covers(number) == (@covers(number) and other.covers(number))
  }

  Interval { start: max(@start, other.start), end: min(@end, other.end) }
}

pub fn Interval.overlaps(self, other: Interval) -> Bool {
  claim result == any number: Size { @covers(number) and other.covers(number) }

  @overlap(other).size() > 0
}
