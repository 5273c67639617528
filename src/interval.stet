// A run of line numbers, or of a template's rows.

// It includes `start` but not `end`, and is empty if they're in the wrong order.
pub data Interval { start: Size, end: Size }

pub fn Interval.has(self, number: Int) -> Bool { @start <= number < @end }

pub fn Interval.size(self) -> Size { max(@end - @start, 0) }

pub fn Interval.overlap(self, other: Interval) -> Interval {
  claim every number: Size { result.has(number) == (@has(number) and other.has(number)) }

  Interval { start: max(@start, other.start), end: min(@end, other.end) }
}

pub fn Interval.overlaps(self, other: Interval) -> Bool { @overlap(other).size() > 0 }
