// A part of a text, counted in bytes or in words. It includes `start` and leaves out `end`.
pub data Range { start: Size, end: Size } where start <= end

pub fn Range.size(self) -> Size { @end - @start }

pub fn Range.contains(self, other: Range) -> Bool { @start <= other.start and other.end <= @end }

// An empty range overlaps nothing.
pub fn Range.overlaps(self, other: Range) -> Bool {
  claim result == any at in @start..@end { other.start <= at < other.end }

  max(@start, other.start) < min(@end, other.end)
}

// Returns what lies between two ranges, which is nothing if they overlap.
pub fn Range.gap_to(self, other: Range) -> Range {
  start = min(@end, other.end)
  Range { start, end: max(start, max(@start, other.start)) }
}

pub fn Range.of_text(self, text: Str) -> Str { text[@start..@end] }

expect Range { start: 0, end: 2 }.overlaps(Range { start: 1, end: 3 })
expect not Range { start: 0, end: 2 }.overlaps(Range { start: 2, end: 3 })
expect not Range { start: 0, end: 2 }.overlaps(Range { start: 1, end: 1 })
