// Addresses, and runs of them, in a board's 32-bit address space.

pub const address_count = 1 << 32

pub type Address = Int where 0 <= it < address_count

// The addresses from `start` up to `end`, which is left out. There is always at least one.
pub data Span { start: Int, end: Int } where 0 <= start < end <= address_count

// Returns none if `size` isn't positive, or the bytes would run past the last address.
pub fn Span.sized(start: Address, size: Int) -> Span? {
  claim (result is not none) == (0 < size <= address_count - start)
  claim if result is some(span) { span.start == start and span.end == start + size }

  if 0 < size <= address_count - start { Span { start, end: start + size } } else { none }
}

pub fn Span.size(self) -> Int { @end - @start }

pub fn Span.has(self, address: Int) -> Bool { @start <= address < @end }

pub fn Span.overlaps(self, other: Span) -> Bool {
  claim result == any address in @start..@end { other.start <= address < other.end }

  @start < other.end and other.start < @end
}

pub fn address_text(address: Int) -> Text { "0x{address.hex(8)}" }

// Shows the first and the last address, as a data sheet does.
pub Span is Shown {
  fn text(self) -> Text { "{address_text(@start)}-{address_text(@end - 1)}" }
}

// ## Lists of spans

// Each span ends before the next one starts, so none is repeated.
pub spec fn are_apart(spans: [Span]) -> Bool {
  every j in 0..spans.size {
    every i in 0..j { spans[i].end <= spans[j].start }
  }
}

pub spec fn is_covered(spans: [Span], address: Int) -> Bool {
  any span in spans { span.start <= address < span.end }
}

// Returns the spans that have a byte of `window`.
pub fn overlapping(spans: [Span], window: Span) -> [Span] {
  proved require are_apart(spans)
  claim every span: Span {
    result.has(span) == (spans.has(span) and span.overlaps(window))
  }

  rest = spans[spans.partition_point(span => span.end <= window.start)..]
  rest[..rest.partition_point(span => span.start < window.end)]
}

// Returns the first address of `window` that none of the spans has.
pub fn first_gap(spans: [Span], window: Span) -> Address? {
  proved require are_apart(spans)
  claim (result is none) == every address in window.start..window.end { is_covered(spans, address) }
  claim if result is some(address) { window.has(address) and not is_covered(spans, address) }

  var next = window.start
  while next < window.end {
    found = span_at(spans, next) else return next
    next = found.end
  }

  none
}

fn span_at(spans: [Span], address: Address) -> Span? {
  proved require are_apart(spans)
  claim (result is not none) == is_covered(spans, address)
  claim if result is some(found) { spans.has(found) and found.has(address) }

  span = try spans.get(spans.partition_point(each => each.end <= address))
  if span.has(address) { span } else { none }
}
