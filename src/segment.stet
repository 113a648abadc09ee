// Bytes that go at an address, the rule for when two such segments may overlap, and joining them.
import ./span { Address, Span, address_count }

// Copying one doesn't copy the bytes, so many boards can share it.
pub data Payload { bytes: Frozen<List<u8>> }

pub fn Payload.of(take bytes: List<u8>) -> Payload { Payload { bytes: Frozen.of(bytes) } }

pub fn Payload.size(self) -> Size { @bytes.size }

pub data Segment { address: Address, payload: Payload }
  where 0 < payload.size() <= address_count - address

// Returns none if the payload is empty, or would run past the last address.
pub fn Segment.of(address: Address, payload: Payload) -> Segment? {
  claim (result is not none) == (0 < payload.size() <= address_count - address)
  claim if result is some(segment) { segment.address == address and segment.payload == payload }

  if 0 < payload.size() <= address_count - address { Segment { address, payload } } else { none }
}

pub fn Segment.end(self) -> Int {
  // The rules about sectors use this too, so they can't show a slip in it.
  claim result == @address + @payload.bytes.size

  @address + @payload.size()
}

pub fn Segment.span(self) -> Span {
  claim every address: Int { result.has(address) == @writes(address) }

  Span { start: @address, end: @end() }
}

pub spec fn are_in_order(segments: [Segment]) -> Bool {
  every j in 0..segments.size {
    every i in 0..j { segments[i].address <= segments[j].address }
  }
}

// ## What segments write

pub spec fn Segment.writes(self, address: Int) -> Bool {
  @address <= address < @address + @payload.bytes.size
}

pub spec fn Segment.writes_byte(self, address: Int, byte: u8) -> Bool {
  @writes(address) and @payload.bytes[address - @address] == byte
}

pub spec fn is_written(segments: [Segment], address: Int) -> Bool {
  any segment in segments { segment.writes(address) }
}

// If the segments agree, this is true of just one byte for each address that's written.
pub spec fn is_written_as(segments: [Segment], address: Int, byte: u8) -> Bool {
  any segment in segments { segment.writes_byte(address, byte) }
}

// ## Overlaps

pub spec fn agree_at(a: Segment, b: Segment, address: Int) -> Bool {
  if a.writes(address) and b.writes(address) {
    a.payload.bytes[address - a.address] == b.payload.bytes[address - b.address]
  }
}

pub spec fn all_agree(segments: [Segment]) -> Bool {
  every a in segments {
    every b in segments {
      every address in 0..address_count { agree_at(a, b, address) }
    }
  }
}

// Returns an address at which two of the segments have different bytes, if there is one.
pub fn find_conflict(segments: [Segment]) -> Address? {
  proved require are_in_order(segments)
  claim (result is none) == all_agree(segments)
  claim if result is some(address) {
    any a in segments {
      any b in segments { not agree_at(a, b, address) }
    }
  }

  if segments.is_empty() { return none }

  // Whatever a segment shares with an earlier one, it also shares with the earlier one that reaches
  // furthest. So one comparison for each segment is enough.
  var furthest = 0
  for i in 1..segments.size {
    invariant 0 <= furthest < i
    invariant every earlier in segments[..i] { earlier.end() <= segments[furthest].end() }

    // This is why agreeing with the furthest one means agreeing with them all.
    invariant all_agree(segments[..i])

    if first_difference(segments[furthest], segments[i]) is some(address) { return address }
    if segments[i].end() > segments[furthest].end() { furthest = i }
  }

  none
}

fn first_difference(a: Segment, b: Segment) -> Address? {
  claim if result is some(address) { not agree_at(a, b, address) }
  claim if result is none {
    every address in 0..address_count { agree_at(a, b, address) }
  }

  for address in max(a.address, b.address)..min(a.end(), b.end()) {
    if a.payload.bytes[address - a.address] != b.payload.bytes[address - b.address] {
      return address
    }
  }

  none
}

// ## Runs

// They're in order, with a gap after each.
pub spec fn are_runs(segments: [Segment]) -> Bool {
  every j in 0..segments.size {
    every i in 0..j { segments[i].end() < segments[j].address }
  }
}

// Returns the same bytes, with one segment for each unbroken run of addresses.
pub fn runs_of(segments: [Segment]) -> List<Segment> {
  proved require are_in_order(segments), all_agree(segments)
  claim are_runs(result)
  claim every address: Int {
    every byte: u8 {
      is_written_as(result, address, byte) == is_written_as(segments, address, byte)
    }
  }

  var runs = List<Segment>(), done = 0
  while done < segments.size {
    invariant if done < segments.size {
      every run in runs { run.end() < segments[done].address }
    }

    (run, count) = first_run(segments[done..])
    runs.push(run)
    done += count
  }

  runs
}

// Joins the segments as far as the first gap, and says how many those were.
fn first_run(segments: [Segment]) -> (Segment, Int) {
  proved require segments.size > 0, are_in_order(segments), all_agree(segments)
  claim 0 < result.1 <= segments.size and result.0.address == segments[0].address
  claim if segments.get(result.1) is some(next) { result.0.end() < next.address }
  claim every address: Int {
    every byte: u8 {
      result.0.writes_byte(address, byte) == is_written_as(segments[..result.1], address, byte)
    }
  }

  start = segments[0].address
  var bytes = List<u8>(), count = 0
  while count < segments.size and segments[count].address <= start + bytes.size {
    invariant 0 <= count <= segments.size and (count == 0) == (bytes.size == 0)
    invariant every segment in segments[..count] { segment.end() <= start + bytes.size }
    invariant every address in start..start + bytes.size {
      is_written_as(segments[..count], address, bytes[address - start])
    }

    next = segments[count]
    overlap = start + bytes.size - next.address
    if overlap < next.payload.size() { bytes.extend(next.payload.bytes[overlap..]) }
    count += 1
  }

  (Segment { address: start, payload: Payload.of(bytes) }, count)
}
