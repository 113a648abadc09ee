// What a board's flash holds after an update. An image has the board's regions one after another,
// without the gaps between them, which can be gigabytes wide.
import ./board { Board, Region }
import ./erasing { erased_byte, is_erased }
import ./segment { Segment, is_written, is_written_as }
import ./span { Span, overlapping }
import ./target { Target }

// The size of an image of these regions, and so the offset at which the next one starts.
pub fn size_of(regions: [Region]) -> Int {
  claim result == exact_size_of(regions)

  regions.sum(region => region.span.size())
}

pub fn blank(board: Board) -> List<u8> {
  claim every byte in result { byte == 0xff }

  List.filled(size_of(board.regions), erased_byte)
}

pub spec fn exact_size_of(regions: [Region]) -> Int {
  regions.sum(region => region.span.end - region.span.start)
}

pub spec fn offset_of(regions: [Region], index: Int, address: Int) -> Int {
  exact_size_of(regions[..index]) + address - regions[index].span.start
}

// Says whether the update turns the byte `before` at this address into `after`.
pub spec fn becomes(target: Target, address: Int, before: u8, after: u8) -> Bool {
  if is_written(target.segments, address) {
    is_written_as(target.segments, address, after)
  } else if is_erased(target.board, target.segments, address) {
    after == 0xff
  } else {
    after == before
  }
}

// Says whether the update turns the image `before` into `after`.
pub spec fn leaves(target: Target, before: [u8], after: [u8]) -> Bool {
  regions = target.board.regions
  before.size == exact_size_of(regions)
    and after.size == before.size
    and every i, region in regions {
      every address in region.span.start..region.span.end {
        before.get(offset_of(regions, i, address)) is some(old_byte)
          and becomes(target, address, old_byte, after[offset_of(regions, i, address)])
      }
    }
}

pub fn apply(target: Target, edit image: [u8]) {
  require image.size == size_of(target.board.regions)

  spec regions = target.board.regions
  claim leaves(target, old image, image)

  // `leaves` asks for some segment's byte. Where segments overlap, the image has each one's.
  claim every i, region in regions {
    every address in region.span.start..region.span.end {
      every segment in target.segments {
        if segment.writes(address) {
          segment.writes_byte(address, image[offset_of(regions, i, address)])
        }
      }
    }
  }

  // Calibration comes through unchanged.
  claim every i, region in regions {
    every address in region.span.start..region.span.end {
      if target.board.protected.any(area => area.span.has(address)) {
        image[offset_of(regions, i, address)] == (old image)[offset_of(regions, i, address)]
      }
    }
  }

  erased = target.erased_stretches()
  segments = target.segments

  // A region only looks at the segments that have started and haven't yet ended.
  var offset = 0, started = 0, current = List<Segment>()
  for done, region in target.board.regions {
    invariant offset == exact_size_of(regions[..done])
    invariant every at in offset..image.size { image[at] == (old image)[at] }
    invariant every i in 0..done {
      every address in regions[i].span.start..regions[i].span.end {
        0 <= offset_of(regions, i, address) < offset
          and becomes(
            target,
            address,
            (old image)[offset_of(regions, i, address)],
            image[offset_of(regions, i, address)],
          )
      }
    }

    invariant 0 <= started <= segments.size and every segment in current { segments.has(segment) }
    invariant every segment in segments[..started] {
      current.has(segment) or (done > 0 and segment.end() <= regions[done - 1].span.end)
    }

    while started < segments.size and segments[started].address < region.span.end {
      current.push(segments[started])
      started += 1
    }

    end = offset + region.span.size()
    erase(overlapping(erased, region.span), region.span, edit image[offset..end])
    write(current, region.span, edit image[offset..end])
    current.retain(segment => segment.end() > region.span.end)
    offset = end
  }
}

// `bytes` holds the addresses of `window`, here and in `write`.
fn erase(spans: [Span], window: Span, edit bytes: [u8]) {
  require bytes.size == window.size()
  claim every at in 0..bytes.size {
    bytes[at] == if spans.any(span => span.has(window.start + at)) { 0xff } else { (old bytes)[at] }
  }

  for span in spans {
    start = max(span.start, window.start)
    end = min(span.end, window.end)
    if start < end {
      bytes[start - window.start..end - window.start].fill(erased_byte)
    }
  }
}

fn write(segments: [Segment], window: Span, edit bytes: [u8]) {
  require bytes.size == window.size()
  claim every at in 0..bytes.size {
    if is_written(segments, window.start + at) {
      is_written_as(segments, window.start + at, bytes[at])
    } else {
      bytes[at] == (old bytes)[at]
    }
  }

  for segment in segments {
    start = max(segment.address, window.start)
    end = min(segment.end(), window.end)
    if start < end {
      part = segment.payload.bytes[start - segment.address..end - segment.address]
      bytes[start - window.start..end - window.start].copy_from(part)
    }
  }
}
