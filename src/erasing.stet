// Works out which sectors a board has to erase before it can write some segments.
import ./board { Board, is_all_flash }
import ./segment { Segment, are_in_order }
import ./span { Span, are_apart }

// What flash holds once it's erased, until it's written to.
pub const erased_byte: u8 = 0xff

pub spec fn fit_in_flash(board: Board, segments: [Segment]) -> Bool {
  every segment in segments { is_all_flash(board.regions, segment.span()) }
}

pub spec fn must_erase(board: Board, segments: [Segment], sector: Span) -> Bool {
  board.has_sector(sector) and any segment in segments {
    segment.address < sector.end and sector.start < segment.end()
  }
}

pub spec fn is_erased(board: Board, segments: [Segment], address: Int) -> Bool {
  any sector: Span { must_erase(board, segments, sector) and sector.has(address) }
}

// The sector that holds a written byte is one that has to be erased.
pub proof fn written_bytes_are_erased(board: Board, segments: [Segment]) {
  require fit_in_flash(board, segments)
  claim every segment in segments {
    every address in segment.address..segment.end() {
      board.sector_at(address) is some(sector) and must_erase(board, segments, sector)
    }
  }
}

// Returns the sectors that the segments write to, in order of address.
pub fn plan(board: Board, segments: [Segment]) -> List<Span> {
  proved require are_in_order(segments), fit_in_flash(board, segments)
  claim every sector: Span { result.has(sector) == must_erase(board, segments, sector) }
  claim are_apart(result)

  var sectors = List<Span>()
  for i, segment in segments {
    invariant every sector: Span {
      sectors.has(sector) == must_erase(board, segments[..i], sector)
    }

    extend_plan(edit sectors, board, segment.span())
  }

  sectors
}

// Adds the sectors under `span` that come after those that are already listed.
fn extend_plan(edit sectors: List<Span>, board: Board, span: Span) {
  proved require is_all_flash(board.regions, span)
  proved require are_apart(sectors), every sector in sectors { board.has_sector(sector) }
  claim are_apart(sectors)
  claim every sector: Span {
    sectors.has(sector)
      == ((old sectors).has(sector)
        or (board.has_sector(sector)
          and span.start < sector.end
          and sector.start < span.end
          and every listed in old sectors { listed.end <= sector.start }))
  }

  var next = if sectors.last() is some(last) { max(last.end, span.start) } else { span.start }
  while next < span.end {
    invariant next >= span.start and are_apart(sectors)
    invariant every sector in sectors { board.has_sector(sector) and sector.end <= next }
    invariant every sector: Span {
      sectors.has(sector)
        == ((old sectors).has(sector)
          or (board.has_sector(sector)
            and span.start < sector.end <= next
            and sector.start < span.end
            and every listed in old sectors { listed.end <= sector.start }))
    }

    invariant next == span.start or (sectors.last() is some(last) and last.end == next)

    sector = board.sector_at(next) else panic("the span is all in flash")
    sectors.push(sector)
    next = sector.end
  }
}

// Returns the addresses that are erased, as spans of whole sectors. There are no more of those than
// segments, whereas a plan can have a sector for every byte.
pub fn stretches(board: Board, segments: [Segment]) -> List<Span> {
  proved require are_in_order(segments), fit_in_flash(board, segments)
  claim every address: Int {
    result.any(stretch => stretch.has(address)) == is_erased(board, segments, address)
  }

  claim are_apart(result) and result.size <= segments.size

  var found = List<Span>()
  for i, segment in segments {
    invariant are_apart(found) and found.size <= i
    invariant every address: Int {
      found.any(stretch => stretch.has(address)) == is_erased(board, segments[..i], address)
    }

    // No later segment erases anything below the last stretch.
    invariant if found.last() is some(last) {
      every sector: Span {
        if board.has_sector(sector) and segments[i - 1].address < sector.end {
          last.start <= sector.start
        }
      }
    }

    under = sectors_under(board, segment.span())
    prove every address: Int {
      is_erased(board, segments[..i + 1], address)
        == (is_erased(board, segments[..i], address) or under.has(address))
    }

    if edit found.last() is some(last) and under.start <= last.end {
      last.end = max(last.end, under.end)
    } else {
      found.push(under)
    }
  }

  found
}

// Widens a span to the edges of its first and last sectors.
fn sectors_under(board: Board, span: Span) -> Span {
  proved require is_all_flash(board.regions, span)
  claim board.sector_at(span.start) is some(first) and result.start == first.start
  claim every sector: Span {
    if board.has_sector(sector) and span.start < sector.end { result.start <= sector.start }
  }

  claim every address: Int {
    result.has(address) == any sector: Span {
      board.has_sector(sector) and sector.overlaps(span) and sector.has(address)
    }
  }

  first = board.sector_at(span.start) else panic("the span is all in flash")
  last = board.sector_at(span.end - 1) else panic("the span is all in flash")
  prove every address in span.start..span.end {
    board.sector_at(address) is some(sector) and board.has_sector(sector) and sector.has(address)
  }

  Span { start: first.start, end: last.end }
}
