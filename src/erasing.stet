// Works out which sectors a board has to erase before it can write some segments.
import ./board { Board, is_all_flash }
import ./segment { Segment, are_in_order }
import ./span { Span }

pub spec fn fit_in_flash(board: Board, segments: [Segment]) -> Bool {
  every segment in segments { is_all_flash(board.regions, segment.span()) }
}

pub spec fn must_erase(board: Board, segments: [Segment], sector: Span) -> Bool {
  board.has_sector(sector) and any segment in segments {
    segment.address < sector.end and sector.start < segment.end()
  }
}

// Each span ends before the next one starts, so none is repeated.
pub spec fn are_apart(spans: [Span]) -> Bool {
  every j in 0..spans.size {
    every i in 0..j { spans[i].end <= spans[j].start }
  }
}

// Returns the sectors that the segments write to, in order of address.
pub fn plan(board: Board, segments: [Segment]) -> List<Span> {
  proved require are_in_order(segments), fit_in_flash(board, segments)
  claim every sector: Span { result.has(sector) == must_erase(board, segments, sector) }
  claim are_apart(result)

  var sectors = List<Span>()
  for i, segment in segments {
    invariant every sector: Span {
      sectors.has(sector) == must_erase(board, segments[..i], sector)
    }

    extend_plan(edit sectors, board, segment.span())
  }

  sectors
}

// Adds the sectors under `span` that come after those that are already listed.
fn extend_plan(edit sectors: List<Span>, board: Board, span: Span) {
  proved require is_all_flash(board.regions, span)
  proved require are_apart(sectors), every sector in sectors { board.has_sector(sector) }
  claim are_apart(sectors)
  claim every sector: Span {
    sectors.has(sector)
      == ((old sectors).has(sector)
        or (board.has_sector(sector)
          and span.start < sector.end
          and sector.start < span.end
          and every listed in old sectors { listed.end <= sector.start }))
  }

  var next = if sectors.last() is some(last) { max(last.end, span.start) } else { span.start }
  while next < span.end {
    invariant next >= span.start and are_apart(sectors)
    invariant every sector in sectors { board.has_sector(sector) and sector.end <= next }
    invariant every sector: Span {
      sectors.has(sector)
        == ((old sectors).has(sector)
          or (board.has_sector(sector)
            and span.start < sector.end <= next
            and sector.start < span.end
            and every listed in old sectors { listed.end <= sector.start }))
    }

    invariant next == span.start or (sectors.last() is some(last) and last.end == next)

    sector = board.sector_at(next) else panic("the span is all in flash")
    sectors.push(sector)
    next = sector.end
  }
}

// Returns the first of the sectors that has a byte of `span`.
pub fn first_overlapping(sectors: [Span], span: Span) -> Span? {
  proved require are_apart(sectors)
  claim if result is some(found) { sectors.has(found) and found.overlaps(span) }
  claim if result is none {
    every sector in sectors { not sector.overlaps(span) }
  }

  sector = try sectors.get(sectors.partition_point(each => each.end <= span.start))
  if sector.overlaps(span) { sector } else { none }
}
