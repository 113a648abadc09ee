// One board's share of an update. A Target that breaks a rule can't be made, whether it comes from
// pieces or from a file.
import ./board { Board, Protected, flash_spans }
import ./erasing { fit_in_flash, is_erased, must_erase }
import ./segment { Segment, all_agree, are_in_order, find_conflict }
import ./span { Address, Span, address_text, are_apart, first_gap, overlapping }

pub type Target { pub readonly board: Board, pub readonly segments: List<Segment> }
  claim are_in_order(@segments)
  claim is_safe(@board, @segments)

pub spec fn is_safe(board: Board, segments: [Segment]) -> Bool {
  fit_in_flash(board, segments) and all_agree(segments) and spare(board, segments, board.protected)
}

pub spec fn spare(board: Board, segments: [Segment], areas: [Protected]) -> Bool {
  every area in areas {
    every sector: Span {
      if must_erase(board, segments, sector) {
        sector.end <= area.span.start or area.span.end <= sector.start
      }
    }
  }
}

pub type Hazard =
  | outside_flash(Address)
  | conflict(Address)
  | erases_protected(sector: Span, area: Protected)

// The addresses that it's dangerous to write to.
pub fn Hazard.place(self) -> Span {
  match self {
    :outside_flash(address) | :conflict(address) => Span { start: address, end: address + 1 }
    :erases_protected(sector, _) => sector
  }
}

pub data Refusal { board: Text, hazard: Hazard }

pub Refusal is Shown {
  fn text(self) -> Text {
    reason = match @hazard {
      :outside_flash(address) => "{address_text(address)} isn't in any sector"
      :conflict(address) => "pieces disagree about the byte at {address_text(address)}"
      :erases_protected(sector, area) =>
        "erasing sector {sector} would destroy {area.name} at {area.span}"
    }

    "board {@board}: {reason}"
  }
}

pub fn Target.new(board: Board, segments: [Segment]) -> Target {
  proved require are_in_order(segments)
  claim succeeds == is_safe(board, segments)
  claim if succeeds { result.board == board and result.segments == segments }

  if find_hazard(board, segments) is some(hazard) { fail Refusal { board: board.name, hazard } }
  Target { board, segments }
}

fn find_hazard(board: Board, segments: [Segment]) -> Hazard? {
  proved require are_in_order(segments)
  claim (result is none) == is_safe(board, segments)

  flash = flash_spans(board.regions)
  for segment in segments {
    if first_gap(flash, segment.span()) is some(address) { return :outside_flash(address) }
  }

  if find_conflict(segments) is some(address) { return :conflict(address) }
  find_erased(board, segments, board.protected)
}

fn find_erased(board: Board, segments: [Segment], areas: [Protected]) -> Hazard? {
  proved require are_in_order(segments), fit_in_flash(board, segments)
  claim (result is none) == spare(board, segments, areas)

  erased = erasing.stretches(board, segments)
  for area in areas {
    if overlapping(erased, area.span).first() is some(stretch) {
      address = max(stretch.start, area.span.start)
      prove is_erased(board, segments, address)
      sector = board.sector_at(address) else panic("an erased byte is in flash")
      return :erases_protected(sector, area)
    }

    // If a sector and the area shared a byte, the later of their first bytes would be one.
    prove every sector: Span {
      if must_erase(board, segments, sector) and sector.overlaps(area.span) {
        is_erased(board, segments, max(sector.start, area.span.start))
      }
    }
  }

  none
}

// Fails with a Refusal if one of these areas, which the update may not know of, would be erased.
pub fn Target.check_spares(self, areas: [Protected]) {
  claim succeeds == spare(@board, @segments, areas)

  if find_erased(@board, @segments, areas) is some(hazard) {
    fail Refusal { board: @board.name, hazard }
  }
}

// Returns the sectors to erase, in order of address.
pub fn Target.erase_plan(self) -> List<Span> {
  claim every sector: Span { result.has(sector) == must_erase(@board, @segments, sector) }
  claim are_apart(result)

  // Calibration is never erased, and no byte is written over old contents. The plan and the check
  // of a Target both go by `must_erase`, so a slip there would get past the claims above, but not
  // these.
  claim every area in @board.protected {
    every address in area.span.start..area.span.end {
      not result.any(sector => sector.has(address))
    }
  }

  claim every segment in @segments {
    every address in segment.address..segment.end() { result.any(sector => sector.has(address)) }
  }

  proof erasing.written_bytes_are_erased(@board, @segments)
  erasing.plan(@board, @segments)
}

// Returns the same addresses as `erase_plan`, with neighboring sectors joined.
pub fn Target.erased_stretches(self) -> List<Span> {
  claim every address: Int {
    result.any(stretch => stretch.has(address)) == is_erased(@board, @segments, address)
  }

  claim are_apart(result)

  // No protected byte is erased, or even written to.
  claim every area in @board.protected {
    every address in area.span.start..area.span.end {
      not result.any(stretch => stretch.has(address))
        and not @segments.any(segment => segment.writes(address))
    }
  }

  proof erasing.written_bytes_are_erased(@board, @segments)
  erasing.stretches(@board, @segments)
}
