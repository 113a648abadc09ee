// Pads a board's segments to whole write units, for a flash programmer that wants them whole.
import ./erasing { erased_byte, is_erased }
import ./numbers
import ./segment { Payload, Segment, all_agree, are_in_order, is_written, is_written_as }
import ./span { Address, Span, address_count, address_text, first_gap }
import ./target { Target }

// A unit is this many bytes, and starts at a multiple of it.
pub type UnitSize = Int where 1 <= it <= 4096 and it.is_power_of_two()

pub fn parse_unit(word: Str) -> UnitSize? { UnitSize.of(try numbers.parse_size(word)) }

// A unit reaches an address that the update doesn't erase. A programmer would erase that sector to
// write the padding, and it may hold calibration.
pub data Spill { board: Text, unit: UnitSize, address: Address }

pub Spill is Shown {
  fn text(self) -> Text {
    place = "{address_text(@address)}, which isn't in a sector that the update erases"
    "board {@board}: padding to {@unit} bytes would write {place}"
  }
}

// Says whether the segment writes to the unit that has this address.
spec fn shares_unit(segment: Segment, unit: UnitSize, address: Int) -> Bool {
  address >= 0 and any written: Int { segment.writes(written) and written / unit == address / unit }
}

pub spec fn is_in_units(segments: [Segment], unit: UnitSize, address: Int) -> Bool {
  any segment in segments { shares_unit(segment, unit, address) }
}

pub spec fn is_padded_as(segments: [Segment], unit: UnitSize, address: Int, byte: u8) -> Bool {
  if is_written(segments, address) {
    is_written_as(segments, address, byte)
  } else {
    byte == 0xff and is_in_units(segments, unit, address)
  }
}

pub spec fn are_units_erased(target: Target, unit: UnitSize) -> Bool {
  every address: Int {
    if is_in_units(target.segments, unit, address) {
      is_erased(target.board, target.segments, address)
    }
  }
}

// Returns the target's segments, and among them segments of 0xFF that complete their units.
pub fn pad(target: Target, unit: UnitSize) -> List<Segment> {
  claim succeeds == are_units_erased(target, unit)
  claim if succeeds {
    are_in_order(result) and all_agree(result) and every address: Int {
      every byte: u8 {
        is_written_as(result, address, byte) == is_padded_as(target.segments, unit, address, byte)
      }
    }
  }

  claim if unit == 1 { succeeds and result == target.segments }

  // A written byte's own sector is erased, so units of one byte never spill.
  proof erasing.written_bytes_are_erased(target.board, target.segments)
  if unit == 1 { return target.segments }
  if find_spill(target, unit) is some(address) {
    fail Spill { board: target.board.name, unit, address }
  }

  padded = fill_units(target.segments, unit)
  prove every segment in padded {
    every address in segment.address..segment.end() {
      is_padded_as(target.segments, unit, address, segment.payload.bytes[address - segment.address])
    }
  }

  padded
}

fn find_spill(target: Target, unit: UnitSize) -> Address? {
  claim (result is none) == are_units_erased(target, unit)

  erased = target.erased_stretches()
  for segment in target.segments {
    if first_gap(erased, units_under(segment, unit)) is some(address) { return address }
  }

  none
}

fn fill_units(segments: [Segment], unit: UnitSize) -> List<Segment> {
  proved require are_in_order(segments)
  claim are_in_order(result)
  claim every address: Int {
    every byte: u8 {
      is_written_as(result, address, byte) == is_padded_as(segments, unit, address, byte)
    }
  }

  // The segments so far reach `written_end`, and their units reach `units_end`.
  var padded = List<Segment>(), written_end = 0, units_end = 0
  for i, segment in segments {
    invariant 0 <= written_end <= units_end <= address_count and are_in_order(padded)
    invariant every earlier in segments[..i] { earlier.end() <= written_end }
    invariant if i == 0 {
      padded == [] and units_end == 0
    } else {
      every each in padded { each.address <= segments[i - 1].address }
    }

    // What's left to fill is from `written_end` up to `units_end`.
    invariant every address: Int {
      if address >= written_end {
        is_in_units(segments[..i], unit, address) == (address < units_end)
      }
    }

    invariant every address: Int {
      every byte: u8 {
        is_written_as(padded, address, byte)
          == (address < written_end and is_padded_as(segments[..i], unit, address, byte))
      }
    }

    // No later segment, nor its units, changes what's been settled as padding or left out.
    invariant if i > 0 {
      every address in segments[i - 1].address..written_end { is_written(segments[..i], address) }
    }

    invariant if i > 0 {
      every address in units_under(segments[i - 1], unit).start..units_end {
        is_in_units(segments[..i], unit, address)
      }
    }

    units = units_under(segment, unit)
    fill(edit padded, written_end, min(units_end, segment.address))
    fill(edit padded, max(units_end, units.start), segment.address)
    padded.push(segment)
    written_end = max(written_end, segment.end())
    units_end = max(units_end, units.end)
  }

  fill(edit padded, written_end, units_end)
  padded
}

fn fill(edit segments: List<Segment>, start: Int, end: Int) {
  claim every address: Int {
    every byte: u8 {
      is_written_as(segments, address, byte)
        == (is_written_as(old segments, address, byte) or (start <= address < end and byte == 0xff))
    }
  }

  if start < end {
    payload = Payload.of(List.filled(end - start, erased_byte))
    segments.push(Segment { address: start, payload })
  }
}

// Widens a segment to the edges of its first and last units.
fn units_under(segment: Segment, unit: UnitSize) -> Span {
  claim every address: Int { result.has(address) == shares_unit(segment, unit, address) }

  units = Span { start: segment.address.round_down(unit), end: segment.end().round_up(unit) }

  // The written byte that's nearest to an address is in the same unit.
  prove every address in units.start..units.end {
    nearest = min(max(address, segment.address), segment.end() - 1)
    segment.writes(nearest) and nearest / unit == address / unit
  }

  units
}
