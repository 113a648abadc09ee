// Pads a board's segments to whole write units, for a flash programmer that wants them whole.
import ./board { Region, first_gap }
import ./numbers
import ./segment { Payload, Segment }
import ./span { Address, Span, address_text }
import ./target { Target }

// A unit is this many bytes, and starts at a multiple of it.
pub type UnitSize = Int where 1 <= it <= 4096 and it.is_power_of_two()

pub fn parse_unit(word: Str) -> UnitSize? { UnitSize.of(try numbers.parse_size(word)) }

const padding_byte: u8 = 0xff

// A unit reaches an address that the update doesn't erase. A programmer would erase that sector to
// write the padding, and it may hold calibration.
pub data Spill { board: Text, unit: UnitSize, address: Address }

pub Spill is Shown {
  fn text(self) -> Text {
    place = "{address_text(@address)}, which isn't in a sector that the update erases"
    "board {@board}: padding to {@unit} bytes would write {place}"
  }
}

// Returns the target's segments, and among them segments of 0xFF that complete their units.
pub fn pad(target: Target, unit: UnitSize) -> List<Segment> {
  if unit == 1 { return target.segments }
  if find_spill(target, unit) is some(address) {
    fail Spill { board: target.board.name, unit, address }
  }

  fill_units(target.segments, unit)
}

fn find_spill(target: Target, unit: UnitSize) -> Address? {
  // The stretches stand in for regions, so that a gap in them is an address that isn't erased.
  erased = target.erased_stretches().map(span => Region { span, sector_size: 1 })
  for segment in target.segments {
    if first_gap(erased, units_under(segment, unit)) is some(address) { return address }
  }

  none
}

fn fill_units(segments: [Segment], unit: UnitSize) -> List<Segment> {
  // The segments so far reach `written_end`, and their units reach `units_end`.
  var padded = List<Segment>(), written_end = 0, units_end = 0
  for segment in segments {
    units = units_under(segment, unit)
    fill(edit padded, written_end, min(units_end, segment.address))
    fill(edit padded, max(units_end, units.start), segment.address)
    padded.push(segment)
    written_end = max(written_end, segment.end())
    units_end = max(units_end, units.end)
  }

  fill(edit padded, written_end, units_end)
  padded
}

fn fill(edit segments: List<Segment>, start: Int, end: Int) {
  if start < end {
    payload = Payload.of(List.filled(end - start, padding_byte))
    segments.push(Segment { address: start, payload })
  }
}

// Widens a segment to the edges of its first and last units.
fn units_under(segment: Segment, unit: UnitSize) -> Span {
  Span { start: segment.address.round_down(unit), end: segment.end().round_up(unit) }
}
