// Reads an Intel HEX file, as a linker writes it.
import ./hex_record { BadRecord, Record }
import ./segment { Payload, Segment, find_conflict, runs_of }
import ./span { Address, address_count, address_text }

pub type Mistake = bad_line(line_number: Int, LineProblem) | no_end | no_data | conflict(Address)

pub type LineProblem = bad_record(BadRecord) | past_last_address | past_last_offset | after_end

pub Mistake is Shown {
  fn text(self) -> Text {
    match self {
      :bad_line(line_number, problem) => "line {line_number}: {problem.message()}"
      :no_end => "it has no end record, so it may have been cut short"
      :no_data => "it has no data"
      :conflict(address) => "records disagree about the byte at {address_text(address)}"
    }
  }
}

fn LineProblem.message(self) -> Str {
  match self {
    :bad_record(record) => record.message
    :past_last_address => "this runs past the last address, 0xffffffff"
    :past_last_offset => "this runs past offset 0xffff under a type 02 base, where tools differ"
    :after_end => "this comes after the end record, so two files may have been joined"
  }
}

const offset_count = 1 << 16

// What a data record's offset is added to. `is_segmented` says that a type 02 record set it.
data Base { address: Address = 0, is_segmented: Bool = false }

// Returns a segment for each unbroken run of addresses, in order.
pub fn parse(file: [u8]) -> List<Segment> {
  var segments = read_lines(file.lines())
  if segments.is_empty() { fail Mistake.no_data }

  segments.sort_by_int(segment => segment.address)
  if find_conflict(segments) is some(address) { fail Mistake.conflict(address) }
  runs_of(segments)
}

// Returns a segment for each data record that has any bytes.
fn read_lines(lines: [[u8]]) -> List<Segment> {
  var segments = List<Segment>(), base = Base {}, has_ended = false
  for index, line in lines {
    if line.is_empty() { continue }

    line_number = index + 1
    if has_ended { fail Mistake.bad_line(line_number, :after_end) }
    record = hex_record.parse(line) catch bad {
      fail Mistake.bad_line(line_number, :bad_record(bad))
    }

    match record.kind {
      :data => if not record.bytes.is_empty() {
        segments.push(place(record, base) catch problem {
          fail Mistake.bad_line(line_number, problem)
        })
      }
      :end => has_ended = true
      :segment_base => base = Base {
        address: Int(record.bytes.load_be16(0)) * 16,
        is_segmented: true,
      }
      :linear_base => base = Base { address: Int(record.bytes.load_be16(0)) * offset_count }
      :segment_start | :linear_start => {}
    }
  }

  if not has_ended { fail Mistake.no_end }
  segments
}

fn place(take record: Record, base: Base) -> Segment {
  require record.bytes.size > 0

  end = Int(record.offset) + record.bytes.size
  if base.is_segmented and end > offset_count { fail LineProblem.past_last_offset }
  if base.address + end > address_count { fail LineProblem.past_last_address }
  Segment { address: base.address + record.offset, payload: Payload.of(take record.bytes) }
}
