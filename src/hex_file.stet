// Reads an Intel HEX file, as a linker writes it.
must only panic explicitly

import ./hex_record { BadRecord, Kind, Record, offset_count, record_on }
import ./segment { Payload, Segment, are_runs, find_conflict, is_written_as, runs_of }
import ./span { Address, address_count, address_text }

pub type Mistake = bad_line(line_number: Int, LineProblem) | no_end | no_data | conflict(Address)

pub type LineProblem =
  | bad_record(BadRecord)
  | mixed_bases
  | past_last_address
  | past_last_offset
  | after_end

pub Mistake is Shown {
  fn text(self) -> Text {
    match self {
      :bad_line(line_number, problem) => "line {line_number}: {problem.message()}"
      :no_end => "it has no end record, so it may have been cut short"
      :no_data => "it has no data"
      :conflict(address) => "records disagree about the byte at {address_text(address)}"
    }
  }
}

fn LineProblem.message(self) -> Str {
  match self {
    :bad_record(record) => record.message
    :mixed_bases => "two kinds of base are mixed, types 02 and 04, where tools differ"
    :past_last_address => "this runs past the last address, 0xffffffff"
    :past_last_offset => "this runs past offset 0xffff under a type 02 base, where tools differ"
    :after_end => "this comes after the end record, so two files may have been joined"
  }
}

// What a data record's offset is added to. `is_segmented` says that a type 02 record set it, and
// `other` is the latest base of the other kind, which some tools add as well.
pub data Base { address: Address = 0, is_segmented: Bool = false, other: Address = 0 }
  where address <= 0xffff_0000

// ## What a file says

pub spec fn base_after(lines: [[u8]]) -> Base {
  last = lines.last() else return Base {}
  above = base_after(lines[..lines.size - 1])
  match record_on(last) {
    some(Record { kind: :segment_base, bytes, .. }) => Base {
      address: (bytes[0] * 256 + bytes[1]) * 16,
      is_segmented: true,
      other: if above.is_segmented { above.other } else { above.address },
    }
    some(Record { kind: :linear_base, bytes, .. }) => Base {
      address: (bytes[0] * 256 + bytes[1]) * 65_536,
      other: if above.is_segmented { above.address } else { above.other },
    }
    else => above
  }
}

// Says whether a data record puts this byte at this address.
pub spec fn give(lines: [[u8]], address: Int, byte: u8) -> Bool {
  last = lines.last() else return false
  above = lines[..lines.size - 1]
  give(above, address, byte)
    or (record_on(last) is some(Record { kind: :data, offset, bytes })
      and bytes.get(address - base_after(above).address - offset) == byte)
}

pub spec fn have_end(lines: [[u8]]) -> Bool {
  last = lines.last() else return false
  have_end(lines[..lines.size - 1]) or record_on(last) is some(Record { kind: :end, .. })
}

pub spec fn are_good(lines: [[u8]]) -> Bool {
  last = lines.last() else return true
  above = lines[..lines.size - 1]
  are_good(above)
    and (last == []
      or (not have_end(above)
        and record_on(last) is some(record)
        and fits(record, base_after(above))))
}

pub spec fn fits(record: Record, base: Base) -> Bool {
  if record.kind is :data {
    base.address + record.offset + record.bytes.size <= 0x1_0000_0000
      and (not base.is_segmented or record.offset + record.bytes.size <= 0x1_0000)
      and (record.bytes.size == 0 or base.other == 0)
  }
}

// The lines are a whole file, with just the segments' bytes, at the same addresses.
pub spec fn describe(lines: [[u8]], segments: [Segment]) -> Bool {
  are_good(lines) and have_end(lines) and every address: Int {
    every byte: u8 {
      give(lines, address, byte) == is_written_as(segments, address, byte)
    }
  }
}

// The value of the latest record of this kind, or 0 if there's none.
spec fn latest_value(lines: [[u8]], kind: Kind) -> Int {
  last = lines.last() else return 0
  if record_on(last) is some(record) and record.kind == kind and record.bytes is [high, low] {
    high * 256 + low
  } else {
    latest_value(lines[..lines.size - 1], kind)
  }
}

// The base for a tool that adds up the two kinds, as GNU objcopy does.
spec fn summed_base_after(lines: [[u8]]) -> Int {
  latest_value(lines, :segment_base) * 16 + latest_value(lines, :linear_base) * 65_536
}

// Every byte has the same address whether the two kinds of base replace each other or add up.
pub spec fn are_unambiguous(lines: [[u8]]) -> Bool {
  every i, line in lines {
    if record_on(line) is some(Record { kind: :data, bytes, .. }) and bytes.size > 0 {
      base_after(lines[..i]).address == summed_base_after(lines[..i])
    }
  }
}

proof fn good_lines_are_unambiguous(lines: [[u8]]) {
  require are_good(lines)
  claim are_unambiguous(lines)
  claim summed_base_after(lines) == base_after(lines).address + base_after(lines).other
  claim base_after(lines).address
    == if base_after(lines).is_segmented {
      latest_value(lines, :segment_base) * 16
    } else {
      latest_value(lines, :linear_base) * 65_536
    }

  if lines.size > 0 { good_lines_are_unambiguous(lines[..lines.size - 1]) }
}

// A good file that has lost a record from its end has no end record left, and so is refused.
pub proof fn lost_lines_show(lines: [[u8]], kept: Int) {
  require are_good(lines), 0 <= kept <= lines.size
  claim if have_end(lines[..kept]) {
    have_end(lines) and every line in lines[kept..] { line == [] }
  }

  if kept < lines.size { lost_lines_show(lines[..lines.size - 1], kept) }
}

// ## Reading it

// Returns a segment for each unbroken run of addresses, in order.
pub fn parse(file: [u8]) -> List<Segment> {
  spec lines = file.line_list()
  claim if succeeds {
    describe(lines, result) and are_runs(result) and result.size > 0
  }

  // No byte goes to one address here and to another in other tools. The claim above only says that
  // the lines follow the rule on mixed bases in `fits`, and this shows that the rule is enough.
  claim if succeeds { are_unambiguous(lines) }

  // Nothing is refused without a reason, and a bad line is the first one.
  claim if fails mistake { is_mistake_in(lines, mistake) }

  var segments = read_lines(file.lines())
  proof good_lines_are_unambiguous(lines)
  if segments.is_empty() { fail Mistake.no_data }

  segments.sort_by_int(segment => segment.address)
  if find_conflict(segments) is some(address) {
    prove every segment in segments {
      if segment.writes(address) {
        give(lines, address, segment.payload.bytes[address - segment.address])
      }
    }

    fail Mistake.conflict(address)
  }

  prove is_written_as(segments, segments[0].address, segments[0].payload.bytes[0])
  runs_of(segments)
}

spec fn is_mistake_in(lines: [[u8]], mistake: Mistake) -> Bool {
  match mistake {
    :bad_line(number, _) =>
      1 <= number <= lines.size and are_good(lines[..number - 1]) and not are_good(lines[..number])
    :no_end => are_good(lines) and not have_end(lines)
    :no_data => describe(lines, [])
    :conflict(address) => any byte: u8 {
      any other: u8 {
        byte != other and give(lines, address, byte) and give(lines, address, other)
      }
    }
  }
}

// Returns a segment for each data record that has any bytes.
fn read_lines(lines: [[u8]]) -> List<Segment> {
  claim if succeeds { describe(lines, result) }
  claim if fails mistake { is_mistake_in(lines, mistake) }

  var segments = List<Segment>(), base = Base {}, has_ended = false
  for index, line in lines {
    invariant are_good(lines[..index])
    invariant base == base_after(lines[..index]) and has_ended == have_end(lines[..index])

    // This is why the segments end up with just the file's bytes.
    invariant every address: Int {
      every byte: u8 {
        give(lines[..index], address, byte) == is_written_as(segments, address, byte)
      }
    }

    if line.is_empty() { continue }

    line_number = index + 1
    if has_ended { fail Mistake.bad_line(line_number, :after_end) }
    record = hex_record.parse(line) catch bad {
      fail Mistake.bad_line(line_number, :bad_record(bad))
    }

    match record.kind {
      :data => if not record.bytes.is_empty() {
        segments.push(place(record, base) catch problem {
          fail Mistake.bad_line(line_number, problem)
        })
      }
      :end => has_ended = true
      :segment_base | :linear_base =>
        base.set(record.bytes.load_be16(0), is_segmented: record.kind is :segment_base)
      :segment_start | :linear_start => {}
    }
  }

  if not has_ended { fail Mistake.no_end }
  segments
}

fn Base.set(edit self, value: u16, is_segmented: Bool) {
  if is_segmented != @is_segmented { @other = @address }
  @address = Int(value) * if is_segmented { 16 } else { offset_count }
  @is_segmented = is_segmented
}

fn place(take record: Record, base: Base) -> Segment {
  require record.bytes.size > 0

  if base.other != 0 { fail LineProblem.mixed_bases }
  end = Int(record.offset) + record.bytes.size
  if base.is_segmented and end > offset_count { fail LineProblem.past_last_offset }
  if base.address + end > address_count { fail LineProblem.past_last_address }
  Segment { address: base.address + record.offset, payload: Payload.of(take record.bytes) }
}
