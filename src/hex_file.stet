// Reads an Intel HEX file, as a linker writes it.
must only panic explicitly

import ./hex_record { BadRecord, Kind, Record, offset_count, record_on }
import ./segment { Payload, Segment, are_runs, find_conflict, is_written_as, runs_of }
import ./span { Address, address_count, address_text }

pub type Mistake = bad_line(line_number: Int, LineProblem) | no_end | no_data | conflict(Address)

pub type LineProblem =
  | bad_record(BadRecord)
  | mixed_bases
  | past_last_address
  | past_last_offset
  | after_end

pub Mistake is Shown {
  fn text(self) -> Text {
    match self {
      :bad_line(line_number, problem) => "line {line_number}: {problem.message()}"
      :no_end => "it has no end record, so it may have been cut short"
      :no_data => "it has no data"
      :conflict(address) => "records disagree about the byte at {address_text(address)}"
    }
  }
}

fn LineProblem.message(self) -> Str {
  match self {
    :bad_record(record) => record.message
    :mixed_bases => "two kinds of base are mixed, types 02 and 04, where tools differ"
    :past_last_address => "this runs past the last address, 0xffffffff"
    :past_last_offset => "this runs past offset 0xffff under a type 02 base, where tools differ"
    :after_end => "this comes after the end record, so two files may have been joined"
  }
}

// A file has two bases, a segment base from type 02 records and a linear one from type 04. These
// are the values of the latest of each. A data record goes by the kind that was set last, but some
// tools add the other as well.
pub data Bases { segment: u16 = 0, linear: u16 = 0, latest: BaseKind = :linear }

pub type BaseKind = segment | linear

// ## What a file says

pub spec fn bases_after(lines: [[u8]]) -> Bases {
  last = lines.last() else return Bases {}
  above = bases_after(lines[..lines.size - 1])
  match record_on(last) {
    some(Record { kind: :segment_base, bytes, .. }) => Bases {
      ..above,
      segment: u16(bytes[0] * 256 + bytes[1]),
      latest: :segment,
    }
    some(Record { kind: :linear_base, bytes, .. }) => Bases {
      ..above,
      linear: u16(bytes[0] * 256 + bytes[1]),
      latest: :linear,
    }
    else => above
  }
}

// What a data record's offset is added to.
pub spec fn Bases.address(self) -> Int {
  match @latest {
    :segment => @segment * 16
    :linear => @linear * 65_536
  }
}

// Says whether a data record puts this byte at this address.
pub spec fn give(lines: [[u8]], address: Int, byte: u8) -> Bool {
  last = lines.last() else return false
  above = lines[..lines.size - 1]
  give(above, address, byte)
    or (record_on(last) is some(Record { kind: :data, offset, bytes })
      and bytes.get(address - bases_after(above).address() - offset) == byte)
}

pub spec fn have_end(lines: [[u8]]) -> Bool {
  last = lines.last() else return false
  have_end(lines[..lines.size - 1]) or record_on(last) is some(Record { kind: :end, .. })
}

pub spec fn are_good(lines: [[u8]]) -> Bool {
  last = lines.last() else return true
  above = lines[..lines.size - 1]
  are_good(above)
    and (last == []
      or (not have_end(above)
        and record_on(last) is some(record)
        and fits(record, bases_after(above))))
}

pub spec fn fits(record: Record, bases: Bases) -> Bool {
  if record.kind is :data {
    end = record.offset + record.bytes.size
    bases.address() + end <= 0x1_0000_0000 and match bases.latest {
      :segment => end <= 0x1_0000 and (record.bytes.size == 0 or bases.linear == 0)
      :linear => record.bytes.size == 0 or bases.segment == 0
    }
  }
}

// The lines are a whole file, with just the segments' bytes, at the same addresses.
pub spec fn describe(lines: [[u8]], segments: [Segment]) -> Bool {
  are_good(lines) and have_end(lines) and every address: Int {
    every byte: u8 {
      give(lines, address, byte) == is_written_as(segments, address, byte)
    }
  }
}

// The value of the latest record of this kind, or 0 if there's none.
spec fn latest_value(lines: [[u8]], kind: Kind) -> Int {
  last = lines.last() else return 0
  if record_on(last) is some(record) and record.kind == kind and record.bytes is [high, low] {
    high * 256 + low
  } else {
    latest_value(lines[..lines.size - 1], kind)
  }
}

// The base for a tool that adds up the two kinds, as GNU objcopy does.
spec fn summed_base_after(lines: [[u8]]) -> Int {
  latest_value(lines, :segment_base) * 16 + latest_value(lines, :linear_base) * 65_536
}

// Every byte has the same address whether the two kinds of base replace each other or add up.
pub spec fn are_unambiguous(lines: [[u8]]) -> Bool {
  every i, line in lines {
    if record_on(line) is some(Record { kind: :data, bytes, .. }) and bytes.size > 0 {
      bases_after(lines[..i]).address() == summed_base_after(lines[..i])
    }
  }
}

proof fn good_lines_are_unambiguous(lines: [[u8]]) {
  require are_good(lines)
  claim are_unambiguous(lines)
  claim bases_after(lines).segment == latest_value(lines, :segment_base)
  claim bases_after(lines).linear == latest_value(lines, :linear_base)

  if lines.size > 0 { good_lines_are_unambiguous(lines[..lines.size - 1]) }
}

// A good file that has lost a record from its end has no end record left, and so is refused.
pub proof fn lost_lines_show(lines: [[u8]], kept: Int) {
  require are_good(lines), 0 <= kept <= lines.size
  claim if have_end(lines[..kept]) {
    have_end(lines) and every line in lines[kept..] { line == [] }
  }

  if kept < lines.size { lost_lines_show(lines[..lines.size - 1], kept) }
}

// ## Reading it

// Returns a segment for each unbroken run of addresses, in order.
pub fn parse(file: [u8]) -> List<Segment> {
  spec lines = file.line_list()
  claim if succeeds {
    describe(lines, result) and are_runs(result) and result.size > 0
  }

  // No byte goes to one address here and to another in other tools. The claim above only says that
  // the lines follow the rule on mixed bases in `fits`, and this shows that the rule is enough.
  claim if succeeds { are_unambiguous(lines) }

  // Nothing is refused without a reason, and a bad line is the first one.
  claim if fails mistake { is_mistake_in(lines, mistake) }

  var segments = read_lines(file.lines())
  proof good_lines_are_unambiguous(lines)
  if segments.is_empty() { fail Mistake.no_data }

  segments.sort_by_int(segment => segment.address)
  if find_conflict(segments) is some(address) {
    prove every segment in segments {
      if segment.writes(address) {
        give(lines, address, segment.payload.bytes[address - segment.address])
      }
    }

    fail Mistake.conflict(address)
  }

  // `runs_of` only claims to keep the bytes. Naming one of them shows that it returns some run.
  prove is_written_as(segments, segments[0].address, segments[0].payload.bytes[0])
  runs_of(segments)
}

spec fn is_mistake_in(lines: [[u8]], mistake: Mistake) -> Bool {
  match mistake {
    :bad_line(number, _) =>
      1 <= number <= lines.size and are_good(lines[..number - 1]) and not are_good(lines[..number])
    :no_end => are_good(lines) and not have_end(lines)
    :no_data => describe(lines, [])
    :conflict(address) => any byte: u8 {
      any other: u8 {
        byte != other and give(lines, address, byte) and give(lines, address, other)
      }
    }
  }
}

// Returns a segment for each data record that has any bytes.
fn read_lines(lines: [[u8]]) -> List<Segment> {
  claim if succeeds { describe(lines, result) }
  claim if fails mistake { is_mistake_in(lines, mistake) }

  var segments = List<Segment>(), bases = Bases {}, has_ended = false
  for index, line in lines {
    invariant are_good(lines[..index])
    invariant bases == bases_after(lines[..index]) and has_ended == have_end(lines[..index])

    // This is why the segments end up with just the file's bytes.
    invariant every address: Int {
      every byte: u8 {
        give(lines[..index], address, byte) == is_written_as(segments, address, byte)
      }
    }

    if line.is_empty() { continue }

    line_number = index + 1
    if has_ended { fail Mistake.bad_line(line_number, :after_end) }
    record = hex_record.parse(line) catch bad {
      fail Mistake.bad_line(line_number, :bad_record(bad))
    }

    match record.kind {
      :data => if not record.bytes.is_empty() {
        segments.push(place(record, bases) catch problem {
          fail Mistake.bad_line(line_number, problem)
        })
      }
      :end => has_ended = true
      :segment_base => bases = Bases {
        ..bases,
        segment: record.bytes.load_be16(0),
        latest: :segment,
      }
      :linear_base => bases = Bases { ..bases, linear: record.bytes.load_be16(0), latest: :linear }
      :segment_start | :linear_start => {}
    }
  }

  if not has_ended { fail Mistake.no_end }
  segments
}

fn place(take record: Record, bases: Bases) -> Segment {
  require record.bytes.size > 0

  (base, other) = match bases.latest {
    :segment => (Int(bases.segment) * 16, bases.linear)
    :linear => (Int(bases.linear) * offset_count, bases.segment)
  }

  if other != 0 { fail LineProblem.mixed_bases }
  end = Int(record.offset) + record.bytes.size
  if bases.latest is :segment and end > offset_count { fail LineProblem.past_last_offset }
  if base + end > address_count { fail LineProblem.past_last_address }
  Segment { address: base + record.offset, payload: Payload.of(take record.bytes) }
}
