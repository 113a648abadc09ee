// Writes a board's segments as an Intel HEX file, for a flash programmer.
import ./hex_file { Bases, are_good, bases_after, describe, give, have_end }
import ./hex_record { Record, offset_count }
import ./padding { UnitSize, are_units_erased, is_padded_as }
import ./segment { Segment, is_written_as, runs_of }
import ./span { Address }
import ./target { Target }

// No data record crosses a multiple of this, and so none runs past offset 0xffff.
const row_size = 16

// `upper` is the upper 16 address bits, from the latest type 04 record.
data Draft { file: List<u8> = [], upper: u16? = none }

spec fn Draft.is_sound(self) -> Bool {
  lines = @file.line_list()
  has_whole_lines(@file)
    and are_good(lines)
    and not have_end(lines)
    and bases_after(lines) == Bases { linear: @upper else 0 }
}

spec fn Draft.gives(self, address: Int, byte: u8) -> Bool { give(@file.line_list(), address, byte) }

spec fn has_whole_lines(file: [u8]) -> Bool { file.size == 0 or file[file.size - 1] == '\n' }

// The lines are a whole file, with just the segments' bytes and the 0xFF that completes their
// units.
pub spec fn describe_padded(lines: [[u8]], segments: [Segment], unit: UnitSize) -> Bool {
  are_good(lines) and have_end(lines) and every address: Int {
    every byte: u8 {
      give(lines, address, byte) == is_padded_as(segments, unit, address, byte)
    }
  }
}

pub fn encode(target: Target, unit: UnitSize) -> List<u8> {
  claim succeeds == are_units_erased(target, unit)
  claim if succeeds { describe_padded(result.line_list(), target.segments, unit) }
  claim if unit == 1 { succeeds and describe(result.line_list(), target.segments) }

  // The update's bytes are all there, and nothing is written over them. The claims above take
  // padding to be what `is_padded_as` says, so they'd still hold if that put 0xFF on a written
  // byte.
  claim if succeeds {
    every segment in target.segments {
      every i, written in segment.payload.bytes {
        every byte: u8 {
          give(result.line_list(), segment.address + i, byte) == (byte == written)
        }
      }
    }
  }

  // Every byte is in a sector of the plan, which has no calibration. The first claim only says that
  // a refusal follows `are_units_erased`, and this shows that the rule is enough.
  claim every address: Int {
    every byte: u8 {
      if succeeds and give(result.line_list(), address, byte) {
        target.erase_plan().any(sector => sector.has(address))
          and not target.board.protected.any(area => area.span.has(address))
      }
    }
  }

  runs = runs_of(padding.pad(target, unit))
  var draft = Draft {}
  for i, run in runs {
    invariant every address: Int {
      every byte: u8 {
        draft.gives(address, byte) == is_written_as(runs[..i], address, byte)
      }
    }

    draft.add_run(run)
  }

  add_record(Record { kind: :end, offset: 0, bytes: [] }, edit draft.file)
  draft.file
}

fn Draft.add_run(edit self, run: Segment) {
  proved require @is_sound()
  claim @is_sound()
  claim every address: Int {
    every byte: u8 {
      @gives(address, byte) == ((old self).gives(address, byte) or run.writes_byte(address, byte))
    }
  }

  var start = run.address
  while start < run.end() {
    end = min(start - start % row_size + row_size, run.end())
    @add_data(start, run.payload.bytes[start - run.address..end - run.address])
    start = end
  }
}

fn Draft.add_data(edit self, start: Address, bytes: [u8]) {
  require 0 < bytes.size <= row_size - start % row_size
  proved require @is_sound()
  claim @is_sound()
  claim every address: Int {
    every byte: u8 {
      @gives(address, byte)
        == ((old self).gives(address, byte) or bytes.get(address - start) == byte)
    }
  }

  upper = u16(start / offset_count)
  if @upper != upper {
    add_record(Record { kind: :linear_base, offset: 0, bytes: upper.be_bytes() }, edit @file)
    @upper = upper
  }

  add_record(Record { kind: :data, offset: u16(start % offset_count), bytes }, edit @file)
}

fn add_record(record: Record, edit file: List<u8>) {
  proved require has_whole_lines(file)
  claim has_whole_lines(file)
  claim file.line_list() == (old file).line_list() + [record.line()]

  file.extend(record.line())
  file.push('\n')
}
