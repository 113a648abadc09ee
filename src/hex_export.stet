// Writes a board's segments as an Intel HEX file, for a flash programmer.
import ./hex_record { Kind, Record }
import ./segment { Segment, runs_of }
import ./span { Address }
import ./target { Target }

// No data record crosses a multiple of this, and so none runs past offset 0xffff.
const row_size = 16
const offset_count = 1 << 16

// `upper` is the upper 16 address bits, from the latest type 04 record.
data Draft { file: List<u8> = [], upper: u16? = none }

pub fn encode(target: Target) -> List<u8> {
  var draft = Draft {}
  for run in runs_of(target.segments) { draft.add_run(run) }
  add_record(Record { kind: :end, offset: 0, bytes: [] }, edit draft.file)
  draft.file
}

fn Draft.add_run(edit self, run: Segment) {
  var address = run.address
  while address < run.end() {
    end = min(address - address % row_size + row_size, run.end())
    @add_data(address, run.payload.bytes[address - run.address..end - run.address])
    address = end
  }
}

fn Draft.add_data(edit self, address: Address, bytes: [u8]) {
  require 0 < bytes.size <= row_size - address % row_size

  upper = u16(address / offset_count)
  if @upper != upper {
    add_record(Record { kind: :linear_base, offset: 0, bytes: upper.be_bytes() }, edit @file)
    @upper = upper
  }

  add_record(Record { kind: :data, offset: u16(address % offset_count), bytes }, edit @file)
}

fn add_record(record: Record, edit file: List<u8>) {
  file.extend(record.line())
  file.push('\n')
}
