// Small values that the tests of several modules share.
import codec
import ./board { Board, Protected, Region }
import ./segment { Payload, Segment }
import ./span { Span }
import ./update { Input }

pub fn span(start: Int, end: Int) -> Span { Span { start, end } }

pub fn region(start: Int, count: Int, sector_size: Int) -> Region {
  Region { span: span(start, start + count * sector_size), sector_size }
}

pub fn segment_at(address: Int, text: Str) -> Segment {
  Segment { address, payload: Payload.of(copy text.bytes) }
}

// The piece is named by its own text.
pub fn piece(address: Int, text: Str, boards: Str) -> Input {
  Input {
    name: text,
    segments: [segment_at(address, text)],
    boards: boards.split(',').map(name => copy name),
  }
}

// Has the sectors 16..20, 20..24, 24..32, 32..48 and, after a gap, 64..70 and 70..76. Byte 23 is
// protected.
pub fn small_board() -> Board {
  regions: List<Region> = [region(16, 2, 4), region(24, 1, 8), region(32, 1, 16), region(64, 2, 6)]
  Board.new("small", regions, [Protected { name: "trim", span: span(23, 24) }])
}

// A line of Intel HEX, which is worked out without the program's code.
pub fn hex_line(type_code: u8, offset: Int, bytes: [u8]) -> Text {
  var fields: List<u8> = [u8(bytes.size), u8(offset / 256), u8(offset % 256), type_code]
  fields.extend(bytes)
  fields.push(u8((-fields.sum(byte => Int(byte))).floor_mod(256)))
  ":{codec.hex(fields).upper_ascii()}\n"
}

pub const hex_end = ":00000001FF\n"

pub fn data_at(offset: Int, text: Str) -> Text { hex_line(0, offset, text) }

pub fn type_02(value: u16) -> Text { hex_line(2, 0, value.be_bytes()) }

pub fn type_04(value: u16) -> Text { hex_line(4, 0, value.be_bytes()) }
