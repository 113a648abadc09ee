// One line of an Intel HEX file. After a colon, it has these bytes as pairs of hex digits: a count,
// a 16-bit offset, a type, as many bytes as the count says, and a checksum.
must only panic explicitly

import codec

// A data record may have any number of bytes.
pub table Kind  | code: u8 | size: Int? {
  data          | 0        | none
  end           | 1        | 0
  segment_base  | 2        | 2
  segment_start | 3        | 4
  linear_base   | 4        | 2
  linear_start  | 5        | 4
}

pub fn Kind.allows(self, size: Int) -> Bool { size <= 255 and (@size is none or @size == size) }

pub data Record { kind: Kind, offset: u16, bytes: List<u8> } where kind.allows(bytes.size)

pub table BadRecord | message: Str {
  not_a_record      | "expected a record, which is a colon and then pairs of hex digits"
  wrong_length      | "the record's length is wrong"
  wrong_checksum    | "the record doesn't match its checksum"
  unknown_type      | "expected a record type from 00 to 05"
}

pub const offset_count = 1 << 16
const header_size = 4

// Returns none unless the line is a record, with the right length and checksum.
pub spec fn record_on(line: [u8]) -> Record? {
  if line.size == 0 or line[0] != ':' { return none }
  fields = try codec.hex_decoded(line[1..])
  if fields.size < 5 or fields.size != fields[0] + 5 or fields.sum() % 256 != 0 { return none }
  kind: Kind = match (fields[3], fields[0]) {
    (0, _) => :data
    (1, 0) => :end
    (2, 2) => :segment_base
    (3, 4) => :segment_start
    (4, 2) => :linear_base
    (5, 4) => :linear_start
    else => return none
  }

  Record { kind, offset: u16(fields[1] * 256 + fields[2]), bytes: fields[4..fields.size - 1] }
}

// The line comes without its line ending.
pub fn parse(line: [u8]) -> Record {
  claim succeeds == (record_on(line) is not none)
  claim if succeeds { record_on(line) == result }

  digits = line.strip_prefix(":") else fail BadRecord.not_a_record
  fields = codec.from_hex(digits) else fail BadRecord.not_a_record
  if fields.is_empty() or fields.size != header_size + Int(fields[0]) + 1 {
    fail BadRecord.wrong_length
  }

  checksum_at = fields.size - 1
  if fields[checksum_at] != checksum(fields[..checksum_at]) { fail BadRecord.wrong_checksum }

  kind = Kind.all.first_where(each => each.code == fields[3]) else fail BadRecord.unknown_type
  bytes = fields[header_size..checksum_at]
  if not kind.allows(bytes.size) { fail BadRecord.wrong_length }
  Record { kind, offset: fields.load_be16(1), bytes }
}

// Returns the record's line in capitals, without a line ending.
pub fn Record.line(self) -> List<u8> {
  claim record_on(result) == self
  claim not result.has('\n') and not result.has('\r')

  var fields: List<u8> = [u8(@bytes.size)]
  fields.put_be16(@offset)
  fields.push(@kind.code)
  fields.extend(@bytes)
  fields.push(checksum(fields))
  digits = codec.hex(fields).bytes.upper_ascii()
  proof case_is_ignored(codec.hex_of(fields).bytes, digits)
  prove fields.sum() % 256 == 0
  concat([":", digits])
}

proof fn case_is_ignored(digits: [u8], capitals: [u8]) {
  require codec.is_hex(digits), capitals == digits.map(digit => digit.upper_ascii())
  claim codec.hex_decoded(capitals) == codec.hex_decoded(digits)
}

// Returns the byte that brings the sum to a multiple of 256.
fn checksum(fields: [u8]) -> u8 {
  claim (fields.sum() + result) % 256 == 0

  var rest: u8 = 0
  for byte in fields { rest = rest -% byte }

  rest
}
