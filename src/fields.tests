// The proofs show that the writers and readers agree. These check the bytes themselves.
import codec
import ./samples { region, span }

fn from_hex(text: Str) -> List<u8> {
  codec.from_hex(text.replace(" ", "").replace("\n", "")) else panic("the test's hex is valid")
}

fn taken<T: Field>(hex: Str) -> T {
  bytes = from_hex(hex)
  var input = cursor.new(bytes)
  T.take_from(edit input)
}

// Written by hand from the layout in README.md. cbf43926 is the well-known CRC-32 of "123456789".
const sample_hex = """
  0000000000000001
    0000000000000001 61
    0000000000000001 08000000 0000000000000020 0000000000000010
    0000000000000001 0000000000000001 74 0800001f 0000000000000001
    0000000000000001 08000002 0000000000000000
  0000000000000001
    0000000000000009 313233343536373839 cbf43926
  """

test "the tables have the documented layout" {
  trim = Protected { name: "t", span: span(0x0800_001f, 0x0800_0020) }
  board = Board.new("a", [region(0x0800_0000, 2, 16)], [trim])
  tables = Tables {
    entries: [Entry { board, rows: [Row { address: 0x0800_0002, payload_number: 0 }] }],
    payloads: [Payload.of(copy "123456789".bytes)],
  }

  var out = List<u8>()
  tables.put(edit out)
  expect out == from_hex(sample_hex)
  expect taken<Tables>(sample_hex) == tables
}

test "a payload has to match its own checksum" {
  expect taken<Tables>(sample_hex.replace("3839", "3830")) fails BadField.payload
}

test "a count or a size beyond the input is refused" {
  expect taken<List<Row>>("0000ffffffffffff") fails cursor.Error { kind: :truncated, .. }
  expect taken<Payload>("0000ffffffffffff 00") fails cursor.Error { kind: :truncated, .. }
  expect taken<List<Row>>("ffffffffffffffff") fails BadField.number
}

test "a memory map that makes no sense is refused" {
  expect taken<Span>(
    each("00000000 0000000000000000", "ffffffff 0000000000000002")
  ) fails BadField.memory_map
  expect taken<Region>(
    "00000000 0000000000000020 000000000000000{each(0, 3)}"
  ) fails BadField.memory_map
  expect taken<Tables>(sample_hex.replace("0800001f", "08000020")) fails BadField.memory_map
  expect taken<Tables>(sample_hex.replace(" 61", each(" 1b", " ff"))) fails BadField.name
}
