import ./samples { piece, region, small_board }
import ./target { Refusal }
import ./update { assemble }

fn row(address: Int, payload_number: Int) -> Row { Row { address, payload_number } }

fn payloads(texts: [Str]) -> List<Payload> { texts.map(text => Payload.of(copy text.bytes)) }

test "equal bytes are stored once, whatever their address and board" {
  update = assemble(
    [small_board(), Board.new("plain", [region(0, 8, 8)], [])],
    [piece(32, "app", "small,plain"), piece(16, "boot", "small"), piece(0, "app", "plain")],
  )

  tables = pack(update)
  expect tables.payloads == payloads(["boot", "app"])
  expect tables.entries.map(entry => entry.rows)
    == [[row(16, 0), row(32, 1)], [row(0, 1), row(32, 1)]]
  expect unpack(tables) == update
}

fn with_rows(rows: [Row]) -> Tables {
  Tables { entries: [Entry { board: small_board(), rows }], payloads: payloads(["ab", ""]) }
}

test "tables that make no sense are refused" {
  expect unpack(with_rows([row(16, 2)])) fails Flaw.missing_payload
  expect unpack(with_rows([each(row(16, 1), row(0xffff_ffff, 0))])) fails Flaw.bad_segment
  expect unpack(with_rows([row(32, 0), row(16, 0)])) fails Flaw.out_of_order

  entry = Entry { board: small_board(), rows: [] }
  expect unpack(Tables { entries: [entry, entry], payloads: [] }) fails Flaw.repeated_board
}

test "tables that would erase a protected byte are refused" {
  expect unpack(with_rows([row(20, 0)])) fails Refusal { hazard: :erases_protected(_, _), .. }
}
