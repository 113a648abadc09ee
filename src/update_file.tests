import ./board { Board }
import ./samples { piece, region, small_board }
import ./update { assemble }

fn sample() -> Update {
  assemble(
    [small_board(), Board.new("plain", [region(0, 8, 8)], [])],
    [piece(32, "app", "small,plain"), piece(16, "boot", "small")],
  )
}

// Changes the sample's file and gives it a good checksum, as a faulty builder would.
fn resealed(change: fn(edit List<u8>)) -> List<u8> {
  var file = encode(sample())
  file.truncate(file.size - 4)
  change(edit file)
  file.put_be32(crc.crc32(0, file))
  file
}

test "the header and the checksum, worked out with another CRC-32" {
  expect encode(assemble([], []))
    == concat(["FWUP", [u8(0), 0, 0, 1], [u8(0); 16], [u8(0x57), 0xb2, 0x6f, 0x0f]])
}

test "an update reads back" { expect decode(encode(sample())).update == sample() }

test "a file is refused if any bit is flipped, or if it's cut anywhere" {
  file = encode(sample())
  for at in 0..file.size {
    expect decode(file[..at]) fails :not_an_update | :bad_checksum
    for bit in 0..8 {
      var changed = copy file
      changed[at] ^= 1 << bit
      expect decode(changed) fails :not_an_update | :bad_checksum
    }
  }
}

test "a good checksum doesn't excuse a later version, or the wrong size" {
  expect decode(resealed(body => body[7] = 2)) fails :unknown_version(2)
  expect decode(resealed(body => body.push(0))) fails :wrong_size
  expect decode(resealed(body => body.truncate(body.size - 1))) fails :wrong_size
}

test "a good checksum doesn't excuse a segment that has moved into a protected sector" {
  // "trim" is followed by its span, the count of segments and the first segment's address.
  file = resealed(body => body[(body.find_bytes("trim") else panic("it's there")) + 27] = 17)
  expect decode(file) fails :unsafe(Refusal { hazard: :erases_protected(_, _), .. })
}

test "whatever a resealed file holds, it's refused or is an update that reads back" (
  changes: List<(u16, u8)>,
) {
  file = resealed(body => for (at, byte) in changes { body[Int(at) % body.size] = byte })
  loaded = decode(file) catch _ { return }
  expect decode(encode(loaded.update)).update == loaded.update
}

test "each kind of damage says what's wrong" {
  expect "{Damage.unknown_version(2)}" == "its format is version 2, and only 1 is known"
  expect "{Damage.wrong_size}" == "its tables don't end where the file does"
  expect "{Damage.bad_field(:payload)}" == "a payload doesn't match its checksum"
  expect "{Damage.bad_tables(:repeated_board)}" == "two boards have the same name"
  expect "{Damage.unsafe(Refusal { board: "a", hazard: :outside_flash(1) })}"
    == "board a: 0x00000001 isn't in any sector"
}
