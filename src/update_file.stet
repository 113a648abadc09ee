// An update file: a header, the tables, and a CRC-32 of all that comes before it.
must only panic explicitly

import crc
import cursor
import ./fields { BadField, Encoded, Field }
import ./tables { Flaw, Tables, pack, unpack }
import ./target { Refusal }
import ./update { Update }

const magic: u32 = 0x4657_5550  // "FWUP"
const version: u32 = 1
const header_size = 8
const checksum_size = 4

pub type Damage =
  | not_an_update
  | unknown_version(u32)
  | bad_checksum
  | wrong_size
  | bad_field(BadField)
  | bad_tables(Flaw)
  | unsafe(Refusal)

pub Damage is Shown {
  fn text(self) -> Text {
    match self {
      :not_an_update => "it isn't an update file"
      :unknown_version(found) => "its format is version {found}, and only {version} is known"
      :bad_checksum => "it doesn't match its checksum, so it's damaged or incomplete"
      :wrong_size => "its tables don't end where the file does"
      :bad_field(field) => copy field.message
      :bad_tables(flaw) => copy flaw.message
      :unsafe(refusal) => "{refusal}"
    }
  }
}

// An update, with the tables that it was read from.
pub data Loaded { tables: Tables, update: Update }

spec fn body_of(tables: Tables) -> List<u8> {
  big_endian_bytes(Int(magic), 4) + big_endian_bytes(Int(version), 4) + tables.encoding()
}

pub spec fn is_file_of(file: [u8], tables: Tables) -> Bool {
  file == body_of(tables) + big_endian_bytes(Int(crc.crc32_of(0, body_of(tables))), 4)
}

pub spec fn matches_checksum(file: [u8]) -> Bool {
  file.size >= 4 and big_endian(file[file.size - 4..]) == crc.crc32_of(0, file[..file.size - 4])
}

pub fn encode(update: Update) -> List<u8> {
  claim is_file_of(result, pack(update))

  var file = List<u8>()
  file.put_be32(magic)
  file.put_be32(version)
  pack(update).put(edit file)
  file.put_be32(crc.crc32(0, file))
  file
}

// Checks every rule again, since a file with a good checksum may still come from anywhere.
pub fn decode(file: [u8]) -> Loaded {
  claim if succeeds {
    matches_checksum(file) and tables.describes(result.tables, result.update)
  }

  // Those tables are what the file holds, to the last byte, so a malformed file is never accepted.
  claim if succeeds { is_file_of(file, result.tables) }

  claim every written: Tables {
    every update: Update {
      if is_file_of(file, written) and tables.describes(written, update) {
        succeeds and result.update == update
      }
    }
  }

  found = decode_tables(file)
  update = unpack(found) catch failure {
    match failure {
      Flaw(flaw) => fail Damage.bad_tables(flaw)
      Refusal(refusal) => fail Damage.unsafe(refusal)
    }
  }

  Loaded { tables: found, update }
}

fn decode_tables(file: [u8]) -> Tables {
  claim if succeeds { matches_checksum(file) and is_file_of(file, result) }
  claim every written: Tables {
    if is_file_of(file, written) { succeeds and result == written }
  }

  // The tables say where they end, so what comes after them can't change them.
  claim every written: Tables {
    if succeeds and file[..file.size - 4].starts_with(body_of(written)) { result == written }
  }

  if file.be32(0) != magic { fail Damage.not_an_update }
  if file.size < header_size + checksum_size { fail Damage.bad_checksum }
  end = file.size - checksum_size
  if file.load_be32(end) != crc.crc32(0, file[..end]) { fail Damage.bad_checksum }
  if file.load_be32(4) != version { fail Damage.unknown_version(file.load_be32(4)) }

  var input = cursor.new(file[header_size..end])
  found = Tables.take_from(edit input) catch failure {
    match failure {
      cursor.Error(_) => fail Damage.wrong_size
      BadField(field) => fail Damage.bad_field(field)
    }
  }

  if not input.is_at_end() { fail Damage.wrong_size }
  found
}

pub proof fn reads_back(update: Update) { claim decode(encode(update)).update == update }

// `decode` only accepts a file that matches its checksum, so it never accepts one of these.
pub proof fn one_changed_byte_shows(file: [u8], at: Int, byte: u8) {
  require matches_checksum(file), 0 <= at < file.size, byte != file[at]
  claim not matches_checksum(file.with_item_at(at, byte))

  end = file.size - 4
  if at < end { crc.crc32_shows_change(0, file[..end], at, byte) }
}

// An update that's cut short, or has bytes added at its end, is refused even if the checksum
// happens to match.
pub proof fn wrong_size_shows(shorter: [u8], longer: [u8]) {
  require longer.starts_with(shorter), shorter.size < longer.size
  claim not (decode(shorter) succeeds and decode(longer) succeeds)
}
