// The bytes of each field of an update file. README.md has the layout. It's written by hand, with
// big-endian numbers of fixed widths, so that a bootloader can read it in a few lines of C.
must only panic explicitly

import crc
import cursor { Cursor }
import ./board { Board, Name, Protected, Region }
import ./segment { Payload }
import ./span { Address, Span }
import ./tables { Entry, Row, Tables }

pub table BadField | message: Str {
  number           | "a size or a count is too large"
  name             | "a name isn't valid"
  memory_map       | "a board's memory map isn't valid"
  payload          | "a payload doesn't match its checksum"
}

pub trait Encoded {
  spec encoding(self) -> List<u8>
}

// The claims add up to this: whatever is written is read back the same, and nothing else is read.
pub trait Field: Encoded + Equal + Owned {
  put(self, edit out: List<u8>)
    claim out == old out + @encoding()

  take_from(edit input: Cursor) -> Self fails cursor.Error | BadField
    claim if succeeds { old input.rest == result.encoding() + input.rest }
    claim every value: Self {
      if (old input.rest).starts_with(value.encoding()) {
        succeeds and result == value and old input.rest == value.encoding() + input.rest
      }
    }
}

// ## Numbers, runs of bytes and lists

spec fn size_bytes(size: Int) -> List<u8> { big_endian_bytes(size, 8) }

fn take_size(edit input: Cursor) -> Size {
  claim if succeeds { old input.rest == size_bytes(result) + input.rest }
  claim every size: Size {
    if (old input.rest).starts_with(size_bytes(size)) {
      succeeds and result == size and old input.rest == size_bytes(size) + input.rest
    }
  }

  Size.of(input.be64()) else fail BadField.number
}

spec fn run_bytes(bytes: [u8]) -> List<u8> { size_bytes(bytes.size) + bytes }

fn put_run(bytes: [u8], edit out: List<u8>) {
  claim out == old out + run_bytes(bytes)

  out.put_be64(u64(bytes.size))
  out.extend(bytes)
}

fn take_run(edit input: Cursor) -> List<u8> {
  claim if succeeds { old input.rest == run_bytes(result) + input.rest }
  claim every bytes: List<u8> {
    if (old input.rest).starts_with(run_bytes(bytes)) {
      succeeds and result == bytes and old input.rest == run_bytes(bytes) + input.rest
    }
  }

  size = take_size(edit input)
  copy input.bytes(size)
}

fn take_name(edit input: Cursor) -> Name {
  claim if succeeds { old input.rest == run_bytes(result.bytes) + input.rest }
  claim every name: Name {
    if (old input.rest).starts_with(run_bytes(name.bytes)) {
      succeeds and result == name and old input.rest == run_bytes(name.bytes) + input.rest
    }
  }

  text = take_run(edit input).into_text() else fail BadField.name
  Name.of(text) else fail BadField.name
}

spec fn items_bytes<T: Encoded>(items: [T]) -> List<u8> { items.flat_map(item => item.encoding()) }

List<T: Encoded> is Encoded {
  spec fn encoding(self) -> List<u8> { size_bytes(@size) + items_bytes(self) }
}

List<T: Field> is Field {
  fn put(self, edit out: List<u8>) {
    out.put_be64(u64(@size))
    for i, item in self {
      invariant out == old out + size_bytes(@size) + items_bytes(self[..i])

      item.put(edit out)
    }
  }

  // The count isn't trusted with an allocation. If it's too high, the input runs out.
  fn take_from(edit input: Cursor) -> List<T> {
    count = take_size(edit input)
    var found = List<T>()
    for i in 0..count {
      invariant found.size == i
      invariant old input.rest == size_bytes(count) + items_bytes(found) + input.rest
      invariant every items: List<T> {
        if (old input.rest).starts_with(size_bytes(items.size) + items_bytes(items)) {
          count == items.size
            and found == items[..i]
            and old input.rest == size_bytes(count) + items_bytes(items[..i]) + input.rest
        }
      }

      found.push(T.take_from(edit input))
    }

    found
  }
}

// ## Memory maps

Span is Encoded, Field {
  spec fn encoding(self) -> List<u8> { big_endian_bytes(@start, 4) + size_bytes(@end - @start) }

  fn put(self, edit out: List<u8>) {
    out.put_be32(u32(@start))
    out.put_be64(u64(@size()))
  }

  fn take_from(edit input: Cursor) -> Span {
    start = input.be32()
    Span.sized(start, take_size(edit input)) else fail BadField.memory_map
  }
}

Region is Encoded, Field {
  spec fn encoding(self) -> List<u8> { @span.encoding() + size_bytes(@sector_size) }

  fn put(self, edit out: List<u8>) {
    @span.put(edit out)
    out.put_be64(u64(@sector_size))
  }

  fn take_from(edit input: Cursor) -> Region {
    span = Span.take_from(edit input)
    sector_size = take_size(edit input)
    if sector_size == 0 or span.size() % sector_size != 0 { fail BadField.memory_map }
    Region { span, sector_size }
  }
}

Protected is Encoded, Field {
  spec fn encoding(self) -> List<u8> { run_bytes(@name.bytes) + @span.encoding() }

  fn put(self, edit out: List<u8>) {
    put_run(@name.bytes, edit out)
    @span.put(edit out)
  }

  fn take_from(edit input: Cursor) -> Protected {
    name = take_name(edit input)
    Protected { name, span: Span.take_from(edit input) }
  }
}

Board is Encoded, Field {
  spec fn encoding(self) -> List<u8> {
    run_bytes(@name.bytes) + @regions.encoding() + @protected.encoding()
  }

  fn put(self, edit out: List<u8>) {
    put_run(@name.bytes, edit out)
    @regions.put(edit out)
    @protected.put(edit out)
  }

  fn take_from(edit input: Cursor) -> Board {
    name = take_name(edit input)
    regions = List<Region>.take_from(edit input)
    protected = List<Protected>.take_from(edit input)
    Board.new(name, regions, protected) catch _ { fail BadField.memory_map }
  }
}

// ## Segment tables and payloads

Row is Encoded, Field {
  spec fn encoding(self) -> List<u8> { big_endian_bytes(@address, 4) + size_bytes(@payload_number) }

  fn put(self, edit out: List<u8>) {
    out.put_be32(u32(@address))
    out.put_be64(u64(@payload_number))
  }

  fn take_from(edit input: Cursor) -> Row {
    address = input.be32()
    Row { address, payload_number: take_size(edit input) }
  }
}

Entry is Encoded, Field {
  spec fn encoding(self) -> List<u8> { @board.encoding() + @rows.encoding() }

  fn put(self, edit out: List<u8>) {
    @board.put(edit out)
    @rows.put(edit out)
  }

  fn take_from(edit input: Cursor) -> Entry {
    board = Board.take_from(edit input)
    Entry { board, rows: List<Row>.take_from(edit input) }
  }
}

Payload is Encoded, Field {
  spec fn encoding(self) -> List<u8> {
    run_bytes(@bytes) + big_endian_bytes(Int(crc.crc32_of(0, @bytes)), 4)
  }

  fn put(self, edit out: List<u8>) {
    put_run(@bytes, edit out)
    out.put_be32(crc.crc32(0, @bytes))
  }

  fn take_from(edit input: Cursor) -> Payload {
    bytes = take_run(edit input)
    if input.be32() != crc.crc32(0, bytes) { fail BadField.payload }
    Payload.of(bytes)
  }
}

pub Tables is Encoded, Field {
  spec fn encoding(self) -> List<u8> { @entries.encoding() + @payloads.encoding() }

  fn put(self, edit out: List<u8>) {
    @entries.put(edit out)
    @payloads.put(edit out)
  }

  fn take_from(edit input: Cursor) -> Tables {
    entries = List<Entry>.take_from(edit input)
    Tables { entries, payloads: List<Payload>.take_from(edit input) }
  }
}
