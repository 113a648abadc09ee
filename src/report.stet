// The text that `show` and `plan` print.
import crc
import ./board { Protected }
import ./columns { add_table }
import ./segment { Segment }
import ./span { Span, address_text }
import ./tables { Tables }
import ./target { Target }

// Has a line for each sector to erase, each segment to write and each protected area, and a total.
pub fn plan(target: Target) -> Text {
  // No step is left out, and all the erasing comes first.
  claim result.bytes.starts_with(
    steps_text(target.erase_plan(), target.segments, target.board.protected)
  )

  sectors = target.erase_plan()
  var text = steps(sectors, target.segments, target.board.protected)
  erased = total(sectors.size, "sector", sectors.sum(sector => sector.size()))
  written =
    total(target.segments.size, "segment", target.segments.sum(segment => segment.payload.size()))
  text.add("{target.board.name} erases {erased} and writes {written}\n")
  text
}

spec fn steps_text(sectors: [Span], segments: [Segment], areas: [Protected]) -> [u8] {
  sectors.flat_map(sector => erase_line(sector).bytes)
    + segments.flat_map(segment => write_line(segment).bytes)
    + areas.flat_map(area => keep_line(area).bytes)
}

fn steps(sectors: [Span], segments: [Segment], areas: [Protected]) -> Text {
  claim result.bytes == steps_text(sectors, segments, areas)

  var text = ""
  for i, sector in sectors {
    invariant text.bytes == steps_text(sectors[..i], [], [])

    text.add(erase_line(sector))
  }

  for i, segment in segments {
    invariant text.bytes == steps_text(sectors, segments[..i], [])

    text.add(write_line(segment))
  }

  for i, area in areas {
    invariant text.bytes == steps_text(sectors, segments, areas[..i])

    text.add(keep_line(area))
  }

  text
}

fn erase_line(sector: Span) -> Text { "erase  {extent(sector)}\n" }

fn write_line(segment: Segment) -> Text { "write  {extent(segment.span())}\n" }

fn keep_line(area: Protected) -> Text { "keep   {extent(area.span)}  {area.name}\n" }

fn extent(span: Span) -> Text { "{span}  {"{span.size()}".pad_start(10)}" }

fn total(count: Int, noun: Str, bytes: Int) -> Text {
  "{count.with_noun(noun, "{noun}s")} ({bytes.with_noun("byte", "bytes")})"
}

// The tables have to be ones that `unpack` has accepted.
pub fn contents(tables: Tables) -> Text {
  var text = ""
  add_table(edit text, [:left, :left, :right, :right, :left], add => flash_rows(tables, add))
  text.push('\n')
  add_table(edit text, [:left, :left, :right, :left], add => protected_rows(tables, add))
  text.push('\n')
  add_table(edit text, [:left, :left, :right, :right], add => segment_rows(tables, add))
  text.push('\n')

  // The rows are made twice, and a checksum is too slow for that.
  checksums = tables.payloads.map(payload => crc.crc32(0, payload.bytes))
  add_table(edit text, [:right, :right, :left], add => payload_rows(tables, checksums, add))
  text
}

fn flash_rows(tables: Tables, add: fn([Text])) {
  add(["BOARD", "FLASH", "SECTORS", "SECTOR SIZE", "IMAGE OFFSET"])
  for entry in tables.entries {
    var offset = 0
    for region in entry.board.regions {
      count = region.span.size() / region.sector_size
      add([
        entry.board.name,
        "{region.span}",
        "{count}",
        "{region.sector_size}",
        address_text(offset),
      ])
      offset += region.span.size()
    }
  }
}

fn protected_rows(tables: Tables, add: fn([Text])) {
  add(["BOARD", "PROTECTED", "BYTES", "NAME"])
  for entry in tables.entries {
    for area in entry.board.protected {
      add([entry.board.name, "{area.span}", "{area.span.size()}", area.name])
    }
  }
}

fn segment_rows(tables: Tables, add: fn([Text])) {
  add(["BOARD", "SEGMENT", "BYTES", "PAYLOAD"])
  for entry in tables.entries {
    for row in entry.rows {
      size = tables.payloads[row.payload_number].size()
      span = Span { start: row.address, end: row.address + size }
      add([entry.board.name, "{span}", "{size}", "{row.payload_number}"])
    }
  }
}

fn payload_rows(tables: Tables, checksums: [u32], add: fn([Text])) {
  add(["PAYLOAD", "BYTES", "CRC-32"])
  for number, payload in tables.payloads {
    add(["{number}", "{payload.size()}", Int(checksums[number]).hex(8)])
  }
}
