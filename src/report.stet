// The text that `show` and `plan` print.
import crc
import unicode
import ./span { Span, address_text }
import ./tables { Tables }
import ./target { Target }

// Has a line for each sector to erase, each segment to write and each protected area, and a total.
pub fn plan(target: Target) -> Text {
  sectors = target.erase_plan()
  var text = ""
  for sector in sectors { text.add("erase  {extent(sector)}\n") }
  for segment in target.segments { text.add("write  {extent(segment.span())}\n") }
  for area in target.board.protected { text.add("keep   {extent(area.span)}  {area.name}\n") }

  erased = total(sectors.size, "sector", sectors.sum(sector => sector.size()))
  written =
    total(target.segments.size, "segment", target.segments.sum(segment => segment.payload.size()))
  text.add("{target.board.name} erases {erased} and writes {written}\n")
  text
}

fn extent(span: Span) -> Text { "{span}  {"{span.size()}".pad_start(10)}" }

fn total(count: Int, noun: Str, bytes: Int) -> Text {
  "{count.with_noun(noun, "{noun}s")} ({bytes.with_noun("byte", "bytes")})"
}

// The tables have to be ones that `unpack` has accepted.
pub fn contents(tables: Tables) -> Text {
  [flash_table(tables), protected_table(tables), segment_table(tables), payload_table(tables)].join(
    "\n"
  )
}

fn flash_table(tables: Tables) -> Text {
  var rows: List<List<Text>> = [["BOARD", "FLASH", "SECTORS", "SECTOR SIZE", "IMAGE OFFSET"]]
  for entry in tables.entries {
    var offset = 0
    for region in entry.board.regions {
      count = region.span.size() / region.sector_size
      rows.push([
        entry.board.name,
        "{region.span}",
        "{count}",
        "{region.sector_size}",
        address_text(offset),
      ])
      offset += region.span.size()
    }
  }

  unicode.format_table(rows, [:left, :left, :right, :right])
}

fn protected_table(tables: Tables) -> Text {
  var rows: List<List<Text>> = [["BOARD", "PROTECTED", "BYTES", "NAME"]]
  for entry in tables.entries {
    for area in entry.board.protected {
      rows.push([entry.board.name, "{area.span}", "{area.span.size()}", area.name])
    }
  }

  unicode.format_table(rows, [:left, :left, :right])
}

fn segment_table(tables: Tables) -> Text {
  var rows: List<List<Text>> = [["BOARD", "SEGMENT", "BYTES", "PAYLOAD"]]
  for entry in tables.entries {
    for row in entry.rows {
      size = tables.payloads[row.payload_number].size()
      span = Span { start: row.address, end: row.address + size }
      rows.push([entry.board.name, "{span}", "{size}", "{row.payload_number}"])
    }
  }

  unicode.format_table(rows, [:left, :left, :right, :right])
}

fn payload_table(tables: Tables) -> Text {
  var rows: List<List<Text>> = [["PAYLOAD", "BYTES", "CRC-32"]]
  for number, payload in tables.payloads {
    rows.push(["{number}", "{payload.size()}", Int(crc.crc32(0, payload.bytes)).hex(8)])
  }

  unicode.format_table(rows, [:right, :right])
}
