// A slow model of the spec, which looks at one byte at a time and calls none of the program's code.
// The generated boards are tiny, so that pieces often meet each other and the edges of sectors.
import ./samples { hex_line }

type Few = Int where 0 <= it <= 2
type Length = Int where 1 <= it <= 5
type Spot = Int where 0 <= it < 40

data Run { follows_gap: Bool, more_sectors: Few, sector_size: Length }
type Runs = List<Run> where 2 <= it.size <= 4

// `spot` picks one of the flash's bytes. The area starts there, and stops early at a gap. Areas may
// overlap or share a name, and `line` says where among the board's lines this one goes.
data Area { spot: Spot, size: Length, name: AreaName, line: Spot }
type AreaName = trim | serial
type Areas = List<Area> where it.size <= 3

pub data Chip { runs: Runs, areas: Areas }

// A piece's bytes depend only on their addresses, so pieces agree, except where one is `spoiled`.
pub data Part { spot: Spot, size: Length, spoiled: Few?, only_for: Side? }
pub type Parts = List<Part> where 1 <= it.size <= 4
pub type Side = left | right

const first_address = 0x100

// Returns the addresses of each sector.
fn Chip.sectors(self) -> List<List<Int>> {
  var sectors = List<List<Int>>(), next = first_address
  for run in @runs {
    if run.follows_gap { next += 1 }
    for _ in 0..=run.more_sectors {
      sectors.push(List.filled_by(run.sector_size, i => next + i))
      next += run.sector_size
    }
  }

  sectors
}

pub fn Chip.flash(self) -> List<Int> { @sectors().flat_map(sector => sector) }

fn Chip.addresses_in(self, area: Area) -> List<Int> {
  flash = @flash()
  var addresses = List<Int>(), next = flash[area.spot % flash.size]
  while addresses.size < area.size and flash.has(next) {
    addresses.push(next)
    next += 1
  }

  addresses
}

// Returns the first address and the size of each protected area.
pub fn Chip.protected(self) -> List<(Int, Int)> {
  @areas.map(area => (@addresses_in(area)[0], @addresses_in(area).size))
}

// The runs are listed backward, with the areas among them, since a board file needn't be in order.
pub fn Chip.board_text(self, side: Side, has_line_per_sector: Bool = false) -> Text {
  var lines = List<Text>(), first = 0
  for run in @runs {
    count = run.more_sectors + 1
    for part in @sectors()[first..first + count]
        .chunks(if has_line_per_sector { 1 } else { count }) {
      lines.push("sectors {part[0][0]} {part.size} x {run.sector_size}\n")
    }

    first += count
  }

  for area in @areas {
    addresses = @addresses_in(area)
    line = "protect {addresses[0]} {addresses.size} {area.name.name}\n"
    lines.insert(area.line % (lines.size + 1), line)
  }

  "board {side.name}\n" + lines.reversed().join("")
}

// A later board file has its own protected areas, and may have another run in place of one.
pub data Revision { areas: Areas, changed_run: (Spot, Run)? }

pub fn Chip.revised(self, revision: Revision) -> Chip {
  var runs: List<Run> = copy @runs
  if revision.changed_run is some((spot, run)) { runs[spot % runs.size] = run }
  Chip { runs, areas: revision.areas }
}

// Says whether an update that was built for `earlier` passes the check against this chip.
pub fn Chip.accepts(self, earlier: Chip, pieces: [Placed]) -> Bool {
  @sectors() == earlier.sectors() and @effect(pieces) is not none
}

pub data Placed { address: Int, bytes: List<u8>, sides: List<Side> }

// Most pieces start within the smaller of the two boards.
pub fn Part.place(self, left: Chip, right: Chip) -> Placed {
  address = first_address + @spot % min(left.flash().size, right.flash().size)
  bytes = List.filled_by(@size, i => u8((address + i) % 100 + if @spoiled == i { 100 } else { 0 }))
  Placed { address, bytes, sides: Side.all.filter(side => @only_for is none or @only_for == side) }
}

// What an update does to one board.
pub data Effect { erased: List<List<Int>>, written: Map<Int, u8> }

// Returns none if the update has to be refused.
pub fn Chip.effect(self, pieces: [Placed]) -> Effect? {
  var written = Map<Int, u8>()
  for piece in pieces {
    for i, byte in piece.bytes {
      address = piece.address + i
      if not @flash().has(address) { return none }
      if written.get(address) is some(earlier) and earlier != byte { return none }
      written[address] = byte
    }
  }

  erased = @sectors().filter(sector => sector.any(address => written.has(address)))
  protected = @areas.flat_map(area => @addresses_in(area))
  if erased.any(sector => sector.any(address => protected.has(address))) { return none }
  Effect { erased, written }
}

pub fn Effect.byte_at(self, address: Int, before: u8) -> u8 {
  if @written.get(address) is some(byte) { return byte }
  if @erased.any(sector => sector.has(address)) { 0xff } else { before }
}

// ## Intel HEX

// Offsets and bases stay close to where 16 bits wrap, so that records meet each other and the
// limits.
type NearZero = Int where -20 <= it <= 20
type BaseNearZero = Int where -1 <= it <= 1
type RecordSize = Int where 0 <= it <= 20

pub type HexLine =
  | bytes(offset: NearZero, size: RecordSize, spoiled: Spot?)
  | type_02(BaseNearZero)
  | type_04(BaseNearZero)
  | start_address
  | empty

// `stray` puts a line that isn't a record, or an early end record, among the others. With
// `resets_bases`, each base comes after a 0 of the other type, so that many long files are good.
pub data HexFile { lines: List<HexLine>, stray: (Spot, Bool)?, is_loose: Bool, resets_bases: Bool }

fn HexFile.all_lines(self) -> List<HexLine> {
  var lines = List<HexLine>()
  for line in @lines {
    if @resets_bases and line is :type_02(_) { lines.push(:type_04(0)) }
    if @resets_bases and line is :type_04(_) { lines.push(:type_02(0)) }
    lines.push(line)
  }

  lines
}

pub type Reading = written(Map<Int, u8>) | mistake(Text)

fn wrapped(number: Int) -> Int { number.floor_mod(0x10000) }

// Returns the file's text, and its bytes or a part of the message that refuses it.
pub fn HexFile.spell_out(self) -> (Text, Reading) {
  var text = "", line_number = 0, bad_lines = List<Int>(), written = Map<Int, u8>()
  var base = 0, is_type_02 = false, disagrees = false
  var latest_02 = 0, latest_04 = 0
  for i, line in @all_lines() {
    if @stray is some((spot, is_end)) and spot == i {
      text.add(if is_end { ":00000001FF\n:0000000000\n" } else { "stray\n" })
      line_number += if is_end { 2 } else { 1 }
      bad_lines.push(line_number)
    }

    line_number += 1
    match line {
      :bytes(offset, size, spoiled) => {
        start = base + wrapped(offset)
        bytes =
          List.filled_by(size, k => u8((start + k) % 127 + if spoiled == k { 129 } else { 0 }))
        text.add(hex_line(0, wrapped(offset), bytes))
        if size > 0 and (if is_type_02 { latest_04 } else { latest_02 }) != 0 {
          bad_lines.push(line_number)
        }

        for k, byte in bytes {
          if start + k > 0xffff_ffff or (is_type_02 and wrapped(offset) + k > 0xffff) {
            bad_lines.push(line_number)
          }

          if written.get(start + k) is some(earlier) and earlier != byte { disagrees = true }
          written[start + k] = byte
        }
      }
      :type_02(value) | :type_04(value) => {
        is_type_02 = line is :type_02(_)
        if is_type_02 { latest_02 = value } else { latest_04 = value }
        base = wrapped(value) * if is_type_02 { 16 } else { 65_536 }
        text.add(hex_line(if is_type_02 { 2 } else { 4 }, 0, u16(wrapped(value)).be_bytes()))
      }
      :start_address => text.add(hex_line(5, 0, "1234"))
      :empty => text.add("\n")
    }
  }

  text.add(":00000001FF\n")
  if @is_loose { text = text.lower_ascii().trim_end().replace("\n", "\r\n") }
  if bad_lines.first() is some(first) { return (text, :mistake("line {first}:")) }
  if written.is_empty() { return (text, :mistake("no data")) }
  (text, if disagrees { :mistake("disagree") } else { :written(written) })
}

// Returns the addresses in order, and starts a new group after a gap or at a multiple of `limit`.
pub fn grouped(written: Map<Int, u8>, limit: Int) -> List<List<Int>> {
  var groups = List<List<Int>>()
  for address in written.keys().sorted() {
    if address % limit == 0 or not written.has(address - 1) { groups.push([]) }
    groups[groups.size - 1].push(address)
  }

  groups
}

pub fn exported(written: Map<Int, u8>) -> Text {
  var text = "", upper = -1
  for row in grouped(written, 16) {
    if row[0] >> 16 != upper {
      upper = row[0] >> 16
      text.add(hex_line(4, 0, u16(upper).be_bytes()))
    }

    text.add(
      hex_line(
        0,
        row[0] & 0xffff,
        row.map(address => written.get(address) else panic("it's a key")),
      )
    )
  }

  text + ":00000001FF\n"
}

// ## Padding

// Adds 0xFF at the unwritten addresses of each unit that's written to.
pub fn padded(written: Map<Int, u8>, unit: Int) -> Map<Int, u8> {
  var whole = Map<Int, u8>()
  for number in Set.of(written.keys().map(address => address / unit)) {
    for address in number * unit..(number + 1) * unit {
      whole[address] = written.get(address) else 0xff
    }
  }

  whole
}

// Returns the lowest of the addresses that isn't in an erased sector.
pub fn Effect.first_unerased(self, addresses: [Int]) -> Int? {
  addresses.filter(address => not @erased.any(sector => sector.has(address))).min()
}
