// A board's memory map: where its flash sectors are, and which bytes must never be erased.
import ./span { Address, Span, address_text, are_apart, first_gap, is_covered }

// Names are printed, and listed with commas on the command line, so they're kept plain.
pub type Name = Text where is_name(it), "has to be letters, digits, '-', '_' and '.'"

pub fn is_name(text: Str) -> Bool {
  text.size > 0 and text.bytes.all(b => b.is_letter() or b.is_digit() or b is '-' | '_' | '.')
}

// A run of sectors of one size.
pub data Region { span: Span, sector_size: Int }
  where sector_size > 0 and (span.end - span.start) % sector_size == 0

// Bytes that an update must leave alone, such as factory calibration.
pub data Protected { name: Name, span: Span }

pub type Board {
  pub readonly name: Name,
  pub readonly regions: List<Region>,
  pub readonly protected: List<Protected>,
}
  claim is_memory_map(@regions, @protected)

pub type MapMistake = no_sectors | sectors_overlap(Address) | protects_nothing(Name, Address)

pub MapMistake is Shown {
  fn text(self) -> Text {
    match self {
      :no_sectors => "it has no sectors"
      :sectors_overlap(address) => "its sectors overlap at {address_text(address)}"
      :protects_nothing(name, address) =>
        "{name} includes {address_text(address)}, which isn't in any sector"
    }
  }
}

// A protected byte outside the flash is refused because it's probably a mistyped address, which
// would leave the real calibration open to erasing.
pub spec fn is_memory_map(regions: [Region], protected: [Protected]) -> Bool {
  regions.size > 0
    and are_ascending(regions)
    and every area in protected { is_all_flash(regions, area.span) }
}

pub spec fn are_ascending(regions: [Region]) -> Bool {
  every j in 0..regions.size {
    every i in 0..j { regions[i].span.end <= regions[j].span.start }
  }
}

pub spec fn is_flash(regions: [Region], address: Int) -> Bool {
  any region in regions { region.span.start <= address < region.span.end }
}

pub spec fn is_all_flash(regions: [Region], span: Span) -> Bool {
  every address in span.start..span.end { is_flash(regions, address) }
}

pub spec fn Region.has_sector(self, sector: Span) -> Bool {
  @span.start <= sector.start
    and sector.end <= @span.end
    and sector.end - sector.start == @sector_size
    and (sector.start - @span.start) % @sector_size == 0
}

pub spec fn Board.has_sector(self, sector: Span) -> Bool {
  any region in @regions { region.has_sector(sector) }
}

pub spec fn have_same_sectors(a: Board, b: Board) -> Bool {
  every sector: Span { a.has_sector(sector) == b.has_sector(sector) }
}

pub spec fn are_named_apart(boards: [Board]) -> Bool {
  every j in 0..boards.size {
    every i in 0..j { boards[i].name != boards[j].name }
  }
}

// The regions have to be in order of address.
pub fn Board.new(
  take name: Name,
  take regions: List<Region>,
  take protected: List<Protected>,
) -> Board {
  claim succeeds == is_memory_map(old regions, old protected)
  claim if succeeds {
    result.name == old name and result.regions == old regions and result.protected == old protected
  }

  if regions.is_empty() { fail MapMistake.no_sectors }
  for i in 1..regions.size {
    start = regions[i].span.start
    if start < regions[i - 1].span.end { fail MapMistake.sectors_overlap(start) }
  }

  flash = flash_spans(regions)
  for area in protected {
    if first_gap(flash, area.span) is some(address) {
      fail MapMistake.protects_nothing(area.name, address)
    }
  }

  Board { name, regions, protected }
}

// Returns the regions' addresses, with regions that touch made into one span. Then `first_gap` is
// quick however many of the board's regions a span crosses.
pub fn flash_spans(regions: [Region]) -> List<Span> {
  proved require are_ascending(regions)
  claim are_apart(result)
  claim every address: Int { is_covered(result, address) == is_flash(regions, address) }

  var spans = List<Span>()
  for region in regions {
    if edit spans.last() is some(last) and last.end == region.span.start {
      last.end = region.span.end
    } else {
      spans.push(region.span)
    }
  }

  spans
}

// Returns the sector that holds this address, or none if the address isn't in flash.
pub fn Board.sector_at(self, address: Address) -> Span? {
  claim (result is not none) == is_flash(@regions, address)
  claim if result is some(sector) { @has_sector(sector) and sector.has(address) }
  claim every sector: Span {
    if @has_sector(sector) and sector.has(address) { result == sector }
  }

  region = try region_at(@regions, address)
  region.sector_at(address)
}

fn Region.sector_at(self, address: Address) -> Span {
  require @span.has(address)
  claim @has_sector(result) and result.has(address)
  claim every sector: Span {
    if @has_sector(sector) and sector.has(address) { result == sector }
  }

  start = address - (address - @span.start) % @sector_size
  Span { start, end: start + @sector_size }
}

// It doesn't matter how the sectors are split into regions, and they're never listed.
pub fn Board.has_same_sectors(self, other: Board) -> Bool {
  claim result == have_same_sectors(self, other)

  other.regions.all(region => @has_sectors_of(region))
    and @regions.all(region => other.has_sectors_of(region))
}

fn Board.has_sectors_of(self, wanted: Region) -> Bool {
  claim result == every sector: Span {
    if wanted.has_sector(sector) { @has_sector(sector) }
  }

  var next = wanted.span.start
  while next < wanted.span.end {
    invariant every sector: Span {
      if wanted.has_sector(sector) and sector.start < next { @has_sector(sector) }
    }

    region = region_at(@regions, next) else return false
    if region.sector_at(next) != wanted.sector_at(next) { return false }
    proof stay_in_step(wanted, region, wanted.sector_at(next))
    next = region.span.end
  }

  true
}

// Two regions that share one sector share those after it, until either of them ends.
proof fn stay_in_step(a: Region, b: Region, shared: Span) {
  require a.has_sector(shared), b.has_sector(shared)
  claim every sector: Span {
    if a.has_sector(sector) and shared.start <= sector.start < b.span.end { b.has_sector(sector) }
  }
}

fn region_at(regions: [Region], address: Address) -> Region? {
  proved require are_ascending(regions)
  claim if result is some(found) { regions.has(found) and found.span.has(address) }
  claim every region in regions {
    if region.span.has(address) { result == region }
  }

  region = try regions.get(regions.partition_point(each => each.span.end <= address))
  if region.span.has(address) { region } else { none }
}
