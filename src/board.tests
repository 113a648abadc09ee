import ./samples { region, small_board, span }

test "an address is in the sector that the map says" {
  board = small_board()
  expect board.sector_at(each(16, 19)) == span(16, 20)
  expect board.sector_at(20) == span(20, 24)
  expect board.sector_at(each(32, 47)) == span(32, 48)
  expect board.sector_at(75) == span(70, 76)
}

test "an address below, between or above the regions has no sector" {
  expect small_board().sector_at(each(0, 15, 48, 63, 76, 0xffff_ffff)) is none
}

test "a map with no sectors, or with sectors that overlap, is refused" {
  expect Board.new("a", [], []) fails :no_sectors
  expect Board.new("a", [region(0, 2, 4), region(7, 1, 4)], []) fails :sectors_overlap(7)
}

test "protected bytes may cross from one region to the next, but not a gap" {
  trim = Protected { name: "trim", span: span(6, 10) }
  expect Board.new("a", [region(0, 2, 4), region(8, 1, 4)], [trim]) succeeds
  expect Board.new("a", [region(0, 2, 4), region(9, 1, 4)], [trim]) fails :protects_nothing(
    "trim",
    8,
  )
}

fn are_alike(a: List<Region>, b: List<Region>) -> Bool {
  Board.new("a", a, []).has_same_sectors(Board.new("b", b, []))
}

test "sectors are the same however they're split into regions" {
  expect are_alike([region(8, 4, 4)], [region(8, 1, 4), region(12, 3, 4)])
  expect are_alike([region(8, 3, 4), region(20, 1, 4)], [region(8, 1, 4), region(12, 3, 4)])
  expect are_alike([region(0, 1 << 32, 1)], [region(0, 5, 1), region(5, (1 << 32) - 5, 1)])
}

test "sectors differ if one is resized, moved, added or left out" {
  changed: List<List<Region>> = [
    [region(8, 2, 8)],
    [region(8, 3, 4), region(20, 2, 2)],
    [region(9, 4, 4)],
    [region(4, 5, 4)],
    [region(8, 5, 4)],
    [region(8, 4, 4), region(64, 1, 4)],
    [region(8, 1, 4), region(16, 2, 4)],
  ]

  for regions in changed {
    expect not are_alike([region(8, 4, 4)], regions)
    expect not are_alike(regions, [region(8, 4, 4)])
  }
}
