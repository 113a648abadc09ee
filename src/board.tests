import ./samples { region, small_board, span }

test "an address is in the sector that the map says" {
  board = small_board()
  expect board.sector_at(each(16, 19)) == span(16, 20)
  expect board.sector_at(20) == span(20, 24)
  expect board.sector_at(each(32, 47)) == span(32, 48)
  expect board.sector_at(75) == span(70, 76)
}

test "an address below, between or above the regions has no sector" {
  expect small_board().sector_at(each(0, 15, 48, 63, 76, 0xffff_ffff)) is none
}

test "a map with no sectors, or with sectors that overlap, is refused" {
  expect Board.new("a", [], []) fails :no_sectors
  expect Board.new("a", [region(0, 2, 4), region(7, 1, 4)], []) fails :sectors_overlap(7)
}

test "protected bytes may cross from one region to the next, but not a gap" {
  trim = Protected { name: "trim", span: span(6, 10) }
  expect Board.new("a", [region(0, 2, 4), region(8, 1, 4)], [trim]) succeeds
  expect Board.new("a", [region(0, 2, 4), region(9, 1, 4)], [trim]) fails :protects_nothing(
    "trim",
    8,
  )
}
