import ./samples { segment_at, small_board, span }

test "nothing is erased for no segments" { expect plan(small_board(), []) == [] }

test "a segment that fills a sector erases neither neighbor" {
  expect plan(small_board(), [segment_at(24, "abcdefgh")]) == [span(24, 32)]
}

test "one byte over the edge erases the whole of the next, larger sector" {
  expect plan(small_board(), [segment_at(31, "ab")]) == [span(24, 32), span(32, 48)]
}

test "a sector that segments share is listed once, and those between segments aren't listed" {
  segments = [
    segment_at(16, "abcdef"),
    segment_at(17, "b"),
    segment_at(22, "x"),
    segment_at(75, "y"),
  ]
  expect plan(small_board(), segments) == [span(16, 20), span(20, 24), span(70, 76)]
}

test "sectors that touch are one stretch, whichever segments they're under" {
  segments = [
    segment_at(17, "a"),
    segment_at(21, "bcdefghijklm"),
    segment_at(24, "e"),
    segment_at(75, "y"),
  ]
  expect stretches(small_board(), segments) == [span(16, 48), span(70, 76)]
}
