import ./samples { segment_at }

test "a segment has at least one byte, and ends at the last address at the latest" {
  expect Segment.of(0xffff_fffe, Payload.of(copy "ab".bytes)) is not none
  expect Segment.of(0xffff_ffff, Payload.of(copy "ab".bytes)) is none
  expect Segment.of(0, Payload.of(List<u8>())) is none
}

test "segments may touch, or overlap where their bytes agree" {
  expect find_conflict([]) is none
  expect find_conflict([segment_at(0, "ab"), segment_at(2, "xy")]) is none
  expect find_conflict([segment_at(0, "abc"), segment_at(0, "ab"), segment_at(1, "bcd")]) is none
}

test "one byte that differs is a conflict" {
  expect find_conflict([segment_at(0, "abc"), segment_at(1, "bX")]) == 2
  expect find_conflict([segment_at(0, "a"), segment_at(0, "X")]) == 0
}

test "a short segment doesn't hide a conflict between the two around it" {
  expect find_conflict([segment_at(0, "abcdef"), segment_at(1, "b"), segment_at(4, "eX")]) == 5
}

test "segments that touch or overlap are one run, and a gap of one byte starts another" {
  expect runs_of([]) == []
  expect runs_of([segment_at(3, "ab"), segment_at(5, "c"), segment_at(7, "x")])
    == [segment_at(3, "abc"), segment_at(7, "x")]
  expect runs_of([segment_at(0, "abcd"), segment_at(1, "b"), segment_at(3, "de")])
    == [segment_at(0, "abcde")]
}

test "a run may end at the last address" {
  expect runs_of([segment_at(0, "a"), segment_at(0xffff_fffe, "y"), segment_at(0xffff_ffff, "z")])
    == [segment_at(0, "a"), segment_at(0xffff_fffe, "yz")]
}
