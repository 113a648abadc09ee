import ./samples { segment_at }

test "a segment has at least one byte, and ends at the last address at the latest" {
  expect Segment.of(0xffff_fffe, Payload.of(copy "ab".bytes)) is not none
  expect Segment.of(0xffff_ffff, Payload.of(copy "ab".bytes)) is none
  expect Segment.of(0, Payload.of(List<u8>())) is none
}

test "segments may touch, or overlap where their bytes agree" {
  expect find_conflict([]) is none
  expect find_conflict([segment_at(0, "ab"), segment_at(2, "xy")]) is none
  expect find_conflict([segment_at(0, "abc"), segment_at(0, "ab"), segment_at(1, "bcd")]) is none
}

test "one byte that differs is a conflict" {
  expect find_conflict([segment_at(0, "abc"), segment_at(1, "bX")]) == 2
  expect find_conflict([segment_at(0, "a"), segment_at(0, "X")]) == 0
}

test "a short segment doesn't hide a conflict between the two around it" {
  expect find_conflict([segment_at(0, "abcdef"), segment_at(1, "b"), segment_at(4, "eX")]) == 5
}
