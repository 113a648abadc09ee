import ./samples { segment_at, small_board }

// Old bytes are shown as dots, and erased ones as underscores.
fn picture_after(segments: [Segment]) -> Text {
  board = small_board()
  var image = List.filled(size_of(board.regions), u8('.'))
  apply(Target.new(board, segments), edit image)
  image.map(byte => if byte == 0xff { u8('_') } else { byte }).utf8_lossy()
}

test "with no segments, nothing changes" { expect picture_after([]) == ".".repeat(44) }

test "the rest of a written sector is erased, and other sectors are kept" {
  expect picture_after([segment_at(17, "ab")]) == "_ab_" + ".".repeat(40)
}

test "a segment may cross from one region into the next" {
  expect picture_after([segment_at(30, "abcd")]) == "........______abcd______________............"
}

test "a region after a gap comes straight after the one before" {
  expect picture_after([segment_at(69, "ab")]) == ".".repeat(32) + "_____ab_____"
}

test "segments that share a sector don't erase each other" {
  expect picture_after([segment_at(24, "abc"), segment_at(25, "bcd"), segment_at(31, "z")])
    == "........abcd___z" + ".".repeat(28)
}
