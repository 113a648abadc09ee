import ./board { Board }
import ./hex_file
import ./samples { data_at, hex_end, region, segment_at, type_04 }

fn text_of(segments: [Segment]) -> Text {
  board = Board.new("all", [region(0, 1 << 16, 1 << 16)], [])
  encode(Target.new(board, segments), 1).utf8_lossy()
}

test "the end record is alone if there's nothing to write" { expect text_of([]) == hex_end }

test "a type 04 record comes first, even for the lowest addresses" {
  expect text_of([segment_at(0, "A")]) == ":020000040000FA\n:0100000041BE\n{hex_end}"
}

test "records stop at a multiple of 16 or a gap, and not where segments meet or overlap" {
  expect text_of([
    segment_at(14, "ab0123"),
    segment_at(17, "12"),
    segment_at(19, "3456"),
    segment_at(23, "789abcdefx"),
    segment_at(34, "y"),
  ])
    == [
      type_04(0),
      data_at(14, "ab"),
      data_at(16, "0123456789abcdef"),
      data_at(32, "x"),
      data_at(34, "y"),
      hex_end,
    ].join("")
}

test "a type 04 record comes whenever the upper bits change, up to the last address" {
  expect text_of([
    segment_at(0x1ffff, "ab"),
    segment_at(0x2fff0, "c"),
    segment_at(0xffff_ffff, "d"),
  ])
    == [
      type_04(1),
      data_at(0xffff, "a"),
      type_04(2),
      data_at(0, "b"),
      data_at(0xfff0, "c"),
      type_04(0xffff),
      data_at(0xffff, "d"),
      hex_end,
    ].join("")
}

test "a segment reads back, wherever it is" (segment: Segment) {
  expect hex_file.parse(text_of([segment])) == [segment]
}
