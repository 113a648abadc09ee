import ./board { Board }
import ./samples { region, segment_at, small_board }
import ./segment { runs_of }

// Returns the address and the text of each padded run, with a dot for 0xFF.
fn picture_of(target: Target, unit: UnitSize) -> List<(Int, Text)> {
  runs_of(pad(target, unit)).map(run => {
    (Int(run.address), run.payload.bytes.map(b => if b == 0xff { '.' } else { b }).utf8_lossy())
  })
}

fn anywhere(segments: [Segment]) -> Target {
  Target.new(Board.new("all", [region(0, 1 << 16, 1 << 16)], []), segments)
}

test "a unit's size is a power of two from 1 to 4K" {
  expect List.filled_by(10_000, size => "{size}").filter_map(word => parse_unit(word))
    == [1, 2, 4, 8, 16, 32, 64, 128, 256, 512, 1024, 2048, 4096]
}

test "a unit that's partly written is filled, and one that isn't written is left out" {
  expect picture_of(anywhere([]), 4) == []
  expect picture_of(anywhere([segment_at(1, "a"), segment_at(11, "bc"), segment_at(20, "defg")]), 4)
    == [(0, ".a.."), (8, "...bc..."), (20, "defg")]
}

test "segments that share a unit keep their bytes, even if one is inside another" {
  target = anywhere([
    segment_at(1, "a"),
    segment_at(3, "bcdefgh"),
    segment_at(3, "b"),
    segment_at(5, "d"),
    segment_at(12, "i"),
  ])
  expect picture_of(target, 8) == [(0, ".a.bcdefgh..i...")]
  expect pad(target, 1) == target.segments
}

test "the last unit ends at the last address" {
  expect picture_of(anywhere([segment_at(0xffff_fffe, "z")]), 4096)
    == [(0xffff_f000, ".".repeat(4094) + "z.")]
}

fn on_small_board(segments: [Segment]) -> Target { Target.new(small_board(), segments) }

test "padding stays out of a sector that isn't erased, and out of a gap in the flash" {
  (address, unit, spill) = each((17, 8, 20), (70, 8, 64), (65, 8, 70), (75, 8, 76), (25, 32, 0))
  expect pad(on_small_board([segment_at(address, "a")]), unit) fails Spill { address: found, .. }
    and found == spill
}

test "a unit may cover several sectors, if other segments have them erased" {
  expect picture_of(on_small_board([segment_at(65, "a"), segment_at(70, "b")]), 8)
    == [(64, ".a....b.")]
}
