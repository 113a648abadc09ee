import ./samples { segment_at, small_board, span }

fn hazard_of(address: Int, text: Str) -> Hazard? {
  board = small_board()
  _ = Target.new(board, [segment_at(address, text)]) catch refusal { return refusal.hazard }
  none
}

test "a segment may stop just short of a protected sector, or start just after it" {
  expect hazard_of(16, "abcd") is none
  expect hazard_of(24, "a") is none
}

test "a protected byte stops any write to its sector, even one that misses the byte" {
  expect hazard_of(each(19, 20, 22, 23), "ab")
    == :erases_protected(span(20, 24), Protected { name: "trim", span: span(23, 24) })
}

test "every byte of a segment has to be in flash" {
  expect hazard_of(15, "ab") == :outside_flash(15)
  expect hazard_of(75, "ab") == :outside_flash(76)
  expect hazard_of(47, "x".repeat(20)) == :outside_flash(48)
}

test "segments that disagree are refused" {
  expect Target.new(small_board(), [segment_at(24, "ab"), segment_at(25, "X")]) fails Refusal {
    board: "small",
    hazard: :conflict(25),
  }
}

test "a target's plan has the sectors of all its segments" {
  target = Target.new(small_board(), [segment_at(17, "a"), segment_at(69, "bc")])
  expect target.erase_plan() == [span(16, 20), span(64, 70), span(70, 76)]
}

test "a refusal names the protected sector, and not the others that are erased with it" {
  expect hazard_of(16, "x".repeat(20))
    == :erases_protected(span(20, 24), Protected { name: "trim", span: span(23, 24) })
}
