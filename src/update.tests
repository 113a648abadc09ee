import ./samples { piece, region, segment_at, small_board }
import ./target { Refusal }

fn boards() -> List<Board> {
  [
    small_board(),
    Board.new("plain", [region(0, 8, 8)], []),
    Board.new("idle", [region(0, 1, 8)], []),
  ]
}

fn segments_of(update: Update, name: Str) -> List<Segment>? {
  copy (try update.target_named(name)).segments
}

test "each board gets its own pieces, in order of address" {
  update = assemble(boards(), [
    piece(32, "app", "small,plain"),
    piece(16, "boot", "small"),
    piece(20, "font", "plain,plain"),
  ])

  expect segments_of(update, "small") == [segment_at(16, "boot"), segment_at(32, "app")]
  expect segments_of(update, "plain") == [segment_at(20, "font"), segment_at(32, "app")]
  expect segments_of(update, "idle") == []
  expect segments_of(update, "other") is none
}

test "pieces for different boards may disagree" {
  expect assemble(boards(), [piece(32, "a", "small"), piece(32, "b", "plain")]) succeeds
}

test "one board's refusal stops the whole update" {
  expect assemble(boards(), [piece(20, "a", "plain,small")]) fails Refusal { board: "small", .. }
}

test "a piece for a board that doesn't exist is refused" {
  expect assemble(boards(), [piece(32, "a", "small,smal")]) fails UnknownBoard {
    input: "a",
    board: "smal",
  }
}

test "two boards can't have one name" {
  target = Target.new(small_board(), [])
  expect Update.of([target, target]) is none
}

test "each of an input's segments is a piece of its own" {
  input = Input {
    name: "two",
    segments: [segment_at(20, "a"), segment_at(22, "b")],
    boards: ["plain"],
  }

  expect segments_of(assemble(boards(), [input, piece(21, "c", "plain")]), "plain")
    == [segment_at(20, "a"), segment_at(21, "c"), segment_at(22, "b")]
}
