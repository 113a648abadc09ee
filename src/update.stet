// An update for several boards, and how it's assembled from pieces.
import ./board { Board, are_named_apart }
import ./segment { Segment }
import ./target { Refusal, Target, is_safe }

// A segment, and the boards that it's meant for. `name` is only for messages.
pub data Piece { name: Text, segment: Segment, boards: List<Text> }

pub type Update { pub readonly targets: List<Target> }
  claim have_distinct_names(@targets)

pub spec fn have_distinct_names(targets: [Target]) -> Bool {
  every j in 0..targets.size {
    every i in 0..j { targets[i].board.name != targets[j].board.name }
  }
}

pub data UnknownBoard { piece: Text, board: Text }

// Returns none if two of the boards have the same name.
pub fn Update.of(take targets: List<Target>) -> Update? {
  claim (result is not none) == have_distinct_names(old targets)
  claim if result is some(update) { update.targets == old targets }

  var names = Set<Text>()
  for i, target in targets {
    invariant every name: Text {
      names.has(name) == targets[..i].any(t => t.board.name == name)
    }

    if names.has(target.board.name) { return none }
    names.add(target.board.name)
  }

  Update { targets }
}

pub fn Update.target_named(self, name: Str) -> read Target? {
  claim if result is some(found) { @targets.has(found) and found.board.name == name }
  claim every target in @targets {
    if target.board.name == name { result == target }
  }

  @targets.first_where(target => target.board.name == name)
}

pub spec fn segments_meant_for(board: Board, pieces: [Piece]) -> [Segment] {
  pieces.filter(piece => piece.boards.has(board.name)).map(piece => piece.segment)
}

// Fails with the first board's Refusal if any board can't take its pieces.
pub fn assemble(boards: [Board], pieces: [Piece]) -> Update {
  proved require are_named_apart(boards)
  claim if succeeds {
    result.targets.size == boards.size and every i, target in result.targets {
      target.board == boards[i]
        and is_permutation(target.segments, segments_meant_for(boards[i], pieces))
    }
  }

  // A piece is never dropped because its board's name was mistyped.
  claim if succeeds { name_known_boards(pieces, boards) }

  // Nothing is refused without a reason.
  claim if fails {
    not name_known_boards(pieces, boards)
      or any board in boards { not is_safe(board, segments_meant_for(board, pieces)) }
  }

  check_board_names(pieces, boards)
  var targets = List<Target>()
  for i, board in boards {
    invariant targets.size == i
    invariant every k, target in targets {
      target.board == boards[k]
        and is_permutation(target.segments, segments_meant_for(boards[k], pieces))
    }

    targets.push(target_for(board, pieces))
  }

  Update.of(targets) else panic("the boards have distinct names")
}

pub spec fn name_known_boards(pieces: [Piece], boards: [Board]) -> Bool {
  every piece in pieces {
    every name in piece.boards {
      any board in boards { board.name == name }
    }
  }
}

fn check_board_names(pieces: [Piece], boards: [Board]) {
  claim succeeds == name_known_boards(pieces, boards)

  for piece in pieces {
    if piece.boards.first_where(name => not boards.any(board => board.name == name)) is some(name) {
      fail UnknownBoard { piece: piece.name, board: name }
    }
  }
}

fn target_for(board: Board, pieces: [Piece]) -> Target {
  claim succeeds == is_safe(board, segments_meant_for(board, pieces))
  claim if succeeds {
    result.board == board and is_permutation(result.segments, segments_meant_for(board, pieces))
  }

  var segments = List<Segment>()
  for i, piece in pieces {
    invariant segments == segments_meant_for(board, pieces[..i])

    if piece.boards.has(board.name) { segments.push(piece.segment) }
  }

  segments.sort_by(segment => segment.address)
  Target.new(board, segments)
}

// Returns the names of the pieces that a refusal is about.
pub fn culprits(pieces: [Piece], refusal: Refusal) -> List<Text> {
  place = refusal.hazard.place()
  pieces
    .filter(piece => piece.boards.has(refusal.board) and piece.segment.span().overlaps(place))
    .map(piece => piece.name)
}
