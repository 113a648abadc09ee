// An update for several boards, and how it's assembled from pieces.
import ./board { Board, are_named_apart }
import ./segment { Segment }
import ./target { Refusal, Target, is_safe }

// One file's pieces, and the boards that they're meant for. `name` and `is_hex` are for messages.
pub data Input { name: Text, segments: List<Segment>, boards: List<Text>, is_hex: Bool = false }

pub type Update { pub readonly targets: List<Target> }
  claim have_distinct_names(@targets)

pub spec fn have_distinct_names(targets: [Target]) -> Bool {
  every j in 0..targets.size {
    every i in 0..j { targets[i].board.name != targets[j].board.name }
  }
}

pub data UnknownBoard { input: Text, board: Text }

// Returns none if two of the boards have the same name.
pub fn Update.of(take targets: List<Target>) -> Update? {
  claim (result is not none) == have_distinct_names(old targets)
  claim if result is some(update) { update.targets == old targets }

  var names = Set<Text>()
  for i, target in targets {
    invariant every name: Text {
      names.has(name) == targets[..i].any(t => t.board.name == name)
    }

    if names.has(target.board.name) { return none }
    names.add(target.board.name)
  }

  Update { targets }
}

pub fn Update.target_named(self, name: Str) -> read Target? {
  claim if result is some(found) { @targets.has(found) and found.board.name == name }
  claim every target in @targets {
    if target.board.name == name { result == target }
  }

  @targets.first_where(target => target.board.name == name)
}

pub spec fn segments_meant_for(board: Board, inputs: [Input]) -> [Segment] {
  inputs.filter(input => input.boards.has(board.name)).flat_map(input => input.segments)
}

// Fails with the first board's Refusal if any board can't take its pieces.
pub fn assemble(boards: [Board], inputs: [Input]) -> Update {
  proved require are_named_apart(boards)
  claim if succeeds {
    result.targets.size == boards.size and every i, target in result.targets {
      target.board == boards[i]
        and is_permutation(target.segments, segments_meant_for(boards[i], inputs))
    }
  }

  // A piece is never dropped because its board's name was mistyped.
  claim if succeeds { name_known_boards(inputs, boards) }

  // Nothing is refused without a reason.
  claim if fails {
    not name_known_boards(inputs, boards)
      or any board in boards { not is_safe(board, segments_meant_for(board, inputs)) }
  }

  check_board_names(inputs, boards)
  var targets = List<Target>()
  for i, board in boards {
    invariant targets.size == i
    invariant every k, target in targets {
      target.board == boards[k]
        and is_permutation(target.segments, segments_meant_for(boards[k], inputs))
    }

    targets.push(target_for(board, inputs))
  }

  Update.of(targets) else panic("the boards have distinct names")
}

pub spec fn name_known_boards(inputs: [Input], boards: [Board]) -> Bool {
  every input in inputs {
    every name in input.boards {
      any board in boards { board.name == name }
    }
  }
}

fn check_board_names(inputs: [Input], boards: [Board]) {
  claim succeeds == name_known_boards(inputs, boards)

  for input in inputs {
    if input.boards.first_where(name => not boards.any(board => board.name == name)) is some(name) {
      fail UnknownBoard { input: input.name, board: name }
    }
  }
}

fn target_for(board: Board, inputs: [Input]) -> Target {
  claim succeeds == is_safe(board, segments_meant_for(board, inputs))
  claim if succeeds {
    result.board == board and is_permutation(result.segments, segments_meant_for(board, inputs))
  }

  var segments = List<Segment>()
  for i, input in inputs {
    invariant segments == segments_meant_for(board, inputs[..i])

    if input.boards.has(board.name) { segments.extend(input.segments) }
  }

  segments.sort_by(segment => segment.address)
  Target.new(board, segments)
}

// Returns the names of the inputs that a refusal is about. A HEX file is only named once.
pub fn culprits(inputs: [Input], refusal: Refusal) -> List<Text> {
  place = refusal.hazard.place()
  var names = List<Text>(), named = Set<Text>()
  for input in inputs {
    if not input.boards.has(refusal.board) or (input.is_hex and named.has(input.name)) { continue }
    if input.segments.any(segment => segment.span().overlaps(place)) {
      names.push(input.name)
      named.add(input.name)
    }
  }

  names
}
