// Reads each kind of input file, and turns what's wrong with one into a Stop.
part of main

// ## Board files

fn read_boards(file: cli.File) -> List<Board> {
  claim if succeeds { are_named_apart(result) }
  claim if succeeds {
    any io.read_text(path, _) returned text {
      path == file.path() and board_file.describe(text.lines(), result)
    }
  }

  text = io.read_text(file.path()) catch e { fail bad_input(e.unquoted()) }
  board_file.parse(text) catch mistake { fail bad_input("{file.text()}: {mistake}") }
}

fn read_board(file: cli.File, name: Str) -> Board {
  claim if succeeds {
    result.name == name
      and any read_boards(given) returned boards { given == file and boards.has(result) }
  }

  boards = read_boards(file)
  boards.first_where(board => board.name == name)
    else fail no_such_board(file.text(), name, boards.map(board => board.name))
}

// ## Pieces and HEX files

spec fn is_piece_from(input: Input, piece: PieceOption) -> Bool {
  input.segments is [segment]
    and numbers.parse_address(piece.address) == segment.address
    and input.boards.map(name => name.bytes) == piece.boards.parts(',')
    and any io.read(path, _) returned bytes {
      path == piece.file.path() and bytes == segment.payload.bytes
    }
}

spec fn is_hex_from(input: Input, hex: HexOption) -> Bool {
  are_runs(input.segments)
    and input.boards.map(name => name.bytes) == hex.boards.parts(',')
    and any io.read(path, _) returned text {
      path == hex.file.path()
        and hex_file.describe(text.line_list(), input.segments)
        and hex_file.are_unambiguous(text.line_list())
    }
}

// The pieces come first, since segments at one address keep this order.
fn read_inputs(pieces: [PieceOption], hex_files: [HexOption]) -> List<Input> {
  claim if succeeds {
    result.size == pieces.size + hex_files.size
      and every i, piece in pieces { is_piece_from(result[i], piece) }
      and every i, hex in hex_files { is_hex_from(result[pieces.size + i], hex) }
  }

  var pool = Pool()
  var inputs = pieces.map(piece => read_piece(piece, edit pool))
  inputs.append(hex_files.map(hex => read_hex(hex, edit pool)))
  inputs
}

fn read_piece(piece: PieceOption, edit pool: Pool) -> Input {
  claim if succeeds { is_piece_from(result, piece) }

  name = piece.file.text()
  address = numbers.parse_address(piece.address)
    else fail bad_input("{name}: {board_file.LineProblem.bad_address.message}")

  bytes = io.read(piece.file.path(), max_bytes: address_count - address) catch e {
    if e.reason is not :too_large { fail bad_input(e.unquoted()) }
    fail bad_input("{name}: from {address_text(address)}, it runs past the last address")
  }

  // An empty piece is most likely what a failed build left behind.
  if bytes.is_empty() { fail bad_input("{name}: it's empty") }
  payload = pool.share(Payload.of(bytes))
  segment = Segment.of(address, payload) else panic("the read was limited to what fits")
  Input { name, segments: [segment], boards: piece.boards.split(',').map(each => copy each) }
}

fn read_hex(hex: HexOption, edit pool: Pool) -> Input {
  claim if succeeds { is_hex_from(result, hex) }

  name = hex.file.text()
  text = io.read(hex.file.path()) catch e { fail bad_input(e.unquoted()) }
  runs = hex_file.parse(text) catch mistake { fail bad_input("{name}: {mistake}") }
  segments = runs.map(run => Segment { address: run.address, payload: pool.share(run.payload) })
  Input { name, segments, boards: hex.boards.split(',').map(each => copy each), is_hex: true }
}

// ## Updates and images

fn read_update(file: cli.File) -> Loaded {
  claim if succeeds {
    any io.read(path, _) returned bytes {
      path == file.path() and result == update_file.decode(bytes)
    }
  }

  bytes = io.read(file.path()) catch e { fail bad_input(e.unquoted()) }
  update_file.decode(bytes) catch damage { fail refused("{file.text()}: {damage}") }
}

fn read_target(file: cli.File, board: Str) -> Target {
  claim if succeeds {
    result.board.name == board and any read_update(given) returned loaded {
      given == file and loaded.update.targets.has(result)
    }
  }

  whole = read_update(file).update
  whole.target_named(board)
    else fail no_such_board(file.text(), board, whole.targets.map(target => target.board.name))
}

fn read_image(file: cli.File, board: Board) -> List<u8> {
  claim if succeeds {
    any io.read(path, _) returned bytes { path == file.path() and bytes == result }
  }

  size = image.size_of(board.regions)
  wrong_size =
    bad_input("{file.text()}: an image of {board.name} has to be {size.with_noun("byte", "bytes")}")
  bytes = io.read(file.path(), max_bytes: size) catch e {
    fail if e.reason is :too_large { wrong_size } else { bad_input(e.unquoted()) }
  }

  if bytes.size != size { fail wrong_size }
  bytes
}

// ## Checking an update against today's board file

spec fn passes(target: Target, boards_file: cli.File?) -> Bool {
  if boards_file is some(file) {
    last read_board(file, target.board.name) returned today and recheck.suits(target, today)
  }
}

// `today` is the target's board as the --boards file describes it, if there is that file.
data Checked { target: Target, today: Board? }

// Reads one board's share of an update, and checks it against any --boards file.
fn read_checked(file: cli.File, board: Str, boards_file: cli.File?) -> Checked {
  target = read_target(file, board)
  today = boards_file.map(given => check_against(given, target))
  Checked { target, today }
}

// Returns the target's board as the file describes it.
fn check_against(file: cli.File, target: Target) -> Board {
  claim succeeds == passes(target, file)
  claim if succeeds { last read_board(file, target.board.name) returned result }

  today = read_board(file, target.board.name)
  recheck.check(target, today) catch mismatch {
    fail refused(match mismatch {
      :other_sectors =>
        "board {today.name}: its sectors differ between the update and {file.text()}"
      :unsafe(refusal) => "{refusal} (see {file.text()})"
    })
  }

  today
}
