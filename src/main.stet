// The command line, and all reading and writing of files.
import cli
import io
import system
import ./board { Board, are_named_apart }
import ./board_file
import ./hex_export
import ./hex_file
import ./image
import ./numbers
import ./options { Apply, Build, Command, Export, HexOption, PieceOption, Plan }
import ./padding
import ./piece_name
import ./recheck
import ./report
import ./segment { Payload, Segment, are_runs }
import ./span { address_count, address_text }
import ./stop { Stop, bad_input, no_such_board, output_lost, refused }
import ./tables { Pool }
import ./target { Refusal, Target }
import ./update { Input, UnknownBoard, Update }
import ./update_file { Loaded }

// Only `save` writes.
claim never uses files except [files.read, save]

fn main() -> u8 {
  // A command that's refused, or has a mistake, leaves every file as it was, and prints no plan.
  claim if result is 1 | 2 { save never called and print never called }
  claim before run(given) { cli.read<Command> returned given }

  command = cli.read<Command>("fwimage", reject_repeats: true) catch e { return cli.report(e) }
  run(command) catch stop {
    return io.report(stop.outcome.exit_code, "fwimage: {system.unquoted_line(stop.message)}")
  }

  0
}

fn run(command: Command) {
  claim save.calls.size <= 1
  claim if command is :show(_) | :plan(_, _, _) { save never called }
  claim if succeeds and command is :build(_, _) | :apply(_, _, _) | :export(_, _, _) {
    save returned _
  }

  claim if fails Stop { outcome: :refused | :bad_input, .. } {
    save never called and print never called
  }

  // Each command gets the arguments as they were given.
  claim before build(file, options) { command == :build(file, options) }
  claim before plan(file, board, options) { command == :plan(file, board, options) }
  claim before apply(file, board, options) { command == :apply(file, board, options) }
  claim before export(file, board, options) { command == :export(file, board, options) }

  // `plan` prints the plan of the board that was asked for.
  claim if succeeds and command is :plan(file, board, _) {
    last read_target(file, board) returned target and print(report.plan(target)) returned _
  }

  match command {
    :build(boards, options) => build(boards, options)
    :show(file) => print(report.contents(read_update(file).tables))
    :plan(file, board, options) => plan(file, board, options)
    :apply(file, board, options) => apply(file, board, options)
    :export(file, board, options) => export(file, board, options)
  }
}

// ## Commands

fn build(boards_file: cli.File, options: Build) {
  // It only writes to --out, and never reads from there.
  claim before save(path, _) { path == options.out.path() }
  claim before io.read_text(input, _) { is_apart(input, options.out.path()) }
  claim before io.read(input, _) { is_apart(input, options.out.path()) }

  // What's saved is the update for the board file and for every --piece and --hex.
  claim before assemble(boards, inputs) {
    read_boards(boards_file) returned boards
      and read_inputs(options.pieces, options.hex_files) returned inputs
  }

  claim before save(_, bytes) {
    last assemble returned built and bytes == update_file.encode(built)
  }

  // A piece that's named as another format is never flashed, and stops the build before any read.
  claim before read_inputs(pieces, _) { are_named_as_raw(pieces) }
  claim before read_boards(_) { are_named_as_raw(options.pieces) }

  if options.pieces.is_empty() and options.hex_files.is_empty() {
    fail bad_input("--piece or --hex is needed (see --help)")
  }

  for piece in options.pieces {
    name = piece.file.text()
    piece_name.check(name) catch format { fail bad_input("{name}: {format.message}") }
  }

  out = options.out.path()
  check_no_overwrite(options.inputs(boards_file), out)

  boards = read_boards(boards_file)
  inputs = read_inputs(options.pieces, options.hex_files)
  save(out, update_file.encode(assemble(boards, inputs)))
}

spec fn are_named_as_raw(pieces: [PieceOption]) -> Bool {
  every piece in pieces { piece_name.is_raw(piece.file.text()) }
}

fn plan(file: cli.File, board: Str, options: Plan) {
  // With --boards, the plan that's printed has passed the check against that file.
  claim before print(text) {
    last read_target(file, board) returned target
      and last report.plan(target) returned lines
      and text == lines
      and passes(target, options.boards)
  }

  target = read_checked(file, board, options.boards).target
  print(report.plan(target))
}

fn apply(file: cli.File, board: Str, options: Apply) {
  // It only writes to --out, and never reads from there.
  claim before save(path, _) { path == options.out.path() }
  claim before io.read_text(input, _) { is_apart(input, options.out.path()) }
  claim before io.read(input, _) { is_apart(input, options.out.path()) }

  // What's saved is the image that this board's update leaves, on --before or on blank flash.
  claim before save(_, bytes) {
    last read_target(file, board) returned target
      and if options.before is some(dump) {
        last read_image(dump, _) returned before and image.leaves(target, before, bytes)
      } else {
        image.leaves(target, repeated_byte(0xff, bytes.size), bytes)
      }
  }

  // With --boards, that update has passed the check against that file.
  claim before save(_, _) {
    last read_target(file, board) returned target and passes(target, options.boards)
  }

  // Blank flash never stands in for a protected area without --blank.
  claim before save(_, _) {
    if options.before is none and not options.blank {
      last read_target(file, board) returned target
        and target.board.protected == []
        and if options.boards is some(boards_file) {
          last read_board(boards_file, board) returned today and today.protected == []
        }
    }
  }

  if options.before is not none and options.blank {
    fail bad_input("--before and --blank can't both be given")
  }

  out = options.out.path()
  check_no_overwrite(options.inputs(file), out)

  Checked { target, today } = read_checked(file, board, options.boards)
  if options.before is none and not options.blank {
    check_unprotected(target.board)
    if today is some(todays_board) { check_unprotected(todays_board) }
  }

  var flash = if options.before is some(dump) {
    read_image(dump, target.board)
  } else {
    image.blank(target.board)
  }

  image.apply(target, edit flash)
  save(out, flash)
}

fn check_unprotected(board: Board) {
  area = board.protected.first() else return
  fail bad_input(
    "board {board.name} has {area.name} at {area.span}: give --before IMAGE to keep it, or --blank to start from blank flash"
  )
}

fn export(file: cli.File, board: Str, options: Export) {
  // It only writes to --out, and never reads from there.
  claim before save(path, _) { path == options.out.path() }
  claim before io.read_text(input, _) { is_apart(input, options.out.path()) }
  claim before io.read(input, _) { is_apart(input, options.out.path()) }

  // What's saved is a whole HEX file, with just the bytes of this board's segments, and any padding
  // that was asked for. That stays in the sectors that the update erases.
  claim before save(_, text) {
    last read_target(file, board) returned target
      and if options.pad is some(pad) {
        pad.unit is some(unit)
          and hex_export.describe_padded(text.line_list(), target.segments, unit)
          and padding.are_units_erased(target, unit)
      } else {
        hex_file.describe(text.line_list(), target.segments)
      }
  }

  // With --boards, the update has passed the check against that file.
  claim before save(_, _) {
    last read_target(file, board) returned target and passes(target, options.boards)
  }

  out = options.out.path()
  check_no_overwrite(options.inputs(file), out)

  target = read_checked(file, board, options.boards).target
  unit = options.pad?.unit else 1
  text = hex_export.encode(target, unit) catch spill { fail refused("{spill}") }
  save(out, text)
}

fn assemble(boards: [Board], inputs: [Input]) -> Update {
  proved require are_named_apart(boards)
  claim if succeeds { update.assemble(boards, inputs) returned result }

  update.assemble(boards, inputs) catch failure {
    match failure {
      UnknownBoard(unknown) =>
        fail no_such_board(unknown.input, unknown.board, boards.map(board => board.name))
      Refusal(refusal) => {
        names = update.culprits(inputs, refusal).join(", ")
        fail refused("{refusal} (see {names})")
      }
    }
  }
}

// ## Checking an update against today's board file

spec fn passes(target: Target, boards_file: cli.File?) -> Bool {
  if boards_file is some(file) {
    last read_board(file, target.board.name) returned today and recheck.suits(target, today)
  }
}

// `today` is the target's board as the --boards file describes it, if there is that file.
data Checked { target: Target, today: Board? }

// Reads one board's share of an update, and checks it against any --boards file.
fn read_checked(file: cli.File, board: Str, boards_file: cli.File?) -> Checked {
  target = read_target(file, board)
  today = boards_file.map(given => check_against(given, target))
  Checked { target, today }
}

// Returns the target's board as the file describes it.
fn check_against(file: cli.File, target: Target) -> Board {
  claim succeeds == passes(target, file)
  claim if succeeds { last read_board(file, target.board.name) returned result }

  today = read_board(file, target.board.name)
  recheck.check(target, today) catch mismatch {
    fail refused(match mismatch {
      :other_sectors =>
        "board {today.name}: its sectors differ between the update and {file.text()}"
      :unsafe(refusal) => "{refusal} (see {file.text()})"
    })
  }

  today
}

// ## Reading

fn read_boards(file: cli.File) -> List<Board> {
  claim if succeeds { are_named_apart(result) }
  claim if succeeds {
    any io.read_text(path, _) returned text {
      path == file.path() and board_file.describe(text.lines(), result)
    }
  }

  text = io.read_text(file.path()) catch e { fail bad_input(e.unquoted()) }
  board_file.parse(text) catch mistake { fail bad_input("{file.text()}: {mistake}") }
}

fn read_board(file: cli.File, name: Str) -> Board {
  claim if succeeds {
    result.name == name
      and any read_boards(given) returned boards { given == file and boards.has(result) }
  }

  boards = read_boards(file)
  boards.first_where(board => board.name == name)
    else fail no_such_board(file.text(), name, boards.map(board => board.name))
}

spec fn is_piece_from(input: Input, piece: PieceOption) -> Bool {
  input.segments is [segment]
    and numbers.parse_address(piece.address) == segment.address
    and input.boards.map(name => name.bytes) == piece.boards.parts(',')
    and any io.read(path, _) returned bytes {
      path == piece.file.path() and bytes == segment.payload.bytes
    }
}

spec fn is_hex_from(input: Input, hex: HexOption) -> Bool {
  are_runs(input.segments)
    and input.boards.map(name => name.bytes) == hex.boards.parts(',')
    and any io.read(path, _) returned text {
      path == hex.file.path()
        and hex_file.describe(text.line_list(), input.segments)
        and hex_file.are_unambiguous(text.line_list())
    }
}

// The pieces come first, since segments at one address keep this order.
fn read_inputs(pieces: [PieceOption], hex_files: [HexOption]) -> List<Input> {
  claim if succeeds {
    result.size == pieces.size + hex_files.size
      and every i, piece in pieces { is_piece_from(result[i], piece) }
      and every i, hex in hex_files { is_hex_from(result[pieces.size + i], hex) }
  }

  var pool = Pool()
  var inputs = pieces.map(piece => read_piece(piece, edit pool))
  inputs.append(hex_files.map(hex => read_hex(hex, edit pool)))
  inputs
}

fn read_piece(piece: PieceOption, edit pool: Pool) -> Input {
  claim if succeeds { is_piece_from(result, piece) }

  name = piece.file.text()
  address = numbers.parse_address(piece.address)
    else fail bad_input("{name}: {board_file.LineProblem.bad_address.message}")

  bytes = io.read(piece.file.path(), max_bytes: address_count - address) catch e {
    if e.reason is not :too_large { fail bad_input(e.unquoted()) }
    fail bad_input("{name}: from {address_text(address)}, it runs past the last address")
  }

  // An empty piece is most likely what a failed build left behind.
  if bytes.is_empty() { fail bad_input("{name}: it's empty") }
  payload = pool.share(Payload.of(bytes))
  segment = Segment.of(address, payload) else panic("the read was limited to what fits")
  Input { name, segments: [segment], boards: piece.boards.split(',').map(each => copy each) }
}

fn read_hex(hex: HexOption, edit pool: Pool) -> Input {
  claim if succeeds { is_hex_from(result, hex) }

  name = hex.file.text()
  text = io.read(hex.file.path()) catch e { fail bad_input(e.unquoted()) }
  runs = hex_file.parse(text) catch mistake { fail bad_input("{name}: {mistake}") }
  segments = runs.map(run => Segment { address: run.address, payload: pool.share(run.payload) })
  Input { name, segments, boards: hex.boards.split(',').map(each => copy each), is_hex: true }
}

fn read_update(file: cli.File) -> Loaded {
  claim if succeeds {
    any io.read(path, _) returned bytes {
      path == file.path() and result == update_file.decode(bytes)
    }
  }

  bytes = io.read(file.path()) catch e { fail bad_input(e.unquoted()) }
  update_file.decode(bytes) catch damage { fail refused("{file.text()}: {damage}") }
}

fn read_target(file: cli.File, board: Str) -> Target {
  claim if succeeds {
    result.board.name == board and any read_update(given) returned loaded {
      given == file and loaded.update.targets.has(result)
    }
  }

  whole = read_update(file).update
  whole.target_named(board)
    else fail no_such_board(file.text(), board, whole.targets.map(target => target.board.name))
}

fn read_image(file: cli.File, board: Board) -> List<u8> {
  claim if succeeds {
    any io.read(path, _) returned bytes { path == file.path() and bytes == result }
  }

  size = image.size_of(board.regions)
  wrong_size =
    bad_input("{file.text()}: an image of {board.name} has to be {size.with_noun("byte", "bytes")}")
  bytes = io.read(file.path(), max_bytes: size) catch e {
    fail if e.reason is :too_large { wrong_size } else { bad_input(e.unquoted()) }
  }

  if bytes.size != size { fail wrong_size }
  bytes
}

// ## Writing

fn print(text: Str) {
  claim if succeeds { io.printed() == text }

  io.with_stdout(add => add(text)) catch e {
    fail output_lost("the output is incomplete: {e.unquoted()}")
  }
}

spec fn is_apart(input: Path, out: Path) -> Bool { io.is_same_file(input, out) returned false }

// Stops at the first input that's the same file as `out`, under any name.
fn check_no_overwrite(inputs: [cli.File], out: Path) {
  claim if succeeds {
    every input in inputs { is_apart(input.path(), out) }
  }

  for i, input in inputs {
    invariant every earlier in inputs[..i] { is_apart(earlier.path(), out) }

    is_same = io.is_same_file(input.path(), out) catch e { fail bad_input(e.unquoted()) }
    if is_same {
      fail bad_input("{input.text()}: --out would overwrite this input")
    }
  }
}

// A file is replaced all at once, so a failure leaves the old one.
fn save(out: Path, bytes: [u8]) {
  claim before io.save_or_print(path, _) { path == out }
  claim if succeeds { io.save_or_print returned _ }
  claim never uses files except [io.save_or_print]

  io.save_or_print(out, add => add(bytes)) catch e { fail output_lost(e.unquoted()) }
}
