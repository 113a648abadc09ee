// The commands. Only this module, with its two parts, reads or writes anything.
part reading, writing

import cli
import io
import system
import ./board { Board, are_named_apart }
import ./board_file
import ./hex_export
import ./hex_file
import ./image
import ./numbers
import ./options { Apply, Build, Command, Export, HexOption, PieceOption, Plan }
import ./padding
import ./piece_name
import ./recheck
import ./report
import ./segment { Payload, Segment, are_runs }
import ./span { address_count, address_text }
import ./stop { Stop, bad_input, no_such_board, output_lost, refused }
import ./tables { Pool }
import ./target { Refusal, Target }
import ./update { Input, UnknownBoard, Update }
import ./update_file { Loaded }

// Only `save` writes.
claim never uses files except [files.read, save]

fn main() -> u8 {
  // A command that's refused, or has a mistake, leaves every file as it was, and prints no plan.
  claim if result is 1 | 2 { save never called and print never called }
  claim before run(given) { cli.read<Command> returned given }

  command = cli.read<Command>("fwimage", reject_repeats: true) catch e { return cli.report(e) }
  run(command) catch stop {
    return io.report(stop.outcome.exit_code, "fwimage: {system.unquoted_line(stop.message)}")
  }

  0
}

fn run(command: Command) {
  claim save.calls.size <= 1
  claim if command is :show(_) | :plan(_, _, _) { save never called }
  claim if succeeds and command is :build(_, _) | :apply(_, _, _) | :export(_, _, _) {
    save returned _
  }

  claim if fails Stop { outcome: :refused | :bad_input, .. } {
    save never called and print never called
  }

  // Each command gets the arguments as they were given.
  claim before build(file, options) { command == :build(file, options) }
  claim before plan(file, board, options) { command == :plan(file, board, options) }
  claim before apply(file, board, options) { command == :apply(file, board, options) }
  claim before export(file, board, options) { command == :export(file, board, options) }

  // `plan` prints the plan of the board that was asked for.
  claim if succeeds and command is :plan(file, board, _) {
    last read_target(file, board) returned target and print(report.plan(target)) returned _
  }

  match command {
    :build(boards, options) => build(boards, options)
    :show(file) => print(report.contents(read_update(file).tables))
    :plan(file, board, options) => plan(file, board, options)
    :apply(file, board, options) => apply(file, board, options)
    :export(file, board, options) => export(file, board, options)
  }
}

// ## Commands

fn build(boards_file: cli.File, options: Build) {
  // It only writes to --out, and never reads from there.
  claim before save(path, _) { path == options.out.path() }
  claim before io.read_text(input, _) { is_apart(input, options.out.path()) }
  claim before io.read(input, _) { is_apart(input, options.out.path()) }

  // What's saved is the update for the board file and for every --piece and --hex.
  claim before assemble(boards, inputs) {
    read_boards(boards_file) returned boards
      and read_inputs(options.pieces, options.hex_files) returned inputs
  }

  claim before save(_, bytes) {
    last assemble returned built and bytes == update_file.encode(built)
  }

  // A piece that's named as another format is never flashed, and stops the build before any read.
  claim before read_inputs(pieces, _) { are_named_as_raw(pieces) }
  claim before read_boards(_) { are_named_as_raw(options.pieces) }

  if options.pieces.is_empty() and options.hex_files.is_empty() {
    fail bad_input("--piece or --hex is needed (see --help)")
  }

  for piece in options.pieces {
    name = piece.file.text()
    piece_name.check(name) catch format { fail bad_input("{name}: {format.message}") }
  }

  out = options.out.path()
  check_no_overwrite(options.inputs(boards_file), out)

  boards = read_boards(boards_file)
  inputs = read_inputs(options.pieces, options.hex_files)
  save(out, update_file.encode(assemble(boards, inputs)))
}

spec fn are_named_as_raw(pieces: [PieceOption]) -> Bool {
  every piece in pieces { piece_name.is_raw(piece.file.text()) }
}

fn plan(file: cli.File, board: Str, options: Plan) {
  // With --boards, the plan that's printed has passed the check against that file.
  claim before print(text) {
    last read_target(file, board) returned target
      and last report.plan(target) returned lines
      and text == lines
      and passes(target, options.boards)
  }

  target = read_checked(file, board, options.boards).target
  print(report.plan(target))
}

fn apply(file: cli.File, board: Str, options: Apply) {
  // It only writes to --out, and never reads from there.
  claim before save(path, _) { path == options.out.path() }
  claim before io.read_text(input, _) { is_apart(input, options.out.path()) }
  claim before io.read(input, _) { is_apart(input, options.out.path()) }

  // What's saved is the image that this board's update leaves, on --before or on blank flash.
  claim before save(_, bytes) {
    last read_target(file, board) returned target
      and if options.before is some(dump) {
        last read_image(dump, _) returned before and image.leaves(target, before, bytes)
      } else {
        image.leaves(target, repeated_byte(0xff, bytes.size), bytes)
      }
  }

  // With --boards, that update has passed the check against that file.
  claim before save(_, _) {
    last read_target(file, board) returned target and passes(target, options.boards)
  }

  // Blank flash never stands in for a protected area without --blank.
  claim before save(_, _) {
    if options.before is none and not options.blank {
      last read_target(file, board) returned target
        and target.board.protected == []
        and if options.boards is some(boards_file) {
          last read_board(boards_file, board) returned today and today.protected == []
        }
    }
  }

  if options.before is not none and options.blank {
    fail bad_input("--before and --blank can't both be given")
  }

  out = options.out.path()
  check_no_overwrite(options.inputs(file), out)

  Checked { target, today } = read_checked(file, board, options.boards)
  if options.before is none and not options.blank {
    check_unprotected(target.board)
    if today is some(todays_board) { check_unprotected(todays_board) }
  }

  var flash = if options.before is some(dump) {
    read_image(dump, target.board)
  } else {
    image.blank(target.board)
  }

  image.apply(target, edit flash)
  save(out, flash)
}

fn check_unprotected(board: Board) {
  area = board.protected.first() else return
  fail bad_input(
    "board {board.name} has {area.name} at {area.span}: give --before IMAGE to keep it, or --blank to start from blank flash"
  )
}

fn export(file: cli.File, board: Str, options: Export) {
  // It only writes to --out, and never reads from there.
  claim before save(path, _) { path == options.out.path() }
  claim before io.read_text(input, _) { is_apart(input, options.out.path()) }
  claim before io.read(input, _) { is_apart(input, options.out.path()) }

  // What's saved is a whole HEX file, with just the bytes of this board's segments, and any padding
  // that was asked for. That stays in the sectors that the update erases.
  claim before save(_, text) {
    last read_target(file, board) returned target
      and if options.pad is some(pad) {
        pad.unit is some(unit)
          and hex_export.describe_padded(text.line_list(), target.segments, unit)
          and padding.are_units_erased(target, unit)
      } else {
        hex_file.describe(text.line_list(), target.segments)
      }
  }

  // With --boards, the update has passed the check against that file.
  claim before save(_, _) {
    last read_target(file, board) returned target and passes(target, options.boards)
  }

  out = options.out.path()
  check_no_overwrite(options.inputs(file), out)

  target = read_checked(file, board, options.boards).target
  unit = options.pad?.unit else 1
  text = hex_export.encode(target, unit) catch spill { fail refused("{spill}") }
  save(out, text)
}

fn assemble(boards: [Board], inputs: [Input]) -> Update {
  proved require are_named_apart(boards)
  claim if succeeds { update.assemble(boards, inputs) returned result }

  update.assemble(boards, inputs) catch failure {
    match failure {
      UnknownBoard(unknown) =>
        fail no_such_board(unknown.input, unknown.board, boards.map(board => board.name))
      Refusal(refusal) => {
        names = update.culprits(inputs, refusal).join(", ")
        fail refused("{refusal} (see {names})")
      }
    }
  }
}
