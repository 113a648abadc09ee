// Each command against the slow model in model.tests, on generated boards and files.
import server/scenarios { CommandResult, read_file, read_file_bytes, run_command, write_file }
import ../main { boards_text, steps_in, with_tool }
import ../model { Chip, HexFile, Parts, Placed, Revision, Side }

// Writes a file for each piece, and returns the options that put it on its boards.
fn write_pieces(pieces: [Placed], boards_of: fn(Placed) -> Text) -> Text {
  var options = List<Text>()
  for i, piece in pieces {
    write_file("p{i}", piece.bytes)
    options.push("-p p{i} {piece.address} {boards_of(piece)}")
  }

  options.join(" ")
}

// Differs from every byte of the model's pieces, and from an erased byte.
fn old_byte(address: Int) -> u8 { u8(200 + address % 50) }

// Returns as many of the pieces as an update could be built with.
fn pieces_that_build(chip: Chip, parts: Parts) -> List<Placed> {
  var pieces = List<Placed>()
  for part in parts {
    pieces.push(part.place(chip, chip))
    if chip.effect(pieces) is none { _ = pieces.pop() }
  }

  pieces
}

// Builds u with the pieces on the board `left`. There may be none, so rev-b gets a piece too.
fn build_left(board_text: Str, pieces: [Placed]) {
  write_file("boards", "{boards_text}\n{board_text}")
  options = write_pieces(pieces, _ => "left")
  expect run_command("build boards -o u -p app 0x100 rev-b {options}") == CommandResult {}
}

test "build, plan, apply and export agree with the model" (left: Chip, right: Chip, parts: Parts)
    with scenarios {
  chips = [left, right]
  pieces = parts.map(part => part.place(left, right))
  shares = Side.all.map(side => pieces.filter(piece => piece.sides.has(side)))
  effects = Side.all.filter_map(side => chips[Int(side)].effect(shares[Int(side)]))

  with_tool(() => {
    write_file("boards", left.board_text(:left) + right.board_text(:right))
    options = write_pieces(pieces, piece => piece.sides.map(side => side.name).join(","))
    built = run_command("build boards -o u {options}")
    if effects.size < 2 {
      expect built.exit_code == 1 and read_file("u") == "old"
      return
    }

    expect built == CommandResult {}
    for i, side in Side.all {
      plan = run_command("plan u {side.name}").stdout
      expect steps_in(plan, "erase") == effects[i].erased.map(sector => (sector[0], sector.size))
      expect steps_in(plan, "write").sorted()
        == shares[i].map(piece => (piece.address, piece.bytes.size)).sorted()
      expect steps_in(plan, "keep").sorted() == chips[i].protected().sorted()

      flash = chips[i].flash()
      write_file("dump", flash.map(address => old_byte(address)))
      expect run_command("apply u {side.name} --before dump -o image") == CommandResult {}
      expect read_file_bytes("image")
        == flash.map(address => effects[i].byte_at(address, old_byte(address)))

      expect run_command("export u {side.name} -o hex") == CommandResult {}
      expect read_file("hex") == model.exported(effects[i].written)
    }
  })
}

table Start | options: Str {
  unsaid    | ""
  dump      | "--before dump"
  blank     | "--blank"
  both      | "--before dump --blank"
}

test "--boards and --blank agree with the model" (
  chip: Chip,
  revision: Revision,
  parts: Parts,
  splits: (Bool, Bool),
) with scenarios {
  pieces = pieces_that_build(chip, parts)
  effect = chip.effect(pieces) else panic("these pieces were accepted")
  today = chip.revised(revision)
  is_accepted = today.accepts(chip, pieces)
  has_areas = chip.areas.size + today.areas.size > 0

  with_tool(() => {
    build_left(chip.board_text(:left, splits.0), pieces)
    write_file("today", chip.board_text(:right) + today.board_text(:left, splits.1))
    write_file("dump", chip.flash().map(address => old_byte(address)))
    planned = run_command("plan u left --boards today")
    expect planned.exit_code == if is_accepted { 0 } else { 1 }
    expect planned.stdout == if is_accepted { run_command("plan u left").stdout } else { "" }

    expect run_command("export u left --boards today -o hex").exit_code == planned.exit_code
    expect read_file("hex") == if is_accepted { model.exported(effect.written) } else { none }

    for start in Start.all {
      exit_code: u8 = match start {
        :both => 2
        _ if not is_accepted => 1
        :unsaid if has_areas => 2
        else => 0
      }

      after = chip.flash().map(address => {
        effect.byte_at(address, if start is :dump { old_byte(address) } else { 0xff })
      })

      write_file("image", "old")
      expect run_command("apply u left --boards today {start.options} -o image").exit_code
        == exit_code
      expect read_file_bytes("image") == if exit_code == 0 { after } else { copy "old".bytes }
    }
  })
}

test "--hex and export agree with the model" (file: HexFile) with scenarios {
  (text, reading) = file.spell_out()
  with_tool(() => {
    write_file("boards", "board a\nsectors 0 0x10000 x 64K")
    write_file("in", text)
    built = run_command("build boards --hex in a -o u")
    match reading {
      :mistake(words) => {
        expect built.exit_code == 2 and read_file("u") == "old"
        expect built.stderr.starts_with("fwimage: in: ") and built.stderr.contains(words)
      }
      :written(bytes) => {
        expect built == CommandResult {}
        expect steps_in(run_command("plan u a").stdout, "write")
          == model.grouped(bytes, 1 << 32).map(run => (run[0], run.size))
        expect run_command("export u a -o out") == CommandResult {}
        expect read_file("out") == model.exported(bytes)
        for unit in [2, 8, 32, 256] {
          expect run_command("export u a --pad {unit} -o out") == CommandResult {}
          expect read_file("out") == model.exported(model.padded(bytes, unit))
        }
      }
    }
  })
}

test "--pad agrees with the model, on sectors of any size" (chip: Chip, parts: Parts)
    with scenarios {
  pieces = pieces_that_build(chip, parts)
  effect = chip.effect(pieces) else panic("these pieces were accepted")

  with_tool(() => {
    build_left(chip.board_text(:left), pieces)
    for unit in [1, 2, 4, 8, 16] {
      whole = model.padded(effect.written, unit)
      write_file("hex", "old")
      answer = run_command("export u left --pad {unit} -o hex")
      if effect.first_unerased(whole.keys()) is some(address) {
        expect answer.exit_code == 1 and answer.stderr.contains("write 0x{address.hex(8)},")
        expect read_file("hex") == "old"
      } else {
        expect answer == CommandResult {} and read_file("hex") == model.exported(whole)
      }
    }
  })
}
