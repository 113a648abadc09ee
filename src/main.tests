// These tests run the real main on a simulated machine.
import tasks
import server/scenarios { CommandResult, read_file, read_file_bytes, run_command, write_file }
import ./model { Chip, HexFile, Parts, Placed, Revision, Side }
import ./samples { data_at, hex_end, type_04 }

const boards_text = """
  board rev-a
    sectors 0x100 2 x 4
    sectors 0x108 1 x 8
    protect 0x107 1 trim
  board rev-b
    sectors 0x100 2 x 8
    sectors 0x900 1 x 4
  """

pub const build_both =
  "build boards -p app 0x10a rev-a,rev-b -p boot 0x100 rev-a -p boot 0x900 rev-b -o u"

pub fn with_tool(scene: fn()) {
  files = [("boards", boards_text), ("boot", "BOOT"), ("app", "app"), ("empty", ""), ("u", "old")]
  scenarios.run(main, autostart: false, files: files.map(x => (x.0, x.1.bytes)), scene)
}

fn all_files() -> Map<Text, List<u8>> { scenarios.main_host().edit_disk(disk => copy disk.files) }

// Expects the command to stop with this message, to print no plan, and to change no file.
pub fn expect_stop(command: Str, exit_code: u8, message: Str) {
  before = all_files()
  expect run_command(command) == CommandResult { exit_code, stderr: "fwimage: {message}\n" }
  expect all_files() == before
}

test "an update goes through each command, and a later mistake leaves it as it was" with scenarios {
  with_tool(() => {
    write_file(
      "boards.txt",
      """
        board a
        sectors 0x100 2 x 4
        sectors 0x108 1 x 8
        sectors 0x200 1 x 4
        protect 0x104 2 trim
        board rev-b
        sectors 0x100 2 x 8
        board spare
        sectors 0 1 x 16
        protect 0 16 keys
        """,
    )
    write_file("boot.bin", "BOOT")
    write_file("app.bin", "app")
    write_file("tail.bin", "pp!")
    write_file("dump.bin", "0123456789abcdefghij")
    write_file("typo.txt", "board a\nsectors 0x100 2 x 4\nprotect 0x106 4 trim\n")
    write_file("bad.fwu", "FWUP and then some text")

    expect run_command(
      "build boards.txt --out u.fwu --piece app.bin 0x10a a,rev-b --piece boot.bin 0x100 a --piece tail.bin 0x10b a --piece boot.bin 0x104 rev-b"
    ) == CommandResult {}
    expect_output(
      "show u.fwu",
      """
        BOARD  FLASH                  SECTORS  SECTOR SIZE  IMAGE OFFSET
        a      0x00000100-0x00000107        2            4  0x00000000
        a      0x00000108-0x0000010f        1            8  0x00000008
        a      0x00000200-0x00000203        1            4  0x00000010
        rev-b  0x00000100-0x0000010f        2            8  0x00000000
        spare  0x00000000-0x0000000f        1           16  0x00000000

        BOARD  PROTECTED              BYTES  NAME
        a      0x00000104-0x00000105      2  trim
        spare  0x00000000-0x0000000f     16  keys

        BOARD  SEGMENT                BYTES  PAYLOAD
        a      0x00000100-0x00000103      4        0
        a      0x0000010a-0x0000010c      3        1
        a      0x0000010b-0x0000010d      3        2
        rev-b  0x00000104-0x00000107      4        0
        rev-b  0x0000010a-0x0000010c      3        1

        PAYLOAD  BYTES  CRC-32
              0      4  70784370
              1      3  c96e70cf
              2      3  c8e6d8ea
        """,
    )

    expect run_command("apply u.fwu a --before dump.bin --out a.bin") == CommandResult {}
    expect picture_of("a.bin") == "BOOT4567__app!__ghij"

    built = read_file_bytes("u.fwu")
    (command, exit_code, words) = each(
      ("export u.fwu a --pad 8 --out a.hex", 1, "0x00000104"),
      (
        "build boards.txt --out u.fwu --piece boot.bin 0x100 rev-b --piece app.bin 0x103 rev-b",
        1,
        "disagree",
      ),
      ("build boards.txt --out u.fwu --piece app.bin 0x10e a", 1, "0x00000110"),
      ("build typo.txt --out u.fwu --piece boot.bin 0x100 a", 2, "0x00000108"),
      ("plan bad.fwu a", 1, "checksum"),
    )

    answer = run_command(command)
    expect answer.exit_code == exit_code and answer.stdout == "" and answer.stderr.contains(words)
    expect read_file_bytes("u.fwu") == built and read_file_bytes("a.hex") is none
  })
}

pub fn expect_output(arguments: Str, lines: Str) {
  expect run_command(arguments) == CommandResult { stdout: "{lines}\n" }
}

// Erased bytes are shown as underscores.
pub fn picture_of(name: Str) -> Text {
  bytes = read_file_bytes(name) else panic("the image was saved")
  bytes.map(byte => if byte == 0xff { u8('_') } else { byte }).utf8_lossy()
}

// Returns the first address and the size from each line of a plan that starts with `verb`.
pub fn steps_in(plan: Str, verb: Str) -> List<(Int, Int)> {
  plan.lines().filter_map(line => {
    words = line.words().list()
    if words[0] != verb { return none }
    (
      words[1][2..10].parse_digits(16) else panic("no address"),
      words[2].to_int() else panic("no size"),
    )
  })
}

// Writes a file for each piece, and returns the options that put it on its boards.
fn write_pieces(pieces: [Placed], boards_of: fn(Placed) -> Text) -> Text {
  var options = List<Text>()
  for i, piece in pieces {
    write_file("p{i}", piece.bytes)
    options.push("-p p{i} {piece.address} {boards_of(piece)}")
  }

  options.join(" ")
}

test "build, plan, apply and export agree with the model" (left: Chip, right: Chip, parts: Parts)
    with scenarios {
  chips = [left, right]
  pieces = parts.map(part => part.place(left, right))
  shares = Side.all.map(side => pieces.filter(piece => piece.sides.has(side)))
  effects = Side.all.filter_map(side => chips[Int(side)].effect(shares[Int(side)]))

  with_tool(() => {
    write_file("boards", left.board_text(:left) + right.board_text(:right))
    options = write_pieces(pieces, piece => piece.sides.map(side => side.name).join(","))
    built = run_command("build boards -o u {options}")
    if effects.size < 2 {
      expect built.exit_code == 1 and read_file("u") == "old"
      return
    }

    expect built == CommandResult {}
    for i, side in Side.all {
      plan = run_command("plan u {side.name}").stdout
      expect steps_in(plan, "erase") == effects[i].erased.map(sector => (sector[0], sector.size))
      expect steps_in(plan, "write").sorted()
        == shares[i].map(piece => (piece.address, piece.bytes.size)).sorted()
      expect steps_in(plan, "keep").sorted() == chips[i].protected().sorted()

      flash = chips[i].flash()
      write_file("dump", flash.map(address => old_byte(address)))
      expect run_command("apply u {side.name} --before dump -o image") == CommandResult {}
      expect read_file_bytes("image")
        == flash.map(address => effects[i].byte_at(address, old_byte(address)))

      expect run_command("export u {side.name} -o hex") == CommandResult {}
      expect read_file("hex") == model.exported(effects[i].written)
    }
  })
}

// Differs from every byte of the model's pieces, and from an erased byte.
fn old_byte(address: Int) -> u8 { u8(200 + address % 50) }

const old_a = "board a\nsectors 0x1000 4 x 16\nprotect 0x1030 4 calibration\n"
pub const old_b = "board b\nsectors 0x1000 2 x 32\n"
const today_a = "{old_a}protect 0x101f 1 trim\n"
const today_b = "board b\nsectors 0x1020 1 x 32\nsectors 0x1000 1 x 32\nprotect 0x1020 8 serial\n"

pub fn with_old_update(scene: fn()) {
  with_tool(() => {
    write_file("old.txt", old_a + old_b)
    write_file("today.txt", today_a + today_b)
    write_file("app.bin", "ABCD")
    write_file("image", "old")
    expect run_command("build old.txt --out old.fwu --piece app.bin 0x100e a,b") == CommandResult {}
    scene()
  })
}

table Start | options: Str {
  unsaid    | ""
  dump      | "--before dump"
  blank     | "--blank"
  both      | "--before dump --blank"
}

// Returns as many of the pieces as an update could be built with.
fn pieces_that_build(chip: Chip, parts: Parts) -> List<Placed> {
  var pieces = List<Placed>()
  for part in parts {
    pieces.push(part.place(chip, chip))
    if chip.effect(pieces) is none { _ = pieces.pop() }
  }

  pieces
}

// Builds u with the pieces on the board `left`. There may be none, so rev-b gets a piece too.
fn build_left(board_text: Str, pieces: [Placed]) {
  write_file("boards", "{boards_text}\n{board_text}")
  options = write_pieces(pieces, _ => "left")
  expect run_command("build boards -o u -p app 0x100 rev-b {options}") == CommandResult {}
}

test "--boards and --blank agree with the model" (
  chip: Chip,
  revision: Revision,
  parts: Parts,
  splits: (Bool, Bool),
) with scenarios {
  pieces = pieces_that_build(chip, parts)
  effect = chip.effect(pieces) else panic("these pieces were accepted")
  today = chip.revised(revision)
  is_accepted = today.accepts(chip, pieces)
  has_areas = chip.areas.size + today.areas.size > 0

  with_tool(() => {
    build_left(chip.board_text(:left, splits.0), pieces)
    write_file("today", chip.board_text(:right) + today.board_text(:left, splits.1))
    write_file("dump", chip.flash().map(address => old_byte(address)))
    planned = run_command("plan u left --boards today")
    expect planned.exit_code == if is_accepted { 0 } else { 1 }
    expect planned.stdout == if is_accepted { run_command("plan u left").stdout } else { "" }

    expect run_command("export u left --boards today -o hex").exit_code == planned.exit_code
    expect read_file("hex") == if is_accepted { model.exported(effect.written) } else { none }

    for start in Start.all {
      exit_code: u8 = match start {
        :both => 2
        _ if not is_accepted => 1
        :unsaid if has_areas => 2
        else => 0
      }

      after = chip.flash().map(address => {
        effect.byte_at(address, if start is :dump { old_byte(address) } else { 0xff })
      })

      write_file("image", "old")
      expect run_command("apply u left --boards today {start.options} -o image").exit_code
        == exit_code
      expect read_file_bytes("image") == if exit_code == 0 { after } else { copy "old".bytes }
    }
  })
}

pub const banked_a = "board a\nsectors 0x0800ffc0 8 x 16\nprotect 0x0800ffd4 4 calibration\n"
pub const banked_others = """
  board b
  sectors 0x0800ffc0 2 x 64
  board c
  sectors 0x12340 4 x 16
  protect 0x1236f 1 serial
  """

const linker_output = """
  :020000040800F2
  :08FFFC0045464748494A4B4CB9
  :04ffc0000010ffff2f
  :04FFF80041424344FB
  :020000040801F1
  :040002004B4C4D4EC8
  :040000050800FFF9F7
  :00000001FF
  """

pub fn with_hex_update(scene: fn()) {
  with_tool(() => {
    write_file("boards.txt", banked_a + banked_others)
    write_file("fw.hex", "{linker_output}\n\n".replace("\n", "\r\n"))
    write_file("tag.bin", "MNop")
    expect run_command("build boards.txt --out u.fwu --hex fw.hex a,b --piece tag.bin 0x08010004 a")
      == CommandResult {}
    scene()
  })
}

pub const two_banks = "board a\nsectors 0 2 x 64K\nsectors 0x08000000 2 x 64K\n"

test "--hex and export agree with the model" (file: HexFile) with scenarios {
  (text, reading) = file.spell_out()
  with_tool(() => {
    write_file("boards", "board a\nsectors 0 0x10000 x 64K")
    write_file("in", text)
    built = run_command("build boards --hex in a -o u")
    match reading {
      :mistake(words) => {
        expect built.exit_code == 2 and read_file("u") == "old"
        expect built.stderr.starts_with("fwimage: in: ") and built.stderr.contains(words)
      }
      :written(bytes) => {
        expect built == CommandResult {}
        expect steps_in(run_command("plan u a").stdout, "write")
          == model.grouped(bytes, 1 << 32).map(run => (run[0], run.size))
        expect run_command("export u a -o out") == CommandResult {}
        expect read_file("out") == model.exported(bytes)
        for unit in [2, 8, 32, 256] {
          expect run_command("export u a --pad {unit} -o out") == CommandResult {}
          expect read_file("out") == model.exported(model.padded(bytes, unit))
        }
      }
    }
  })
}

test "--pad agrees with the model, on sectors of any size" (chip: Chip, parts: Parts)
    with scenarios {
  pieces = pieces_that_build(chip, parts)
  effect = chip.effect(pieces) else panic("these pieces were accepted")

  with_tool(() => {
    build_left(chip.board_text(:left), pieces)
    for unit in [1, 2, 4, 8, 16] {
      whole = model.padded(effect.written, unit)
      write_file("hex", "old")
      answer = run_command("export u left --pad {unit} -o hex")
      if effect.first_unerased(whole.keys()) is some(address) {
        expect answer.exit_code == 1 and answer.stderr.contains("write 0x{address.hex(8)},")
        expect read_file("hex") == "old"
      } else {
        expect answer == CommandResult {} and read_file("hex") == model.exported(whole)
      }
    }
  })
}

const kib = 1 << 10
const out_of_memory: u8 = 102

// Each command that the scene runs is stopped if it holds more than `memory` bytes.
fn with_memory(memory: Int, files: [(Text, List<u8>)], scene: fn()) {
  scenarios.run(
    () => tasks.isolated(limits: tasks.Limits { memory }, main) catch _ { out_of_memory },
    autostart: false,
    files: files.map(file => (file.0[..], file.1[..])),
    scene,
  )
}

test "a file that's placed at many addresses is only held once" with scenarios {
  with_memory(4096 * kib, [("font", List.filled(256 * kib, u8(7)))], () => {
    write_file("boards", "board a\nsectors 0 40 x 1M")
    pieces = List.filled_by(40, i => "-p font {i * 1024 * kib} a").join(" ")
    expect run_command("build boards {pieces} -o u") == CommandResult {}
  })
}

test "memory that's erased a byte at a time takes no more room than flash" with scenarios {
  with_memory(4096 * kib, [("font", List.filled(512 * kib, u8(7)))], () => {
    write_file("boards", "board a\nsectors 0 0x80000 x 1")
    expect run_command("build boards -p font 0 a -o u") == CommandResult {}
    expect run_command("show u").exit_code == 0
    expect run_command("apply u a -o image") == CommandResult {}
  })
}

test "--boards checks four billion sectors without listing them" with scenarios {
  with_memory(4096 * kib, [("app", [1])], () => {
    write_file("boards", "board a\nsectors 0 0x1_0000_0000 x 1")
    write_file(
      "today",
      "board a\nsectors 1 0xffff_ffff x 1\nsectors 0 1 x 1\nprotect 1 0xffff_ffff rest",
    )
    expect run_command("build boards -p app 0 a -o u") == CommandResult {}
    expect run_command("plan u a --boards today").exit_code == 0
  })
}

test "a HEX file's gaps take no memory" with scenarios {
  text = type_04(0) + data_at(0, "a") + type_04(0xffff) + data_at(0xffff, "z") + hex_end
  with_memory(4096 * kib, [("in", copy text.bytes)], () => {
    write_file("boards", "board a\nsectors 0 0x1_0000_0000 x 1")
    expect run_command("build boards --hex in a -o u") == CommandResult {}
    expect run_command("export u a -o out") == CommandResult {}
    expect read_file("out") == text
  })
}

// Ways to ask for much work with few bytes: one piece many times over, and tiny sectors.
data Load { source: Source, copies: Copies, placing: Placing, sector_size: SectorSize }
type Source = one_file | equal_files
type Copies = Int where 1 <= it <= 40
type Placing = side_by_side | on_top_of_each_other | on_a_board_each

table SectorSize | bytes: Int {
  byte           | 1
  word           | 8
  page           | 256
  block          | 64 * kib
}

test "a command's memory is in proportion to the update and the image" (load: Load) with scenarios {
  size = 64 * kib
  (flash_size, sector_size) = (load.copies * size, load.sector_size.bytes)
  var files = List<(Text, List<u8>)>(), boards = "", build = "build boards -o u"
  for i in 0..load.copies {
    boards.add("board b{i}\nsectors 0 {flash_size / sector_size} x {sector_size}\n")
    files.push(("p{i}", List.filled(size, u8(7))))
    file = if load.source is :one_file { 0 } else { i }
    address = if load.placing is :on_top_of_each_other { 0 } else { i * size }
    board = if load.placing is :on_a_board_each { i } else { 0 }
    build.add(" -p p{file} {address} b{board}")
  }

  files.push(("boards", copy boards.bytes))

  // The update holds the piece once. The limit also counts a list's spare room, which is never
  // touched, and what every command needs to start.
  for_update = 4 * size + 256 * kib
  var built = List<u8>()
  with_memory(for_update, files, () => {
    expect run_command(build) == CommandResult {}
    expect run_command("show u").exit_code == 0
    built = read_file_bytes("u") else panic("the update was saved")
  })

  // The image isn't kept, since the fake disk's copy would count as the command's memory.
  with_memory(for_update + flash_size, [("u", built)], () => {
    expect run_command("apply u b0 -o /dev/null") == CommandResult {}
  })
}
