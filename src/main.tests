// These tests run the real main on a simulated machine.
import crc
import tasks
import server/scenarios {
  CommandResult, check_all_or_nothing, read_file, read_file_bytes, run_command, write_file,
}
import ./model { Chip, HexFile, Parts, Placed, Revision, Side }
import ./samples { data_at, hex_end, segment_at, type_04 }

const boards_text = """
  board rev-a
    sectors 0x100 2 x 4
    sectors 0x108 1 x 8
    protect 0x107 1 trim
  board rev-b
    sectors 0x100 2 x 8
    sectors 0x900 1 x 4
  """

pub const build_both =
  "build boards -p app 0x10a rev-a,rev-b -p boot 0x100 rev-a -p boot 0x900 rev-b -o u"

pub fn with_tool(scene: fn()) {
  files = [("boards", boards_text), ("boot", "BOOT"), ("app", "app"), ("empty", ""), ("u", "old")]
  scenarios.run(main, autostart: false, files: files.map(x => (x.0, x.1.bytes)), scene)
}

fn all_files() -> Map<Text, List<u8>> { scenarios.main_host().edit_disk(disk => copy disk.files) }

// Expects the command to stop with this message, to print no plan, and to change no file.
pub fn expect_stop(command: Str, exit_code: u8, message: Str) {
  before = all_files()
  expect run_command(command) == CommandResult { exit_code, stderr: "fwimage: {message}\n" }
  expect all_files() == before
}

test "an update goes through each command, and a later mistake leaves it as it was" with scenarios {
  with_tool(() => {
    write_file(
      "boards.txt",
      """
        board a
        sectors 0x100 2 x 4
        sectors 0x108 1 x 8
        sectors 0x200 1 x 4
        protect 0x104 2 trim
        board rev-b
        sectors 0x100 2 x 8
        board spare
        sectors 0 1 x 16
        protect 0 16 keys
        """,
    )
    write_file("boot.bin", "BOOT")
    write_file("app.bin", "app")
    write_file("tail.bin", "pp!")
    write_file("dump.bin", "0123456789abcdefghij")
    write_file("typo.txt", "board a\nsectors 0x100 2 x 4\nprotect 0x106 4 trim\n")
    write_file("bad.fwu", "FWUP and then some text")

    expect run_command(
      "build boards.txt --out u.fwu --piece app.bin 0x10a a,rev-b --piece boot.bin 0x100 a --piece tail.bin 0x10b a --piece boot.bin 0x104 rev-b"
    ) == CommandResult {}
    expect_output(
      "show u.fwu",
      """
        BOARD  FLASH                  SECTORS  SECTOR SIZE  IMAGE OFFSET
        a      0x00000100-0x00000107        2            4  0x00000000
        a      0x00000108-0x0000010f        1            8  0x00000008
        a      0x00000200-0x00000203        1            4  0x00000010
        rev-b  0x00000100-0x0000010f        2            8  0x00000000
        spare  0x00000000-0x0000000f        1           16  0x00000000

        BOARD  PROTECTED              BYTES  NAME
        a      0x00000104-0x00000105      2  trim
        spare  0x00000000-0x0000000f     16  keys

        BOARD  SEGMENT                BYTES  PAYLOAD
        a      0x00000100-0x00000103      4        0
        a      0x0000010a-0x0000010c      3        1
        a      0x0000010b-0x0000010d      3        2
        rev-b  0x00000104-0x00000107      4        0
        rev-b  0x0000010a-0x0000010c      3        1

        PAYLOAD  BYTES  CRC-32
              0      4  70784370
              1      3  c96e70cf
              2      3  c8e6d8ea
        """,
    )

    expect run_command("apply u.fwu a --before dump.bin --out a.bin") == CommandResult {}
    expect picture_of("a.bin") == "BOOT4567__app!__ghij"

    built = read_file_bytes("u.fwu")
    (command, exit_code, words) = each(
      ("export u.fwu a --pad 8 --out a.hex", 1, "0x00000104"),
      (
        "build boards.txt --out u.fwu --piece boot.bin 0x100 rev-b --piece app.bin 0x103 rev-b",
        1,
        "disagree",
      ),
      ("build boards.txt --out u.fwu --piece app.bin 0x10e a", 1, "0x00000110"),
      ("build typo.txt --out u.fwu --piece boot.bin 0x100 a", 2, "0x00000108"),
      ("plan bad.fwu a", 1, "checksum"),
    )

    answer = run_command(command)
    expect answer.exit_code == exit_code and answer.stdout == "" and answer.stderr.contains(words)
    expect read_file_bytes("u.fwu") == built and read_file_bytes("a.hex") is none
  })
}

test "build doesn't overwrite an input" with scenarios {
  with_tool(() => {
    input = each("boards", "app")
    expect_stop(
      "build boards -p app 0x100 rev-a -o ./{input}",
      2,
      "{input}: --out would overwrite this input",
    )
  })
}

test "an update that can't be saved is reported" with scenarios {
  with_tool(() => {
    expect_stop("build boards -p app 0x100 rev-a -o gone/u", 3, "gone/u: no such file or folder")
  })
}

test "whatever fails, the update is the old one or the new one" with scenarios {
  with_tool(() => check_all_or_nothing(build_both))
}

// The last step syncs the folder, once the new file has its name. See rule 7 in NOTES.md.
test "a failing disk leaves the old update, unless only the last sync fails" with scenarios {
  with_tool(() => {
    expect run_command(build_both) == CommandResult {}
    new_update = read_file_bytes("u") else panic("the update was saved")
    write_file("u", "old")

    // A save goes on if it can't give the new file the old one's permissions.
    (set_permissions, last_sync, after_the_end) = (1, 5, 6)
    step = each(0..=after_the_end)
    scenarios.main_host().edit_disk((edit disk) => disk.failing_changes = [step])
    is_saved = step == set_permissions or step == after_the_end
    expect run_command(build_both).exit_code == if is_saved { 0 } else { 3 }
    expect read_file_bytes("u")
      == if is_saved or step == last_sync { new_update } else { copy "old".bytes }
  })
}

pub fn expect_output(arguments: Str, lines: Str) {
  expect run_command(arguments) == CommandResult { stdout: "{lines}\n" }
}

test "a file that isn't a whole update is refused" with scenarios {
  with_tool(() => {
    command = each("show u", "plan u rev-a", "apply u rev-a -o image", "export u rev-a -o image")
    expect_stop(command, 1, "refused: u: it isn't an update file")

    expect run_command(build_both) == CommandResult {}
    file = read_file_bytes("u") else panic("the update was saved")
    write_file("u", file[..file.size - 1])
    expect_stop(
      command,
      1,
      "refused: u: it doesn't match its checksum, so it's damaged or incomplete",
    )
  })
}

// Erased bytes are shown as underscores.
pub fn picture_of(name: Str) -> Text {
  bytes = read_file_bytes(name) else panic("the image was saved")
  bytes.map(byte => if byte == 0xff { u8('_') } else { byte }).utf8_lossy()
}

test "apply doesn't overwrite an input" with scenarios {
  with_tool(() => {
    input = each("u", "boot")
    expect_stop(
      "apply u rev-a --before boot -o {input}",
      2,
      "{input}: --out would overwrite this input",
    )
  })
}

test "whatever fails, the image is the old one or the new one" with scenarios {
  with_tool(() => {
    expect run_command(build_both) == CommandResult {}
    check_all_or_nothing("apply u rev-a --blank -o empty")
  })
}

// Returns the first address and the size from each line of a plan that starts with `verb`.
pub fn steps_in(plan: Str, verb: Str) -> List<(Int, Int)> {
  plan.lines().filter_map(line => {
    words = line.words().list()
    if words[0] != verb { return none }
    (
      words[1][2..10].parse_digits(16) else panic("no address"),
      words[2].to_int() else panic("no size"),
    )
  })
}

// Writes a file for each piece, and returns the options that put it on its boards.
fn write_pieces(pieces: [Placed], boards_of: fn(Placed) -> Text) -> Text {
  var options = List<Text>()
  for i, piece in pieces {
    write_file("p{i}", piece.bytes)
    options.push("-p p{i} {piece.address} {boards_of(piece)}")
  }

  options.join(" ")
}

test "build, plan, apply and export agree with the model" (left: Chip, right: Chip, parts: Parts)
    with scenarios {
  chips = [left, right]
  pieces = parts.map(part => part.place(left, right))
  shares = Side.all.map(side => pieces.filter(piece => piece.sides.has(side)))
  effects = Side.all.filter_map(side => chips[Int(side)].effect(shares[Int(side)]))

  with_tool(() => {
    write_file("boards", left.board_text(:left) + right.board_text(:right))
    options = write_pieces(pieces, piece => piece.sides.map(side => side.name).join(","))
    built = run_command("build boards -o u {options}")
    if effects.size < 2 {
      expect built.exit_code == 1 and read_file("u") == "old"
      return
    }

    expect built == CommandResult {}
    for i, side in Side.all {
      plan = run_command("plan u {side.name}").stdout
      expect steps_in(plan, "erase") == effects[i].erased.map(sector => (sector[0], sector.size))
      expect steps_in(plan, "write").sorted()
        == shares[i].map(piece => (piece.address, piece.bytes.size)).sorted()
      expect steps_in(plan, "keep").sorted() == chips[i].protected().sorted()

      flash = chips[i].flash()
      write_file("dump", flash.map(address => old_byte(address)))
      expect run_command("apply u {side.name} --before dump -o image") == CommandResult {}
      expect read_file_bytes("image")
        == flash.map(address => effects[i].byte_at(address, old_byte(address)))

      expect run_command("export u {side.name} -o hex") == CommandResult {}
      expect read_file("hex") == model.exported(effects[i].written)
    }
  })
}

// Differs from every byte of the model's pieces, and from an erased byte.
fn old_byte(address: Int) -> u8 { u8(200 + address % 50) }

const old_a = "board a\nsectors 0x1000 4 x 16\nprotect 0x1030 4 calibration\n"
const old_b = "board b\nsectors 0x1000 2 x 32\n"
const today_a = "{old_a}protect 0x101f 1 trim\n"
const today_b = "board b\nsectors 0x1020 1 x 32\nsectors 0x1000 1 x 32\nprotect 0x1020 8 serial\n"

pub fn with_old_update(scene: fn()) {
  with_tool(() => {
    write_file("old.txt", old_a + old_b)
    write_file("today.txt", today_a + today_b)
    write_file("app.bin", "ABCD")
    write_file("image", "old")
    expect run_command("build old.txt --out old.fwu --piece app.bin 0x100e a,b") == CommandResult {}
    scene()
  })
}

fn expect_all_stop(arguments: Str, exit_code: u8, message: Str) {
  expect_stop("export old.fwu {arguments} -o image", exit_code, message)
  expect_stop("plan old.fwu {arguments}", exit_code, message)
  for start in ["", "--blank", "--before gone"] {
    expect_stop("apply old.fwu {arguments} {start} -o image", exit_code, message)
  }
}

test "an old update is refused if it erases what's protected today" with scenarios {
  with_old_update(() => {
    expect_all_stop(
      "a --boards today.txt",
      1,
      "refused: board a: erasing sector 0x00001010-0x0000101f would destroy trim at 0x0000101f-0x0000101f (see today.txt)",
    )
  })
}

test "sectors that differ are refused, before the protected areas are looked at" with scenarios {
  with_old_update(() => {
    write_file(
      "resized.txt",
      "board b\nsectors 0x1000 4 x 16\n" + each("", "protect 0x100e 1 trim"),
    )
    expect_all_stop(
      "b --boards resized.txt",
      1,
      "refused: board b: its sectors differ between the update and resized.txt",
    )
  })
}

test "an update that passes has the same plan and image as without --boards" with scenarios {
  with_old_update(() => {
    expect_output(
      "plan old.fwu b --boards today.txt",
      """
        erase  0x00001000-0x0000101f          32
        write  0x0000100e-0x00001011           4
        b erases 1 sector (32 bytes) and writes 1 segment (4 bytes)
        """,
    )

    // The calibration is no longer protected, and the other board is gone.
    write_file("today.txt", "board a\nsectors 0x1000 4 x 16\nprotect 0x1020 1 trim")
    expect run_command("plan old.fwu a --boards today.txt") == run_command("plan old.fwu a")

    write_file("dump", "x".repeat(64))
    expect run_command("apply old.fwu a -b dump -o plain") == CommandResult {}
    expect run_command("apply old.fwu a -b dump -o image --boards today.txt") == CommandResult {}
    expect picture_of("image") == picture_of("plain")
  })
}

test "the --boards file has to be right throughout, and to have the board" with scenarios {
  with_old_update(() => {
    expect_all_stop("b --boards gone", 2, "gone: no such file or folder")
    expect_all_stop("b --boards empty", 2, "empty: no board is named \"b\": there are none")
    expect_all_stop(
      "b --boards boards",
      2,
      "boards: no board is named \"b\": the boards are rev-a, rev-b",
    )

    write_file("today.txt", "{old_b}board c")
    expect_all_stop("b --boards today.txt", 2, "today.txt: line 3: board c: it has no sectors")
  })
}

test "the update's own map is still checked, and first" with scenarios {
  with_old_update(() => {
    // This moves the calibration to 0x1000, and mends the checksum.
    var file = read_file_bytes("old.fwu") else panic("the update was saved")
    name_at = file.find_bytes("calibration") else panic("the update has the map")
    file[name_at + "calibration".size + 3] = 0
    file.truncate(file.size - 4)
    file.put_be32(crc.crc32(0, file))
    write_file("old.fwu", file)

    expect_all_stop(
      "a --boards {each("old.txt", "gone")}",
      1,
      "refused: old.fwu: board a: erasing sector 0x00001000-0x0000100f would destroy calibration at 0x00001000-0x00001003",
    )
  })
}

test "a second --boards doesn't take the place of the first" with scenarios {
  with_old_update(() => {
    command =
      each("plan old.fwu a", "apply old.fwu a --blank -o image", "export old.fwu a -o image")
    answer = run_command("{command} --boards today.txt --boards old.txt")
    expect answer.exit_code == 2 and answer.stdout == "" and answer.stderr.contains("--boards")
    expect read_file("image") == "old"
  })
}

test "apply doesn't overwrite the --boards file" with scenarios {
  with_old_update(() => {
    expect_stop(
      "apply old.fwu b --boards today.txt --blank --out {each("today.txt", "./today.txt")}",
      2,
      "today.txt: --out would overwrite this input",
    )
  })
}

table Start | options: Str {
  unsaid    | ""
  dump      | "--before dump"
  blank     | "--blank"
  both      | "--before dump --blank"
}

// Returns as many of the pieces as an update could be built with.
fn pieces_that_build(chip: Chip, parts: Parts) -> List<Placed> {
  var pieces = List<Placed>()
  for part in parts {
    pieces.push(part.place(chip, chip))
    if chip.effect(pieces) is none { _ = pieces.pop() }
  }

  pieces
}

// Builds u with the pieces on the board `left`. There may be none, so rev-b gets a piece too.
fn build_left(board_text: Str, pieces: [Placed]) {
  write_file("boards", "{boards_text}\n{board_text}")
  options = write_pieces(pieces, _ => "left")
  expect run_command("build boards -o u -p app 0x100 rev-b {options}") == CommandResult {}
}

test "--boards and --blank agree with the model" (
  chip: Chip,
  revision: Revision,
  parts: Parts,
  splits: (Bool, Bool),
) with scenarios {
  pieces = pieces_that_build(chip, parts)
  effect = chip.effect(pieces) else panic("these pieces were accepted")
  today = chip.revised(revision)
  is_accepted = today.accepts(chip, pieces)
  has_areas = chip.areas.size + today.areas.size > 0

  with_tool(() => {
    build_left(chip.board_text(:left, splits.0), pieces)
    write_file("today", chip.board_text(:right) + today.board_text(:left, splits.1))
    write_file("dump", chip.flash().map(address => old_byte(address)))
    planned = run_command("plan u left --boards today")
    expect planned.exit_code == if is_accepted { 0 } else { 1 }
    expect planned.stdout == if is_accepted { run_command("plan u left").stdout } else { "" }

    expect run_command("export u left --boards today -o hex").exit_code == planned.exit_code
    expect read_file("hex") == if is_accepted { model.exported(effect.written) } else { none }

    for start in Start.all {
      exit_code: u8 = match start {
        :both => 2
        _ if not is_accepted => 1
        :unsaid if has_areas => 2
        else => 0
      }

      after = chip.flash().map(address => {
        effect.byte_at(address, if start is :dump { old_byte(address) } else { 0xff })
      })

      write_file("image", "old")
      expect run_command("apply u left --boards today {start.options} -o image").exit_code
        == exit_code
      expect read_file_bytes("image") == if exit_code == 0 { after } else { copy "old".bytes }
    }
  })
}

const banked_a = "board a\nsectors 0x0800ffc0 8 x 16\nprotect 0x0800ffd4 4 calibration\n"
const banked_others = """
  board b
  sectors 0x0800ffc0 2 x 64
  board c
  sectors 0x12340 4 x 16
  protect 0x1236f 1 serial
  """

const linker_output = """
  :020000040800F2
  :08FFFC0045464748494A4B4CB9
  :04ffc0000010ffff2f
  :04FFF80041424344FB
  :020000040801F1
  :040002004B4C4D4EC8
  :040000050800FFF9F7
  :00000001FF
  """

fn with_hex_update(scene: fn()) {
  with_tool(() => {
    write_file("boards.txt", banked_a + banked_others)
    write_file("fw.hex", "{linker_output}\n\n".replace("\n", "\r\n"))
    write_file("tag.bin", "MNop")
    expect run_command("build boards.txt --out u.fwu --hex fw.hex a,b --piece tag.bin 0x08010004 a")
      == CommandResult {}
    scene()
  })
}

// Has a data record for each of these offsets and texts.
fn write_hex(name: Str, records: [(Int, Str)]) {
  write_file(name, records.map(((offset, text)) => data_at(offset, text)).join("") + hex_end)
}

test "each run of a HEX file is a piece, and its gaps aren't erased" with scenarios {
  with_hex_update(() => {
    expect_output(
      "plan u.fwu a",
      """
        erase  0x0800ffc0-0x0800ffcf          16
        erase  0x0800fff0-0x0800ffff          16
        erase  0x08010000-0x0801000f          16
        write  0x0800ffc0-0x0800ffc3           4
        write  0x0800fff8-0x08010005          14
        write  0x08010004-0x08010007           4
        keep   0x0800ffd4-0x0800ffd7           4  calibration
        a erases 3 sectors (48 bytes) and writes 3 segments (22 bytes)
        """,
    )
  })
}

test "a mistake in a HEX file stops the build, and names the file" with scenarios {
  with_hex_update(() => {
    boot = ":020000040800F2\n:04FFC000424F4F5409\n"
    (text, message) = each(
      (
        "{boot}{hex_end}:020000040801F1\n:040000004D41494ED7\n{hex_end}",
        "line 4: this comes after the end record, so two files may have been joined",
      ),
      (
        ":020000040800F2\n:04FFC000434F4F5409\n{hex_end}",
        "line 2: the record doesn't match its checksum",
      ),
      ("{boot}", "it has no end record, so it may have been cut short"),
      ("{hex_end}", "it has no data"),
      ("{boot}{data_at(0xffc1, "OX")}{hex_end}", "records disagree about the byte at 0x0800ffc2"),
    )

    write_file("bad.hex", text)
    expect_stop("build boards.txt --hex fw.hex b --hex bad.hex a -o u", 2, "bad.hex: {message}")
  })
}

pub const two_banks = "board a\nsectors 0 2 x 64K\nsectors 0x08000000 2 x 64K\n"

test "a HEX file that mixes two kinds of base is refused" with scenarios {
  with_tool(() => {
    (records, line_number) = each(
      (":020000021000EC\n:020000040800F2\n:0400000041424344F2\n", 3),
      (":020000040800F2\n:0400000041424344F2\n:020000020000FC\n:00001000F0\n:02001000454663\n", 5),
    )

    write_file("boards.txt", two_banks)
    write_file("mixed.hex", "{records}{hex_end}")
    expect_stop(
      "build boards.txt --hex mixed.hex a -o u",
      2,
      "mixed.hex: line {line_number}: two kinds of base are mixed, types 02 and 04, where tools differ",
    )
  })
}

test "a HEX file may use both kinds of base, if it sets the other back to 0" with scenarios {
  with_tool(() => {
    write_file("boards.txt", two_banks)
    write_file(
      "reset.hex",
      """
        :020000021000EC
        :030020004C4F57EB
        :020000040800F2
        :020000020000FC
        :020000040800F2
        :0400000048494748DC
        :00000001FF
        """,
    )

    expect run_command("build boards.txt --out u.fwu --hex reset.hex a") == CommandResult {}
    file = read_file_bytes("u.fwu") else panic("the update was saved")
    expect update_file.decode(file).update.targets[0].segments
      == [segment_at(0x1_0020, "LOW"), segment_at(0x0800_0000, "HIGH")]
  })
}

test "the rules for pieces apply to a HEX file" with scenarios {
  with_hex_update(() => {
    write_file(
      "seg.hex",
      ":020000021234B6\n:0200000041427B\n:01002000439C\n:0400000312340000B3\n{hex_end}",
    )
    expect_stop(
      "build boards.txt --hex seg.hex c -o u",
      1,
      "refused: board c: erasing sector 0x00012360-0x0001236f would destroy serial at 0x0001236f-0x0001236f (see seg.hex)",
    )
    expect_stop(
      "build boards.txt --hex seg.hex a -o u",
      1,
      "refused: board a: 0x00012340 isn't in any sector (see seg.hex)",
    )
    expect_stop(
      "build boards.txt --hex fw.hex a -p tag.bin 0x08010003 a -o u",
      1,
      "refused: board a: pieces disagree about the byte at 0x08010003 (see tag.bin, fw.hex)",
    )
    expect_stop(
      "build boards.txt --hex fw.hex a,d -o u",
      2,
      "fw.hex: no board is named \"d\": the boards are a, b, c",
    )
    expect_stop("build boards.txt --hex gone a -o u", 2, "gone: no such file or folder")
    expect_stop("build boards.txt -o u", 2, "--piece or --hex is needed (see --help)")
    expect_stop(
      "build boards.txt --hex fw.hex a -o ./fw.hex",
      2,
      "fw.hex: --out would overwrite this input",
    )
  })
}

test "a refusal names a HEX file once, and only if it's involved" with scenarios {
  with_tool(() => {
    write_hex("two", [(0x104, "a"), (0x106, "p")])
    write_hex("around", [(0x103, "x"), (0x108, "x")])
    expect_stop(
      "build boards --hex two rev-a --hex around rev-a --hex two rev-a -p app 0x104 rev-a -p app 0x104 rev-a -o u",
      1,
      "refused: board rev-a: erasing sector 0x00000104-0x00000107 would destroy trim at 0x00000107-0x00000107 (see app, app, two)",
    )
  })
}

test "segments at one address have --piece before --hex, and share payloads" with scenarios {
  with_tool(() => {
    write_hex("long", [(0x100, "apple"), (0x10a, "app")])
    write_hex("short", [(0x100, "ap")])
    write_file("a", "a")
    expect run_command(
      "build boards --hex long rev-b -p app 0x100 rev-b --hex short rev-b -p a 0x100 rev-b -o u"
    ) == CommandResult {}
    expect steps_in(run_command("plan u rev-b").stdout, "write")
      == [(0x100, 3), (0x100, 1), (0x100, 5), (0x100, 2), (0x10a, 3)]

    file = read_file_bytes("u") else panic("the update was saved")
    expect update_file.decode(file).tables.payloads.size == 4
  })
}

test "export writes each byte once, and a refusal leaves that file" with scenarios {
  with_hex_update(() => {
    exported = """
      :020000040800F2
      :04FFC0000010FFFF2F
      :08FFF8004142434445464748DD
      :020000040801F1
      :08000000494A4B4C4D4E6F7054
      :00000001FF

      """

    expect run_command("export u.fwu a --out a.hex {each("", "--boards boards.txt")}")
      == CommandResult {}
    expect read_file("a.hex") == exported

    write_file("today.txt", "{banked_a}protect 0x0801000f 1 trim\n{banked_others}")
    expect_stop(
      "export u.fwu a --boards today.txt --out a.hex",
      1,
      "refused: board a: erasing sector 0x08010000-0x0801000f would destroy trim at 0x0801000f-0x0801000f (see today.txt)",
    )
    expect read_file("a.hex") == exported

    expect run_command("export u.fwu c --out c.hex") == CommandResult {}
    expect read_file("c.hex") == hex_end
  })
}

test "export stops for a mistake as apply does" with scenarios {
  with_old_update(() => {
    input = each("old.fwu", "today.txt")
    expect_stop(
      "export old.fwu b --boards today.txt -o ./{input}",
      2,
      "{input}: --out would overwrite this input",
    )
    expect_stop(
      "export old.fwu c -o image",
      2,
      "old.fwu: no board is named \"c\": the boards are a, b",
    )
    expect_stop("export old.fwu a -o gone/image", 3, "gone/image: no such file or folder")
    for options in ["", "-o image --blank", "-o image --before app.bin"] {
      expect run_command("export old.fwu a {options}").exit_code == 2
        and read_file("image") == "old"
    }
  })
}

test "whatever fails, the exported file is the old one or the new one" with scenarios {
  with_old_update(() => check_all_or_nothing("export old.fwu a -o image"))
}

test "--hex and export agree with the model" (file: HexFile) with scenarios {
  (text, reading) = file.spell_out()
  with_tool(() => {
    write_file("boards", "board a\nsectors 0 0x10000 x 64K")
    write_file("in", text)
    built = run_command("build boards --hex in a -o u")
    match reading {
      :mistake(words) => {
        expect built.exit_code == 2 and read_file("u") == "old"
        expect built.stderr.starts_with("fwimage: in: ") and built.stderr.contains(words)
      }
      :written(bytes) => {
        expect built == CommandResult {}
        expect steps_in(run_command("plan u a").stdout, "write")
          == model.grouped(bytes, 1 << 32).map(run => (run[0], run.size))
        expect run_command("export u a -o out") == CommandResult {}
        expect read_file("out") == model.exported(bytes)
        for unit in [2, 8, 32, 256] {
          expect run_command("export u a --pad {unit} -o out") == CommandResult {}
          expect read_file("out") == model.exported(model.padded(bytes, unit))
        }
      }
    }
  })
}

fn with_unaligned_update(scene: fn()) {
  with_tool(() => {
    sectors = "sectors 0x0800ff00 4 x 256\n"
    write_file("boards.txt", "board a\n{sectors}board b\n{sectors}")
    write_file("boot.bin", "BOOT!")
    write_file("tag.bin", "v2")
    write_file("app.bin", "MAIN")
    expect run_command(
      "build boards.txt --out u.fwu --piece boot.bin 0x0800ffe3 a --piece tag.bin 0x0800fff9 a --piece app.bin 0x0800fffd a"
    ) == CommandResult {}
    scene()
  })
}

test "--pad writes whole units, which read back with the same sectors to erase" with scenarios {
  with_unaligned_update(() => {
    expect run_command("export u.fwu a --pad 8 --out eight.hex") == CommandResult {}
    expect read_file("eight.hex") == """
      :020000040800F2
      :08FFE000FFFFFF424F4F5421C7
      :08FFF800FF7632FFFF4D414985
      :020000040801F1
      :080000004EFFFFFFFFFFFFFFB1
      :00000001FF

      """

    expect run_command("export u.fwu a --pad 0x20 --boards boards.txt --out wide.hex")
      == CommandResult {}
    expect read_file("wide.hex") == """
      :020000040800F2
      :10FFE000FFFFFF424F4F5421FFFFFFFFFFFFFFFFC7
      :10FFF000FFFFFFFFFFFFFFFFFF7632FFFF4D41498D
      :020000040801F1
      :100000004EFFFFFFFFFFFFFFFFFFFFFFFFFFFFFFB1
      :10001000FFFFFFFFFFFFFFFFFFFFFFFFFFFFFFFFF0
      :00000001FF

      """

    expect run_command("build boards.txt --out v.fwu --hex eight.hex a --hex wide.hex b")
      == CommandResult {}
    expect_output(
      "plan v.fwu a",
      """
        erase  0x0800ff00-0x0800ffff         256
        erase  0x08010000-0x080100ff         256
        write  0x0800ffe0-0x0800ffe7           8
        write  0x0800fff8-0x08010007          16
        a erases 2 sectors (512 bytes) and writes 2 segments (24 bytes)
        """,
    )
    expect_output(
      "plan v.fwu b",
      """
        erase  0x0800ff00-0x0800ffff         256
        erase  0x08010000-0x080100ff         256
        write  0x0800ffe0-0x0801001f          64
        b erases 2 sectors (512 bytes) and writes 1 segment (64 bytes)
        """,
    )
  })
}

test "--pad 1 adds nothing, and no size does on a board with nothing to write" with scenarios {
  with_unaligned_update(() => {
    expect run_command("export u.fwu a -o plain") == CommandResult {}
    expect run_command("export u.fwu a --pad 1 -o one") == CommandResult {}
    expect read_file("one") == read_file("plain")

    size = each("1", "2", "1K", "0x2K", "4K", "4_096")
    expect run_command("export u.fwu b --pad {size} -o b.hex") == CommandResult {}
    expect read_file("b.hex") == hex_end
  })
}

test "a bad --pad is a mistake, even if the update would be refused" with scenarios {
  with_unaligned_update(() => {
    for size in [" 12", " 0", " 3K", " 8K", " 1M", " 08", " 4k", " -8", "=-x", " page", "="] {
      for file in ["u.fwu", "app.bin"] {
        expect_stop(
          "export {file} a --pad{size} --out u",
          2,
          "--pad: has to be a power of two from 1 to 4K (see --help)",
        )
        expect read_file("u") == "old"
      }
    }

    // As after any option, a separate word that looks like an option isn't taken for the value.
    forgotten = run_command("export u.fwu a --pad {each("", "-x")} --out u")
    expect forgotten.exit_code == 2 and forgotten.stderr.contains("--pad needs a value")
  })
}

test "only export takes --pad, and only once" with scenarios {
  with_unaligned_update(() => {
    command = each(
      "export u.fwu a --pad 8 -o u",
      "build boards.txt -p app.bin 0x0800ff00 a -o u",
      "show u.fwu",
      "plan u.fwu a",
      "apply u.fwu a -o u",
    )
    answer = run_command("{command} --pad 8")
    expect answer.exit_code == 2 and answer.stdout == "" and answer.stderr.contains("--pad")
    expect read_file("u") == "old"
  })
}

test "padding outside the plan is refused, after the check against --boards" with scenarios {
  with_old_update(() => {
    // The calibration, and then the serial number, is in the unit's last sector.
    for arguments in ["a", "b --boards today.txt"] {
      expect_stop(
        "export old.fwu {arguments} --pad 64 -o image",
        1,
        "refused: board {arguments[..1]}: padding to 64 bytes would write 0x00001020, which isn't in a sector that the update erases",
      )
    }

    expect run_command("export old.fwu a --boards today.txt --pad 64 -o image")
      == run_command("plan old.fwu a --boards today.txt")
    expect run_command("export old.fwu a --pad 32 -o image") == CommandResult {}
  })
}

test "--pad agrees with the model, on sectors of any size" (chip: Chip, parts: Parts)
    with scenarios {
  pieces = pieces_that_build(chip, parts)
  effect = chip.effect(pieces) else panic("these pieces were accepted")

  with_tool(() => {
    build_left(chip.board_text(:left), pieces)
    for unit in [1, 2, 4, 8, 16] {
      whole = model.padded(effect.written, unit)
      write_file("hex", "old")
      answer = run_command("export u left --pad {unit} -o hex")
      if effect.first_unerased(whole.keys()) is some(address) {
        expect answer.exit_code == 1 and answer.stderr.contains("write 0x{address.hex(8)},")
        expect read_file("hex") == "old"
      } else {
        expect answer == CommandResult {} and read_file("hex") == model.exported(whole)
      }
    }
  })
}

const kib = 1 << 10
const out_of_memory: u8 = 102

// Each command that the scene runs is stopped if it holds more than `memory` bytes.
fn with_memory(memory: Int, files: [(Text, List<u8>)], scene: fn()) {
  scenarios.run(
    () => tasks.isolated(limits: tasks.Limits { memory }, main) catch _ { out_of_memory },
    autostart: false,
    files: files.map(file => (file.0[..], file.1[..])),
    scene,
  )
}

test "a file that's placed at many addresses is only held once" with scenarios {
  with_memory(4096 * kib, [("font", List.filled(256 * kib, u8(7)))], () => {
    write_file("boards", "board a\nsectors 0 40 x 1M")
    pieces = List.filled_by(40, i => "-p font {i * 1024 * kib} a").join(" ")
    expect run_command("build boards {pieces} -o u") == CommandResult {}
  })
}

test "memory that's erased a byte at a time takes no more room than flash" with scenarios {
  with_memory(4096 * kib, [("font", List.filled(512 * kib, u8(7)))], () => {
    write_file("boards", "board a\nsectors 0 0x80000 x 1")
    expect run_command("build boards -p font 0 a -o u") == CommandResult {}
    expect run_command("show u").exit_code == 0
    expect run_command("apply u a -o image") == CommandResult {}
  })
}

test "--boards checks four billion sectors without listing them" with scenarios {
  with_memory(4096 * kib, [("app", [1])], () => {
    write_file("boards", "board a\nsectors 0 0x1_0000_0000 x 1")
    write_file(
      "today",
      "board a\nsectors 1 0xffff_ffff x 1\nsectors 0 1 x 1\nprotect 1 0xffff_ffff rest",
    )
    expect run_command("build boards -p app 0 a -o u") == CommandResult {}
    expect run_command("plan u a --boards today").exit_code == 0
  })
}

test "a HEX file's gaps take no memory" with scenarios {
  text = type_04(0) + data_at(0, "a") + type_04(0xffff) + data_at(0xffff, "z") + hex_end
  with_memory(4096 * kib, [("in", copy text.bytes)], () => {
    write_file("boards", "board a\nsectors 0 0x1_0000_0000 x 1")
    expect run_command("build boards --hex in a -o u") == CommandResult {}
    expect run_command("export u a -o out") == CommandResult {}
    expect read_file("out") == text
  })
}

// Ways to ask for much work with few bytes: one piece many times over, and tiny sectors.
data Load { source: Source, copies: Copies, placing: Placing, sector_size: SectorSize }
type Source = one_file | equal_files
type Copies = Int where 1 <= it <= 40
type Placing = side_by_side | on_top_of_each_other | on_a_board_each

table SectorSize | bytes: Int {
  byte           | 1
  word           | 8
  page           | 256
  block          | 64 * kib
}

test "a command's memory is in proportion to the update and the image" (load: Load) with scenarios {
  size = 64 * kib
  (flash_size, sector_size) = (load.copies * size, load.sector_size.bytes)
  var files = List<(Text, List<u8>)>(), boards = "", build = "build boards -o u"
  for i in 0..load.copies {
    boards.add("board b{i}\nsectors 0 {flash_size / sector_size} x {sector_size}\n")
    files.push(("p{i}", List.filled(size, u8(7))))
    file = if load.source is :one_file { 0 } else { i }
    address = if load.placing is :on_top_of_each_other { 0 } else { i * size }
    board = if load.placing is :on_a_board_each { i } else { 0 }
    build.add(" -p p{file} {address} b{board}")
  }

  files.push(("boards", copy boards.bytes))

  // The update holds the piece once. The limit also counts a list's spare room, which is never
  // touched, and what every command needs to start.
  for_update = 4 * size + 256 * kib
  var built = List<u8>()
  with_memory(for_update, files, () => {
    expect run_command(build) == CommandResult {}
    expect run_command("show u").exit_code == 0
    built = read_file_bytes("u") else panic("the update was saved")
  })

  // The image isn't kept, since the fake disk's copy would count as the command's memory.
  with_memory(for_update + flash_size, [("u", built)], () => {
    expect run_command("apply u b0 -o /dev/null") == CommandResult {}
  })
}
