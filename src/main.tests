// Runs the real main on a simulated machine. The tests in commands/ share these helpers, and have a
// file for each subject.
import tasks
import server/scenarios { CommandResult, read_file_bytes, run_command, write_file }

// ## Machines to start from

pub const two_banks = "board a\nsectors 0 2 x 64K\nsectors 0x08000000 2 x 64K\n"

pub const boards_text = """
  board rev-a
    sectors 0x100 2 x 4
    sectors 0x108 1 x 8
    protect 0x107 1 trim
  board rev-b
    sectors 0x100 2 x 8
    sectors 0x900 1 x 4
  """

pub const build_both =
  "build boards -p app 0x10a rev-a,rev-b -p boot 0x100 rev-a -p boot 0x900 rev-b -o u"

pub fn with_tool(scene: fn()) {
  files = [("boards", boards_text), ("boot", "BOOT"), ("app", "app"), ("empty", ""), ("u", "old")]
  scenarios.run(main, autostart: false, files: files.map(x => (x.0, x.1.bytes)), scene)
}

const old_a = "board a\nsectors 0x1000 4 x 16\nprotect 0x1030 4 calibration\n"
pub const old_b = "board b\nsectors 0x1000 2 x 32\n"
const today_a = "{old_a}protect 0x101f 1 trim\n"
const today_b = "board b\nsectors 0x1020 1 x 32\nsectors 0x1000 1 x 32\nprotect 0x1020 8 serial\n"

// Adds old.fwu, which was built from old.txt. today.txt protects more on each board.
pub fn with_old_update(scene: fn()) {
  with_tool(() => {
    write_file("old.txt", old_a + old_b)
    write_file("today.txt", today_a + today_b)
    write_file("app.bin", "ABCD")
    write_file("image", "old")
    expect run_command("build old.txt --out old.fwu --piece app.bin 0x100e a,b") == CommandResult {}
    scene()
  })
}

pub const banked_a = "board a\nsectors 0x0800ffc0 8 x 16\nprotect 0x0800ffd4 4 calibration\n"
pub const banked_others = """
  board b
  sectors 0x0800ffc0 2 x 64
  board c
  sectors 0x12340 4 x 16
  protect 0x1236f 1 serial
  """

const linker_output = """
  :020000040800F2
  :08FFFC0045464748494A4B4CB9
  :04ffc0000010ffff2f
  :04FFF80041424344FB
  :020000040801F1
  :040002004B4C4D4EC8
  :040000050800FFF9F7
  :00000001FF
  """

// Adds u.fwu, which was built from a linker's fw.hex and a piece that overlaps it.
pub fn with_hex_update(scene: fn()) {
  with_tool(() => {
    write_file("boards.txt", banked_a + banked_others)
    write_file("fw.hex", "{linker_output}\n\n".replace("\n", "\r\n"))
    write_file("tag.bin", "MNop")
    expect run_command("build boards.txt --out u.fwu --hex fw.hex a,b --piece tag.bin 0x08010004 a")
      == CommandResult {}
    scene()
  })
}

const out_of_memory: u8 = 102

// Each command that the scene runs is stopped if it holds more than `memory` bytes.
pub fn with_memory(memory: Int, files: [(Text, List<u8>)], scene: fn()) {
  scenarios.run(
    () => tasks.isolated(limits: tasks.Limits { memory }, main) catch _ { out_of_memory },
    autostart: false,
    files: files.map(file => (file.0[..], file.1[..])),
    scene,
  )
}

// ## What a command did

fn all_files() -> Map<Text, List<u8>> { scenarios.main_host().edit_disk(disk => copy disk.files) }

// Expects the command to stop with this message, to print no plan, and to change no file.
pub fn expect_stop(command: Str, exit_code: u8, message: Str) {
  before = all_files()
  expect run_command(command) == CommandResult { exit_code, stderr: "fwimage: {message}\n" }
  expect all_files() == before
}

pub fn expect_output(arguments: Str, lines: Str) {
  expect run_command(arguments) == CommandResult { stdout: "{lines}\n" }
}

// Erased bytes are shown as underscores.
pub fn picture_of(name: Str) -> Text {
  bytes = read_file_bytes(name) else panic("the image was saved")
  bytes.map(byte => if byte == 0xff { u8('_') } else { byte }).utf8_lossy()
}

// Returns the first address and the size from each line of a plan that starts with `verb`.
pub fn steps_in(plan: Str, verb: Str) -> List<(Int, Int)> {
  plan.lines().filter_map(line => {
    words = line.words().list()
    if words[0] != verb { return none }
    (
      words[1][2..10].parse_digits(16) else panic("no address"),
      words[2].to_int() else panic("no size"),
    )
  })
}

// ## From start to finish

test "an update goes through each command, and a later mistake leaves it as it was" with scenarios {
  with_tool(() => {
    write_file(
      "boards.txt",
      """
        board a
        sectors 0x100 2 x 4
        sectors 0x108 1 x 8
        sectors 0x200 1 x 4
        protect 0x104 2 trim
        board rev-b
        sectors 0x100 2 x 8
        board spare
        sectors 0 1 x 16
        protect 0 16 keys
        """,
    )
    write_file("boot.bin", "BOOT")
    write_file("app.bin", "app")
    write_file("tail.bin", "pp!")
    write_file("dump.bin", "0123456789abcdefghij")
    write_file("typo.txt", "board a\nsectors 0x100 2 x 4\nprotect 0x106 4 trim\n")
    write_file("bad.fwu", "FWUP and then some text")

    expect run_command(
      "build boards.txt --out u.fwu --piece app.bin 0x10a a,rev-b --piece boot.bin 0x100 a --piece tail.bin 0x10b a --piece boot.bin 0x104 rev-b"
    ) == CommandResult {}
    expect_output(
      "show u.fwu",
      """
        BOARD  FLASH                  SECTORS  SECTOR SIZE  IMAGE OFFSET
        a      0x00000100-0x00000107        2            4  0x00000000
        a      0x00000108-0x0000010f        1            8  0x00000008
        a      0x00000200-0x00000203        1            4  0x00000010
        rev-b  0x00000100-0x0000010f        2            8  0x00000000
        spare  0x00000000-0x0000000f        1           16  0x00000000

        BOARD  PROTECTED              BYTES  NAME
        a      0x00000104-0x00000105      2  trim
        spare  0x00000000-0x0000000f     16  keys

        BOARD  SEGMENT                BYTES  PAYLOAD
        a      0x00000100-0x00000103      4        0
        a      0x0000010a-0x0000010c      3        1
        a      0x0000010b-0x0000010d      3        2
        rev-b  0x00000104-0x00000107      4        0
        rev-b  0x0000010a-0x0000010c      3        1

        PAYLOAD  BYTES  CRC-32
              0      4  70784370
              1      3  c96e70cf
              2      3  c8e6d8ea
        """,
    )

    expect run_command("apply u.fwu a --before dump.bin --out a.bin") == CommandResult {}
    expect picture_of("a.bin") == "BOOT4567__app!__ghij"

    built = read_file_bytes("u.fwu")
    (command, exit_code, words) = each(
      ("export u.fwu a --pad 8 --out a.hex", 1, "0x00000104"),
      (
        "build boards.txt --out u.fwu --piece boot.bin 0x100 rev-b --piece app.bin 0x103 rev-b",
        1,
        "disagree",
      ),
      ("build boards.txt --out u.fwu --piece app.bin 0x10e a", 1, "0x00000110"),
      ("build typo.txt --out u.fwu --piece boot.bin 0x100 a", 2, "0x00000108"),
      ("plan bad.fwu a", 1, "checksum"),
    )

    answer = run_command(command)
    expect answer.exit_code == exit_code and answer.stdout == "" and answer.stderr.contains(words)
    expect read_file_bytes("u.fwu") == built and read_file_bytes("a.hex") is none
  })
}
