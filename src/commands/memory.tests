// How much memory a command may hold. test/memory.py measures the built program.
import server/scenarios { CommandResult, read_file, read_file_bytes, run_command, write_file }
import ../main { with_memory }
import ../samples { data_at, hex_end, type_04 }

const kib = 1 << 10

test "a file that's placed at many addresses is only held once" with scenarios {
  with_memory(4096 * kib, [("font", List.filled(256 * kib, u8(7)))], () => {
    write_file("boards", "board a\nsectors 0 40 x 1M")
    pieces = List.filled_by(40, i => "-p font {i * 1024 * kib} a").join(" ")
    expect run_command("build boards {pieces} -o u") == CommandResult {}
  })
}

test "memory that's erased a byte at a time takes no more room than flash" with scenarios {
  with_memory(4096 * kib, [("font", List.filled(512 * kib, u8(7)))], () => {
    write_file("boards", "board a\nsectors 0 0x80000 x 1")
    expect run_command("build boards -p font 0 a -o u") == CommandResult {}
    expect run_command("show u").exit_code == 0
    expect run_command("apply u a -o image") == CommandResult {}
  })
}

test "--boards checks four billion sectors without listing them" with scenarios {
  with_memory(4096 * kib, [("app", [1])], () => {
    write_file("boards", "board a\nsectors 0 0x1_0000_0000 x 1")
    write_file(
      "today",
      "board a\nsectors 1 0xffff_ffff x 1\nsectors 0 1 x 1\nprotect 1 0xffff_ffff rest",
    )
    expect run_command("build boards -p app 0 a -o u") == CommandResult {}
    expect run_command("plan u a --boards today").exit_code == 0
  })
}

test "a HEX file's gaps take no memory" with scenarios {
  text = type_04(0) + data_at(0, "a") + type_04(0xffff) + data_at(0xffff, "z") + hex_end
  with_memory(4096 * kib, [("in", copy text.bytes)], () => {
    write_file("boards", "board a\nsectors 0 0x1_0000_0000 x 1")
    expect run_command("build boards --hex in a -o u") == CommandResult {}
    expect run_command("export u a -o out") == CommandResult {}
    expect read_file("out") == text
  })
}

// Ways to ask for much work with few bytes: one piece many times over, and tiny sectors.
data Load { source: Source, copies: Copies, placing: Placing, sector_size: SectorSize }
type Source = one_file | equal_files
type Copies = Int where 1 <= it <= 40
type Placing = side_by_side | on_top_of_each_other | on_a_board_each

table SectorSize | bytes: Int {
  byte           | 1
  word           | 8
  page           | 256
  block          | 64 * kib
}

test "a command's memory is in proportion to the update and the image" (load: Load) with scenarios {
  size = 64 * kib
  (flash_size, sector_size) = (load.copies * size, load.sector_size.bytes)
  var files = List<(Text, List<u8>)>(), boards = "", build = "build boards -o u"
  for i in 0..load.copies {
    boards.add("board b{i}\nsectors 0 {flash_size / sector_size} x {sector_size}\n")
    files.push(("p{i}", List.filled(size, u8(7))))
    file = if load.source is :one_file { 0 } else { i }
    address = if load.placing is :on_top_of_each_other { 0 } else { i * size }
    board = if load.placing is :on_a_board_each { i } else { 0 }
    build.add(" -p p{file} {address} b{board}")
  }

  files.push(("boards", copy boards.bytes))

  // The update holds the piece once. The limit also counts a list's spare room, which is never
  // touched, and what every command needs to start.
  for_update = 4 * size + 256 * kib
  var built = List<u8>()
  with_memory(for_update, files, () => {
    expect run_command(build) == CommandResult {}
    expect run_command("show u").exit_code == 0
    built = read_file_bytes("u") else panic("the update was saved")
  })

  // The image isn't kept, since the fake disk's copy would count as the command's memory.
  with_memory(for_update + flash_size, [("u", built)], () => {
    expect run_command("apply u b0 -o /dev/null") == CommandResult {}
  })
}
