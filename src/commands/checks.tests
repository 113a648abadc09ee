// How an update is checked before it's used: by itself, and against the --boards file.
import crc
import server/scenarios { CommandResult, read_file, read_file_bytes, run_command, write_file }
import ../main {
  build_both, expect_output, expect_stop, old_b, picture_of, with_old_update, with_tool,
}

fn expect_all_stop(arguments: Str, exit_code: u8, message: Str) {
  expect_stop("export old.fwu {arguments} -o image", exit_code, message)
  expect_stop("plan old.fwu {arguments}", exit_code, message)
  for start in ["", "--blank", "--before gone"] {
    expect_stop("apply old.fwu {arguments} {start} -o image", exit_code, message)
  }
}

test "a file that isn't a whole update is refused" with scenarios {
  with_tool(() => {
    command = each("show u", "plan u rev-a", "apply u rev-a -o image", "export u rev-a -o image")
    expect_stop(command, 1, "refused: u: it isn't an update file")

    expect run_command(build_both) == CommandResult {}
    file = read_file_bytes("u") else panic("the update was saved")
    write_file("u", file[..file.size - 1])
    expect_stop(
      command,
      1,
      "refused: u: it doesn't match its checksum, so it's damaged or incomplete",
    )
  })
}

test "the update's own map is still checked, and first" with scenarios {
  with_old_update(() => {
    // This moves the calibration to 0x1000, and mends the checksum.
    var file = read_file_bytes("old.fwu") else panic("the update was saved")
    name_at = file.find_bytes("calibration") else panic("the update has the map")
    file[name_at + "calibration".size + 3] = 0
    file.truncate(file.size - 4)
    file.put_be32(crc.crc32(0, file))
    write_file("old.fwu", file)

    expect_all_stop(
      "a --boards {each("old.txt", "gone")}",
      1,
      "refused: old.fwu: board a: erasing sector 0x00001000-0x0000100f would destroy calibration at 0x00001000-0x00001003",
    )
  })
}

// ## Today's board file

test "an old update is refused if it erases what's protected today" with scenarios {
  with_old_update(() => {
    expect_all_stop(
      "a --boards today.txt",
      1,
      "refused: board a: erasing sector 0x00001010-0x0000101f would destroy trim at 0x0000101f-0x0000101f (see today.txt)",
    )
  })
}

test "sectors that differ are refused, before the protected areas are looked at" with scenarios {
  with_old_update(() => {
    write_file(
      "resized.txt",
      "board b\nsectors 0x1000 4 x 16\n" + each("", "protect 0x100e 1 trim"),
    )
    expect_all_stop(
      "b --boards resized.txt",
      1,
      "refused: board b: its sectors differ between the update and resized.txt",
    )
  })
}

test "an update that passes has the same plan and image as without --boards" with scenarios {
  with_old_update(() => {
    expect_output(
      "plan old.fwu b --boards today.txt",
      """
        erase  0x00001000-0x0000101f          32
        write  0x0000100e-0x00001011           4
        b erases 1 sector (32 bytes) and writes 1 segment (4 bytes)
        """,
    )

    // The calibration is no longer protected, and the other board is gone.
    write_file("today.txt", "board a\nsectors 0x1000 4 x 16\nprotect 0x1020 1 trim")
    expect run_command("plan old.fwu a --boards today.txt") == run_command("plan old.fwu a")

    write_file("dump", "x".repeat(64))
    expect run_command("apply old.fwu a -b dump -o plain") == CommandResult {}
    expect run_command("apply old.fwu a -b dump -o image --boards today.txt") == CommandResult {}
    expect picture_of("image") == picture_of("plain")
  })
}

test "the --boards file has to be right throughout, and to have the board" with scenarios {
  with_old_update(() => {
    expect_all_stop("b --boards gone", 2, "gone: no such file or folder")
    expect_all_stop("b --boards empty", 2, "empty: no board is named \"b\": there are none")
    expect_all_stop(
      "b --boards boards",
      2,
      "boards: no board is named \"b\": the boards are rev-a, rev-b",
    )

    write_file("today.txt", "{old_b}board c")
    expect_all_stop("b --boards today.txt", 2, "today.txt: line 3: board c: it has no sectors")
  })
}

test "a second --boards doesn't take the place of the first" with scenarios {
  with_old_update(() => {
    command =
      each("plan old.fwu a", "apply old.fwu a --blank -o image", "export old.fwu a -o image")
    answer = run_command("{command} --boards today.txt --boards old.txt")
    expect answer.exit_code == 2 and answer.stdout == "" and answer.stderr.contains("--boards")
    expect read_file("image") == "old"
  })
}
