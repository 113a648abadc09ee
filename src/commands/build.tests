// What `build` makes of its board file and its pieces, and what it refuses.
import server/scenarios { CommandResult, read_file_bytes, run_command, write_file }
import ../board_file
import ../main { build_both, expect_stop, with_tool }
import ../update_file

test "build writes an update with each payload once" with scenarios {
  with_tool(() => {
    expect run_command(build_both) == CommandResult {}
    file = read_file_bytes("u") else panic("the update was saved")
    expect update_file.decode(file).tables.payloads.map(payload => payload.size()) == [4, 3]
  })
}

test "a refusal names the board, the place and the pieces" with scenarios {
  with_tool(() => {
    expect_stop(
      "build boards -p app 0x108 rev-a -p boot 0x101 rev-b,rev-a -o u",
      1,
      "refused: board rev-a: erasing sector 0x00000104-0x00000107 would destroy trim at 0x00000107-0x00000107 (see boot)",
    )
    expect_stop(
      "build boards -p boot 0x100 rev-b -p app 0x103 rev-b -p app 0x101 rev-a -o u",
      1,
      "refused: board rev-b: pieces disagree about the byte at 0x00000103 (see boot, app)",
    )
    expect_stop(
      "build boards -p app 0x10e rev-b -o u",
      1,
      "refused: board rev-b: 0x00000110 isn't in any sector (see app)",
    )
  })
}

test "a mistake in a piece or the board file stops the build" with scenarios {
  with_tool(() => {
    known = "the boards are rev-a, rev-b"
    expect_stop(
      "build boards -p app 0x100 rev-c -o u",
      2,
      "app: no board is named \"rev-c\": {known}",
    )
    expect_stop("build boards -p app 0x100 '' -o u", 2, "app: no board is named \"\": {known}")
    expect_stop(
      "build empty -p app 0x100 a -o u",
      2,
      "app: no board is named \"a\": there are none",
    )
    expect_stop("build boards -p empty 0x100 rev-a -o u", 2, "empty: it's empty")
    expect_stop("build boards -p gone 0x100 rev-a -o u", 2, "gone: no such file or folder")
    expect_stop(
      "build boards -p app 0100 rev-a -o u",
      2,
      "app: expected an address from 0 to 0xffffffff, such as 0x08000000",
    )
    expect_stop(
      "build boards -p app 0xfffffffe rev-a -o u",
      2,
      "app: from 0xfffffffe, it runs past the last address",
    )
    expect_stop(
      "build app -p app 0x100 rev-a -o u",
      2,
      "app: line 1: {board_file.LineProblem.unknown_line.message}",
    )
    expect run_command("build boards -o u").exit_code == 2
  })
}

test "every protect line guards all of its sectors, on its own board alone" with scenarios {
  with_tool(() => {
    write_file(
      "boards",
      """
        board a
          protect 0x17 2 serial
          sectors 0 6 x 4
          protect 0x04 1 trim
          sectors 0x18 2 x 4
          protect 0x0f 1 trim
        board b
          sectors 0 8 x 4
          protect 0x00 1 trim
          protect 0x08 12 keys
        """,
    )

    // Each sector shows the exit code for a piece that's written there.
    (board, exit_codes) = each(("a", "01010110"), ("b", "10111000"))
    found = List.filled_by(8, sector => {
      "{run_command("build boards -p app {4 * sector} {board} -o u").exit_code}"
    })

    expect found.join("") == exit_codes
  })
}

test "a comment that ends in a lone carriage return doesn't hide a protect line" with scenarios {
  with_tool(() => {
    write_file("boards", "board a\nsectors 0 4 x 4 # c\rprotect 0 1 c\n")
    expect_stop(
      "build boards -p app 0 a -o u",
      2,
      "boards: line 2: this comment has a line break that isn't LF or CR LF",
    )
  })
}
