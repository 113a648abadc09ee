// What `show` and `plan` print.
import server/scenarios { CommandResult, run_command, write_file }
import ../main { build_both, expect_output, expect_stop, two_banks, with_tool }

test "show lists the maps, the segment table and the shared payloads" with scenarios {
  with_tool(() => {
    expect run_command(build_both) == CommandResult {}
    expect_output(
      "show u",
      """
        BOARD  FLASH                  SECTORS  SECTOR SIZE  IMAGE OFFSET
        rev-a  0x00000100-0x00000107        2            4  0x00000000
        rev-a  0x00000108-0x0000010f        1            8  0x00000008
        rev-b  0x00000100-0x0000010f        2            8  0x00000000
        rev-b  0x00000900-0x00000903        1            4  0x00000010

        BOARD  PROTECTED              BYTES  NAME
        rev-a  0x00000107-0x00000107      1  trim

        BOARD  SEGMENT                BYTES  PAYLOAD
        rev-a  0x00000100-0x00000103      4        0
        rev-a  0x0000010a-0x0000010c      3        1
        rev-b  0x0000010a-0x0000010c      3        1
        rev-b  0x00000900-0x00000903      4        0

        PAYLOAD  BYTES  CRC-32
              0      4  70784370
              1      3  c96e70cf
        """,
    )
  })
}

test "plan prints one board's erases and writes" with scenarios {
  with_tool(() => {
    expect run_command(build_both) == CommandResult {}
    expect_output(
      "plan u rev-a",
      """
        erase  0x00000100-0x00000103           4
        erase  0x00000108-0x0000010f           8
        write  0x00000100-0x00000103           4
        write  0x0000010a-0x0000010c           3
        keep   0x00000107-0x00000107           1  trim
        rev-a erases 2 sectors (12 bytes) and writes 2 segments (7 bytes)
        """,
    )
    expect_stop("plan u rev", 2, "u: no board is named \"rev\": the boards are rev-a, rev-b")
  })
}

test "show and plan list every region, protected area and segment" with scenarios {
  with_tool(() => {
    write_file(
      "boards",
      """
        board A
          sectors 0x00 2 x 4
          sectors 0x10 1 x 16
          sectors 0x40 3 x 2
          protect 0x41 3 serial
          protect 0x04 2 trim
        """,
    )

    expect run_command("build boards -p boot 0 A -p app 0x10 A -p app 0x1d A -o u")
      == CommandResult {}
    expect_output(
      "show u",
      """
        BOARD  FLASH                  SECTORS  SECTOR SIZE  IMAGE OFFSET
        A      0x00000000-0x00000007        2            4  0x00000000
        A      0x00000010-0x0000001f        1           16  0x00000008
        A      0x00000040-0x00000045        3            2  0x00000018

        BOARD  PROTECTED              BYTES  NAME
        A      0x00000041-0x00000043      3  serial
        A      0x00000004-0x00000005      2  trim

        BOARD  SEGMENT                BYTES  PAYLOAD
        A      0x00000000-0x00000003      4        0
        A      0x00000010-0x00000012      3        1
        A      0x0000001d-0x0000001f      3        1

        PAYLOAD  BYTES  CRC-32
              0      4  70784370
              1      3  c96e70cf
        """,
    )
    expect_output(
      "plan u A",
      """
        erase  0x00000000-0x00000003           4
        erase  0x00000010-0x0000001f          16
        write  0x00000000-0x00000003           4
        write  0x00000010-0x00000012           3
        write  0x0000001d-0x0000001f           3
        keep   0x00000041-0x00000043           3  serial
        keep   0x00000004-0x00000005           2  trim
        A erases 2 sectors (20 bytes) and writes 3 segments (10 bytes)
        """,
    )
    expect_stop("plan u a", 2, "u: no board is named \"a\": the boards are A")
  })
}

test "show and plan line up large sizes, and show heads a table with no rows" with scenarios {
  with_tool(() => {
    write_file("boards.txt", two_banks)
    write_file("low", "LOW")
    write_file("high", "HIGH")
    write_file("app", "\u{7f}ELF-app")
    expect run_command(
      "build boards.txt -o u.fwu -p low 0x10020 a -p high 0x08000000 a -p app 0x08010000 a"
    ) == CommandResult {}
    expect_output(
      "plan u.fwu a",
      """
        erase  0x00010000-0x0001ffff       65536
        erase  0x08000000-0x0800ffff       65536
        erase  0x08010000-0x0801ffff       65536
        write  0x00010020-0x00010022           3
        write  0x08000000-0x08000003           4
        write  0x08010000-0x08010007           8
        a erases 3 sectors (196,608 bytes) and writes 3 segments (15 bytes)
        """,
    )
    expect_output(
      "show u.fwu",
      """
        BOARD  FLASH                  SECTORS  SECTOR SIZE  IMAGE OFFSET
        a      0x00000000-0x0001ffff        2        65536  0x00000000
        a      0x08000000-0x0801ffff        2        65536  0x00020000

        BOARD  PROTECTED  BYTES  NAME

        BOARD  SEGMENT                BYTES  PAYLOAD
        a      0x00010020-0x00010022      3        0
        a      0x08000000-0x08000003      4        1
        a      0x08010000-0x08010007      8        2

        PAYLOAD  BYTES  CRC-32
              0      3  042f3a2b
              1      4  c79009e1
              2      8  cd3fbf4b
        """,
    )
  })
}

test "a board with no pieces has nothing to do" with scenarios {
  with_tool(() => {
    expect run_command("build boards -p app 0x100 rev-a -o u") == CommandResult {}
    expect_output(
      "plan u rev-b",
      "rev-b erases 0 sectors (0 bytes) and writes 0 segments (0 bytes)",
    )
  })
}
