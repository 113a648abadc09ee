// How `build` takes Intel HEX, by --hex.
import server/scenarios { CommandResult, read_file_bytes, run_command, write_file }
import ../main { expect_output, expect_stop, steps_in, two_banks, with_hex_update, with_tool }
import ../samples { data_at, hex_end, segment_at }
import ../update_file

// Has a data record for each of these offsets and texts.
fn write_hex(name: Str, records: [(Int, Str)]) {
  write_file(name, records.map(((offset, text)) => data_at(offset, text)).join("") + hex_end)
}

test "each run of a HEX file is a piece, and its gaps aren't erased" with scenarios {
  with_hex_update(() => {
    expect_output(
      "plan u.fwu a",
      """
        erase  0x0800ffc0-0x0800ffcf          16
        erase  0x0800fff0-0x0800ffff          16
        erase  0x08010000-0x0801000f          16
        write  0x0800ffc0-0x0800ffc3           4
        write  0x0800fff8-0x08010005          14
        write  0x08010004-0x08010007           4
        keep   0x0800ffd4-0x0800ffd7           4  calibration
        a erases 3 sectors (48 bytes) and writes 3 segments (22 bytes)
        """,
    )
  })
}

test "a mistake in a HEX file stops the build, and names the file" with scenarios {
  with_hex_update(() => {
    boot = ":020000040800F2\n:04FFC000424F4F5409\n"
    (text, message) = each(
      (
        "{boot}{hex_end}:020000040801F1\n:040000004D41494ED7\n{hex_end}",
        "line 4: this comes after the end record, so two files may have been joined",
      ),
      (
        ":020000040800F2\n:04FFC000434F4F5409\n{hex_end}",
        "line 2: the record doesn't match its checksum",
      ),
      ("{boot}", "it has no end record, so it may have been cut short"),
      ("{hex_end}", "it has no data"),
      ("{boot}{data_at(0xffc1, "OX")}{hex_end}", "records disagree about the byte at 0x0800ffc2"),
    )

    write_file("bad.hex", text)
    expect_stop("build boards.txt --hex fw.hex b --hex bad.hex a -o u", 2, "bad.hex: {message}")
  })
}

test "a HEX file that mixes two kinds of base is refused" with scenarios {
  with_tool(() => {
    (records, line_number) = each(
      (":020000021000EC\n:020000040800F2\n:0400000041424344F2\n", 3),
      (":020000040800F2\n:0400000041424344F2\n:020000020000FC\n:00001000F0\n:02001000454663\n", 5),
    )

    write_file("boards.txt", two_banks)
    write_file("mixed.hex", "{records}{hex_end}")
    expect_stop(
      "build boards.txt --hex mixed.hex a -o u",
      2,
      "mixed.hex: line {line_number}: two kinds of base are mixed, types 02 and 04, where tools differ",
    )
  })
}

test "a HEX file may use both kinds of base, if it sets the other back to 0" with scenarios {
  with_tool(() => {
    write_file("boards.txt", two_banks)
    write_file(
      "reset.hex",
      """
        :020000021000EC
        :030020004C4F57EB
        :020000040800F2
        :020000020000FC
        :020000040800F2
        :0400000048494748DC
        :00000001FF
        """,
    )

    expect run_command("build boards.txt --out u.fwu --hex reset.hex a") == CommandResult {}
    file = read_file_bytes("u.fwu") else panic("the update was saved")
    expect update_file.decode(file).update.targets[0].segments
      == [segment_at(0x1_0020, "LOW"), segment_at(0x0800_0000, "HIGH")]
  })
}

test "the rules for pieces apply to a HEX file" with scenarios {
  with_hex_update(() => {
    write_file(
      "seg.hex",
      ":020000021234B6\n:0200000041427B\n:01002000439C\n:0400000312340000B3\n{hex_end}",
    )
    expect_stop(
      "build boards.txt --hex seg.hex c -o u",
      1,
      "refused: board c: erasing sector 0x00012360-0x0001236f would destroy serial at 0x0001236f-0x0001236f (see seg.hex)",
    )
    expect_stop(
      "build boards.txt --hex seg.hex a -o u",
      1,
      "refused: board a: 0x00012340 isn't in any sector (see seg.hex)",
    )
    expect_stop(
      "build boards.txt --hex fw.hex a -p tag.bin 0x08010003 a -o u",
      1,
      "refused: board a: pieces disagree about the byte at 0x08010003 (see tag.bin, fw.hex)",
    )
    expect_stop(
      "build boards.txt --hex fw.hex a,d -o u",
      2,
      "fw.hex: no board is named \"d\": the boards are a, b, c",
    )
    expect_stop("build boards.txt --hex gone a -o u", 2, "gone: no such file or folder")
    expect_stop("build boards.txt -o u", 2, "--piece or --hex is needed (see --help)")
  })
}

test "a refusal names a HEX file once, and only if it's involved" with scenarios {
  with_tool(() => {
    write_hex("two", [(0x104, "a"), (0x106, "p")])
    write_hex("around", [(0x103, "x"), (0x108, "x")])
    expect_stop(
      "build boards --hex two rev-a --hex around rev-a --hex two rev-a -p app 0x104 rev-a -p app 0x104 rev-a -o u",
      1,
      "refused: board rev-a: erasing sector 0x00000104-0x00000107 would destroy trim at 0x00000107-0x00000107 (see app, app, two)",
    )
  })
}

test "segments at one address have --piece before --hex, and share payloads" with scenarios {
  with_tool(() => {
    write_hex("long", [(0x100, "apple"), (0x10a, "app")])
    write_hex("short", [(0x100, "ap")])
    write_file("a", "a")
    expect run_command(
      "build boards --hex long rev-b -p app 0x100 rev-b --hex short rev-b -p a 0x100 rev-b -o u"
    ) == CommandResult {}
    expect steps_in(run_command("plan u rev-b").stdout, "write")
      == [(0x100, 3), (0x100, 1), (0x100, 5), (0x100, 2), (0x10a, 3)]

    file = read_file_bytes("u") else panic("the update was saved")
    expect update_file.decode(file).tables.payloads.size == 4
  })
}
