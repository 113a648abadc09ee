// The Intel HEX that `export` writes.
import server/scenarios { CommandResult, read_file, run_command, write_file }
import ../main {
  banked_a, banked_others, expect_output, expect_stop, with_hex_update, with_old_update, with_tool,
}
import ../samples { hex_end }

test "export writes each byte once, and a refusal leaves that file" with scenarios {
  with_hex_update(() => {
    exported = """
      :020000040800F2
      :04FFC0000010FFFF2F
      :08FFF8004142434445464748DD
      :020000040801F1
      :08000000494A4B4C4D4E6F7054
      :00000001FF

      """

    expect run_command("export u.fwu a --out a.hex {each("", "--boards boards.txt")}")
      == CommandResult {}
    expect read_file("a.hex") == exported

    write_file("today.txt", "{banked_a}protect 0x0801000f 1 trim\n{banked_others}")
    expect_stop(
      "export u.fwu a --boards today.txt --out a.hex",
      1,
      "refused: board a: erasing sector 0x08010000-0x0801000f would destroy trim at 0x0801000f-0x0801000f (see today.txt)",
    )
    expect read_file("a.hex") == exported

    expect run_command("export u.fwu c --out c.hex") == CommandResult {}
    expect read_file("c.hex") == hex_end
  })
}

test "export stops for a mistake as apply does" with scenarios {
  with_old_update(() => {
    expect_stop(
      "export old.fwu c -o image",
      2,
      "old.fwu: no board is named \"c\": the boards are a, b",
    )
    expect_stop("export old.fwu a -o gone/image", 3, "gone/image: no such file or folder")
    for options in ["", "-o image --blank", "-o image --before app.bin"] {
      expect run_command("export old.fwu a {options}").exit_code == 2
        and read_file("image") == "old"
    }
  })
}

// ## Padding

fn with_unaligned_update(scene: fn()) {
  with_tool(() => {
    sectors = "sectors 0x0800ff00 4 x 256\n"
    write_file("boards.txt", "board a\n{sectors}board b\n{sectors}")
    write_file("boot.bin", "BOOT!")
    write_file("tag.bin", "v2")
    write_file("app.bin", "MAIN")
    expect run_command(
      "build boards.txt --out u.fwu --piece boot.bin 0x0800ffe3 a --piece tag.bin 0x0800fff9 a --piece app.bin 0x0800fffd a"
    ) == CommandResult {}
    scene()
  })
}

test "--pad writes whole units, which read back with the same sectors to erase" with scenarios {
  with_unaligned_update(() => {
    expect run_command("export u.fwu a --pad 8 --out eight.hex") == CommandResult {}
    expect read_file("eight.hex") == """
      :020000040800F2
      :08FFE000FFFFFF424F4F5421C7
      :08FFF800FF7632FFFF4D414985
      :020000040801F1
      :080000004EFFFFFFFFFFFFFFB1
      :00000001FF

      """

    expect run_command("export u.fwu a --pad 0x20 --boards boards.txt --out wide.hex")
      == CommandResult {}
    expect read_file("wide.hex") == """
      :020000040800F2
      :10FFE000FFFFFF424F4F5421FFFFFFFFFFFFFFFFC7
      :10FFF000FFFFFFFFFFFFFFFFFF7632FFFF4D41498D
      :020000040801F1
      :100000004EFFFFFFFFFFFFFFFFFFFFFFFFFFFFFFB1
      :10001000FFFFFFFFFFFFFFFFFFFFFFFFFFFFFFFFF0
      :00000001FF

      """

    expect run_command("build boards.txt --out v.fwu --hex eight.hex a --hex wide.hex b")
      == CommandResult {}
    expect_output(
      "plan v.fwu a",
      """
        erase  0x0800ff00-0x0800ffff         256
        erase  0x08010000-0x080100ff         256
        write  0x0800ffe0-0x0800ffe7           8
        write  0x0800fff8-0x08010007          16
        a erases 2 sectors (512 bytes) and writes 2 segments (24 bytes)
        """,
    )
    expect_output(
      "plan v.fwu b",
      """
        erase  0x0800ff00-0x0800ffff         256
        erase  0x08010000-0x080100ff         256
        write  0x0800ffe0-0x0801001f          64
        b erases 2 sectors (512 bytes) and writes 1 segment (64 bytes)
        """,
    )
  })
}

test "--pad 1 adds nothing, and no size does on a board with nothing to write" with scenarios {
  with_unaligned_update(() => {
    expect run_command("export u.fwu a -o plain") == CommandResult {}
    expect run_command("export u.fwu a --pad 1 -o one") == CommandResult {}
    expect read_file("one") == read_file("plain")

    size = each("1", "2", "1K", "0x2K", "4K", "4_096")
    expect run_command("export u.fwu b --pad {size} -o b.hex") == CommandResult {}
    expect read_file("b.hex") == hex_end
  })
}

test "a bad --pad is a mistake, even if the update would be refused" with scenarios {
  with_unaligned_update(() => {
    for size in [" 12", " 0", " 3K", " 8K", " 1M", " 08", " 4k", " -8", "=-x", " page", "="] {
      for file in ["u.fwu", "app.bin"] {
        expect_stop(
          "export {file} a --pad{size} --out u",
          2,
          "--pad: has to be a power of two from 1 to 4K (see --help)",
        )
        expect read_file("u") == "old"
      }
    }

    // As after any option, a separate word that looks like an option isn't taken for the value.
    forgotten = run_command("export u.fwu a --pad {each("", "-x")} --out u")
    expect forgotten.exit_code == 2 and forgotten.stderr.contains("--pad needs a value")
  })
}

test "only export takes --pad, and only once" with scenarios {
  with_unaligned_update(() => {
    command = each(
      "export u.fwu a --pad 8 -o u",
      "build boards.txt -p app.bin 0x0800ff00 a -o u",
      "show u.fwu",
      "plan u.fwu a",
      "apply u.fwu a -o u",
    )
    answer = run_command("{command} --pad 8")
    expect answer.exit_code == 2 and answer.stdout == "" and answer.stderr.contains("--pad")
    expect read_file("u") == "old"
  })
}

test "padding outside the plan is refused, after the check against --boards" with scenarios {
  with_old_update(() => {
    // The calibration, and then the serial number, is in the unit's last sector.
    for arguments in ["a", "b --boards today.txt"] {
      expect_stop(
        "export old.fwu {arguments} --pad 64 -o image",
        1,
        "refused: board {arguments[..1]}: padding to 64 bytes would write 0x00001020, which isn't in a sector that the update erases",
      )
    }

    expect run_command("export old.fwu a --boards today.txt --pad 64 -o image")
      == run_command("plan old.fwu a --boards today.txt")
    expect run_command("export old.fwu a --pad 32 -o image") == CommandResult {}
  })
}
