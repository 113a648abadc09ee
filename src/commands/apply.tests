// The image that `apply` writes, and what it starts from.
import server/scenarios { CommandResult, read_file_bytes, run_command, write_file }
import ../main { build_both, expect_stop, picture_of, with_old_update, with_tool }

test "apply starts from blank flash, or from the image that it's given" with scenarios {
  with_tool(() => {
    expect run_command(build_both) == CommandResult {}
    expect run_command("apply u rev-b -o image") == CommandResult {}
    expect picture_of("image") == "__________app___BOOT"

    write_file("dump", "0123456789abcdef")
    expect run_command("apply u rev-a --before dump -o image") == CommandResult {}
    expect picture_of("image") == "BOOT4567__app___"
  })
}

test "an earlier image has to be the size of the board's flash" with scenarios {
  with_tool(() => {
    expect run_command(build_both) == CommandResult {}
    write_file("dump", "x".repeat(each(0, 15, 17)))
    expect_stop(
      "apply u rev-a --before dump -o image",
      2,
      "dump: an image of rev-a has to be 16 bytes",
    )
    expect read_file_bytes("image") is none
  })
}

test "an earlier image that's missing, or is given twice, isn't guessed at" with scenarios {
  with_tool(() => {
    expect run_command(build_both) == CommandResult {}
    expect_stop("apply u rev-a --before dump -o image", 2, "dump: no such file or folder")

    write_file("dump", "0123456789abcdef")
    expect run_command("apply u rev-a --before boot --before dump -o image").exit_code == 2
    expect read_file_bytes("image") is none
  })
}

// ## Blank flash

test "a protected area in either map needs --before or --blank" with scenarios {
  with_old_update(() => {
    write_file("bare.txt", "board a\nsectors 0x1000 4 x 16")
    calibration = "board a has calibration at 0x00001030-0x00001033"
    (arguments, area) = each(
      ("a", calibration),
      ("a --boards bare.txt", calibration),
      ("b --boards today.txt", "board b has serial at 0x00001020-0x00001027"),
    )

    expect_stop(
      "apply old.fwu {arguments} --out image",
      2,
      "{area}: give --before IMAGE to keep it, or --blank to start from blank flash",
    )
  })
}

test "--blank works on any board, and one with no protected area doesn't need it" with scenarios {
  with_old_update(() => {
    arguments =
      each("a --blank", "b --blank", "b --boards today.txt --blank", "b", "b --boards old.txt")
    expect run_command("apply old.fwu {arguments} --out image") == CommandResult {}
    expect picture_of("image") == "_".repeat(14) + "ABCD" + "_".repeat(46)
  })
}

test "--before with --blank is a mistake, even if the update would be refused" with scenarios {
  with_old_update(() => {
    write_file("dump", "x".repeat(64))
    arguments = each("old.fwu a", "old.fwu b", "old.fwu a --boards today.txt", "empty a")
    expect_stop(
      "apply {arguments} --before dump --blank -o image",
      2,
      "--before and --blank can't both be given",
    )
  })
}
