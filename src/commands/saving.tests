// --out never replaces an input, and is saved whole or not at all.
import server/scenarios {
  CommandResult, check_all_or_nothing, read_file_bytes, run_command, write_file,
}
import ../main { build_both, expect_stop, with_hex_update, with_old_update, with_tool }

test "build doesn't overwrite an input" with scenarios {
  with_tool(() => {
    input = each("boards", "app")
    expect_stop(
      "build boards -p app 0x100 rev-a -o ./{input}",
      2,
      "{input}: --out would overwrite this input",
    )
  })
}

test "build doesn't overwrite a HEX file" with scenarios {
  with_hex_update(() => {
    expect_stop(
      "build boards.txt --hex fw.hex a -o ./fw.hex",
      2,
      "fw.hex: --out would overwrite this input",
    )
  })
}

test "apply doesn't overwrite an input" with scenarios {
  with_tool(() => {
    input = each("u", "boot")
    expect_stop(
      "apply u rev-a --before boot -o {input}",
      2,
      "{input}: --out would overwrite this input",
    )
  })
}

test "apply doesn't overwrite the --boards file" with scenarios {
  with_old_update(() => {
    expect_stop(
      "apply old.fwu b --boards today.txt --blank --out {each("today.txt", "./today.txt")}",
      2,
      "today.txt: --out would overwrite this input",
    )
  })
}

test "export doesn't overwrite an input" with scenarios {
  with_old_update(() => {
    input = each("old.fwu", "today.txt")
    expect_stop(
      "export old.fwu b --boards today.txt -o ./{input}",
      2,
      "{input}: --out would overwrite this input",
    )
  })
}

// ## Saves that fail

test "an update that can't be saved is reported" with scenarios {
  with_tool(() => {
    expect_stop("build boards -p app 0x100 rev-a -o gone/u", 3, "gone/u: no such file or folder")
  })
}

test "whatever fails, the update is the old one or the new one" with scenarios {
  with_tool(() => check_all_or_nothing(build_both))
}

test "whatever fails, the image is the old one or the new one" with scenarios {
  with_tool(() => {
    expect run_command(build_both) == CommandResult {}
    check_all_or_nothing("apply u rev-a --blank -o empty")
  })
}

test "whatever fails, the exported file is the old one or the new one" with scenarios {
  with_old_update(() => check_all_or_nothing("export old.fwu a -o image"))
}

// The last step syncs the folder, once the new file has its name. See rule 7 in NOTES.md.
test "a failing disk leaves the old update, unless only the last sync fails" with scenarios {
  with_tool(() => {
    expect run_command(build_both) == CommandResult {}
    new_update = read_file_bytes("u") else panic("the update was saved")
    write_file("u", "old")

    // A save goes on if it can't give the new file the old one's permissions.
    (set_permissions, last_sync, after_the_end) = (1, 5, 6)
    step = each(0..=after_the_end)
    scenarios.main_host().edit_disk((edit disk) => disk.failing_changes = [step])
    is_saved = step == set_permissions or step == after_the_end
    expect run_command(build_both).exit_code == if is_saved { 0 } else { 3 }
    expect read_file_bytes("u")
      == if is_saved or step == last_sync { new_update } else { copy "old".bytes }
  })
}
