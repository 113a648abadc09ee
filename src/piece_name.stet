// A --piece is flashed as it is, so one that's named as another format is most likely a mistake.
// Only the name counts, so that such a file can still be flashed on purpose, as app.elf.bin.

pub table WrongFormat | message: Str {
  intel_hex           | "--piece would flash this as text: use --hex FILE BOARDS for Intel HEX"
  other               | "--piece needs a raw binary, and this is named as another format"
}

pub spec fn is_raw(name: Str) -> Bool {
  endings = [
    ".hex", ".ihex", ".ihx", ".elf", ".axf", ".srec", ".s19", ".s28", ".s37", ".mot", ".fwu",
  ]
  every ending in endings { not name.ends_with_no_case_ascii(ending) }
}

pub fn check(name: Str) {
  claim if succeeds { is_raw(name) }

  if ends_with_any(name, [".hex", ".ihex", ".ihx"]) { fail WrongFormat.intel_hex }
  if ends_with_any(name, [".elf", ".axf", ".srec", ".s19", ".s28", ".s37", ".mot", ".fwu"]) {
    fail WrongFormat.other
  }
}

fn ends_with_any(name: Str, endings: [Str]) -> Bool {
  endings.any(ending => name.ends_with_no_case_ascii(ending))
}
