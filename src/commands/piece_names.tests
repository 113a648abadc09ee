// Which names a --piece may have.
import server/scenarios { CommandResult, run_command, write_file }
import ../main { expect_stop, steps_in, with_tool }
import ../samples { hex_end }

const use_hex = "--piece would flash this as text: use --hex FILE BOARDS for Intel HEX"
const use_raw_binary = "--piece needs a raw binary, and this is named as another format"

const hex_endings: List<Text> = ["hex", "ihex", "ihx"]
const other_endings: List<Text> = ["elf", "axf", "srec", "s19", "s28", "s37", "mot", "fwu"]

const elf_text = "\u{7f}ELF-app"

// Returns the ending in every mixture of small letters and capitals.
fn spellings_of(ending: Str) -> Set<Text> {
  if ending.is_empty() { return Set.of([""]) }
  var spellings = Set<Text>()
  for rest in spellings_of(ending[1..]) {
    spellings.add(ending[..1] + rest)
    spellings.add(ending[..1].upper_ascii() + rest)
  }

  spellings
}

test "a piece that's named as another format is refused before any file is read" with scenarios {
  ending = each(hex_endings + other_endings)
  (contents, advice) = if hex_endings.has(ending) {
    (hex_end, use_hex)
  } else {
    (elf_text, use_raw_binary)
  }

  with_tool(() => {
    for word in spellings_of(ending) {
      // Only the first of these files exists, and it would fit on the board.
      write_file("fw.{word}", contents)
      for name in ["fw.{word}", ".{word}", "gone/fw.bin.{word}"] {
        for earlier in [
          "boards",
          "gone",
          "boards -p gone 0x100 rev-b",
          "gone -p gone 0x100 rev-b",
        ] {
          expect_stop("build {earlier} --piece {name} 0x100 rev-b -o u", 2, "{name}: {advice}")
        }
      }
    }
  })
}

test "a piece with any other name is flashed as it is, whatever it holds" with scenarios {
  ending = each(hex_endings + other_endings)
  contents = each(hex_end, elf_text)

  with_tool(() => {
    for word in spellings_of(ending) {
      for name in [word, "fw{word}", "fw.x{word}", "fw.{word}x", "fw.{word}.bin"] {
        write_file(name, contents)
        expect run_command("build boards -p {name} 0x100 rev-b -o u") == CommandResult {}
        expect steps_in(run_command("plan u rev-b").stdout, "write") == [(0x100, contents.size)]
      }
    }
  })
}
