// Prints a command's output, or saves it to --out.
part of main

fn print(text: Str) {
  claim if succeeds { io.printed() == text }

  io.with_stdout(add => add(text)) catch e {
    fail output_lost("the output is incomplete: {e.unquoted()}")
  }
}

spec fn is_apart(input: Path, out: Path) -> Bool { io.is_same_file(input, out) returned false }

// Stops at the first input that's the same file as `out`, under any name.
fn check_no_overwrite(inputs: [cli.File], out: Path) {
  claim if succeeds {
    every input in inputs { is_apart(input.path(), out) }
  }

  for input in inputs {
    is_same = io.is_same_file(input.path(), out) catch e { fail bad_input(e.unquoted()) }
    if is_same {
      fail bad_input("{input.text()}: --out would overwrite this input")
    }
  }
}

// A file is replaced all at once, so a failure leaves the old one.
fn save(out: Path, bytes: [u8]) {
  claim before io.save_or_print(path, _) { path == out }
  claim if succeeds { io.save_or_print returned _ }
  claim never uses files except [io.save_or_print]

  io.save_or_print(out, add => add(bytes)) catch e { fail output_lost(e.unquoted()) }
}
