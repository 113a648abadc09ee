import ./samples { region, span }

const two_boards = """
  # Lines may come in any order within a board.
  board rev-a
    protect 0x0800_c000 256 calibration  # set at the factory
    sectors 0x08010000 1 x 64K
    sectors 0x08000000 4 x 16K

  board rev-b
    sectors 0 4 x 1024M
  """

test "each line belongs to the board above it" {
  text = each(two_boards, two_boards.replace("\n", "\r\n"), "\u{feff}{two_boards}")
  [a, b] = parse(text) else panic("expected two boards")
  expect a.name == "rev-a"
  expect a.regions == [region(0x0800_0000, 4, 16_384), region(0x0801_0000, 1, 65_536)]
  expect a.protected == [Protected { name: "calibration", span: span(0x0800_c000, 0x0800_c100) }]
  expect b.name == "rev-b" and b.regions == [region(0, 4, 1 << 30)] and b.protected.is_empty()
}

fn problem_in(line: Str) -> LineProblem? {
  _ = parse_line(line) catch problem { return problem }
  none
}

test problem_in {
  "protects 0 1 trim"                => :unknown_line
  "protect 0 1"                      => :unknown_line
  "sectors 0 4 16K"                  => :unknown_line
  "board Rev_2.1-b"                  => none
  "board rév"                        => :bad_name
  "protect 0 1 a/b"                  => :bad_name
  "protect 0 1 c protect 4 1 d"      => :unknown_line
  "board a,b"                        => :bad_name
  "sectors 08000000 1 x 4"           => :bad_address
  "sectors 0 0 x 4"                  => :bad_count
  "sectors 0 1 x 0"                  => :bad_size
  "protect 0 0 trim"                 => :bad_size
  "sectors 1 4 x 1024M"              => :past_last_address
  "sectors 0 0x7fffffffffffffff x 2" => :past_last_address
  "protect 0xffffffff 2 trim"        => :past_last_address
  "protect 0xffffffff 1 trim"        => none
}

fn mistake_in(text: Str) -> Text {
  _ = parse(text) catch mistake { return "{mistake}" }
  "none"
}

test mistake_in {
  "\nsectors 0 1 x 4"                          => "line 2: expected `board NAME` first"
  "board a\nsectors 0 1 x 4\nboard a"          => "line 3: there's already a board named a"
  "board a\nboard b\nsectors 0 1 x 4"          => "line 1: board a: it has no sectors"
  "board a\nsectors 6 1 x 4\nsectors 0 2 x 4"  => "line 1: board a: its sectors overlap at 0x00000006"
  "board a\nsectors 0 1 x 4\nprotect 2 3 trim" =>
    "line 1: board a: trim includes 0x00000004, which isn't in any sector"
}

test "no other kind of line break can hide a protect line" {
  line_break = each("\r", "\r\r", "\u{b}", "\u{c}", "\u{85}", "\u{2028}", "\u{2029}")
  expect problem_in("{each("", "sectors 0 4 x 4 ")}# c{line_break}protect 0 1 c")
    == :break_in_comment
  expect problem_in("sectors 0 4 x 4{line_break}protect 0 1 c") == :unknown_line
}

test "a comment may have any other text, and stray carriage returns at its end" {
  comment = each("", "#", "\t25 °C … Åsa", "protect 1 1 off", "c\r", "c\r \r")
  [a] = parse("board a\nsectors 0 4 x 4 #{comment}\nprotect 0 1 c #{comment}")
    else panic("expected one board")
  expect a.protected == [Protected { name: "c", span: span(0, 1) }]
}

test "a board has all of its protected areas, in the file's order" {
  text = "board a\nprotect 9 2 c\nsectors 0 4 x 4\nprotect 1 9 d\nprotect 1 1 c\nprotect 9 2 c"
  [a] = parse(text) else panic("expected one board")
  expect a.protected.map(area => area.span) == [span(9, 11), span(1, 10), span(1, 2), span(9, 11)]
  expect a.protected.map(area => area.name) == ["c", "d", "c", "c"]
}
