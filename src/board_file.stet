// Reads the text file that describes the boards:
//
//     board rev-a
//       sectors 0x08000000 4 x 16K
//       protect 0x0800c000 256 calibration  # A comment runs to the end of its line.
must only panic explicitly

import ./board { Board, MapMistake, Name, Protected, Region }
import ./numbers
import ./span { Address, Span }

pub data Mistake { line_number: Int, problem: Problem }

pub type Problem = bad_line(LineProblem) | repeated_board(Name) | bad_map(Name, MapMistake)

pub table LineProblem | message: Str {
  unknown_line        | "expected `board NAME`, `sectors ADDRESS COUNT x SIZE` or `protect ADDRESS SIZE NAME`"
  no_board_yet        | "expected `board NAME` first"
  bad_name            | "a name has to be letters, digits, '-', '_' and '.'"
  bad_address         | "expected an address from 0 to 0xffffffff, such as 0x08000000"
  bad_count           | "expected a count of 1 or more"
  bad_size            | "expected a size of 1 or more, such as 256 or 16K"
  past_last_address   | "this runs past the last address, 0xffffffff"
  break_in_comment    | "this comment has a line break that isn't LF or CR LF"
}

pub Mistake is Shown {
  fn text(self) -> Text {
    match @problem {
      :bad_line(problem) => "line {@line_number}: {problem.message}"
      :repeated_board(name) => "line {@line_number}: there's already a board named {name}"
      :bad_map(name, mistake) => "line {@line_number}: board {name}: {mistake}"
    }
  }
}

type Line = blank | board(Name) | sectors(Region) | protect(Protected)

// A board whose lines are still being read.
data Draft { line_number: Int, regions: List<Region> = [], protected: List<Protected> = [] }

// Returns the boards in the file's order. No two have the same name.
pub fn parse(text: Str) -> List<Board> {
  var drafts = Map<Name, Draft>(), current: Name? = none
  for index, line_text in text.trim_prefix("\u{feff}").lines() {
    line_number = index + 1
    line = parse_line(line_text) catch problem {
      fail Mistake { line_number, problem: :bad_line(problem) }
    }

    if line is :blank { continue }
    if line is :board(name) {
      if drafts.has(name) { fail Mistake { line_number, problem: :repeated_board(name) } }
      drafts[name] = Draft { line_number }
      current = name
      continue
    }

    name = current else fail Mistake { line_number, problem: :bad_line(:no_board_yet) }
    edit draft = drafts.get(name) else panic("the current board has a draft")
    if line is :sectors(region) { draft.regions.push(region) }
    if line is :protect(area) { draft.protected.push(area) }
  }

  drafts.map((name, draft) => draft.finish(name))
}

fn Draft.finish(self, name: Name) -> Board {
  Board.new(name, @regions.sorted_by(region => region.span.start), @protected) catch mistake {
    fail Mistake { line_number: @line_number, problem: :bad_map(name, mistake) }
  }
}

fn parse_line(line: Str) -> Line {
  (code, comment) = line.cut('#')
  if comment is some(text) and may_hide_a_line(text) { fail LineProblem.break_in_comment }

  match code.words().list() {
    [] => :blank
    ["board", name] => :board(read_name(name))
    ["sectors", start, count, "x", size] =>
      :sectors(region_of(read_address(start), read_count(count), read_size(size)))
    ["protect", start, size, name] => {
      span = span_of(read_address(start), read_size(size))
      :protect(Protected { name: read_name(name), span })
    }
    else => fail LineProblem.unknown_line
  }
}

// An editor or a terminal may start a new line at any of these. What follows one in a comment could
// be meant as a line or as more comment, and a wrong guess would leave calibration unprotected.
const other_line_breaks: List<Text> = ["\r", "\u{b}", "\u{c}", "\u{85}", "\u{2028}", "\u{2029}"]

fn may_hide_a_line(comment: Str) -> Bool {
  other_line_breaks.any(line_break => comment.trim_end().contains(line_break))
}

fn region_of(start: Address, count: Int, sector_size: Int) -> Region {
  require sector_size > 0

  size = count.checked_mul(sector_size) else fail LineProblem.past_last_address
  Region { span: span_of(start, size), sector_size }
}

fn span_of(start: Address, size: Int) -> Span {
  Span.sized(start, size) else fail LineProblem.past_last_address
}

fn read_name(word: Str) -> Name { Name.of(word) else fail LineProblem.bad_name }

fn read_address(word: Str) -> Address {
  numbers.parse_address(word) else fail LineProblem.bad_address
}

fn read_count(word: Str) -> Int {
  if numbers.parse_number(word) is some(count) and count > 0 { return count }
  fail LineProblem.bad_count
}

fn read_size(word: Str) -> Int {
  if numbers.parse_size(word) is some(size) and size > 0 { return size }
  fail LineProblem.bad_size
}
