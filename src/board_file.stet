// Reads the text file that describes the boards:
//
//     board rev-a
//       sectors 0x08000000 4 x 16K
//       protect 0x0800c000 256 calibration  # A comment runs to the end of its line.
must only panic explicitly

import ./board { Board, MapMistake, Name, Protected, Region, are_named_apart }
import ./numbers
import ./span { Address, Span }

pub data Mistake { line_number: Int, problem: Problem }

pub type Problem = bad_line(LineProblem) | repeated_board(Name) | bad_map(Name, MapMistake)

pub table LineProblem | message: Str {
  unknown_line        | "expected `board NAME`, `sectors ADDRESS COUNT x SIZE` or `protect ADDRESS SIZE NAME`"
  no_board_yet        | "expected `board NAME` first"
  bad_name            | "a name has to be letters, digits, '-', '_' and '.'"
  bad_address         | "expected an address from 0 to 0xffffffff, such as 0x08000000"
  bad_count           | "expected a count of 1 or more"
  bad_size            | "expected a size of 1 or more, such as 256 or 16K"
  past_last_address   | "this runs past the last address, 0xffffffff"
  break_in_comment    | "this comment has a line break that isn't LF or CR LF"
}

pub Mistake is Shown {
  fn text(self) -> Text {
    match @problem {
      :bad_line(problem) => "line {@line_number}: {problem.message}"
      :repeated_board(name) => "line {@line_number}: there's already a board named {name}"
      :bad_map(name, mistake) => "line {@line_number}: board {name}: {mistake}"
    }
  }
}

type Line = blank | board(Name) | sectors(Region) | protect(Protected)

// A board whose lines are still being read.
data Draft { line_number: Int, regions: List<Region> = [], protected: List<Protected> = [] }

// ## What a file says

// Returns none if the line has a mistake.
fn meaning(line: Str) -> Line? {
  parse_line(line) catch _ { none }
}

spec fn names_in(lines: [Str]) -> [Name] {
  last = lines.last() else return []
  earlier = names_in(lines[..lines.size - 1])
  if meaning(last) is some(:board(name)) { earlier + [name] } else { earlier }
}

// A line belongs to the nearest `board` line above it.
spec fn regions_under(name: Name, lines: [Str]) -> [Region] {
  last = lines.last() else return []
  above = lines[..lines.size - 1]
  if meaning(last) is some(:sectors(region)) and names_in(above).last() == name {
    regions_under(name, above) + [region]
  } else {
    regions_under(name, above)
  }
}

spec fn areas_under(name: Name, lines: [Str]) -> [Protected] {
  last = lines.last() else return []
  above = lines[..lines.size - 1]
  if meaning(last) is some(:protect(area)) and names_in(above).last() == name {
    areas_under(name, above) + [area]
  } else {
    areas_under(name, above)
  }
}

// The boards have all that the lines give them, and nothing else.
pub spec fn describe(lines: [Str], boards: [Board]) -> Bool {
  (every line in lines { meaning(line) is not none })
    and boards.map(board => board.name) == names_in(lines)
    and every board in boards {
      board.protected == areas_under(board.name, lines)
        and is_permutation(board.regions, regions_under(board.name, lines))
    }
}

// ## Reading it

// Returns the boards in the file's order.
pub fn parse(text: Str) -> List<Board> {
  claim if succeeds { describe(text.lines(), result) }
  claim if succeeds { are_named_apart(result) }

  // No `protect` line is lost.
  claim if succeeds {
    every line in text.lines() {
      if meaning(line) is some(:protect(area)) {
        any board in result { board.protected.has(area) }
      }
    }
  }

  lines = text.lines()
  var drafts = Map<Name, Draft>(), current: Name? = none
  for index, line_text in lines {
    invariant every earlier in lines[..index] { meaning(earlier) is not none }
    invariant drafts.keys() == names_in(lines[..index])
    invariant current == names_in(lines[..index]).last()
    invariant every name: Name {
      if drafts.get(name) is some(draft) {
        draft.protected == areas_under(name, lines[..index])
          and draft.regions == regions_under(name, lines[..index])
      } else {
        areas_under(name, lines[..index]) == [] and regions_under(name, lines[..index]) == []
      }
    }

    invariant every earlier in lines[..index] {
      if meaning(earlier) is some(:protect(area)) {
        any _, draft in drafts { draft.protected.has(area) }
      }
    }

    line_number = index + 1
    line = parse_line(line_text) catch problem {
      fail Mistake { line_number, problem: :bad_line(problem) }
    }

    if line is :blank { continue }
    if line is :board(name) {
      if drafts.has(name) { fail Mistake { line_number, problem: :repeated_board(name) } }
      drafts[name] = Draft { line_number }
      current = name
      continue
    }

    name = current else fail Mistake { line_number, problem: :bad_line(:no_board_yet) }
    edit draft = drafts.get(name) else panic("the current board has a draft")
    if line is :sectors(region) { draft.regions.push(region) }
    if line is :protect(area) { draft.protected.push(area) }
  }

  finish_all(drafts)
}

fn finish_all(drafts: Map<Name, Draft>) -> List<Board> {
  claim if succeeds {
    result.size == drafts.size and every i, board in result {
      board.name == drafts.keys()[i]
        and drafts.get(board.name) is some(draft)
        and board.protected == draft.protected
        and is_permutation(board.regions, draft.regions)
    }
  }

  claim if succeeds {
    every _, draft in drafts {
      any board in result { board.protected == draft.protected }
    }
  }

  drafts.map((name, draft) => draft.finish(name))
}

fn Draft.finish(self, name: Name) -> Board {
  claim if succeeds {
    result.name == name
      and result.protected == @protected
      and is_permutation(result.regions, @regions)
  }

  Board.new(name, @regions.sorted_by(region => region.span.start), @protected) catch mistake {
    fail Mistake { line_number: @line_number, problem: :bad_map(name, mistake) }
  }
}

// ## One line

spec fn spell(words: [Str], line: Line) -> Bool {
  match line {
    :blank => words == []
    :board(name) => words == ["board", name]
    :sectors(region) => words is ["sectors", start, count, "x", size]
      and numbers.parse_address(start) == region.span.start
      and numbers.parse_size(size) == region.sector_size
      and numbers.parse_number(count) is some(sectors)
      and region.span.end == region.span.start + sectors * region.sector_size
    :protect(area) => words is ["protect", start, size, name]
      and numbers.parse_address(start) == area.span.start
      and numbers.parse_size(size) == area.span.end - area.span.start
      and name == area.name
  }
}

fn parse_line(line: Str) -> Line {
  claim if succeeds { spell(words_in(line), result) }

  // Nothing that follows a carriage return is skipped as part of a comment.
  claim if succeeds and line.cut('#').1 is some(comment) {
    every j, byte in comment {
      every i in 0..j { comment[i] != '\r' or byte.is_space() }
    }
  }

  if line.cut('#').1 is some(comment) and may_hide_a_line(comment) {
    fail LineProblem.break_in_comment
  }

  match words_in(line) {
    [] => :blank
    ["board", name] => :board(read_name(name))
    ["sectors", start, count, "x", size] =>
      :sectors(region_of(read_address(start), read_count(count), read_size(size)))
    ["protect", start, size, name] => {
      span = span_of(read_address(start), read_size(size))
      :protect(Protected { name: read_name(name), span })
    }
    else => fail LineProblem.unknown_line
  }
}

// Leaves out the comment.
fn words_in(line: Str) -> List<Str> {
  claim result == line.cut('#').0.word_list()

  line.cut('#').0.words().list()
}

// An editor or a terminal may start a new line at any of these. What follows one in a comment could
// be meant as a line or as more comment, and a wrong guess would leave calibration unprotected.
const other_line_breaks: List<Text> = ["\r", "\u{b}", "\u{c}", "\u{85}", "\u{2028}", "\u{2029}"]

fn may_hide_a_line(comment: Str) -> Bool {
  other_line_breaks.any(line_break => comment.trim_end().contains(line_break))
}

fn region_of(start: Address, count: Int, sector_size: Int) -> Region {
  require sector_size > 0

  size = count.checked_mul(sector_size) else fail LineProblem.past_last_address
  Region { span: span_of(start, size), sector_size }
}

fn span_of(start: Address, size: Int) -> Span {
  Span.sized(start, size) else fail LineProblem.past_last_address
}

fn read_name(word: Str) -> Name { Name.of(word) else fail LineProblem.bad_name }

fn read_address(word: Str) -> Address {
  numbers.parse_address(word) else fail LineProblem.bad_address
}

fn read_count(word: Str) -> Int {
  if numbers.parse_number(word) is some(count) and count > 0 { return count }
  fail LineProblem.bad_count
}

fn read_size(word: Str) -> Int {
  if numbers.parse_size(word) is some(size) and size > 0 { return size }
  fail LineProblem.bad_size
}
