// The commands and their options. The comments on the types' cases and fields are the --help.
import cli
import ./numbers
import ./padding { UnitSize }

// Builds one firmware update for several boards, and shows what it would do to each.
pub type Command =
  | build(board_file: cli.File, Build)  // assemble pieces into an update
  | show(update: cli.File)  // check an update, and list its boards, segments and payloads
  | plan(update: cli.File, board: Text, Plan)  // print the sectors that a board has to erase
  | apply(update: cli.File, board: Text, Apply)  // write the flash image that the update leaves
  | export(update: cli.File, board: Text, Export)  // write a board's segments as Intel HEX

pub data Build {
  pieces: List<PieceOption>,   // put FILE at ADDRESS on BOARDS, such as rev-a,rev-b
  hex_files: List<HexOption>,  // put the bytes of an Intel HEX file on BOARDS, at its own addresses
  out: cli.File,               // where to write the update
}

pub data PieceOption { file: cli.File, address: Text, boards: Text }
pub data HexOption { file: cli.File, boards: Text }

// std/cli reads an option with several arguments as a tuple, and not as a record.
pub PieceOption is StandIn {
  fn stand_in(self) -> (cli.File, Text, Text) { (@file, @address, @boards) }

  fn from_stand_in(take words: (cli.File, Text, Text)) -> PieceOption? {
    claim result is some(piece) and (piece.file, piece.address, piece.boards) == old words

    (file, address, boards) = take words
    PieceOption { file, address, boards }
  }
}

pub HexOption is StandIn {
  fn stand_in(self) -> (cli.File, Text) { (@file, @boards) }

  fn from_stand_in(take words: (cli.File, Text)) -> HexOption? {
    claim result is some(hex) and (hex.file, hex.boards) == old words

    (file, boards) = take words
    HexOption { file, boards }
  }
}

pub data Plan {
  boards: cli.File?,  // check the update against this board file too
}

pub data Apply {
  boards: cli.File?,  // check the update against this board file too
  before: cli.File?,  // an image of the flash before the update
  blank: Bool,        // start from blank flash, even where the board has protected areas
  out: cli.File,      // where to write the image
}

pub data Export {
  boards: cli.File?,  // check the update against this board file too
  pad: Pad?,          // fill the rest of each written unit of SIZE bytes with 0xFF
  out: cli.File,      // where to write the HEX file
}

// The word after --pad is parsed as it's read. A bad one is refused by this `where`, and not by
// `read`, since std/cli would word that refusal differently.
pub type Pad = ParsedUnit where it.unit is not none, "has to be a power of two from 1 to 4K"

pub data ParsedUnit { word: Text, unit: UnitSize? }

pub ParsedUnit is Shown, FromText {
  fn text(self) -> Text { @word }

  fn read(word: Str) -> ParsedUnit? {
    claim result is some(parsed)
      and if parsed.unit is some(unit) { numbers.parse_size(word) == unit }

    ParsedUnit { word, unit: padding.parse_unit(word) }
  }
}

pub Command is cli.Cli

pub Build is cli.Cli {
  pieces as "-p --piece FILE ADDRESS BOARDS",
  hex_files as "--hex FILE BOARDS",
  out as "-o --out UPDATE"
}

pub Plan is cli.Cli { boards as "--boards FILE" }

pub Apply is cli.Cli {
  boards as "--boards FILE", before as "-b --before IMAGE", out as "-o --out IMAGE"
}

pub Export is cli.Cli {
  boards as "--boards FILE", pad as "--pad SIZE", out as "-o --out FILE"
}

// ## The files that a command reads

pub fn Build.inputs(self, board_file: cli.File) -> List<cli.File> {
  [board_file] + @pieces.map(piece => piece.file) + @hex_files.map(hex => hex.file)
}

pub fn Apply.inputs(self, update: cli.File) -> List<cli.File> {
  var files: List<cli.File> = [update]
  if @boards is some(file) { files.push(file) }
  if @before is some(file) { files.push(file) }
  files
}

pub fn Export.inputs(self, update: cli.File) -> List<cli.File> {
  if @boards is some(file) { [update, file] } else { [update] }
}
