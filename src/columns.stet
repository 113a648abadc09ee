// Lines up a table's columns without holding its rows, since there can be many millions of them.

pub type Align = left | right

// Adds a line for each row, with two spaces between columns and none at the end. `each_row` is
// called twice, to measure the rows and then to write them. A row has a cell for each alignment,
// and the cells have to be printable ASCII.
pub fn add_table(edit text: Text, alignments: [Align], each_row: fn(fn([Text]))) {
  var widths = List.filled(alignments.size, 0)
  each_row(cells => for i, cell in cells { widths[i] = max(widths[i], cell.size) })
  each_row(cells => {
    for i, cell in cells {
      padding = widths[i] - cell.size
      if alignments[i] is :right { add_spaces(edit text, padding) }
      text.add(cell)
      if i == cells.size - 1 { break }
      add_spaces(edit text, if alignments[i] is :left { padding + 2 } else { 2 })
    }

    text.push('\n')
  })
}

fn add_spaces(edit text: Text, count: Int) {
  for _ in 0..count { text.push(' ') }
}
