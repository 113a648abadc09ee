import unicode

type Width = Int where 1 <= it <= 12
data Row { widths: [Width; 3] }

test "a table is laid out as the library's is" (rows: List<Row>, alignments: [Align; 3]) {
  cells = rows.map(row => row.widths.map(width => "x".repeat(width)))
  var text = "above\n"
  add_table(edit text, alignments, add_row => for row in cells { add_row(row) })

  library_alignments =
    alignments.map(each => if each is :left { unicode.Align.left } else { unicode.Align.right })
  expect text == "above\n" + unicode.format_table(cells, library_alignments)
}
