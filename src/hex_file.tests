import ./samples { data_at, hex_end, hex_line, segment_at, type_02, type_04 }

fn parse_all(lines: [Str]) -> List<Segment> { parse(lines.join("")) }

test "the base starts at 0, and each type 02 or 04 record replaces it" {
  expect parse_all([
    data_at(5, "a"),
    type_04(0x0800),
    data_at(5, "b"),
    type_04(0),
    type_02(0x1234),
    data_at(5, "c"),
    type_02(0),
    type_04(2),
    data_at(5, "d"),
    hex_end,
  ])
    == [
      segment_at(5, "a"),
      segment_at(0x12345, "c"),
      segment_at(0x20005, "d"),
      segment_at(0x0800_0005, "b"),
    ]
}

test "data is refused while the other kind of base isn't 0, even if its own is" {
  own: u16 = each(0, 1)
  bases = each(
    type_02(1) + type_04(0x0800) + type_04(own),
    type_04(1) + type_02(0x0800) + type_02(own),
    type_02(0) + type_02(1) + type_04(own),
    type_02(1) + type_04(1) + type_02(own),
  )

  expect parse_all([bases, data_at(0, "a"), hex_end]) fails :bad_line(4, :mixed_bases)
  expect parse_all([bases, data_at(0xffff, "ab"), hex_end]) fails :bad_line(4, :mixed_bases)

  // The bases may be mixed where no byte goes by them.
  expect parse_all([data_at(0, "a"), bases, data_at(0, ""), hex_end]) == [segment_at(0, "a")]
}

test "start addresses, empty data records and other records' offsets change nothing" {
  expect parse_all([
    hex_line(4, 0xffff, [0, 1]),
    hex_line(each(3, 5), 7, "WXYZ"),
    data_at(9, ""),
    data_at(0, "a"),
    hex_line(1, 0x1234, ""),
  ]) == [segment_at(0x10000, "a")]
}

test "lines end in LF or CR LF, the last needn't, and empty ones are skipped" {
  text = "\n{data_at(0, "a")}\n\n:00000001FF{each("", "\n", "\n\n\n")}"
  expect parse(text.replace("\n", each("\n", "\r\n"))) == [segment_at(0, "a")]
}

test "records may come in any order, and may repeat a byte" {
  expect parse_all([
    data_at(6, "x"),
    data_at(2, "cde"),
    data_at(0, "abc"),
    data_at(3, "d"),
    hex_end,
  ]) == [segment_at(0, "abcde"), segment_at(6, "x")]
}

test "bytes run on past offset 0xffff, except under a type 02 base" {
  expect parse_all([data_at(0xffff, "ab"), hex_end]) == [segment_at(0xffff, "ab")]
  expect parse_all([type_02(1), type_02(0), type_04(1), data_at(0xffff, "ab"), hex_end])
    == [segment_at(0x1ffff, "ab")]
  expect parse_all([type_02(0xffff), data_at(0xfffe, "ab"), hex_end])
    == [segment_at(0x10ffee, "ab")]
  expect parse_all([
    type_04(0),
    type_02(each(0, 1)),
    data_at(0xffff, "ab"),
    hex_end,
  ]) fails :bad_line(3, :past_last_offset)
}

test "no byte is past the last address" {
  expect parse_all([type_04(0xffff), data_at(0xfffe, "ab"), hex_end])
    == [segment_at(0xffff_fffe, "ab")]
  expect parse_all([type_04(0xffff), data_at(0xffff, "ab"), hex_end]) fails :bad_line(
    2,
    :past_last_address,
  )
}

test "only empty lines come after the end record" {
  expect parse_all([
    data_at(0, "a"),
    hex_end,
    "\n",
    each(hex_end, ":0000000000", " ", "\u{1a}", "\r"),
  ]) fails :bad_line(4, :after_end)
}

test "the first bad line is reported, before any other mistake" {
  expect parse_all([
    data_at(0, "a"),
    data_at(0, "b"),
    "\r\n",
    each(" \n", "#\n", "\r\r\n"),
    "x",
  ]) fails :bad_line(4, :bad_record(:not_a_record))
  expect parse("\u{feff}{data_at(0, "a")}{hex_end}") fails :bad_line(1, _)
  expect parse([':', 0xff, 0xfe]) fails :bad_line(1, _)
}

test "a file needs an end record, and some data" {
  expect parse(each("", "\n", ":0100000041BE\n")) fails :no_end
  expect parse_all([each("", ":0000000000\n", ":020000040800F2\n"), hex_end]) fails :no_data
}

test "records that disagree are refused, whatever bases they're under" {
  expect parse_all([
    data_at(0x20, "abc"),
    data_at(0, "x"),
    type_02(2),
    data_at(1, "bX"),
    hex_end,
  ]) fails :conflict(0x22)
}

test "a file that's cut short anywhere before its last line ending is refused" {
  text = "{type_04(1)}{data_at(0, "ab")}{data_at(2, "")}{data_at(2, "c")}:00000001FF"
  expect parse(text) == [segment_at(0x10000, "abc")]
  expect parse(text.bytes[..each(0..text.size)]) fails _
}
