fn record(kind: Kind, offset: u16, bytes: [u8]) -> Record { Record { kind, offset, bytes } }

test "each type of record is read, in either letter case" {
  expect parse(each(":04FFC0000010FFFF2F", ":04ffc0000010ffff2f", ":04FfC0000010fFFf2f"))
    == record(:data, 0xffc0, [0, 0x10, 0xff, 0xff])
  expect parse(":0000000000") == record(:data, 0, [])
  expect parse(":00000001FF") == record(:end, 0, [])
  expect parse(":020000021234B6") == record(:segment_base, 0, [0x12, 0x34])
  expect parse(":0400000312340000B3") == record(:segment_start, 0, [0x12, 0x34, 0, 0])
  expect parse(":020000040800F2") == record(:linear_base, 0, [8, 0])
  expect parse(":040000050800FFF9F7") == record(:linear_start, 0, [8, 0, 0xff, 0xf9])
}

test "a data record may have 255 bytes" {
  expect parse(":FF000000{"01".repeat(255)}02") == record(:data, 0, List.filled(255, u8(1)))
}

test "a line has nothing but its record" {
  line = each("", "00000001FF", " :00000001FF", ":00000001FF ", ":00000001FF\r", ":00000001F")
  expect parse(line) fails :not_a_record
  expect parse(each(":0000000GFF", ":+0000001FF", "::00000001FF")) fails :not_a_record
}

test "the count has to be that of the bytes, and to suit the type" {
  expect parse(each(":", ":00", ":00000001", ":0200000041BD", ":0000000041BF")) fails :wrong_length
  expect parse(each(":0100000100FE", ":0100000200FD", ":020000030000FB")) fails :wrong_length
  expect parse(each(":03000004000000F9", ":00000005FB")) fails :wrong_length
}

test "a wrong checksum or another type is refused" {
  expect parse(":04FFC000434F4F5409") fails :wrong_checksum
  expect parse(each(":00000006FA", ":000000FF01")) fails :unknown_type
}

test "a record with any one digit changed is refused" {
  var line = copy ":04FFC0000010FFFF2F".bytes
  (at, digit) = (each(0..line.size), "0123456789ABCDEF"[each(0..16)])
  if line[at] == digit { return }
  line[at] = digit
  expect parse(line) fails _
}

test "a record is written in capitals" {
  expect record(:data, 0xffc0, [0, 0x10, 0xff, 0xff]).line() == ":04FFC0000010FFFF2F".bytes
  expect record(:end, 0, []).line() == ":00000001FF".bytes
}
