// Addresses, counts and sizes, as people write them in a board file or on the command line.
must only panic explicitly

import ./span { Address }

// Reads a decimal number, or a hexadecimal one after 0x. Underscores are ignored. A decimal with a
// leading zero is refused, since 08000000 is most likely an address that has lost its 0x.
pub fn parse_number(word: Str) -> Int? {
  digits = word.replace("_", "")
  if digits.strip_prefix("0x") is some(hex) { return hex.parse_digits(16) }
  if digits.size > 1 and digits.starts_with("0") { return none }
  digits.parse_digits(10)
}

pub fn parse_address(word: Str) -> Address? { Address.of(try parse_number(word)) }

// Reads a number of bytes, which may end with K for 1,024 or M for 1,048,576.
pub fn parse_size(word: Str) -> Int? {
  if word.strip_suffix("K") is some(count) { return (try parse_number(count)).checked_mul(1 << 10) }
  if word.strip_suffix("M") is some(count) { return (try parse_number(count)).checked_mul(1 << 20) }
  parse_number(word)
}

test parse_address {
  "0"           => 0
  "4096"        => 4096
  "0x0800_C000" => 0x0800_c000
  "0xffffffff"  => 0xffff_ffff
  "0x100000000" => none
  "08000000"    => none
  "07"          => none
  "_07"         => none
  "0x0"         => 0
  "16K"         => none
  "-1"          => none
  "0x"          => none
  ""            => none
}

test parse_size {
  "256"                  => 256
  "16K"                  => 16_384
  "0x10M"                => 16_777_216
  "K"                    => none
  "1KK"                  => none
  "9223372036854775807K" => none
}

test "a number reads back, however it's written" (number: u32, more_zeros: Bool) {
  hex = Int(number).hex(if more_zeros { 20 } else { 1 })
  word = each(
    "{number}",
    Int(number).with_commas().replace(",", "_"),
    "0x{hex}",
    "0x{hex.upper_ascii()}",
  )
  expect parse_address(word) == Int(number)
  expect parse_size(word) == Int(number)
  expect parse_size("{word}K") == Int(number) * 1024
  expect parse_size("{word}M") == Int(number) * 1_048_576
}

test "a number that's too large is refused, and doesn't wrap" {
  expect parse_size(each("0x1_0000_0000_0000_0001", "18446744073709551617", "0x1000_0000_0001M"))
    is none
}
