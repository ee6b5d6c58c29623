// Numbers as people who write for old consoles spell them.
import ../rules/cartridge { Place }

// Reads 4096, 4,096, $1000, 0x1000 or 4K.
pub fn read_number(typed: Str) -> Int? {
  text = typed.trim().lower_ascii()
  for prefix in ["$", "0x"] {
    if text.strip_prefix(prefix) is some(digits) { return digits.parse_digits(16) }
  }

  if text.strip_suffix("k") is some(digits) {
    return (try digits.parse_digits(10)).checked_mul(1024)
  }

  number = try text.replace(",", "").parse_digits(10)

  // A comma in any other place may be a decimal mark.
  if text.has(',') and number.with_commas() != text { return none }
  number
}

pub fn hex_digits(number: Int, width: Int = 4) -> Text { number.hex(width).upper_ascii() }

pub fn hex(number: Int, width: Int = 4) -> Text { "${hex_digits(number, width)}" }

pub fn range_text(address: Int, size: Int) -> Text { "{hex(address)}–{hex(address + size - 1)}" }

pub fn place_text(place: Place) -> Text { "{place.bank}:{hex(place.address)}" }

pub fn counted(count: Int, one: Str, many: Str) -> Text {
  "{count.with_commas()} {if count == 1 { one } else { many }}"
}

pub fn bytes_text(count: Int) -> Text { counted(count, "byte", "bytes") }

test "a number can be decimal, hexadecimal or in K" {
  expect read_number(each("4096", " 4,096 ", "$1000", "0X1000", "4k", "4K")) == 4096
  expect read_number(each("", "-1", "$", "k", "4,5", "1.5", "$g", "9999999999999999k")) is none
}

expect range_text(0x20f0, 16) == "$20F0–$20FF"
