// Recognizes 0x numbers and hardware addresses, whose digits can look like a date's. Neither counts
// if it touches another decimal digit, as in 1920x1080.

const hex_digits = ascii_set("0123456789abcdefABCDEF")

const hardware_address_size = 6 * 2 + 5

// Whether the digit at `at` begins a 0x number, or is anywhere in a hardware address.
pub fn is_met_at(bytes: [u8], at: Size) -> Bool {
  end_of_hex_number(bytes, at) is not none or is_in_hardware_address(bytes, at)
}

// Returns the end of the number that begins with 0x at `at`, if there's one.
pub fn end_of_hex_number(bytes: [u8], at: Size) -> Size? {
  ['0', 'x' | 'X', ..] = bytes[at..] else return none
  if is_digit_at(bytes, at - 1) { none } else { bytes.skip(at + 2, hex_digits) }
}

// Whether the digit at `at` is in one of six hexadecimal pairs that are joined by colons.
fn is_in_hardware_address(bytes: [u8], at: Size) -> Bool {
  for start in at - hardware_address_size + 1..=at {
    if is_hardware_address_at(bytes, start) { return true }
  }

  false
}

fn is_hardware_address_at(bytes: [u8], at: Int) -> Bool {
  if bytes.get(at + 2) != ':' { return false }
  address = bytes.slice(at, at + hardware_address_size) else return false
  for offset, byte in address {
    fits = if offset % 3 == 2 { byte == ':' } else { hex_digits.has(byte) }
    if not fits { return false }
  }

  not is_digit_at(bytes, at - 1) and not is_digit_at(bytes, at + address.size)
}

pub fn is_digit_at(bytes: [u8], at: Int) -> Bool { bytes.get(at) is some(byte) and byte.is_digit() }
