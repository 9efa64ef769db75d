// Recognizes dates and times in text, and in the headers of gzip, zip and tar files.
//
// No part of an address is a date. `Reader.step` never begins one inside a 0x number, and
// `digits_end` lets none take its digits from an address.
import ./addresses { is_digit_at }

// The first layout that fits wins, so each comes before any that it begins with. The fields are
// like strftime's, and `field_end` has their meanings.
const layouts: List<Text> = [
  "%Y-%m-%dT%H:%M:%S%f%z",
  "%Y-%m-%d %H:%M:%S%f%z",
  "%Y-%m-%d %H:%M%z",
  "%Y-%m-%d",
  "%Y/%m/%d",
  "%Y%m%dT%H%M%S%z",
  "%Y%m%d-%H%M%S",
  "%Y%m%d%H%M%S",
  "%Y%m%d",
  "%d/%m/%Y",
  "%m/%d/%Y",
  "%H:%M:%S%f%z",
  "%e %b %Y",
  "%a, %e %b %Y %H:%M:%S%z",
  "%a %e %b %Y %H:%M:%S%z",
  "%a %b %e %H:%M:%S%z %Y",
  "%b %e %Y",
  "%b %e, %Y",
]

const months: List<Text> = [
  "January", "February", "March", "April", "May", "June", "July", "August", "September", "October",
  "November", "December",
]

const weekdays: List<Text> = [
  "Monday", "Tuesday", "Wednesday", "Thursday", "Friday", "Saturday", "Sunday",
]

// Any word in capitals won't do, or "12:00:00 PASS" against "12:00:00 FAIL" would be just a date.
const zones: List<Text> = [
  "Z", " UTC", " GMT", " BST", " CET", " CEST", " EET", " EEST", " MSK", " IST", " JST", " KST",
  " AEST", " AEDT", " EST", " EDT", " CST", " CDT", " MST", " MDT", " PST", " PDT",
]

const gzip_header: [u8; 3] = [0x1f, 0x8b, 8]
const zip_entry_header: [u8; 4] = ['P', 'K', 3, 4]
const zip_index_header: [u8; 4] = ['P', 'K', 1, 2]

const digits = ascii_set("0123456789")

// A count since 1970 looks like any other number, so it has to be near the time of the watch. This
// leaves room for the usual test of setting one build's clock a year or so ahead.
const max_seconds_from_watch = 2 * 366 * 24 * 60 * 60

// Goes through a file from its start. The digits of a 0x number can only be told from a date's by
// what came before them, which may be any distance back.
pub type Reader { bytes: [u8], watched_at: Moment, pub readonly at: Size = 0 }

pub fn Reader.new(bytes: [u8], watched_at: Moment) -> Reader { Reader { bytes, watched_at } }

// Moves past a date and returns true, or else past a whole 0x number or one other byte.
// It's inline because it runs at nearly every byte.
pub inline fn Reader.step(edit self) -> Bool {
  if any_form_end(@bytes, @at, @watched_at) is some(end) {
    @at = end
    return true
  }

  @at = addresses.end_of_hex_number(@bytes, @at) else (@at + 1)
  false
}

// Moves past something that the caller has recognized, such as a path.
pub fn Reader.skip_to(edit self, end: Size) { @at = end }

// Tries each form that a date can have: an archive's time, the layouts and a Unix time.
fn any_form_end(bytes: [u8], at: Size, watched_at: Moment) -> Size? {
  if archive_time_size(bytes, at) is some(size) and at + size <= bytes.size { return at + size }
  if not may_begin_date(bytes, at) { return none }
  for layout in layouts {
    if layout_end(bytes, at, layout) is some(end) { return end }
  }

  unix_time_end(bytes, at, watched_at)
}

// Returns the size of the time field that an archive has at `at`, if it has one there.
fn archive_time_size(file: [u8], at: Size) -> u8? {
  if at == 4 and file.starts_with(gzip_header) { return 4 }
  if file.starts_with(zip_entry_header) {
    if has_at(file, at - 10, zip_entry_header) or has_at(file, at - 12, zip_index_header) {
      return 4
    }
  }

  // A tar header's time is followed by its checksum, which changes with it.
  if at % 512 == 136 and has_at(file, at - 136 + 257, "ustar") { 12 + 8 } else { none }
}

fn has_at(file: [u8], at: Int, part: [u8]) -> Bool { file.slice(at, at + part.size) == part }

// This is asked at every byte, so it rules out all it can before the layouts are tried.
fn may_begin_date(bytes: [u8], at: Size) -> Bool {
  match bytes[at..] {
    ['0'..='9', '0'..='9' | ' ', ..] => not is_digit_at(bytes, at - 1)
    ['A'..='Z', 'a'..='z', 'a'..='z', ..] => not is_letter_at(bytes, at - 1)
    else => false
  }
}

fn is_letter_at(bytes: [u8], at: Int) -> Bool { bytes.get(at) is some(byte) and byte.is_letter() }

fn layout_end(bytes: [u8], start: Size, layout: [u8]) -> Size? {
  var at = start, is_field = false
  for symbol in layout {
    if is_field {
      at = try field_end(bytes, at, symbol)
    } else if symbol != '%' {
      if bytes.get(at) != symbol { return none }
      at += 1
    }

    is_field = symbol == '%'
  }

  if is_digit_at(bytes, at) { none } else { at }
}

fn field_end(bytes: [u8], at: Size, field: u8) -> Size? {
  match field {
    'Y' => number_end(bytes, at, 4, 1970, 2099)
    'm' => number_end(bytes, at, 2, 1, 12)
    'd' => number_end(bytes, at, 2, 1, 31)
    'H' => number_end(bytes, at, 2, 0, 23)
    'M' => number_end(bytes, at, 2, 0, 59)
    'S' => number_end(bytes, at, 2, 0, 60)
    'e' if bytes.get(at) == ' ' => number_end(bytes, at + 1, 1, 1, 9)
    'e' => number_end(bytes, at, 2, 1, 31) else number_end(bytes, at, 1, 1, 9)
    'a' => name_end(bytes, at, weekdays)
    'b' => name_end(bytes, at, months)
    'f' => fraction_end(bytes, at) else at
    'z' => zone_end(bytes, at) else at
    else => panic("a layout has an unknown field")
  }
}

fn number_end(bytes: [u8], at: Size, width: u8, low: u64, high: u64) -> Size? {
  number = try (try bytes.slice(at, at + width)).to_u64()
  if low <= number <= high { digits_end(bytes, at, at + width) } else { none }
}

// Takes the digits from `at` to `end` for a part of a date, unless they're an address's.
fn digits_end(bytes: [u8], at: Size, end: Size) -> Size? {
  if addresses.is_met_at(bytes, at) { none } else { end }
}

// A name may be whole, or cut to three letters.
fn name_end(bytes: [u8], at: Size, names: [Text]) -> Size? {
  if not is_letter_at(bytes, at) { return none }
  name = try names.first_where(each => bytes[at..].starts_with(each.first_bytes(3)))
  if bytes[at..].starts_with(name) { at + name.size } else { at + 3 }
}

fn fraction_end(bytes: [u8], at: Size) -> Size? {
  if bytes.get(at) != '.' or not is_digit_at(bytes, at + 1) { return none }
  digits_end(bytes, at + 1, bytes.skip(at + 1, digits))
}

fn zone_end(bytes: [u8], at: Size) -> Size? {
  for zone in zones {
    if bytes[at..].starts_with(zone) and not is_letter_at(bytes, at + zone.size) {
      return at + zone.size
    }
  }

  sign = if bytes.get(at) == ' ' { at + 1 } else { at }
  if bytes.get(sign) is not some('+' | '-') { return none }
  hours_end = try number_end(bytes, sign + 1, 2, 0, 14)
  number_end(bytes, if bytes.get(hours_end) == ':' { hours_end + 1 } else { hours_end }, 2, 0, 59)
}

// Seconds, milliseconds, microseconds or nanoseconds since 1970.
fn unix_time_end(bytes: [u8], at: Size, watched_at: Moment) -> Size? {
  end = bytes.skip(at, digits)
  if end - at is not 10 | 13 | 16 | 19 { return none }
  seconds = try bytes[at..at + 10].to_int()
  if (seconds - watched_at.seconds()).abs() > max_seconds_from_watch { return none }
  fraction_end(bytes, end) else end
}
