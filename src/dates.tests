// Returns the end of the date that a reader finds just after it has skipped to `at`.
fn date_end(file: [u8], at: Size, watched_at: Moment) -> Size? {
  var reader = Reader(file, watched_at)
  reader.skip_to(at)
  if reader.step() { reader.at } else { none }
}

fn date_at(text: Str, at: Size = 0) -> Str? {
  text[at..try date_end(text, at, Moment.from_seconds(1_799_386_811))]
}

test "the usual ways to write a date are found whole" {
  date = each(
    "2027-01-08",
    "2027/01/08",
    "01/28/2027",
    "28/01/2027",
    "20270108",
    "20270108054011",
    "20270108T054011Z",
    "20270108-054011",
    "2027-01-08T05:40:11.123456+01:00",
    "2027-01-08 05:40:11 -0800",
    "2027-01-08 05:40+0000",
    "05:40:11",
    "Jan  8 2027",
    "Jan 18 2027",
    "January 8, 2027",
    "8 May 2027",
    "Fri Jan  8 05:40:11 UTC 2027",
    "Fri Jan  8 05:40:11 2027",
    "Fri, 08 Jan 2027 05:40:11 +0000",
    "Fri 08 Jan 2027 05:40:11 CEST",
    "1799386811",
    "1799386811.25",
    "1799386811123",
    "1830000000123456789",
  )

  expect date_at(date) == date
  expect date_at("on {date}. Done", 3) == date
}

test "what only looks like a date isn't one" {
  text =
    each("", "2027", "2027-13-01", "2027-01-081", "24:00:00", "1234567890", "17993868111", "May")
  expect date_at(text) is none
}

test "a date doesn't begin inside a number or a word" {
  expect date_at("12027-01-08", 1) is none
  expect date_at("xJan 18 2027", 1) is none
}

test "a word after a time isn't taken for its zone" {
  expect date_at("05:40:11 PASS") == "05:40:11"
  expect date_at("05:40:11 ESTABLISHED") == "05:40:11"
}

test "a date never runs past the end of a file that's cut short" {
  date = each("Fri, 08 Jan 2027 05:40:11 +00:00", "2027-01-08T05:40:11.5 UTC", "January  8 2027")
  cut = date.first_bytes(each(0..32))
  if date_at(cut) is some(found) { expect cut.starts_with(found) }
}

fn dates_in(file: [u8]) -> List<(Int, Int)> {
  var found = List<(Int, Int)>()
  for at in 0..file.size {
    if date_end(file, at, Moment.epoch()) is some(end) { found.push((at, end)) }
  }

  found
}

fn zeros(count: Size) -> List<u8> { List.filled(count, u8(0)) }

test "the times in archives' headers are dates" {
  expect dates_in([0x1f, 0x8b, 8, 0, 1, 2, 3, 4, 0, 3]) == [(4, 8)]
  expect dates_in([0x1f, 0x8b, 8, 0, 1, 2]).is_empty()
  expect dates_in(concat(["PK\u{3}\u{4}", zeros(26), "PK\u{1}\u{2}", zeros(42)]))
    == [(10, 14), (42, 46)]
  expect dates_in(concat([zeros(512 + 257), "ustar", zeros(250)])) == [(648, 668)]
}

test "a reader finds no date in an address, and goes on to the one after it" {
  address = each("0x20000104", "0Xa20240101", "00:11:22:33:44:55")
  text = "{address} 20240101"
  var reader = Reader(text, Moment.epoch()), ends = List<Size>()
  while reader.at < text.size {
    if reader.step() { ends.push(reader.at) }
  }

  expect ends == [text.size]
}
