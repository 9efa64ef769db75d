import ./samples

fn marked(file: Str, aliases: Str = "") -> Text {
  samples.clues()
    .with_aliases(samples.aliases_of(aliases))
    .cut(file)
    .map(piece => {
      text = piece.of(file).utf8_lossy()
      if piece.kind is :plain { text } else { "<{piece.kind} {text}>" }
    })
    .join("")
}

test "a work folder is set aside, and the rest of its path isn't" {
  expect marked("-I/srv/one/tmp/a.c") == "-I<path /srv/one>/tmp/a.c"
  expect marked("in /srv/second.") == "in <path /srv/second>."
  expect marked("/srv/onerous /srv/one.bak") == "/srv/onerous /srv/one.bak"
}

test "homes, names in /tmp and the builds' temporary names are paths" {
  expect marked("-L/home/ann/lib /tmp/x1.o") == "-L<path /home/ann>/lib <path /tmp/x1.o>"
  expect marked("as t/ccA1b2C3.s xccA1b2C3.s") == "as t/<path ccA1b2C3.s> xccA1b2C3.s"
}

test "an alias is a path wherever it stands, unless its last name runs on" {
  expect marked("-I/work/a.c lib/work /work.", "/work")
    == "-I<path /work>/a.c lib<path /work> <path /work>."
  expect marked("/work2 /work.bak /wor", "/work") == "/work2 /work.bak /wor"
  expect marked("/src/one /src/*", "/src/*") == "/src/one <path /src/*>"
}

test "the longest alias or work folder that fits counts" {
  aliases = each("/srv /srv/one/sub", "/srv/one/sub /srv")
  expect marked("/srv/x /srv/one/x /srv/one/sub/x /srv/one/subs", aliases)
    == "<path /srv>/x <path /srv/one>/x <path /srv/one/sub>/x <path /srv/one>/subs"
  expect marked("/build/x", "/build") == "<path /build>/x"
}

test "dates are found among other bytes" {
  expect marked("\0Jan  8 2027\005:40:11\0") == "\0<date Jan  8 2027>\0<date 05:40:11>\0"
}

test "the pieces are the whole file" (before: List<u8>, after: List<u8>) {
  file = concat([before, each("", "/srv/one", " 2027-01-08 "), after])
  expect samples.clues().cut(file).flat_map(piece => piece.of(file)) == file
}

// Digits that would be a date, a part of one or none, if they stood alone.
table Digits | text: Str {
  day        | "20240101"
  moment     | "20240101112233"
  unix_time  | "1799386811"
  zeros      | "00"
  letter     | "a"
  month      | "Feb"
}

table Octet | text: Str {
  low       | "00"
  hour      | "11"
  minute    | "59"
  letters   | "aB"
  mixed     | "e1"
}

type Address = number(Digits, List<Digits>) | hardware([Octet; 6])

fn Address.text(self) -> Text {
  match self {
    :number(first, rest) => "0x{first.text}{rest.map(part => part.text).join("")}"
    :hardware(octets) => octets.map(octet => octet.text).join(":")
  }
}

// What may come before an address. Some would run on into it.
table Lead      | text: Str     | marked: Str {
  nothing       | ""            | ""
  word          | "mac"         | "mac"
  day           | "2027-01-08 " | "<date 2027-01-08> "
  label         | "mac: "       | "mac: "
  day_and_t     | "2027-01-08T" | "<date 2027-01-08>T"
  time_and_dot  | "05:40:11."   | "<date 05:40:11>."
  time_and_sign | "05:40:11 +"  | "<date 05:40:11> +"
}

test "no part of an address is a date, and the dates around it still are" (
  lead: Lead,
  address: Address,
) {
  for rest in [" 8 2027", " Jan 2027"] {
    expect marked("{lead.text}{address.text()}{rest}, 20270108")
      == "{lead.marked}{address.text()}{rest}, <date 20270108>"
  }
}

test "a date after what only resembles an address is found" {
  expect marked("1920x20240101 0xg20240101") == "1920x<date 20240101> 0xg<date 20240101>"
  expect marked("aa:bb:11:22:33") == "aa:bb:<date 11:22:33>"
  expect marked("2027:aa:bb:11:22:33") == "2027:aa:bb:<date 11:22:33>"
}
