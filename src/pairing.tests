import ./build { BlindSpot, DatedSpot, Sighting }
import ./samples { Contents, Name, build_of, build_of_texts, generated_build }

fn pairs_of(a: Build, b: Build) -> List<Pair> {
  pair_up(a, b, (_, capture) => Profile.of(capture.digest, clues_of(a, b))).all
}

fn paired(a: [Str], b: [Str]) -> Text {
  pairs_of(build_of(a), build_of(b))
    .map(pair => "{pair.a}-{pair.b} {pair.basis}")
    .sorted()
    .join(", ")
}

// Each pair's contents, as "A's B's".
fn compared(a: Build, b: Build) -> List<Text> {
  pairs_of(a, b)
    .map(pair => "{a.sightings[pair.a].digest() else "?"} {b.sightings[pair.b].digest() else "?"}")
    .sorted()
}

fn expect_no_disagreement(in_a: [Text], in_b: [Text]) {
  a = build_of_texts(in_a)
  b = build_of_texts(in_b)
  for pair in pairs_of(a, b) {
    expect a.sightings[pair.a].digest() == b.sightings[pair.b].digest()
  }
}

fn all_match(a: Build, b: Build) -> Bool {
  found = pairs_of(a, b)
  found.size == a.sightings.size == b.sightings.size
    and found.all(pair => a.sightings[pair.a].digest() == b.sightings[pair.b].digest())
}

test "files of one path are paired version by version" {
  expect paired(["x=1", "y=1", "x=2", "z=1"], ["y=2", "x=1", "x=3"])
    == "0-1 name, 1-0 name, 2-2 name"
}

test "an unseen version is in no pair, and doesn't shift the next" {
  expect paired(["x", "x=2"], ["x=1", "x=2"]) == "1-1 name"
}

test "a version in doubt doesn't take a capture's twin, or shift the next" {
  expect paired(["x=1", "?x"], ["x=2"]) == "0-0 name"
  expect paired(["x=1", "?x", "x=3"], ["x=2", "x=4", "?x"]) == "0-0 name, 2-1 name"
  expect paired(["t.1=x", "?t.1", "t.2=y"], ["t.3=y", "t.4=x"]) == "0-1 contents, 2-0 contents"
  expect paired(["?x"], ["x=1", "x=2"]) == ""
}

test "a version in doubt keeps its place if the other build has one for it" {
  expect paired(["x=1", "?x"], ["x=1", "x=2"]) == "0-0 name"
}

test "a touch that was captured as a version hides no difference" {
  expect paired(["x=a", "x=a", "x=z"], ["x=b", "x=z"]) == "0-0 name, 2-1 name"
  expect paired(["x=a", "x=z", "x=z"], ["x=b", "x=z"]) == "0-0 name, 2-1 name"
  expect paired(["?x=source", "x=a", "x=z"], ["x=b", "x=z"]) == "1-0 name, 2-1 name"
  expect paired(["?x=a"], ["?x=b"]) == "0-0 name"
}

test "changes aren't counted past an unseen version, which may be a repeat" {
  expect paired(["x=1", "x", "x=2", "x=4"], ["x=1", "x=1", "x=2", "x=3", "x=4"])
    == "0-0 name, 2-2 name, 3-4 name"
}

test "a lone temporary name of its shape needs no other evidence" {
  expect paired(["ccA1b2C3.s=x", "ccA1b2C3.o=y"], ["ccZ9y8X7.o=x", "ccZ9y8X7.s=y"])
    == "0-1 name, 1-0 name"
}

test "different real names aren't paired, even with equal contents" {
  expect paired(["parser.o=x"], ["scanner.o=x"]) == ""
}

test "shuffled temporary files are paired by their contents" {
  (x, y, other_x, other_y) = each(
    ("x", "y", "x", "y"),
    ("x 05:40:11", "y 05:40:11", "x 05:40:12", "y 05:40:12"),
    ("lexer 1", "parser 2", "lexer 3", "parser 4"),
  )

  expect paired(["t.1={x}", "t.2={y}"], ["t.3={other_y}", "t.4={other_x}"])
    == "0-1 contents, 1-0 contents"
}

test "a temporary file's earlier versions follow its last" {
  expect paired(["t.1=p", "t.1=x", "t.2=y"], ["t.3=y", "t.4=q", "t.4=x"])
    == "0-1 contents, 1-2 contents, 2-0 contents"
}

test "temporary files that end alike are told apart by their earlier versions" {
  expect paired(["t.1=p", "t.2=q", "t.1=", "t.2="], ["t.3=q", "t.4=p", "t.3=", "t.4="])
    == "0-1 contents, 1-0 contents, 2-3 contents, 3-2 contents"
}

test "files that only end alike pair even if both builds have a gap, as README.md warns" {
  expect paired(["t.1=p", "t.1=end", "t.2=q", "t.2"], ["t.3=p", "t.3", "t.4=q", "t.4=end"])
    == "0-2 contents, 1-3 contents"
}

test "a file that has its twin doesn't use up another's" {
  expect paired(["t.1=x 05:40:11", "t.2=x 05:40:12"], ["t.3=x 05:40:13", "t.4=x 05:40:11"])
    == "0-1 contents, 1-0 contents"
}

test "order is the last resort" {
  expect paired(["t.1=p", "t.2=q"], ["t.3=r", "t.4=s"]) == "0-0 order, 1-1 order"
  expect paired(["t.1=p", "t.2=q"], ["t.3=r"]) == ""
}

test "the twins of two different unseen files aren't paired with each other" {
  expect paired(["t.1", "t.2=parser tree next"], ["t.3=lexer token next", "t.4"]) == ""
}

fn assembly(unit: Str) -> Text { ".file {unit}.c .text .globl .cfi_startproc pushq movq popq" }

test "the twins of unseen files aren't paired for having the same boilerplate" {
  expect paired(["t.1", "t.2={assembly("parser")}"], ["t.3={assembly("lexer")}", "t.4"]) == ""
}

const start = "text main start"
const with_pic = "text lexer token scan shared"
const without_pic = "text lexer token scan static"

test "the twins of unseen files aren't paired for being compiled from the same source" {
  expect paired(
    ["t.1={start}", "t.2={with_pic}", "t.3"],
    ["t.4={start}", "t.5", "t.6={without_pic}"],
  ) == "0-0 contents"
}

type Sort = assembly | script | empty
type Missed = in_neither | in_a | in_b | in_both

test "builds that wrote the same files never disagree, whichever were missed" (
  units: List<(Sort, Missed)>,
) {
  var a = List<Text>(), b = List<Text>()
  for number, (sort, missed) in units {
    contents = match sort {
      :assembly => assembly("unit{number}")
      :script => "#!/bin/bash exec libtool --mode=link --silent unit{number}"
      :empty => ""
    }

    a.push(if missed is :in_a | :in_both { "t.a{number}" } else { "t.a{number}={contents}" })
    b.insert(0, if missed is :in_b | :in_both { "t.b{number}" } else { "t.b{number}={contents}" })
  }

  expect_no_disagreement(a, b)
}

// What the watcher made of one file. A blind spot leaves no trace of one that's hidden.
type Seen = captured | unseen | hidden

// Writes the file as `build_of` takes it.
fn Seen.file(self, path: Str, contents: Str) -> Text {
  match self {
    :captured => "{path}={contents}"
    :unseen => path
    :hidden => "!{path}"
  }
}

test "identical builds that compile a source in several ways never disagree" (
  sources: List<List<(Seen, Seen)>>,
) {
  // A lone candidate in each build would be a pair, whatever a blind spot hid.
  var a: List<Text> = ["d/t.a1={start}"], b: List<Text> = ["d/t.b1={start}"]
  for number, ways in sources {
    for way, (in_a, in_b) in ways {
      contents = "text unit{number} label{number} symbol{number} option{way}"
      a.push(in_a.file("d/t.a{number}_{way}", contents))
      b.push(in_b.file("d/t.b{number}_{way}", contents))
    }
  }

  expect_no_disagreement(a, b)
}

// Five files that take ever weaker evidence to pair: equal contents, equal apart from a date,
// strong likeness, weak likeness and order. Then there's a sixth, unless it would be captured.
fn group_files(folder: Str, side: Side, sixth: Seen) -> List<Text> {
  own = side.name
  stem = "{folder}/t.{own}"
  var files: List<Text> = [
    "{stem}0={start}",
    "{stem}1=text built 2024-01-0{Int(side) + 1}",
    "{stem}2=text lexer token scan own_{own}",
    "{stem}3=text parser tree_{own} node_{own}",
    "{stem}4=text last_{own}",
  ]

  if sixth is not :captured { files.push(sixth.file("{stem}5", "")) }
  files
}

test "a group's own gaps decide how weak the evidence for its pairs may be" {
  groups = [("d", each(Seen.all), each(Seen.all)), ("e", each(Seen.all), each(Seen.all))]
  var a_files = List<Text>(), b_files = List<Text>(), expected = List<Text>()
  for (folder, in_a, in_b) in groups {
    a_files.append(group_files(folder, :a, in_a))
    b_files.append(group_files(folder, :b, in_b))
    pair_count = match (in_a, in_b) {
      (:captured, :captured) => 5
      (:captured, _) | (_, :captured) => 3
      else => 2
    }

    expected.append(List.filled_by(pair_count, at => "{folder}/t.a{at} {folder}/t.b{at}"))
  }

  a = build_of_texts(a_files)
  b = build_of_texts(b_files)
  found = pairs_of(a, b).map(pair => "{a.sightings[pair.a].path} {b.sightings[pair.b].path}")
  expect found.sorted() == expected
}

test "boilerplate is no likeness if just one build has a gap" {
  expect paired(["t.1", "t.2={assembly("parser")}"], ["t.3={assembly("lexer")}", "t.4="]) == ""
}

test "neither a change of time nor an earlier unseen version is a gap" {
  expect paired(
    ["t.1", "t.1={start}", "t.2={with_pic}", "?t.2"],
    ["t.3", "t.3={start}", "t.4={without_pic}", "?t.4"],
  ) == "1-1 contents, 2-2 contents"
}

test "nothing is guessed among files that a blind spot may have hidden" {
  a: List<Str> = ["d.1/x=p", "d.2/x=q", "t.1=p", "t.2=q"]
  b: List<Str> = ["d.3/x=r", "d.4/x=s", "t.3=r", "t.4=s"]
  expect pairs_of(build_of(a), build_of(b)).size == 4
  expect pairs_of(build_of(a), build_of(b, spots: [:late_folder("d.5")])).map(pair => pair.a)
    == [2, 3]
  expect pairs_of(build_of(a, spots: [:events_lost]), build_of(b)).is_empty()
}

test "each capture is in at most one pair" (a: List<(Name, Contents)>, b: List<(Name, Contents)>) {
  found = pairs_of(generated_build(a), generated_build(b))
  for pair in found {
    expect found.count(other => other.a == pair.a or other.b == pair.b) == 1
    expect a[pair.a].1 != :unseen and b[pair.b].1 != :unseen
  }
}

test "a build that's renamed and reversed is paired whole" (files: List<u8>) {
  a = List.filled_by(files.size, at => "t.a{at}={files[at]}")
  b = List.filled_by(files.size, at => "t.b{at}={files[at]}").reversed()
  found = pairs_of(build_of_texts(a), build_of_texts(b))
  expect found.size == files.size
  for pair in found { expect files[pair.a] == files.reversed()[pair.b] }
}

test "a renamed and reversed build is paired whole, with several versions of each file" (
  files: List<List<Bool>>,
) {
  var a = List<Text>(), b = List<Text>()
  for at, written in files { a.append(written.map(contents => "t.a{at}={contents}")) }
  for at, written in reverse files { b.append(written.map(contents => "t.b{at}={contents}")) }
  expect_no_disagreement(a, b)
  expect pairs_of(build_of_texts(a), build_of_texts(b)).size == a.size
}

type Version = same | differs | repeat_in_a | doubt_in_a | doubt_in_b

test "however a file is touched between its versions, each one that differs meets its twin" (
  steps: List<Version>,
) {
  var a: List<Text> = ["x=first"], b: List<Text> = ["x=first"], expected = List<(Text, Text)>()
  for number, step in steps {
    match step {
      :same | :differs => {
        twin = if step is :same { "{number}" } else { "{number}b" }
        a.push("x={number}")
        b.push("x={twin}")
        if step is :differs { expected.push(("{number}", twin)) }
      }
      :repeat_in_a => a.push(a.last_where(file => file != "?x") else panic("there's a first"))
      :doubt_in_a => a.push("?x")
      :doubt_in_b => b.push("?x")
    }
  }

  // This is the limit of rule 9 in NOTES.md: B's doubts can't be told from versions that A repeats.
  if a.size == b.size and steps.has(:repeat_in_a) { return }

  in_a = build_of_texts(a)
  in_b = build_of_texts(b)
  compared = pairs_of(in_a, in_b)
    .map(pair => (in_a.sightings[pair.a].digest(), in_b.sightings[pair.b].digest()))
  for (x, y) in expected { expect compared.any(both => both.0 == x and both.1 == y) }
}

test "a path that both builds used is only paired with itself" (
  a: List<(Name, Contents)>,
  b: List<(Name, Contents)>,
) {
  for pair in pairs_of(generated_build(a), generated_build(b)) {
    (in_a, in_b) = (a[pair.a].0, b[pair.b].0)
    is_shared = b.any(file => file.0 == in_a) or a.any(file => file.0 == in_b)
    expect (in_a == in_b) == is_shared
  }
}

test "files that are named by UUIDs are paired, though the UUIDs share parts" {
  last = each("two", "too")
  a = build_of([
    "1111aaaa-2222-4abc-8def-111111111111.tmp=one",
    "2222bbbb-3333-4def-9abc-222222222222.tmp=two",
  ])
  b = build_of([
    "3333cccc-3333-4123-8123-333333333333.tmp=one",
    "4444dddd-2222-4abc-face-444444444444.tmp={last}",
  ])

  expect compared(a, b) == ["one one", "two {last}"]
}

// Drawn UUIDs have few parts to choose from, so that they often share some.
table Part | digits: Str {
  numeric  | "1234"
  letters  | "face"
  capitals | "FACE"
  mixed    | "4aBc"
}

table Setting | before: Str | after: Str {
  alone       | ""          | ".tmp"
  folder      | "d/"        | "/out.o"
  in_word     | "cache"     | "_done"
  in_dashes   | "run-1-"    | "-2"
}

// No two numbers below 256 give the same name.
fn uuid_name(setting: Setting, parts: [Part; 4], number: Int) -> Text {
  first = parts[0]
  middle = parts[1..].map(part => part.digits).join("-")
  last = number.to_radix(2, 12).replace("0", "a").replace("1", "b")
  "{setting.before}{first.digits.repeat(2)}-{middle}-{last}{setting.after}"
}

type Units = List<(Setting, [Part; 4], [Part; 4])> where it.size <= 100

test "builds that only differ in their UUIDs are paired whole, whatever parts those share" (
  units: Units,
) {
  var a = List<Text>(), b = List<Text>()
  for number, (setting, in_a, _) in units { a.push("{uuid_name(setting, in_a, number)}={number}") }
  for number, (setting, _, in_b) in reverse units {
    b.push("{uuid_name(setting, in_b, 100 + number)}={number}")
  }

  expect compared(build_of_texts(a), build_of_texts(b))
    == List.filled_by(units.size, number => "{number} {number}").sorted()
}

test "a UUID that both builds used is only paired with itself" {
  names = [1, 2, 3].map(number => uuid_name(:alone, [:mixed; 4], number))
  expect compared(
    build_of(["{names[0]}=p", "{names[1]}=q"]),
    build_of(["{names[0]}=q", "{names[2]}=p"]),
  ) == ["p q", "q p"]
}

test "a capture that was moved out doesn't take another's twin" {
  a = build_of(["f=one", "d/f=two"])
  expect compared(a, build_of(["f=one", ">f=two", "d/f=two"])) == ["one one", "two two"]
  expect compared(a, build_of(["f=one", ">f=three", "d/f=three"])) == ["one one", "two three"]
  expect compared(a, build_of(["f", ">f=two", "d/f=two"])) == ["two two"]
}

test "a last version that a blind spot may have hidden has no twin" {
  spot = each(BlindSpot.events_lost, :cut_short, :work_folder_gone, :late_folder("d"))
  expect compared(build_of(["d/f=one"], spots: [spot]), build_of(["d/f=one", "d/f=two"]))
    == ["one one"]
  expect compared(build_of(["d/f=one"], spots: [spot]), build_of(["d/f=two"])) == ["one two"]
}

test "a file that may have swapped names has no twin, even if it's renamed afterward" {
  name = each("f", "h")
  spots = [BlindSpot.swapped_names("f", "g")]
  expect compared(
    build_of(["{name}=a", "g=z"], spots: spots),
    build_of(["{name}=z", "g"], spots: spots),
  ).is_empty()
}

test "a file that ends up different disagrees, whatever was hidden of others" {
  spot = each(BlindSpot.late_folder("d"), :swapped_names("x", "y"), :late_folder("e"))
  last_named_at: Int? = if spot.folder() == "e" { none } else { 0 }  // e/f came after that one.
  a = Build { ..build_of(["e/f=one", ">g=two"]), blind_spots: [DatedSpot { spot, last_named_at }] }

  expect compared(a, build_of(["e/f=one", "e/f=two"])) == ["one two"]
}

test "giving up a pair never makes builds that differ agree" (
  a: List<(Name, Bool, Bool)>,
  b: List<(Name, Bool, Bool)>,
) {
  in_a = drawn_build(a)
  in_b = drawn_build(b)
  expect all_match(in_a, in_b) == all_match(without_moves(in_a), without_moves(in_b))
}

test "giving up a pair doesn't make versions that came in another order agree" {
  expect not all_match(build_of([">f=1", ">f=2", "g=1"]), build_of([">f=2", ">f=1", "g=1"]))
}

// Each file has one of two contents, and may be moved out.
fn drawn_build(files: [(Name, Bool, Bool)]) -> Build {
  build_of_texts(files.map(((name, bit, is_moved)) => {
    mark = if is_moved { ">" } else { "" }
    "{mark}{name.path}={bit}"
  }))
}

fn without_moves(one: Build) -> Build {
  Build { ..one, sightings: one.sightings.map(file => Sighting { ..file, is_moved_out: false }) }
}

test "a truncation that may have been merged with a write shifts no other version" {
  expect compared(
    build_of(["f=1", "f=3", "f=4", "~f=5", "f=6"]),
    build_of(["f=1", "~f=2", "f=3", "f=4", "f=6"]),
  ) == ["1 1", "3 3", "4 4", "6 6"]
  expect compared(build_of(["f=1", "~f=2", "~f=3", "f=5"]), build_of(["f=1", "~f=2", "f=4", "f=5"]))
    == ["1 1", "2 2", "5 5"]
}

test "truncations still disagree with each other, and with what a file ends up holding" {
  expect compared(build_of(["f=1", "~f=2", "f=4"]), build_of(["f=1", "~f=3", "f=4"]))
    == ["1 1", "2 3", "4 4"]
  expect compared(build_of(["f=1", "~f=2"]), build_of(["f=1", "f=3"])) == ["1 1", "2 3"]
}

test "a truncation doesn't make versions that came in another order agree" {
  expect not all_match(
    build_of(["f=1", "~f=2", "f=3", "f=4"]),
    build_of(["f=1", "f=3", "~f=2", "f=4"]),
  )
}

test "a last truncation that was missed is taken for a change of time, as README.md warns" {
  expect compared(build_of(["f=1", "~f=2", "~f=3"]), build_of(["f=1", "?f"])) == ["3 1"]
}
