import ./build { Origin }
import ./samples { Contents, Name, aliases_of, build_of, build_of_texts, generated_build, noise_of }

fn report_on(a: Build, b: Build, options: Str = "", aliases: Str = "") -> Text {
  compare(a, b, noise_of(options), aliases_of(aliases), (_, capture) => capture.digest.bytes).text
}

test "a whole report" {
  a = build_of(["gone", "same=1", "t.1=at 05:40:11", "list=x\ny\n", "out=seed 1"])
  b = build_of(
    ["gone=1", "same=1", "t.2=at 05:40:12", "list=y\nx\n", "out=seed 2"],
    start: 5000,
    spots: [:late_folder("obj")],
  )
  expect report_on(a, b) == """
    The builds first diverge at t.1 ~ t.2
      A  0.002s  t.1: copied to a/2
      B  0.007s  t.2: copied to b/2
      paired by their names
      embedded dates, first at
        A  byte 3  "05:40:11"
        B  byte 3  "05:40:12"

    They may diverge sooner: 1 earlier file couldn't be compared.

    The first unexplained bytes are in out
      A  0.004s  out: copied to a/4
      B  0.009s  out: copied to b/4
      paired by their names
      unexplained bytes, first at
        A  byte 5  "seed 1"
        B  byte 5  "seed 2"

    Pairs: 1 matching, 3 disagreeing
      A  /srv/one: 1 unseen, 0 with no twin
      B  /srv/one: 0 unseen, 1 with no twin

    Pairs that disagree, earliest first
      0.002s  t.1 ~ t.2: embedded dates
      0.003s  list: reordered lines
      0.004s  out: unexplained bytes

    Unseen
      A  0.000s  gone: it vanished before it could be copied

    Captured, but with no twin to compare
      B  0.005s  gone: copied to b/0

    Blind spots, where files may have come and gone unnoticed
      B  obj/ was in use before it could be watched

    """
}

test "a whole report, with noise set aside" {
  a = build_of(["t/gone", "t/log=1", "t/k=1", "t/same=1", "gone", "out=seed 1"])
  b = build_of(
    ["t/k=2", "t/same=1", "extra=1", "t/late", "t/later", "out=seed 2"],
    start: 5000,
    spots: [:late_folder("t/d"), :late_folder("obj")],
  )
  expect report_on(a, b, "--ignore cahce/ --ignore t --ignore /k") == """
    The builds first diverge at out
      A  0.005s  out: copied to a/5
      B  0.010s  out: copied to b/5
      paired by their names
      unexplained bytes, first at
        A  byte 5  "seed 1"
        B  byte 5  "seed 2"

    They may diverge sooner: 1 earlier file couldn't be compared.

    Pairs: 0 matching, 1 disagreeing
      A  /srv/one: 1 unseen, 0 with no twin
      B  /srv/one: 0 unseen, 1 with no twin

    Set aside: pairs left out 2, pairs expected 0, unseen 3, no twin 1, blind spots 1
      --ignore cahce/ matches no file
      --ignore /k matches no file

    Pairs that disagree, earliest first
      0.005s  out: unexplained bytes

    Unseen
      A  0.000s  t/gone: it vanished before it could be copied (set aside)
      A  0.004s  gone: it vanished before it could be copied
      B  0.008s  t/late: it vanished before it could be copied (set aside)
      B  0.009s  t/later: it vanished before it could be copied (set aside)

    Captured, but with no twin to compare
      B  0.007s  extra: copied to b/2

    Blind spots, where files may have come and gone unnoticed
      B  obj/ was in use before it could be watched

    """
}

test "agreement is only qualified if something was set aside" {
  both = build_of(["app=1", "log=1"])
  expect report_on(both, both, "--ignore x").starts_with("The builds agree: every file")
  expect report_on(both, both, "--ignore log").starts_with("The builds agree, apart from")
  expect report_on(both, both, "--only * --only x").starts_with("Inconclusive: no pair disagrees")
  expect report_on(both, both, "--ignore *").starts_with("Inconclusive: there was no pair")
}

test "a pair stays unless both of its files are left out" {
  text = report_on(build_of(["t.1=x"]), build_of(["t.2=y"]), each("--ignore t.1", "--only t.1"))
  expect text.starts_with("The builds first diverge at t.1 ~ t.2") and text.contains("left out 0")
}

test "a pair is expected if each of its kinds is expected in both files" {
  a = build_of(["t.1=2024-01-02 in /home/ann"])
  b = build_of(["t.2=2025-03-04 in /home/bob"])
  for options in [
    "--expect dates:t.* --expect paths:*",
    "--expect paths:t.1 --expect paths:t.2 --expect dates:*",
  ] {
    text = report_on(a, b, options)
    expect text.starts_with("The builds agree, apart")
      and text.contains("0 matching, 0 disagreeing")
    expect text.contains("pairs left out 0, pairs expected 1")
  }

  for options in [
    "--expect dates:* --expect order:*",
    "--expect paths:*",
    "--expect dates:* --expect paths:t.1",
    "--expect dates:t.2 --expect paths:t.2 --ignore t.1",
  ] {
    expect report_on(a, b, options).contains("t.1 ~ t.2: embedded dates, embedded paths\n")
  }
}

test "unexplained bytes are never expected, whatever is beside them" {
  (in_a, in_b) =
    each(("1", "2"), ("2024-01-02 1", "2025-03-04 2"), ("x\n2024-01-02\n", "2025-03-04\nx\n"))
  text = report_on(
    build_of(["f={in_a}"]),
    build_of(["f={in_b}"]),
    "--expect dates:* --expect paths:* --expect order:*",
  )
  expect text.starts_with("The builds first diverge at f") and text.contains("pairs expected 0")
}

test "an expected pair is a pair to compare, unless it's left out" {
  a = build_of(["f=x\ny\n", "gone"])
  b = build_of(["f=y\nx\n"])
  expect report_on(a, b, "--expect order:f").starts_with("Inconclusive: no pair disagrees")
  text = report_on(a, b, "--expect order:f --ignore f --expect dates:a:b")
  expect text.starts_with("Inconclusive: there was no pair")
    and text.contains("left out 1, pairs expected 0")
  expect text.contains("\n  --expect dates:a:b matches no file\n")
}

test "a whole report, with aliases" {
  a = build_of(["same=/work", "f=cc /work/m.c"])
  b = build_of(["same=/work", "f=cc /usr/src/m.c"])
  expect report_on(a, b, aliases: "/nowhere /usr/src /work") == """
    The builds first diverge at f
      A  0.001s  f: copied to a/1
      B  0.001s  f: copied to b/1
      paired by their names
      embedded paths, first at
        A  byte 3  "/work"
        B  byte 3  "/usr/src"

    Pairs: 1 matching, 1 disagreeing
      A  /srv/one: 0 unseen, 0 with no twin
      B  /srv/one: 0 unseen, 0 with no twin

    Pairs that disagree, earliest first
      0.001s  f: embedded paths

    """
}

test "aliases don't pair temporary files, though they sort the differences of a pair" {
  a = build_of(["t.1=x /work", "t.2=y /work"])
  b = build_of(["t.3=y /src", "t.4=x /src"])
  expect rows_under(report_on(a, b, aliases: "/work /src"), "Pairs that disagree") == [
    "0.000s  t.1 ~ t.3: embedded paths, unexplained bytes",
    "0.001s  t.2 ~ t.4: embedded paths, unexplained bytes",
  ]

  in_order = build_of(["t.3=x /src", "t.4=y /src"])
  expect rows_under(report_on(a, in_order, aliases: "/work /src"), "Pairs that disagree")
    == ["0.000s  t.1 ~ t.3: embedded paths", "0.001s  t.2 ~ t.4: embedded paths"]
}

test "a file that's unseen in both builds isn't a match" {
  text = report_on(build_of(["x", "y=1"]), build_of(["x", "y=1"]))
  expect text.starts_with("Inconclusive") and text.contains("1 matching")
}

test "a name can't forge a line of the report" {
  text = report_on(build_of(["x\nThe builds agree", "é"]), build_of([]))
  expect text.contains(`x\nThe builds agree: it vanished`) and text.contains("é: it vanished")
}

// Returns the rows of the section that has this first line.
fn rows_under(text: Str, first_line: Str) -> List<Text> {
  paragraph =
    text.split_text("\n\n").first_where(each => each.starts_with(first_line)) else return []
  paragraph.lines()[1..].map(row => copy row.trim())
}

test "the report accounts for every file once, and names each one that's unseen" (
  a_files: List<(Name, Contents)>,
  b_files: List<(Name, Contents)>,
) {
  text = report_on(generated_build(a_files), generated_build(b_files))
  totals = text.lines().first_where(line => line.starts_with("Pairs: ")) else panic("no totals")
  pair_count = totals.words().filter_map(word => word.to_int()).sum()
  for (label, files) in [("A", a_files[..]), ("B", b_files[..])] {
    unseen = files.filter(file => file.1 == :unseen)
    listed = rows_under(text, "Unseen").filter(row => row.starts_with(label))
    expect listed.map(row => row.words().get(2))
      == unseen.map(file => "{file.0.path}:").map(name => some(name[..]))
    twinless = rows_under(text, "Captured, but").count(row => row.starts_with(label))
    expect pair_count + unseen.size + twinless == files.size
  }
}

// Returns the numbers in the line that begins so.
fn numbers_in(text: Str, start: Str) -> List<Int> {
  line = text.lines().first_where(each => each.starts_with(start)) else return []
  line.words().filter_map(word => word.trim_suffix(",").to_int())
}

test "leaving files out changes no pair, and each file is still counted once" (
  a_files: List<(Name, Contents)>,
  b_files: List<(Name, Contents)>,
  ignored: List<Name>,
) {
  a = generated_build(a_files)
  b = generated_build(b_files)
  plain = report_on(a, b)
  text = report_on(a, b, "--ignore x " + ignored.map(name => "--ignore {name.path}").join(" "))
  wanted = rows_under(plain, "Pairs that disagree").filter(row => {
    Name.all.any(name => not ignored.has(name) and row.contains(name.path))
  })

  expect rows_under(text, "Pairs that disagree") == wanted
  [left_out, 0, unseen, twinless, 0] = numbers_in(text, "Set aside:") else panic("{text}")
  expect numbers_in(text, "Pairs:").sum() + left_out == numbers_in(plain, "Pairs:").sum()
  expect rows_under(text, "Captured, but").size + twinless
    == rows_under(plain, "Captured, but").size
  expect rows_under(text, "Unseen").map(row => copy row.trim_suffix(" (set aside)"))
    == rows_under(plain, "Unseen")
  expect rows_under(text, "Unseen").count(row => row.ends_with(" (set aside)")) == unseen
}

// What two builds did with one path. `needs` has the kinds that its pair differs in.
table Story | in_a: Str               | in_b: Str               | needs: Str {
  absent    | "none"                  | "none"                  | ""
  same      | "=1"                    | "=1"                    | ""
  dated     | "=2024-01-02"           | "=2025-03-04"           | "dates"
  both      | "=2024-01-02 /home/ann" | "=2025-03-04 /home/bob" | "dates paths"
  shuffled  | "=x\ny\n"               | "=y\nx\n"               | "order"
  changed   | "=2024-01-02 one"       | "=2025-03-04 two"       | "dates bytes"
  missed    | "none"                  | ""                      | ""
  lone      | "=1"                    | "none"                  | ""
}

// `files` has the paths that a pattern matches. The last columns are for a blind spot at d.
table Target | text: Str | files: Str        | matches_d: Bool | reaches_d: Bool {
  anything   | "*"       | "app d/app d/log" | true            | true
  any_app    | "app"     | "app d/app"       | false           | true
  top_app    | "/app"    | "app"             | false           | false
  folder     | "d/"      | "d/app d/log"     | true            | true
  logs       | "*/log"   | "d/log"           | false           | true
  typo       | "/ap"     | ""                | false           | false
}

table Use | prefix: Str {
  ignore  | "--ignore "
  only    | "--only "
  dates   | "--expect dates:"
  paths   | "--expect paths:"
  order   | "--expect order:"
}

test "the counts and the exit code are a plain model's" (
  stories: [Story; 3],
  options: List<(Use, Target)>,
  is_blind: Bool,
) {
  onlys = options.filter(option => option.0 == :only).map(option => option.1)
  var a = List<Text>(), b = List<Text>(), present = List<Str>()
  var matching = 0, disagreeing = 0, aside = SetAside {}, is_complete = true
  for at, path in ["app", "d/app", "d/log"] {
    story = stories[at]
    if story == :absent { continue }
    present.push(path)
    if story.in_a != "none" { a.push("{path}{story.in_a}") }
    if story.in_b != "none" { b.push("{path}{story.in_b}") }
    uses = options.filter(option => option.1.files.words().has(path)).map(option => option.0.name)
    is_left_out = uses.has("ignore") or (onlys.size > 0 and not uses.has("only"))
    match story {
      :missed if is_left_out => aside.unseen += 1
      :lone if is_left_out => aside.unpaired += 1
      :missed | :lone => is_complete = false
      _ if is_left_out => aside.left_out += 1
      :same => matching += 1
      _ if story.needs.words().all(kind => uses.has(kind)) => aside.expected += 1
      else => disagreeing += 1
    }
  }

  is_d_noise = options.any(option => option.0 == :ignore and option.1.matches_d)
    or (onlys.size > 0 and not onlys.any(target => target.reaches_d))
  if is_blind and is_d_noise { aside.blind_spots += 1 }
  if is_blind and not is_d_noise { is_complete = false }
  if onlys.any(target => not target.files.words().any(path => present.has(path))) {
    is_complete = false
  }

  if is_blind { b.push("!d/hidden") }
  given = noise_of(options.map(option => "{option.0.prefix}{option.1.text}").join(" "))
  made =
    compare(build_of_texts(a), build_of_texts(b), given, [], (_, capture) => capture.digest.bytes)
  counts: List<Int> = [
    aside.left_out,
    aside.expected,
    aside.unseen,
    aside.unpaired,
    aside.blind_spots,
  ]
  expect numbers_in(made.text, "Pairs:") == [matching, disagreeing]
  expect numbers_in(made.text, "Set aside:") == if options.is_empty() { [] } else { counts }
  expect made.verdict.exit_code
    == if disagreeing > 0 {
      1
    } else if is_complete and matching + aside.expected > 0 {
      0
    } else {
      3
    }
}

// Each build has one temporary file, and a log that gives its full path, followed by `rest`.
fn is_put_down_to_paths(folders: ([u8], [u8]), names: ([u8], [u8]), rest: Str) -> Bool {
  clues = pairing.clues_of(build_in(folders.0, names.0), build_in(folders.1, names.1))
  in_a = concat(["made ", folders.0, "/", names.0, rest])
  in_b = concat(["made ", folders.1, "/", names.1, rest])
  difference.explain(in_a, in_b, clues) is Difference { paths: some(_), unexplained: none, .. }
}

fn build_in(folder: [u8], name: [u8]) -> Build {
  var made = build_of(["x"])
  made.sightings[0].path = system.decode_file_name(name)
  made.origin = Origin { ..made.origin, folders: [system.decode_file_name(folder)] }
  made
}

test "a temporary name is a path, even with a plus in it or at the end of a sentence" {
  (a, b, rest) = each(("c++-3fa9c1.o", "c++-0b77de.o", "\n"), ("ccA1b2C3.o", "ccZ9y8X7.o", ".\n"))
  expect is_put_down_to_paths(("/srv/one", "/srv/two"), (a, b), rest)
}

test "a work folder whose name isn't UTF-8 is a path" {
  folders = (concat(["/srv/caf", [0xe9], "/one"]), concat(["/srv/caf", [0xe9], "/two"]))
  expect is_put_down_to_paths((folders.0, folders.1), ("x", "x"), "\n")
}

test "whatever byte a work folder or a temporary name has in it, it's a path" {
  byte = u8(each(1..256))
  if byte == '/' { return }
  folders = (concat(["/srv/", [byte], "one"]), concat(["/srv/", [byte], "two"]))
  names = (concat(["x", [byte], "3fa9c1", [byte]]), concat(["x", [byte], "0b77de", [byte]]))
  for rest in ["", "\0", " and", ". Done"] {
    expect is_put_down_to_paths((folders.0, folders.1), (names.0, names.1), rest)
  }
}

// Words for files in which aliases meet each other, longer paths, dates and other text.
table Word | text: Str {
  work     | "/work"
  src      | "/src"
  inner    | "/src/one"
  home     | "/home"
  folder   | "/srv/one"
  rest     | "/m.c"
  run_on   | "2"
  dot      | "."
  date     | " 2024-01-02 "
  line_end | "\n"
}

fn text_of(words: [Word]) -> Text { words.map(word => word.text).join("") }

fn aliases_among(words: [Word]) -> Text {
  words.map(word => word.text).filter(text => text.starts_with("/")).join(" ")
}

test "an alias gives the report that a recorded name of a work folder would" (
  words: List<(Word, Word)>,
  chosen: List<Word>,
) {
  a = build_of(["f={text_of(words.map(both => both.0))}"])
  b = build_of(["f={text_of(words.map(both => both.1))}"])
  aliases = aliases_among(chosen)
  folders = a.origin.folders + aliases.words().map(path => copy path)
  recorded = Build { ..a, origin: Origin { ..a.origin, folders } }
  options = each("", "--expect paths:f")
  expect report_on(a, b, options, aliases) == report_on(recorded, b, options)
}

test "whatever the aliases, files that differ don't match, and a changed word isn't expected" (
  before: List<Word>,
  after: List<Word>,
  chosen: List<Word>,
) {
  // A word that's part of a name directly in /home is a path, even without aliases.
  start = text_of(before)
  if start.cut_last('/') is (parent, some(name)) and parent.ends_with("/home") {
    if not name.has(' ') and not name.has('\n') { return }
  }

  aliases = "/work /src {aliases_among(chosen)}"
  a = build_of(["f=/work {start}x{text_of(after)}"])
  for (word, pairs) in [("x", "0 disagreeing"), ("y", "1 disagreeing")] {
    b = build_of(["f=/src {start}{word}{text_of(after)}"])
    expect report_on(a, b, "--expect paths:f --expect dates:f", aliases)
      .contains("Pairs: 0 matching, {pairs}")
  }
}

test "aliases change no pair" (a_files: List<(Bool, Word)>, b_files: List<(Bool, Word)>) {
  [a, b] = [("a", a_files[..]), ("b", b_files[..])].map(((side, files)) => {
    written = List.filled_by(files.size, at => "t.{side}{at}={files[at].0} {files[at].1.text}")
    build_of_texts(written)
  }) else panic("there are two builds")

  plain = report_on(a, b)
  text = report_on(a, b, aliases: "/work /src /src/one /home")
  expect rows_under(text, "Pairs that disagree").map(row => row.cut(':').0)
    == rows_under(plain, "Pairs that disagree").map(row => row.cut(':').0)
  for paragraph in ["Pairs:", "Captured, but"] {
    expect rows_under(text, paragraph) == rows_under(plain, paragraph)
  }
}
