// Compares two builds, and writes the report.
import codec
import system
import ./alias { Alias }
import ./build { Build, Capture, DatedSpot, Side, Sighting }
import ./difference { Difference, Example }
import ./findings { Findings, SetAside, Verdict }
import ./likeness { Profile }
import ./noise { Noise }
import ./pairing
import ./pairs { Pair, Pairs }
import ./standings { Differences }

pub data Report { verdict: Verdict, text: Text }

type Comparison {
  a: read Build,
  b: read Build,
  noise: read Noise,
  found: read Findings,
  differences: read Differences,
}

const divergence = "The builds first diverge at"
const agreement = "The builds agree: every file was captured, and matches its twin.\n"
const partial_agreement = "The builds agree, apart from what was set aside.\n"

// The report's verdict and its first lines are the right ones for these pairs.
pub spec fn is_true_to(
  made: Report,
  a: Build,
  b: Build,
  pairs: [Pair],
  noise: Noise,
  differences: Differences,
) -> Bool {
  opaque
  if any pair in pairs { standings.disagrees(pair, a, b, noise, differences) } {
    made.verdict is :diverge and any pair in pairs {
      standings.is_first_to_disagree(pair, a, b, pairs, noise, differences)
        and leads_with(made.text, pair, a, b)
    }
  } else if findings.all_match(a, b, pairs, noise, differences) {
    made.verdict is :agree
      and made.text.starts_with(
        if findings.agree_in_full(a, b, pairs, noise) { agreement } else { partial_agreement }
      )
  } else {
    made.verdict is :inconclusive and made.text.starts_with("Inconclusive")
  }
}

spec fn leads_with(text: Str, pair: Pair, a: Build, b: Build) -> Bool {
  a.sightings.get(pair.a) is some(in_a)
    and b.sightings.get(pair.b) is some(in_b)
    and text.starts_with(heading(divergence, in_a, in_b))
}

pub fn compare<E>(
  a: Build,
  b: Build,
  noise: Noise,
  aliases: [Alias],
  contents: fn(Side, Capture) -> List<u8> fails E,
) -> Report {
  claim if succeeds {
    any pairing.pair_up(_, _, _) returned paired {
      any report_of(_, _, _, _, differences) returned _ {
        is_true_to(result, a, b, paired.all, noise, differences)
      }
    }
  }

  // The whole builds are paired, whatever is set aside.
  claim before pairing.pair_up(first, second, _) { identical(first, a) and identical(second, b) }

  // Pairing knows nothing of the aliases, and each difference is sorted with all of them.
  claim before Profile.of(_, used) { identical(used, pairing.clues_of(a, b)) }
  claim before difference.explain(_, _, used) {
    every each in aliases { used.known_folders.has(each.path) }
  }

  clues = pairing.clues_of(a, b)
  paired = pairing.pair_up(a, b, (side, capture) => Profile.of(contents(side, capture), clues))

  // The aliases come in only now, since no option may change which files are paired.
  aliased = clues.with_aliases(aliases)
  differences = Map.of(standings.differing(a, b, paired, noise), pair => {
    in_a = contents(:a, capture_of(a.sightings[pair.a]))
    in_b = contents(:b, capture_of(b.sightings[pair.b]))
    (pair, difference.explain(in_a, in_b, aliased))
  })

  report_of(a, b, paired, noise, differences)
}

fn report_of(a: Build, b: Build, paired: Pairs, noise: Noise, differences: Differences) -> Report {
  require paired.all.all(pair => pair.a < a.sightings.size and pair.b < b.sightings.size)
  claim is_true_to(result, a, b, paired.all, noise, differences)

  found = findings.judge(a, b, paired, noise, differences)
  Report { verdict: found.verdict, text: Comparison { a, b, noise, found, differences }.text() }
}

fn capture_of(file: Sighting) -> Capture {
  :captured(capture) = file.fate else panic("only captures are paired")
  capture
}

fn Comparison.text(self) -> Text {
  claim match @found.verdict {
    :diverge =>
      @found.pairs.disagreeing.first() is some(first) and leads_with(result, first, @a, @b)
    :agree => result.starts_with(
      if @found.set_aside() == SetAside {} { agreement } else { partial_agreement }
    )
    :inconclusive => result.starts_with("Inconclusive")
  }

  "{@lead()}\n{@body()}"
}

fn Comparison.body(self) -> Text {
  [
    @earlier_misses(),
    @first_unexplained(),
    @totals(),
    @set_aside(),
    section("Pairs that disagree, earliest first", @disagreement_rows()),
    section(
      "Unseen",
      both_sides(@found.a.unseen.all, @found.b.unseen.all, (side, file) => @unseen_row(side, file)),
    ),
    section(
      "Captured, but with no twin to compare",
      both_sides(@found.a.unpaired.remaining, @found.b.unpaired.remaining, file_row),
    ),
    section(
      "Blind spots, where files may have come and gone unnoticed",
      both_sides(@found.a.blind_spots.remaining, @found.b.blind_spots.remaining, blind_spot_row),
    ),
  ]
    .filter(paragraph => not paragraph.is_empty())
    .join("\n")
}

fn Comparison.lead(self) -> Text {
  match @found.verdict {
    :diverge => @details(divergence, 0)
    :agree if @found.set_aside() == SetAside {} => agreement
    :agree => partial_agreement
    :inconclusive if not @found.pairs.has_agreement() =>
      "Inconclusive: there was no pair to compare.\n"
    :inconclusive => "Inconclusive: no pair disagrees, but not everything could be compared.\n"
  }
}

fn Comparison.earlier_misses(self) -> Text {
  first = @found.pairs.disagreeing.first() else return ""
  time = standings.time_of(first, @a, @b)
  missed = [@found.a, @found.b].flat_map(left => left.unseen.remaining + left.unpaired.remaining)
  count = missed.count(file => file.time < time)
  if count == 0 { return "" }
  "They may diverge sooner: {count.with_noun("earlier file", "earlier files")} couldn't be compared.\n"
}

fn Comparison.first_unexplained(self) -> Text {
  match @found.pairs.disagreeing.find_where(pair => @differences[pair].unexplained is not none) {
    none | some(0) => ""
    some(rank) => @details("The first unexplained bytes are in", rank)
  }
}

fn Comparison.details(self, opening: Str, rank: Size) -> Text {
  pair = @found.pairs.disagreeing[rank]
  var rows: List<Text> = ["paired by {pair.basis.text}"]
  for (kind, example) in examples(@differences[pair]) {
    rows.push("{kind}, first at")
    for (side, excerpt) in [(Side.a, example.a), (Side.b, example.b)] {
      rows.push("  {side.label}  byte {excerpt.at}  \"{codec.escape_bytes(excerpt.bytes)}\"")
    }
  }

  heading(opening, @a.sightings[pair.a], @b.sightings[pair.b]) + indented(rows)
}

// Names two files, and says when each closed and where its copy is.
fn heading(opening: Str, in_a: Sighting, in_b: Sighting) -> Text {
  section("{opening} {title(in_a, in_b)}", [file_row(:a, in_a), file_row(:b, in_b)])
}

fn Comparison.totals(self) -> Text {
  rows = [(Side.a, @a.origin, @found.a), (Side.b, @b.origin, @found.b)].map(
    ((side, origin, left)) => {
      "{side.label}  {shown(origin.folders[0])}: {left.unseen.remaining.size} unseen, {left.unpaired.remaining.size} with no twin"
    }
  )

  section(
    "Pairs: {@found.pairs.matching.size} matching, {@found.pairs.disagreeing.size} disagreeing",
    rows,
  )
}

fn Comparison.set_aside(self) -> Text {
  if @noise.rules.is_empty() { return "" }
  SetAside { left_out, expected, unseen, unpaired, blind_spots } = @found.set_aside()
  "Set aside: pairs left out {left_out}, pairs expected {expected}, "
    + "unseen {unseen}, no twin {unpaired}, blind spots {blind_spots}\n"
    + indented(@found.idle.map(rule => "{shown(rule.given)} matches no file"))
}

fn Comparison.unseen_row(self, side: Side, file: Sighting) -> Text {
  file_row(side, file) + if @noise.leaves_out(file.path) { " (set aside)" } else { "" }
}

fn Comparison.disagreement_rows(self) -> List<Text> {
  @found.pairs.disagreeing.map(pair => {
    kinds = examples(@differences[pair]).map(((kind, _)) => kind).join(", ")
    name = title(@a.sightings[pair.a], @b.sightings[pair.b])
    "{seconds(standings.time_of(pair, @a, @b))}  {name}: {kinds}"
  })
}

fn title(a: Sighting, b: Sighting) -> Text {
  in_a = shown(a.path)
  in_b = shown(b.path)
  if in_a == in_b { in_a } else { "{in_a} ~ {in_b}" }
}

fn examples(found: Difference) -> List<(Text, Example)> {
  var all = List<(Text, Example)>()
  if found.dates is some(example) { all.push(("embedded dates", example)) }
  if found.paths is some(example) { all.push(("embedded paths", example)) }
  if found.reordering is some(example) { all.push(("reordered lines", example)) }
  if found.unexplained is some(example) { all.push(("unexplained bytes", example)) }
  all
}

fn section(first_line: Str, rows: [Text]) -> Text {
  if rows.is_empty() { "" } else { "{first_line}\n{indented(rows)}" }
}

fn indented(rows: [Text]) -> Text { rows.map(row => "  {row}\n").join("") }

fn both_sides<T>(a: [T], b: [T], row: fn(Side, T) -> Text) -> List<Text> {
  a.map(item => row(:a, item)) + b.map(item => row(:b, item))
}

fn file_row(side: Side, file: Sighting) -> Text {
  fate = match file.fate {
    :captured(capture) => "copied to {side.name}/{capture.number}"
    :unseen(miss) => "{miss.text}"
  }

  "{side.label}  {seconds(file.time)}  {shown(file.path)}: {fate}"
}

fn blind_spot_row(side: Side, dated: DatedSpot) -> Text {
  what = match dated.spot {
    :late_folder(path) => "{shown(path)}/ was in use before it could be watched"
    :unwatched_folder(path, reason) => "{shown(path)}/ couldn't be watched: {reason}"
    :events_lost => "the kernel dropped events (see fs.inotify.max_queued_events)"
    :work_folder_gone => "the work folder was removed or moved"
    :cut_short => "the watcher didn't finish"
    :swapped_names(one, other) => "{shown(one)} and {shown(other)} may have swapped names"
  }

  "{side.label}  {what}"
}

fn seconds(micros: Int) -> Text { "{(F64(micros) / 1e6).to_fixed(3)}s" }

// A build chooses its names, so one mustn't be able to add a line or steer the terminal.
fn shown(path: Str) -> Text {
  bytes = system.encode_file_name(path) else copy path.bytes
  is_safe =
    bytes.utf8() is some(text) and not text.char_list().any(c => c < ' ' or c.is_unsafe_to_print())
  if is_safe { path } else { codec.escape_bytes(bytes) }
}
