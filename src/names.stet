// Tells which parts of a path may be random, by comparing the names that the two builds used.

pub const word_bytes = ascii_set_where(c => c is 'a'..='z' | 'A'..='Z' | '0'..='9' | '_')

// Inside a file, a name is taken to end at any other byte.
pub const name_bytes =
  ascii_set_where(c => c is 'a'..='z' | 'A'..='Z' | '0'..='9' | '_' | '.' | '-')

// mkstemp and its relatives fill in at least this many characters.
const min_random_letters = 6

const uuid_layout = "xxxxxxxx-xxxx-xxxx-xxxx-xxxxxxxxxxxx"

// The words that both builds have in their paths. Those aren't random, however they look.
pub type SharedWords { words: Set<Text> }

pub fn SharedWords.new(a_paths: [Text], b_paths: [Text]) -> SharedWords {
  SharedWords { words: words_of(a_paths).intersection(words_of(b_paths)) }
}

// Returns the path with a NUL, which no name can hold, for each word that may be random. So
// tmp/ccA1b2C3.s and tmp/ccxqzrtw.s have the same shape.
pub fn SharedWords.shape(self, path: Str) -> Text {
  word_runs(path).map(run => if @may_be_random(run) { "\0" } else { run }).join("")
}

// A random name may by chance be all in lower case, as parser.o is. So that's enough to share a
// shape, but some path of that shape has to pass this stricter test.
pub fn SharedWords.looks_random(self, path: Str) -> Bool {
  word_runs(path).any(run => {
    @may_be_random(run)
      and (is_uuid(run) or has_digit(run) or run.bytes[1..].any(byte => byte is 'A'..='Z'))
  })
}

// Returns the random names of files and folders in a path, or the parts of them that would be taken
// for names inside a file. A bare number is left out, since there it could mean anything.
pub fn SharedWords.temporary_names(self, path: Str) -> List<Text> {
  runs(path, name_bytes)
    .map(name => name.trim_end_chars("."))
    .filter(name => @looks_random(name) and name.to_u64() is none)
    .map(name => copy name)
}

fn SharedWords.may_be_random(self, run: Str) -> Bool {
  word_bytes.has(run[0])
    and not @words.has(run)
    and (has_digit(run) or run.size >= min_random_letters)
}

fn has_digit(word: Str) -> Bool { word.bytes.any(byte => byte.is_digit()) }

fn words_of(paths: [Text]) -> Set<Text> {
  var words = Set<Text>()
  for path in paths {
    for run in word_runs(path) { words.add(run) }
  }

  words
}

fn is_uuid(text: [u8]) -> Bool {
  if text.size != uuid_layout.size { return false }
  for at, byte in text {
    fits = if uuid_layout[at] == '-' { byte == '-' } else { byte.to_digit(16) is not none }
    if not fits { return false }
  }

  true
}

// Splits a path into its words, and what's between them. A UUID is one word, whatever it touches.
fn word_runs(path: Str) -> List<Str> {
  var found = List<Str>(), from = 0, at = 0
  while path.bytes.slice(at, at + uuid_layout.size) is some(next) {
    if is_uuid(next) {
      found.append(runs(path[from..at], word_bytes))
      from = at + next.size
      found.push(path[at..from])
      at = from
    } else {
      at += 1
    }
  }

  found + runs(path[from..], word_bytes)
}

// Splits a path into its runs of these bytes, and what's between them.
fn runs(path: Str, set: AsciiSet) -> List<Str> {
  var found = List<Str>(), rest = path
  while not rest.is_empty() {
    size = if set.has(rest[0]) { rest.skip(0, set) } else { rest.find_in(set) else rest.size }

    found.push(rest[..size])
    rest = rest[size..]
  }

  found
}
