// What a volunteer's options say doesn't matter.
import ./arguments { BadOption }
import ./build { BlindSpot, Build }
import ./difference { Difference }
import ./pattern { Pattern }

// The kinds of difference that can be expected.
pub type Kind = dates | paths | order

pub type Effect = ignore | only | expected(Kind)

// One option. `given` is how it was written, as in "--ignore cache/".
pub data Rule { effect: Effect, pattern: Pattern, given: Text }

// The rules are in the order that they were given.
pub data Noise { rules: List<Rule> = [] }

pub fn Rule.ignore(value: Str) -> Rule { rule_of(:ignore, value, "--ignore {value}") }
pub fn Rule.only(value: Str) -> Rule { rule_of(:only, value, "--only {value}") }

pub fn Rule.expected(value: Str) -> Rule {
  given = "--expect {value}"
  (name, rest) = value.cut(':')
  (some(kind), some(text)) = (Kind.from_name(name), rest)
    else fail BadOption { message: "{given}: it has to begin with dates:, paths: or order:" }
  rule_of(:expected(kind), text, given)
}

fn rule_of(effect: Effect, text: Str, given: Str) -> Rule {
  parsed = Pattern.parse(text)
    else fail BadOption { message: "{given}: a name in a pattern can't be empty, . or .." }
  Rule { effect, pattern: parsed, given }
}

spec fn Noise.names(self, effect: Effect, path: Str) -> Bool {
  any rule in @rules { rule.effect == effect and rule.pattern.matches(path) }
}

pub fn Noise.leaves_out(self, path: Str) -> Bool {
  claim result
    == (@names(:ignore, path)
      or (any rule in @rules { rule.effect is :only }) and not @names(:only, path))
  claim never panics
  claim terminates

  @any_matches(:ignore, path) or (@has_only() and not @any_matches(:only, path))
}

// Says whether there's a difference, and each of its kinds is expected in this file.
pub fn Noise.expects(self, found: Difference, path: Str) -> Bool {
  // Unexplained bytes are never expected, and nor is a kind that no option expects in this file.
  claim if found.unexplained is not none { not result }
  claim if found.dates is not none and not @names(:expected(:dates), path) { not result }
  claim if found.paths is not none and not @names(:expected(:paths), path) { not result }
  claim if found.reordering is not none and not @names(:expected(:order), path) { not result }

  Difference { dates, paths, reordering, unexplained } = found
  found != Difference {}
    and unexplained is none
    and (dates is none or @any_matches(:expected(:dates), path))
    and (paths is none or @any_matches(:expected(:paths), path))
    and (reordering is none or @any_matches(:expected(:order), path))
}

// It goes if its folder is ignored, or if there's an --only and none could match below that folder.
pub fn Noise.sets_aside(self, spot: BlindSpot) -> Bool {
  // One that may have hidden any file at all always stays.
  claim if spot is not (:late_folder(_) | :unwatched_folder(_, _)) { not result }
  claim never panics
  claim terminates

  folder = spot.folder()
  if folder.is_empty() { return false }
  is_wanted = @rules.any(rule => rule.effect is :only and rule.pattern.could_match_below(folder))
  @any_matches(:ignore, folder) or (@has_only() and not is_wanted)
}

// Returns the rules that match no file of either build, which may have been mistyped.
pub fn Noise.idle_rules(self, a: Build, b: Build) -> List<Rule> {
  @rules.filter(rule => not rule.matches_a_file(a) and not rule.matches_a_file(b))
}

pub fn Rule.matches_a_file(self, one: Build) -> Bool {
  one.sightings.any(file => @pattern.matches(file.path))
}

fn Noise.has_only(self) -> Bool { @rules.any(rule => rule.effect is :only) }

fn Noise.any_matches(self, effect: Effect, path: Str) -> Bool {
  @rules.any(rule => rule.effect == effect and rule.pattern.matches(path))
}

// Without options, nothing is set aside.
pub proof fn none_by_default(path: Str, found: Difference, spot: BlindSpot) {
  claim not Noise {}.leaves_out(path)
  claim not Noise {}.expects(found, path)
  claim not Noise {}.sets_aside(spot)
}
