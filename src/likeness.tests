import ./samples

fn profile(file: Str) -> Profile { Profile.of(file, samples.clues()) }
fn matches(a: [Str], b: [Str]) -> List<Match> { best_matches(a.map(profile), b.map(profile)) }

test "dates and paths aren't part of a profile" {
  expect profile("lexer 05:40:11 /srv/one ccA1b2C3.s")
    == profile("lexer 05:40:12 /srv/second ccZ9y8X7.s")
  expect profile("x").fingerprint != profile("y").fingerprint
}

test "rare words find a file's twin, and common ones don't count" {
  a = ["common lexer token 1", "common parser tree 2", "common alone"]
  b = ["common parser tree 3", "common other", "common lexer token 4"]
  expect matches(a, b)
    == [Match { a: 0, b: 2, is_strong: true }, Match { a: 1, b: 0, is_strong: true }]
}

test "one word in common among many is a weak match" {
  expect matches(["lexer token next"], ["parser tree next"])
    == [Match { a: 0, b: 0, is_strong: false }]
}

test "a tie is no match" {
  expect matches(["lexer parser"], ["lexer", "parser"]).is_empty()
}

test "the file with the most words in common wins, whichever comes first" {
  (b, twin) = each((["lexer token", "parser"], 0), (["parser", "lexer token"], 1))
  expect matches([each("lexer token parser", "parser lexer token")], b).map(found => found.b)
    == [twin]
}
