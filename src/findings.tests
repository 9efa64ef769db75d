import ./difference { Difference }
import ./samples { build_of }

fn judged(a: Build, b: Build, together: [(Size, Size)]) -> Findings {
  var paired = Pairs()
  for (i, j) in together { paired.offer(Pair { a: i, b: j, basis: :name }) }
  differences = Map.of(paired.all, pair => (pair, Difference {}))
  judge(a, b, paired, Noise {}, differences)
}

test "builds agree if all their files were captured, paired and equal" {
  expect judged(build_of(["x=1"]), build_of(["x=1"]), [(0, 0)]).verdict == :agree
}

test "an unseen file, an unpaired one, a blind spot or an empty watch leaves it open" {
  whole = build_of(["x=1"])
  partial =
    each(build_of(["x=1", "y"]), build_of(["x=1", "y=2"]), build_of(["x=1"], spots: [:events_lost]))

  expect judged(whole, partial, [(0, 0)]).verdict == :inconclusive
  expect judged(partial, whole, [(0, 0)]).verdict == :inconclusive
  expect judged(build_of([]), build_of([]), []).verdict == :inconclusive
}

test "the earliest disagreement comes first, whichever build was ahead" {
  a = build_of(["x=1", "y=1", "z=1"], start: 9000)
  b = build_of(["x=1", "z=2", "y=2"])
  found = judged(a, b, [(0, 0), (1, 2), (2, 1)])
  expect found.verdict == :diverge and found.pairs.matching.size == 1
  expect found.pairs.disagreeing.map(pair => a.sightings[pair.a].path) == ["z", "y"]
}
