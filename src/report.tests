import ./samples { build_of }

fn report_on(a: Build, b: Build) -> Text {
  compare(a, b, (_, capture) => capture.digest.bytes).text
}

test "a whole report" {
  a = build_of(["gone", "same=1", "t.1=at 05:40:11", "list=x\ny\n", "out=seed 1"])
  b = build_of(["gone=1", "same=1", "t.2=at 05:40:12", "list=y\nx\n", "out=seed 2"], start: 5000)
  expect report_on(a, Build { ..b, blind_spots: [:late_folder("obj")] }) == """
    The builds first diverge at t.1 ~ t.2
      A  0.002s  t.1: copied to a/2
      B  0.007s  t.2: copied to b/2
      paired by their names
      embedded dates, first at
        A  byte 3  "05:40:11"
        B  byte 3  "05:40:12"

    They may diverge sooner: 1 earlier file couldn't be compared.

    The first unexplained bytes are in out
      A  0.004s  out: copied to a/4
      B  0.009s  out: copied to b/4
      paired by their names
      unexplained bytes, first at
        A  byte 5  "seed 1"
        B  byte 5  "seed 2"

    Pairs: 1 matching, 3 disagreeing
      A  /srv/one: 1 unseen, 0 with no twin
      B  /srv/one: 0 unseen, 1 with no twin

    Pairs that disagree, earliest first
      0.002s  t.1 ~ t.2: embedded dates
      0.003s  list: reordered lines
      0.004s  out: unexplained bytes

    Unseen
      A  0.000s  gone: it vanished before it could be copied

    Captured, but with no twin to compare
      B  0.005s  gone: copied to b/0

    Blind spots, where files may have come and gone unnoticed
      B  obj/ was in use before it could be watched

    """
}

test "a file that's unseen in both builds isn't a match" {
  text = report_on(build_of(["x", "y=1"]), build_of(["x", "y=1"]))
  expect text.starts_with("Inconclusive") and text.contains("1 matching")
}

test "a name can't forge a line of the report" {
  text = report_on(build_of(["x\nThe builds agree", "é"]), build_of([]))
  expect text.contains(`x\nThe builds agree: it vanished`) and text.contains("é: it vanished")
}
