import ./samples { build_of, noise_of }

fn kept(options: Str) -> List<Str> {
  given = noise_of(options)
  ["app", "bin/app", "bin/tool", "tmp/x"].filter(path => not given.leaves_out(path))
}

test "--ignore leaves out what matches, and --only all that no --only matches" {
  expect kept("") == ["app", "bin/app", "bin/tool", "tmp/x"]
  expect kept("--ignore app --ignore tmp") == ["bin/tool"]
  expect kept("--only /app --only tmp") == ["app", "tmp/x"]
  expect kept(each("--only bin --ignore app", "--ignore app --only bin")) == ["bin/tool"]
}

test "a blind spot is set aside if it's ignored, or no --only could match below it" {
  spot = each(BlindSpot.late_folder("obj/d"), :unwatched_folder("obj/d", "denied"))
  for options in [
    "--ignore d",
    "--ignore /obj",
    "--only /app",
    "--only obj/e/f --only /bin",
    "--only f --ignore d",
  ] {
    expect noise_of(options).sets_aside(spot)
  }

  for options in [
    "",
    "--ignore f",
    "--ignore obj/d/*",
    "--only app",
    "--only /obj",
    "--only /app --only */d/f",
  ] {
    expect not noise_of(options).sets_aside(spot)
  }
}

test "a blind spot that names no folder always stays" {
  spot = each(
    BlindSpot.events_lost,
    :work_folder_gone,
    :cut_short,
    :swapped_names("d/x", "d/y"),
    :late_folder(""),
    :unwatched_folder("", "denied"),
  )

  expect not noise_of(each("--ignore *", "--ignore /*", "--only /app")).sets_aside(spot)
}

test "a rule is idle if it matches no captured or unseen file of either build" {
  given = noise_of("--only /z --ignore x --ignore w/ --only y --ignore x --only /z")
  idle = given.idle_rules(build_of(["x=1"]), build_of(["y"]))
  expect idle.map(rule => rule.given) == ["--only /z", "--ignore w/", "--only /z"]
}
