import ./samples { build_of }

fn sample() -> Text {
  made = build_of(["x", "y", "x=1"])
  encode([
    :began(made.origin),
    :sighting(0, made.sightings[0]),
    :sighting(1, made.sightings[1]),
    :sighting(0, made.sightings[2]),
    :sighting(1, none),
    :finished,
  ])
}

test "a later entry replaces an earlier one" {
  decoded = decode(sample())
  expect decoded.sightings.map(file => file.digest()) == ["1"] and decoded.blind_spots.is_empty()
}

test "a sighting from before may_be_touch was saved is a sure version" {
  older = sample().replace(`,"may_be_touch":false`, "")
  expect not older.contains("may_be_touch") and decode(older) == decode(sample())
}

test "a journal from before named_at was saved still opens" {
  older = sample().replace(`,"named_at":0`, "")
  expect not older.contains("named_at") and decode(older) == decode(sample())
}

test "a journal that's cut off anywhere says so" {
  whole = sample()
  for size in whole.find_or_end('\n') + 1..whole.size {
    expect decode(whole[..size]).blind_spots.map(dated => dated.spot) == [:cut_short]
  }
}

test "a damaged line is refused, and not skipped" {
  expect decode(sample().replace("/srv/one", "")) fails BadLine { number: 1 }
  expect decode("") fails BadLine { number: 1 }
  expect decode(sample().replace("[1,", "[7,")) fails BadLine { number: 3 }
  expect decode(sample().replace("vanished", "?")) fails BadLine { number: 2 }
}

test "a journal from before is_moved_out and is_by_name were saved still opens" {
  older = sample().replace(`,"is_moved_out":false,"is_by_name":false`, "")
  expect not older.contains("is_moved_out") and decode(older) == decode(sample())
}

test "a blind spot is dated by the files that were named before it" {
  made = build_of(["d/x"])
  journal = encode([
    :began(made.origin),
    :blind_spot(:late_folder("e")),
    :sighting(0, Sighting { ..made.sightings[0], named_at: 5 }),
    :blind_spot(:late_folder("d")),
    :sighting(1, Sighting { ..made.sightings[0], named_at: 9 }),
    :finished,
  ])

  expect decode(journal).blind_spots == [
    DatedSpot { spot: :late_folder("e"), last_named_at: none },
    DatedSpot { spot: :late_folder("d"), last_named_at: 5 },
  ]
}

test "a blind spot that comes again is listed once, in its first place and with its later date" {
  made = build_of(["d/x"])
  journal = encode([
    :began(made.origin),
    :blind_spot(:late_folder("d")),
    :blind_spot(:late_folder("e")),
    :sighting(0, Sighting { ..made.sightings[0], named_at: 5 }),
    :blind_spot(:late_folder("d")),
    :finished,
  ])

  expect decode(journal).blind_spots == [
    DatedSpot { spot: :late_folder("d"), last_named_at: 5 },
    DatedSpot { spot: :late_folder("e"), last_named_at: none },
  ]
}
