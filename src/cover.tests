import ./build { BlindSpot }
import ./samples { build_of }

fn cover_of(spot: BlindSpot) -> Cover { Cover.of(build_of([], spots: [spot]), SharedWords([], [])) }

// Any time above 0 is after the blind spot.
fn file_at(path: Str, named_at: Int = 0) -> Sighting {
  Sighting { ..build_of([path]).sightings[0], named_at }
}

test "a late folder may hide any file below it, but only more of one that was there before" {
  hidden = cover_of(:late_folder("d"))
  expect hidden.may_hide_a_file("d/e/f") and hidden.may_hide_more_of(file_at("d/e/f"))
  expect not hidden.may_hide_more_of(file_at("d/e/f", named_at: 1))
  expect not hidden.may_hide_a_file("dd/f") and not hidden.may_hide_more_of(file_at("dd/f"))
}

test "a swap may hide a file anywhere, but only more of one that it names" {
  hidden = cover_of(:swapped_names("x", "y"))
  expect hidden.may_hide_a_file("z") and not hidden.may_hide_more_of(file_at("z"))
  expect hidden.may_hide_more_of(file_at(each("x", "y/f"), named_at: 1))
}
