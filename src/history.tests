import ./samples { sighting }

test "a merged history names each sighting once, newest first" {
  first = History { listed: [sighting("ada", 1), sighting("bo", 3)] }
  second = History { listed: [sighting("bo", 3), sighting("cy", 2)] }
  merged = first.merged(second)
  expect merged == History { listed: [sighting("bo", 3), sighting("cy", 2), sighting("ada", 1)] }
  expect (merged.oldest(), merged.newest()) == (1, 3)
}

test "a long history owns up to the sightings that it no longer names" {
  short = History { listed: List.filled_by(20, i => sighting("ada", i + 1)) }.shortened()
  expect short.listed == List.filled_by(16, i => sighting("ada", 20 - i))
  expect short.unlisted_until == 4
  expect short.oldest() == 0
}
