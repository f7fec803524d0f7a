fn track(song_id: Int, performers: [Text], seconds: Length, fade_points: [Length] = []) -> Track {
  Track { edit_id: song_id, song_id, performers, seconds, fade_points, suits_mornings: true }
}

fn whole(track: Track) -> Cut { Cut { track, seconds: track.seconds } }

fn gap_of(seconds: Length, log: [Play] = []) -> Gap {
  Gap { seconds, overlap: 3, artist_spacing: 600, song_spacing: 3600, log }
}

fn is_approved(cuts: [Cut], gap: Gap) -> Bool { approve(cuts, gap) is not none }

test "played lengths minus overlaps have to equal the gap" {
  cuts = [whole(track(1, ["asa"], 200)), whole(track(2, ["tems"], 100))]
  expect approve(cuts, gap_of(297)) is some(fill)
    and fill.slots.map(slot => slot.starts) == [0, 197]
  expect not is_approved(cuts, gap_of(296)) and not is_approved(cuts, gap_of(298))
}

test "a fill has one to four songs" {
  cuts = List.filled_by(5, i => whole(track(i, ["artist {i}"], 103)))
  expect is_approved(cuts[..1], gap_of(103)) and is_approved(cuts[..4], gap_of(403))
  expect not is_approved([], gap_of(3)) and not is_approved(cuts, gap_of(503))
}

test "a track ends at a fade point or at its end" {
  for seconds in 1..=201 {
    cut = Cut { track: track(1, ["asa"], 200, [90, 150]), seconds }
    expect is_approved([cut], gap_of(seconds)) == (seconds is 90 | 150 | 200)
  }
}

test "every song is heard by itself for at least a second" {
  (first, last) = (whole(track(1, ["asa"], 100)), whole(track(2, ["tems"], 100)))
  expect is_approved([first, whole(track(3, ["rema"], 7)), last], gap_of(201))
  expect not is_approved([first, whole(track(3, ["rema"], 6)), last], gap_of(200))
  expect not is_approved([first, whole(track(3, ["rema"], 3))], gap_of(100))
}

test "an edit that doesn't suit mornings is refused" {
  explicit = Track { ..track(1, ["asa"], 200), suits_mornings: false }
  expect not is_approved([whole(explicit)], gap_of(200))
}

test "a fill doesn't repeat a song or a performer" {
  essence = whole(track(1, ["wizkid", "tems"], 100))
  expect not is_approved([essence, whole(track(2, ["tems"], 100))], gap_of(197))
  expect not is_approved([essence, whole(track(1, ["a cover band"], 100))], gap_of(197))
}

test "spacing runs from the end of one play to the start of the next, in both directions" {
  cuts = [whole(track(1, ["wizkid", "tems"], 200))]
  for (song_id, performer, spacing) in [(2, "tems", 600), (1, "someone else", 3600)] {
    for (starts, is_clear) in [
      (-spacing - 100, true),
      (-spacing - 99, false),
      (50, false),
      (spacing + 199, false),
      (spacing + 200, true),
    ] {
      play = Play { song_id, performers: [performer], starts, seconds: 100 }
      expect is_approved(cuts, gap_of(200, [play])) == is_clear
    }
  }
}
