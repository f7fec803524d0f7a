import ./rules { Play }

fn item(
  song_id: Int,
  performers: [Text],
  fade_points: [Length] = [],
  is_local: Bool = true,
) -> Item {
  track = Track { edit_id: 0, song_id, performers, seconds: 200, fade_points, suits_mornings: true }
  Item { track, kind: Kind { is_local, language: none } }
}

fn gap_of(seconds: Length, log: [Play] = []) -> Gap {
  Gap { seconds, overlap: 3, artist_spacing: 600, song_spacing: 3600, log }
}

test "an item is shelved once at each length that fits, unless it doesn't suit mornings" {
  var explicit = item(3, ["rema"], [90])
  explicit.track.suits_mornings = false
  library = [item(1, ["asa"], [90, 90, 150]), item(2, ["adele"], [90], is_local: false), explicit]

  shelves = Stock.of(library, gap_of(150)).shelves
  expect shelves.map(shelf => shelf.items_by_length.map((length, items) => (length, copy items)))
    == [[(90, [0]), (150, [0])], [(90, [1])]]
}

test "a guest's last play keeps an item off the air for part of the gap" {
  log = [Play { song_id: 9, performers: ["tems"], starts: -700, seconds: 200 }]
  stock = Stock.of([item(1, ["wizkid", "tems"]), item(2, ["wizkid"])], gap_of(600, log))
  expect not stock.is_clear(0, 99, 299) and stock.is_clear(0, 100, 300)
  expect stock.is_clear(1, 0, 200)
}

type NearGap = Int where -400 <= it <= 700

test "a length is shelved exactly if the log lets it be played somewhere in the gap" (
  plays: List<NearGap>,
  fade: u8,
) {
  log = plays.map(starts => Play { song_id: 9, performers: ["tems"], starts, seconds: 20 })
  gap = Gap { ..gap_of(300, log), artist_spacing: 30 }
  lengths: List<Length> = [200, 1 + Int(fade) % 200]
  stock = Stock.of([item(1, ["wizkid", "tems"], lengths)], gap)
  for length in lengths {
    has_room =
      List.filled_by(301 - length, starts => stock.is_clear(0, starts, starts + length)).has(true)
    expect stock.shelves.any(shelf => shelf.items_by_length.has(length)) == has_room
  }
}

test "a promised song's length is shelved exactly if the log lets it open the gap" (
  plays: List<NearGap>,
  fade: u8,
) {
  log = plays.map(starts => Play { song_id: 9, performers: ["tems"], starts, seconds: 20 })
  gap = Gap { ..gap_of(300, log), artist_spacing: 30 }
  lengths: List<Length> = [200, 1 + Int(fade) % 200]
  stock = Stock.of([item(1, ["wizkid", "tems"], lengths)], gap, opens_with: 1)
  for length in lengths {
    expect stock.shelves.any(shelf => shelf.items_by_length.has(length))
      == stock.is_clear(0, 0, length)
  }
}
