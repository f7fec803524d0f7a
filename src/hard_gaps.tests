// Gaps in which thousands of the best mixes have the right lengths and still no fill. The libraries
// are too large to try every sequence.
import random { Rng }
import ./model { World }
import ./rules { Gap, Play, Track }
import ./search
import ./seconds { Length }
import ./stock { Item }
import ./targets { Kind, Percent, Standing, Subject }

// No target counts this, so the search comes to it last.
const foreign = Kind { is_local: false, language: none }

// Returns a station with no songs, and as many targets as it may have.
fn empty_world(gap_seconds: Length) -> World {
  var wanted: List<(Subject, Percent)> = [(:local, 70)]
  for n in 0..10 { wanted.push((:language("language {n}"), 10)) }

  gap = Gap {
    seconds: gap_seconds,
    overlap: 3,
    artist_spacing: 3600,
    song_spacing: 604_800,
    log: [],
  }

  World { library: [], gap, wanted, recent: [] }
}

fn some_kind(edit rng: Rng) -> Kind {
  Kind { is_local: rng.chance(0.6), language: "language {rng.below(10)}" }
}

fn add_song(edit world: World, performers: [Text], seconds: Length, kind: Kind) {
  id = world.library.size
  track = Track {
    edit_id: id,
    song_id: id,
    performers,
    seconds,
    fade_points: [],
    suits_mornings: true,
  }

  world.library.push(Item { track, kind })
}

fn play_last_song(edit world: World, ended_ago: Int) {
  track = world.library[world.library.size - 1].track
  world.gap.log.push(Play {
    song_id: track.song_id,
    performers: track.performers,
    starts: -ended_ago - track.seconds,
    seconds: track.seconds,
  })
}

fn ask(world: World) -> search.Outcome {
  search.best(world.library, world.gap, Standing.of(world.wanted, world.recent), 5)
}

test "the songs that have rested are offered, however many others are still resting" {
  var rng = random.new(1), world = empty_world(700)
  for n in 0..2000 {
    add_song(edit world, ["artist {n % 400}"], rng.between(150, 330), some_kind(edit rng))
    play_last_song(edit world, ended_ago: 7200 + 290 * n)
  }

  for n, seconds in [200, 250, 256] { add_song(edit world, ["visitor {n}"], seconds, foreign) }

  outcome = ask(world)
  expect outcome.suggestions.size == 1 and outcome.is_complete
}

test "a long gap is filled, though one artist has all of the long songs but one" {
  var rng = random.new(1), world = empty_world(2100)
  for n in 0..2000 {
    add_song(edit world, ["artist {n % 400}"], rng.between(150, 330), some_kind(edit rng))
  }

  for _ in 0..150 {
    add_song(edit world, ["fela"], rng.between(600, 1000), some_kind(edit rng))
  }

  add_song(edit world, ["visitor"], 1450, foreign)

  outcome = ask(world)
  expect outcome.suggestions.size == 5 and outcome.is_complete
}
