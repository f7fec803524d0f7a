import random
import ./model { World }
import ./rules { Play, Track }
import ./targets { Percent, Subject }
import ./seconds { Length }

// ## Small worlds
// Few lengths and few performers, so that many sequences fit and many clash.

fn some_kind(edit rng: random.Rng) -> Kind {
  languages: List<Text?> = [none, "hausa", "igbo"]
  Kind { is_local: rng.below(2) == 0, language: languages[rng.below(3)] }
}

fn some_performers(edit rng: random.Rng) -> List<Text> {
  List.filled_by(1 + rng.below(4) / 3, _ => "artist {rng.below(9)}")
}

fn some_world(seed: u64) -> World {
  var rng = random.new(seed), library = List<Item>()
  for song_id in 0..2 + rng.below(6) {
    (kind, artists) = (some_kind(edit rng), some_performers(edit rng))
    for guests in 0..1 + rng.below(4) / 3 {
      seconds = 2 + rng.below(8)
      track = Track {
        edit_id: library.size,
        song_id,
        performers: artists + List.filled_by(guests, _ => "artist {rng.below(9)}"),
        seconds,
        fade_points: List.filled_by(rng.below(2), _ => Length(1 + rng.below(seconds))),
        suits_mornings: rng.below(10) > 0,
      }

      library.push(Item { track, kind })
    }
  }

  log = List.filled_by(rng.below(4), _ => {
    performers = some_performers(edit rng)
    Play {
      song_id: rng.below(8),
      performers,
      starts: rng.below(50) - 15,
      seconds: 1 + rng.below(5),
    }
  })

  gap = Gap {
    seconds: 1 + rng.below(22),
    overlap: rng.below(3),
    artist_spacing: rng.below(10),
    song_spacing: rng.below(15),
    log,
  }

  wanted: List<(Subject, Percent)> = [
    (:local, rng.below(101)),
    (:language("hausa"), rng.below(50)),
    (:language("igbo"), rng.below(50)),
  ]
  World { library, gap, wanted, recent: List.filled_by(rng.below(5), _ => some_kind(edit rng)) }
}

// Returns the number of songs in each suggestion.
fn compare_with_model(world: World, wanted: Size) -> List<Size> {
  var sets = world.fitting_sets()
  ranks = sets.map((songs, shortfall) => (shortfall, songs.size)).sorted()

  standing = Standing.of(world.wanted, world.recent)
  outcome = best(world.library, world.gap, standing, wanted, world.opens_with)
  found = outcome.suggestions
  expect outcome.is_complete
  expect found.map(each => (each.shortfall, each.fill.slots.size)) == ranks.first_items(wanted)
  for suggestion in found {
    songs = suggestion.fill.slots.map(slot => slot.track.song_id).sorted()
    expect sets.swap_remove(songs) == some(suggestion.shortfall)
    if world.opens_with is some(promised) {
      expect suggestion.fill.slots[0].track.song_id == promised
    }
  }

  found.map(each => each.fill.slots.size)
}

test "the search finds what trying every sequence does" (seed: u64, wanted: u8) {
  _ = compare_with_model(some_world(seed), wanted)
}

test "the search agrees with the model in 2,000 fixed worlds, which have fills of every size" {
  set_time_limit(120s)
  var counts = Map<Size, Int>()
  for seed in 0..2000 {
    wanted = if seed % 2 == 0 { 100 } else { 3 }
    for size in compare_with_model(some_world(u64(seed)), wanted) { counts.increment(size) }
  }

  expect [1, 2, 3, 4].all(size => (counts.get(size) else 0) >= 100)
}

test "the search agrees with the model when any song is promised, even one that isn't in the library" (
  seed: u64,
  wanted: u8,
) {
  for song_id in 0..8 {
    _ = compare_with_model(World { ..some_world(seed), opens_with: song_id }, wanted)
  }
}

test "the search agrees with the model on promised fills of every size, in 2,000 fixed worlds" {
  set_time_limit(120s)
  var sizes = List<Size>()
  for seed in 0..2000 {
    var world = some_world(u64(seed))
    world.opens_with = world.library[seed % world.library.size].track.song_id
    sizes += compare_with_model(world, wanted: if seed % 2 == 0 { 100 } else { 3 })
  }

  for songs in 1..=4 { expect sizes.count(size => size == songs) >= 100 }
}

test "a search that gives up says so, and what it has found is still the best" {
  opens_with = each(none, some(1))
  var partial_answers = 0
  for seed in 0..200 {
    world = some_world(u64(seed))
    standing = Standing.of(world.wanted, world.recent)
    all = best(world.library, world.gap, standing, 10, opens_with).suggestions
    for effort in [0, 3000, 10_000, 30_000, 100_000] {
      outcome = best(world.library, world.gap, standing, 10, opens_with, effort)
      expect outcome.suggestions == all.first_items(outcome.suggestions.size)
      if outcome.suggestions.size < all.size {
        expect not outcome.is_complete
        if not outcome.suggestions.is_empty() { partial_answers += 1 }
      }
    }
  }

  expect partial_answers >= 10
}

// Returns a library whose lengths are like those of real songs.
fn real_library(edit rng: random.Rng, songs: Size, artists: Size) -> List<Item> {
  List.filled_by(songs, song_id => {
    seconds = 150 + rng.below(270)
    track = Track {
      edit_id: song_id,
      song_id,
      performers: ["artist {song_id % artists}"],
      seconds,
      fade_points: List.filled_by(3, _ => Length(seconds - rng.below(100))),
      suits_mornings: true,
    }

    Item { track, kind: some_kind(edit rng) }
  })
}

fn gap_of(seconds: Length) -> Gap {
  Gap { seconds, overlap: 3, artist_spacing: 3600, song_spacing: 3600, log: [] }
}

test "a library of few artists is searched in full, even if more songs would rank higher" {
  var rng = random.new(1)
  standing = Standing.of([(:local, 100)], [Kind { is_local: false, language: none }])
  for artists in 1..=5 {
    library = real_library(edit rng, 600, artists)
    outcome = best(library, gap_of(400), standing, 5, effort: 1_000_000)

    // With one artist, a fill is one song.
    singles = library.count(item => item.track.seconds == 400 or item.track.fade_points.has(400))
    expect outcome.is_complete
    expect outcome.suggestions.size == if artists == 1 { singles } else { 5 }
  }
}

test "equally good fills have different songs, where the library allows it" {
  var rng = random.new(1)
  found = best(real_library(edit rng, 600, 100), gap_of(900), Standing.of([], []), 5).suggestions
  songs = found.flat_map(each => each.fill.slots.map(slot => slot.track.song_id))
  expect songs.size == 5 * 3 and Set.of(songs).size == songs.size
}

test "the songs after a promised one are varied, even once it has been offered by itself" {
  var rng = random.new(1)
  var library = real_library(edit rng, 600, 100)
  fits_alone = each(false, true)
  if fits_alone { library[7].track.seconds = 900 }

  found = best(library, gap_of(900), Standing.of([], []), 10, opens_with: 7).suggestions
  songs = found.flat_map(each => each.fill.slots[1..].map(slot => slot.track.song_id))
  expect found.size == 10 and (found[0].fill.slots.size == 1) == fits_alone
  expect found[9].fill.slots.size == 3 and Set.of(songs).size == songs.size
}
