// Gaps in which thousands of the best mixes have the right lengths and still no fill. The libraries
// are too large to try every sequence.
import random { Rng }
import ./model { World }
import ./rules { Gap, Play, Track }
import ./search
import ./seconds { Length }
import ./stock { Item }
import ./targets { Kind, Percent, Standing, Subject }

// No target counts this, so the search comes to it last.
const foreign = Kind { is_local: false, language: none }

// Returns a station with no songs, and as many targets as it may have.
fn empty_world(gap_seconds: Length) -> World {
  var wanted: List<(Subject, Percent)> = [(:local, 70)]
  for n in 0..10 { wanted.push((:language("language {n}"), 10)) }

  gap = Gap {
    seconds: gap_seconds,
    overlap: 3,
    artist_spacing: 3600,
    song_spacing: 604_800,
    log: [],
  }

  World { library: [], gap, wanted, recent: [] }
}

fn some_kind(edit rng: Rng) -> Kind {
  Kind { is_local: rng.chance(0.6), language: "language {rng.below(10)}" }
}

fn add_song(edit world: World, performers: [Text], seconds: Length, kind: Kind) {
  id = world.library.size
  track = Track {
    edit_id: id,
    song_id: id,
    performers,
    seconds,
    fade_points: [],
    suits_mornings: true,
  }

  world.library.push(Item { track, kind })
}

fn play_last_song(edit world: World, ended_ago: Int) {
  track = world.library[world.library.size - 1].track
  world.gap.log.push(Play {
    song_id: track.song_id,
    performers: track.performers,
    starts: -ended_ago - track.seconds,
    seconds: track.seconds,
  })
}

fn ask(world: World) -> search.Outcome {
  search.best(
    world.library,
    world.gap,
    Standing.of(world.wanted, world.recent),
    5,
    world.opens_with,
  )
}

test "the songs that have rested are offered, however many others are still resting" {
  var rng = random.new(1), world = empty_world(700)
  for n in 0..2000 {
    add_song(edit world, ["artist {n % 400}"], rng.between(150, 330), some_kind(edit rng))
    play_last_song(edit world, ended_ago: 7200 + 290 * n)
  }

  for n, seconds in [200, 250, 256] { add_song(edit world, ["visitor {n}"], seconds, foreign) }

  outcome = ask(world)
  expect outcome.suggestions.size == 1 and outcome.is_complete
}

test "a long gap is filled, though one artist has all of the long songs but one" {
  var rng = random.new(1), world = empty_world(2100)
  for n in 0..2000 {
    add_song(edit world, ["artist {n % 400}"], rng.between(150, 330), some_kind(edit rng))
  }

  for _ in 0..150 {
    add_song(edit world, ["fela"], rng.between(600, 1000), some_kind(edit rng))
  }

  add_song(edit world, ["visitor"], 1450, foreign)

  outcome = ask(world)
  expect outcome.suggestions.size == 5 and outcome.is_complete
}

// ## A fill that's hidden in a library

// What keeps the library's other songs from making the fills that their lengths would allow.
type Obstacle =
  | resting
  | guest_just_heard
  | guest_booked
  | unsuitable
  | few_guests
  | few_long_players

fn add_obstructed_songs(edit world: World, edit rng: Rng, obstacle: Obstacle, stars: Size) {
  for n in 0..2000 {
    (artist, star) = ("artist {rng.below(400)}", "star {n % stars}")
    (seconds, kind) = (rng.between(150, 330), some_kind(edit rng))
    match obstacle {
      :resting => {
        add_song(edit world, [artist], seconds, kind)
        play_last_song(edit world, ended_ago: 7200 + 290 * n)
      }
      :guest_just_heard | :guest_booked => {
        add_song(edit world, [artist, star], seconds, kind)
        ended_ago = if obstacle is :guest_booked { -3600 } else { 0 }
        if n < stars { play_last_song(edit world, ended_ago) }
      }
      :unsuitable => {
        add_song(edit world, [artist], seconds, kind)
        world.library[n].track.suits_mornings = false
      }
      :few_guests => add_song(edit world, [artist, star], seconds, kind)
      :few_long_players => if n < 150 {
        add_song(edit world, [star], 3 * seconds, kind)
      } else {
        add_song(edit world, [artist], seconds, kind)
      }
    }
  }
}

// The gap takes one song more than there are stars. The fill that's hidden for it ranks last.
fn expect_to_find_hidden_fill(seed: u64, obstacle: Obstacle, stars: Size) {
  var rng = random.new(seed)
  scale = if obstacle is :few_long_players { 3 } else { 1 }
  lengths = List.filled_by(stars + 1, _ => scale * rng.between(250, 340))

  var world = empty_world(lengths.sum() - 3 * stars)
  add_obstructed_songs(edit world, edit rng, obstacle, stars)
  for n, seconds in lengths { add_song(edit world, ["visitor {n}"], seconds, foreign) }

  for opens_with in [none, some(world.library.size - 1)] {
    outcome = ask(World { ..world, opens_with })
    expect outcome.is_complete and not outcome.suggestions.is_empty()
  }
}

test "if something fits it's offered, whatever is in the way of the better mixes" {
  set_time_limit(120s)
  expect_to_find_hidden_fill(u64(each(0..3)), each(Obstacle.all), stars: each(1, 2, 3))
}

// ## Songs that a promised one gets in the way of

// Adds the gap's only fill, which ranks last, and promises its first song.
fn expect_to_find_promised_fill(take world: World, performers: [Text]) {
  world.opens_with = world.library.size
  add_song(edit world, performers, 300, foreign)
  world.library[world.library.size - 1].track.fade_points =
    List.filled_by(30, n => Length(150 + 5 * n))
  for n, seconds in [300, 300, world.gap.seconds - 891] {
    add_song(edit world, ["visitor {n}"], seconds, foreign)
  }

  outcome = ask(world)
  expect outcome.is_complete and outcome.suggestions.size == 1
}

test "a fill is found, though every better song has one of the promised song's performers" {
  var rng = random.new(1), world = empty_world(1000)
  stars = List.filled_by(each(1, 4, 10, 70), n => "star {n}")
  for n in 0..2000 {
    performers = ["artist {n % 400}", stars[n % stars.size]]
    add_song(edit world, performers, rng.between(150, 330), some_kind(edit rng))
  }

  expect_to_find_promised_fill(world, stars)
}

test "a fill is found, though every better song is only clear while the promised one is on air" {
  var rng = random.new(1), world = empty_world(1000)
  for n in 0..2000 {
    seconds = rng.between(150, 290)
    add_song(edit world, ["artist {n % 400}"], seconds, some_kind(edit rng))

    // Each artist is booked for an hour and 290 s after the gap starts.
    if n < 400 { play_last_song(edit world, ended_ago: -3890 - seconds) }
  }

  expect_to_find_promised_fill(world, ["star"])
}
