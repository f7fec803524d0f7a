// Makes random stations through the real server's routes, and compares its answers with trying
// every sequence. The model is given the whole log, and knows performers by number and not by name.
import json { Json }
import keys
import random { Rng }
import server/scenarios
import ./model { Pick, World }
import ./rules { Gap, Play, Track }
import ./scenes { admin, log_play, put_policy, song_body, with_server }
import ./seconds { Length }
import ./stock { Item }
import ./targets { Kind, Percent, Subject }

with scenarios
with Keys, keys.KeyChecks = scenes.fake_keys()

// ## What the server has been told

// Each row is one performer.
const spellings: List<List<Text>> = [
  ["Aṣa", "ASA"],
  ["Wizkid", "Wiz Kid"],
  ["D'banj", "D’Banj"],
  ["Ɗan Maraya", "dan maraya"],
  ["Adékúnlé Gold", "Adekunle Gold"],
  ["Tems"],
  ["Rema"],
  ["Simi"],
  ["Flavour"],
  ["Fela Kuti"],
  ["Femi Kuti"],
  ["2Baba"],
  ["Davido"],
  ["Olamide"],
  ["Phyno"],
  ["Teni"],
]

const languages: List<Text> = ["english", "hausa", "igbo"]
const gap_starts_at = Moment.from_seconds(1_800_000_000)

// Lengths and overlaps are multiples of this, so that many sequences fit.
const beat = 30

type Song { artists: List<Int>, featured: List<Int>, is_local: Bool, language: Text }

type Edit {
  song_id: Int,
  seconds: Int,
  fade_points: List<Int>,
  featured: List<Int>,
  suits_mornings: Bool,
  is_withdrawn: Bool,
}

type Logged { edit_id: Int, starts: Int, seconds: Int }

// Each song is an edit's id and its seconds.
type Booking {
  starts: Int,
  seconds: Int,
  overlap: Int,
  songs: List<(Int, Int)>,
  play_ids: List<Int> = [],
}

data Policy is Json {
  artist_spacing_minutes: Int,
  song_spacing_minutes: Int,
  overlap_seconds: Int,
  target_window_minutes: Int,
  local_percent: Int,
  language_percents: Map<Text, Int>,
}

type Station {
  policy: Policy,
  songs: Map<Int, Song> = Map(),
  edits: Map<Int, Edit> = Map(),
  plays: Map<Int, Logged> = Map(),
  bookings: Map<Int, Booking> = Map(),
}

fn one_of<T: Copy>(edit rng: Rng, choices: [T]) -> T { choices[rng.below(choices.size)] }

fn some_performers(edit rng: Rng, at_least: Size = 0) -> List<Int> {
  List.filled_by(at_least + rng.below(5) / 4, _ => rng.below(spellings.size))
}

fn spell(edit rng: Rng, performers: [Int]) -> List<Text> {
  performers.map(performer => one_of(edit rng, spellings[performer]))
}

fn put_some_policy(edit rng: Rng) -> Policy {
  minutes = [0, 1, 3, 200, 500, 10_080]
  policy = Policy {
    artist_spacing_minutes: one_of(edit rng, minutes),
    song_spacing_minutes: one_of(edit rng, minutes),
    overlap_seconds: beat * rng.below(2),
    target_window_minutes: one_of(edit rng, minutes),
    local_percent: rng.below(101),
    language_percents: Map.of(rng.sample(languages, rng.below(3)), name => (name, rng.below(51))),
  }

  put_policy(json.encode(policy))
  policy
}

// Records a new song, or corrects every field of the one with this id.
fn Station.save_song(edit self, edit rng: Rng, id: Int) {
  song = Song {
    artists: some_performers(edit rng, at_least: 1),
    featured: some_performers(edit rng),
    is_local: rng.chance(0.5),
    language: one_of(edit rng, languages),
  }

  (artists, featured) = (spell(edit rng, song.artists), spell(edit rng, song.featured))
  body = song_body("Song {id}", artists, featured, song.is_local, song.language)
  reply = if @songs.has(id) {
    admin().patch("/songs/{id}", body)
  } else {
    admin().post("/songs", body)
  }

  expect reply.int_at("id") == id
  @songs[id] = song
}

// Records a new edit of the song, or corrects every field of the one with this id.
fn Station.save_edit(edit self, edit rng: Rng, id: Int, song_id: Int) {
  beats = if rng.chance(0.1) { 7200 / beat } else { rng.between(2, 6) }
  details = Edit {
    song_id,
    seconds: beat * beats,
    fade_points: List.filled_by(rng.below(3), _ => beat * rng.between(1, min(beats, 6))),
    featured: some_performers(edit rng),
    suits_mornings: rng.chance(0.9),
    is_withdrawn: rng.chance(0.1),
  }

  body = json.object()
    .put("name", "Edit {id}")
    .put("seconds", details.seconds)
    .put("fade_points", details.fade_points)
    .put("featured", spell(edit rng, details.featured))
    .put("suits_mornings", details.suits_mornings)
    .put("is_withdrawn", details.is_withdrawn)
    .finish()
  reply = if @edits.has(id) {
    admin().patch("/edits/{id}", body)
  } else {
    admin().post("/songs/{song_id}/edits", body)
  }

  expect reply.int_at("id") == id
  @edits[id] = details
}

// Logs a play within a second of where it could start or stop mattering.
fn Station.add_play(edit self, edit rng: Rng) {
  edit_id = one_of(edit rng, @edits.keys())
  seconds = one_of(edit rng, [beat, @edits[edit_id].seconds])
  spacing = 60 * one_of(edit rng, [@policy.artist_spacing_minutes, @policy.song_spacing_minutes])
  cue = beat * rng.below(8)
  edges = [cue - spacing - seconds, cue + spacing, -60 * @policy.target_window_minutes, 0]
  starts = one_of(edit rng, edges) + rng.between(-1, 1)

  reply = log_play(admin(), edit_id, "{gap_starts_at + 1s * starts}", seconds)
  if @plays.any((_, play) => play.edit_id == edit_id and play.starts == starts) {
    expect reply.status() == 409
  } else {
    @plays[reply.int_at("id")] = Logged { edit_id, starts, seconds }
  }
}

// The log is kept short, since a long one would rule out all of so small a library.
fn Station.replace_log(edit self, edit rng: Rng) {
  booked = @bookings.values().flat_map(booking => booking.play_ids)
  for id, _ in @plays {
    expect admin().delete("/plays/{id}").status() == if booked.has(id) { 409 } else { 204 }
  }

  @plays.retain((id, _) => booked.has(id))
  for _ in 0..rng.between(1, 3) { @add_play(edit rng) }
}

fn Station.new(edit rng: Rng) -> Station {
  var station = Station { policy: put_some_policy(edit rng) }
  for id in 1..=7 {
    station.save_song(edit rng, id)
    station.save_edit(edit rng, id, song_id: id)
  }

  for id in 8..=9 { station.save_edit(edit rng, id, song_id: id - 7) }

  station
}

type Change = correct_song | correct_edit | replace_log | replace_policy

fn Station.change(edit self, edit rng: Rng) {
  change = if rng.chance(0.4) { Change.replace_log } else { one_of(edit rng, Change.all) }
  match change {
    :correct_song => {
      id = one_of(edit rng, @songs.keys())
      @save_song(edit rng, id)
    }
    :correct_edit => {
      id = one_of(edit rng, @edits.keys())
      @save_edit(edit rng, id, @edits[id].song_id)
    }
    :replace_log => @replace_log(edit rng)
    :replace_policy => @policy = put_some_policy(edit rng)
  }
}

data EditList is Json { items: List<ListedEdit> }
data ListedEdit { id: Int, featured: List<Text> }

fn Station.merge(edit self, id: Int, into: Int) {
  expect admin().post("/songs/{id}/merge", json.object().put("into", into).finish()).status() == 200
  duplicate = @songs.swap_remove(id) else panic("the duplicate was recorded")
  kept = @songs[into]
  for _, edit moved in @edits {
    if moved.song_id != id { continue }
    moved.song_id = into
    for performer in duplicate.artists + duplicate.featured {
      if not (kept.artists + kept.featured).has(performer) { moved.featured.push_unique(performer) }
    }
  }

  listed = json.decode<EditList>(admin().get("/songs/{into}/edits").body).items
  expect listed.map(item => item.id) == @edits.keys().filter(key => @edits[key].song_id == into)
  for item in listed {
    expect item.featured.filter_map(name => spellings.find_where(row => row.has(name)))
      == @edits[item.id].featured
  }
}

// ## What the model is given

fn Station.item(self, edit_id: Int) -> Item {
  details = @edits[edit_id]
  song = @songs[details.song_id]
  track = Track {
    edit_id,
    song_id: details.song_id,
    performers: (song.artists + song.featured + details.featured).map(number => "{number}"),
    seconds: details.seconds,
    fade_points: details.fade_points.map(point => Length(point)),
    suits_mornings: details.suits_mornings,
  }

  Item { track, kind: Kind { is_local: song.is_local, language: song.language } }
}

fn Station.world(self, seconds: Int, overlap: Int?) -> World {
  var log = List<Play>(), recent = List<Kind>()
  for _, play in @plays {
    Item { track, kind } = @item(play.edit_id)
    log.push(Play {
      song_id: track.song_id,
      performers: track.performers,
      starts: play.starts,
      seconds: play.seconds,
    })

    if -60 * @policy.target_window_minutes <= play.starts < 0 { recent.push(kind) }
  }

  gap = Gap {
    seconds,
    overlap: overlap else @policy.overlap_seconds,
    artist_spacing: 60 * @policy.artist_spacing_minutes,
    song_spacing: 60 * @policy.song_spacing_minutes,
    log,
  }

  var wanted: List<(Subject, Percent)> = [(:local, @policy.local_percent)]
  for name, percent in @policy.language_percents { wanted.push((:language(name), percent)) }

  library = @edits.keys().filter(id => not @edits[id].is_withdrawn).map(id => @item(id))
  World { library, gap, wanted, recent }
}

// ## The comparison

data Answer is Json { fills: List<Offer>, is_complete: Bool }
data Offer { shortfall: Points, counts: Counts, songs: List<Cue> }
type Points = Decimal(2)
data Counts { songs: Int, local: Int, languages: Map<Text, Int> }

data Cue {
  song_id: Int,
  edit_id: Int,
  title: Text,
  edit_name: Text,
  starts_at: Moment,
  seconds: Int,
  is_faded: Bool,
}

fn Station.check_offer(self, world: World, offer: Offer) {
  var picks = List<Pick>(), starts = 0
  for cue in offer.songs {
    item = world.library.find_where(item => item.track.edit_id == cue.edit_id)
      else panic("a withdrawn edit was offered")
    track = world.library[item].track
    expect cue.song_id == track.song_id and cue.title == "Song {track.song_id}"
    expect cue.edit_name == "Edit {cue.edit_id}"
    expect cue.starts_at == gap_starts_at + 1s * starts
    expect cue.is_faded == (cue.seconds != track.seconds)
    expect not cue.is_faded or track.fade_points.has(cue.seconds)
    picks.push(Pick { item, seconds: cue.seconds })
    starts += cue.seconds - world.gap.overlap
  }

  expect starts + world.gap.overlap == world.gap.seconds
  expect world.allows(picks)
  expect offer.shortfall.units == world.shortfall(picks)

  kinds = world.recent + picks.map(pick => world.library[pick.item].kind)
  expect offer.counts == Counts {
    songs: kinds.size,
    local: kinds.count(kind => kind.is_local),
    languages: Map.of(@policy.language_percents.keys(), name => {
      (name, kinds.count(kind => kind.language == some(name)))
    }),
  }
}

// Asks about a random gap, and returns the number of songs in each fill.
fn Station.compare_with_model(
  self,
  edit rng: Rng,
  more: Str = "",
  opens_with: Int? = none,
) -> List<Size> {
  (seconds, limit) = (beat * rng.between(1, 12), one_of(edit rng, [1, 3, 50]))
  overlap: Int? = if rng.chance(0.3) { beat * rng.below(3) } else { none }
  var path = "/fills?seconds={seconds}&limit={limit}&bulletin_at={gap_starts_at + 1s * seconds}"
  if overlap is some(chosen) { path += "&overlap_seconds={chosen}" }
  if opens_with is some(song_id) { path += "&opens_with={song_id}" }
  answer = json.decode<Answer>(admin().get(path + more).body)

  world = World { ..@world(seconds, overlap), opens_with }
  var sets = world.fitting_sets()
  ranks = sets.map((songs, shortfall) => (shortfall, songs.size)).sorted()
  expect answer.is_complete
  expect answer.fills.map(offer => (offer.shortfall.units, offer.songs.size))
    == ranks.first_items(limit)
  for offer in answer.fills {
    @check_offer(world, offer)
    expect sets.swap_remove(offer.songs.map(cue => cue.song_id).sorted()) is not none
  }

  answer.fills.map(offer => offer.songs.size)
}

// Compares the answers after each of a station's changes, and returns the size of each fill.
fn try_station(seed: u64, changes: Size) -> List<Size> {
  var rng = random.new(seed), sizes = List<Size>()
  var station = Station(edit rng)
  for _ in 0..changes {
    station.change(edit rng)
    sizes += station.compare_with_model(edit rng)
  }

  sizes
}

test "the server offers what trying every sequence does" (seed: u64) {
  set_time_limit(120s)
  with_server(() => { _ = try_station(seed, changes: 15) })
}

test "the server agrees with the model on fills of every size, through 400 changes to one station" {
  set_time_limit(120s)
  with_server(() => {
    sizes = try_station(1, changes: 400)
    for songs in 1..=4 { expect sizes.count(size => size == songs) >= 20 }
  })
}

test "the server agrees with the model while a station's songs are merged, until one is left" (
  seed: u64,
) {
  set_time_limit(120s)
  with_server(() => {
    var rng = random.new(seed)
    var station = Station(edit rng)
    while station.songs.size > 1 {
      station.replace_log(edit rng)
      station.change(edit rng)
      pair = rng.sample(station.songs.keys(), 2)
      station.merge(pair[0], into: pair[1])
      for _ in 0..3 { _ = station.compare_with_model(edit rng) }
    }
  })
}

test "the server agrees with the model whichever song is promised, through changes and merges" {
  set_time_limit(120s)
  with_server(() => {
    var rng = random.new(1), sizes = List<Size>()
    var station = Station(edit rng)
    for round in 0..100 {
      station.change(edit rng)
      if round is 70 | 80 | 90 {
        pair = rng.sample(station.songs.keys(), 2)
        station.merge(pair[0], into: pair[1])
      }

      for id, _ in station.songs {
        sizes += station.compare_with_model(edit rng, opens_with: id)
      }
    }

    for songs in 1..=4 { expect sizes.count(size => size == songs) >= 20 }
  })
}

// ## Bookings

fn Station.forget_booking(edit self, id: Int, aired: Int) {
  booking = @bookings.swap_remove(id) else panic("it was booked")
  @plays.retain((play_id, _) => not booking.play_ids[aired..].has(play_id))
}

// Returns the code that the booking would be refused with, and the place of any song at fault.
fn Station.refusal(self, booking: Booking) -> (Text, Int?)? {
  for at, (edit_id, seconds) in booking.songs {
    details = @edits[edit_id]
    can_stop = (details.fade_points + [details.seconds]).has(seconds)
    if details.is_withdrawn or not details.suits_mornings or not can_stop {
      return ("not_playable", at + 1)
    }
  }

  // This lists the songs that are on air in each second.
  var on_air = Map<Int, List<Int>>()
  for at, play in booking.plays() {
    for second in play.starts..play.starts + play.seconds {
      on_air.get_or_insert(second, []).push(at)
    }
  }

  heard_alone = Set.of(on_air.values().filter(songs => songs.size == 1))
  gap = List.filled_by(booking.seconds, second => booking.starts + second)
  if on_air.keys().sorted() != gap or heard_alone.size < booking.songs.size {
    return ("does_not_fit", none)
  }

  for _, other in @bookings {
    if on_air.any((second, _) => 0 <= second - other.starts < other.seconds) {
      return ("gap_taken", none)
    }
  }

  var world = @world(booking.seconds, booking.overlap)
  for edit play in world.gap.log { play.starts -= booking.starts }
  world.library = booking.songs.map(song => @item(song.0))
  picks = List.filled_by(booking.songs.size, item => Pick { item, seconds: booking.songs[item].1 })
  for place in 1..=picks.size {
    if not world.allows(picks[..place]) { return ("too_soon", place) }
  }

  none
}

fn Booking.plays(self) -> List<Logged> {
  List.filled_by(@songs.size, at => Logged {
    edit_id: @songs[at].0,
    starts: @starts + @songs[..at].sum(song => song.1 - @overlap),
    seconds: @songs[at].1,
  })
}

// Most of these can be played, and fit their gaps.
fn Station.draw_booking(self, edit rng: Rng) -> Booking {
  songs = List.filled_by(one_of(edit rng, [1, 1, 2, 2, 3, 4]), _ => {
    edit_id = one_of(edit rng, @edits.keys())
    stop = one_of(edit rng, @edits[edit_id].fade_points + [@edits[edit_id].seconds])
    (edit_id, if rng.chance(0.03) { stop - 1 } else { stop })
  })

  overlap = if rng.chance(0.3) { beat * rng.below(3) } else { @policy.overlap_seconds }
  slip = if rng.chance(0.1) { rng.between(-1, 1) } else { 0 }
  seconds = (songs.sum(song => song.1 - overlap) + overlap + slip).clamp(1, 7200)
  Booking { starts: beat * rng.between(-12, 12) + rng.between(-1, 1), seconds, overlap, songs }
}

// Books a random sequence, often in place of another, and returns "booked" or the refusal's code.
fn Station.try_booking(edit self, edit rng: Rng) -> Text {
  var booking = @draw_booking(edit rng), after = copy self, more = List<(Text, Int)>()
  if booking.overlap != @policy.overlap_seconds { more.push(("overlap_seconds", booking.overlap)) }
  if rng.below(4) < @bookings.size {
    id = one_of(edit rng, @bookings.keys())
    aired = rng.between(0, @bookings[id].songs.size)
    more += [("replaces", id), ("aired", aired)]
    after.forget_booking(id, aired)
    _ = after.compare_with_model(edit rng, "&replaces={id}&aired={aired}")
  }

  bulletin_at = gap_starts_at + 1s * (booking.starts + booking.seconds)
  reply = admin()
    .post("/bookings", scenes.booking_body(booking.songs, booking.seconds, "{bulletin_at}", more))
  if after.refusal(booking) is some((code, song)) {
    expect reply.status() == 409 and reply.text_at("code") == code
    if song is some(place) { expect reply.contains("song {place} ") }
    return code
  }

  expect reply.status() == 201
  for at, play in booking.plays() {
    booking.play_ids.push(reply.int_at("songs.{at}.play_id"))
    after.plays[booking.play_ids[at]] = play
  }

  after.bookings[reply.int_at("id")] = booking
  self = after
  "booked"
}

fn Station.cancel_booking(edit self, edit rng: Rng) {
  id = one_of(edit rng, @bookings.keys())
  aired = rng.between(0, @bookings[id].songs.size)
  expect admin().delete("/bookings/{id}?aired={aired}").status() == 204
  @forget_booking(id, aired)
}

data BookingList is Json { items: List<ListedBooking> }
data ListedBooking { id: Int, problem: Text? }
data PlayList is Json { items: List<ListedPlay> }
data ListedPlay { id: Int, edit_id: Int, starts_at: Moment, seconds: Int, booking_id: Int? }

fn Station.compare_lists(self) {
  bookings = @bookings.keys().sorted_by(id => -@bookings[id].starts).map(id => {
    var without = copy self
    without.forget_booking(id, aired: 0)
    ListedBooking { id, problem: without.refusal(@bookings[id]).map(refusal => refusal.0) }
  })

  expect json.decode<BookingList>(admin().get("/bookings").body).items == bookings

  plays = @plays.map((id, play) => ListedPlay {
    id,
    edit_id: play.edit_id,
    starts_at: gap_starts_at + 1s * play.starts,
    seconds: play.seconds,
    booking_id: @bookings.keys().first_where(key => @bookings[key].play_ids.has(id)),
  })

  expect json.decode<PlayList>(admin().get("/plays").body).items.sorted_by(play => play.id)
    == plays.sorted_by(play => play.id)
}

// Returns how each try at a booking ended.
fn try_bookings(seed: u64, tries: Size) -> List<Text> {
  var rng = random.new(seed), outcomes = List<Text>()
  var station = Station(edit rng)
  for _ in 0..tries {
    outcomes.push(station.try_booking(edit rng))
    station.change(edit rng)
    if not station.bookings.is_empty() and rng.chance(0.05) { station.cancel_booking(edit rng) }
    if station.songs.size > 5 and rng.chance(0.02) {
      pair = rng.sample(station.songs.keys(), 2)
      station.merge(pair[0], into: pair[1])
    }

    station.compare_lists()
  }

  outcomes
}

test "bookings are made, refused, replaced and shown as the model says" (seed: u64) {
  set_time_limit(120s)
  with_server(() => { _ = try_bookings(seed, tries: 20) })
}

test "bookings agree with the model through 400 tries at one station, which end in every way" {
  set_time_limit(120s)
  with_server(() => {
    outcomes = try_bookings(1, tries: 400)
    for wanted in ["booked", "not_playable", "does_not_fit", "gap_taken", "too_soon"] {
      expect outcomes.count(outcome => outcome == wanted) >= 20
    }
  })
}

test "every fill that's offered can be booked" (seed: u64) {
  set_time_limit(120s)
  with_server(() => {
    var rng = random.new(seed)
    var station = Station(edit rng)
    for song_id in 1..=6 {
      station.change(edit rng)
      seconds = beat * rng.between(1, 12)
      bulletin_at = "{gap_starts_at + 1s * seconds}"
      path = "/fills?seconds={seconds}&bulletin_at={bulletin_at}"
      paths = [path, "{path}&opens_with={song_id}"]
      for offer in paths.flat_map(asked => json.decode<Answer>(admin().get(asked).body).fills) {
        songs = offer.songs.map(cue => (cue.edit_id, cue.seconds))
        booked = admin().post("/bookings", scenes.booking_body(songs, seconds, bulletin_at))
        expect booked.status() == 201 and json.decode<Booked>(booked.body).songs == offer.songs
        expect admin().delete("/bookings/{booked.int_at("id")}").status() == 204
      }
    }
  })
}

data Booked is Json { songs: List<Cue> }
