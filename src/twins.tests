// These tests give the real server a song that it already has.
import json { Json }
import keys
import random { Rng }
import sql
import tasks
import server/scenarios { Reply, kill, start }
import ./scenes {
  add_song, admin, essence, expect_conflict, hire, jailer, song_body, with_jailer_and_essence,
  with_saved_rows, with_server,
}

with scenarios
with Keys, keys.KeyChecks = scenes.fake_keys()

fn record(title: Str, artists: [Str], featured: [Str] = []) -> Reply {
  admin().post("/songs", song_body(title, artists, featured))
}

test "a song is recorded once, even if two librarians spell it differently at the same time" {
  with_server(() => {
    librarians = [hire("bisi", :librarian), hire("emeka", :librarian)]
    bodies = [song_body("Jailer", ["Aṣa"]), song_body("JAILER", ["Asa"])]
    statuses = tasks.map_index(2, i => librarians[i].post("/songs", bodies[i]).status())
    expect statuses.has(201) and statuses.has(409)
    expect record("Jailer", ["Tems"]).status() == 201
  })
}

test "a song is the same whatever the order of its artists, and whoever is featured" {
  with_server(() => {
    for (credits, status) in [
      (`"artists":["Wizkid","Tems"]`, 201),
      (`"artists":["Tems","Wizkid"]`, 409),
      (`"artists":["Tems","Wiz Kid","TEMS"]`, 409),
      (`"artists":["Wizkid","Tems"],"featured":["Justin Bieber"]`, 409),
    ] {
      body = `{"title":"Essence","is_local":true,"language":"english",` + credits + "}"
      expect admin().post("/songs", body).status() == status
    }
  })
}

test "a song is the same however its people are divided between artists and guests" {
  with_server(() => {
    expect record("Essence", ["Wizkid"], ["Tems"]).status() == 201
    for twin in [
      song_body("Essence", ["Wizkid", "Tems"]),
      song_body("essence", ["Tems", "Wiz Kid"]),
      song_body("Essence", ["Tems"], ["Wizkid"]),
    ] {
      expect_conflict(admin().post("/songs", twin), "song_exists")
    }

    solo = record("Essence", ["Tems"])
    expect solo.status() == 201

    path = "/songs/{solo.int_at("id")}"
    expect_conflict(admin().patch(path, `{"featured":["Wizkid"]}`), "song_exists")
    expect admin().get(path).body == solo.body
  })
}

test "an artist can't have two titles that differ only in accents" {
  with_jailer_and_essence(() => {
    expect record("Ọkọ", ["Aṣa"]).status() == 201
    expect_conflict(record("Oko", ["Aṣa"]), "song_exists")
  })
}

test "a corrected song is matched as it now is, and not as it was, even after a restart" {
  with_jailer_and_essence(() => {
    expect admin().patch("/songs/{jailer}", `{"title":"माला"}`).status() == 200
    expect_conflict(record("माला", ["ASA"]), "song_exists")
    expect record("Jailer", ["Aṣa"]).status() == 201

    swapped = `{"artists":["Tems"],"featured":["Wizkid"]}`
    expect admin().patch("/songs/{essence}", swapped).status() == 200
    expect_conflict(record("Essence", ["Tems"]), "song_exists")
    expect_conflict(record("Essence", ["Wizkid"], ["Tems"]), "song_exists")
    expect record("Essence", ["Wizkid"]).status() == 201

    kill()
    start([])
    expect_conflict(record("माला", ["ASA"]), "song_exists")
    expect_conflict(record("Essence", ["Tems"]), "song_exists")
  })
}

test "twins aren't made by a new song and a correction at the same time" {
  with_server(() => {
    path = "/songs/{add_song("Essence", "Tems")}"
    librarians = [hire("bisi", :librarian), hire("emeka", :librarian), hire("ada", :librarian)]
    statuses = tasks.map_index(3, i => match i {
      0 => librarians[i].post("/songs", song_body("Essence", ["Wizkid"], ["Tems"])).status()
      1 => librarians[i].post("/songs", song_body("Essence", ["Wizkid", "Tems"])).status()
      else => librarians[i].patch(path, `{"featured":["Wizkid"]}`).status()
    })

    expect statuses == [201, 409, 409] or statuses == [409, 201, 409] or statuses == [409, 409, 200]
  })
}

// ## Random writes
// These record and correct songs among so few titles and people that many would be twins. The model
// knows titles and performers by number, and not by name.

// Each row is one title, or one performer.
const titles: List<List<Text>> = [["Essence", "ESSENCE!"], ["Ọjọ́", "Ojo"]]
const performers: List<List<Text>> = [["Wizkid", "Wiz Kid"], ["Tems", "TEMS"], ["Aṣa", "Asa"]]

type Song { title: Int, artists: List<Int>, featured: List<Int> }

fn Song.has_same_people(self, other: Song) -> Bool {
  @title == other.title and Set.of(@artists + @featured) == Set.of(other.artists + other.featured)
}

fn Song.has_same_artists(self, other: Song) -> Bool {
  @title == other.title and Set.of(@artists) == Set.of(other.artists)
}

// Whether the song would match the other in a way that it didn't before.
fn Song.becomes_twin_of(self, other: Song, before: Song?) -> Bool {
  @has_same_people(other) and not (before?.has_same_people(other) else false)
    or @has_same_artists(other) and not (before?.has_same_artists(other) else false)
}

// Earlier builds could accept twins of both kinds. Their identities are out of date.
const twins_saved_earlier: Sql = """
  insert into song (title, artists, featured, is_local, language, identity) values
    ('Essence', array['Wizkid'], array['Tems'], true, 'pidgin', 'a'),
    ('Essence', array['Wizkid', 'Tems'], array[]::text[], true, 'pidgin', 'b'),
    ('Essence', array['Tems'], array['Wizkid'], true, 'pidgin', 'c'),
    ('Ọjọ́', array['Aṣa'], array[]::text[], true, 'yoruba', 'd'),
    ('Ojo', array['Asa'], array[]::text[], true, 'yoruba', 'e'),
    ('Ojo', array['Aṣa'], array['Tems'], true, 'yoruba', 'f')
  """

fn songs_saved_earlier() -> Map<Int, Song> {
  Map.of_pairs([
    (1, Song { title: 0, artists: [0], featured: [1] }),
    (2, Song { title: 0, artists: [0, 1], featured: [] }),
    (3, Song { title: 0, artists: [1], featured: [0] }),
    (4, Song { title: 1, artists: [2], featured: [] }),
    (5, Song { title: 1, artists: [2], featured: [] }),
    (6, Song { title: 1, artists: [2], featured: [1] }),
  ])
}

data Details is Json { title: Text, artists: List<Text>, featured: List<Text>, language: Text }

fn spell(edit rng: Rng, spellings: [Text]) -> Text { spellings[rng.below(spellings.size)] }

fn some_performers(edit rng: Rng, at_least: Size) -> List<Int> {
  List.filled_by(at_least + rng.below(3), _ => rng.below(performers.size))
}

// Records a new song, or corrects some of an old one. Returns whether that was accepted.
fn write_a_song(edit rng: Rng, edit songs: Map<Int, Song>) -> Bool {
  id: Int? = if rng.chance(0.7) { songs.keys()[rng.below(songs.size)] } else { none }
  before: Song? = if id is some(known) { songs[known] } else { none }
  var song = before else Song { title: 0, artists: [0], featured: [] }
  if id is none or rng.chance(0.3) { song.title = rng.below(titles.size) }
  if id is none or rng.chance(0.3) { song.artists = some_performers(edit rng, at_least: 1) }
  if id is none or rng.chance(0.3) { song.featured = some_performers(edit rng, at_least: 0) }

  details = Details {
    title: spell(edit rng, titles[song.title]),
    artists: song.artists.map(number => spell(edit rng, performers[number])),
    featured: song.featured.map(number => spell(edit rng, performers[number])),
    language: spell(edit rng, ["pidgin", "yoruba"]),
  }

  body = song_body(details.title, details.artists, details.featured, language: details.language)
  listed = admin().get("/songs").body
  reply = match id {
    some(known) => admin().patch("/songs/{known}", body)
    none => admin().post("/songs", body)
  }

  if songs.any((other_id, other) => id != other_id and song.becomes_twin_of(other, before)) {
    expect_conflict(reply, "song_exists")
    expect admin().get("/songs").body == listed
    return false
  }

  expect reply.status() == if id is none { 201 } else { 200 }
  expect json.decode<Details>(reply.body) == details
  songs[reply.int_at("id")] = song
  true
}

// Returns how many of the writes were accepted.
fn try_library(seed: u64, writes: Size) -> Int {
  var accepted = 0
  with_saved_rows(twins_saved_earlier, () => {
    var rng = random.new(seed), songs = songs_saved_earlier()
    for _ in 0..writes {
      if write_a_song(edit rng, edit songs) { accepted += 1 }
    }
  })

  accepted
}

test "a song is refused just when it would become another's twin" (seed: u64) {
  set_time_limit(120s)
  _ = try_library(seed, writes: 20)
}

test "just the twins are refused in 300 writes to one library, of which many are and many aren't" {
  set_time_limit(120s)
  expect 75 <= try_library(1, writes: 300) <= 225
}
