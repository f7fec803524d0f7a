// Helpers for tests that run the real server beside an empty database, on a simulated network and
// clock. A helper that two files need belongs here.
import json
import keys { FakeKeys }
import sql
import server/db { Schema }
import server/scenarios { Reply, TestClient, as_user }
import server/test_db
import ./access { Role }
import ./database
import ./main

// ## The server and its callers

const admin_token: Str = "the admin's token for tests"

// The test database accepts any client, so its password is empty.
pub fn fake_keys() -> FakeKeys {
  FakeKeys.with_keys([("DATABASE_URL", "".bytes), ("ADMIN_TOKEN", admin_token.bytes)])
}

pub fn with_server(scene: fn()) { test_db.run(main.main, database.Migrations.steps, scene) }

// Starts the server on a database that already has these rows.
pub fn with_saved_rows(inserts: Sql, scene: fn()) {
  test_db.run(main.main, database.Migrations.steps, inserts: [inserts], scene)
}

fn with_token(name: Str, token: Str) -> TestClient {
  as_user(name).with_header("authorization", "Bearer {token}")
}

pub fn admin() -> TestClient { with_token("admin", admin_token) }

pub fn hire(name: Str, role: Role) -> TestClient {
  body = json.object().put("name", name).put("role", role).finish()
  id = admin().post("/accounts", body).int_at("id")
  with_token(name, admin().post("/accounts/{id}/token", "").text_at("token"))
}

// ## The library, the log and the policy

pub fn song_body(
  title: Str,
  artists: [Str],
  featured: [Str] = [],
  is_local: Bool = true,
  language: Str = "english",
) -> Text {
  json.object()
    .put("title", title)
    .put("artists", artists)
    .put("featured", featured)
    .put("is_local", is_local)
    .put("language", language)
    .finish()
}

pub fn add_song(title: Str, artist: Str, is_local: Bool = true, language: Str = "english") -> Int {
  admin().post("/songs", song_body(title, [artist], [], is_local, language)).int_at("id")
}

pub fn titles_found(part: Str) -> List<Text> {
  found = admin().get("/songs?title={part.percent_encode()}")
  List.filled_by(found.int_at("items.size"), n => found.text_at("items.{n}.title"))
}

pub fn edit_body(seconds: Int, fade_points: [Int] = [], featured: [Str] = []) -> Text {
  json.object()
    .put("name", "Radio edit")
    .put("seconds", seconds)
    .put("fade_points", fade_points)
    .put("featured", featured)
    .put("suits_mornings", true)
    .finish()
}

pub fn add_edit(song_id: Int, seconds: Int, fade_points: [Int] = [], featured: [Str] = []) -> Int {
  admin().post("/songs/{song_id}/edits", edit_body(seconds, fade_points, featured)).int_at("id")
}

// Each of these is the id of a song in `with_jailer_and_essence`, and of its edit.
pub const jailer = 1
pub const essence = 2

pub fn with_jailer_and_essence(scene: fn()) {
  with_server(() => {
    _ = add_edit(add_song("Jailer", "Aṣa"), 246)
    _ = add_edit(add_song("Essence", "Wizkid"), 248, [180, 210])
    _ = admin().patch("/songs/{essence}", `{"featured":["Tems"]}`)
    scene()
  })
}

// Returns this time of day on 2027-03-01 in UTC, as a reply shows it.
pub fn at(time: Str) -> Text { "2027-03-01T{time}.000Z" }

pub fn log_play(client: TestClient, edit_id: Int, starts_at: Str, seconds: Int) -> Reply {
  play = json.object().put("edit_id", edit_id).put("starts_at", starts_at).put("seconds", seconds)
  client.post("/plays", play.finish())
}

data PlayList is json.Json { items: List<Logged> }
pub data Logged { id: Int, edit_id: Int, starts_at: Text, booking_id: Int? }

// The earliest play is first.
pub fn log() -> List<Logged> {
  json.decode<PlayList>(admin().get("/plays").body).items.reversed()
}

// Returns each play's edit and start, earliest first.
pub fn cues() -> List<(Int, Text)> { log().map(play => (play.edit_id, play.starts_at)) }

// Whatever isn't given is as in the starting policy. The spacings and the window are in minutes.
pub fn policy_body(
  artist_spacing: Int = 60,
  song_spacing: Int = 180,
  overlap: Int = 3,
  window: Int = 180,
  local_percent: Int = 70,
  languages: [(Text, Int)] = [],
) -> Text {
  json.object()
    .put("artist_spacing_minutes", artist_spacing)
    .put("song_spacing_minutes", song_spacing)
    .put("overlap_seconds", overlap)
    .put("target_window_minutes", window)
    .put("local_percent", local_percent)
    .put("language_percents", Map.of(languages, target => target))
    .finish()
}

pub fn put_policy(body: Str) { expect admin().put("/policy", body).status() == 204 }

// ## Fills and bookings

// A gap ends at this time of day, unless a test gives another as `before`.
pub const news_time: Str = "07:00:00"

// `more` is added to the query, as in "&limit=1".
pub fn ask(seconds: Int, more: Str = "", before: Str = news_time) -> Reply {
  admin().get("/fills?seconds={seconds}&bulletin_at={at(before)}{more}")
}

// Returns the edits and lengths of each fill, in playing order.
pub fn offered_cuts(reply: Reply) -> List<List<(Int, Int)>> {
  List.filled_by(reply.int_at("fills.size"), fill => {
    List.filled_by(reply.int_at("fills.{fill}.songs.size"), song => {
      path = "fills.{fill}.songs.{song}"
      (reply.int_at("{path}.edit_id"), reply.int_at("{path}.seconds"))
    })
  })
}

pub fn offered_edits(reply: Reply) -> List<List<Int>> {
  offered_cuts(reply).map(fill => fill.map(cut => cut.0))
}

// Each song is an edit's id and its seconds. `more` has any of the optional fields.
pub fn booking_body(
  songs: [(Int, Int)],
  seconds: Int,
  bulletin_at: Str,
  more: [(Text, Int)] = [],
) -> Text {
  var body = json.object()
    .put("seconds", seconds)
    .put("bulletin_at", bulletin_at)
    .put("songs", songs.map(song => ChosenSong { edit_id: song.0, seconds: song.1 }))
  for (name, value) in more { body = body.put(name, value) }

  body.finish()
}

data ChosenSong is json.Json { edit_id: Int, seconds: Int }

pub fn book_songs(
  songs: [(Int, Int)],
  seconds: Int,
  before: Str = news_time,
  more: [(Text, Int)] = [],
  client: TestClient = admin(),
) -> Reply {
  client.post("/bookings", booking_body(songs, seconds, at(before), more))
}

// Jailer starts at 06:52:57, and Essence at 06:57:00.
pub fn book_jailer_and_essence(client: TestClient = admin()) -> Reply {
  book_songs([(jailer, 246), (essence, 180)], 423, client: client)
}

// ## Refusals

pub fn expect_not_found(reply: Reply, message: Str) {
  expect reply.status() == 404 and reply.text_at("error") == message
}

pub fn expect_bad_request(reply: Reply, code: Str) {
  expect reply.status() == 400 and reply.text_at("code") == code
}

// `song` is the place that the message has to name, from 1.
pub fn expect_conflict(reply: Reply, code: Str, song: Int? = none) {
  expect reply.status() == 409 and reply.text_at("code") == code
  if song is some(place) { expect reply.text_at("error").starts_with("song {place} ") }
}
