// Helpers for tests that run the real server beside an empty database, on a simulated network and
// clock.
import json
import keys { FakeKeys }
import server/db { Schema }
import server/scenarios { Reply, TestClient, as_user }
import server/test_db
import ./access { Role }
import ./database
import ./main

const admin_token: Str = "the admin's token for tests"

// The test database accepts any client, so its password is empty.
pub fn fake_keys() -> FakeKeys {
  FakeKeys.with_keys([("DATABASE_URL", "".bytes), ("ADMIN_TOKEN", admin_token.bytes)])
}

pub fn with_server(scene: fn()) { test_db.run(main.main, database.Migrations.steps, scene) }

fn with_token(name: Str, token: Str) -> TestClient {
  as_user(name).with_header("authorization", "Bearer {token}")
}

pub fn admin() -> TestClient { with_token("admin", admin_token) }

pub fn hire(name: Str, role: Role) -> TestClient {
  body = json.object().put("name", name).put("role", role).finish()
  id = admin().post("/accounts", body).int_at("id")
  with_token(name, admin().post("/accounts/{id}/token", "").text_at("token"))
}

pub fn song(title: Str, artist: Str, is_local: Bool = true, language: Str = "english") -> Text {
  json.object()
    .put("title", title)
    .put("artists", [artist])
    .put("is_local", is_local)
    .put("language", language)
    .finish()
}

// A local song in Pidgin.
pub fn credited(title: Str, artists: [Str], featured: [Str] = []) -> Text {
  json.object()
    .put("title", title)
    .put("artists", artists)
    .put("featured", featured)
    .put("is_local", true)
    .put("language", "pidgin")
    .finish()
}

pub fn add_song(title: Str, artist: Str, is_local: Bool = true, language: Str = "english") -> Int {
  admin().post("/songs", song(title, artist, is_local, language)).int_at("id")
}

pub fn edit_body(seconds: Int, fade_points: [Int] = [], featured: [Str] = []) -> Text {
  json.object()
    .put("name", "Radio edit")
    .put("seconds", seconds)
    .put("fade_points", fade_points)
    .put("featured", featured)
    .put("suits_mornings", true)
    .finish()
}

pub fn add_edit(song_id: Int, seconds: Int, fade_points: [Int] = [], featured: [Str] = []) -> Int {
  admin().post("/songs/{song_id}/edits", edit_body(seconds, fade_points, featured)).int_at("id")
}

pub fn log_play(client: TestClient, edit_id: Int, starts_at: Str, seconds: Int) -> Reply {
  play = json.object().put("edit_id", edit_id).put("starts_at", starts_at).put("seconds", seconds)
  client.post("/plays", play.finish())
}

pub fn policy_body(local_percent: Int, languages: [(Text, Int)] = []) -> Text {
  json.object()
    .put("artist_spacing_minutes", 30)
    .put("song_spacing_minutes", 120)
    .put("overlap_seconds", 2)
    .put("target_window_minutes", 60)
    .put("local_percent", local_percent)
    .put("language_percents", Map.of(languages, target => target))
    .finish()
}

// Each song is an edit's id and its seconds. `more` has any of the optional fields.
pub fn booking_body(
  songs: [(Int, Int)],
  seconds: Int,
  bulletin_at: Str,
  more: [(Text, Int)] = [],
) -> Text {
  var body = json.object()
    .put("seconds", seconds)
    .put("bulletin_at", bulletin_at)
    .put("songs", songs.map(song => ChosenSong { edit_id: song.0, seconds: song.1 }))
  for (name, value) in more { body = body.put(name, value) }

  body.finish()
}

data ChosenSong is json.Json { edit_id: Int, seconds: Int }

// Returns the edits and lengths of each fill.
pub fn offered_cuts(reply: Reply) -> List<List<(Int, Int)>> {
  List.filled_by(reply.int_at("fills.size"), fill => {
    List.filled_by(reply.int_at("fills.{fill}.songs.size"), song => {
      path = "fills.{fill}.songs.{song}"
      (reply.int_at("{path}.edit_id"), reply.int_at("{path}.seconds"))
    })
  })
}
