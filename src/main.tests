// These tests run the real server, and each covers many routes. A route's own tests are
// beside its module.
import json
import server/access_test { Customer }
import server/scenarios
import ./scenes {
  add_song, admin, ask, at, book_songs, booking_body, edit_body, essence, expect_bad_request,
  expect_not_found, hire, jailer, log, log_play, policy_body, song_body, with_jailer_and_essence,
  with_server,
}

with scenarios
with Keys, KeyChecks = scenes.fake_keys()

// ## Refusals

test "each route has its own words for a song, an edit or a booking that's unknown" {
  with_jailer_and_essence(() => {
    expect_not_found(ask(246, "&opens_with=99"), "there's no such song")
    expect_not_found(admin().get("/songs/99/edits"), "it wasn't found")
    expect_not_found(admin().post("/songs/99/edits", edit_body(200, [201])), "it wasn't found")
    expect_not_found(log_play(admin(), 99, at("06:00:00"), 246), "there's no such edit")
    expect_not_found(book_songs([(99, 246)], 246), "there's no such edit")
    expect_not_found(admin().delete("/bookings/99"), "there's no such booking")
  })
}

test "an edit, a play or a policy that can't be right is refused with its own code" {
  with_jailer_and_essence(() => {
    policy = admin().get("/policy").body
    late_fade = edit_body(200, [201])
    expect_bad_request(admin().post("/songs/{jailer}/edits", late_fade), "fade_after_end")
    expect_bad_request(admin().patch("/edits/{essence}", `{"seconds":209}`), "fade_after_end")
    expect_bad_request(log_play(admin(), jailer, at("06:00:00"), 247), "play_too_long")

    too_high = policy_body(languages: [("hausa", 50), ("igbo", 51)])
    expect_bad_request(admin().put("/policy", too_high), "targets_over_100")
    expect log() == [] and admin().get("/policy").body == policy
  })
}

// ## Sizes

// Returns the JSON object with one of its fields replaced.
fn with_field<T: json.Json>(body: Str, name: Str, value: T) -> Text {
  var fields = json.decode<Map<Text, json.RawJson>>(body)
  fields[name] = json.decode<json.RawJson>(json.encode(value))
  json.encode(fields)
}

test "each size is accepted at its limit, and refused just over it" {
  over = each(0, 1)
  (created, replaced) = if over == 0 { (201, 204) } else { (400, 400) }
  with_server(() => {
    (song, policy, radio_edit) = (song_body("Jailer", ["Asa"]), policy_body(), edit_body(200))
    guests = List.filled_by(30 + over, n => "Guest {n}")
    for body in [
      with_field(song, "title", "ṣ".repeat(200 + over)),
      with_field(song, "artists", List.filled_by(10 + over, n => "Artist {n}")),
      with_field(song, "featured", guests),
      song_body("Bibanke", ["Asa"], language: "a".repeat(40 + over)),
    ] {
      expect admin().post("/songs", body).status() == created
    }

    song_id = add_song("Zombie", "Fela Kuti")
    for body in [
      edit_body(7200 + over),
      edit_body(200, List.filled_by(30 + over, n => n + 1)),
      with_field(radio_edit, "featured", guests),
    ] {
      expect admin().post("/songs/{song_id}/edits", body).status() == created
    }

    for body in [
      with_field(policy, "artist_spacing_minutes", 10_080 + over),
      with_field(policy, "song_spacing_minutes", 10_080 + over),
      with_field(policy, "target_window_minutes", 10_080 + over),
      with_field(policy, "overlap_seconds", 60 + over),
      policy_body(languages: List.filled_by(10 + over, n => ("a".repeat(2 + n), 1))),
    ] {
      expect admin().put("/policy", body).status() == replaced
    }
  })
}

// ## Access

fn set_up_team(name: Str) -> Customer {
  (librarian, producer) = (hire("{name} librarian", :librarian), hire("{name} producer", :producer))
  song_id = librarian.post("/songs", song_body(name, [name])).int_at("id")
  _ = librarian.patch("/songs/{song_id}", `{"is_local":false}`)
  edit_id = librarian.post("/songs/{song_id}/edits", edit_body(200)).int_at("id")
  _ = log_play(producer, edit_id, "2027-02-01T06:00:00Z", 200)
  _ = producer.get("/fills?seconds=200")
  _ = producer.post(
    "/bookings",
    booking_body([(edit_id, 200)], 200, "{Moment.epoch() + 24h * edit_id}"),
  )
  _ = admin().put("/policy", policy_body(languages: [("hausa", 10), ("igbo", 10)]))
  Customer {
    people: [librarian, producer],
    staff: [admin()],
    staff_only: ["/accounts/*", "PUT /policy"],
    refused: [(producer, "POST PUT PATCH DELETE /* except /plays/* /bookings/*")],
  }
}

// Everyone shares the station's data, so this is about roles. It finds each route by itself.
test "each route refuses strangers, and the roles that may not use it" {
  set_time_limit(5m)
  access_test.run(with_server, set_up_team, [:shared("/*")])
}
