// These tests run the real server beside an empty database, on a simulated network and clock.
import json
import keys { FakeKeys }
import tasks
import server/access_test { Customer }
import server/db { Schema }
import server/scenarios { Reply, TestClient, anonymous, as_user, kill, start }
import server/test_db

with scenarios

const admin_token: Str = "the admin's token for tests"

// The test database accepts any client, so its password is empty.
with Keys, KeyChecks =
  FakeKeys.with_keys([("DATABASE_URL", "".bytes), ("ADMIN_TOKEN", admin_token.bytes)])

fn with_server(scene: fn()) { test_db.run(main, database.Migrations.steps, scene) }

fn with_token(name: Str, token: Str) -> TestClient {
  as_user(name).with_header("authorization", "Bearer {token}")
}

fn admin() -> TestClient { with_token("admin", admin_token) }

fn hire(name: Str, role: Role) -> TestClient {
  body = json.object().put("name", name).put("role", role).finish()
  id = admin().post("/accounts", body).int_at("id")
  with_token(name, admin().post("/accounts/{id}/token", "").text_at("token"))
}

// ## Accounts

test "only an admin hands out tokens, and a new token ends the last one" {
  with_server(() => {
    bisi = hire("bisi", :librarian)
    expect bisi.post("/accounts/2/token", "").status() == 403
    expect admin().post("/accounts/2/token", "").status() == 201
    expect bisi.post("/songs", song("Jailer", "Asa")).status() == 401
  })
}

// ## Songs

fn song(title: Str, artist: Str, is_local: Bool = true, language: Str = "english") -> Text {
  json.object()
    .put("title", title)
    .put("artists", [artist])
    .put("is_local", is_local)
    .put("language", language)
    .finish()
}

test "a librarian records a song, and a producer can't" {
  with_server(() => {
    body = song("Jailer", "Aṣa")
    expect anonymous().post("/songs", body).status() == 401
    expect hire("tunde", :producer).post("/songs", body).status() == 403

    added = hire("bisi", :librarian).post("/songs", body)
    expect added.status() == 201 and added.text_at("artists.0") == "Aṣa"
  })
}

test "a song needs a title, an artist and a language" {
  with_server(() => {
    for body in [
      song(" ", "Asa"),
      song("Jailer", ""),
      song("Jailer", "Asa", language: "Yorùbá"),
      `{"title":"Jailer","artists":[],"is_local":true,"language":"english"}`,
    ] {
      expect admin().post("/songs", body).status() == 400
    }
  })
}

test "a song is recorded once, even if two librarians spell it differently at the same time" {
  with_server(() => {
    librarians = [hire("bisi", :librarian), hire("emeka", :librarian)]
    bodies = [song("Jailer", "Aṣa"), song("JAILER", "Asa")]
    statuses = tasks.map_index(2, i => librarians[i].post("/songs", bodies[i]).status())
    expect statuses.has(201) and statuses.has(409)
    expect admin().post("/songs", song("Jailer", "Tems")).status() == 201
  })
}

fn add_song(title: Str, artist: Str, is_local: Bool = true, language: Str = "english") -> Int {
  admin().post("/songs", song(title, artist, is_local, language)).int_at("id")
}

test "songs are listed in pages, and found by part of a title" {
  with_server(() => {
    for title in ["Jailer", "Fire on the Mountain", "Bibanke"] { _ = add_song(title, "Asa") }

    tunde = hire("tunde", :producer)
    next = tunde.get("/songs?limit=2").text_at("next")
    expect tunde.get("/songs?after={next}").text_at("items.0.title") == "Bibanke"

    found = tunde.get("/songs?title=mount")
    expect found.int_at("items.size") == 1 and found.int_at("items.0.id") == 2
    expect tunde.get("/songs/9").status() == 404 and anonymous().get("/songs").status() == 401
  })
}

test "a correction changes only what it names, and can't make a duplicate" {
  with_server(() => {
    path = "/songs/{add_song("Jailor", "Asa")}"
    _ = add_song("Bibanke", "Asa")
    expect hire("tunde", :producer).patch(path, `{"title":"Jailer"}`).status() == 403
    expect admin().patch(path, `{"title":"Jailer"}`).status() == 200
    expect admin().patch(path, `{"featured":["Cobhams"]}`).status() == 200
    expect admin().patch(path, `{"title":"bibanke"}`).status() == 409
    expect admin().patch(path, `{"artists":[]}`).status() == 400

    saved = admin().get(path)
    expect saved.text_at("title") == "Jailer" and saved.text_at("featured.0") == "Cobhams"
    expect admin().post("/songs", song("Jailer", "Asa")).status() == 409
  })
}

// ## Edits

fn edit_body(seconds: Int, fade_points: [Int] = [], featured: [Str] = []) -> Text {
  json.object()
    .put("name", "Radio edit")
    .put("seconds", seconds)
    .put("fade_points", fade_points)
    .put("featured", featured)
    .put("suits_mornings", true)
    .finish()
}

fn add_edit(song_id: Int, seconds: Int, fade_points: [Int] = [], featured: [Str] = []) -> Int {
  admin().post("/songs/{song_id}/edits", edit_body(seconds, fade_points, featured)).int_at("id")
}

test "a song has its own edits, each with its fade points and guests" {
  with_server(() => {
    (essence, jailer) = (add_song("Essence", "Wizkid"), add_song("Jailer", "Asa"))
    _ = add_edit(essence, 248, [180, 210])
    _ = add_edit(jailer, 246)
    _ = add_edit(essence, 263, featured: ["Justin Bieber"])

    tunde = hire("tunde", :producer)
    listed = tunde.get("/songs/{essence}/edits")
    expect listed.int_at("items.size") == 2 and listed.int_at("items.0.fade_points.1") == 210
    expect listed.text_at("items.1.featured.0") == "Justin Bieber"

    expect tunde.post("/songs/{essence}/edits", edit_body(200)).status() == 403
    expect tunde.patch("/edits/1", `{"suits_mornings":true}`).status() == 403
    expect tunde.get("/songs/9/edits").status() == 404
    expect admin().post("/songs/9/edits", edit_body(200)).status() == 404
  })
}

test "an edit has to be vetted for mornings, and its fade points have to be inside it" {
  with_server(() => {
    song_id = add_song("Jailer", "Asa")
    for body in [
      `{"name":"Album","seconds":200}`,
      edit_body(0),
      edit_body(200, [0]),
      edit_body(200, [201]),
    ] {
      expect admin().post("/songs/{song_id}/edits", body).status() == 400
    }

    path = "/edits/{add_edit(song_id, 200, [150])}"
    expect admin().patch(path, `{"seconds":149}`).status() == 400
    expect admin().patch(path, `{"seconds":149,"fade_points":[]}`).int_at("seconds") == 149
  })
}

test "two corrections to an edit at the same time are both kept" {
  with_server(() => {
    path = "/edits/{add_edit(add_song("Jailer", "Asa"), 200)}"
    librarians = [hire("bisi", :librarian), hire("emeka", :librarian)]
    bodies = [`{"suits_mornings":false}`, `{"fade_points":[150]}`]
    expect tasks.map_index(2, i => librarians[i].patch(path, bodies[i]).status()) == [200, 200]

    saved = admin().get("/songs/1/edits")
    expect saved.json_at("items.0.suits_mornings") == "false"
    expect saved.json_at("items.0.fade_points") == "[150]"
  })
}

// ## The play log

fn log_play(client: TestClient, edit_id: Int, starts_at: Str, seconds: Int) -> Reply {
  play = json.object().put("edit_id", edit_id).put("starts_at", starts_at).put("seconds", seconds)
  client.post("/plays", play.finish())
}

test "the log lists the latest play first, outlasts a restart, and can be corrected" {
  with_server(() => {
    (tunde, edit_id) = (hire("tunde", :producer), add_edit(add_song("Jailer", "Asa"), 200))
    latest = log_play(tunde, edit_id, "2027-03-01T07:30:00+01:00", 200).int_at("id")
    expect log_play(tunde, edit_id, "2027-03-01T06:00:00Z", 77).status() == 201

    kill()
    start([])
    expect tunde.get("/plays").text_at("items.0.starts_at") == "2027-03-01T06:30:00.000Z"
    expect tunde.delete("/plays/{latest}").status() == 204
    expect tunde.delete("/plays/{latest}").status() == 404
    expect tunde.get("/plays").int_at("items.0.seconds") == 77
  })
}

test "the log refuses a play that can't have happened" {
  with_server(() => {
    edit_id = add_edit(add_song("Jailer", "Asa"), 200)
    expect log_play(admin(), edit_id + 1, "2027-03-01T06:00:00Z", 200).status() == 404
    expect log_play(admin(), edit_id, "2027-03-01T06:00:00Z", 201).status() == 400
    for starts_at in ["2027-03-01T06:00:00.5Z", "1969-12-31T23:59:59Z", "9000-01-01T00:00:00Z"] {
      expect log_play(admin(), edit_id, starts_at, 200).status() == 400
    }

    expect log_play(admin(), edit_id, "8999-12-31T23:59:59Z", 200).status() == 201
  })
}

test "a play is logged once, even if two producers log it at the same time" {
  with_server(() => {
    producers = [hire("tunde", :producer), hire("ngozi", :producer)]
    edit_id = add_edit(add_song("Jailer", "Asa"), 200)
    statuses = tasks.map_index(2, i => {
      log_play(producers[i], edit_id, "2027-03-01T06:00:00Z", 200).status()
    })

    expect statuses.has(201) and statuses.has(409)
  })
}

// This runs many times, and loses a different reply inside `simulate` each time.
test "a retry with the same key gets the first reply, even if that was lost" {
  with_server(() => {
    edit_id = add_edit(add_song("Jailer", "Asa"), 200)
    client = admin().with_header("idempotency-key", "k")
    _ = simulate(only: [:lost_reply], () => log_play(client, edit_id, "2027-03-01T06:00:00Z", 200))
    expect log_play(client, edit_id, "2027-03-01T06:00:00Z", 200).status() == 201
    expect admin().get("/plays").int_at("items.size") == 1
  })
}

// ## The policy

fn policy_body(local_percent: Int, languages: [(Text, Int)] = []) -> Text {
  json.object()
    .put("artist_spacing_minutes", 30)
    .put("song_spacing_minutes", 120)
    .put("overlap_seconds", 2)
    .put("target_window_minutes", 60)
    .put("local_percent", local_percent)
    .put("language_percents", Map.of(languages, target => target))
    .finish()
}

test "only an admin replaces the policy, and anyone who is signed in reads it" {
  with_server(() => {
    bisi = hire("bisi", :librarian)
    expect bisi.get("/policy").int_at("local_percent") == 70
    expect bisi.put("/policy", policy_body(0)).status() == 403

    for body in [policy_body(50, [("hausa", 100)]), policy_body(80, [("igbo", 25)])] {
      expect admin().put("/policy", body).status() == 204
      expect bisi.get("/policy").body == body
    }
  })
}

test "targets that can't be met are refused" {
  with_server(() => {
    for body in [
      policy_body(101),
      policy_body(50, [("hausa", -1)]),
      policy_body(50, [("Hausa", 10)]),
      policy_body(50, [("hausa", 50), ("igbo", 51)]),
    ] {
      expect admin().put("/policy", body).status() == 400
    }
  })
}

// ## Fills

fn ask(seconds: Int, more: Str = "") -> Reply {
  admin().get("/fills?seconds={seconds}&bulletin_at=2027-03-01T07:00:00Z{more}")
}

// Returns each fill's edits, in the order that they'd be played.
fn offered(reply: Reply) -> List<List<Int>> {
  List.filled_by(reply.int_at("fills.size"), fill => {
    List.filled_by(reply.int_at("fills.{fill}.songs.size"), song => {
      reply.int_at("fills.{fill}.songs.{song}.edit_id")
    })
  })
}

test "a producer is told what to play, when, and where to fade it" {
  with_server(() => {
    _ = add_edit(add_song("Jailer", "Aṣa"), 246)
    _ = add_edit(add_song("Essence", "Wizkid"), 248, [180, 210], ["Tems"])

    reply =
      hire("tunde", :producer).get("/fills?seconds=423&bulletin_at=2027-03-01T08:00:00%2B01:00")
    expect reply.body
      == [
        `{"starts_at":"2027-03-01T06:52:57.000Z","bulletin_at":"2027-03-01T07:00:00.000Z",`,
        `"overlap_seconds":3,"fills":[{"shortfall":0.00,`,
        `"counts":{"songs":2,"local":2,"languages":{}},"songs":[`,
        `{"song_id":1,"edit_id":1,"title":"Jailer","edit_name":"Radio edit","performers":["Aṣa"],`,
        `"starts_at":"2027-03-01T06:52:57.000Z","seconds":246,"is_faded":false},`,
        `{"song_id":2,"edit_id":2,"title":"Essence","edit_name":"Radio edit",`,
        `"performers":["Wizkid","Tems"],`,
        `"starts_at":"2027-03-01T06:57:00.000Z","seconds":180,"is_faded":true}]}],"is_complete":true}`,
      ].join("")

    expect offered(ask(422)) == [] and offered(ask(424)) == []
    expect offered(ask(426, "&overlap_seconds=0")) == [[1, 2]]
    expect admin().get("/plays").int_at("items.size") == 0
  })
}

test "a gap starts now unless the bulletin's time is given, and has to make sense" {
  with_server(() => {
    expect admin().get("/fills?seconds=200").text_at("starts_at").starts_with("2027-03-01T09:00:")
    expect anonymous().get("/fills?seconds=200").status() == 401
    for reply in [ask(0), ask(7201), ask(200, "&limit=0"), ask(200, "&overlap_seconds=-1")] {
      expect reply.status() == 400
    }
  })
}

test "an edit that's unsuitable or withdrawn isn't offered, but the song's other edits are" {
  with_server(() => {
    song_id = add_song("Soapy", "Naira Marley")
    (explicit, clean) = (add_edit(song_id, 200), add_edit(song_id, 200))
    _ = admin().patch("/edits/{explicit}", `{"suits_mornings":false}`)
    expect offered(ask(200)) == [[clean]]

    _ = admin().patch("/edits/{clean}", `{"is_withdrawn":true}`)
    expect offered(ask(200)) == []
    expect offered(admin().get("/fills?seconds=200&bulletin_at=2027-03-01T22:00:00Z")) == []
  })
}

test "spacing covers the guests on a song and on an edit, however they're spelled" {
  with_server(() => {
    essence = add_song("Essence", "Wizkid")
    _ = admin().patch("/songs/{essence}", `{"featured":["Tems"]}`)
    (original, remix) = (add_edit(essence, 248), add_edit(essence, 263, featured: ["Aṣa"]))
    free_mind = add_edit(add_song("Free Mind", "TEMS"), 200)
    jailer = add_edit(add_song("Jailer", "Asa"), 200)

    cases: List<(Int, Int, List<Int>)> = [
      (original, 200, [jailer]),
      (remix, 200, []),
      (free_mind, 248, []),
      (jailer, 248, [original]),
      (jailer, 263, []),
    ]
    for (played, seconds, expected) in cases {
      id = log_play(admin(), played, "2027-03-01T06:30:00Z", 100).int_at("id")
      expect offered(ask(seconds)).flat_map(fill => fill) == expected
      _ = admin().delete("/plays/{id}")
    }
  })
}

test "a song's edits share one history, even a withdrawn one, and spacing is to the second" {
  with_server(() => {
    _ = admin().put("/policy", policy_body(0))
    song_id = add_song("Zombie", "Fela Kuti")
    (long, short) = (add_edit(song_id, 7200), add_edit(song_id, 60))
    _ = admin().patch("/edits/{long}", `{"is_withdrawn":true,"suits_mornings":false}`)

    // The gap is from 06:59 to 07:00, and a song rests for two hours.
    for (time, is_clear) in [
      ("02:59:00", true),
      ("02:59:01", false),
      ("08:59:59", false),
      ("09:00:00", true),
    ] {
      id = log_play(admin(), long, "2027-03-01T{time}Z", 7200).int_at("id")
      expect offered(ask(60)).has([short]) == is_clear
      _ = admin().delete("/plays/{id}")
    }
  })
}

test "an artist who becomes clear during the gap is played later in it" {
  with_server(() => {
    jailer = add_edit(add_song("Jailer", "Asa"), 200)
    calm_down = add_edit(add_song("Calm Down", "Rema"), 103)
    bibanke = add_edit(add_song("Bibanke", "Asa"), 240)

    // This ends an hour before 06:56:40, which is when the second song would start.
    _ = log_play(admin(), bibanke, "2027-03-01T05:52:40Z", 240)
    expect offered(ask(300)) == [[calm_down, jailer]]
    expect offered(ask(299, "&overlap_seconds=4")) == [[calm_down, jailer]]
    expect offered(admin().get("/fills?seconds=300&bulletin_at=2027-03-01T06:59:59Z")) == []
  })
}

test "fills are ranked by what the recent plays have left short" {
  with_server(() => {
    _ = admin().put("/policy", policy_body(50, [("hausa", 50), ("igbo", 25)]))
    foreign = add_edit(add_song("Hello", "Adele", is_local: false), 200)
    english = add_edit(add_song("Jailer", "Asa"), 200)
    igbo = add_edit(add_song("Ada Ada", "Flavour", language: "igbo"), 200)
    hausa = add_edit(add_song("Jaruma", "Hamisu Breaker", language: "hausa"), 200)
    other = add_edit(add_song("Mariya", "Umar M Shareef", language: "hausa"), 100)

    // The window is the hour before 06:56:40.
    _ = log_play(admin(), other, "2027-03-01T05:56:39Z", 100)
    expect offered(ask(200)) == [[hausa], [igbo], [english], [foreign]]

    _ = log_play(admin(), other, "2027-03-01T05:56:40Z", 100)
    reply = ask(200, "&limit=1")
    expect offered(reply) == [[igbo]] and reply.json_at("fills.0.shortfall") == "0.00"
    expect reply.json_at("fills.0.counts")
      == `{"songs":2,"local":2,"languages":{"igbo":1,"hausa":1}}`
    expect ask(200).json_at("fills.1.shortfall") == "25.00"
  })
}

test "between equal songs, the one that has rested longest comes first" {
  with_server(() => {
    edits = ["Asa", "Rema", "Tems"].map(artist => add_edit(add_song("A song", artist), 200))
    _ = log_play(admin(), add_edit(1, 100), "2027-02-20T06:00:00Z", 100)
    _ = log_play(admin(), edits[1], "2027-02-10T06:00:00Z", 200)
    expect offered(ask(200)) == [[edits[2]], [edits[1]], [edits[0]]]
  })
}

// ## Access

fn set_up_team(name: Str) -> Customer {
  (librarian, producer) = (hire("{name} librarian", :librarian), hire("{name} producer", :producer))
  song_id = librarian.post("/songs", song(name, name)).int_at("id")
  edit_id = librarian.post("/songs/{song_id}/edits", edit_body(200)).int_at("id")
  _ = log_play(producer, edit_id, "2027-02-01T06:00:00Z", 200)
  _ = producer.get("/fills?seconds=200")
  _ = admin().put("/policy", policy_body(70, [("hausa", 10), ("igbo", 10)]))
  Customer {
    people: [librarian, producer],
    staff: [admin()],
    staff_only: ["/accounts/*", "PUT /policy"],
    refused: [(producer, "POST PUT PATCH DELETE /* except /plays/*")],
  }
}

// Everyone shares the station's data, so this is about roles. It finds each route by itself.
test "each route refuses strangers, and the roles that may not use it" {
  set_time_limit(5m)
  access_test.run(with_server, set_up_team, [:shared("/*")])
}
