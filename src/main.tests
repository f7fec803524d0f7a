// These tests run the real server. Those of GET /fills are in fills.tests.
import json
import random
import sql
import tasks
import server/access_test { Customer }
import server/db { Schema }
import server/scenarios { anonymous, kill, start }
import server/test_db
import ./scenes {
  add_edit, add_song, admin, booking_body, edit_body, hire, log_play, policy_body, song_body,
  with_server,
}

with scenarios
with Keys, KeyChecks = scenes.fake_keys()

// ## Accounts

test "only an admin hands out tokens, and a new token ends the last one" {
  with_server(() => {
    bisi = hire("bisi", :librarian)
    expect bisi.post("/accounts/2/token", "").status() == 403
    expect admin().post("/accounts/2/token", "").status() == 201
    expect bisi.post("/songs", song_body("Jailer", ["Asa"])).status() == 401
  })
}

test "a token for the first account is a second way in, and doesn't end ADMIN_TOKEN" {
  with_server(() => {
    token = admin().post("/accounts/1/token", "").text_at("token")
    second = anonymous().with_header("authorization", "Bearer {token}")
    expect second.post("/accounts/1/token", "").status() == 201
    expect second.get("/policy").status() == 401 and admin().get("/policy").status() == 200
  })
}

test "an admin lists the accounts in pages, with nothing of their tokens" {
  with_server(() => {
    staff = [hire("Breakfast", :producer), hire("Library", :librarian)]
    accounts = [
      `{"id":1,"name":"admin","role":"admin"}`,
      `{"id":2,"name":"Breakfast","role":"producer"}`,
      `{"id":3,"name":"Library","role":"librarian"}`,
    ]

    // A row that's updated moves in the table, but not in the list.
    _ = admin().post("/accounts/1/token", "")
    expect admin().get("/accounts").body == "\{\"items\":[{accounts.join(",")}]\}"

    page = admin().get("/accounts?limit=2")
    expect page.json_at("items") == "[{accounts[0]},{accounts[1]}]"
    expect admin().get("/accounts?after={page.text_at("next")}").json_at("items")
      == "[{accounts[2]}]"
    for client in staff { expect client.get("/accounts").status() == 403 }
  })
}

// ## Songs

test "a librarian records a song, and a producer can't" {
  with_server(() => {
    body = song_body("Jailer", ["Aṣa"])
    expect anonymous().post("/songs", body).status() == 401
    expect hire("tunde", :producer).post("/songs", body).status() == 403

    added = hire("bisi", :librarian).post("/songs", body)
    expect added.status() == 201 and added.text_at("artists.0") == "Aṣa"
  })
}

test "a song needs a title, an artist and a language" {
  with_server(() => {
    for body in [
      song_body(" ", ["Asa"]),
      song_body("Jailer", [""]),
      song_body("Jailer", ["Asa"], language: "Yorùbá"),
      `{"title":"Jailer","artists":[],"is_local":true,"language":"english"}`,
    ] {
      expect admin().post("/songs", body).status() == 400
    }
  })
}

test "a song is recorded once, even if two librarians spell it differently at the same time" {
  with_server(() => {
    librarians = [hire("bisi", :librarian), hire("emeka", :librarian)]
    bodies = [song_body("Jailer", ["Aṣa"]), song_body("JAILER", ["Asa"])]
    statuses = tasks.map_index(2, i => librarians[i].post("/songs", bodies[i]).status())
    expect statuses.has(201) and statuses.has(409)
    expect admin().post("/songs", song_body("Jailer", ["Tems"])).status() == 201
  })
}

test "a song is the same whatever the order of its artists, and whoever is featured" {
  with_server(() => {
    for (credits, status) in [
      (`"artists":["Wizkid","Tems"]`, 201),
      (`"artists":["Tems","Wizkid"]`, 409),
      (`"artists":["Tems","Wiz Kid","TEMS"]`, 409),
      (`"artists":["Wizkid","Tems"],"featured":["Justin Bieber"]`, 409),
    ] {
      body = `{"title":"Essence","is_local":true,"language":"english",` + credits + "}"
      expect admin().post("/songs", body).status() == status
    }
  })
}

test "a song is the same however its people are divided between artists and guests" {
  with_server(() => {
    expect admin().post("/songs", song_body("Essence", ["Wizkid"], ["Tems"])).status() == 201
    for twin in [
      song_body("Essence", ["Wizkid", "Tems"]),
      song_body("essence", ["Tems", "Wiz Kid"]),
      song_body("Essence", ["Tems"], ["Wizkid"]),
    ] {
      refused = admin().post("/songs", twin)
      expect refused.status() == 409 and refused.text_at("code") == "song_exists"
    }

    solo = admin().post("/songs", song_body("Essence", ["Tems"]))
    expect solo.status() == 201

    path = "/songs/{solo.int_at("id")}"
    refused = admin().patch(path, `{"featured":["Wizkid"]}`)
    expect refused.status() == 409 and refused.text_at("code") == "song_exists"
    expect admin().get(path).body == solo.body
  })
}

test "twins aren't made by a new song and a correction at the same time" {
  with_server(() => {
    path = "/songs/{add_song("Essence", "Tems")}"
    librarians = [hire("bisi", :librarian), hire("emeka", :librarian), hire("ada", :librarian)]
    statuses = tasks.map_index(3, i => match i {
      0 => librarians[i].post("/songs", song_body("Essence", ["Wizkid"], ["Tems"])).status()
      1 => librarians[i].post("/songs", song_body("Essence", ["Wizkid", "Tems"])).status()
      else => librarians[i].patch(path, `{"featured":["Wizkid"]}`).status()
    })

    expect statuses == [201, 409, 409] or statuses == [409, 201, 409] or statuses == [409, 409, 200]
  })
}

// The identities are as they were saved when ʼ counted as a letter.
const songs_saved_earlier: Sql = """
  insert into song (title, artists, featured, is_local, language, identity)
  select title, array['Ala'], array[]::text[], true, 'hausa', sha256(convert_to(key || chr(10) || 'ala', 'utf8'))
  from (values ('ʼYar Gata', 'ʼyargata'), ('ʼYan Mata', 'ʼyanmata'), ('Yan Mata', 'yanmata')) as saved (title, key)
  """

test "a song that was saved before the matching of names changed isn't recorded again" {
  test_db.run(main, database.Migrations.steps, inserts: [songs_saved_earlier], () => {
    for title in ["ʼYar Gata", "'Yar Gata", "ʼYan Mata", "Yan Mata"] {
      expect admin().post("/songs", song_body(title, ["Ala"])).status() == 409
    }

    expect admin().get("/songs").int_at("items.size") == 3
    expect count_found("yargata") == 1 and count_found("yanmata") == 2
  })
}

test "both of two songs that turned out to be the same can have their other details corrected" {
  id = each(2, 3)
  test_db.run(main, database.Migrations.steps, inserts: [songs_saved_earlier], () => {
    expect admin().patch("/songs/{id}", `{"is_local":false}`).status() == 200
  })
}

test "when one of those is renamed, the other isn't recorded again" {
  id = each(2, 3)
  test_db.run(main, database.Migrations.steps, inserts: [songs_saved_earlier], () => {
    expect admin().patch("/songs/{id}", `{"title":"Yan Maza"}`).status() == 200
    expect admin().post("/songs", song_body("Yan Mata", ["Ala"], ["Simi"])).status() == 409
  })
}

// The ids have gaps, as they do after merges, and the last song is a twin of the first.
const many_songs_saved_earlier: Sql = """
  insert into song (id, title, artists, featured, is_local, language, identity)
  select 3 * n + 100, 'Song ' || n % 1200, array['Aṣa'], array['Tems'], true, 'english', int4send(n)
  from generate_series(0, 1200) as n
  """

test "each of many songs has the right keys after a start, and after another" {
  test_db.run(main, database.Migrations.steps, inserts: [many_songs_saved_earlier], () => {
    for _ in 0..2 {
      expect anonymous().get("/healthz").status() == 200  // It has finished starting.
      right = test_db.rows("""
        select count(*) from song
        where title_key = lower(replace(title, ' ', ''))
          and people_identity = sha256(convert_to(concat_ws(chr(10), title_key, 'asa', 'tems'), 'utf8'))
          and identity = sha256(convert_to(concat_ws(chr(10), title_key, 'asa'), 'utf8'))
            || case when id = 3700 then '3700' else '' end::bytea
        """)
      expect right == [[some("1201")]]
      start([])
    }
  })
}

test "songs are listed in pages, and found by part of a title" {
  with_server(() => {
    for title in ["Jailer", "Fire on the Mountain", "Bibanke"] { _ = add_song(title, "Asa") }

    tunde = hire("tunde", :producer)
    next = tunde.get("/songs?limit=2").text_at("next")
    expect tunde.get("/songs?after={next}").text_at("items.0.title") == "Bibanke"

    found = tunde.get("/songs?title=mount")
    expect found.int_at("items.size") == 1 and found.int_at("items.0.id") == 2
    expect count_found("%") == 0
    _ = add_song("100%", "Asa")
    expect count_found("%") == 1
    expect tunde.get("/songs/9").status() == 404 and anonymous().get("/songs").status() == 401
  })
}

test "a song is found without typing its title's accents" {
  with_server(() => {
    _ = add_song("Ọjọ́ Àìkú", "Aṣa")
    expect admin().post("/songs", song_body("Ojo Aiku", ["Asa"])).status() == 409
    expect admin().get("/songs?title=ojo").int_at("items.size") == 1
  })
}

// Each row is one word, and no word is part of another.
const spellings: List<List<Text>> = [
  ["Ọjọ́", "O\u{323}jo\u{323}\u{301}", "OJO"],
  ["Ƴar", "ʼYar", "yar"],
  ["Don't", "DON’T", "dont"],
  ["Ṣé", "ṢÉ", "se"],
  ["100%", "100"],
]

fn spell(edit rng: random.Rng, words: [Int]) -> Text {
  spelled = words.map(word => spellings[word][rng.below(spellings[word].size)])
  spelled.join([" ", "", "-", ", "][rng.below(4)])
}

fn count_found(title: Str) -> Int {
  admin().get("/songs?title={title.percent_encode()}").int_at("items.size")
}

test "a search finds just the titles that have its words, however each is spelled" (seed: u64) {
  with_server(() => {
    var rng = random.new(seed)
    var titles: List<List<Int>> =
      List.filled_by(4, _ => List.filled_by(2, _ => rng.below(spellings.size)))
    for n, words in titles { _ = add_song(spell(edit rng, words), "Artist {n}") }

    titles[0].reverse()
    correction = json.object().put("title", spell(edit rng, titles[0])).finish()
    expect admin().patch("/songs/1", correction).status() == 200

    for words in titles {
      expect count_found(spell(edit rng, words)) == titles.count(title => title == words)
      expect count_found(spell(edit rng, words[1..])) == titles.count(title => title.has(words[1]))
    }
  })
}

test "a correction changes only what it names, and can't make a duplicate" {
  with_server(() => {
    path = "/songs/{add_song("Jailor", "Asa")}"
    _ = add_song("Bibanke", "Asa")
    expect hire("tunde", :producer).patch(path, `{"title":"Jailer"}`).status() == 403
    expect admin().patch(path, `{"title":"Jailer"}`).status() == 200
    expect admin().patch(path, `{"featured":["Cobhams"]}`).status() == 200
    expect admin().patch(path, `{"title":"bibanke"}`).status() == 409
    expect admin().patch(path, `{"artists":[]}`).status() == 400

    saved = admin().get(path)
    expect saved.text_at("title") == "Jailer" and saved.text_at("featured.0") == "Cobhams"
    expect admin().post("/songs", song_body("Jailer", ["Asa"])).status() == 409
  })
}

// ## Edits

test "a song has its own edits, each with its fade points and guests" {
  with_server(() => {
    (essence, jailer) = (add_song("Essence", "Wizkid"), add_song("Jailer", "Asa"))
    _ = add_edit(essence, 248, [180, 210])
    _ = add_edit(jailer, 246)
    _ = add_edit(essence, 263, featured: ["Justin Bieber"])

    tunde = hire("tunde", :producer)
    listed = tunde.get("/songs/{essence}/edits")
    expect listed.int_at("items.size") == 2 and listed.int_at("items.0.fade_points.1") == 210
    expect listed.text_at("items.1.featured.0") == "Justin Bieber"

    expect tunde.post("/songs/{essence}/edits", edit_body(200)).status() == 403
    expect tunde.patch("/edits/1", `{"suits_mornings":true}`).status() == 403
    expect tunde.get("/songs/9/edits").status() == 404
    expect admin().post("/songs/9/edits", edit_body(200)).status() == 404
  })
}

test "an edit has to be vetted for mornings, and its fade points have to be inside it" {
  with_server(() => {
    song_id = add_song("Jailer", "Asa")
    for body in [
      `{"name":"Album","seconds":200}`,
      edit_body(0),
      edit_body(200, [0]),
      edit_body(200, [201]),
    ] {
      expect admin().post("/songs/{song_id}/edits", body).status() == 400
    }

    path = "/edits/{add_edit(song_id, 200, [150])}"
    expect admin().patch(path, `{"seconds":149}`).status() == 400
    expect admin().patch(path, `{"seconds":149,"fade_points":[]}`).int_at("seconds") == 149
  })
}

test "two corrections to an edit at the same time are both kept" {
  with_server(() => {
    path = "/edits/{add_edit(add_song("Jailer", "Asa"), 200)}"
    librarians = [hire("bisi", :librarian), hire("emeka", :librarian)]
    bodies = [`{"suits_mornings":false}`, `{"fade_points":[150]}`]
    expect tasks.map_index(2, i => librarians[i].patch(path, bodies[i]).status()) == [200, 200]

    saved = admin().get("/songs/1/edits")
    expect saved.json_at("items.0.suits_mornings") == "false"
    expect saved.json_at("items.0.fade_points") == "[150]"
  })
}

test "a fade point can't end up after the end, even if the edit is shortened at the same time" {
  with_server(() => {
    path = "/edits/{add_edit(add_song("Jailer", "Asa"), 200)}"
    librarians = [hire("bisi", :librarian), hire("emeka", :librarian)]
    bodies = [`{"seconds":100}`, `{"fade_points":[150]}`]
    statuses = tasks.map_index(2, i => librarians[i].patch(path, bodies[i]).status())
    expect statuses.sorted() == [200, 400]

    saved = admin().get("/songs/1/edits")
    expect saved.int_at("items.0.seconds") == if statuses[0] == 200 { 100 } else { 200 }
    expect saved.json_at("items.0.fade_points") == if statuses[0] == 200 { "[]" } else { "[150]" }
  })
}

// ## The play log

test "the log lists the latest play first, outlasts a restart, and can be corrected" {
  with_server(() => {
    (tunde, edit_id) = (hire("tunde", :producer), add_edit(add_song("Jailer", "Asa"), 200))
    latest = log_play(tunde, edit_id, "2027-03-01T07:30:00+01:00", 200).int_at("id")
    expect log_play(tunde, edit_id, "2027-03-01T06:00:00Z", 77).status() == 201

    kill()
    start([])
    expect tunde.get("/plays").text_at("items.0.starts_at") == "2027-03-01T06:30:00.000Z"
    expect tunde.delete("/plays/{latest}").status() == 204
    expect tunde.delete("/plays/{latest}").status() == 404
    expect tunde.get("/plays").int_at("items.0.seconds") == 77
  })
}

test "the log refuses a play that can't have happened" {
  with_server(() => {
    edit_id = add_edit(add_song("Jailer", "Asa"), 200)
    expect log_play(admin(), edit_id + 1, "2027-03-01T06:00:00Z", 200).status() == 404
    expect log_play(admin(), edit_id, "2027-03-01T06:00:00Z", 201).status() == 400
    for starts_at in ["2027-03-01T06:00:00.5Z", "1969-12-31T23:59:59Z", "9000-01-01T00:00:00Z"] {
      expect log_play(admin(), edit_id, starts_at, 200).status() == 400
    }

    expect log_play(admin(), edit_id, "8999-12-31T23:59:59Z", 200).status() == 201
  })
}

test "a play is logged once, even if two producers log it at the same time" {
  with_server(() => {
    producers = [hire("tunde", :producer), hire("ngozi", :producer)]
    edit_id = add_edit(add_song("Jailer", "Asa"), 200)
    statuses = tasks.map_index(2, i => {
      log_play(producers[i], edit_id, "2027-03-01T06:00:00Z", 200).status()
    })

    expect statuses.has(201) and statuses.has(409)
  })
}

// This runs many times, and loses a different reply inside `simulate` each time.
test "a retry with the same key gets the first reply, even if that was lost" {
  with_server(() => {
    edit_id = add_edit(add_song("Jailer", "Asa"), 200)
    client = admin().with_header("idempotency-key", "k")
    _ = simulate(only: [:lost_reply], () => log_play(client, edit_id, "2027-03-01T06:00:00Z", 200))
    expect log_play(client, edit_id, "2027-03-01T06:00:00Z", 200).status() == 201
    expect admin().get("/plays").int_at("items.size") == 1
  })
}

// ## The policy

test "only an admin replaces the policy, and anyone who is signed in reads it" {
  with_server(() => {
    bisi = hire("bisi", :librarian)
    expect bisi.get("/policy").body == policy_body()
    expect bisi.put("/policy", policy_body(local_percent: 0)).status() == 403

    for body in [
      policy_body(30, 120, overlap: 2, window: 60, local_percent: 50, languages: [("hausa", 100)]),
      policy_body(local_percent: 80, languages: [("igbo", 25)]),
    ] {
      expect admin().put("/policy", body).status() == 204
      expect bisi.get("/policy").body == body
    }
  })
}

test "targets that can't be met are refused" {
  with_server(() => {
    for body in [
      policy_body(local_percent: 101),
      policy_body(languages: [("hausa", -1)]),
      policy_body(languages: [("Hausa", 10)]),
      policy_body(languages: [("hausa", 50), ("igbo", 51)]),
    ] {
      expect admin().put("/policy", body).status() == 400
    }
  })
}

// ## Sizes

// Returns the JSON object with one of its fields replaced.
fn with_field<T: json.Json>(body: Str, name: Str, value: T) -> Text {
  var fields = json.decode<Map<Text, json.RawJson>>(body)
  fields[name] = json.decode<json.RawJson>(json.encode(value))
  json.encode(fields)
}

test "each size is accepted at its limit, and refused just over it" {
  over = each(0, 1)
  (created, replaced) = if over == 0 { (201, 204) } else { (400, 400) }
  with_server(() => {
    (jailer, policy, radio_edit) = (song_body("Jailer", ["Asa"]), policy_body(), edit_body(200))
    guests = List.filled_by(30 + over, n => "Guest {n}")
    for body in [
      with_field(jailer, "title", "ṣ".repeat(200 + over)),
      with_field(jailer, "artists", List.filled_by(10 + over, n => "Artist {n}")),
      with_field(jailer, "featured", guests),
      song_body("Bibanke", ["Asa"], language: "a".repeat(40 + over)),
    ] {
      expect admin().post("/songs", body).status() == created
    }

    song_id = add_song("Zombie", "Fela Kuti")
    for body in [
      edit_body(7200 + over),
      edit_body(200, List.filled_by(30 + over, n => n + 1)),
      with_field(radio_edit, "featured", guests),
    ] {
      expect admin().post("/songs/{song_id}/edits", body).status() == created
    }

    for body in [
      with_field(policy, "artist_spacing_minutes", 10_080 + over),
      with_field(policy, "song_spacing_minutes", 10_080 + over),
      with_field(policy, "target_window_minutes", 10_080 + over),
      with_field(policy, "overlap_seconds", 60 + over),
      policy_body(languages: List.filled_by(10 + over, n => ("a".repeat(2 + n), 1))),
    ] {
      expect admin().put("/policy", body).status() == replaced
    }
  })
}

// ## Access

fn set_up_team(name: Str) -> Customer {
  (librarian, producer) = (hire("{name} librarian", :librarian), hire("{name} producer", :producer))
  song_id = librarian.post("/songs", song_body(name, [name])).int_at("id")
  _ = librarian.patch("/songs/{song_id}", `{"is_local":false}`)
  edit_id = librarian.post("/songs/{song_id}/edits", edit_body(200)).int_at("id")
  _ = log_play(producer, edit_id, "2027-02-01T06:00:00Z", 200)
  _ = producer.get("/fills?seconds=200")
  _ = producer.post(
    "/bookings",
    booking_body([(edit_id, 200)], 200, "{Moment.epoch() + 24h * edit_id}"),
  )
  _ = admin().put("/policy", policy_body(languages: [("hausa", 10), ("igbo", 10)]))
  Customer {
    people: [librarian, producer],
    staff: [admin()],
    staff_only: ["/accounts/*", "PUT /policy"],
    refused: [(producer, "POST PUT PATCH DELETE /* except /plays/* /bookings/*")],
  }
}

// Everyone shares the station's data, so this is about roles. It finds each route by itself.
test "each route refuses strangers, and the roles that may not use it" {
  set_time_limit(5m)
  access_test.run(with_server, set_up_team, [:shared("/*")])
}
