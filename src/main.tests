// These tests run the real server. Those of GET /fills are in fills.tests.
import json
import random
import sql
import tasks
import server/access_test { Customer }
import server/db { Schema }
import server/scenarios { anonymous, kill, start }
import server/test_db
import ./scenes {
  add_edit, add_song, admin, booking_body, edit_body, hire, log_play, policy_body, song_body,
  with_server,
}

with scenarios
with Keys, KeyChecks = scenes.fake_keys()

// ## Songs

test "a librarian records a song, and a producer can't" {
  with_server(() => {
    body = song_body("Jailer", ["Aṣa"])
    expect anonymous().post("/songs", body).status() == 401
    expect hire("tunde", :producer).post("/songs", body).status() == 403

    added = hire("bisi", :librarian).post("/songs", body)
    expect added.status() == 201 and added.text_at("artists.0") == "Aṣa"
  })
}

test "a song needs a title, an artist and a language" {
  with_server(() => {
    for body in [
      song_body(" ", ["Asa"]),
      song_body("Jailer", [""]),
      song_body("Jailer", ["Asa"], language: "Yorùbá"),
      `{"title":"Jailer","artists":[],"is_local":true,"language":"english"}`,
    ] {
      expect admin().post("/songs", body).status() == 400
    }
  })
}

test "a song is recorded once, even if two librarians spell it differently at the same time" {
  with_server(() => {
    librarians = [hire("bisi", :librarian), hire("emeka", :librarian)]
    bodies = [song_body("Jailer", ["Aṣa"]), song_body("JAILER", ["Asa"])]
    statuses = tasks.map_index(2, i => librarians[i].post("/songs", bodies[i]).status())
    expect statuses.has(201) and statuses.has(409)
    expect admin().post("/songs", song_body("Jailer", ["Tems"])).status() == 201
  })
}

test "a song is the same whatever the order of its artists, and whoever is featured" {
  with_server(() => {
    for (credits, status) in [
      (`"artists":["Wizkid","Tems"]`, 201),
      (`"artists":["Tems","Wizkid"]`, 409),
      (`"artists":["Tems","Wiz Kid","TEMS"]`, 409),
      (`"artists":["Wizkid","Tems"],"featured":["Justin Bieber"]`, 409),
    ] {
      body = `{"title":"Essence","is_local":true,"language":"english",` + credits + "}"
      expect admin().post("/songs", body).status() == status
    }
  })
}

test "a song is the same however its people are divided between artists and guests" {
  with_server(() => {
    expect admin().post("/songs", song_body("Essence", ["Wizkid"], ["Tems"])).status() == 201
    for twin in [
      song_body("Essence", ["Wizkid", "Tems"]),
      song_body("essence", ["Tems", "Wiz Kid"]),
      song_body("Essence", ["Tems"], ["Wizkid"]),
    ] {
      refused = admin().post("/songs", twin)
      expect refused.status() == 409 and refused.text_at("code") == "song_exists"
    }

    solo = admin().post("/songs", song_body("Essence", ["Tems"]))
    expect solo.status() == 201

    path = "/songs/{solo.int_at("id")}"
    refused = admin().patch(path, `{"featured":["Wizkid"]}`)
    expect refused.status() == 409 and refused.text_at("code") == "song_exists"
    expect admin().get(path).body == solo.body
  })
}

test "twins aren't made by a new song and a correction at the same time" {
  with_server(() => {
    path = "/songs/{add_song("Essence", "Tems")}"
    librarians = [hire("bisi", :librarian), hire("emeka", :librarian), hire("ada", :librarian)]
    statuses = tasks.map_index(3, i => match i {
      0 => librarians[i].post("/songs", song_body("Essence", ["Wizkid"], ["Tems"])).status()
      1 => librarians[i].post("/songs", song_body("Essence", ["Wizkid", "Tems"])).status()
      else => librarians[i].patch(path, `{"featured":["Wizkid"]}`).status()
    })

    expect statuses == [201, 409, 409] or statuses == [409, 201, 409] or statuses == [409, 409, 200]
  })
}

// The identities are as they were saved when ʼ counted as a letter.
const songs_saved_earlier: Sql = """
  insert into song (title, artists, featured, is_local, language, identity)
  select title, array['Ala'], array[]::text[], true, 'hausa', sha256(convert_to(key || chr(10) || 'ala', 'utf8'))
  from (values ('ʼYar Gata', 'ʼyargata'), ('ʼYan Mata', 'ʼyanmata'), ('Yan Mata', 'yanmata')) as saved (title, key)
  """

test "a song that was saved before the matching of names changed isn't recorded again" {
  test_db.run(main, database.Migrations.steps, inserts: [songs_saved_earlier], () => {
    for title in ["ʼYar Gata", "'Yar Gata", "ʼYan Mata", "Yan Mata"] {
      expect admin().post("/songs", song_body(title, ["Ala"])).status() == 409
    }

    expect admin().get("/songs").int_at("items.size") == 3
    expect count_found("yargata") == 1 and count_found("yanmata") == 2
  })
}

test "both of two songs that turned out to be the same can have their other details corrected" {
  id = each(2, 3)
  test_db.run(main, database.Migrations.steps, inserts: [songs_saved_earlier], () => {
    expect admin().patch("/songs/{id}", `{"is_local":false}`).status() == 200
  })
}

test "when one of those is renamed, the other isn't recorded again" {
  id = each(2, 3)
  test_db.run(main, database.Migrations.steps, inserts: [songs_saved_earlier], () => {
    expect admin().patch("/songs/{id}", `{"title":"Yan Maza"}`).status() == 200
    expect admin().post("/songs", song_body("Yan Mata", ["Ala"], ["Simi"])).status() == 409
  })
}

// The ids have gaps, as they do after merges, and the last song is a twin of the first.
const many_songs_saved_earlier: Sql = """
  insert into song (id, title, artists, featured, is_local, language, identity)
  select 3 * n + 100, 'Song ' || n % 1200, array['Aṣa'], array['Tems'], true, 'english', int4send(n)
  from generate_series(0, 1200) as n
  """

test "each of many songs has the right keys after a start, and after another" {
  test_db.run(main, database.Migrations.steps, inserts: [many_songs_saved_earlier], () => {
    for _ in 0..2 {
      expect anonymous().get("/healthz").status() == 200  // It has finished starting.
      right = test_db.rows("""
        select count(*) from song
        where title_key = lower(replace(title, ' ', ''))
          and people_identity = sha256(convert_to(concat_ws(chr(10), title_key, 'asa', 'tems'), 'utf8'))
          and identity = sha256(convert_to(concat_ws(chr(10), title_key, 'asa'), 'utf8'))
            || case when id = 3700 then '3700' else '' end::bytea
        """)
      expect right == [[some("1201")]]
      start([])
    }
  })
}

test "songs are listed in pages, and found by part of a title" {
  with_server(() => {
    for title in ["Jailer", "Fire on the Mountain", "Bibanke"] { _ = add_song(title, "Asa") }

    tunde = hire("tunde", :producer)
    next = tunde.get("/songs?limit=2").text_at("next")
    expect tunde.get("/songs?after={next}").text_at("items.0.title") == "Bibanke"

    found = tunde.get("/songs?title=mount")
    expect found.int_at("items.size") == 1 and found.int_at("items.0.id") == 2
    expect count_found("%") == 0
    _ = add_song("100%", "Asa")
    expect count_found("%") == 1
    expect tunde.get("/songs/9").status() == 404 and anonymous().get("/songs").status() == 401
  })
}

test "a song is found without typing its title's accents" {
  with_server(() => {
    _ = add_song("Ọjọ́ Àìkú", "Aṣa")
    expect admin().post("/songs", song_body("Ojo Aiku", ["Asa"])).status() == 409
    expect admin().get("/songs?title=ojo").int_at("items.size") == 1
  })
}

// Each row is one word, and no word is part of another.
const spellings: List<List<Text>> = [
  ["Ọjọ́", "O\u{323}jo\u{323}\u{301}", "OJO"],
  ["Ƴar", "ʼYar", "yar"],
  ["Don't", "DON’T", "dont"],
  ["Ṣé", "ṢÉ", "se"],
  ["100%", "100"],
]

fn spell(edit rng: random.Rng, words: [Int]) -> Text {
  spelled = words.map(word => spellings[word][rng.below(spellings[word].size)])
  spelled.join([" ", "", "-", ", "][rng.below(4)])
}

fn count_found(title: Str) -> Int {
  admin().get("/songs?title={title.percent_encode()}").int_at("items.size")
}

test "a search finds just the titles that have its words, however each is spelled" (seed: u64) {
  with_server(() => {
    var rng = random.new(seed)
    var titles: List<List<Int>> =
      List.filled_by(4, _ => List.filled_by(2, _ => rng.below(spellings.size)))
    for n, words in titles { _ = add_song(spell(edit rng, words), "Artist {n}") }

    titles[0].reverse()
    correction = json.object().put("title", spell(edit rng, titles[0])).finish()
    expect admin().patch("/songs/1", correction).status() == 200

    for words in titles {
      expect count_found(spell(edit rng, words)) == titles.count(title => title == words)
      expect count_found(spell(edit rng, words[1..])) == titles.count(title => title.has(words[1]))
    }
  })
}

test "a correction changes only what it names, and can't make a duplicate" {
  with_server(() => {
    path = "/songs/{add_song("Jailor", "Asa")}"
    _ = add_song("Bibanke", "Asa")
    expect hire("tunde", :producer).patch(path, `{"title":"Jailer"}`).status() == 403
    expect admin().patch(path, `{"title":"Jailer"}`).status() == 200
    expect admin().patch(path, `{"featured":["Cobhams"]}`).status() == 200
    expect admin().patch(path, `{"title":"bibanke"}`).status() == 409
    expect admin().patch(path, `{"artists":[]}`).status() == 400

    saved = admin().get(path)
    expect saved.text_at("title") == "Jailer" and saved.text_at("featured.0") == "Cobhams"
    expect admin().post("/songs", song_body("Jailer", ["Asa"])).status() == 409
  })
}

// ## Sizes

// Returns the JSON object with one of its fields replaced.
fn with_field<T: json.Json>(body: Str, name: Str, value: T) -> Text {
  var fields = json.decode<Map<Text, json.RawJson>>(body)
  fields[name] = json.decode<json.RawJson>(json.encode(value))
  json.encode(fields)
}

test "each size is accepted at its limit, and refused just over it" {
  over = each(0, 1)
  (created, replaced) = if over == 0 { (201, 204) } else { (400, 400) }
  with_server(() => {
    (jailer, policy, radio_edit) = (song_body("Jailer", ["Asa"]), policy_body(), edit_body(200))
    guests = List.filled_by(30 + over, n => "Guest {n}")
    for body in [
      with_field(jailer, "title", "ṣ".repeat(200 + over)),
      with_field(jailer, "artists", List.filled_by(10 + over, n => "Artist {n}")),
      with_field(jailer, "featured", guests),
      song_body("Bibanke", ["Asa"], language: "a".repeat(40 + over)),
    ] {
      expect admin().post("/songs", body).status() == created
    }

    song_id = add_song("Zombie", "Fela Kuti")
    for body in [
      edit_body(7200 + over),
      edit_body(200, List.filled_by(30 + over, n => n + 1)),
      with_field(radio_edit, "featured", guests),
    ] {
      expect admin().post("/songs/{song_id}/edits", body).status() == created
    }

    for body in [
      with_field(policy, "artist_spacing_minutes", 10_080 + over),
      with_field(policy, "song_spacing_minutes", 10_080 + over),
      with_field(policy, "target_window_minutes", 10_080 + over),
      with_field(policy, "overlap_seconds", 60 + over),
      policy_body(languages: List.filled_by(10 + over, n => ("a".repeat(2 + n), 1))),
    ] {
      expect admin().put("/policy", body).status() == replaced
    }
  })
}

// ## Access

fn set_up_team(name: Str) -> Customer {
  (librarian, producer) = (hire("{name} librarian", :librarian), hire("{name} producer", :producer))
  song_id = librarian.post("/songs", song_body(name, [name])).int_at("id")
  _ = librarian.patch("/songs/{song_id}", `{"is_local":false}`)
  edit_id = librarian.post("/songs/{song_id}/edits", edit_body(200)).int_at("id")
  _ = log_play(producer, edit_id, "2027-02-01T06:00:00Z", 200)
  _ = producer.get("/fills?seconds=200")
  _ = producer.post(
    "/bookings",
    booking_body([(edit_id, 200)], 200, "{Moment.epoch() + 24h * edit_id}"),
  )
  _ = admin().put("/policy", policy_body(languages: [("hausa", 10), ("igbo", 10)]))
  Customer {
    people: [librarian, producer],
    staff: [admin()],
    staff_only: ["/accounts/*", "PUT /policy"],
    refused: [(producer, "POST PUT PATCH DELETE /* except /plays/* /bookings/*")],
  }
}

// Everyone shares the station's data, so this is about roles. It finds each route by itself.
test "each route refuses strangers, and the roles that may not use it" {
  set_time_limit(5m)
  access_test.run(with_server, set_up_team, [:shared("/*")])
}
