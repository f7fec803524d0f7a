// These tests ask the real server, so they cover what's read from the database too.
import keys
import time
import server/scenarios { Reply, anonymous, set_peer, wait }
import ./scenes {
  add_edit, add_song, admin, ask, at, book_songs, expect_conflict, hire, log_play, news_time,
  offered_cuts, offered_edits, policy_body, put_policy, with_jailer_and_essence, with_server,
}

with scenarios
with Keys, keys.KeyChecks = scenes.fake_keys()

fn news_moment() -> Moment { time.parse(at(news_time)) else panic("it's a valid time") }

// Asks about a gap of a minute, while the log has a play that starts this long after the gap does.
fn ask_with_play(edit_id: Int, starts: Duration, seconds: Int) -> Reply {
  starts_at = news_moment() - 60s + starts
  id = log_play(admin(), edit_id, "{starts_at}", seconds).int_at("id")
  reply = ask(60)
  expect admin().delete("/plays/{id}").status() == 204
  reply
}

test "a producer is told what to play, when, and where to fade it" {
  with_jailer_and_essence(() => {
    reply =
      hire("tunde", :producer).get("/fills?seconds=423&bulletin_at=2027-03-01T08:00:00%2B01:00")
    expect reply.body
      == [
        `{"starts_at":"2027-03-01T06:52:57.000Z","bulletin_at":"2027-03-01T07:00:00.000Z",`,
        `"overlap_seconds":3,"fills":[{"shortfall":0.00,`,
        `"counts":{"songs":2,"local":2,"languages":{}},"songs":[`,
        `{"song_id":1,"edit_id":1,"title":"Jailer","edit_name":"Radio edit","performers":["Aṣa"],`,
        `"starts_at":"2027-03-01T06:52:57.000Z","seconds":246,"is_faded":false},`,
        `{"song_id":2,"edit_id":2,"title":"Essence","edit_name":"Radio edit",`,
        `"performers":["Wizkid","Tems"],`,
        `"starts_at":"2027-03-01T06:57:00.000Z","seconds":180,"is_faded":true}]}],"is_complete":true}`,
      ].join("")

    expect offered_edits(ask(422)) == [] and offered_edits(ask(424)) == []
    expect offered_edits(ask(426, "&overlap_seconds=0")) == [[1, 2]]
    expect admin().get("/plays").int_at("items.size") == 0
  })
}

test "a gap starts now unless the bulletin's time is given, and has to make sense" {
  with_server(() => {
    expect admin().get("/fills?seconds=200").text_at("starts_at").starts_with("2027-03-01T09:00:")
    expect anonymous().get("/fills?seconds=200").status() == 401
    for reply in [ask(0), ask(7201), ask(200, "&limit=0"), ask(200, "&overlap_seconds=-1")] {
      expect reply.status() == 400
    }
  })
}

test "an edit that's unsuitable or withdrawn isn't offered, but the song's other edits are" {
  with_server(() => {
    song_id = add_song("Soapy", "Naira Marley")
    (explicit, clean) = (add_edit(song_id, 200), add_edit(song_id, 200))
    _ = admin().patch("/edits/{explicit}", `{"suits_mornings":false}`)
    expect offered_edits(ask(200)) == [[clean]]

    _ = admin().patch("/edits/{clean}", `{"is_withdrawn":true}`)
    expect offered_edits(ask(200)) == []
    expect offered_edits(ask(200, before: "22:00:00")) == []
  })
}

test "spacing covers the guests on a song and on an edit, however they're spelled" {
  with_server(() => {
    essence = add_song("Essence", "Wizkid")
    _ = admin().patch("/songs/{essence}", `{"featured":["Tems"]}`)
    (original, remix) = (add_edit(essence, 248), add_edit(essence, 263, featured: ["Aṣa"]))
    free_mind = add_edit(add_song("Free Mind", "TEMS"), 200)
    jailer = add_edit(add_song("Jailer", "Asa"), 200)

    cases: List<(Int, Int, List<Int>)> = [
      (original, 200, [jailer]),
      (remix, 200, []),
      (free_mind, 248, []),
      (jailer, 248, [original]),
      (jailer, 263, []),
    ]
    for (played, seconds, expected) in cases {
      id = log_play(admin(), played, "2027-03-01T06:30:00Z", 100).int_at("id")
      expect offered_edits(ask(seconds)).flat_map(fill => fill) == expected
      _ = admin().delete("/plays/{id}")
    }
  })
}

test "a song's edits share one history, even a withdrawn one, and spacing is to the second" {
  with_server(() => {
    put_policy(policy_body(song_spacing: 120))
    song_id = add_song("Zombie", "Fela Kuti")
    (long, short) = (add_edit(song_id, 7200), add_edit(song_id, 60))
    _ = admin().patch("/edits/{long}", `{"is_withdrawn":true,"suits_mornings":false}`)

    // The gap is from 06:59 to 07:00, and a song rests for two hours.
    for (time, is_clear) in [
      ("02:59:00", true),
      ("02:59:01", false),
      ("08:59:59", false),
      ("09:00:00", true),
    ] {
      id = log_play(admin(), long, "2027-03-01T{time}Z", 7200).int_at("id")
      expect offered_edits(ask(60)).has([short]) == is_clear
      _ = admin().delete("/plays/{id}")
    }
  })
}

test "either spacing may be the longer, and reaches the longest play on both sides of the gap" {
  with_server(() => {
    zombie = add_song("Zombie", "Fela Kuti")
    (short, same_song) = (add_edit(zombie, 60), add_edit(zombie, 7200))
    same_artist = add_edit(add_song("Lady", "Fela Kuti"), 7200)

    for (artist_spacing, song_spacing, played, rest) in [
      (10_080, 1, same_artist, 10_080m),
      (10_080, 1, same_song, 10_080m),
      (1, 10_080, same_artist, 1m),
      (1, 10_080, same_song, 10_080m),
      (0, 0, same_artist, 0m),
    ] {
      put_policy(policy_body(artist_spacing, song_spacing, window: 0))
      (earliest, latest) = (-rest - 7200s, 60s + rest)
      expect offered_edits(ask_with_play(played, earliest, 7200)) == [[short]]
      expect offered_edits(ask_with_play(played, earliest + 1s, 7200)) == []
      expect offered_edits(ask_with_play(played, latest - 1s, 7200)) == []
      expect offered_edits(ask_with_play(played, latest, 7200)) == [[short]]
    }
  })
}

test "a correction to a song's or an edit's performers applies to plays that are already logged" {
  with_server(() => {
    free_mind = add_edit(add_song("Free Mind", "Tems"), 60)
    essence = add_song("Essence", "Wizkid")
    (played, unplayed) = (add_edit(essence, 248), add_edit(essence, 263))
    _ = log_play(admin(), played, "2027-03-01T06:30:00Z", 248)
    expect offered_edits(ask(60)) == [[free_mind]]

    for (path, correction, is_clear) in [
      ("/songs/{essence}", `{"artists":["Wizkid","Tems"]}`, false),
      ("/songs/{essence}", `{"artists":["Wizkid"]}`, true),
      ("/songs/{essence}", `{"featured":["Tems"]}`, false),
      ("/songs/{essence}", `{"featured":[]}`, true),
      ("/edits/{played}", `{"featured":["Tems"]}`, false),
      ("/edits/{played}", `{"featured":[]}`, true),
      ("/edits/{unplayed}", `{"featured":["Tems"]}`, true),
    ] {
      expect admin().patch(path, correction).status() == 200
      expect offered_edits(ask(60)).has([free_mind]) == is_clear
    }
  })
}

test "an artist who becomes clear during the gap is played later in it" {
  with_server(() => {
    jailer = add_edit(add_song("Jailer", "Asa"), 200)
    calm_down = add_edit(add_song("Calm Down", "Rema"), 103)
    bibanke = add_edit(add_song("Bibanke", "Asa"), 240)

    // This ends an hour before 06:56:40, which is when the second song would start.
    _ = log_play(admin(), bibanke, "2027-03-01T05:52:40Z", 240)
    expect offered_edits(ask(300)) == [[calm_down, jailer]]
    expect offered_edits(ask(299, "&overlap_seconds=4")) == [[calm_down, jailer]]
    expect offered_edits(ask(300, before: "06:59:59")) == []
  })
}

test "fills are ranked by what the recent plays have left short" {
  with_server(() => {
    put_policy(policy_body(window: 60, local_percent: 50, languages: [("hausa", 50), ("igbo", 25)]))
    foreign = add_edit(add_song("Hello", "Adele", is_local: false), 200)
    english = add_edit(add_song("Jailer", "Asa"), 200)
    igbo = add_edit(add_song("Ada Ada", "Flavour", language: "igbo"), 200)
    hausa = add_edit(add_song("Jaruma", "Hamisu Breaker", language: "hausa"), 200)
    other = add_edit(add_song("Mariya", "Umar M Shareef", language: "hausa"), 100)

    // The window is the hour before 06:56:40.
    _ = log_play(admin(), other, "2027-03-01T05:56:39Z", 100)
    expect offered_edits(ask(200)) == [[hausa], [igbo], [english], [foreign]]

    _ = log_play(admin(), other, "2027-03-01T05:56:40Z", 100)
    reply = ask(200, "&limit=1")
    expect offered_edits(reply) == [[igbo]] and reply.json_at("fills.0.shortfall") == "0.00"
    expect reply.json_at("fills.0.counts")
      == `{"songs":2,"local":2,"languages":{"igbo":1,"hausa":1}}`
    expect ask(200).json_at("fills.1.shortfall") == "25.00"
  })
}

test "the targets count the plays from the window's start until just before the gap's" {
  with_server(() => {
    _ = add_edit(add_song("Jailer", "Asa"), 60)
    foreign = add_edit(add_song("Hello", "Adele", is_local: false), 200)

    // The window reaches much further back than the spacing, then much less far, and then is empty.
    for (spacing, window) in [(1, 10_080), (10_080, 1), (60, 0)] {
      put_policy(policy_body(spacing, spacing, window: window, local_percent: 100))
      for (starts, is_counted) in [
        (-1m * window - 1s, false),
        (-1m * window, window > 0),
        (-1s, window > 0),
        (0s, false),
        (30s, false),
        (90s, false),
      ] {
        reply = ask_with_play(foreign, starts, 200)
        expect reply.int_at("fills.0.counts.songs") == if is_counted { 2 } else { 1 }
        expect reply.json_at("fills.0.shortfall") == if is_counted { "50.00" } else { "0.00" }
      }
    }
  })
}

test "the targets count a play as its song is now recorded, even if the edit is withdrawn" {
  with_server(() => {
    put_policy(policy_body(languages: [("hausa", 50)]))
    _ = add_edit(add_song("Hello", "Adele", is_local: false), 60)
    jaruma = add_song("Jaruma", "Hamisu Breaker", is_local: false)
    played = add_edit(jaruma, 200)
    _ = log_play(admin(), played, "2027-03-01T06:30:00Z", 200)
    expect ask(60).json_at("fills.0.counts") == `{"songs":2,"local":0,"languages":{"hausa":0}}`

    _ = admin().patch("/songs/{jaruma}", `{"is_local":true,"language":"hausa"}`)
    expect admin().patch("/edits/{played}", `{"is_withdrawn":true}`).status() == 200
    expect ask(60).json_at("fills.0.counts") == `{"songs":2,"local":1,"languages":{"hausa":1}}`
  })
}

test "a target may name a language that no song has, and is then missed" {
  with_jailer_and_essence(() => {
    put_policy(policy_body(languages: [("yorba", 50)]))
    reply = ask(246)
    expect offered_cuts(reply) == [[(scenes.jailer, 246)]]
    expect reply.json_at("fills.0.shortfall") == "50.00"
    expect reply.json_at("fills.0.counts.languages") == `{"yorba":0}`
  })
}

test "between equal songs, the one that has rested longest comes first" {
  with_server(() => {
    edits = ["Asa", "Rema", "Tems"].map(artist => add_edit(add_song("A song", artist), 200))
    _ = log_play(admin(), add_edit(1, 100), "2027-02-20T06:00:00Z", 100)
    _ = log_play(admin(), edits[1], "2027-02-10T06:00:00Z", 200)
    expect offered_edits(ask(200)) == [[edits[2]], [edits[1]], [edits[0]]]
  })
}

test "a performer is spaced whether or not their name is typed with its special letters" {
  (recorded, typed) = each(
    ("MØ", "MO"),
    ("Kǝla", "Kəla"),
    ("Ɔkyeame Kwame", "Okyeame Kwame"),
    ("Işık", "IŞIK"),
    ("Saꞌadu", "Sa'adu"),
  )
  with_server(() => {
    own = add_edit(add_song("Their own song", recorded), 60)
    as_guest = add_edit(add_song("Lean On", "Major Lazer"), 200, featured: [typed])
    expect offered_edits(ask(60)) == [[own]]
    expect offered_edits(ask_with_play(as_guest, -200s, 200)) == []
  })
}

test "performers whose names differ in a vowel sign aren't spaced from each other" {
  with_server(() => {
    (one, two) = (add_edit(add_song("One", "सोनू"), 200), add_edit(add_song("Two", "सोना"), 246))
    expect offered_cuts(ask(443)).map(fill => fill.sorted()) == [[(one, 200), (two, 246)]]

    _ = log_play(admin(), one, "2027-03-01T06:20:00Z", 200)
    expect offered_cuts(ask(246)) == [[(two, 246)]]
    expect book_songs([(two, 246)], 246).status() == 201
  })
}

test "performers whose names differ only in accents or Arabic vowel marks are spaced as one" {
  (ours, theirs) = each(("Aṣa", "ASA"), ("مُحَمَّد", "محمد"))
  with_server(() => {
    (one, two) = (add_edit(add_song("One", ours), 200), add_edit(add_song("Two", theirs), 246))
    expect offered_cuts(ask(443)) == []

    _ = log_play(admin(), one, "2027-03-01T06:20:00Z", 200)
    expect offered_cuts(ask(246)) == []
    expect_conflict(book_songs([(two, 246)], 246), "too_soon")
  })
}

test "A$AP Rocky and ASAP Rocky are different performers" {
  with_jailer_and_essence(() => {
    one = add_edit(add_song("One", "A$AP Rocky"), 100)
    two = add_edit(add_song("Two", "ASAP Rocky"), 110)
    expect offered_cuts(ask(207)).map(fill => fill.sorted()) == [[(one, 100), (two, 110)]]
  })
}

test "while the database is down the producer gets an error, and isn't told that nothing fits" {
  with_server(() => {
    jailer = add_edit(add_song("Jailer", "Asa"), 200)
    set_peer("sql", :down)
    expect ask(200).status() == 503

    set_peer("sql", :ok)
    wait(1m)
    expect offered_edits(ask(200)) == [[jailer]]
  })
}

// What's proved of an answer only holds if its gap starts on a whole second.
test "a gap that starts now starts on the next whole second" {
  with_server(() => {
    wait(each(1ms, 500ms, 999ms))
    asked_at = Clock.now()
    starts_at =
      time.parse(admin().get("/fills?seconds=200").text_at("starts_at")) else panic("it's a time")
    expect starts_at.micros() % 1_000_000 == 0 and asked_at <= starts_at < Clock.now() + 1s
  })
}

test "four songs are found with the longest overlap, though the last three are longer than the gap" {
  with_server(() => {
    for n, seconds in [61, 280, 289, 61] { _ = add_edit(add_song("A song", "Artist {n}"), seconds) }

    expect ask(511, "&overlap_seconds=60").int_at("fills.size") == 1
  })
}
