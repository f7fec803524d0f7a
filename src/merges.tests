// These tests run the real server. random_stations.tests also merges songs at random.
import keys
import tasks
import server/scenarios { Reply, TestClient }
import ./scenes {
  add_edit, add_song, admin, ask, booking_body, edit_body, hire, log_play, offered_edits,
  policy_body, put_policy, song_body, with_server,
}

with scenarios
with Keys, keys.KeyChecks = scenes.fake_keys()

// Each of these is the id of a song, and of its edit.
const original = 1
const misspelled = 2
const peaches = 3

fn with_a_misspelled_twin(scene: fn()) {
  with_server(() => {
    for (body, seconds) in [
      (song_body("Essence", ["Wizkid"], ["Tems"]), 248),
      (song_body("Essense", ["Wizkid"], ["Justin Bieber"]), 200),
      (song_body("Peaches", ["Justin Bieber"]), 198),
    ] {
      _ = add_edit(admin().post("/songs", body).int_at("id"), seconds)
    }

    scene()
  })
}

fn merge(id: Int, into: Int, client: TestClient = admin()) -> Reply {
  client.post("/songs/{id}/merge", json.encode(Merge { into }))
}

test "after a merge, the duplicate's edit is spaced from the kept song's plays" {
  with_a_misspelled_twin(() => {
    _ = log_play(admin(), original, "2027-03-01T05:30:00Z", 248)
    expect offered_edits(ask(200)) == [[misspelled]]

    expect merge(misspelled, into: original).status() == 200
    expect offered_edits(ask(200)) == [] and offered_edits(ask(200, before: "08:37:27")) == []
    expect offered_edits(ask(200, before: "08:37:28")) == [[misspelled]]

    reply = ask(200, before: "08:37:28")
    expect reply.int_at("fills.0.songs.0.song_id") == original
    expect reply.text_at("fills.0.songs.0.title") == "Essence"
    expect reply.json_at("fills.0.songs.0.performers") == `["Wizkid","Tems","Justin Bieber"]`
  })
}

test "after a merge, the duplicate's plays count for the kept song, and still space its guest" {
  with_a_misspelled_twin(() => {
    _ = log_play(admin(), misspelled, "2027-03-01T06:30:00Z", 200)
    log = admin().get("/plays").body
    expect offered_edits(ask(248, before: "08:00:00")) == [[original]]
      and offered_edits(ask(198)) == []

    expect merge(misspelled, into: original).status() == 200
    expect offered_edits(ask(248, before: "08:00:00")) == [] and offered_edits(ask(198)) == []
    expect offered_edits(ask(198, before: "08:00:00")) == [[peaches]]
    expect admin().get("/plays").body == log
  })
}

test "a merge leaves the kept song as it was, with both edits, and the duplicate is gone" {
  with_a_misspelled_twin(() => {
    kept = admin().get("/songs/{original}").body
    reply = merge(misspelled, into: original, hire("bisi", :librarian))
    expect reply.status() == 200 and reply.body == kept

    edits = admin().get("/songs/{original}/edits")
    expect edits.int_at("items.size") == 2
    expect edits.int_at("items.0.id") == original and edits.json_at("items.0.featured") == "[]"
    expect edits.int_at("items.1.id") == misspelled
    expect edits.json_at("items.1.featured") == `["Justin Bieber"]`

    listed = admin().get("/songs")
    expect listed.int_at("items.size") == 2
    expect listed.json_at("items.0") == kept and listed.int_at("items.1.id") == peaches
    for refused in [
      admin().get("/songs/{misspelled}"),
      admin().get("/songs/{misspelled}/edits"),
      admin().patch("/songs/{misspelled}", `{"is_local":false}`),
      admin().post("/songs/{misspelled}/edits", edit_body(200)),
      merge(misspelled, into: original),
      merge(misspelled, into: misspelled),
      merge(peaches, into: misspelled),
    ] {
      expect refused.status() == 404
    }

    expect admin().post("/songs", song_body("Essense", ["Wizkid"])).status() == 201
  })
}

test "a merge that's refused changes nothing" {
  with_a_misspelled_twin(() => {
    into_itself = merge(original, into: original)
    expect into_itself.status() == 400 and into_itself.text_at("code") == "same_song"
    expect merge(misspelled, into: original, hire("tunde", :producer)).status() == 403

    var guests = List.filled_by(30, n => "Guest {n}")
    crowded = add_edit(misspelled, 263, featured: guests)
    edits = admin().get("/songs/{misspelled}/edits")
    refused = merge(misspelled, into: original)
    expect refused.status() == 400 and refused.text_at("code") == "too_many_guests"
    expect edits.int_at("items.size") == 2
    expect admin().get("/songs/{misspelled}/edits").body == edits.body

    guests[7] = "JUSTIN BIEBER"
    _ = admin().patch("/edits/{crowded}", json.object().put("featured", guests).finish())
    expect merge(misspelled, into: original).status() == 200
    expect admin().get("/songs/{original}/edits").json_at("items.2.featured") == json.encode(guests)
  })
}

test "a correction can't move an edit to another song" {
  with_a_misspelled_twin(() => {
    expect admin().patch("/edits/{misspelled}", `{"song_id":1}`).status() == 400
    expect admin().patch("/edits/{misspelled}", `{"name":"Remix"}`).int_at("song_id") == misspelled
  })
}

test "the duplicate's people follow an edit's guests, once each, artists first and as spelled" {
  with_a_misspelled_twin(() => {
    body = song_body("Esence", ["Ṣeun", "WIZ KID", "Aṣa"], ["Rema", "tems", "Asa", "Simi"])
    duplicate = admin().post("/songs", body).int_at("id")
    withdrawn = add_edit(duplicate, 210, [180], featured: ["SIMI", "Tems"])
    before = admin().patch("/edits/{withdrawn}", `{"is_withdrawn":true,"suits_mornings":false}`)

    expect merge(duplicate, into: original).status() == 200
    expect admin().get("/songs/{original}/edits").json_at("items.1")
      == before.body
        .replace(`"song_id":4`, `"song_id":1`)
        .replace(`["SIMI","Tems"]`, `["SIMI","Tems","Ṣeun","Aṣa","Rema"]`)
  })
}

test "a merge changes the locality and language of the duplicate's plays" {
  with_a_misspelled_twin(() => {
    put_policy(policy_body(artist_spacing: 30, languages: [("english", 50)]))
    _ = admin().patch("/songs/{misspelled}", `{"is_local":false,"language":"pidgin"}`)
    _ = log_play(admin(), misspelled, "2027-03-01T06:00:00Z", 200)
    expect ask(198).json_at("fills.0.counts") == `{"songs":2,"local":1,"languages":{"english":1}}`

    expect merge(misspelled, into: original).status() == 200
    expect ask(198).json_at("fills.0.counts") == `{"songs":2,"local":2,"languages":{"english":2}}`
  })
}

test "a merge that's retried with the same key gets the first reply" {
  with_a_misspelled_twin(() => {
    client = admin().with_header("idempotency-key", "k")
    _ = simulate(only: [:lost_reply], () => merge(misspelled, into: original, client))
    expect merge(misspelled, into: original, client).body == admin().get("/songs/{original}").body
    expect admin().get("/songs/{original}/edits").int_at("items.size") == 2
  })
}

test "the request that recorded a duplicate doesn't bring it back when it's repeated" {
  with_a_misspelled_twin(() => {
    (client, body) = (admin().with_header("idempotency-key", "k"), song_body("Esence", ["Wizkid"]))
    expect merge(client.post("/songs", body).int_at("id"), into: original).status() == 200
    expect client.post("/songs", body).status() == 409
    expect admin().get("/songs").int_at("items.size") == 3
  })
}

test "a write of an edit that's repeated after its song is merged away gets 409" {
  with_a_misspelled_twin(() => {
    adder = admin().with_header("idempotency-key", "add")
    corrector = admin().with_header("idempotency-key", "correct")
    duplicate = add_song("Esence", "Wizkid")
    (path, body, correction) = ("/songs/{duplicate}/edits", edit_body(200), `{"name":"Remix"}`)
    added = adder.post(path, body)
    edit_path = "/edits/{added.int_at("id")}"
    corrected = corrector.patch(edit_path, correction)
    expect adder.post(path, body).body == added.body
    expect corrector.patch(edit_path, correction).body == corrected.body

    expect merge(duplicate, into: original).status() == 200
    edits = admin().get("/songs/{original}/edits")
    expect adder.post(path, body).status() == 409
    expect corrector.patch(edit_path, correction).status() == 409
    expect edits.int_at("items.size") == 2
    expect admin().get("/songs/{original}/edits").body == edits.body
  })
}

// `shows` has the songs that its reply names.
type Write { method: Text, path: Text, body: Text = "", shows: List<Int> = [] }

// Returns a request to each route that takes an idempotency key. The first adds song 4.
fn one_of_each_write() -> List<Write> {
  booking = booking_body([(original, 248), (peaches, 198)], 443, "2027-03-01T07:00:00Z")
  play = `{"edit_id":2,"starts_at":"2027-03-01T12:00:00Z","seconds":200}`
  [
    Write { method: "POST", path: "/songs", body: song_body("Jailer", ["Aṣa"]), shows: [4] },
    Write { method: "PATCH", path: "/songs/1", body: `{"is_local":false}`, shows: [original] },
    Write { method: "POST", path: "/songs/2/edits", body: edit_body(90), shows: [misspelled] },
    Write { method: "PATCH", path: "/edits/3", body: `{"name":"Remix"}`, shows: [peaches] },
    Write { method: "POST", path: "/songs/4/merge", body: `{"into":2}`, shows: [misspelled] },
    Write { method: "POST", path: "/plays", body: play },
    Write { method: "DELETE", path: "/plays/1" },
    Write { method: "POST", path: "/bookings", body: booking, shows: [original, peaches] },
    Write { method: "DELETE", path: "/bookings/1?aired=1" },
    Write { method: "PUT", path: "/policy", body: policy_body(local_percent: 50) },
    Write { method: "POST", path: "/accounts", body: `{"name":"Bisi","role":"librarian"}` },
  ]
}

fn everything_listed(song_id: Int) -> List<Text> {
  paths: List<Text> = ["/songs", "/songs/{song_id}/edits", "/plays", "/bookings", "/accounts"]
  paths.map(path => admin().get(path).body)
}

test "any repeated write gets 409 if a song in its reply is gone, and otherwise that reply" {
  (gone, kept) = each((original, misspelled), (misspelled, peaches), (peaches, original))
  with_a_misspelled_twin(() => {
    writes = one_of_each_write()
    clients = List.filled_by(writes.size, n => admin().with_header("idempotency-key", "key-{n}"))
    replies = List.filled_by(
      writes.size,
      n => clients[n].call(writes[n].method, writes[n].path, writes[n].body),
    )
    expect replies.all(reply => reply.status() is 200 | 201 | 204)
    expect merge(gone, into: kept).status() == 200

    before = everything_listed(kept)
    for n, write in writes {
      again = clients[n].call(write.method, write.path, write.body)
      if write.shows.any(id => admin().get("/songs/{id}").status() == 404) {
        expect again.status() == 409 and again.text_at("code") == "already_done"
      } else {
        expect again.status() == replies[n].status() and again.body == replies[n].body
      }
    }

    expect everything_listed(kept) == before
  })
}

// ## Others writing at the same time

test "a merge loses nothing that's written at the same time" {
  first = each(0..5)  // The request that's sent first.
  with_a_misspelled_twin(() => {
    staff = List.filled_by(5, n => hire("librarian {n}", :librarian))
    statuses = tasks
      .map_index(5, i => {
        reply = match (first + i) % 5 {
          0 => merge(misspelled, into: original, staff[i])
          1 => log_play(staff[i], misspelled, "2027-03-01T06:00:00Z", 200)
          2 => staff[i].patch("/edits/{misspelled}", `{"fade_points":[150]}`)
          3 => staff[i].post("/songs/{misspelled}/edits", edit_body(263))
          else => staff[i].patch("/songs/{misspelled}", `{"featured":["Justin Bieber","Rema"]}`)
        }

        ((first + i) % 5, reply.status())
      })
      .sorted()
      .map(pair => pair.1)

    // A write to the duplicate is either carried over, or too late.
    expect statuses[..3] == [200, 201, 200]
    expect statuses[3] is 201 | 404 and statuses[4] is 200 | 404
    edits = admin().get("/songs/{original}/edits")
    expect edits.int_at("items.size") == if statuses[3] == 201 { 3 } else { 2 }
    expect edits.json_at("items.1.fade_points") == "[150]"
    for moved in 1..edits.int_at("items.size") {
      expect edits.json_at("items.{moved}.featured")
        == if statuses[4] == 200 { `["Justin Bieber","Rema"]` } else { `["Justin Bieber"]` }
    }

    expect admin().get("/plays").int_at("items.0.edit_id") == misspelled
  })
}

test "two merges at the same time leave every edit on a song" {
  // The other merge is of Essense into Essence. The last two here succeed with it in one order.
  (id, into, can_both_succeed) = each(
    (original, misspelled, false),
    (misspelled, peaches, false),
    (original, peaches, true),
    (peaches, misspelled, true),
  )
  var pairs: List<(Int, Int)> = [(misspelled, original), (id, into)]
  if each(false, true) { pairs.reverse() }
  with_a_misspelled_twin(() => {
    librarians = [hire("bisi", :librarian), hire("emeka", :librarian)]
    statuses = tasks.map_index(2, i => merge(pairs[i].0, into: pairs[i].1, librarians[i]).status())
    expect statuses.sorted() == [200, 404] or can_both_succeed and statuses == [200, 200]

    songs = admin().get("/songs")
    expect songs.int_at("items.size") == 3 - statuses.count(status => status == 200)
    edits = List.filled_by(songs.int_at("items.size"), at => {
      admin().get("/songs/{songs.int_at("items.{at}.id")}/edits").int_at("items.size")
    })

    expect edits.sum() == 3
  })
}
