// These tests run the real server. stations.tests also merges songs at random.
import keys
import tasks
import server/scenarios { Reply, TestClient }
import ./scenes { add_edit, admin, credited, hire, log_play, with_server }

with scenarios
with Keys, keys.KeyChecks = scenes.fake_keys()

// Each of these is the id of a song, and of its edit.
const essence = 1
const essense = 2
const peaches = 3

fn with_three_songs(scene: fn()) {
  with_server(() => {
    for (body, seconds) in [
      (credited("Essence", ["Wizkid"], ["Tems"]), 248),
      (credited("Essense", ["Wizkid"], ["Justin Bieber"]), 200),
      (credited("Peaches", ["Justin Bieber"]), 198),
    ] {
      _ = add_edit(admin().post("/songs", body).int_at("id"), seconds)
    }

    scene()
  })
}

fn merge(id: Int, into: Int, client: TestClient = admin()) -> Reply {
  client.post("/songs/{id}/merge", json.encode(Merge { into }))
}

fn ask(seconds: Int, before: Str) -> Reply {
  admin().get("/fills?seconds={seconds}&bulletin_at=2027-03-01T{before}Z")
}

// Returns the first edit of each fill.
fn offered(seconds: Int, before: Str) -> List<Int> {
  reply = ask(seconds, before)
  List.filled_by(reply.int_at("fills.size"), fill => reply.int_at("fills.{fill}.songs.0.edit_id"))
}

test "after a merge, the duplicate's edit is spaced from the kept song's plays" {
  with_three_songs(() => {
    _ = log_play(admin(), essence, "2027-03-01T05:30:00Z", 248)
    expect offered(200, before: "07:00:00") == [essense]

    expect merge(essense, into: essence).status() == 200
    expect offered(200, before: "07:00:00") == [] and offered(200, before: "08:37:27") == []
    expect offered(200, before: "08:37:28") == [essense]

    reply = ask(200, before: "08:37:28")
    expect reply.int_at("fills.0.songs.0.song_id") == essence
    expect reply.text_at("fills.0.songs.0.title") == "Essence"
    expect reply.json_at("fills.0.songs.0.performers") == `["Wizkid","Tems","Justin Bieber"]`
  })
}

test "after a merge, the duplicate's plays count for the kept song, and still space its guest" {
  with_three_songs(() => {
    _ = log_play(admin(), essense, "2027-03-01T06:30:00Z", 200)
    log = admin().get("/plays").body
    expect offered(248, before: "08:00:00") == [essence] and offered(198, before: "07:00:00") == []

    expect merge(essense, into: essence).status() == 200
    expect offered(248, before: "08:00:00") == [] and offered(198, before: "07:00:00") == []
    expect offered(198, before: "08:00:00") == [peaches]
    expect admin().get("/plays").body == log
  })
}

test "a merge leaves the kept song as it was, with both edits, and the duplicate is gone" {
  with_three_songs(() => {
    kept = admin().get("/songs/{essence}").body
    reply = merge(essense, into: essence, hire("bisi", :librarian))
    expect reply.status() == 200 and reply.body == kept

    edits = admin().get("/songs/{essence}/edits")
    expect edits.int_at("items.size") == 2
    expect edits.int_at("items.0.id") == essence and edits.json_at("items.0.featured") == "[]"
    expect edits.int_at("items.1.id") == essense
    expect edits.json_at("items.1.featured") == `["Justin Bieber"]`

    listed = admin().get("/songs")
    expect listed.int_at("items.size") == 2
    expect listed.json_at("items.0") == kept and listed.int_at("items.1.id") == peaches
    for refused in [
      admin().get("/songs/{essense}"),
      admin().get("/songs/{essense}/edits"),
      admin().patch("/songs/{essense}", `{"is_local":false}`),
      admin().post("/songs/{essense}/edits", scenes.edit_body(200)),
      merge(essense, into: essence),
      merge(essense, into: essense),
      merge(peaches, into: essense),
    ] {
      expect refused.status() == 404
    }

    expect admin().post("/songs", credited("Essense", ["Wizkid"])).status() == 201
  })
}

test "a merge that's refused changes nothing" {
  with_three_songs(() => {
    into_itself = merge(essence, into: essence)
    expect into_itself.status() == 400 and into_itself.text_at("code") == "same_song"
    expect merge(essense, into: essence, hire("tunde", :producer)).status() == 403

    var guests = List.filled_by(30, n => "Guest {n}")
    crowded = add_edit(essense, 263, featured: guests)
    edits = admin().get("/songs/{essense}/edits")
    refused = merge(essense, into: essence)
    expect refused.status() == 400 and refused.text_at("code") == "too_many_guests"
    expect edits.int_at("items.size") == 2
    expect admin().get("/songs/{essense}/edits").body == edits.body

    guests[7] = "JUSTIN BIEBER"
    _ = admin().patch("/edits/{crowded}", json.object().put("featured", guests).finish())
    expect merge(essense, into: essence).status() == 200
    expect admin().get("/songs/{essence}/edits").json_at("items.2.featured") == json.encode(guests)
  })
}

test "a correction can't move an edit to another song" {
  with_three_songs(() => {
    expect admin().patch("/edits/{essense}", `{"song_id":1}`).status() == 400
    expect admin().patch("/edits/{essense}", `{"name":"Remix"}`).int_at("song_id") == essense
  })
}

test "the duplicate's people follow an edit's guests, once each, artists first and as spelled" {
  with_three_songs(() => {
    body = credited("Esence", ["Ṣeun", "WIZ KID", "Aṣa"], ["Rema", "tems", "Asa", "Simi"])
    duplicate = admin().post("/songs", body).int_at("id")
    withdrawn = add_edit(duplicate, 210, [180], featured: ["SIMI", "Tems"])
    before = admin().patch("/edits/{withdrawn}", `{"is_withdrawn":true,"suits_mornings":false}`)

    expect merge(duplicate, into: essence).status() == 200
    expect admin().get("/songs/{essence}/edits").json_at("items.1")
      == before.body
        .replace(`"song_id":4`, `"song_id":1`)
        .replace(`["SIMI","Tems"]`, `["SIMI","Tems","Ṣeun","Aṣa","Rema"]`)
  })
}

test "a merge changes the locality and language of the duplicate's plays" {
  with_three_songs(() => {
    _ = admin().put("/policy", scenes.policy_body(70, [("pidgin", 50)]))
    _ = admin().patch("/songs/{essense}", `{"is_local":false,"language":"english"}`)
    _ = log_play(admin(), essense, "2027-03-01T06:00:00Z", 200)
    expect ask(198, before: "07:00:00").json_at("fills.0.counts")
      == `{"songs":2,"local":1,"languages":{"pidgin":1}}`

    expect merge(essense, into: essence).status() == 200
    expect ask(198, before: "07:00:00").json_at("fills.0.counts")
      == `{"songs":2,"local":2,"languages":{"pidgin":2}}`
  })
}

test "a merge that's retried with the same key gets the first reply" {
  with_three_songs(() => {
    client = admin().with_header("idempotency-key", "k")
    _ = simulate(only: [:lost_reply], () => merge(essense, into: essence, client))
    expect merge(essense, into: essence, client).body == admin().get("/songs/{essence}").body
    expect admin().get("/songs/{essence}/edits").int_at("items.size") == 2
  })
}

test "the request that recorded a duplicate doesn't bring it back when it's repeated" {
  with_three_songs(() => {
    (client, body) = (admin().with_header("idempotency-key", "k"), credited("Esence", ["Wizkid"]))
    expect merge(client.post("/songs", body).int_at("id"), into: essence).status() == 200
    expect client.post("/songs", body).status() == 409
    expect admin().get("/songs").int_at("items.size") == 3
  })
}

test "a write of an edit that's repeated after its song is merged away gets 409" {
  with_three_songs(() => {
    adder = admin().with_header("idempotency-key", "add")
    corrector = admin().with_header("idempotency-key", "correct")
    duplicate = scenes.add_song("Esence", "Wizkid")
    (path, body, correction) =
      ("/songs/{duplicate}/edits", scenes.edit_body(200), `{"name":"Remix"}`)
    added = adder.post(path, body)
    edit_path = "/edits/{added.int_at("id")}"
    corrected = corrector.patch(edit_path, correction)
    expect adder.post(path, body).body == added.body
    expect corrector.patch(edit_path, correction).body == corrected.body

    expect merge(duplicate, into: essence).status() == 200
    edits = admin().get("/songs/{essence}/edits")
    expect adder.post(path, body).status() == 409
    expect corrector.patch(edit_path, correction).status() == 409
    expect edits.int_at("items.size") == 2
    expect admin().get("/songs/{essence}/edits").body == edits.body
  })
}

// `shows` has the songs that its reply names.
type Write { method: Text, path: Text, body: Text = "", shows: List<Int> = [] }

// Returns a request to each route that takes an idempotency key. The first adds song 4.
fn one_of_each_write() -> List<Write> {
  booking = scenes.booking_body([(essence, 248), (peaches, 198)], 443, "2027-03-01T07:00:00Z")
  play = `{"edit_id":2,"starts_at":"2027-03-01T12:00:00Z","seconds":200}`
  [
    Write { method: "POST", path: "/songs", body: credited("Jailer", ["Aṣa"]), shows: [4] },
    Write { method: "PATCH", path: "/songs/1", body: `{"is_local":false}`, shows: [essence] },
    Write { method: "POST", path: "/songs/2/edits", body: scenes.edit_body(90), shows: [essense] },
    Write { method: "PATCH", path: "/edits/3", body: `{"name":"Remix"}`, shows: [peaches] },
    Write { method: "POST", path: "/songs/4/merge", body: `{"into":2}`, shows: [essense] },
    Write { method: "POST", path: "/plays", body: play },
    Write { method: "DELETE", path: "/plays/1" },
    Write { method: "POST", path: "/bookings", body: booking, shows: [essence, peaches] },
    Write { method: "DELETE", path: "/bookings/1?aired=1" },
    Write { method: "PUT", path: "/policy", body: scenes.policy_body(50) },
    Write { method: "POST", path: "/accounts", body: `{"name":"Bisi","role":"librarian"}` },
  ]
}

fn everything_listed(song_id: Int) -> List<Text> {
  paths: List<Text> = ["/songs", "/songs/{song_id}/edits", "/plays", "/bookings", "/accounts"]
  paths.map(path => admin().get(path).body)
}

test "any repeated write gets 409 if a song in its reply is gone, and otherwise that reply" {
  (gone, kept) = each((essence, essense), (essense, peaches), (peaches, essence))
  with_three_songs(() => {
    writes = one_of_each_write()
    clients = List.filled_by(writes.size, n => admin().with_header("idempotency-key", "key-{n}"))
    replies = List.filled_by(
      writes.size,
      n => clients[n].call(writes[n].method, writes[n].path, writes[n].body),
    )
    expect replies.all(reply => reply.status() is 200 | 201 | 204)
    expect merge(gone, into: kept).status() == 200

    before = everything_listed(kept)
    for n, write in writes {
      again = clients[n].call(write.method, write.path, write.body)
      if write.shows.any(id => admin().get("/songs/{id}").status() == 404) {
        expect again.status() == 409 and again.text_at("code") == "already_done"
      } else {
        expect again.status() == replies[n].status() and again.body == replies[n].body
      }
    }

    expect everything_listed(kept) == before
  })
}

// ## Others writing at the same time

test "a merge loses nothing that's written at the same time" {
  first = each(0..5)  // The request that's sent first.
  with_three_songs(() => {
    staff = List.filled_by(5, n => hire("librarian {n}", :librarian))
    statuses = tasks
      .map_index(5, i => {
        reply = match (first + i) % 5 {
          0 => merge(essense, into: essence, staff[i])
          1 => log_play(staff[i], essense, "2027-03-01T06:00:00Z", 200)
          2 => staff[i].patch("/edits/{essense}", `{"fade_points":[150]}`)
          3 => staff[i].post("/songs/{essense}/edits", scenes.edit_body(263))
          else => staff[i].patch("/songs/{essense}", `{"featured":["Justin Bieber","Rema"]}`)
        }

        ((first + i) % 5, reply.status())
      })
      .sorted()
      .map(pair => pair.1)

    // A write to the duplicate is either carried over, or too late.
    expect statuses[..3] == [200, 201, 200]
    expect statuses[3] is 201 | 404 and statuses[4] is 200 | 404
    edits = admin().get("/songs/{essence}/edits")
    expect edits.int_at("items.size") == if statuses[3] == 201 { 3 } else { 2 }
    expect edits.json_at("items.1.fade_points") == "[150]"
    for moved in 1..edits.int_at("items.size") {
      expect edits.json_at("items.{moved}.featured")
        == if statuses[4] == 200 { `["Justin Bieber","Rema"]` } else { `["Justin Bieber"]` }
    }

    expect admin().get("/plays").int_at("items.0.edit_id") == essense
  })
}

test "two merges at the same time leave every edit on a song" {
  // The other merge is of Essense into Essence. The last two here succeed with it in one order.
  (id, into, can_both_succeed) = each(
    (essence, essense, false),
    (essense, peaches, false),
    (essence, peaches, true),
    (peaches, essense, true),
  )
  var pairs: List<(Int, Int)> = [(essense, essence), (id, into)]
  if each(false, true) { pairs.reverse() }
  with_three_songs(() => {
    librarians = [hire("bisi", :librarian), hire("emeka", :librarian)]
    statuses = tasks.map_index(2, i => merge(pairs[i].0, into: pairs[i].1, librarians[i]).status())
    expect statuses.sorted() == [200, 404] or can_both_succeed and statuses == [200, 200]

    songs = admin().get("/songs")
    expect songs.int_at("items.size") == 3 - statuses.count(status => status == 200)
    edits = List.filled_by(songs.int_at("items.size"), at => {
      admin().get("/songs/{songs.int_at("items.{at}.id")}/edits").int_at("items.size")
    })

    expect edits.sum() == 3
  })
}
