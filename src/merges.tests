// These tests run the real server.
import keys
import server/scenarios { Reply, TestClient }
import ./scenes { add_edit, admin, credited, hire, log_play, with_server }

with scenarios
with Keys, keys.KeyChecks = scenes.fake_keys()

// Each of these is the id of a song, and of its edit.
const essence = 1
const essense = 2
const peaches = 3

fn with_three_songs(scene: fn()) {
  with_server(() => {
    for (body, seconds) in [
      (credited("Essence", ["Wizkid"], ["Tems"]), 248),
      (credited("Essense", ["Wizkid"], ["Justin Bieber"]), 200),
      (credited("Peaches", ["Justin Bieber"]), 198),
    ] {
      _ = add_edit(admin().post("/songs", body).int_at("id"), seconds)
    }

    scene()
  })
}

fn merge(id: Int, into: Int, client: TestClient = admin()) -> Reply {
  client.post("/songs/{id}/merge", json.encode(Merge { into }))
}

fn ask(seconds: Int, before: Str) -> Reply {
  admin().get("/fills?seconds={seconds}&bulletin_at=2027-03-01T{before}Z")
}

// Returns the first edit of each fill.
fn offered(seconds: Int, before: Str) -> List<Int> {
  reply = ask(seconds, before)
  List.filled_by(reply.int_at("fills.size"), fill => reply.int_at("fills.{fill}.songs.0.edit_id"))
}

test "after a merge, the duplicate's edit is spaced from the kept song's plays" {
  with_three_songs(() => {
    _ = log_play(admin(), essence, "2027-03-01T05:30:00Z", 248)
    expect offered(200, before: "07:00:00") == [essense]

    expect merge(essense, into: essence).status() == 200
    expect offered(200, before: "07:00:00") == [] and offered(200, before: "08:37:27") == []
    expect offered(200, before: "08:37:28") == [essense]

    reply = ask(200, before: "08:37:28")
    expect reply.int_at("fills.0.songs.0.song_id") == essence
    expect reply.text_at("fills.0.songs.0.title") == "Essence"
    expect reply.json_at("fills.0.songs.0.performers") == `["Wizkid","Tems","Justin Bieber"]`
  })
}

test "after a merge, the duplicate's plays count for the kept song, and still space its guest" {
  with_three_songs(() => {
    _ = log_play(admin(), essense, "2027-03-01T06:30:00Z", 200)
    log = admin().get("/plays").body
    expect offered(248, before: "08:00:00") == [essence] and offered(198, before: "07:00:00") == []

    expect merge(essense, into: essence).status() == 200
    expect offered(248, before: "08:00:00") == [] and offered(198, before: "07:00:00") == []
    expect offered(198, before: "08:00:00") == [peaches]
    expect admin().get("/plays").body == log
  })
}

test "a merge leaves the kept song as it was, with both edits, and the duplicate is gone" {
  with_three_songs(() => {
    kept = admin().get("/songs/{essence}").body
    reply = merge(essense, into: essence, hire("bisi", :librarian))
    expect reply.status() == 200 and reply.body == kept

    edits = admin().get("/songs/{essence}/edits")
    expect edits.int_at("items.size") == 2
    expect edits.int_at("items.0.id") == essence and edits.json_at("items.0.featured") == "[]"
    expect edits.int_at("items.1.id") == essense
    expect edits.json_at("items.1.featured") == `["Justin Bieber"]`

    listed = admin().get("/songs")
    expect listed.int_at("items.size") == 2
    expect listed.json_at("items.0") == kept and listed.int_at("items.1.id") == peaches
    for refused in [
      admin().get("/songs/{essense}"),
      admin().get("/songs/{essense}/edits"),
      admin().patch("/songs/{essense}", `{"is_local":false}`),
      admin().post("/songs/{essense}/edits", scenes.edit_body(200)),
      merge(essense, into: essence),
      merge(essense, into: essense),
      merge(peaches, into: essense),
    ] {
      expect refused.status() == 404
    }

    expect admin().post("/songs", credited("Essense", ["Wizkid"])).status() == 201
  })
}

test "a merge that's refused changes nothing" {
  with_three_songs(() => {
    into_itself = merge(essence, into: essence)
    expect into_itself.status() == 400 and into_itself.text_at("code") == "same_song"
    expect merge(essense, into: essence, hire("tunde", :producer)).status() == 403

    var guests = List.filled_by(30, n => "Guest {n}")
    crowded = add_edit(essense, 263, featured: guests)
    edits = admin().get("/songs/{essense}/edits")
    refused = merge(essense, into: essence)
    expect refused.status() == 400 and refused.text_at("code") == "too_many_guests"
    expect edits.int_at("items.size") == 2
    expect admin().get("/songs/{essense}/edits").body == edits.body

    guests[7] = "JUSTIN BIEBER"
    _ = admin().patch("/edits/{crowded}", json.object().put("featured", guests).finish())
    expect merge(essense, into: essence).status() == 200
    expect admin().get("/songs/{essence}/edits").json_at("items.2.featured") == json.encode(guests)
  })
}

test "a correction can't move an edit to another song" {
  with_three_songs(() => {
    expect admin().patch("/edits/{essense}", `{"song_id":1}`).status() == 400
    expect admin().patch("/edits/{essense}", `{"name":"Remix"}`).int_at("song_id") == essense
  })
}

test "the duplicate's people follow an edit's guests, once each, artists first and as spelled" {
  with_three_songs(() => {
    body = credited("Esence", ["Ṣeun", "WIZ KID", "Aṣa"], ["Rema", "tems", "Asa", "Simi"])
    duplicate = admin().post("/songs", body).int_at("id")
    withdrawn = add_edit(duplicate, 210, [180], featured: ["SIMI", "Tems"])
    before = admin().patch("/edits/{withdrawn}", `{"is_withdrawn":true,"suits_mornings":false}`)

    expect merge(duplicate, into: essence).status() == 200
    expect admin().get("/songs/{essence}/edits").json_at("items.1")
      == before.body
        .replace(`"song_id":4`, `"song_id":1`)
        .replace(`["SIMI","Tems"]`, `["SIMI","Tems","Ṣeun","Aṣa","Rema"]`)
  })
}
