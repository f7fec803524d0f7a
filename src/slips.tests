// These tests send the real server a parameter that's misspelled, misplaced or blank. Times are UTC
// on 2027-03-01.
import keys
import server/scenarios
import ./scenes { add_edit, add_song, admin, booking_body, offered_cuts, with_server }

with scenarios
with Keys, keys.KeyChecks = scenes.fake_keys()

// Each of these is the id of a song, and of its edit.
const jailer = 1
const essence = 2

fn with_two_songs(scene: fn()) {
  with_server(() => {
    _ = add_edit(add_song("Jailer", "Aṣa"), 246)
    _ = add_edit(add_song("Essence", "Wizkid"), 248, [180, 210])
    _ = admin().patch("/songs/{essence}", `{"featured":["Tems"]}`)
    scene()
  })
}

fn at(time: Str) -> Text { "2027-03-01T{time}.000Z" }

fn make_the_booking() {
  body = booking_body([(jailer, 246), (essence, 180)], 423, at("07:00:00"))
  expect admin().post("/bookings", body).int_at("id") == 1
}

fn replacement(more: [(Text, Int)]) -> Text {
  booking_body([(essence, 210)], 210, at("07:00:30"), more)
}

fn bookings_and_log() -> (Text, Text) {
  (admin().get("/bookings").body, admin().get("/plays").body)
}

// Returns each play's edit and start, latest first.
fn cues() -> List<(Int, Text)> {
  log = admin().get("/plays")
  List.filled_by(log.int_at("items.size"), n => {
    (log.int_at("items.{n}.edit_id"), log.text_at("items.{n}.starts_at"))
  })
}

test "a cancellation whose `aired` is misspelled, or in its body, erases no play" {
  with_two_songs(() => {
    make_the_booking()
    before = bookings_and_log()
    expect admin().delete("/bookings/1?aird=1").status() == 400
    expect admin().call("DELETE", "/bookings/1", `{"aired": 1}`).status() == 400
    expect admin().delete("/bookings/9?aird=1").status() == 400
    expect bookings_and_log() == before

    expect admin().with_header("content-length", "0").delete("/bookings/1?aired=1").status() == 204
    expect cues() == [(jailer, at("06:52:57"))]
    expect offered_cuts(admin().get("/fills?seconds=246&bulletin_at={at("07:30:00")}")) == []
  })
}

test "a replacement whose `aired` is in its query erases no play" {
  with_two_songs(() => {
    make_the_booking()
    before = bookings_and_log()
    expect admin().post("/bookings?aired=1", replacement([("replaces", 1)])).status() == 400
    expect bookings_and_log() == before

    expect admin().post("/bookings", replacement([("replaces", 1), ("aired", 1)])).status() == 201
    expect cues() == [(essence, at("06:57:00")), (jailer, at("06:52:57"))]
  })
}

test "a question with a misspelled or blank parameter gets no fills for another question" {
  with_two_songs(() => {
    reply = admin().get("/fills?seconds=423")
    expect reply.int_at("fills.size") == 1
    expect reply.text_at("starts_at").starts_with("2027-03-01T09:00:")
    for slip in [
      "open_with=2",
      "overlap=4",
      "bulletin=2027-03-01T07:00:00Z",
      "bulletin_at=",
      "overlap_seconds=",
      "replaces=",
    ] {
      refused = admin().get("/fills?seconds=423&{slip}")
      expect refused.status() == 400 and refused.text_at("field") == slip.cut('=').0
    }

    make_the_booking()
    more = "overlap_seconds=3&limit=1&opens_with={essence}&replaces=1&aired=1"
    expect offered_cuts(admin().get("/fills?seconds=210&bulletin_at={at("07:00:30")}&{more}"))
      == [[(essence, 210)]]
  })
}
