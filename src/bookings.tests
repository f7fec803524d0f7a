// These tests run the real server. Times are UTC on 2027-03-01.
import keys
import tasks
import server/scenarios { Reply, TestClient }
import ./scenes {
  Logged, add_edit, add_song, admin, ask, at, book_jailer_and_essence, book_songs, booking_body,
  cues, essence, expect_conflict, hire, jailer, log, log_play, offered_cuts, policy_body,
  put_policy, with_jailer_and_essence,
}

with scenarios
with Keys, keys.KeyChecks = scenes.fake_keys()

// Each of these is the id of a song, and of its edit.
const calm_down = 3
const free_mind = 4

fn with_songs_to_book(scene: fn()) {
  with_jailer_and_essence(() => {
    _ = add_edit(add_song("Calm Down", "Rema"), 150)
    _ = add_edit(add_song("Free Mind", "Tems"), 200)
    scene()
  })
}

fn bulletins(query: Str = "") -> List<Text> {
  listed = admin().get("/bookings{query}")
  List.filled_by(listed.int_at("items.size"), n => listed.text_at("items.{n}.bulletin_at"))
}

// ## Booking

test "a booking logs each song at its place, and those plays count and can't be deleted" {
  with_songs_to_book(() => {
    booked = book_jailer_and_essence(hire("tunde", :producer))
    expect booked.status() == 201
    expect booked.body
      == [
        `{"id":1,"starts_at":"2027-03-01T06:52:57.000Z","bulletin_at":"2027-03-01T07:00:00.000Z",`,
        `"overlap_seconds":3,"songs":[`,
        `{"song_id":1,"edit_id":1,"title":"Jailer","edit_name":"Radio edit","performers":["Aṣa"],`,
        `"starts_at":"2027-03-01T06:52:57.000Z","seconds":246,"is_faded":false,"play_id":1},`,
        `{"song_id":2,"edit_id":2,"title":"Essence","edit_name":"Radio edit",`,
        `"performers":["Wizkid","Tems"],`,
        `"starts_at":"2027-03-01T06:57:00.000Z","seconds":180,"is_faded":true,"play_id":2}]}`,
      ].join("")

    for play in log() {
      expect play.booking_id == some(1)
      expect_conflict(admin().delete("/plays/{play.id}"), "play_is_booked")
    }

    expect cues() == [(jailer, at("06:52:57")), (essence, at("06:57:00"))]
    expect offered_cuts(ask(200, before: "07:30:00")) == []
    expect ask(150, before: "07:30:00").int_at("fills.0.counts.songs") == 3

    by_hand = log_play(admin(), calm_down, at("08:00:00"), 150)
    expect not by_hand.contains("booking_id")
      and admin().get("/plays").json_at("items.0") == by_hand.body
  })
}

test "a sequence that breaks a rule is refused, and logs nothing" {
  with_songs_to_book(() => {
    expect_conflict(book_songs([(jailer, 246), (essence, 181)], 423), "not_playable", song: 2)
    expect_conflict(book_songs([(essence, 180), (free_mind, 200)], 377), "too_soon", song: 2)
    expect_conflict(book_songs([(jailer, 246), (jailer, 246)], 489), "too_soon", song: 2)
    expect_conflict(book_songs([(jailer, 246), (essence, 180)], 424), "does_not_fit")

    _ = admin().patch("/edits/{calm_down}", `{"is_withdrawn":true}`)
    expect_conflict(book_songs([(calm_down, 150)], 150), "not_playable", song: 1)
    expect book_songs([(calm_down, 150), (9, 180)], 423).status() == 404
    for bad in [
      book_songs([], 423),
      book_songs(List.filled(5, (9, 246)), 423),
      book_songs([(jailer, 0)], 246),
      book_songs([(jailer, 246)], 7201),
      book_songs([(jailer, 246)], 246, more: [("overlap_seconds", 61)]),
      admin().post("/bookings", booking_body([(jailer, 246)], 246, "2027-03-01T07:00:00.5Z")),
    ] {
      expect bad.status() == 400
    }

    expect log() == []
    expect book_songs([(jailer, 246), (essence, 180)], 424, more: [("overlap_seconds", 2)]).status()
      == 201
  })
}

test "a gap can start as another ends, and a performer can return as the spacing does" {
  with_songs_to_book(() => {
    client = admin().with_header("idempotency-key", "k")
    first = book_jailer_and_essence(client)
    again = book_jailer_and_essence(client)
    expect again.status() == 201 and again.body == first.body and log().size == 2
    expect_conflict(book_jailer_and_essence(), "gap_taken")

    expect_conflict(book_songs([(calm_down, 150)], 150, before: "06:52:58"), "gap_taken")
    expect_conflict(book_songs([(calm_down, 150)], 150, before: "07:02:29"), "gap_taken")
    expect book_songs([(calm_down, 150)], 150, before: "06:52:57").status() == 201
    expect_conflict(book_songs([(free_mind, 200)], 200, before: "08:03:19"), "too_soon", song: 1)
    expect book_songs([(free_mind, 200)], 200, before: "08:03:20").status() == 201

    expect bulletins() == [at("08:03:20"), at("07:00:00"), at("06:52:57")]
    expect not admin().get("/bookings").contains("problem")
  })
}

test "a play that's logged by hand takes no gap, and the targets refuse nothing" {
  with_songs_to_book(() => {
    put_policy(policy_body(overlap: 2, local_percent: 100, languages: [("hausa", 100)]))
    _ = log_play(admin(), calm_down, at("06:56:00"), 150)
    expect book_songs([(jailer, 246)], 246).int_at("overlap_seconds") == 2
  })
}

test "a fill that's offered before the first or the last possible bulletin can be booked" {
  with_songs_to_book(() => {
    for bulletin_at in ["1970-01-01T00:00:00Z", "8999-12-31T23:59:59Z"] {
      offer = admin().get("/fills?seconds=246&bulletin_at={bulletin_at}")
      expect admin().post("/bookings", booking_body([(jailer, 246)], 246, bulletin_at)).status()
        == 201
      expect cues().has((jailer, offer.text_at("fills.0.songs.0.starts_at")))
    }
  })
}

// ## Reading

test "any producer reads a booking as it was made, and lists them in pages" {
  with_songs_to_book(() => {
    booked = book_jailer_and_essence(hire("tunde", :producer))
    _ = book_songs([(free_mind, 200)], 200, before: "09:00:00")
    _ = book_songs([(calm_down, 150)], 150, before: "06:00:00")

    ngozi = hire("ngozi", :producer)
    expect ngozi.get("/bookings/1").body == booked.body and ngozi.get("/bookings/9").status() == 404
    page = ngozi.get("/bookings?limit=2")
    expect page.int_at("items.size") == 2 and page.json_at("items.1") == booked.body
    expect bulletins("?after={page.text_at("next")}") == [at("06:00:00")]
  })
}

data Judged is Json { problem: Text? }

// Returns the only booking's problem.
fn shown_problem() -> Text? {
  shown = admin().get("/bookings/1").body
  expect admin().get("/bookings").json_at("items") == "[{shown}]"
  json.decode<Judged>(shown).problem
}

test "a booking that goes stale shows its problem, and its plays never change" {
  with_songs_to_book(() => {
    _ = book_jailer_and_essence()
    logged = admin().get("/plays").body

    _ = admin().patch("/edits/{essence}", `{"suits_mornings":false}`)
    expect shown_problem() == some("not_playable")

    _ = admin().patch("/edits/{essence}", `{"suits_mornings":true}`)
    put_policy(policy_body(overlap: 5))
    expect shown_problem() is none

    by_hand = log_play(admin(), free_mind, at("06:00:00"), 200)
    expect by_hand.status() == 201 and shown_problem() == some("too_soon")
    _ = admin().delete("/plays/{by_hand.int_at("id")}")
    expect shown_problem() is none

    expect admin().post("/songs/{jailer}/merge", `{"into":2}`).status() == 200
    shown = admin().get("/bookings/1")
    expect shown.text_at("songs.0.title") == "Essence"
      and shown.text_at("songs.1.title") == "Essence"
    expect shown_problem() == some("too_soon") and admin().get("/plays").body == logged
  })
}

test "a booking keeps its times when an edit can no longer be played that way" {
  with_songs_to_book(() => {
    booked = book_jailer_and_essence()
    for correction in [`{"is_withdrawn":true}`, `{"seconds":100}`, `{"seconds":300}`] {
      expect admin().patch("/edits/{jailer}", correction).status() == 200
      shown = admin().get("/bookings/1")
      expect shown_problem() == some("not_playable") and shown.int_at("songs.0.seconds") == 246
      expect shown.json_at("songs.1") == booked.json_at("songs.1")

      _ = admin().patch("/edits/{jailer}", `{"is_withdrawn":false,"seconds":246}`)
      expect admin().get("/bookings/1").body == booked.body
    }
  })
}

test "a booked song that's also logged by hand, a second later, counts twice" {
  with_jailer_and_essence(() => {
    _ = book_songs([(jailer, 246)], 246)
    expect log_play(admin(), jailer, at("06:55:55"), 246).status() == 201
    expect shown_problem() == some("too_soon")

    reply = ask(180, before: "07:30:00")
    expect offered_cuts(reply) == [[(essence, 180)]]
    expect reply.json_at("fills.0.counts") == `{"songs":3,"local":3,"languages":{}}`
  })
}

// ## Cancelling and replacing

test "any producer cancels a booking, which frees its gap and its songs" {
  with_songs_to_book(() => {
    _ = book_jailer_and_essence(hire("tunde", :producer))
    ngozi = hire("ngozi", :producer)
    expect ngozi.delete("/bookings/1").status() == 204
    expect log() == [] and bulletins() == []
    expect ngozi.get("/bookings/1").status() == 404 and ngozi.delete("/bookings/1").status() == 404
    expect offered_cuts(ask(200, before: "07:30:00")) == [[(free_mind, 200)]]
    expect book_jailer_and_essence().int_at("id") == 2
  })
}

test "the songs that aired before a cancellation stay as ordinary plays" {
  aired = each(1, 2)
  with_songs_to_book(() => {
    _ = book_jailer_and_essence()
    booked = log()
    for bad in ["3", "-1", "one"] {
      expect admin().delete("/bookings/1?aired={bad}").status() == 400
    }

    expect log() == booked
    expect admin().delete("/bookings/1?aired={aired}").status() == 204
    expect log() == booked[..aired].map(play => Logged { ..copy play, booking_id: none })
    expect book_songs([(calm_down, 150)], 150, before: "06:56:00").status() == 201
  })
}

test "cancelling a booking without `aired` erases its plays, even if it's in the past" {
  with_jailer_and_essence(() => {
    _ = admin().post("/bookings", booking_body([(jailer, 246)], 246, "2020-03-01T07:00:00Z"))
    later_gap = "/fills?seconds=246&bulletin_at=2020-03-01T07:30:00Z"
    expect offered_cuts(admin().get(later_gap)) == []

    expect admin().delete("/bookings/1").status() == 204 and log() == []
    expect offered_cuts(admin().get(later_gap)) == [[(jailer, 246)]]
  })
}

test "when the interview runs on, a booking is replaced as though it weren't there" {
  with_songs_to_book(() => {
    booked = book_jailer_and_essence(hire("tunde", :producer))
    logged = log()
    expect offered_cuts(ask(327)) == []
    expect offered_cuts(ask(327, "&replaces=1")).map(fill => fill.sorted())
      == [[(essence, 180), (calm_down, 150)]]
    expect ask(327, "&replaces=1").int_at("fills.0.counts.songs") == 2

    replacing: List<(Text, Int)> = [("replaces", 1)]
    expect_conflict(
      book_songs([(essence, 210), (calm_down, 150)], 327, more: replacing),
      "does_not_fit",
    )
    expect admin().get("/bookings/1").body == booked.body and log() == logged

    new = book_songs(
      [(essence, 180), (calm_down, 150)],
      327,
      more: replacing,
      client: hire("ngozi", :producer),
    )
    expect new.status() == 201 and admin().get("/bookings").json_at("items") == "[{new.body}]"
    expect cues() == [(essence, at("06:54:33")), (calm_down, at("06:57:30"))]
    expect admin().get("/bookings/1").status() == 404
    expect ask(327, "&replaces=1").status() == 404
    expect book_songs([(jailer, 246)], 246, before: "09:00:00", more: replacing).status() == 404
  })
}

test "when the bulletin is put back, the song that aired stays and counts" {
  with_songs_to_book(() => {
    aired_id = book_jailer_and_essence().int_at("songs.0.play_id")
    expect offered_cuts(ask(246, "&replaces=1", before: "07:01:06")) == [[(jailer, 246)]]
    expect offered_cuts(ask(246, "&replaces=1&aired=1", before: "07:01:06")) == []
    for bad in ["&replaces=1&aired=3", "&replaces=1&aired=-1", "&aired=1", "&replaces=one"] {
      expect ask(246, bad, before: "07:01:06").status() == 400
    }

    expect offered_cuts(ask(200, "&aired=0", before: "07:00:20")) == []
    expect offered_cuts(ask(200, "&replaces=1&aired=1", before: "07:00:20")) == [[(free_mind, 200)]]
    expect ask(200, "&replaces=1&aired=1", before: "07:00:20").int_at("fills.0.counts.songs") == 2

    replacing: List<(Text, Int)> = [("replaces", 1), ("aired", 1)]
    expect_conflict(book_songs([(jailer, 246)], 246, "07:01:06", replacing), "too_soon", song: 1)

    new = book_songs([(free_mind, 200)], 200, "07:00:20", replacing)
    expect new.status() == 201
    expect cues() == [(jailer, at("06:52:57")), (free_mind, at("06:57:00"))]
    expect log().map(play => (play.id, play.booking_id))
      == [(aired_id, none), (new.int_at("songs.0.play_id"), some(new.int_at("id")))]

    expect admin().delete("/bookings/{new.int_at("id")}?aired=1").status() == 204
    expect bulletins() == [] and log().size == 2
    for play in log() { expect admin().delete("/plays/{play.id}").status() == 204 }
  })
}

test "a replacement can be booked over a song that aired" {
  with_jailer_and_essence(() => {
    _ = book_songs([(jailer, 246)], 246)
    new = book_songs([(essence, 210)], 210, more: [("replaces", 1), ("aired", 1)])
    expect new.status() == 201 and not new.contains("problem")
    expect cues() == [(jailer, at("06:55:54")), (essence, at("06:56:30"))]
    expect log().map(play => play.booking_id) == [none, some(new.int_at("id"))]
  })
}

test "a replacement that's refused changes nothing" {
  with_songs_to_book(() => {
    _ = book_jailer_and_essence()
    _ = book_songs([(calm_down, 150)], 150, before: "08:00:00")
    (logged, listed) = (log(), admin().get("/bookings").body)
    for (refused, status) in [
      (book_songs([(jailer, 246)], 246, "12:00:00", [("aired", 1)]), 400),
      (book_songs([(jailer, 246)], 246, "12:00:00", [("replaces", 1), ("aired", -1)]), 400),
      (book_songs([(9, 246)], 246, "12:00:00", [("replaces", 1), ("aired", 3)]), 400),
      (book_songs([(9, 246)], 246, "12:00:00", [("replaces", 1), ("aired", 1)]), 404),
      (book_songs([(jailer, 245)], 246, "12:00:00", [("replaces", 9)]), 404),
      (book_songs([(jailer, 246)], 246, "08:00:00", [("replaces", 1)]), 409),
    ] {
      expect refused.status() == status
    }

    expect log() == logged and admin().get("/bookings").body == listed
  })
}

test "asking with `replaces` gets the answer that cancelling would, in the same order" {
  aired = each(0..=2)
  with_songs_to_book(() => {
    // The search favors the songs that have rested longest, which the booking's plays would change.
    for id in 1..=4 { _ = admin().patch("/edits/{id}", `{"fade_points":[100]}`) }
    _ = book_songs([(jailer, 100), (essence, 100)], 197)

    as_though = ask(100, "&replaces=1&aired={aired}", before: "12:00:00")
    expect as_though.int_at("fills.size") == 4 and log().size == 2
    _ = admin().delete("/bookings/1?aired={aired}")
    expect ask(100, before: "12:00:00").body == as_though.body
  })
}

// ## Retries

test "a replacement or a cancellation that's retried gets its first reply, even if that was lost" {
  with_songs_to_book(() => {
    _ = book_jailer_and_essence()
    replacing: List<(Text, Int)> = [("replaces", 1), ("aired", 1)]
    client = admin().with_header("idempotency-key", "replace")
    _ = simulate(
      only: [:lost_reply],
      () => book_songs([(free_mind, 200)], 200, "07:00:20", replacing, client),
    )
    new = book_songs([(free_mind, 200)], 200, "07:00:20", replacing, client)
    expect admin().get("/bookings").json_at("items") == "[{new.body}]" and log().size == 2

    canceller = admin().with_header("idempotency-key", "cancel")
    for _ in 0..2 {
      expect canceller.delete("/bookings/{new.int_at("id")}").status() == 204
    }

    expect book_songs([(free_mind, 200)], 200, "07:00:20", replacing, client).body == new.body
    expect bulletins() == [] and cues() == [(jailer, at("06:52:57"))]
  })
}

test "a booking that's retried after one of its songs is merged away gets 409, and stays" {
  with_songs_to_book(() => {
    client = admin().with_header("idempotency-key", "k")
    _ = book_jailer_and_essence(client)
    _ = admin().post("/songs/{jailer}/merge", "\{\"into\":{calm_down}}")
    expect_conflict(book_jailer_and_essence(client), "already_done")
    expect shown_problem() is none and log().size == 2
  })
}

// ## Others writing at the same time

// Sends each request from an account of its own. The test is run with the tasks in many orders.
fn at_once(count: Size, send: fn(Size, TestClient) -> Reply) -> List<Reply> {
  staff = List.filled_by(count, n => hire("librarian {n}", :librarian))
  simulate(only: [], () => tasks.map_index(count, i => send(i, staff[i])))
}

// Each booking is of one song: its edit, its seconds and the time of its bulletin.
fn book_at_once(wanted: [(Int, Int, Str)], more: [(Text, Int)] = []) -> List<Reply> {
  at_once(wanted.size, (i, client) => {
    (edit_id, seconds, before) = wanted[i]
    book_songs([(edit_id, seconds)], seconds, before, more, client)
  })
}

// Returns the reply that made a booking, and then the other.
fn winner_and_loser(replies: [Reply]) -> (Reply, Reply) {
  (winner, loser) = if replies[0].status() == 201 {
    (replies[0], replies[1])
  } else {
    (replies[1], replies[0])
  }

  expect winner.status() == 201 and bulletins() == [winner.text_at("bulletin_at")]
  expect log().map(play => play.id) == [winner.int_at("songs.0.play_id")]
  (winner, loser)
}

test "of two bookings with the same performer at the same time, one is too soon" {
  set_time_limit(120s)
  with_songs_to_book(() => {
    wanted = [(essence, 180, "07:00:00"), (free_mind, 200, "07:30:00")]
    expect_conflict(winner_and_loser(book_at_once(wanted)).1, "too_soon", song: 1)
  })
}

test "of two bookings that share a second at the same time, one finds the gap taken" {
  set_time_limit(120s)
  with_songs_to_book(() => {
    wanted = [(jailer, 246, "07:00:00"), (calm_down, 150, "07:02:29")]
    expect_conflict(winner_and_loser(book_at_once(wanted)).1, "gap_taken")
  })
}

test "of two replacements of a booking at the same time, one finds it gone" {
  set_time_limit(120s)
  with_songs_to_book(() => {
    _ = book_songs([(essence, 180)], 180)
    wanted = [(jailer, 246, "09:00:00"), (calm_down, 150, "10:00:00")]
    expect winner_and_loser(book_at_once(wanted, [("replaces", 1)])).1.status() == 404
  })
}

test "a play that's booked and logged by hand at the same time is in the log once" {
  set_time_limit(120s)
  with_songs_to_book(() => {
    replies = at_once(2, (i, client) => match i {
      0 => book_jailer_and_essence(client)
      else => log_play(client, essence, at("06:57:00"), 180)
    })

    if replies[0].status() == 201 {
      expect_conflict(replies[1], "play_exists")
    } else {
      expect_conflict(replies[0], "too_soon", song: 2)
    }

    expect replies.count(reply => reply.status() == 201) == 1 and log().size == 1 + bulletins().size
  })
}
