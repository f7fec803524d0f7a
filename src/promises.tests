// These tests ask the real server for fills that open with a promised song. Times are UTC on
// 2027-03-01, and each gap is before 07:00.
import keys
import server/scenarios { Reply }
import ./scenes {
  add_edit, add_song, admin, ask, book_songs, book_jailer_and_essence, essence, jailer, log_play,
  offered_cuts, with_jailer_and_essence,
}

with scenarios
with Keys, keys.KeyChecks = scenes.fake_keys()

// Each of these is the id of a song, and of its first edit.
const calm_down = 3
const hello = 4

const hello_radio_edit = 5

fn with_songs_to_promise(scene: fn()) {
  with_jailer_and_essence(() => {
    _ = add_edit(add_song("Calm Down", "Rema"), 150)
    _ = add_edit(add_song("Hello", "Adele", is_local: false), 295)
    _ = add_edit(hello, 246, [150])
    scene()
  })
}

fn open_with(song_id: Int, seconds: Int, more: Str = "") -> Reply {
  ask(seconds, "&opens_with={song_id}{more}")
}

fn expect_no_fills(reply: Reply) {
  expect reply.status() == 200
  expect reply.json_at("fills") == "[]" and reply.json_at("is_complete") == "true"
}

test "every fill begins with the promised song, as the gap starts" {
  with_songs_to_promise(() => {
    one = open_with(jailer, 423)
    expect offered_cuts(one) == [[(jailer, 246), (essence, 180)]]
    expect one.text_at("fills.0.songs.0.starts_at") == "2027-03-01T06:52:57.000Z"
    expect one.text_at("fills.0.songs.1.starts_at") == "2027-03-01T06:57:00.000Z"

    two = open_with(essence, 423)
    expect offered_cuts(two)
      == [[(essence, 180), (jailer, 246)], [(essence, 180), (hello_radio_edit, 246)]]
    for fill, shortfall in ["0.00", "20.00"] {
      expect two.json_at("fills.{fill}.shortfall") == shortfall
      expect two.text_at("fills.{fill}.songs.1.starts_at") == "2027-03-01T06:55:54.000Z"
    }
  })
}

test "a promised song is offered however badly it does for the targets, and may be alone" {
  with_songs_to_promise(() => {
    usual = ask(246, "&limit=1")
    expect offered_cuts(usual) == [[(jailer, 246)]]
    expect open_with(jailer, 246).body == usual.body

    reply = open_with(hello, 246, "&limit=1")
    expect offered_cuts(reply) == [[(hello_radio_edit, 246)]]
    expect reply.json_at("fills.0.shortfall") == "70.00"
    expect reply.json_at("fills.0.counts") == `{"songs":1,"local":0,"languages":{}}`
  })
}

test "a promised song is played in whichever edit, and to whichever stop, makes the gap" {
  with_songs_to_promise(() => {
    expect offered_cuts(open_with(hello, 442)) == [[(hello, 295), (calm_down, 150)]]
    expect offered_cuts(open_with(hello, 297)) == [[(hello_radio_edit, 150), (calm_down, 150)]]
  })
}

test "a set of songs is offered once, and no other song opens if the promised one can't" {
  with_songs_to_promise(() => {
    reply = open_with(calm_down, 717)
    fills = offered_cuts(reply)
    expect fills.size == 1 and reply.json_at("fills.0.shortfall") == "0.00"
    expect fills[0][0] == (calm_down, 150)
    expect fills[0][1..].sorted() == [(jailer, 246), (essence, 180), (hello_radio_edit, 150)]

    expect_no_fills(open_with(calm_down, 423))
  })
}

test "a fill with its own overlap is booked like any other, and asking reserves nothing" {
  with_songs_to_promise(() => {
    fills = offered_cuts(open_with(essence, 424, "&overlap_seconds=2&limit=1"))
    expect fills == [[(essence, 180), (jailer, 246)]]
    expect admin().get("/plays").int_at("items.size") == 0

    expect book_songs(fills[0], 424, more: [("overlap_seconds", 2)]).status() == 201
  })
}

test "a booked song can open the fill that replaces its booking, unless it has aired" {
  with_songs_to_promise(() => {
    id = book_jailer_and_essence().int_at("id")

    reply = open_with(jailer, 393, "&replaces={id}")
    expect offered_cuts(reply)
      == [[(jailer, 246), (calm_down, 150)], [(jailer, 246), (hello_radio_edit, 150)]]
    expect reply.json_at("fills.0.shortfall") == "0.00"
    expect reply.json_at("fills.1.shortfall") == "20.00"

    expect_no_fills(open_with(jailer, 393))
    expect_no_fills(open_with(jailer, 393, "&replaces={id}&aired=1"))
  })
}

test "a promised song has to be given by an id that a song still has" {
  with_songs_to_promise(() => {
    for value in ["Jailer", "1.5", "1,2", "", "%20", "9223372036854775808"] {
      reply = ask(246, "&opens_with={value}")
      expect reply.status() == 400 and reply.text_at("field") == "opens_with"
    }

    for id in [hello_radio_edit, 0, -1, Int.max_value()] {
      expect open_with(id, 246).status() == 404
    }

    expect open_with(99, 246, "&aired=1").status() == 400

    expect admin().post("/songs/{calm_down}/merge", "\{\"into\":{jailer}}").status() == 200
    expect open_with(calm_down, 150).status() == 404
    expect offered_cuts(open_with(jailer, 150)) == [[(calm_down, 150)]]
  })
}

test "a promised song that has no edit to offer gets no fills, and isn't unknown" {
  with_songs_to_promise(() => {
    expect_no_fills(open_with(add_song("Free Mind", "Tems"), 246))

    _ = admin().patch("/edits/{jailer}", `{"is_withdrawn":true}`)
    expect_no_fills(open_with(jailer, 246))

    _ = admin().patch("/edits/{hello_radio_edit}", `{"suits_mornings":false}`)
    expect_no_fills(open_with(hello, 246))
    expect offered_cuts(open_with(hello, 295)) == [[(hello, 295)]]
  })
}

test "a promised song whose guest is only clear later in the gap isn't moved there" {
  with_songs_to_promise(() => {
    // This ends an hour before 06:53:20, and the gap starts at 06:52:57.
    _ = log_play(admin(), add_edit(add_song("Free Mind", "Tems"), 200), "2027-03-01T05:50:00Z", 200)
    expect offered_cuts(ask(423, "&limit=1")) == [[(jailer, 246), (essence, 180)]]
    expect_no_fills(open_with(essence, 423))
  })
}

test "a promised song can open a gap that starts now" {
  with_songs_to_promise(() => {
    reply = admin().get("/fills?seconds=246&opens_with={hello}")
    expect offered_cuts(reply) == [[(hello_radio_edit, 246)]]
    expect reply.text_at("fills.0.songs.0.starts_at") == reply.text_at("starts_at")
  })
}
