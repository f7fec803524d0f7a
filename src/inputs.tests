// These tests send the real server a parameter that's misspelled, misplaced or blank. Times are UTC
// on 2027-03-01.
import json
import keys
import server/scenarios { Reply, TestClient }
import ./scenes {
  admin, ask, at, book_jailer_and_essence, booking_body, cues, essence, jailer, offered_cuts,
  song_body, with_jailer_and_essence,
}

with scenarios
with Keys, keys.KeyChecks = scenes.fake_keys()

fn replacement(more: [(Text, Int)]) -> Text {
  booking_body([(essence, 210)], 210, at("07:00:30"), more)
}

fn bookings_and_log() -> (Text, Text) {
  (admin().get("/bookings").body, admin().get("/plays").body)
}

test "a cancellation whose `aired` is misspelled, or in its body, erases no play" {
  with_jailer_and_essence(() => {
    expect book_jailer_and_essence().int_at("id") == 1
    before = bookings_and_log()
    expect admin().delete("/bookings/1?aird=1").status() == 400
    expect admin().call("DELETE", "/bookings/1", `{"aired": 1}`).status() == 400
    expect admin().delete("/bookings/9?aird=1").status() == 400
    expect bookings_and_log() == before

    expect admin().with_header("content-length", "0").delete("/bookings/1?aired=1").status() == 204
    expect cues() == [(jailer, at("06:52:57"))]
    expect offered_cuts(ask(246, before: "07:30:00")) == []
  })
}

test "a replacement whose `aired` is in its query erases no play" {
  with_jailer_and_essence(() => {
    expect book_jailer_and_essence().int_at("id") == 1
    before = bookings_and_log()
    expect admin().post("/bookings?aired=1", replacement([("replaces", 1)])).status() == 400
    expect bookings_and_log() == before

    expect admin().post("/bookings", replacement([("replaces", 1), ("aired", 1)])).status() == 201
    expect cues() == [(jailer, at("06:52:57")), (essence, at("06:57:00"))]
  })
}

test "a question with a misspelled or blank parameter gets no fills for another question" {
  with_jailer_and_essence(() => {
    reply = admin().get("/fills?seconds=423")
    expect reply.int_at("fills.size") == 1
    expect reply.text_at("starts_at").starts_with("2027-03-01T09:00:")
    for slip in [
      "open_with=2",
      "overlap=4",
      "bulletin=2027-03-01T07:00:00Z",
      "bulletin_at=",
      "overlap_seconds=",
      "replaces=",
    ] {
      refused = admin().get("/fills?seconds=423&{slip}")
      expect refused.status() == 400 and refused.text_at("field") == slip.cut('=').0
    }

    expect book_jailer_and_essence().int_at("id") == 1
    more = "&overlap_seconds=3&limit=1&opens_with={essence}&replaces=1&aired=1"
    expect offered_cuts(ask(210, more, before: "07:00:30")) == [[(essence, 210)]]
  })
}

// ## Every slip in every parameter

// Its value is JSON, which is sent without quotes in a query.
type Parameter { name: Text, value: Text, is_in_body: Bool = false }

type Request { method: Text, path: Text, parameters: List<Parameter> }

fn Request.send(self, client: TestClient) -> Reply {
  var query = List<Text>(), fields = List<Text>()
  for Parameter { name, value, is_in_body } in @parameters {
    if is_in_body {
      fields.push("{json.quote(name)}:{value}")
    } else {
      query.push("{name.percent_encode()}={value.trim_chars("\"").percent_encode()}")
    }
  }

  body = if fields.is_empty() { "" } else { "\{{fields.join(",")}}" }
  client.call(@method, "{@path}?{query.join("&")}", body)
}

fn Parameter.slips(self) -> List<Parameter> {
  var names: List<Text> = ["", @name.upper_ascii(), "{@name} ", "{@name}[]", "?{@name}"]
  for cut in 0..@name.size { names.push("{@name[..cut]}{@name[cut + 1..]}") }

  names.map(name => Parameter { ..copy self, name }) + [
    Parameter { ..copy self, value: `""` },
    Parameter { ..copy self, is_in_body: not @is_in_body },
  ]
}

// Returns a request to each route that can name this booking, with every parameter that it takes.
fn requests_about(booking: Str) -> List<Request> {
  common: List<Parameter> = [
    Parameter { name: "seconds", value: "210" },
    Parameter { name: "bulletin_at", value: json.quote(at("07:00:30")) },
    Parameter { name: "overlap_seconds", value: "4" },
    Parameter { name: "replaces", value: booking },
    Parameter { name: "aired", value: "1" },
  ]

  question =
    common + [Parameter { name: "limit", value: "1" }, Parameter { name: "opens_with", value: "2" }]
  new_booking = (
    common + [Parameter { name: "songs", value: `[{"edit_id":2,"seconds":210}]` }]
  ).map(parameter => Parameter { ..copy parameter, is_in_body: true })
  [
    Request { method: "GET", path: "/fills", parameters: question },
    Request { method: "POST", path: "/bookings", parameters: new_booking },
    Request {
      method: "DELETE",
      path: "/bookings/{booking}",
      parameters: [Parameter { name: "aired", value: "1" }],
    },
  ]
}

test "any slip in any parameter gets 400, before any 404 or 409, and changes nothing" {
  // Only the first is a booking's id, and the last can't be an id at all.
  (route, booking) = (each(0..3), each("1", "9", "1.5"))
  with_jailer_and_essence(() => {
    expect book_jailer_and_essence().int_at("id") == 1
    with_used_key = admin().with_header("idempotency-key", "k")
    expect with_used_key.post("/songs", song_body("Calm Down", ["Rema"])).status() == 201

    (meant, before) = (requests_about(booking)[route], bookings_and_log())
    for position, parameter in meant.parameters {
      for slip in parameter.slips() {
        var sent = copy meant
        sent.parameters[position] = slip
        for client in [admin(), with_used_key] { expect sent.send(client).status() == 400 }
      }
    }

    expect bookings_and_log() == before
    if booking == "1" {
      expect meant.send(admin()).status() == [200, 201, 204][route]
    }

    if booking == "9" { expect meant.send(admin()).status() == 404 }
  })
}

test "a parameter with no = is blank, and one that's escaped is still itself" {
  with_jailer_and_essence(() => {
    expect admin().get("/fills?seconds=423&bulletin_at").status() == 400
    expect offered_cuts(admin().get("/fills?seconds=423&opens%5Fwith={essence}&"))
      == [[(essence, 180), (jailer, 246)]]
  })
}

test "listing, reading the policy and recording a song ignore an unknown or blank query parameter" {
  with_jailer_and_essence(() => {
    for path in ["/songs?title=", "/plays?limt=1", "/bookings?after=", "/policy?x=1"] {
      expect admin().get(path).body == admin().get(path.cut('?').0).body
    }

    expect admin().post("/songs?x=1", song_body("Calm Down", ["Rema"])).status() == 201
  })
}
