// These tests run the real server.
import keys
import tasks
import server/scenarios { kill, start }
import ./scenes { add_edit, add_song, admin, hire, with_server }

with scenarios
with Keys, keys.KeyChecks = scenes.fake_keys()

test "the log lists the latest play first, outlasts a restart, and can be corrected" {
  with_server(() => {
    (tunde, edit_id) = (hire("tunde", :producer), add_edit(add_song("Jailer", "Asa"), 200))
    latest = scenes.log_play(tunde, edit_id, "2027-03-01T07:30:00+01:00", 200).int_at("id")
    expect scenes.log_play(tunde, edit_id, "2027-03-01T06:00:00Z", 77).status() == 201

    kill()
    start([])
    expect tunde.get("/plays").text_at("items.0.starts_at") == "2027-03-01T06:30:00.000Z"
    expect tunde.delete("/plays/{latest}").status() == 204
    expect tunde.delete("/plays/{latest}").status() == 404
    expect tunde.get("/plays").int_at("items.0.seconds") == 77
  })
}

test "the log refuses a play that can't have happened" {
  with_server(() => {
    edit_id = add_edit(add_song("Jailer", "Asa"), 200)
    expect scenes.log_play(admin(), edit_id + 1, "2027-03-01T06:00:00Z", 200).status() == 404
    expect scenes.log_play(admin(), edit_id, "2027-03-01T06:00:00Z", 201).status() == 400
    for starts_at in ["2027-03-01T06:00:00.5Z", "1969-12-31T23:59:59Z", "9000-01-01T00:00:00Z"] {
      expect scenes.log_play(admin(), edit_id, starts_at, 200).status() == 400
    }

    expect scenes.log_play(admin(), edit_id, "8999-12-31T23:59:59Z", 200).status() == 201
  })
}

test "a play is logged once, even if two producers log it at the same time" {
  with_server(() => {
    producers = [hire("tunde", :producer), hire("ngozi", :producer)]
    edit_id = add_edit(add_song("Jailer", "Asa"), 200)
    statuses = tasks.map_index(2, i => {
      scenes.log_play(producers[i], edit_id, "2027-03-01T06:00:00Z", 200).status()
    })

    expect statuses.has(201) and statuses.has(409)
  })
}

// This runs many times, and loses a different reply inside `simulate` each time.
test "a retry with the same key gets the first reply, even if that was lost" {
  with_server(() => {
    edit_id = add_edit(add_song("Jailer", "Asa"), 200)
    client = admin().with_header("idempotency-key", "k")
    _ = simulate(
      only: [:lost_reply],
      () => scenes.log_play(client, edit_id, "2027-03-01T06:00:00Z", 200),
    )
    expect scenes.log_play(client, edit_id, "2027-03-01T06:00:00Z", 200).status() == 201
    expect admin().get("/plays").int_at("items.size") == 1
  })
}
