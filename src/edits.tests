// These tests run the real server.
import keys
import tasks
import server/scenarios
import ./scenes { add_song, admin, edit_body, hire, with_server }

with scenarios
with Keys, keys.KeyChecks = scenes.fake_keys()

test "a song has its own edits, each with its fade points and guests" {
  with_server(() => {
    (essence, jailer) = (add_song("Essence", "Wizkid"), add_song("Jailer", "Asa"))
    _ = scenes.add_edit(essence, 248, [180, 210])
    _ = scenes.add_edit(jailer, 246)
    _ = scenes.add_edit(essence, 263, featured: ["Justin Bieber"])

    tunde = hire("tunde", :producer)
    listed = tunde.get("/songs/{essence}/edits")
    expect listed.int_at("items.size") == 2 and listed.int_at("items.0.fade_points.1") == 210
    expect listed.text_at("items.1.featured.0") == "Justin Bieber"

    expect tunde.post("/songs/{essence}/edits", edit_body(200)).status() == 403
    expect tunde.patch("/edits/1", `{"suits_mornings":true}`).status() == 403
    expect tunde.get("/songs/9/edits").status() == 404
    expect admin().post("/songs/9/edits", edit_body(200)).status() == 404
  })
}

test "an edit has to be vetted for mornings, and its fade points have to be inside it" {
  with_server(() => {
    song_id = add_song("Jailer", "Asa")
    for body in [
      `{"name":"Album","seconds":200}`,
      edit_body(0),
      edit_body(200, [0]),
      edit_body(200, [201]),
    ] {
      expect admin().post("/songs/{song_id}/edits", body).status() == 400
    }

    path = "/edits/{scenes.add_edit(song_id, 200, [150])}"
    expect admin().patch(path, `{"seconds":149}`).status() == 400
    expect admin().patch(path, `{"seconds":149,"fade_points":[]}`).int_at("seconds") == 149
  })
}

test "two corrections to an edit at the same time are both kept" {
  with_server(() => {
    path = "/edits/{scenes.add_edit(add_song("Jailer", "Asa"), 200)}"
    librarians = [hire("bisi", :librarian), hire("emeka", :librarian)]
    bodies = [`{"suits_mornings":false}`, `{"fade_points":[150]}`]
    expect tasks.map_index(2, i => librarians[i].patch(path, bodies[i]).status()) == [200, 200]

    saved = admin().get("/songs/1/edits")
    expect saved.json_at("items.0.suits_mornings") == "false"
    expect saved.json_at("items.0.fade_points") == "[150]"
  })
}

test "a fade point can't end up after the end, even if the edit is shortened at the same time" {
  with_server(() => {
    path = "/edits/{scenes.add_edit(add_song("Jailer", "Asa"), 200)}"
    librarians = [hire("bisi", :librarian), hire("emeka", :librarian)]
    bodies = [`{"seconds":100}`, `{"fade_points":[150]}`]
    statuses = tasks.map_index(2, i => librarians[i].patch(path, bodies[i]).status())
    expect statuses.sorted() == [200, 400]

    saved = admin().get("/songs/1/edits")
    expect saved.int_at("items.0.seconds") == if statuses[0] == 200 { 100 } else { 200 }
    expect saved.json_at("items.0.fade_points") == if statuses[0] == 200 { "[]" } else { "[150]" }
  })
}
