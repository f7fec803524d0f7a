// The routes' tests are in main.tests and twins.tests.
import keys
import server/scenarios
import server/test_db
import ./scenes { admin, with_server }

with scenarios
with Keys, keys.KeyChecks = scenes.fake_keys()

test "a copy that's starting leaves a song alone if another has corrected or merged it meanwhile" {
  (method, path, body) = each(
    ("PATCH", "/songs/1", `{"title":"Bibanke"}`),
    ("PATCH", "/songs/1", `{"artists":["Tems"]}`),
    ("PATCH", "/songs/1", `{"featured":["Tems"]}`),
    ("POST", "/songs/1/merge", `{"into":2}`),
  )
  with_server(() => {
    _ = (scenes.add_song("Jailor", "Aṣa"), scenes.add_song("Jailer", "Aṣa"))
    with db.Pool = db.new_pool(), db.Db = test_db.of_scene() {
      read_earlier = db.all<Identified>("select * from song order by id")
      expect admin().call(method, path, body).status() == 200

      corrected = db.all<Identified>("select * from song order by id")
      for song in read_earlier { db.transaction(tx => save_keys(edit tx, song)) }
      expect db.all<Identified>("select * from song order by id") == corrected
    }
  })
}
