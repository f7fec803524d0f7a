// What the migrations and the database's own rules do. Times are UTC on 2027-03-01.
import keys
import sql
import server/db { Schema }
import server/scenarios
import server/test_db
import ./main
import ./scenes {
  Logged, admin, at, book_jailer_and_essence, book_songs, essence, expect_conflict, jailer, log,
  log_play, with_jailer_and_essence,
}

with scenarios
with Keys, keys.KeyChecks = scenes.fake_keys()

// This many migrations come before `create_booking`. The server runs the rest as it starts.
const steps_before_bookings = 9

const saved_before_bookings: Sql = """
  insert into song (title, artists, featured, is_local, language, identity)
  values ('Jailer', array['Asa'], array[]::text[], true, 'english', '');
  insert into edit (song_id, name, seconds, fade_points, featured, suits_mornings, is_withdrawn)
  values (1, 'Album', 246, array[]::int[], array[]::text[], true, false);
  insert into play (edit_id, starts_at, seconds) values (1, '2027-03-01T06:00:00Z', 246)
  """

test "a play that was logged before there were bookings is an ordinary play" {
  already_run = Migrations.steps[..steps_before_bookings]
  test_db.run(main.main, already_run, inserts: [saved_before_bookings], () => {
    expect log() == [Logged { id: 1, edit_id: jailer, starts_at: at("06:00:00"), booking_id: none }]
    expect_conflict(book_songs([(jailer, 246)], 246), "too_soon", song: 1)
    expect admin().delete("/plays/1").status() == 204
    expect book_songs([(jailer, 246)], 246).status() == 201
  })
}

test "the database itself refuses to lose a booked play, or to book a second twice" {
  with_jailer_and_essence(() => {
    _ = book_jailer_and_essence()
    _ = log_play(admin(), essence, at("08:00:00"), 150)
    with db.Pool = db.new_pool(), db.Db = test_db.of_scene() {
      for id in 1..=3 {
        db.transaction(tx => tx.execute("delete from play where id = {id}")) catch _ {}
      }

      for later in [422s, 423s] {
        db.transaction(tx => tx.execute("""
          insert into booking (starts_at, bulletin_at, overlap_seconds)
          select starts_at + {later}, bulletin_at + {later}, 3 from booking where id = 1
          """)) catch _ {}
      }

      saved = db.all<Moment>("select bulletin_at from booking order by id")
      expect saved.map(time => "{time}") == [at("07:00:00"), at("07:07:03")]
    }

    expect log().map(play => play.id) == [1, 2]
  })
}
