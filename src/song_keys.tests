// These tests start the real server on songs whose keys are out of date. twins.tests has what the
// keys are for.
import keys
import sql
import server/scenarios { Reply, anonymous, start }
import server/test_db
import ./scenes {
  add_song, admin, expect_conflict, song_body, titles_found, with_saved_rows, with_server,
}

with scenarios
with Keys, keys.KeyChecks = scenes.fake_keys()

// The identities are as they were saved when ʼ counted as a letter.
const songs_saved_earlier: Sql = """
  insert into song (title, artists, featured, is_local, language, identity)
  select title, array['Ala'], array[]::text[], true, 'hausa', sha256(convert_to(key || chr(10) || 'ala', 'utf8'))
  from (values ('ʼYar Gata', 'ʼyargata'), ('ʼYan Mata', 'ʼyanmata'), ('Yan Mata', 'yanmata')) as saved (title, key)
  """

test "a song that was saved before the matching of names changed isn't recorded again" {
  with_saved_rows(songs_saved_earlier, () => {
    for title in ["ʼYar Gata", "'Yar Gata", "ʼYan Mata", "Yan Mata"] {
      expect admin().post("/songs", song_body(title, ["Ala"])).status() == 409
    }

    expect admin().get("/songs").int_at("items.size") == 3
    expect titles_found("yargata").size == 1 and titles_found("yanmata").size == 2
  })
}

test "both of two songs that turned out to be the same can have their other details corrected" {
  id = each(2, 3)
  with_saved_rows(songs_saved_earlier, () => {
    expect admin().patch("/songs/{id}", `{"is_local":false}`).status() == 200
  })
}

test "when one of two twins that were found at startup is renamed, the other isn't recorded again" {
  id = each(2, 3)
  with_saved_rows(songs_saved_earlier, () => {
    expect admin().patch("/songs/{id}", `{"title":"Yan Maza"}`).status() == 200
    expect admin().post("/songs", song_body("Yan Mata", ["Ala"], ["Simi"])).status() == 409
  })
}

// The ids have gaps, as they do after merges, and the last song is a twin of the first.
const many_songs_saved_earlier: Sql = """
  insert into song (id, title, artists, featured, is_local, language, identity)
  select 3 * n + 100, 'Song ' || n % 1200, array['Aṣa'], array['Tems'], true, 'english', int4send(n)
  from generate_series(0, 1200) as n
  """

test "each of many songs has the right keys after a start, and after another" {
  with_saved_rows(many_songs_saved_earlier, () => {
    for _ in 0..2 {
      expect anonymous().get("/healthz").status() == 200  // It has finished starting.
      right = test_db.rows("""
        select count(*) from song
        where title_key = lower(replace(title, ' ', ''))
          and people_identity = sha256(convert_to(concat_ws(chr(10), title_key, 'asa', 'tems'), 'utf8'))
          and identity = sha256(convert_to(concat_ws(chr(10), title_key, 'asa'), 'utf8'))
            || case when id = 3700 then '3700' else '' end::bytea
        """)
      expect right == [[some("1201")]]
      start([])
    }
  })
}

fn record_by_sonu(title: Str) -> Reply { admin().post("/songs", song_body(title, ["Sonu"])) }

// Its keys are as they were saved when vowel signs were ignored.
const mala_saved_earlier: Sql = """
  insert into song (title, title_key, artists, featured, is_local, language, identity, people_identity)
  select 'माला', 'मल', array['Sonu'], array[]::text[], true, 'english', identity, identity
  from sha256(convert_to('मल' || chr(10) || 'sonu', 'utf8')) as identity
  """

test "titles that differ in a vowel sign aren't twins, even if one was recorded earlier" {
  with_saved_rows(mala_saved_earlier, () => {
    expect_conflict(record_by_sonu("माला"), "song_exists")

    for title in ["मेला", "मल", "दिन", "दान", "காதல்", "கதல", "กิน", "กัน"] {
      expect record_by_sonu(title).status() == 201 and titles_found(title) == [title]
    }

    expect titles_found("माला") == ["माला"]
    expect record_by_sonu("Prelude in B").status() == 201
      and record_by_sonu("Prelude in B flat").status() == 201
    expect record_by_sonu("Prelude in B♭").status() == 409
  })
}

test "a copy that's starting leaves a song alone if another has corrected or merged it meanwhile" {
  (method, path, body) = each(
    ("PATCH", "/songs/1", `{"title":"Bibanke"}`),
    ("PATCH", "/songs/1", `{"artists":["Tems"]}`),
    ("PATCH", "/songs/1", `{"featured":["Tems"]}`),
    ("POST", "/songs/1/merge", `{"into":2}`),
  )
  with_server(() => {
    _ = (add_song("Jailor", "Aṣa"), add_song("Jailer", "Aṣa"))
    with db.Pool = db.new_pool(), db.Db = test_db.of_scene() {
      read_earlier = db.all<KeyedSong>("select * from song order by id")
      expect admin().call(method, path, body).status() == 200

      corrected = db.all<KeyedSong>("select * from song order by id")
      for song in read_earlier { db.transaction(tx => save_keys(edit tx, song)) }
      expect db.all<KeyedSong>("select * from song order by id") == corrected
    }
  })
}
