// These tests give the real server names that differ in a vowel sign.
import keys
import sql
import server/db { Schema }
import server/scenarios { Reply }
import server/test_db
import ./database
import ./main
import ./scenes {
  add_edit, add_song, admin, ask, book_songs, expect_conflict, log_play, offered_cuts, song_body,
  with_server,
}

with scenarios
with Keys, keys.KeyChecks = scenes.fake_keys()

fn record(title: Str) -> Reply { admin().post("/songs", song_body(title, ["Sonu"])) }

fn titles_found(part: Str) -> List<Text> {
  found = admin().get("/songs?title={part.percent_encode()}")
  List.filled_by(found.int_at("items.size"), n => found.text_at("items.{n}.title"))
}

test "performers whose names differ in a vowel sign aren't spaced from each other" {
  with_server(() => {
    (one, two) = (add_edit(add_song("One", "सोनू"), 200), add_edit(add_song("Two", "सोना"), 246))
    expect offered_cuts(ask(443)).map(fill => fill.sorted()) == [[(one, 200), (two, 246)]]

    _ = log_play(admin(), one, "2027-03-01T06:20:00Z", 200)
    expect offered_cuts(ask(246)) == [[(two, 246)]]
    expect book_songs([(two, 246)], 246).status() == 201
  })
}

test "those that differ only in accents or Arabic vowel marks are" {
  (ours, theirs) = each(("Aṣa", "ASA"), ("مُحَمَّد", "محمد"))
  with_server(() => {
    (one, two) = (add_edit(add_song("One", ours), 200), add_edit(add_song("Two", theirs), 246))
    expect offered_cuts(ask(443)) == []

    _ = log_play(admin(), one, "2027-03-01T06:20:00Z", 200)
    expect offered_cuts(ask(246)) == []
    expect_conflict(book_songs([(two, 246)], 246), "too_soon")
  })
}

// Its keys are as they were saved when vowel signs were ignored.
const mala_saved_earlier: Sql = """
  insert into song (title, title_key, artists, featured, is_local, language, identity, people_identity)
  select 'माला', 'मल', array['Sonu'], array[]::text[], true, 'english', identity, identity
  from sha256(convert_to('मल' || chr(10) || 'sonu', 'utf8')) as identity
  """

test "titles that differ in a vowel sign aren't twins, even if one was recorded earlier" {
  test_db.run(main.main, database.Migrations.steps, inserts: [mala_saved_earlier], () => {
    twin = record("माला")
    expect twin.status() == 409 and twin.text_at("code") == "song_exists"

    for title in ["मेला", "मल", "दिन", "दान", "காதல்", "கதல", "กิน", "กัน"] {
      expect record(title).status() == 201 and titles_found(title) == [title]
    }

    expect titles_found("माला") == ["माला"]
    expect record("Prelude in B").status() == 201 and record("Prelude in B flat").status() == 201
    expect record("Prelude in B♭").status() == 409
  })
}
