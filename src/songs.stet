// The library's songs. What can be played is an edit of one.
import error
import json { Json }
import sql { Row }
import server/db { Page, Tx }
import server/http { Created, SignedIn }
import server/owned
import server/row
import server/row_ids { Id }
import server/verbs { Verbs }
import ./access { Librarian, Songs }
import ./names { Language, Name }
import ./song_keys { SongKeys }

pub fn add_routes(edit router: http.Router<Text>) {
  router.read("GET /songs", list_songs)
  router.read("GET /songs/:id", show_song)
  router.change("POST /songs", add_song)
  router.change("PATCH /songs/:id", correct_song)
}

type Artists = List<Name> where 1 <= it.size <= 10

pub const max_guests = 30
pub type Featured = List<Name> where it.size <= max_guests

// `featured` is for those who are on every edit.
data Details is Json, Row {
  title: Name,
  artists: Artists,
  featured: Featured = [],
  is_local: Bool,
  language: Language,
}

fn Details.keys(self) -> SongKeys { SongKeys.of(@title, @artists, @featured) }

pub data Song is Json, Row {
  id: Id<Songs>,
  title: Text,
  artists: List<Text>,
  featured: List<Text>,
  is_local: Bool,
  language: Text,
}

pub fn Song.people(self) -> List<Text> { @artists + @featured }

// Fails with 404 and this message if there's no such song.
pub fn check_exists(edit tx: Tx, id: Int, take message: error.Sentence) {
  found = tx.one<Int>("select id from {access.songs()} where id = {id}")
  if found is none { fail error.not_found(message) }
}

data Filter is http.Query { title: Name? = none }

fn list_songs(_: SignedIn<Text>, filter: Filter, paging: owned.Wanted<100>) -> Page<Song> {
  var rows = access.songs()
  if filter.title is some(part) {
    // A search for punctuation alone has to look in the title itself.
    rows = rows.where(
      "strpos(title_key, {names.key(part)}) > 0 or title ilike '%' || {db.escape_like(part)} || '%'"
    )
  }

  db.page<Song>(rows, "id", paging.page())
}

fn show_song(_: SignedIn<Text>, id: Int) -> Song { error.found(db.find<Song>(access.songs(), id)) }

fn add_song(librarian: Librarian, edit tx: Tx, new: Details) -> Created<Song> {
  keys = new.keys()
  song_keys.check_are_new(edit tx, keys)

  // Only a song that's being written at the same time can conflict with this one. `on conflict`
  // then makes the transaction run again, so that it sees that song and gives the right refusal.
  Created(
    tx.execute_one<Song>("""
      insert into {access.songs_to_change(librarian)}
        (title, artists, featured, is_local, language, identity, people_identity, title_key)
      values ({new.title}, {new.artists}::text[], {new.featured}::text[], {new.is_local},
        {new.language}, {keys.identity}, {keys.people_identity}, {keys.title_key})
      on conflict (identity) do nothing returning *
      """)
      else fail song_keys.already_recorded()
  )
}

fn correct_song(librarian: Librarian, edit tx: Tx, id: Int, patch: http.Patch<Details>) -> Song {
  songs = access.songs_to_change(librarian)
  saved = error.found(tx.one<Details>("select * from {songs} where id = {id}"))
  new = patch.applied_to(saved)
  (keys, before) = (new.keys(), saved.keys())
  song_keys.check_are_new(edit tx, keys, before)
  row.required(tx.execute_one<Song>("""
    update {songs}
    set title = {new.title}, artists = {new.artists}::text[], featured = {new.featured}::text[],
      is_local = {new.is_local}, language = {new.language}, {keys.changes_from(before)}
    where id = {id} returning *
    """))
}
