// The library's songs. What can be played is an edit of one.
import error
import json { Json }
import sha256
import sql { Row }
import server/db { Page, Tx }
import server/http { Created, SignedIn }
import server/owned
import server/row
import server/row_ids { Id }
import server/verbs { Verbs }
import ./access { Librarian, Songs }
import ./names { Language, Name }

pub fn add_routes(edit router: http.Router<Text>) {
  router.read("GET /songs", list_songs)
  router.read("GET /songs/:id", show_song)
  router.change("POST /songs", add_song)
  router.change("PATCH /songs/:id", correct_song)
}

type Artists = List<Name> where 1 <= it.size <= 10

pub const max_guests = 30
pub type Featured = List<Name> where it.size <= max_guests

// `featured` is for those who are on every edit.
data Details is Json, Row {
  title: Name,
  artists: Artists,
  featured: Featured = [],
  is_local: Bool,
  language: Language,
}

pub data Song is Json, Row {
  id: Id<Songs>,
  title: Text,
  artists: List<Text>,
  featured: List<Text>,
  is_local: Bool,
  language: Text,
}

pub fn Song.people(self) -> List<Text> { @artists + @featured }

// Fails with 404 and this message if there's no such song.
pub fn check_exists(edit tx: Tx, id: Int, take message: error.Sentence) {
  found = tx.one<Int>("select id from {access.songs()} where id = {id}")
  if found is none { fail error.not_found(message) }
}

// A song that was recorded twice would have two play histories. So a song has an `identity`, of its
// title and artists, and a `people_identity`, of its title and everyone on it, and neither may be
// another song's. They're hashes because the names can be too long for an index.
fn identity_of(title: Str, people: [Text]) -> List<u8> {
  people_keys = Set.of(people.map(name => names.key(name))).keys().sorted()
  copy sha256.sha256("{names.key(title)}\n{people_keys.join("\n")}")[..]
}

fn Details.identity(self) -> List<u8> { identity_of(@title, @artists) }
fn Details.people_identity(self) -> List<u8> { identity_of(@title, @artists + @featured) }

data Identified is Row {
  id: Int,
  title: Text,
  title_key: Text,
  artists: List<Text>,
  featured: List<Text>,
  identity: List<u8>,
  people_identity: List<u8>,
}

fn Identified.with_fresh_keys(self) -> Identified {
  Identified {
    ..copy self,
    title_key: names.key(@title),
    identity: identity_of(@title, @artists),
    people_identity: identity_of(@title, @artists + @featured),
  }
}

// A change to `names.key` leaves saved keys and identities out of date, and those songs could then
// be missed or recorded again. The library can be any size, so this takes a few songs at a time. It
// works out their keys outside any transaction, since the database ends one that's left idle.
pub fn refresh_keys() {
  var last_id = Int.min_value()
  loop {
    batch = db.all<Identified>(
      "select * from {access.songs()} where id > {last_id} order by id limit 100"
    )
    last_id = batch.last()?.id else return
    changed = batch.filter_map(saved => {
      fresh = saved.with_fresh_keys()
      if fresh == saved { none } else { fresh }
    })

    if changed.is_empty() { continue }
    db.transaction(tx => {
      for song in changed { save_keys(edit tx, song) }
    })
  }
}

// If two songs turn out to have the same `identity`, which is unique in the table, one of them gets
// its id's digits added to the end.
fn save_keys(edit tx: Tx, song: Identified) {
  songs = access.songs_at_startup()
  var identity = copy song.identity
  twin = tx.one<Int>("select id from {songs} where identity = {identity} and id <> {song.id}")
  if twin is some(other) {
    tx.log_after_commit("song {song.id} is a duplicate of song {other}")
    identity.extend("{song.id}")
  }

  // Another copy of the server may have corrected or merged the song since it was read.
  tx.execute("""
    update {songs}
    set title_key = {song.title_key}, identity = {identity}, people_identity = {song.people_identity}
    where id = {song.id} and title = {song.title}
      and artists = {song.artists}::text[] and featured = {song.featured}::text[]
    """)
}

fn already_recorded() -> error.Error {
  error.conflict("these artists already have a song with that title", code: "song_exists")
}

// The range takes in an identity that `refresh_keys` has added digits to.
fn check_artists_are_new(edit tx: Tx, identity: List<u8>) {
  twin = tx.one<Int>("""
    select id from {access.songs()} where identity between {identity} and {identity + [0xff]} limit 1
    """)
  if twin is not none { fail already_recorded() }
}

fn check_people_are_new(edit tx: Tx, people_identity: List<u8>) {
  twin =
    tx.one<Int>("select id from {access.songs()} where people_identity = {people_identity} limit 1")
  if twin is not none { fail already_recorded() }
}

data Filter is http.Query { title: Name? = none }

fn list_songs(_: SignedIn<Text>, filter: Filter, paging: owned.Wanted<100>) -> Page<Song> {
  var rows = access.songs()
  if filter.title is some(part) {
    // A search for punctuation alone has to look in the title itself.
    rows = rows.where(
      "strpos(title_key, {names.key(part)}) > 0 or title ilike '%' || {db.escape_like(part)} || '%'"
    )
  }

  db.page<Song>(rows, "id", paging.page())
}

fn show_song(_: SignedIn<Text>, id: Int) -> Song { error.found(db.find<Song>(access.songs(), id)) }

fn add_song(librarian: Librarian, edit tx: Tx, new: Details) -> Created<Song> {
  (identity, people_identity) = (new.identity(), new.people_identity())
  check_artists_are_new(edit tx, identity)
  check_people_are_new(edit tx, people_identity)
  Created(
    tx.execute_one<Song>("""
      insert into {access.songs_to_change(librarian)}
        (title, artists, featured, is_local, language, identity, people_identity, title_key)
      values ({new.title}, {new.artists}::text[], {new.featured}::text[], {new.is_local},
        {new.language}, {identity}, {people_identity}, {names.key(new.title)})
      on conflict (identity) do nothing returning *
      """)
      else fail already_recorded()
  )
}

// An identity is only checked if it changes, so a twin can still have its other details corrected.
fn correct_song(librarian: Librarian, edit tx: Tx, id: Int, patch: http.Patch<Details>) -> Song {
  songs = access.songs_to_change(librarian)
  saved = error.found(tx.one<Details>("select * from {songs} where id = {id}"))
  new = patch.applied_to(saved)
  (identity, people_identity) = (new.identity(), new.people_identity())
  if people_identity != saved.people_identity() { check_people_are_new(edit tx, people_identity) }
  if identity != saved.identity() {
    check_artists_are_new(edit tx, identity)
    tx.must_change("update {songs} set identity = {identity} where id = {id}")
  }

  row.required(tx.execute_one<Song>("""
    update {songs}
    set title = {new.title}, artists = {new.artists}::text[], featured = {new.featured}::text[],
      is_local = {new.is_local}, language = {new.language}, people_identity = {people_identity},
      title_key = {names.key(new.title)}
    where id = {id} returning *
    """))
}
