// The keys that are saved with a song, so that the database can search its title and find its
// twins. A song that was recorded twice would have two play histories.
import error
import sha256
import sql { Row }
import server/db { Tx }
import ./access { Songs }
import ./names

// Neither identity may be another song's. They're hashes because the names can be too long for an
// index.
pub data SongKeys is Row {
  title_key: Text,
  identity: List<u8>,         // Of its title and artists.
  people_identity: List<u8>,  // Of its title and everyone on it.
}

pub fn SongKeys.of(title: Str, artists: [Text], featured: [Text]) -> SongKeys {
  title_key = names.key(title)
  SongKeys {
    title_key,
    identity: identity_of(title_key, artists),
    people_identity: identity_of(title_key, artists + featured),
  }
}

fn identity_of(title_key: Str, people: [Text]) -> List<u8> {
  people_keys = Set.of(people.map(name => names.key(name))).keys().sorted()
  copy sha256.sha256("{title_key}\n{people_keys.join("\n")}")[..]
}

// Returns the columns that a correction has to set. An `identity` that hasn't changed is left as it
// was saved, since that may have been set apart.
pub fn SongKeys.changes_from(self, before: SongKeys) -> sql.Assign<Songs, sql.Everyone> {
  var changes: sql.Assign<Songs, sql.Everyone> =
    "title_key = {@title_key}, people_identity = {@people_identity}"
  if @identity != before.identity { changes.add("identity = {@identity}") }
  changes
}

// ## Twins

pub fn already_recorded() -> error.Error {
  error.conflict("these artists already have a song with that title", code: "song_exists")
}

// Fails with 409 if a song with these keys would be another's twin. For a correction, `before` has
// its keys until now. Only those that change are checked, so that a twin can still have its other
// details corrected.
pub fn check_are_new(edit tx: Tx, keys: SongKeys, before: SongKeys? = none) {
  if before?.identity != some(keys.identity) { check_artists_are_new(edit tx, keys.identity) }
  if before?.people_identity != some(keys.people_identity) {
    check_people_are_new(edit tx, keys.people_identity)
  }
}

// `identity` is unique in the table. So if two songs turn out at startup to have the same one, one
// of them is saved with its id's digits added to the end.
fn set_apart(identity: List<u8>, id: Int) -> List<u8> { concat([identity, "{id}"]) }

// The range takes in an identity that was set apart, since digits sort before 0xff.
fn check_artists_are_new(edit tx: Tx, identity: List<u8>) {
  twin = tx.one<Int>("""
    select id from {access.songs()} where identity between {identity} and {identity + [0xff]} limit 1
    """)
  if twin is not none { fail already_recorded() }
}

fn check_people_are_new(edit tx: Tx, people_identity: List<u8>) {
  twin =
    tx.one<Int>("select id from {access.songs()} where people_identity = {people_identity} limit 1")
  if twin is not none { fail already_recorded() }
}

// ## At startup

data KeyedSong is Row {
  id: Int,
  title: Text,
  artists: List<Text>,
  featured: List<Text>,
  keys: SongKeys,
}

// A change to `names.key` leaves the saved keys out of date, and those songs could then be missed
// or recorded again. The library can be any size, so this takes a few songs at a time. It works out
// their keys outside any transaction, since the database ends one that's left idle.
pub fn refresh() {
  var last_id = Int.min_value()
  loop {
    batch =
      db.all<KeyedSong>("select * from {access.songs()} where id > {last_id} order by id limit 100")
    last_id = batch.last()?.id else return
    changed = batch.filter_map(saved => {
      keys = SongKeys.of(saved.title, saved.artists, saved.featured)
      if keys == saved.keys { none } else { KeyedSong { ..copy saved, keys } }
    })

    if changed.is_empty() { continue }
    db.transaction(tx => {
      for song in changed { save_keys(edit tx, song) }
    })
  }
}

fn save_keys(edit tx: Tx, song: KeyedSong) {
  (songs, keys) = (access.songs_at_startup(), song.keys)
  var identity = copy keys.identity
  twin = tx.one<Int>("select id from {songs} where identity = {identity} and id <> {song.id}")
  if twin is some(other) {
    tx.log_after_commit("song {song.id} is a duplicate of song {other}")
    identity = set_apart(identity, song.id)
  }

  // Another copy of the server may have corrected or merged the song since it was read.
  tx.execute("""
    update {songs}
    set title_key = {keys.title_key}, identity = {identity}, people_identity = {keys.people_identity}
    where id = {song.id} and title = {song.title}
      and artists = {song.artists}::text[] and featured = {song.featured}::text[]
    """)
}
