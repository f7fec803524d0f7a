// The library's songs. What can be played is an edit of one.
import error
import json { Json }
import sha256
import sql { Row }
import server/db { Tx }
import server/http { Created }
import server/row_ids { Id }
import server/verbs { Verbs }
import ./access { Librarian, Songs }
import ./names { Language, Name }

pub fn add_routes(edit router: http.Router<Text>) { router.change("POST /songs", add_song) }

type Artists = List<Name> where 1 <= it.size <= 10
pub type Featured = List<Name> where it.size <= 30

// `featured` is for those who are on every edit.
data Details is Json, Row {
  title: Name,
  artists: Artists,
  featured: Featured = [],
  is_local: Bool,
  language: Language,
}

data Song is Json, Row {
  id: Id<Songs>,
  title: Text,
  artists: List<Text>,
  featured: List<Text>,
  is_local: Bool,
  language: Text,
}

// A song that was recorded twice would have two play histories, so this is unique in the table.
// It's a hash because the names can be too long for an index.
fn Details.identity(self) -> List<u8> {
  artists = Set.of(@artists.map(artist => names.key(artist))).keys().sorted()
  copy sha256.sha256("{names.key(@title)}\n{artists.join("\n")}")[..]
}

fn already_recorded() -> error.Error {
  error.conflict("these artists already have a song with that title", code: "song_exists")
}

fn add_song(librarian: Librarian, edit tx: Tx, new: Details) -> Created<Song> {
  Created(
    tx.execute_one<Song>("""
      insert into {access.songs_to_change(librarian)}
        (title, artists, featured, is_local, language, identity)
      values ({new.title}, {new.artists}::text[], {new.featured}::text[], {new.is_local},
        {new.language}, {new.identity()})
      on conflict (identity) do nothing returning *
      """)
      else fail already_recorded()
  )
}
