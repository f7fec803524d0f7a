// Merges a song that was recorded twice. A play belongs to an edit, so moving the edits joins the
// two play histories.
import error
import json { Json }
import sql { Row }
import server/db { Tx }
import server/http
import server/verbs { Verbs }
import ./access { Librarian }
import ./names
import ./songs { Song, max_guests }

pub fn add_routes(edit router: http.Router<Text>) {
  router.change("POST /songs/:id/merge", merge_song)
}

data Merge is Json { into: Int }
data Guests is Row { id: Int, featured: List<Text> }

fn merge_song(librarian: Librarian, edit tx: Tx, id: Int, merge: Merge) -> Song {
  (songs, edits) = (access.songs_to_change(librarian), access.edits_to_change(librarian))
  duplicate = error.found(tx.find<Song>(songs, id))
  kept = error.found(tx.find<Song>(songs, merge.into))
  error.check(id != merge.into, "a song can't be merged into itself", code: "same_song")

  for moved in tx.all<Guests>("select * from {edits} where song_id = {id} order by id") {
    featured = guests_after_merge(moved.featured, duplicate.people(), kept.people())
    error.check(
      featured.size <= max_guests,
      "an edit would have more than {max_guests} guests",
      code: "too_many_guests",
    )
    tx.must_change("""
      update {edits} set song_id = {merge.into}, featured = {featured}::text[] where id = {moved.id}
      """)
  }

  tx.must_change("delete from {songs} where id = {id}")
  kept
}

// Returns an edit's own guests, and then those on the duplicate whom it would otherwise lose.
fn guests_after_merge(own: [Text], on_duplicate: [Text], on_kept: [Text]) -> List<Text> {
  var guests = copy own
  var credited = Set.of((on_kept + own).map(name => names.key(name)))
  for name in on_duplicate {
    key = names.key(name)
    if credited.has(key) { continue }
    credited.add(key)
    guests.push(name)
  }

  guests
}
