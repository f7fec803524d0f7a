// Merges a song that was recorded twice. A play belongs to an edit, so moving the edits joins the
// two play histories.
import error
import json { Json }
import sql { Row }
import server/db { Tx }
import server/http
import server/verbs { Verbs }
import ./access { Librarian }
import ./names { key_of }
import ./songs { Song, max_guests }

pub fn add_routes(edit router: http.Router<Text>) {
  router.change("POST /songs/:id/merge", merge_song)
}

data Merge is Json { into: Int }
data Guests is Row { id: Int, featured: List<Text> }

fn merge_song(librarian: Librarian, edit tx: Tx, id: Int, merge: Merge) -> Song {
  (songs, edits) = (access.songs_to_change(librarian), access.edits_to_change(librarian))
  duplicate = error.found(tx.find<Song>(songs, id))
  kept = error.found(tx.find<Song>(songs, merge.into))
  error.check(id != merge.into, "a song can't be merged into itself", code: "same_song")

  for moved in tx.all<Guests>("select * from {edits} where song_id = {id} order by id") {
    featured = guests_after_merge(moved.featured, duplicate.people(), kept.people())
    error.check(
      featured.size <= max_guests,
      "an edit would have more than {max_guests} guests",
      code: "too_many_guests",
    )
    tx.must_change("""
      update {edits} set song_id = {merge.into}, featured = {featured}::text[] where id = {moved.id}
      """)
  }

  tx.must_change("delete from {songs} where id = {id}")
  kept
}

// Returns an edit's own guests, and then those on the duplicate whom it would otherwise lose.
fn guests_after_merge(own: [Text], on_duplicate: [Text], on_kept: [Text]) -> List<Text> {
  // Nobody who was spaced for the edit is lost.
  claim every name in own { is_among(name, result) }
  claim every name in on_duplicate { is_among(name, on_kept) or is_among(name, result) }

  // Its own guests stay as they were, and each that's added is from the duplicate, and is new.
  claim own.size <= result.size and result[..own.size] == own
  claim every at in own.size..result.size {
    on_duplicate.has(result[at])
      and not is_among(result[at], on_kept)
      and not is_among(result[at], result[..at])
  }

  var guests = copy own
  var guest_keys = own.map(name => names.key(name))
  kept_keys = on_kept.map(name => names.key(name))
  for done, name in on_duplicate {
    invariant guest_keys.size == guests.size
    invariant every at, guest in guests { key_of(guest) == guest_keys[at] }
    invariant every earlier in on_duplicate[..done] {
      is_among(earlier, on_kept) or is_among(earlier, guests)
    }

    invariant every at in own.size..guests.size {
      on_duplicate.has(guests[at])
        and not is_among(guests[at], on_kept)
        and not is_among(guests[at], guests[..at])
    }

    key = names.key(name)
    if kept_keys.has(key) or guest_keys.has(key) { continue }
    guests.push(name)
    guest_keys.push(key)
  }

  guests
}

spec fn is_among(name: Text, people: [Text]) -> Bool {
  any other in people { key_of(other) == key_of(name) }
}
