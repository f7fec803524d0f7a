// A song's edits, such as its album version, a radio edit or a remix, and where each can be faded.
import error
import json { Json }
import sql { Row }
import server/db { Page, Tx }
import server/http { Created, SignedIn }
import server/owned
import server/row
import server/row_ids { Id }
import server/verbs { Verbs }
import ./access { Edits, Librarian, Songs }
import ./names { Name }
import ./seconds { Length }
import ./songs { Featured }

pub fn add_routes(edit router: http.Router<Text>) {
  router.query("GET /songs/:song_id/edits", list_edits)
  router.change("POST /songs/:song_id/edits", add_edit)
  router.change("PATCH /edits/:id", correct_edit)
}

// In seconds from the start of the edit.
type FadePoints = List<Length> where it.size <= 30

// `suits_mornings` has no default, so that an edit that nobody has vetted can't be offered.
data Details is Json, Row {
  name: Name,
  seconds: Length,
  fade_points: FadePoints = [],
  featured: Featured = [],  // Those who are on this edit, besides the song's own performers.
  suits_mornings: Bool,
  is_withdrawn: Bool = false,
}

data Edit is Json, Row {
  id: Id<Edits>,
  song_id: Id<Songs>,  // Being an Id makes a repeated write get 409 once the song is merged away.
  name: Text,
  seconds: Int,
  fade_points: List<Int>,
  featured: List<Text>,
  suits_mornings: Bool,
  is_withdrawn: Bool,
}

fn Details.check_fade_points(self) {
  error.check(
    @fade_points.all(point => point <= @seconds),
    "a fade point is after the end of the edit",
    code: "fade_after_end",
  )
}

fn list_edits(
  _: SignedIn<Text>,
  edit tx: Tx,
  song_id: Int,
  paging: owned.Wanted<100>,
) -> Page<Edit> {
  songs.check_exists(edit tx, song_id, "it wasn't found")
  tx.page<Edit>(access.edits().where("song_id = {song_id}"), "id", paging.page())
}

fn add_edit(librarian: Librarian, edit tx: Tx, song_id: Int, new: Details) -> Created<Edit> {
  songs.check_exists(edit tx, song_id, "it wasn't found")
  new.check_fade_points()
  Created(row.required(tx.execute_one<Edit>("""
    insert into {access.edits_to_change(librarian)}
      (song_id, name, seconds, fade_points, featured, suits_mornings, is_withdrawn)
    values ({song_id}, {new.name}, {new.seconds}, {new.fade_points}::int[], {new.featured}::text[],
      {new.suits_mornings}, {new.is_withdrawn})
    returning *
    """)))
}

fn correct_edit(librarian: Librarian, edit tx: Tx, id: Int, patch: http.Patch<Details>) -> Edit {
  edits = access.edits_to_change(librarian)
  new = patch.applied_to(error.found(tx.one<Details>("select * from {edits} where id = {id}")))
  new.check_fade_points()
  row.required(tx.execute_one<Edit>("""
    update {edits}
    set name = {new.name}, seconds = {new.seconds}, fade_points = {new.fade_points}::int[],
      featured = {new.featured}::text[], suits_mornings = {new.suits_mornings},
      is_withdrawn = {new.is_withdrawn}
    where id = {id} returning *
    """))
}
