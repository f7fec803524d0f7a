// The play log. It says what went out or is booked to, so it takes plays that break the rules too.
import error
import json { Json }
import sql { Row }
import server/db { Page, Tx }
import server/http { Created, SignedIn }
import server/owned
import server/verbs { Verbs }
import ./access
import ./seconds { Length, Time }

pub fn add_routes(edit router: http.Router<Text>) {
  router.read("GET /plays", list_plays)
  router.change("POST /plays", log_play)
  router.change("DELETE /plays/:id", remove_play)
}

data NewPlay is Json { edit_id: Int, starts_at: Time, seconds: Length }

pub data Play is Json, Row {
  id: Int,
  edit_id: Int,
  starts_at: Moment,
  seconds: Int,
  booking_id: Int?,
}

// Returns a booking's plays in playing order. There are none only if there's no such booking.
pub fn of_booking(edit tx: Tx, booking_id: Int) -> List<Play> {
  tx.all<Play>("select * from {access.plays()} where booking_id = {booking_id} order by starts_at")
}

// Returns the ids of the plays that cancelling or replacing a booking would remove, if one is
// named.
pub fn unaired(edit tx: Tx, booking_id: Int?, aired: Size) -> List<Int> {
  id = booking_id else {
    error.check(aired == 0, "songs can't have aired when no booking is named")
    return []
  }

  booked = of_booking(edit tx, id)
  if booked.is_empty() { fail error.not_found("there's no such booking") }
  error.check(aired <= booked.size, "more songs can't have aired than the booking has")
  booked[aired..].map(play => play.id)
}

fn list_plays(_: SignedIn<Text>, paging: owned.Wanted<100>) -> Page<Play> {
  db.page<Play>(access.plays(), "starts_at desc, id desc", paging.page())
}

fn log_play(caller: SignedIn<Text>, edit tx: Tx, new: NewPlay) -> Created<Play> {
  length = tx.one<Int>("select seconds from {access.edits()} where id = {new.edit_id}")
    else fail error.not_found("there's no such edit")
  error.check(new.seconds <= length, "the edit isn't that long", code: "play_too_long")

  Created(
    tx.execute_one<Play>("""
      insert into {access.plays_to_change(caller)} (edit_id, starts_at, seconds)
      values ({new.edit_id}, {new.starts_at}, {new.seconds})
      on conflict (edit_id, starts_at) do nothing returning *
      """)
      else fail error.conflict("that play is already in the log", code: "play_exists")
  )
}

fn remove_play(caller: SignedIn<Text>, edit tx: Tx, id: Int) {
  plays = access.plays_to_change(caller)
  if error.found(tx.find<Play>(plays, id)).booking_id is not none {
    fail error.conflict("that play is part of a booking", code: "play_is_booked")
  }

  tx.must_change("delete from {plays} where id = {id}")
}
