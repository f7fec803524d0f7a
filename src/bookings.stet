// A booking takes a gap, and logs the songs that fill it. Its plays are the only record of those
// songs, so they can't be deleted while it exists.
import error
import format { Flat }
import json { Json }
import sql { Row }
import server/db { Page, Tx }
import server/http { Created, SignedIn }
import server/owned
import server/row
import server/verbs { Verbs }
import ./access
import ./inputs { Exact, NoBody, NoParameters }
import ./plays
import ./policy { Policy }
import ./seconds { Length, Overlap, Time }
import ./sequences { Choice, Choices, Problem, Sequence, Verdict }
import ./song_views { SongView }

pub fn add_routes(edit router: http.Router<Text>) {
  // With the longest names and spacing, matching the log's performers can take seconds.
  router.with(http.Options { cpu: 10s }, group => {
    group.query("GET /bookings", list_bookings)
    group.query("GET /bookings/:id", show_booking)
    group.change("POST /bookings", book)
    group.change("DELETE /bookings/:id", cancel)
  })
}

data NewBooking is Json {
  seconds: Length,
  bulletin_at: Time,
  overlap_seconds: Overlap? = none,
  songs: Choices,
  replaces: Int? = none,
  aired: Size = 0,
}

data Cancellation is http.Query { aired: Size = 0 }

data Booking is Row { id: Int, starts_at: Moment, bulletin_at: Moment, overlap_seconds: Overlap }

data BookingView is Json {
  id: Int,
  starts_at: Moment,
  bulletin_at: Moment,
  overlap_seconds: Int,
  songs: List<BookedSong>,
  problem: Literal?,
}

data BookedSong { song: Flat<SongView>, play_id: Int }

fn Booking.view(self, verdict: Verdict, play_ids: [Int]) -> BookingView {
  BookingView {
    id: @id,
    starts_at: @starts_at,
    bulletin_at: @bulletin_at,
    overlap_seconds: @overlap_seconds,
    songs: List.filled_by(play_ids.size, at => BookedSong {
      song: Flat(verdict.songs[at]),
      play_id: play_ids[at],
    }),
    problem: verdict.problem.map(problem => problem.code()),
  }
}

// ## Reading

fn list_bookings(_: SignedIn<Text>, edit tx: Tx, paging: owned.Wanted<100>) -> Page<BookingView> {
  policy = policy.load(edit tx)
  page = tx.page<Booking>(access.bookings(), "bulletin_at desc, id desc", paging.page())
  Page { items: page.items.map(booking => judge_again(edit tx, policy, booking)), next: page.next }
}

fn show_booking(_: SignedIn<Text>, edit tx: Tx, id: Int) -> BookingView {
  policy = policy.load(edit tx)
  booking = error.found(tx.find<Booking>(access.bookings(), id))
  judge_again(edit tx, policy, booking)
}

// Shows a booking with the problem that rebooking it in its own place would have.
fn judge_again(edit tx: Tx, policy: Policy, booking: Booking) -> BookingView {
  booked = plays.of_booking(edit tx, booking.id)
  sequence = Sequence {
    starts_at: booking.starts_at,
    seconds: (booking.bulletin_at - booking.starts_at).seconds(),
    overlap: booking.overlap_seconds,
    songs: booked.map(play => Choice { edit_id: play.edit_id, seconds: play.seconds }),
  }

  play_ids = booked.map(play => play.id)
  booking.view(
    sequences.judge(edit tx, policy, sequence, ignored_plays: play_ids, is_gap_taken: false),
    play_ids,
  )
}

// ## Booking

fn book(
  caller: SignedIn<Text>,
  edit tx: Tx,
  _query: Exact<NoParameters>,
  new: NewBooking,
) -> Created<BookingView> {
  // If the new booking is refused, this is rolled back.
  remove(caller, edit tx, new.replaces, new.aired)

  policy = policy.load(edit tx)
  sequence = Sequence {
    starts_at: new.bulletin_at - 1s * new.seconds,
    seconds: new.seconds,
    overlap: new.overlap_seconds else policy.overlap_seconds,
    songs: new.songs,
  }

  is_taken = is_gap_taken(edit tx, sequence.starts_at, new.bulletin_at)
  verdict = sequences.judge(edit tx, policy, sequence, [], is_taken)
  if verdict.problem is some(problem) { fail refusal(problem) }

  // Only a row that's being written at the same time can conflict with these. `on conflict` then
  // makes the transaction run again, so that it sees the row and gives the right refusal.
  booking = row.required(tx.execute_one<Booking>("""
    insert into {access.bookings_to_change(caller)} (starts_at, bulletin_at, overlap_seconds)
    values ({sequence.starts_at}, {new.bulletin_at}, {sequence.overlap})
    on conflict do nothing returning *
    """))
  play_ids = verdict.songs.map(song => row.required(tx.execute_one<Int>("""
    insert into {access.plays_to_change(caller)} (edit_id, starts_at, seconds, booking_id)
    values ({song.edit_id}, {song.starts_at}, {song.seconds}, {booking.id})
    on conflict (edit_id, starts_at) do nothing returning id
    """)))
  Created(booking.view(verdict, play_ids))
}

fn is_gap_taken(edit tx: Tx, starts_at: Moment, bulletin_at: Moment) -> Bool {
  other = tx.one<Int>("""
    select id from {access.bookings()}
    where tstzrange(starts_at, bulletin_at) && tstzrange({starts_at}, {bulletin_at}) limit 1
    """)
  other is not none
}

fn refusal(problem: Problem) -> error.Error {
  code: error.Sentence = "{problem.code()}"
  match problem {
    :not_playable(at) => error.conflict(
      "song {at + 1} is withdrawn, unsuitable for mornings, or stopped where it can't be",
      code,
    )
    :does_not_fit =>
      error.conflict("the lengths don't make the gap, or a song is never heard by itself", code)
    :gap_taken => error.conflict("another booking has some of that gap", code)
    :too_soon(at) =>
      error.conflict("song {at + 1} or one of its performers would be heard again too soon", code)
  }
}

// ## Cancelling

// Inputs are read in order, so `id` is last for a 400 to come before its 404.
fn cancel(caller: SignedIn<Text>, edit tx: Tx, sent: Exact<Cancellation>, _body: NoBody, id: Int) {
  remove(caller, edit tx, id, sent.query.aired)
}

// Removes the booking, if one is named, and those of its plays that didn't go out.
fn remove(caller: SignedIn<Text>, edit tx: Tx, booking_id: Int?, aired: Size) {
  unaired = plays.unaired(edit tx, booking_id, aired)
  id = booking_id else return

  // The booking has to go first. The foreign key then makes all of its plays ordinary ones.
  tx.must_change("delete from {access.bookings_to_change(caller)} where id = {id}")
  tx.execute("delete from {access.plays_to_change(caller)} where id = any({unaired})")
}
