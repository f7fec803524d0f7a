// Reads from the database what's needed to fill a gap, or to judge a booking for it.
import error
import sql { Row }
import server/db { Tx }
import ./access { Plays }
import ./on_air { is_recent, is_spaced }
import ./policy { Minutes, Policy }
import ./seconds { Length, max_length }

pub data Credits is Row { song_id: Int, performers: List<Text>, is_local: Bool, language: Text }

pub data EditRow is Row {
  edit_id: Int,
  title: Text,
  edit_name: Text,
  seconds: Length,
  fade_points: List<Length>,
  suits_mornings: Bool,
  is_withdrawn: Bool,
  credits: Credits,
}

pub data PlayRow is Row { starts_at: Moment, seconds: Length, credits: Credits }

// The policy, with just the edits and plays that one question or one booking needs.
pub data Station { policy: Policy, edits: List<EditRow>, plays: List<PlayRow> }

pub fn Station.edit_row(self, edit_id: Int) -> read EditRow {
  @edits.first_where(row => row.edit_id == edit_id) else panic("the edit was loaded")
}

// Loads every edit that isn't withdrawn, and the plays that matter to spacing or the targets.
pub fn Station.for_question(
  edit tx: Tx,
  starts_at: Moment,
  gap_seconds: Length,
  ignored_plays: [Int],
) -> Station {
  policy = policy.load(edit tx)

  // The search tries the edits in order, so the songs that have rested longest get their turn.
  edits = tx.all<EditRow>("""
    select * from {edit_rows()} edit where not edit.is_withdrawn
    order by
      max((select max(play.starts_at) from {access.plays()}
          where play.edit_id = edit.edit_id and {is_not_among(ignored_plays)}))
        over (partition by edit.song_id) nulls first,
      edit.edit_id
    """)

  times = times_that_matter(policy, starts_at, gap_seconds)
  Station { policy, edits, plays: load_plays(edit tx, starts_between(times), ignored_plays) }
}

// Loads these edits, even if they're withdrawn, and the plays that matter to their spacing. Fails
// with 404 if an edit is unknown.
pub fn Station.for_booking(
  edit tx: Tx,
  policy: Policy,
  edit_ids: Set<Int>,
  starts_at: Moment,
  gap_seconds: Length,
  ignored_plays: [Int],
) -> Station {
  edits = tx.all<EditRow>("select * from {edit_rows()} edit where edit.edit_id = any({edit_ids})")
  if edits.size < edit_ids.size { fail error.not_found("there's no such edit") }

  // Songs can be spaced by days, and a page has 100 bookings to judge, so only these songs' plays
  // are loaded for that. The database can't match names, so it can't do the same for performers.
  near_artists = starts_between(times_within(policy.artist_spacing_minutes, starts_at, gap_seconds))
  near_songs = starts_between(times_within(policy.song_spacing_minutes, starts_at, gap_seconds))
  song_ids = edits.map(row => row.credits.song_id)

  // A play that's near in both ways is loaded twice. That's harmless, since a booking is only asked
  // whether any play is too near it. Don't count these plays toward the targets.
  plays = load_plays(edit tx, near_artists, ignored_plays)
    + load_plays(edit tx, "{near_songs} and edit.song_id = any({song_ids})", ignored_plays)
  Station { policy, edits, plays }
}

// ## The queries

const credit_columns: Sql = """
  edit.song_id, song.artists || song.featured || edit.featured as performers,
  song.is_local, song.language
  """

fn edit_rows() -> sql.Rows<EditRow> {
  """
    select edit.id as edit_id, song.title, edit.name as edit_name, edit.seconds, edit.fade_points,
      edit.suits_mornings, edit.is_withdrawn, {credit_columns}
    from {access.edits()} join {access.songs()} on song.id = edit.song_id
    """
}

fn starts_between(times: (Moment, Moment)) -> sql.Fragment<PlayRow> {
  "play.starts_at between {times.0} and {times.1}"
}

// If the id isn't mentioned, Postgres can find each edit's latest play from an index alone.
fn is_not_among(play_ids: [Int]) -> sql.Fragment<Plays> {
  if play_ids.is_empty() { "true" } else { "play.id <> all({play_ids})" }
}

fn load_plays(edit tx: Tx, wanted: sql.Fragment<PlayRow>, ignored_plays: [Int]) -> List<PlayRow> {
  tx.all<PlayRow>("""
    select play.starts_at, play.seconds, {credit_columns}
    from {access.plays()}
    join {access.edits()} on edit.id = play.edit_id
    join {access.songs()} on song.id = edit.song_id
    where {wanted} and {is_not_among(ignored_plays)}
    """)
}

// ## How much of the log to read

// Returns the earliest and the latest start of a play that could change the answer.
fn times_that_matter(policy: Policy, starts_at: Moment, gap_seconds: Length) -> (Moment, Moment) {
  claim every play: PlayRow {
    if not (result.0 <= play.starts_at <= result.1) {
      is_spaced(play, starts_at, gap_seconds, policy.artist_spacing_minutes)
        and is_spaced(play, starts_at, gap_seconds, policy.song_spacing_minutes)
        and not is_recent(play, starts_at, policy)
    }
  }

  spacing = max(policy.artist_spacing_minutes, policy.song_spacing_minutes)
  (from, to) = times_within(spacing, starts_at, gap_seconds)
  (min(from, starts_at - 1m * policy.target_window_minutes), to)
}

// Returns the earliest and the latest start of a play that could be within this spacing of the gap.
fn times_within(spacing: Minutes, starts_at: Moment, gap_seconds: Length) -> (Moment, Moment) {
  claim every play: PlayRow {
    if not (result.0 <= play.starts_at <= result.1) {
      is_spaced(play, starts_at, gap_seconds, spacing)
    }
  }

  // Spacing runs from the end of a play, so look further back by the longest that one can be.
  (starts_at - (1m * spacing + 1s * max_length), starts_at + 1s * gap_seconds + 1m * spacing)
}
