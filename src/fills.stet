// The producer's question: what fits the gap before the bulletin? Asking changes nothing.
part sequences, proofs/sequences

import error
import json { Json }
import sql { Row }
import server/db { Tx }
import server/http { SignedIn }
import server/verbs { Verbs }
import ./access { Plays }
import ./inputs { Exact, NoBody }
import ./on_air {
  are_unrelated, can_go_on_air, has_rested, is_cued, is_heard_alone, is_permitted_cut, is_recent,
  is_spaced, is_well_formed, micros_after,
}
import ./plays { unaired }
import ./policy { Minutes, Policy }
import ./rules { Cut, Gap, Slot, max_songs }
import ./search { Suggestion }
import ./search_input { are_keys_of, is_gap_of, is_track_of }
import ./seconds { Length, Overlap, Time, max_length }
import ./song_views { SongView, shows, views_keep_the_rules }
import ./targets { Standing }

pub fn add_routes(edit router: http.Router<Text>) {
  // A hard search can take a few seconds, and so can reading a large library, which `slow` doesn't
  // cover. With as much CPU time as a request has time, it's memory that limits the library.
  router.with(
    http.Options { cpu: 30s, slow: :finish },
    group => group.read("GET /fills", find_fills),
  )
}

type Limit = Int where 1 <= it <= 50

data Question is http.Query {
  seconds: Length,
  bulletin_at: Time? = none,  // If it's left out, the gap starts now.
  overlap_seconds: Overlap? = none,
  limit: Limit = 5,
  replaces: Int? = none,
  aired: Size = 0,
  opens_with: Int? = none,  // A song's id.
}

fn find_fills(
  _: SignedIn<Text>,
  request: http.Request,
  sent: Exact<Question>,
  _body: NoBody,
) -> Answer {
  question = sent.query
  starts_at = match question.bulletin_at {
    some(bulletin_at) => bulletin_at - Duration.from_seconds(question.seconds)
    none => Clock.now().round_up(1s)
  }

  station = db.snapshot(tx => {
    ignored_plays = unaired(edit tx, question.replaces, question.aired)
    if question.opens_with is some(id) { check_song_exists(edit tx, id) }
    load_station(edit tx, starts_at, question.seconds, ignored_plays)
  })

  request.compute(() => answer(station, question, starts_at))
}

// ## What's read from the database

pub data Credits is Row { song_id: Int, performers: List<Text>, is_local: Bool, language: Text }

pub data EditRow is Row {
  edit_id: Int,
  title: Text,
  edit_name: Text,
  seconds: Length,
  fade_points: List<Length>,
  suits_mornings: Bool,
  is_withdrawn: Bool,
  credits: Credits,
}

pub data PlayRow is Row { starts_at: Moment, seconds: Length, credits: Credits }

pub data Station { policy: Policy, edits: List<EditRow>, plays: List<PlayRow> }

const edit_columns: Sql = """
  edit.id as edit_id, song.title, edit.name as edit_name, edit.seconds, edit.fade_points,
  edit.suits_mornings, edit.is_withdrawn
  """

const credit_columns: Sql = """
  edit.song_id, song.artists || song.featured || edit.featured as performers,
  song.is_local, song.language
  """

fn check_song_exists(edit tx: Tx, id: Int) {
  found = tx.one<Int>("select id from {access.songs()} where id = {id}")
  if found is none { fail error.not_found("there's no such song") }
}

fn load_station(
  edit tx: Tx,
  starts_at: Moment,
  gap_seconds: Length,
  ignored_plays: [Int],
) -> Station {
  policy = policy.load(edit tx)

  // The search tries these in order, so the songs that have rested longest get their turn.
  edits = tx.all<EditRow>("""
    select {edit_columns}, {credit_columns}
    from {access.edits()} join {access.songs()} on song.id = edit.song_id
    where not edit.is_withdrawn
    order by
      max((select max(play.starts_at) from {access.plays()}
          where play.edit_id = edit.id and {is_not_among(ignored_plays)}))
        over (partition by edit.song_id) nulls first,
      edit.id
    """)

  times = times_that_matter(policy, starts_at, gap_seconds)
  Station { policy, edits, plays: load_plays(edit tx, starts_between(times), ignored_plays) }
}

fn starts_between(times: (Moment, Moment)) -> sql.Fragment<PlayRow> {
  "play.starts_at between {times.0} and {times.1}"
}

// If the id isn't mentioned, Postgres can find each edit's latest play from an index alone.
fn is_not_among(play_ids: [Int]) -> sql.Fragment<Plays> {
  if play_ids.is_empty() { "true" } else { "play.id <> all({play_ids})" }
}

fn load_plays(edit tx: Tx, wanted: sql.Fragment<PlayRow>, ignored_plays: [Int]) -> List<PlayRow> {
  tx.all<PlayRow>("""
    select play.starts_at, play.seconds, {credit_columns}
    from {access.plays()}
    join {access.edits()} on edit.id = play.edit_id
    join {access.songs()} on song.id = edit.song_id
    where {wanted} and {is_not_among(ignored_plays)}
    """)
}

// Returns the earliest and the latest start of a play that could change the answer.
fn times_that_matter(policy: Policy, starts_at: Moment, gap_seconds: Length) -> (Moment, Moment) {
  claim every play: PlayRow {
    if not (result.0 <= play.starts_at <= result.1) {
      is_spaced(play, starts_at, gap_seconds, policy.artist_spacing_minutes)
        and is_spaced(play, starts_at, gap_seconds, policy.song_spacing_minutes)
        and not is_recent(play, starts_at, policy)
    }
  }

  spacing = max(policy.artist_spacing_minutes, policy.song_spacing_minutes)
  (from, to) = times_within(spacing, starts_at, gap_seconds)
  (min(from, starts_at - 1m * policy.target_window_minutes), to)
}

// Returns the earliest and the latest start of a play that could be within this spacing of the gap.
fn times_within(spacing: Minutes, starts_at: Moment, gap_seconds: Length) -> (Moment, Moment) {
  claim every play: PlayRow {
    if not (result.0 <= play.starts_at <= result.1) {
      is_spaced(play, starts_at, gap_seconds, spacing)
    }
  }

  // Spacing runs from the end of a play, so look further back by the longest that one can be.
  (starts_at - (1m * spacing + 1s * max_length), starts_at + 1s * gap_seconds + 1m * spacing)
}

// ## The answer

data Answer is Json {
  starts_at: Moment,
  bulletin_at: Moment,
  overlap_seconds: Int,
  fills: List<FillView>,
  is_complete: Bool,
}

type Points = Decimal(2)

// The counts are of the target window's plays and this fill together.
data FillView is Json { shortfall: Points, counts: Counts, songs: List<SongView> }

data Counts { songs: Int, local: Int = 0, languages: Map<Text, Int> = Map() }

fn answer(station: Station, question: Question, starts_at: Moment) -> Answer {
  claim result.starts_at == starts_at
  claim result.overlap_seconds == (question.overlap_seconds else station.policy.overlap_seconds)
  claim if is_well_formed(station, starts_at) {
    result.bulletin_at.micros() == micros_after(starts_at, question.seconds)
      and every fill in result.fills {
        can_go_on_air(fill.songs, station, starts_at, question.seconds, result.overlap_seconds)
      }
  }

  claim if is_well_formed(station, starts_at) and question.opens_with is some(promised) {
    every fill in result.fills {
      fill.songs.first() is some(first)
        and first.song_id.value == promised
        and first.starts_at == starts_at
    }
  }

  overlap = question.overlap_seconds else station.policy.overlap_seconds
  gap = search_input.gap_of(station, starts_at, question.seconds, overlap)
  standing = search_input.standing_of(station, starts_at)
  library = search_input.library_of(station)
  outcome = search.best(library, gap, standing, question.limit, question.opens_with)
  fills = outcome.suggestions.map(suggestion => FillView {
    shortfall: Points.units(suggestion.shortfall),
    counts: counts_after(standing, suggestion),
    songs: suggestion.fill.slots.map(slot => song_views.of_slot(slot, station, starts_at)),
  })

  prove every at, fill in fills {
    if is_well_formed(station, starts_at) {
      can_go_on_air(fill.songs, station, starts_at, gap.seconds, gap.overlap)
    }
  } by {
    views_keep_the_rules(fill.songs, outcome.suggestions[at].fill.slots, station, gap, starts_at)
  }

  Answer {
    starts_at,
    bulletin_at: starts_at + 1s * gap.seconds,
    overlap_seconds: gap.overlap,
    fills,
    is_complete: outcome.is_complete,
  }
}

fn counts_after(standing: Standing, suggestion: Suggestion) -> Counts {
  var counts = Counts { songs: standing.played + suggestion.kinds.size }
  for target in standing.targets {
    count = target.count_after(suggestion.kinds)
    match target.subject {
      :local => counts.local = count
      :language(language) => counts.languages[language] = count
    }
  }

  counts
}

pub fn Station.edit_row(self, edit_id: Int) -> read EditRow {
  @edits.first_where(row => row.edit_id == edit_id) else panic("the edit was loaded")
}
