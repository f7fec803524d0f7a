// The producer's question: what fits the gap before the bulletin? Asking changes nothing.
// station.stet loads the rows, search_input.stet converts them, and search.stet finds the fills.
import json { Json }
import server/db { Tx }
import server/http { SignedIn }
import server/verbs { Verbs }
import ./inputs { Exact, NoBody }
import ./on_air { can_go_on_air, is_well_formed, micros_after }
import ./plays { unaired }
import ./search { Suggestion }
import ./search_input
import ./seconds { Length, Overlap, Time }
import ./song_views { SongView, views_keep_the_rules }
import ./songs
import ./station { Station }
import ./targets { Standing }

pub fn add_routes(edit router: http.Router<Text>) {
  // A hard search can take a few seconds, and so can reading a large library, which `slow` doesn't
  // cover. With as much CPU time as a request has time, it's memory that limits the library.
  router.with(
    http.Options { cpu: 30s, slow: :finish },
    group => group.read("GET /fills", find_fills),
  )
}

type Limit = Int where 1 <= it <= 50

data Question is http.Query {
  seconds: Length,
  bulletin_at: Time? = none,  // If it's left out, the gap starts now.
  overlap_seconds: Overlap? = none,
  limit: Limit = 5,
  replaces: Int? = none,
  aired: Size = 0,
  opens_with: Int? = none,  // A song's id.
}

fn find_fills(
  _: SignedIn<Text>,
  request: http.Request,
  sent: Exact<Question>,
  _body: NoBody,
) -> Answer {
  question = sent.query
  starts_at = match question.bulletin_at {
    some(bulletin_at) => bulletin_at - Duration.from_seconds(question.seconds)
    none => Clock.now().round_up(1s)
  }

  station = db.snapshot(tx => {
    ignored_plays = unaired(edit tx, question.replaces, question.aired)
    if question.opens_with is some(id) { songs.check_exists(edit tx, id, "there's no such song") }
    Station.for_question(edit tx, starts_at, question.seconds, ignored_plays)
  })

  request.compute(() => answer(station, question, starts_at))
}

// ## The answer

data Answer is Json {
  starts_at: Moment,
  bulletin_at: Moment,
  overlap_seconds: Int,
  fills: List<FillView>,
  is_complete: Bool,
}

type Points = Decimal(2)

// The counts are of the target window's plays and this fill together.
data FillView is Json { shortfall: Points, counts: Counts, songs: List<SongView> }

data Counts { songs: Int, local: Int = 0, languages: Map<Text, Int> = Map() }

fn answer(station: Station, question: Question, starts_at: Moment) -> Answer {
  claim result.starts_at == starts_at
  claim result.overlap_seconds == (question.overlap_seconds else station.policy.overlap_seconds)
  claim if is_well_formed(station, starts_at) {
    result.bulletin_at.micros() == micros_after(starts_at, question.seconds)
      and every fill in result.fills {
        can_go_on_air(fill.songs, station, starts_at, question.seconds, result.overlap_seconds)
      }
  }

  claim if is_well_formed(station, starts_at) and question.opens_with is some(promised) {
    every fill in result.fills {
      fill.songs.first() is some(first)
        and first.song_id.value == promised
        and first.starts_at == starts_at
    }
  }

  overlap = question.overlap_seconds else station.policy.overlap_seconds
  gap = search_input.gap_of(station, starts_at, question.seconds, overlap)
  standing = search_input.standing_of(station, starts_at)
  library = search_input.library_of(station)
  outcome = search.best(library, gap, standing, question.limit, question.opens_with)
  fills = outcome.suggestions.map(suggestion => FillView {
    shortfall: Points.units(suggestion.shortfall),
    counts: counts_after(standing, suggestion),
    songs: suggestion.fill.slots.map(slot => song_views.of_slot(slot, station, starts_at)),
  })

  prove every at, fill in fills {
    if is_well_formed(station, starts_at) {
      can_go_on_air(fill.songs, station, starts_at, gap.seconds, gap.overlap)
    }
  } by {
    views_keep_the_rules(fill.songs, outcome.suggestions[at].fill.slots, station, gap, starts_at)
  }

  Answer {
    starts_at,
    bulletin_at: starts_at + 1s * gap.seconds,
    overlap_seconds: gap.overlap,
    fills,
    is_complete: outcome.is_complete,
  }
}

fn counts_after(standing: Standing, suggestion: Suggestion) -> Counts {
  var counts = Counts { songs: standing.played + suggestion.kinds.size }
  for target in standing.targets {
    count = target.count_after(suggestion.kinds)
    match target.subject {
      :local => counts.local = count
      :language(language) => counts.languages[language] = count
    }
  }

  counts
}
