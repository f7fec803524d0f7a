// Judges a sequence that a producer has chosen to book, by the rules for a fill.
part proofs/sequences

import server/db { Tx }
import ./on_air {
  are_unrelated, can_go_on_air, has_rested, is_cued, is_heard_alone, is_permitted_cut,
  is_well_formed, micros_after,
}
import ./policy { Policy }
import ./rules { Cut, Gap, Slot, max_songs }
import ./search_input { are_keys_of, is_gap_of, is_track_of }
import ./seconds { Length, Overlap, max_length }
import ./song_views { SongView, shows }
import ./station { Station }

pub data Choice { edit_id: Int, seconds: Length }
pub type Choices = List<Choice> where 1 <= it.size <= max_songs

// Songs in playing order, and the gap that they're meant to fill.
pub data Sequence { starts_at: Moment, seconds: Length, overlap: Overlap, songs: Choices }

// `at` is the position of the first song at fault, from 0.
pub type Problem = not_playable(at: Size) | does_not_fit | gap_taken | too_soon(at: Size)

pub fn Problem.code(self) -> Literal {
  match self {
    :not_playable(_) => "not_playable"
    :does_not_fit => "does_not_fit"
    :gap_taken => "gap_taken"
    :too_soon(_) => "too_soon"
  }
}

pub data Verdict { songs: List<SongView>, problem: Problem? }

// Fails with 404 if an edit is unknown.
pub fn judge(
  edit tx: Tx,
  policy: Policy,
  sequence: Sequence,
  ignored_plays: [Int],
  is_gap_taken: Bool,
) -> Verdict {
  edit_ids = Set.of(sequence.songs.map(song => song.edit_id))
  station = Station.for_booking(
    edit tx,
    policy,
    edit_ids,
    sequence.starts_at,
    sequence.seconds,
    ignored_plays,
  )
  verdict_on(station, sequence, is_gap_taken)
}

fn verdict_on(station: Station, sequence: Sequence, is_gap_taken: Bool) -> Verdict {
  claim if is_well_formed(station, sequence.starts_at) {
    are_as_chosen(result.songs, sequence)
      and gives_first_problem(result, station, sequence, is_gap_taken)
  }

  // What's accepted keeps every rule of a fill.
  claim if is_well_formed(station, sequence.starts_at) and result.problem is none {
    not is_gap_taken and is_lawful(result.songs, station, sequence)
  }

  // Whatever keeps those rules is accepted in a free gap, and shown in the same way.
  claim every offered: List<SongView> {
    if is_well_formed(station, sequence.starts_at)
        and is_lawful(offered, station, sequence)
        and not is_gap_taken {
      result.problem is none and result.songs == offered
    }
  }

  gap = search_input.gap_of(station, sequence.starts_at, sequence.seconds, sequence.overlap)
  cuts = sequence.songs.map(song => Cut {
    track: search_input.track_of(station.edit_row(song.edit_id)),
    seconds: song.seconds,
  })

  slots = rules.lay_out(cuts, gap.overlap)
  verdict = Verdict {
    songs: slots.map(slot => song_views.of_slot(slot, station, sequence.starts_at)),
    problem: first_problem(slots, station, gap, is_gap_taken),
  }

  spec has_good_rows = is_well_formed(station, sequence.starts_at)
  prove if has_good_rows { are_views_of(verdict.songs, slots, station, gap, sequence) }
  prove if has_good_rows {
    gives_first_problem(verdict, station, sequence, is_gap_taken)
      and (verdict.problem is none)
        == (not is_gap_taken and is_lawful(verdict.songs, station, sequence))
  } by {
    verdict_gives_first_problem(verdict, slots, station, gap, sequence, is_gap_taken)
    accepts_just_the_lawful(verdict, station, sequence, is_gap_taken)
  }

  prove every offered: List<SongView> {
    if has_good_rows and is_lawful(offered, station, sequence) {
      verdict.songs == offered and is_lawful(verdict.songs, station, sequence)
    }
  } by {
    views_are_unique(offered, verdict.songs, slots, station, gap, sequence)
  }

  verdict
}

fn first_problem(slots: [Slot], station: Station, gap: Gap, is_gap_taken: Bool) -> Problem? {
  proved require 1 <= slots.size <= max_songs, rules.follows_cues(slots, gap.overlap)
  claim if station.edits.all_distinct(row => row.edit_id) {
    is_first_problem(result, slots, station, gap, is_gap_taken)
  }

  for at, slot in slots {
    if station.edit_row(slot.track.edit_id).is_withdrawn or not slot.is_permitted_cut() {
      return :not_playable(at)
    }
  }

  if not rules.is_timed_right(slots, gap) { return :does_not_fit }
  if is_gap_taken { return :gap_taken }
  :too_soon(try rules.find_too_soon(slots, gap))
}

// ## The specification
// These are in the terms that on_air.stet uses for a fill, and call none of the code above.

spec fn are_as_chosen(songs: [SongView], sequence: Sequence) -> Bool {
  songs.size == sequence.songs.size and every at, song in songs {
    song.edit_id == sequence.songs[at].edit_id and song.seconds == sequence.songs[at].seconds
  }
}

spec fn is_lawful(songs: [SongView], station: Station, sequence: Sequence) -> Bool {
  are_as_chosen(songs, sequence)
    and can_go_on_air(songs, station, sequence.starts_at, sequence.seconds, sequence.overlap)
    and every song in songs {
      every row in station.edits { row.edit_id != song.edit_id or not row.is_withdrawn }
    }
}

// Whether it gives the first problem that applies, and the first song that has it.
spec fn gives_first_problem(
  verdict: Verdict,
  station: Station,
  sequence: Sequence,
  is_gap_taken: Bool,
) -> Bool {
  songs = verdict.songs
  are_playable = every song in songs { is_playable_song(song, station) }
  has_room = are_playable and fits_gap(songs, sequence) and not is_gap_taken
  match verdict.problem {
    some(:not_playable(first)) => first < songs.size
      and every at in 0..=first { is_playable_song(songs[at], station) == (at < first) }
    some(:does_not_fit) => are_playable and not fits_gap(songs, sequence)
    some(:gap_taken) => are_playable and fits_gap(songs, sequence) and is_gap_taken
    some(:too_soon(first)) => has_room
      and first < songs.size
      and every at in 0..=first { is_well_spaced_song(songs, at, station) == (at < first) }
    none => has_room and every at in 0..songs.size { is_well_spaced_song(songs, at, station) }
  }
}

spec fn is_playable_song(song: SongView, station: Station) -> Bool {
  any row in station.edits { is_permitted_cut(song, row) and not row.is_withdrawn }
}

spec fn fits_gap(songs: [SongView], sequence: Sequence) -> Bool {
  is_cued(songs, sequence.starts_at, sequence.seconds, sequence.overlap)
    and every at in 0..songs.size { is_heard_alone(songs, at) }
}

spec fn is_well_spaced_song(songs: [SongView], at: Int, station: Station) -> Bool {
  song = songs.get(at) else return false
  (every earlier in songs[..at] { are_unrelated(song, earlier) })
    and every play in station.plays { has_rested(song, play, station.policy) }
}
