// The specification of a fill or a booking, in terms of the database's rows, the clock and the
// songs that a reply shows. It calls none of the code that it judges.
import ./names { key_of }
import ./policy { Policy }
import ./seconds { start_of_year_9000 }
import ./song_views { SongView }
import ./station { EditRow, PlayRow, Station }

const micros_per_second = 1_000_000

pub spec fn micros_after(moment: Moment, seconds: Int) -> Int {
  moment.micros() + seconds * micros_per_second
}

// Whether at least these minutes lie between the play and what's on air from `starts_at`.
pub spec fn is_spaced(play: PlayRow, starts_at: Moment, seconds: Int, minutes: Int) -> Bool {
  micros_after(play.starts_at, play.seconds + 60 * minutes) <= starts_at.micros()
    or micros_after(starts_at, seconds + 60 * minutes) <= play.starts_at.micros()
}

// What the proof takes from the database and the clock: no edit comes twice, and times are whole
// seconds.
pub spec fn is_well_formed(station: Station, starts_at: Moment) -> Bool {
  station.edits.all_distinct(row => row.edit_id)
    and starts_at.micros() < start_of_year_9000 * micros_per_second
    and starts_at.micros() % micros_per_second == 0
    and every play in station.plays { play.starts_at.micros() % micros_per_second == 0 }
}

pub spec fn can_go_on_air(
  songs: [SongView],
  station: Station,
  starts_at: Moment,
  gap_seconds: Int,
  overlap: Int,
) -> Bool {
  is_cued(songs, starts_at, gap_seconds, overlap) and every at, song in songs {
    is_heard_alone(songs, at)
      and (any row in station.edits { is_permitted_cut(song, row) })
      and (every earlier in songs[..at] { are_unrelated(song, earlier) })
      and every play in station.plays { has_rested(song, play, station.policy) }
  }
}

// The music starts with the gap and ends with it, and each song starts one overlap before the last
// one ends.
pub spec fn is_cued(songs: [SongView], starts_at: Moment, gap_seconds: Int, overlap: Int) -> Bool {
  1 <= songs.size <= 4 and songs[0].starts_at == starts_at and every at, song in songs {
    micros_after(song.starts_at, song.seconds) == match songs.get(at + 1) {
      some(next) => micros_after(next.starts_at, overlap)
      none => micros_after(starts_at, gap_seconds)
    }
  }
}

// At least a second goes by between the end of the song before it and the start of the next.
pub spec fn is_heard_alone(songs: [SongView], at: Int) -> Bool {
  song = songs.get(at) else return false
  from = match songs.get(at - 1) {
    some(before) => micros_after(before.starts_at, before.seconds)
    none => song.starts_at.micros()
  }

  to = match songs.get(at + 1) {
    some(next) => next.starts_at.micros()
    none => micros_after(song.starts_at, song.seconds)
  }

  to - from >= micros_per_second
}

pub spec fn is_permitted_cut(song: SongView, row: EditRow) -> Bool {
  describes(song, row)
    and row.suits_mornings
    and (song.seconds == row.seconds or row.fade_points.any(point => point == song.seconds))
}

pub spec fn describes(song: SongView, row: EditRow) -> Bool {
  song.edit_id == row.edit_id
    and song.song_id.value == row.credits.song_id
    and song.title == row.title
    and song.edit_name == row.edit_name
    and song.performers == row.credits.performers
    and song.is_faded == (song.seconds < row.seconds)
}

spec fn share_a_performer(ours: [Text], theirs: [Text]) -> Bool {
  any a in ours {
    any b in theirs { key_of(a) == key_of(b) }
  }
}

pub spec fn are_unrelated(a: SongView, b: SongView) -> Bool {
  a.song_id != b.song_id and not share_a_performer(a.performers, b.performers)
}

pub spec fn has_rested(song: SongView, play: PlayRow, policy: Policy) -> Bool {
  (song.song_id.value != play.credits.song_id
      or is_spaced(play, song.starts_at, song.seconds, policy.song_spacing_minutes))
    and (not share_a_performer(song.performers, play.credits.performers)
      or is_spaced(play, song.starts_at, song.seconds, policy.artist_spacing_minutes))
}

// Whether it starts in the targets' window, which ends as the gap starts.
pub spec fn is_recent(play: PlayRow, gap_starts_at: Moment, policy: Policy) -> Bool {
  play.starts_at.micros()
    < gap_starts_at.micros()
    <= micros_after(play.starts_at, 60 * policy.target_window_minutes)
}
