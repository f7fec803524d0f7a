// Judges a sequence that a producer has chosen, by the rules for a fill.
part of fills

pub data Choice { edit_id: Int, seconds: Length }
pub type Choices = List<Choice> where 1 <= it.size <= max_songs

// Songs in playing order, and the gap that they're meant to fill.
pub data Sequence { starts_at: Moment, seconds: Length, overlap: Overlap, songs: Choices }

// `at` is the position of the first song at fault, from 0.
pub type Problem = not_playable(at: Size) | does_not_fit | gap_taken | too_soon(at: Size)

pub fn Problem.code(self) -> Literal {
  match self {
    :not_playable(_) => "not_playable"
    :does_not_fit => "does_not_fit"
    :gap_taken => "gap_taken"
    :too_soon(_) => "too_soon"
  }
}

pub data Verdict { songs: List<SongView>, problem: Problem? }

// Fails with 404 if an edit is unknown.
pub fn judge(
  edit tx: Tx,
  policy: Policy,
  sequence: Sequence,
  ignored_plays: [Int],
  is_gap_taken: Bool,
) -> Verdict {
  edit_ids = Set.of(sequence.songs.map(song => song.edit_id)).keys()
  edits = tx.all<EditRow>("""
    select {edit_columns}, {credit_columns}
    from {access.edits()} join {access.songs()} on song.id = edit.song_id
    where edit.id = any({edit_ids})
    """)
  if edits.size < edit_ids.size { fail error.not_found("there's no such edit") }

  // Songs can be spaced by days, and a page has 100 bookings to judge, so only these songs' plays
  // are loaded for that. The database can't match names, so it can't do the same for performers.
  near_artists = starts_between(
    times_within(policy.artist_spacing_minutes, sequence.starts_at, sequence.seconds)
  )
  near_songs =
    starts_between(times_within(policy.song_spacing_minutes, sequence.starts_at, sequence.seconds))
  song_ids = edits.map(row => row.credits.song_id)
  plays = load_plays(edit tx, near_artists, ignored_plays)
    + load_plays(edit tx, "{near_songs} and edit.song_id = any({song_ids})", ignored_plays)

  station = Station { policy, edits, plays }
  station.judge(sequence, is_gap_taken)
}

fn Station.judge(self, sequence: Sequence, is_gap_taken: Bool) -> Verdict {
  gap = @gap(sequence.starts_at, sequence.seconds, sequence.overlap)
  cuts = sequence.songs.map(song => Cut {
    track: @edit_row(song.edit_id).track(),
    seconds: song.seconds,
  })

  slots = rules.lay_out(cuts, gap.overlap)
  Verdict {
    songs: slots.map(slot => @song_view(slot, sequence.starts_at)),
    problem: @first_problem(slots, gap, is_gap_taken),
  }
}

fn Station.first_problem(self, slots: [Slot], gap: Gap, is_gap_taken: Bool) -> Problem? {
  proved require 1 <= slots.size <= max_songs, rules.follows_cues(slots, gap.overlap)

  for at, slot in slots {
    if @edit_row(slot.track.edit_id).is_withdrawn or not slot.is_playable() {
      return :not_playable(at)
    }
  }

  if not rules.is_timed_right(slots, gap) { return :does_not_fit }
  if is_gap_taken { return :gap_taken }
  :too_soon(try rules.find_too_soon(slots, gap))
}
