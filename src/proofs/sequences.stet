// Shows that a sequence's slots break a rule just when the songs that are shown for them do.
part of sequences

spec fn are_views_of(
  songs: [SongView],
  slots: [Slot],
  station: Station,
  gap: Gap,
  sequence: Sequence,
) -> Bool {
  is_well_formed(station, sequence.starts_at)
    and is_gap_of(gap, station, sequence.starts_at)
    and gap.seconds == sequence.seconds
    and gap.overlap == sequence.overlap
    and rules.follows_cues(slots, gap.overlap)
    and are_as_chosen(songs, sequence)
    and songs.size == slots.size
    and every at, slot in slots {
      shows(songs[at], slot, station, sequence.starts_at)
        and any row in station.edits { is_track_of(slot.track, row) }
    }
}

spec fn agree(
  songs: [SongView],
  slots: [Slot],
  station: Station,
  gap: Gap,
  sequence: Sequence,
) -> Bool {
  fits_gap(songs, sequence) == (rules.fits_exactly(slots, gap) and rules.each_is_heard_alone(slots))
    and if fits_gap(songs, sequence) {
      every at in 0..songs.size {
        is_well_spaced_song(songs, at, station) == rules.is_well_spaced_slot(slots, at, gap)
      }
    }
}

proof fn views_agree_with_slots(
  songs: [SongView],
  slots: [Slot],
  station: Station,
  gap: Gap,
  sequence: Sequence,
) {
  require are_views_of(songs, slots, station, gap, sequence)
  claim agree(songs, slots, station, gap, sequence)

  rules.timing_is_needed(slots, gap)

  if not fits_gap(songs, sequence) { return }
  slots_fit_too(songs, slots, gap, sequence)
  prove every at, song in songs {
    song.song_id.value == slots[at].track.song_id
      and are_keys_of(slots[at].track.performers, song.performers)
  }

  prove every at, song in songs {
    every before, earlier in songs {
      are_unrelated(song, earlier) == rules.are_strangers(slots[at].track, slots[before].track)
    }
  }

  prove every at, song in songs {
    every logged, play in station.plays {
      has_rested(song, play, station.policy)
        == rules.is_spaced_from(slots[at], gap.log[logged], gap)
    }
  } by {
    rules.apart_by_their_ends(slots[at], gap.log[logged], gap.song_spacing)
    rules.apart_by_their_ends(slots[at], gap.log[logged], gap.artist_spacing)
  }
}

proof fn slots_fit_too(songs: [SongView], slots: [Slot], gap: Gap, sequence: Sequence) {
  require fits_gap(songs, sequence),
    gap.seconds == sequence.seconds,
    gap.overlap == sequence.overlap
  require rules.follows_cues(slots, gap.overlap),
    songs.size == slots.size,
    every at, song in songs { song.seconds == slots[at].seconds }
  claim rules.fits_exactly(slots, gap) and rules.each_is_heard_alone(slots)
  claim every at, slot in slots {
    0 <= slot.starts <= max_length
      and songs[at].starts_at.micros() == micros_after(sequence.starts_at, slot.starts)
  }

  rules.timing_suffices(slots, gap)
}

proof fn views_are_unique(
  offered: [SongView],
  songs: [SongView],
  slots: [Slot],
  station: Station,
  gap: Gap,
  sequence: Sequence,
) {
  require are_views_of(songs, slots, station, gap, sequence), is_lawful(offered, station, sequence)
  claim is_lawful(songs, station, sequence)
  claim songs == offered

  slots_fit_too(offered, slots, gap, sequence)
}

spec fn is_playable_slot(slot: Slot, station: Station) -> Bool {
  slot.track.suits_mornings
    and (slot.seconds == slot.track.seconds or slot.track.fade_points.has(slot.seconds))
    and every row in station.edits { row.edit_id != slot.track.edit_id or not row.is_withdrawn }
}

// This is `gives_first_problem`, for slots.
spec fn is_first_problem(
  problem: Problem?,
  slots: [Slot],
  station: Station,
  gap: Gap,
  is_gap_taken: Bool,
) -> Bool {
  are_playable = every slot in slots { is_playable_slot(slot, station) }
  do_fit = rules.fits_exactly(slots, gap) and rules.each_is_heard_alone(slots)
  has_room = are_playable and do_fit and not is_gap_taken
  match problem {
    some(:not_playable(first)) => first < slots.size
      and every at in 0..=first { is_playable_slot(slots[at], station) == (at < first) }
    some(:does_not_fit) => are_playable and not do_fit
    some(:gap_taken) => are_playable and do_fit and is_gap_taken
    some(:too_soon(first)) => has_room
      and first < slots.size
      and every at in 0..=first { rules.is_well_spaced_slot(slots, at, gap) == (at < first) }
    none => has_room and every at in 0..slots.size { rules.is_well_spaced_slot(slots, at, gap) }
  }
}

proof fn verdict_gives_first_problem(
  verdict: Verdict,
  slots: [Slot],
  station: Station,
  gap: Gap,
  sequence: Sequence,
  is_gap_taken: Bool,
) {
  require are_views_of(verdict.songs, slots, station, gap, sequence),
    is_first_problem(verdict.problem, slots, station, gap, is_gap_taken)
  claim gives_first_problem(verdict, station, sequence, is_gap_taken)

  views_agree_with_slots(verdict.songs, slots, station, gap, sequence)
  prove every at, song in verdict.songs {
    is_playable_song(song, station) == is_playable_slot(slots[at], station)
  }
}

proof fn accepts_just_the_lawful(
  verdict: Verdict,
  station: Station,
  sequence: Sequence,
  is_gap_taken: Bool,
) {
  require is_well_formed(station, sequence.starts_at),
    are_as_chosen(verdict.songs, sequence),
    gives_first_problem(verdict, station, sequence, is_gap_taken)
  claim (verdict.problem is none)
    == (not is_gap_taken and is_lawful(verdict.songs, station, sequence))
}
